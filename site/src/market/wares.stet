// The stall's own stock, for the first screen. None of it is a vase, so there's nothing to study.
import ../drawing/paths { x_of, y_of }
import ../drawing/pot { Glaze, Pot }
import ../rules/antiques { from_profile }
import ../rules/vase { Vase, lip }

// The sizes are in millimeters, and a profile has the radius of every other ring from the foot up.
pub table Ware | has_lid: Bool | handles: Int | height: Int | profile: [Int; 13] {
  biscuit_jar  | true          | 0            | 290         | [84, 96, 99, 100, 100, 100, 100, 100, 100, 100, 98, 88, 88]
  spice_jar    | true          | 0            | 230         | [66, 76, 74, 69, 66, 64, 64, 64, 66, 69, 74, 76, 66]
  crock        | true          | 2            | 260         | [80, 86, 91, 96, 100, 104, 107, 110, 112, 113, 114, 114, 114]
  tureen       | true          | 2            | 160         | [66, 62, 80, 96, 108, 117, 123, 127, 130, 131, 132, 132, 134]
  stein        | true          | 1            | 280         | [86, 84, 77, 75, 73, 72, 70, 69, 67, 66, 64, 63, 62]
  mug          | false         | 1            | 190         | [66, 73, 76, 77, 77, 77, 77, 77, 77, 77, 77, 78, 80]
  cup          | false         | 1            | 160         | [42, 40, 54, 66, 75, 82, 87, 90, 92, 94, 95, 97, 100]
  mixing_bowl  | false         | 0            | 170         | [60, 62, 84, 101, 114, 124, 132, 138, 142, 145, 147, 148, 150]
  noodle_bowl  | false         | 0            | 160         | [50, 49, 58, 70, 82, 93, 103, 112, 120, 127, 134, 140, 146]
}

pub view WarePot(ware: Ware, glaze: Glaze) {
  body = from_profile(ware.height, ware.profile)

  for handle in 0..ware.handles {
    <g transform="scale({1 - 2 * handle} 1)">
      <Handle body={body} glaze={glaze} is_small={ware.handles == 2}/>
    </g>
  }
  <Pot vase={body} glaze={glaze}/>
  if ware.has_lid { <Lid body={body} glaze={glaze}/> }
}

// A loop on the right, whose ends are hidden behind the wall.
view Handle(body: Vase, glaze: Glaze, is_small: Bool) {
  (bottom, reach) = if is_small { (15, 46.0) } else { (7, 82.0) }
  top = lip - 3
  out = x_of(body, top) + reach
  path = "M {x_of(body, top) - 8.0} {y_of(body, top) + 4.0} C {out} {y_of(body, top) - reach / 3.0}"
    + " {out} {y_of(body, bottom) - reach / 8.0} {x_of(body, bottom) - 10.0} {y_of(body, bottom)}"

  <g fill="none">
    <path d={path} stroke={glaze.body} stroke-width="17"/>
    <path d={path} stroke="#24100a" stroke-width="17" opacity="0.25"/>
    <path d={path} stroke={glaze.body} stroke-width="10" transform="translate(-1 -2)"/>
  </g>
}

view Lid(body: Vase, glaze: Glaze) {
  radius = x_of(body, lip)
  dome = "M {-radius} -8 A {radius} 42 0 0 1 {radius} -8 Z"

  <g transform="translate(0 {y_of(body, lip)})" stroke="#2b160a" stroke-opacity="0.25">
    <path d="M -11 -47 Q -4 -56 -9 -60 A 18 12 0 1 1 9 -60 Q 4 -56 11 -47 Z" fill={glaze.trim}/>
    <path d={dome} fill={glaze.body}/>
    <g stroke="none">
      for layer in 1..=6 {
        inner = radius * (1.0 - F64(layer * layer) / 40.0)
        <path
          d="M 0 -50 A {radius} 42 0 0 1 {radius} -8 H {inner} A {inner} 42 0 0 0 0 -50"
          fill="#24100a"
          opacity="0.05"
        />
        <ellipse
          cx={-0.42 * radius}
          cy="-28"
          rx={radius * F64(layer) / 24.0}
          ry={2 * layer}
          fill="white"
          opacity="0.04"
        />
      }
    </g>
    <rect
      x={-radius - 8.0}
      y="-10"
      width={2.0 * radius + 16.0}
      height="15"
      rx="7"
      fill={glaze.trim}
    />
  </g>
}
