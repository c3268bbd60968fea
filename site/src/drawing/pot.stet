// A vase with its glaze and its light, drawn standing on the origin.
import ../rules/vase { Ring, Vase, lip }
import ./paths { band, outline, stripe, x_of, y_of }

pub type Pattern = thrown | dipped | banded | dotted | fluted

pub table Glaze | body: Literal | trim: Literal | pattern: Pattern {
  wet_clay      | "#c4744a"     | "#a85c38"     | :thrown
  cobalt        | "#2f5d9e"     | "#f3ead7"     | :banded
  celadon       | "#93b9a0"     | "#6d9a82"     | :fluted
  oxblood       | "#9c2f35"     | "#ecd9b4"     | :dipped
  delft         | "#f4efe2"     | "#35589b"     | :dotted
  mustard       | "#dca72f"     | "#5b3a22"     | :banded
  lagoon        | "#258a8c"     | "#e9dcbd"     | :dipped
  heather       | "#84608f"     | "#f0dcc4"     | :dotted
  rose          | "#e3a096"     | "#f8e7d8"     | :fluted
  soot          | "#3d3b43"     | "#d9ae55"     | :banded
  moss          | "#6d8040"     | "#efe3bd"     | :dotted
  sky           | "#8fb8d8"     | "#7a5238"     | :dipped
}

// A glaze goes by the order of arrival alone, so that it says nothing about a vase's lineage.
pub fn glaze_at(arrival: Size) -> Glaze {
  fired = Glaze.all.filter(glaze => glaze != :wet_clay)
  fired[arrival % fired.size]
}

pub view Pot(vase: Vase, glaze: Glaze) {
  <g class="pot">
    <ellipse cx="5" rx={x_of(vase, 0) + 14.0} ry="5" fill="#2b160a" opacity="0.28"/>
    <path class="body" d={outline(vase)} fill={glaze.body} stroke="#2b160a" stroke-opacity="0.25"/>
    <g fill={glaze.trim}><Decoration vase={vase} pattern={glaze.pattern}/></g>
    <Light vase={vase}/>
    <g transform="translate(0 {y_of(vase, lip)})">
      <ellipse rx={x_of(vase, lip)} ry="5" fill={glaze.body}/>
      <ellipse rx={x_of(vase, lip) - 4.0} ry="3" fill="#1e0f08" opacity="0.6"/>
    </g>
  </g>
}

view Decoration(vase: Vase, pattern: Pattern) {
  match pattern {
    :thrown => for ring in 1..lip {
      <rect x={-x_of(vase, ring)} y={y_of(vase, ring)} width={2.0 * x_of(vase, ring)} height="0.7"/>
    }
    :dipped => <path d={band(vase, 0, 5)}/>
    :banded => <path d="{band(vase, 6, 7)} {band(vase, 8, 11)} {band(vase, 12, 13)}"/>
    :dotted => for ring in [5, 7, 9, 11] { <Dots vase={vase} ring={ring}/> }
    :fluted => for flute in -3..=3 {
      <path d={stripe(vase, (F64(flute) * 0.42 - 0.07).sin(), (F64(flute) * 0.42 + 0.07).sin())}/>
    }
  }
}

view Dots(vase: Vase, ring: Ring) {
  radius = x_of(vase, ring)
  size = min(radius * 0.07, 5.0)

  for dot in -3..=3 {
    angle = F64(dot) * 0.38
    <ellipse cx={radius * angle.sin()} cy={y_of(vase, ring)} rx={size * angle.cos()} ry={size}/>
  }
}

// Faint stripes pile up into shadows and a shine that follow the wall, as a gradient can't.
view Light(vase: Vase) {
  for layer in 1..=10 {
    depth = F64(layer) / 10.0
    shadows =
      "{stripe(vase, 1.0 - depth * depth, 1.0)} {stripe(vase, -1.0, depth * depth * 0.14 - 1.0)}"
    <path d={shadows} fill="#24100a" opacity="0.036"/>
    <path d={stripe(vase, -0.52 - depth * 0.2, -0.52 + depth * 0.32)} fill="white" opacity="0.026"/>
  }
}
