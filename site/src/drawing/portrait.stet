// A customer, from the counter up.
import ../market/customers { Customer, Hair, Hat }

table Coloring | skin: Literal | hair: Literal {
  silver       | "#f0c8a8"     | "#cfcac4"
  deep         | "#86543a"     | "#221a18"
  golden       | "#e9b98c"     | "#2c2427"
  ginger       | "#f4cdb2"     | "#b3572a"
  tawny        | "#b97c52"     | "#3d261a"
}

const coats: List<Literal> = [
  "#3f6f8f", "#c9892b", "#9c3d44", "#4f7a56", "#73558a", "#2f4858", "#cf6b4c",
]

pub view Portrait(customer: Customer, is_pleased: Bool) {
  number = Int(customer)
  coloring = Coloring.all[number % Coloring.all.size]
  (coat, scarf) = (coats[number % coats.size], coats[(number + 2) % coats.size])

  <svg viewBox="-110 0 220 270" preserveAspectRatio="xMidYMax meet" aria-hidden="true">
    <g fill={coloring.hair}><HairBehind hair={customer.hair}/></g>
    <path d="M -94 270 C -94 190 -70 164 0 160 C 70 164 94 190 94 270 Z" fill={coat}/>
    <path class="seam" d="M -60 222 l -3 48 M 60 222 l 3 48 M 0 186 v 84"/>
    <rect x="-15" y="130" width="30" height="40" fill={coloring.skin}/>
    <path
      d="M -30 154 Q 0 170 30 154 l 6 16 l -6 5 l 7 52 l -22 3 l -4 -46 Q -18 187 -36 170 Z"
      fill={scarf}
    />
    <g fill={coloring.skin}>
      <ellipse cy="98" rx="45" ry="52"/>
      <circle cx="-45" cy="103" r="8"/>
      <circle cx="45" cy="103" r="8"/>
    </g>
    <path d={hair_in_front(customer.hair)} fill={coloring.hair}/>
    if customer.hair == :beard { <ellipse cy="128" rx="17" ry="10" fill={coloring.skin}/> }
    <Face is_pleased={is_pleased} has_glasses={number % 3 == 0}/>
    <Headwear hat={customer.hat} color={scarf}/>
  </svg>
}

view HairBehind(hair: Hair) {
  match hair {
    :bun => <circle cy="36" r="22"/>
    :bob => <path d="M -58 146 C -74 10 74 10 58 146 Q 0 164 -58 146 Z"/>
    :curls => for curl in -4..=4 {
      <circle cy="46" r="21" transform="rotate({curl * 26} 0 90)"/>
    }
    :crop | :beard => <ellipse cy="78" rx="48" ry="38"/>
  }
}

table hair_in_front(hair: Hair) -> Str {
  :bun   => "M -47 98 C -56 22 56 22 47 98 Q 34 72 0 62 Q -34 72 -47 98 Z"
  :bob   => "M -54 116 C -64 16 64 16 54 116 Q 38 96 26 68 Q -6 86 -38 84 Z"
  :curls => "M -46 88 C -46 26 46 26 46 88 q -14 0 -17 -16 q -14 8 -27 -4 q -14 12 -28 3 q -5 17 -20 17 Z"
  :crop  => "M -46 96 C -56 24 56 24 46 96 L 36 68 Q 0 80 -34 68 Z"
  :beard => "M -46 96 C -54 24 54 24 46 96 C 50 182 -50 182 -46 96 L -34 116 Q 0 110 34 116 L 43 96 L 34 66 H -34 L -43 96 Z"
}

view Face(is_pleased: Bool, has_glasses: Bool) {
  for x in [-18, 18] {
    <circle cx={x * 3 / 2} cy="109" r="6" fill="#d9543f" opacity="0.22"/>
    if is_pleased {
      <path class="line" d="M {x - 5} 100 q 5 -7 10 0"/>
    } else {
      <circle cx={x + 2} cy="98" r="3.6" fill="#2a1a14"/>
    }
    if has_glasses { <circle class="line" cx={x} cy="98" r="13"/> }
  }
  if has_glasses { <path class="line" d="M -5 96 q 5 -3 10 0"/> }
  <path class="seam" d="M 2 103 q 7 10 -3 11"/>
  if is_pleased {
    <path d="M -12 123 h 24 a 12 12 0 0 1 -24 0 Z" fill="#5e2120"/>
  } else {
    <path class="line" d="M -9 126 q 9 7 18 0"/>
  }
}

view Headwear(hat: Hat, color: Literal) {
  match hat {
    :bare => {}
    :beret => <path
      d="M -44 68 C -84 52 -40 24 2 26 l 2 -9 h 6 v 10 C 54 28 62 52 42 60 Q 0 52 -44 68 Z"
      fill={color}
    />
    :brim => {
      <ellipse cy="62" rx="78" ry="13" fill="#d9b56c"/>
      <path d="M -42 60 C -46 2 46 2 42 60 Z" fill="#e8c983"/>
      <path d="M -42 60 l 1 -13 Q 0 55 41 47 l 1 13 Q 0 68 -42 60 Z" fill={color}/>
    }
  }
}
