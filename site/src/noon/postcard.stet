// A picture to keep or to send to a friend, so it doesn't give the secret away.
import markup
import ../drawing/paths { band, outline, stripe }
import ../rules/habits { Drift }
import ../rules/vase { Vase }
import ./words

pub fn postcard(ideal: Vase, drifts: [Drift]) -> Text {
  habits = drifts.filter_map(drift => Text(words.headline(drift.measure, try drift.habit)))
  var lines = List<Html>()
  for i, habit in habits {
    lines.push("<text y='{110 + 28 * i}' font-size='18'>{habit}</text>")
  }

  picture: Html = """
    <svg xmlns="http://www.w3.org/2000/svg" viewBox="-250 -450 500 {570 + 28 * habits.size}">
      <rect x="-250" y="-450" width="100%" height="100%" fill="#38251b"/>
      <path d="{outline(ideal)}" fill="#dca72f"/>
      <path d="{band(ideal, 6, 7)} {band(ideal, 8, 11)} {band(ideal, 12, 13)}" fill="#744522"/>
      <path d="{stripe(ideal, 0.6, 1.0)}" opacity="0.15"/>
      <path d="{stripe(ideal, -0.62, -0.45)}" fill="white" opacity="0.25"/>
      <rect x="-190" width="380" height="10" rx="5" fill="#a9703f"/>
      <g fill="#f6ecd9" font-family="Georgia, serif" text-anchor="middle">
        <text y="68" font-size="34" font-style="italic">The Vase You Remember</text>
        {lines}
      </g>
    </svg>
    """

  picture.text()
}
