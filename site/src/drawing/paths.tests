import ../helpers { tenths }

// The points that a path passes through, in tenths of a millimeter, without its control points.
fn points_of(path: Str) -> List<(Int, Int)> {
  path.replace(" Z", "").replace(" L ", " C L ").split_text(" C ").list().map(piece => {
    (_, some(end)) = piece.cut_last(' ') else panic("a piece has an end")
    (x, some(y)) = end.cut(',') else panic("a point has two numbers")
    (tenths(x), tenths(y))
  })
}

// The page tests read back only the right wall's radii and the height.
test "an outline passes through every ring, on both walls" (vase: Vase) {
  right = List.filled_by(25, ring => (Int(vase.radii[ring]), -(vase.height * ring / 24)))
  left = right.reversed().map(((x, y)) => (-x, y))
  expect points_of(outline(vase)) == right + left
}
