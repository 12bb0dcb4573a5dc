type Near = Int where -3 <= it <= 3  // With so few places, the point is often on an edge.

test "a triangle encloses the paint just if it's on the inner side of all three edges" (
  corners: [(Near, Near); 3],
) {
  turns = List.filled_by(3, at => {
    (a, b) = (corners[at], corners[(at + 1) % 3])
    a.0 * b.1 - a.1 * b.0
  })

  expect encloses_paint(corners.map(((along, out)) => Place { along: along + 125, out }), 125)
    == (turns.all(turn => turn > 0) or turns.all(turn => turn < 0))
}
