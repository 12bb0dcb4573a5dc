// The grid is small, so that boxes often touch and overlap.
type Small = Int where 0 <= it <= 9
data Diagonal { x1: Small, y1: Small, x2: Small, y2: Small }

fn Diagonal.bounds(self) -> Bounds {
  bounds_of([Point { x: @x1, y: @y1 }, Point { x: @x2, y: @y2 }])
}

fn Diagonal.has(self, x: Int, y: Int) -> Bool {
  (x - @x1) * (x - @x2) <= 0 and (y - @y1) * (y - @y2) <= 0
}

test "a search finds the items that share a point with the area" (
  boxes: List<(Small, Diagonal)>,
  area: Diagonal,
) {
  var expected = Set<Size>()
  for (item, box) in boxes {
    for x in 0..=9 {
      for y in 0..=9 {
        if box.has(x, y) and area.has(x, y) { expected.add(item) }
      }
    }
  }

  index = Index(boxes.map(((item, box)) => Entry { item, bounds: box.bounds() }))
  expect index.search(area.bounds()) == expected.keys().sorted()
}
