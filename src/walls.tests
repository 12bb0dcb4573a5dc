const origin = Point { x: 0, y: 0 }

test "someone who faces the painting is in front of it, with its left end on their left" {
  faces_south = Wall(origin, Point { x: 10_000, y: 0 }, 0, 5_000)
  expect faces_south.place(Point { x: 2_000, y: -7_000 }) == Place { along: 2_000, out: 7_000 }
  expect faces_south.place(Point { x: -2_000, y: 7_000 }) == Place { along: -2_000, out: -7_000 }

  faces_southeast = Wall(Point { x: 1_000, y: 1_000 }, Point { x: 4_000, y: 5_000 }, 0, 5_000)
  expect faces_southeast.place(Point { x: 8_000, y: 2_000 }) == Place { along: 5_000, out: 5_000 }
}

type Run = Int where -max_length <= it <= max_length

test "any point of the map can be measured from any wall" (
  left: Point,
  east: Run,
  north: Run,
  point: Point,
) {
  x = Millimeters.of(left.x + east) else left.x - east
  y = Millimeters.of(left.y + north) else left.y - north
  if east == 0 and north == 0 { return }

  wall = Wall(left, Point { x, y }, 0, 1)
  expect wall.place(left) == Place { along: 0, out: 0 }
  expect wall.place(wall.right).out == 0
  _ = wall.place(point)
}

test "a wall needs a width and a height" {
  expect Wall(origin, origin, 0, 1) fails BadWall.no_width
  expect Wall(origin, Point { x: 1, y: 0 }, 5, each(4, 5)) fails BadWall.no_height
  expect Wall(origin, Point { x: 0, y: -max_length - 1 }, 0, 1) fails BadWall.too_wide
}

test "samples are the centers of equal cells" {
  wall = Wall(origin, Point { x: 10_000, y: 0 }, 1_000, 3_000)
  expect wall.alongs() == List.filled_by(40, column => 125 + 250 * column)
  expect wall.heights() == List.filled_by(20, row => 1_050 + 100 * row)
}

test "a very long painting gets larger cells" {
  wall = Wall(origin, Point { x: 800_000, y: 0 }, 0, 4_000)
  expect wall.alongs().size == 1_000 and wall.heights().size == 20
}
