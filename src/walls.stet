// The painted part of a wall. Everything near a mural is measured along its wall and out from it,
// so the rest of the geometry doesn't depend on which way the wall faces.
import ./map { Millimeters, Outline, Point }

// This is wide enough for any point of the map, measured from any wall.
pub type Offset = Int where -500_000_000_000 <= it <= 500_000_000_000

// A place on the ground. `along` runs from the painting's left edge toward its right, and `out` is
// positive in front of the painting and negative behind it.
pub data Place { along: Offset, out: Offset }

// Squaring anything much longer would overflow.
const max_length = 1_000_000_000

// `left` and `right` are the painting's ends as someone who faces it sees them.
pub type Wall {
  pub readonly left: Point,
  pub readonly right: Point,
  pub readonly bottom: Millimeters,
  pub readonly top: Millimeters,
  pub readonly length: Int,
} where length > 0, bottom < top
  claim @length * @length <= squared_distance(@left, @right) < (@length + 1) * (@length + 1)

pub spec fn squared_distance(a: Point, b: Point) -> Int {
  (b.x - a.x) * (b.x - a.x) + (b.y - a.y) * (b.y - a.y)
}

pub table BadWall | message: LogLine {
  no_width        | "its left and right ends are in the same place"
  too_wide        | "its ends are more than 1,000 km apart"
  no_height       | "its top isn't above its bottom"
}

pub fn Wall.new(left: Point, right: Point, bottom: Millimeters, top: Millimeters) -> Wall {
  claim if succeeds {
    result.left == left and result.right == right and result.bottom == bottom and result.top == top
  }

  east = right.x - left.x
  north = right.y - left.y
  if east.abs() > max_length or north.abs() > max_length { fail BadWall.too_wide }

  length = (east * east + north * north).isqrt()
  if length == 0 { fail BadWall.no_width }
  if top <= bottom { fail BadWall.no_height }
  Wall { left, right, bottom, top, length }
}

// Whether the point is on the painted side of the wall's line. Seen from above, that's when going
// from `left` to `right` to the point turns clockwise.
pub spec fn is_in_front(wall: Wall, point: Point) -> Bool {
  (wall.right.x - wall.left.x) * (point.y - wall.left.y)
    < (wall.right.y - wall.left.y) * (point.x - wall.left.x)
}

pub fn Wall.place(self, point: Point) -> Place {
  claim never panics

  // Rounding never brings a point from behind the wall to the front.
  claim if result.out > 0 { is_in_front(self, point) }

  east = i128(@right.x - @left.x)
  north = i128(@right.y - @left.y)
  x = point.x - @left.x
  y = point.y - @left.y
  proof product_within(east, x, @length, 200_000_000_000)
  proof product_within(east, y, @length, 200_000_000_000)
  proof product_within(north, x, @length, 200_000_000_000)
  proof product_within(north, y, @length, 200_000_000_000)
  Place {
    along: Offset((east * x + north * y) / @length),
    out: Offset((north * x - east * y) / @length),
  }
}

pub fn Wall.footprint(self, outline: Outline) -> List<Place> {
  outline.map(corner => @place(corner))
}

// The painting is cut into equal cells, and sampled at the center of each. These are how far along
// the columns of cells are.
pub fn Wall.alongs(self) -> List<Offset> {
  claim never panics
  claim are_centers(result, 0, @length)

  cell_centers(0, @length).map(center => Offset(center))
}

// These are how high the rows are.
pub fn Wall.heights(self) -> List<Millimeters> {
  claim never panics
  claim are_centers(result, @bottom, @top)

  cell_centers(@bottom, @top).map(center => Millimeters(center))
}

// No part of the range goes without a center, unless it's over 250 m long.
pub spec fn are_centers(centers: [Int], start: Int, end: Int) -> Bool {
  20 <= centers.size <= 1_000
    and (every center in centers { start <= center <= end })
    and every at in start..=end {
      if end - start <= 250_000 {
        any center in centers { (center - at).abs() <= 125 }
      }
    }
}

// Cells are this size or smaller. But even a small painting gets enough of them to measure a share,
// and one that's over 250 m long gets larger cells, to bound the work.
const cell_size = 250
const min_cells = 20
const max_cells = 1_000

fn cell_centers(start: Int, end: Int) -> List<Int> {
  require -100_000_000_000 <= start < end <= 300_000_000_000
  claim never panics
  claim are_centers(result, start, end)

  cells = (end - start).ceil_div(cell_size).clamp(min_cells, max_cells)
  centers = List.filled_by(cells, cell => start + (end - start) * (2 * cell + 1) / (2 * cells))
  prove every at in start..=end {
    if end - start <= 250_000 {
      any center in centers { (center - at).abs() <= 125 }
    }
  } by {
    spec cell = min((at - start) * cells / (end - start), cells - 1)
    prove (centers[cell] - at).abs() <= 125
  }

  centers
}

pub proof fn length_is_longest(wall: Wall) {
  claim (wall.right.x - wall.left.x).abs() <= wall.length
  claim (wall.right.y - wall.left.y).abs() <= wall.length
}

pub proof fn product_within(a: Int, b: Int, max_a: Int, max_b: Int) {
  require a.abs() <= max_a, b.abs() <= max_b
  claim (a * b).abs() <= max_a * max_b
}
