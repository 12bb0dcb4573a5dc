// The painted part of a wall. Everything near a mural is measured along its wall and out from it,
// so the rest of the geometry doesn't depend on which way the wall faces.
import ./map { Millimeters, Point }

// This is wide enough for any point of the map, measured from any wall.
pub type Offset = Int where -500_000_000_000 <= it <= 500_000_000_000

// A place on the ground. `along` runs from the painting's left edge toward its right, and `out` is
// positive in front of the painting and negative behind it.
pub data Place { along: Offset, out: Offset }

// A sample point on the painting.
pub data Sample { along: Offset, height: Millimeters }

// Squaring anything much longer would overflow.
const max_length = 1_000_000_000

// `left` and `right` are the painting's ends as someone who faces it sees them.
pub type Wall {
  pub readonly left: Point,
  pub readonly right: Point,
  pub readonly bottom: Millimeters,
  pub readonly top: Millimeters,
  length: Int,
} where length > 0, bottom < top

pub table BadWall | message: LogLine {
  no_width        | "its left and right ends are in the same place"
  too_wide        | "its ends are more than 1,000 km apart"
  no_height       | "its top isn't above its bottom"
}

pub fn Wall.new(left: Point, right: Point, bottom: Millimeters, top: Millimeters) -> Wall {
  east = right.x - left.x
  north = right.y - left.y
  if east.abs() > max_length or north.abs() > max_length { fail BadWall.too_wide }

  length = (east * east + north * north).isqrt()
  if length == 0 { fail BadWall.no_width }
  if top <= bottom { fail BadWall.no_height }
  Wall { left, right, bottom, top, length }
}

// Whether the point is on the painted side of the wall's line. Seen from above, that's when going
// from `left` to `right` to the point turns clockwise.
pub spec fn is_in_front(wall: Wall, point: Point) -> Bool {
  (wall.right.x - wall.left.x) * (point.y - wall.left.y)
    < (wall.right.y - wall.left.y) * (point.x - wall.left.x)
}

pub fn Wall.place(self, point: Point) -> Place {
  // Rounding never brings a point from behind the wall to the front.
  claim if result.out > 0 { is_in_front(self, point) }

  east = i128(@right.x - @left.x)
  north = i128(@right.y - @left.y)
  x = point.x - @left.x
  y = point.y - @left.y
  Place {
    along: Offset((east * x + north * y) / @length),
    out: Offset((north * x - east * y) / @length),
  }
}

// Cuts the painting into equal cells, and returns the center of each.
pub fn Wall.samples(self) -> List<Sample> {
  var samples = List<Sample>()
  heights = cell_centers(@bottom, @top)
  for along in cell_centers(0, @length) {
    for height in heights { samples.push(Sample { along, height }) }
  }

  samples
}

// Cells are this size or smaller. But even a small painting gets enough of them to measure a share,
// and one that's over 250 m long gets larger cells, to bound the work.
const cell_size = 250
const min_cells = 20
const max_cells = 1_000

fn cell_centers(start: Int, end: Int) -> List<Int> {
  cells = (end - start).ceil_div(cell_size).clamp(min_cells, max_cells)
  List.filled_by(cells, cell => start + (end - start) * (2 * cell + 1) / (2 * cells))
}
