// Casts sight lines from an eye, past buildings, to points on a painting. All positions are
// measured from the painted wall.
part proofs/sight

import ./fences { Fence }
import ./map { Building, Millimeters, Outline, Point }
import ./margins { rounding, tolerance, walled_in_gap }
import ./plane {
  Stretch, corner_before, crossing, edge_crossing, is_on_edge, joined, side_comes_close,
  side_of_line, stretch_inside,
}
import ./walls { Backing, Carrier, Column, Depth, Offset, Place, Sample, Wall }

pub data Eye { place: Place, height: Millimeters } where place.out > tolerance

// Returns none unless the point is clearly in front of the wall.
pub fn eye_at(wall: Wall, point: Point, height: Millimeters) -> Eye? {
  place = wall.place(point)
  if place.out > tolerance { Eye { place, height } } else { none }
}

// A building, as it stands in relation to one wall.
pub type Block { pub readonly corners: List<Place>, pub readonly roof: Millimeters }

pub fn Block.new(wall: Wall, building: Building) -> Block {
  claim never panics
  claim if any corner in result.corners { corner.out > 0 } {
    any corner in building.outline { walls.is_in_front(wall, corner) }
  }

  Block { corners: footprint(wall, building.outline), roof: building.height }
}

pub fn footprint(wall: Wall, outline: Outline) -> List<Place> {
  outline.map(corner => wall.place(corner))
}

// A planned building is judged by the faces of the walls that stand today. A standing one can't be,
// since the records can't tell a hoarding from a thin painted wall.
pub type Age = standing | planned

// Whether the block's part within the tolerance may be the painted wall, or a wall in line with it.
fn Block.may_be_wall(self, column: Column, age: Age) -> Bool {
  claim never panics

  if cross_section(@corners, column.along) is some(inside) and inside.far > tolerance {
    return false
  }

  if age is :planned and @is_before_walls(column) { return false }
  encloses_wall(@corners, column.along, column.backing.carrier?.middle)
    or not (@stands_in_front() or @is_screen_at(column.along))
}

// Whether what it has in line with the column is wholly in front of every wall that could carry
// that. If it has nothing there, this goes by all of it.
fn Block.is_before_walls(self, column: Column) -> Bool {
  claim never panics

  if @close_part(column.along) is some(inside) { return is_before_walls(inside, column) }
  outs = @corners.map(corner => corner.out)
  outs.min() is some(near)
    and outs.max() is some(far)
    and is_before_walls(Stretch { near, far }, column)
}

// Whether no part of it is in front of the face of the wall that carries the column.
fn Block.is_behind_face(self, column: Column) -> Bool {
  claim never panics

  Carrier { face, tilt, .. } = column.backing.carrier else return false
  if @corners.all(corner => corner.out <= face) { return true }

  // Rounding doesn't excuse a wing, unless the face's own line runs out that far.
  is_flush = @corners.all(corner => corner.out <= min(face + rounding, tolerance))
    or (tilt != 0
      and @corners.all(
        corner => corner.out <= face + drift(tilt, corner.along - column.along) + rounding
      ))

  // What stands against the face is in front of it, however thin it is.
  is_flush and not (@close_part(column.along) is some(inside) and is_before_walls(inside, column))
}

// Whether it stands in the half meter straight in front of the column, or is new and stands between
// the wall's line and the painted face.
fn Block.is_right_over(self, column: Column, age: Age) -> Bool {
  claim never panics

  along = column.along
  inside = @close_part(along) else return false
  (age is :planned and is_before_walls(inside, column))
    or stretch_inside(@corners, Place { along, out: tolerance }, along, 0) is not none
}

// This looks a little further back than any wall's face can be, to see whether the block stops
// there.
fn Block.close_part(self, along: Offset) -> Stretch? {
  stretch_inside(@corners, Place { along, out: tolerance }, along, -tolerance - rounding)
}

// Whether it's mostly in front of the wall's line, and less than the tolerance behind it.
fn Block.stands_in_front(self) -> Bool {
  outs = @corners.map(corner => corner.out)
  front = outs.max() else return false
  outs.all(out => out > -min(front, tolerance))
}

// A corner of 45 degrees or more that pokes through the wall overhangs it by less than this.
const shortest_screen = 2 * tolerance

// Whether this part of it runs along the front of the wall, as a hoarding does.
fn Block.is_screen_at(self, along: Offset) -> Bool {
  @overhangs(along) and (@overhangs(along - shortest_screen) or @overhangs(along + shortest_screen))
}

fn Block.overhangs(self, along: Int) -> Bool {
  Offset.of(along) is some(at)
    and cross_section(@corners, at) is some(inside)
    and not is_mostly_behind(inside)
}

// It has a corner in front of the painted wall. For a new building, that goes by the face of the
// wall that carries the column, if one does.
pub spec fn Block.reaches_in_front(self, column: Column, age: Age) -> Bool {
  line = if age is :planned and column.backing.carrier is some(carrier) { carrier.face } else { 0 }
  any corner in @corners { corner.out > line }
}

// A new building that's behind the painted wall is let off, even where it crosses a sight line.
fn Block.is_let_off(self, column: Column, age: Age) -> Bool {
  // Nothing that reaches past the tolerance is, unless it's behind a face that's askew.
  claim if result {
    age is :planned and column.backing.carrier is some(carrier) and every corner in @corners {
      corner.out <= min(carrier.face + 5, 500)
        or (carrier.tilt != 0
          and corner.out
            <= carrier.face + 5 + carrier.tilt * (corner.along - column.along) / 1_000_000)
    }
  }

  age is :planned and @is_behind_face(column)
}

// Whether the straight line from the eye to the sample passes through the block.
pub fn Block.hides(self, eye: Eye, sample: Sample, age: Age) -> Bool {
  claim never panics

  // A building that's behind the wall hides nothing, and nor does one that you look over.
  claim if result { @reaches_in_front(sample.column(), age) }
  claim if result { @roof > min(eye.height, sample.height) }
  claim if result { @is_in_line(eye, sample.column(), age) }

  // Nobody sees through the side of a building. Only one that reaches behind the wall, or is the
  // wall, is let off within the tolerance.
  spec is_all_in_front = not encloses_wall(@corners, sample.along, sample.backing.carrier?.middle)
    and every corner in @corners { corner.out >= 0 }
  claim every at in 0..@corners.size {
    if not @is_let_off(sample.column(), age)
        and edge_crossing(@corners, at, eye.place, sample.along) is some(out)
        and (if is_all_in_front { 0 } else { 500 }) < out <= eye.place.out
        and sample.height * (eye.place.out - out) + eye.height * out < @roof * eye.place.out {
      result
    }
  }

  @shadow(eye, sample.column(), age) is some(shadow) and shadow.has(eye, sample)
}

// What a block hides of one column. Finding it is the costly part, and serves for every height.
pub type Shadow { inside: Stretch, roof: Millimeters }

pub fn Block.shadow(self, eye: Eye, column: Column, age: Age) -> Shadow? {
  Shadow { inside: try @stretch_in_line(eye, column, age), roof: @roof }
}

pub fn Shadow.has(self, eye: Eye, sample: Sample) -> Bool {
  // The line is straight, so it's lowest at one end of the stretch or the other.
  passes_below(eye, sample, @inside.near, @roof) or passes_below(eye, sample, @inside.far, @roof)
}

// Whether the block is between the eye and a column of the painting, as seen from above.
pub fn Block.is_in_line(self, eye: Eye, column: Column, age: Age) -> Bool {
  @stretch_in_line(eye, column, age) is not none
}

// The part of the way from the eye to the column that the block takes up.
fn Block.stretch_in_line(self, eye: Eye, column: Column, age: Age) -> Stretch? {
  claim never panics
  claim if result is some(inside) { 0 <= inside.near <= inside.far <= eye.place.out }
  claim if result is not none { @reaches_in_front(column, age) }
  claim every at in 0..@corners.size {
    if not @is_let_off(column, age)
        and edge_crossing(@corners, at, eye.place, column.along) is some(out)
        and (if @may_be_wall(column, age) { 500 } else { 0 }) < out <= eye.place.out {
      result is some(inside) and inside.near <= out <= inside.far
    }
  }

  if @is_let_off(column, age) { return none }

  along = column.along
  var inside = stretch_inside(@corners, eye.place, along, 0)

  // A gap that's within the tolerance may not be there at all, so nobody sees along it.
  if @is_right_over(column, age) { inside = Stretch { near: 0, far: inside?.far else 0 } }

  if inside is some(found) and found.near <= tolerance and @may_be_wall(column, age) {
    inside = stretch_inside(@corners, eye.place, along, tolerance)
  }

  joined(inside, stretch_in_wings(@corners, eye, along))
}

// The first and last places where the sight line crosses a wing's side, within the tolerance. A
// wing gets no allowance, whatever else is in its outline.
fn stretch_in_wings(corners: [Place], eye: Eye, along: Offset) -> Stretch? {
  claim never panics
  claim if result is some(inside) { 0 <= inside.near <= inside.far <= 500 }
  claim if result is not none {
    any corner in corners { corner.out > 500 }
  }

  claim (result is none) == every at in 0..corners.size {
    wing_crossing(corner_before(corners, at), corners[at], eye, along) is none
  }

  var crossed: Stretch? = none
  var previous = try corners.last()
  for at, corner in corners {
    invariant previous == corners[if at == 0 { corners.size - 1 } else { at - 1 }]

    if wing_crossing(previous, corner, eye, along) is some(out) {
      crossed = joined(crossed, Stretch { near: out, far: out })
    }

    previous = corner
  }

  crossed
}

// Where an outline reaches past the tolerance, it blocks sight lines right up to the wall's line.
// So an edge that passes the tolerance is taken to run straight back from there, as a wing's side.
// Returns how far out from the wall the sight line crosses that side.
fn wing_crossing(a: Place, b: Place, eye: Eye, along: Offset) -> Offset? {
  claim never panics
  claim if result is some(out) { 0 <= out <= 500 and max(a.out, b.out) > 500 }

  if (a.out > tolerance) == (b.out > tolerance) { return none }

  // From the column, these are the distances along the wall to the side and to the eye, each times
  // the sum of the weights.
  (weight_a, weight_b) = (i128(b.out - tolerance).abs(), i128(a.out - tolerance).abs())
  to_side = weight_a * (a.along - along) + weight_b * (b.along - along)
  to_eye = (weight_a + weight_b) * (eye.place.along - along)

  // As in `crossing`, a side that's exactly on the column is to its left, and this rounds up.
  if to_eye == 0 or (to_side > 0) != (to_eye > 0) { return none }
  scaled_out = to_side.abs() * eye.place.out
  if scaled_out > to_eye.abs() * tolerance { return none }
  Offset(-(-scaled_out).floor_div(to_eye.abs()))
}

pub fn Block.walls_in(self, sample: Sample, age: Age) -> Bool {
  close_up = Eye { place: Place { along: sample.along, out: walled_in_gap }, height: sample.height }
  @hides(close_up, sample, age)
}

// Whether the wall that carries the column is inside this footprint. A neighbor that only touches
// the wall from the front doesn't count, since it's mostly on the wrong side of the paint. But a
// thin wall may be mostly on that side too, so it's known by its middle.
pub fn encloses_wall(corners: [Place], along: Offset, wall_middle: Depth?) -> Bool {
  claim never panics

  inside = cross_section(corners, along) else return false
  is_mostly_behind(inside) or (wall_middle is some(middle) and inside.near <= middle <= inside.far)
}

// Whether the footprint takes in a low wall, and misses the front half of the one that carries the
// column.
pub fn encloses_only_low_wall(corners: [Place], column: Column) -> Bool {
  claim never panics

  Backing { carrier: some(carrier), low_walls: some(low), .. } = column.backing else return false
  inside = cross_section(corners, column.along) else return false
  has_low_wall = inside.near <= low.foremost and low.rearmost <= inside.far
  has_carrier = inside.far > carrier.middle
    and (inside.near <= carrier.middle or inside.near < carrier.face - rounding)
  has_low_wall and not has_carrier
}

// Whether the wall's point `along` is inside this footprint, and not just on its edge.
pub fn encloses_paint(corners: [Place], along: Offset) -> Bool {
  claim never panics

  inside = stretch_inside(corners, Place { along, out: 1 }, along, 0) else return false
  inside.near == 0 and not is_on_edge(corners, along)
}

// Whether any of the footprint is within the tolerance of a column, in any direction on the ground.
pub fn comes_close(corners: [Place], along: Offset) -> Bool {
  claim never panics
  claim every at in 0..corners.size {
    if edge_crossing(corners, at, Place { along, out: 500 }, along) is some(out)
        and out.abs() <= 500 {
      result
    }
  }

  claim every at in 0..corners.size {
    if side_comes_close(corner_before(corners, at), corners[at], along) { result }
  }

  claim if result and stretch_inside(corners, Place { along, out: 500 }, along, -501) is none {
    any a in corners {
      any b in corners { side_comes_close(a, b, along) }
    }
  }

  var previous = corners.last() else return false
  for at, corner in corners {
    invariant previous == corners[if at == 0 { corners.size - 1 } else { at - 1 }]

    if side_comes_close(previous, corner, along) { return true }
    previous = corner
  }

  // The column may be deep inside it.
  stretch_inside(corners, Place { along, out: tolerance }, along, -tolerance - 1) is not none
}

// The block, if it could be the wall that carries this column.
pub fn Block.carrier(self, wall: Wall, along: Offset) -> Carrier? {
  claim never panics

  if @is_low(wall) { return none }
  inside = try @wall_section(along)
  Carrier {
    middle: Depth(middle_of(inside)),
    face: Depth(inside.far),
    tilt: @tilt(wall, along, inside.far),
  }
}

const kilometer = 1_000_000

// The tilt of the side that's `face` out at this column. A side whose line misses one of the
// painting's ends, as a bay's does, isn't the painted face. That's then taken to be untilted.
fn Block.tilt(self, wall: Wall, along: Offset, face: Offset) -> i32 {
  claim never panics
  claim result == 0 or every end in [0, wall.length] {
    (face + result * (end - along) / 1_000_000).abs() <= 500 + 5
  }

  var previous = @corners.last() else return 0
  for corner in @corners {
    if crossing(previous, corner, Place { along, out: tolerance + 1 }, along) == face {
      tilt = (corner.out - previous.out) * kilometer / (corner.along - previous.along)
      ends = [0, wall.length].map(end => face + drift(tilt, end - along))
      if ends.all(out => out.abs() <= tolerance + rounding) { return i32(tilt) }
    }

    previous = corner
  }

  0
}

// How far a tilted face moves out, in this distance along the painting.
fn drift(tilt: Int, distance: Int) -> i128 { i128(tilt) * distance / kilometer }

// The block's middle, if only its height keeps it from carrying this column.
pub fn Block.low_middle(self, wall: Wall, along: Offset) -> Depth? {
  claim never panics

  if not @is_low(wall) { return none }
  Depth(middle_of(try @wall_section(along)))
}

fn Block.is_low(self, wall: Wall) -> Bool { @roof < wall.bottom - tolerance }

// The block's cross section, if it ends within the tolerance.
fn Block.wall_section(self, along: Offset) -> Stretch? {
  inside = try cross_section(@corners, along)
  if inside.far > tolerance { none } else { inside }
}

// The part of a footprint that's straight in front of a column or behind it, within the tolerance.
// If the footprint goes on past that in front, `far` is over the tolerance.
fn cross_section(corners: [Place], along: Offset) -> Stretch? {
  stretch_inside(corners, Place { along, out: tolerance + 1 }, along, -tolerance)
}

// Whether the sight line is lower than `roof` when it's `out` from the wall.
fn passes_below(eye: Eye, sample: Sample, out: Offset, roof: Millimeters) -> Bool {
  i128(eye.height - sample.height) * out < i128(roof - sample.height) * eye.place.out
}

// This only looks as far as the tolerance.
fn is_mostly_behind(inside: Stretch) -> Bool { inside.near + min(inside.far, tolerance) <= 0 }

// It may touch the foremost face.
fn is_before_walls(inside: Stretch, column: Column) -> Bool {
  column.backing.foremost_face is some(face)
    and inside.near >= face - rounding
    and inside.far > face
}

// An `out` that's well inside a cross section, which may go on behind the tolerance.
fn middle_of(inside: Stretch) -> Offset {
  if inside.near == -tolerance { inside.near } else { (inside.near + inside.far).floor_div(2) }
}
