// Casts sight lines from an eye, past buildings, to points on a painting. All positions are
// measured from the painted wall.
part proofs/sight

import ./carriers { drift }
import ./fences { Fence }
import ./map { Building, Millimeters, Outline, Point }
import ./margins { rounding, tolerance, walled_in_gap }
import ./plane {
  Stretch, corner_before, crossing, edge_crossing, joined, side_of_line, stretch_inside,
}
import ./strips { Strip, encloses_wall, is_mostly_behind }
import ./walls { Carrier, Column, Offset, Place, Sample, Wall }

pub data Eye { place: Place, height: Millimeters } where place.out > tolerance

// Returns none unless the point is clearly in front of the wall.
pub fn eye_at(wall: Wall, point: Point, height: Millimeters) -> Eye? {
  place = wall.place(point)
  if place.out > tolerance { Eye { place, height } } else { none }
}

// A building, as it stands in relation to one wall.
pub type Block { pub readonly corners: List<Place>, pub readonly roof: Millimeters }

pub fn Block.new(wall: Wall, building: Building) -> Block {
  claim never panics
  claim if any corner in result.corners { corner.out > 0 } {
    any corner in building.outline { walls.is_in_front(wall, corner) }
  }

  Block { corners: footprint(wall, building.outline), roof: building.height }
}

pub fn footprint(wall: Wall, outline: Outline) -> List<Place> {
  outline.map(corner => wall.place(corner))
}

// A planned building is judged by the faces of the walls that stand today. A standing one can't be,
// since the records can't tell a hoarding from a thin painted wall.
pub type Age = standing | planned

// Whether the block's part within the tolerance may be the painted wall, or a wall in line with it.
fn Block.may_be_wall(self, column: Column, age: Age) -> Bool {
  claim never panics

  if Strip.walls.cut(@corners, column.along) is some(inside) and inside.far > tolerance {
    return false
  }

  if age is :planned and @is_before_walls(column) { return false }
  encloses_wall(@corners, column.along, column.backing.carrier?.middle)
    or not (@stands_in_front() or @is_screen_at(column.along))
}

// Whether what it has in line with the column is wholly in front of every wall that could carry
// that. If it has nothing there, this goes by all of it.
fn Block.is_before_walls(self, column: Column) -> Bool {
  claim never panics

  if Strip.faces.cut(@corners, column.along) is some(inside) {
    return is_before_walls(inside, column)
  }

  outs = @corners.map(corner => corner.out)
  outs.min() is some(near)
    and outs.max() is some(far)
    and is_before_walls(Stretch { near, far }, column)
}

// Whether no part of it is in front of the face of the wall that carries the column.
fn Block.is_behind_face(self, column: Column) -> Bool {
  claim never panics

  Carrier { face, tilt, .. } = column.backing.carrier else return false
  if @corners.all(corner => corner.out <= face) { return true }

  // Rounding doesn't excuse a wing, unless the face's own line runs out that far.
  is_flush = @corners.all(corner => corner.out <= min(face + rounding, tolerance))
    or (tilt != 0
      and @corners.all(
        corner => corner.out <= face + drift(tilt, corner.along - column.along) + rounding
      ))

  // What stands against the face is in front of it, however thin it is.
  is_flush
    and not (Strip.faces.cut(@corners, column.along) is some(inside)
      and is_before_walls(inside, column))
}

// Whether it stands in the half meter straight in front of the column, or is new and stands between
// the wall's line and the painted face.
fn Block.is_right_over(self, column: Column, age: Age) -> Bool {
  claim never panics

  along = column.along
  inside = Strip.faces.cut(@corners, along) else return false
  (age is :planned and is_before_walls(inside, column))
    or Strip.in_front.cut(@corners, along) is not none
}

// Whether it's mostly in front of the wall's line, and less than the tolerance behind it.
fn Block.stands_in_front(self) -> Bool {
  outs = @corners.map(corner => corner.out)
  front = outs.max() else return false
  outs.all(out => out > -min(front, tolerance))
}

// A corner of 45 degrees or more that pokes through the wall overhangs it by less than this.
const shortest_screen = 2 * tolerance

// Whether this part of it runs along the front of the wall, as a hoarding does.
fn Block.is_screen_at(self, along: Offset) -> Bool {
  @overhangs(along) and (@overhangs(along - shortest_screen) or @overhangs(along + shortest_screen))
}

fn Block.overhangs(self, along: Int) -> Bool {
  Offset.of(along) is some(at)
    and Strip.walls.cut(@corners, at) is some(inside)
    and not is_mostly_behind(inside)
}

// It has a corner in front of the painted wall. For a new building, that goes by the face of the
// wall that carries the column, if one does.
pub spec fn Block.reaches_in_front(self, column: Column, age: Age) -> Bool {
  line = if age is :planned and column.backing.carrier is some(carrier) { carrier.face } else { 0 }
  any corner in @corners { corner.out > line }
}

// A new building that's behind the painted wall is let off, even where it crosses a sight line.
fn Block.is_let_off(self, column: Column, age: Age) -> Bool {
  // Nothing that reaches past the tolerance is, unless it's behind a face that's askew.
  claim if result {
    age is :planned and column.backing.carrier is some(carrier) and every corner in @corners {
      corner.out <= min(carrier.face + 5, 500)
        or (carrier.tilt != 0
          and corner.out
            <= carrier.face + 5 + carrier.tilt * (corner.along - column.along) / 1_000_000)
    }
  }

  age is :planned and @is_behind_face(column)
}

// Whether the straight line from the eye to the sample passes through the block.
pub fn Block.hides(self, eye: Eye, sample: Sample, age: Age) -> Bool {
  claim never panics

  // A building that's behind the wall hides nothing, and nor does one that you look over.
  claim if result { @reaches_in_front(sample.column(), age) }
  claim if result { @roof > min(eye.height, sample.height) }
  claim if result { @is_in_line(eye, sample.column(), age) }

  // Nobody sees through the side of a building. Only one that reaches behind the wall, or is the
  // wall, is let off within the tolerance.
  spec is_all_in_front = not encloses_wall(@corners, sample.along, sample.backing.carrier?.middle)
    and every corner in @corners { corner.out >= 0 }
  claim every at in 0..@corners.size {
    if not @is_let_off(sample.column(), age)
        and edge_crossing(@corners, at, eye.place, sample.along) is some(out)
        and (if is_all_in_front { 0 } else { 500 }) < out <= eye.place.out
        and sample.height * (eye.place.out - out) + eye.height * out < @roof * eye.place.out {
      result
    }
  }

  @shadow(eye, sample.column(), age) is some(shadow) and shadow.has(eye, sample)
}

// What a block hides of one column. Finding it is the costly part, and serves for every height.
pub type Shadow { inside: Stretch, roof: Millimeters }

pub fn Block.shadow(self, eye: Eye, column: Column, age: Age) -> Shadow? {
  Shadow { inside: try @stretch_in_line(eye, column, age), roof: @roof }
}

pub fn Shadow.has(self, eye: Eye, sample: Sample) -> Bool {
  // The line is straight, so it's lowest at one end of the stretch or the other.
  passes_below(eye, sample, @inside.near, @roof) or passes_below(eye, sample, @inside.far, @roof)
}

// Whether the block is between the eye and a column of the painting, as seen from above.
pub fn Block.is_in_line(self, eye: Eye, column: Column, age: Age) -> Bool {
  @stretch_in_line(eye, column, age) is not none
}

// The part of the way from the eye to the column that the block takes up.
fn Block.stretch_in_line(self, eye: Eye, column: Column, age: Age) -> Stretch? {
  claim never panics
  claim if result is some(inside) { 0 <= inside.near <= inside.far <= eye.place.out }
  claim if result is not none { @reaches_in_front(column, age) }
  claim every at in 0..@corners.size {
    if not @is_let_off(column, age)
        and edge_crossing(@corners, at, eye.place, column.along) is some(out)
        and (if @may_be_wall(column, age) { 500 } else { 0 }) < out <= eye.place.out {
      result is some(inside) and inside.near <= out <= inside.far
    }
  }

  if @is_let_off(column, age) { return none }

  along = column.along
  var inside = stretch_inside(@corners, eye.place, along, 0)

  // A gap that's within the tolerance may not be there at all, so nobody sees along it.
  if @is_right_over(column, age) { inside = Stretch { near: 0, far: inside?.far else 0 } }

  if inside is some(found) and found.near <= tolerance and @may_be_wall(column, age) {
    inside = stretch_inside(@corners, eye.place, along, tolerance)
  }

  joined(inside, stretch_in_wings(@corners, eye, along))
}

// The first and last places where the sight line crosses a wing's side, within the tolerance. A
// wing gets no allowance, whatever else is in its outline.
fn stretch_in_wings(corners: [Place], eye: Eye, along: Offset) -> Stretch? {
  claim never panics
  claim if result is some(inside) { 0 <= inside.near <= inside.far <= 500 }
  claim if result is not none {
    any corner in corners { corner.out > 500 }
  }

  claim (result is none) == every at in 0..corners.size {
    wing_crossing(corner_before(corners, at), corners[at], eye, along) is none
  }

  var crossed: Stretch? = none
  var previous = try corners.last()
  for at, corner in corners {
    invariant previous == corners[if at == 0 { corners.size - 1 } else { at - 1 }]

    if wing_crossing(previous, corner, eye, along) is some(out) {
      crossed = joined(crossed, Stretch { near: out, far: out })
    }

    previous = corner
  }

  crossed
}

// Where an outline reaches past the tolerance, it blocks sight lines right up to the wall's line.
// So an edge that passes the tolerance is taken to run straight back from there, as a wing's side.
// Returns how far out from the wall the sight line crosses that side.
fn wing_crossing(a: Place, b: Place, eye: Eye, along: Offset) -> Offset? {
  claim never panics
  claim if result is some(out) { 0 <= out <= 500 and max(a.out, b.out) > 500 }

  if (a.out > tolerance) == (b.out > tolerance) { return none }

  // From the column, these are the distances along the wall to the side and to the eye, each times
  // the sum of the weights.
  (weight_a, weight_b) = (i128(b.out - tolerance).abs(), i128(a.out - tolerance).abs())
  to_side = weight_a * (a.along - along) + weight_b * (b.along - along)
  to_eye = (weight_a + weight_b) * (eye.place.along - along)

  // As in `crossing`, a side that's exactly on the column is to its left, and this rounds up.
  if to_eye == 0 or (to_side > 0) != (to_eye > 0) { return none }
  scaled_out = to_side.abs() * eye.place.out
  if scaled_out > to_eye.abs() * tolerance { return none }
  Offset(-(-scaled_out).floor_div(to_eye.abs()))
}

pub fn Block.walls_in(self, sample: Sample, age: Age) -> Bool {
  close_up = Eye { place: Place { along: sample.along, out: walled_in_gap }, height: sample.height }
  @hides(close_up, sample, age)
}

// Whether the sight line is lower than `roof` when it's `out` from the wall.
fn passes_below(eye: Eye, sample: Sample, out: Offset, roof: Millimeters) -> Bool {
  i128(eye.height - sample.height) * out < i128(roof - sample.height) * eye.place.out
}

// It may touch the foremost face.
fn is_before_walls(inside: Stretch, column: Column) -> Bool {
  column.backing.foremost_face is some(face)
    and inside.near >= face - rounding
    and inside.far > face
}
