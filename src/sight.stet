// Casts sight lines from an eye, past buildings, to points on a painting. All positions are
// measured from the painted wall. new_buildings.stet adds the rules for one that's only planned.
part proofs/sight

import ./columns { Column, Sample }
import ./map { Building, Millimeters, Point }
import ./margins { tolerance, walled_in_gap }
import ./plane {
  Stretch, corner_before, crossing, edge_crossing, joined, side_of_line, stretch_inside,
}
import ./proofs/fences { Fence }
import ./strips { Strip, encloses_wall, is_mostly_behind }
import ./walls { Offset, Place, Wall }

pub data Eye { place: Place, height: Millimeters } where place.out > tolerance

// Returns none unless the point is clearly in front of the wall.
pub fn eye_at(wall: Wall, point: Point, height: Millimeters) -> Eye? {
  place = wall.place(point)
  if place.out > tolerance { Eye { place, height } } else { none }
}

// A building, as it stands in relation to one wall.
pub type Block { pub readonly corners: List<Place>, pub readonly roof: Millimeters }

pub fn Block.new(wall: Wall, building: Building) -> Block {
  claim never panics
  claim if any corner in result.corners { corner.out > 0 } {
    any corner in building.outline { walls.is_in_front(wall, corner) }
  }

  Block { corners: wall.footprint(building.outline), roof: building.height }
}

// Whether the block keeps the eye from seeing the sample. Further out than the tolerance, that's if
// the straight line between them passes through it. Closer in, the surveys may be wrong. So a wing,
// or a block that's right over the sample, reaches back to the wall's line, and a block that may be
// the painted wall gets an allowance.
pub fn Block.hides(self, eye: Eye, sample: Sample) -> Bool {
  claim never panics

  // A building that's behind the wall hides nothing, and nor does one that you look over.
  claim if result {
    any corner in @corners { corner.out > 0 }
  }

  claim if result { @roof > min(eye.height, sample.height) }

  // Nobody sees through the side of a building.
  claim every at in 0..@corners.size {
    if @is_side_in_way(at, eye, sample) { result }
  }

  @shadow(eye, sample.column) is some(shadow) and shadow.has(eye, sample.height)
}

// The sight line crosses the side that ends at this corner, below the roof. The last half meter
// only counts if the block neither reaches behind the wall nor is the wall.
pub spec fn Block.is_side_in_way(self, at: Int, eye: Eye, sample: Sample) -> Bool {
  Column { along, backing } = sample.column
  is_all_in_front = not encloses_wall(@corners, along, backing.carrier?.middle)
    and every corner in @corners { corner.out >= 0 }
  edge_crossing(@corners, at, eye.place, along) is some(out)
    and (if is_all_in_front { 0 } else { 500 }) < out <= eye.place.out
    and sample.height * (eye.place.out - out) + eye.height * out < @roof * eye.place.out
}

pub fn Block.walls_in(self, sample: Sample) -> Bool {
  @hides(close_up(sample.column.along, sample.height), sample)
}

// A point is walled in if it's hidden from this eye, which is straight in front of it.
pub fn close_up(along: Offset, height: Millimeters) -> Eye {
  Eye { place: Place { along, out: walled_in_gap }, height }
}

// ## Shadows

// What a block hides of one column. Finding it is the costly part, and serves for every height.
// `inside` is the part of the way from the eye to the column that the block takes up.
pub type Shadow { inside: Stretch, roof: Millimeters }

pub fn Shadow.has(self, eye: Eye, height: Millimeters) -> Bool {
  // The line is straight, so it's lowest at one end of the stretch or the other.
  passes_below(eye, height, @inside.near, @roof) or passes_below(eye, height, @inside.far, @roof)
}

// Whether the sight line to a point at this height is lower than `roof` when it's `out` from the
// wall.
fn passes_below(eye: Eye, height: Millimeters, out: Offset, roof: Millimeters) -> Bool {
  i128(eye.height - height) * out < i128(roof - height) * eye.place.out
}

pub fn Block.shadow(self, eye: Eye, column: Column) -> Shadow? {
  claim never panics
  claim if result is some(shadow) {
    0 <= shadow.inside.near <= shadow.inside.far <= eye.place.out
  }

  claim if result is not none {
    any corner in @corners { corner.out > 0 }
  }

  claim every at in 0..@corners.size {
    if edge_crossing(@corners, at, eye.place, column.along) is some(out)
        and (if @may_be_wall(column) { 500 } else { 0 }) < out <= eye.place.out {
      result is some(shadow) and shadow.inside.near <= out <= shadow.inside.far
    }
  }

  along = column.along
  is_right_over = Strip.in_front.cut(@corners, along) is not none
  var inside = @stretch_to_wall(eye, along, is_right_over)
  if inside is some(found) and found.near <= tolerance and @may_be_wall(column) {
    inside = stretch_inside(@corners, eye.place, along, tolerance)
  }

  @shadow_with_wings(inside, eye, along)
}

// The shadow of a block that's known not to be the painted wall.
pub fn Block.shadow_without_allowance(
  self,
  eye: Eye,
  along: Offset,
  is_right_over: Bool,
) -> Shadow? {
  claim never panics
  claim if result is some(shadow) {
    0 <= shadow.inside.near <= shadow.inside.far <= eye.place.out
  }

  claim every at in 0..@corners.size {
    if edge_crossing(@corners, at, eye.place, along) is some(out) and 0 < out <= eye.place.out {
      result is some(shadow) and shadow.inside.near <= out <= shadow.inside.far
    }
  }

  @shadow_with_wings(@stretch_to_wall(eye, along, is_right_over), eye, along)
}

// What the block takes up of the whole way from the eye to the column. If it's right over the
// column, any gap behind it may not be there at all, so nobody sees along that.
fn Block.stretch_to_wall(self, eye: Eye, along: Offset, is_right_over: Bool) -> Stretch? {
  inside = stretch_inside(@corners, eye.place, along, 0)
  if is_right_over { Stretch { near: 0, far: inside?.far else 0 } } else { inside }
}

// ## The allowance

// Whether the block's part within the tolerance may be the painted wall, or a wall in line with it.
// If so, that part hides nothing.
fn Block.may_be_wall(self, column: Column) -> Bool {
  claim never panics

  if Strip.walls.cut(@corners, column.along) is some(inside) and inside.far > tolerance {
    return false
  }

  encloses_wall(@corners, column.along, column.backing.carrier?.middle)
    or not (@stands_in_front() or @is_screen_at(column.along))
}

// Whether it's mostly in front of the wall's line, and less than the tolerance behind it.
fn Block.stands_in_front(self) -> Bool {
  outs = @corners.map(corner => corner.out)
  front = outs.max() else return false
  outs.all(out => out > -min(front, tolerance))
}

// A corner of 45 degrees or more that pokes through the wall overhangs it by less than this.
const shortest_screen = 2 * tolerance

// Whether this part of it runs along the front of the wall, as a hoarding does.
fn Block.is_screen_at(self, along: Offset) -> Bool {
  @overhangs(along) and (@overhangs(along - shortest_screen) or @overhangs(along + shortest_screen))
}

fn Block.overhangs(self, along: Int) -> Bool {
  Offset.of(along) is some(at)
    and Strip.walls.cut(@corners, at) is some(inside)
    and not is_mostly_behind(inside)
}

// ## Wings

fn Block.shadow_with_wings(self, inside: Stretch?, eye: Eye, along: Offset) -> Shadow? {
  Shadow { inside: try joined(inside, stretch_in_wings(@corners, eye, along)), roof: @roof }
}

// The first and last places where the sight line crosses a wing's side, within the tolerance. A
// wing gets no allowance, whatever else is in its outline.
fn stretch_in_wings(corners: [Place], eye: Eye, along: Offset) -> Stretch? {
  claim never panics
  claim if result is some(inside) { 0 <= inside.near <= inside.far <= 500 }
  claim if result is not none {
    any corner in corners { corner.out > 500 }
  }

  claim (result is none) == every at in 0..corners.size {
    wing_crossing(corner_before(corners, at), corners[at], eye, along) is none
  }

  var crossed: Stretch? = none
  var previous = try corners.last()
  for at, corner in corners {
    invariant previous == corners[if at == 0 { corners.size - 1 } else { at - 1 }]

    if wing_crossing(previous, corner, eye, along) is some(out) {
      crossed = joined(crossed, Stretch { near: out, far: out })
    }

    previous = corner
  }

  crossed
}

// Where an outline reaches past the tolerance, it blocks sight lines right up to the wall's line.
// So an edge that passes the tolerance is taken to run straight back from there, as a wing's side.
// Returns how far out from the wall the sight line crosses that side.
fn wing_crossing(a: Place, b: Place, eye: Eye, along: Offset) -> Offset? {
  claim never panics
  claim if result is some(out) { 0 <= out <= 500 and max(a.out, b.out) > 500 }

  if (a.out > tolerance) == (b.out > tolerance) { return none }

  // From the column, these are the distances along the wall to the side and to the eye, each times
  // the sum of the weights.
  (weight_a, weight_b) = (i128(b.out - tolerance).abs(), i128(a.out - tolerance).abs())
  to_side = weight_a * (a.along - along) + weight_b * (b.along - along)
  to_eye = (weight_a + weight_b) * (eye.place.along - along)

  // As in `crossing`, a side that's exactly on the column is to its left, and this rounds up.
  if to_eye == 0 or (to_side > 0) != (to_eye > 0) { return none }
  scaled_out = to_side.abs() * eye.place.out
  if scaled_out > to_eye.abs() * tolerance { return none }
  Offset(-(-scaled_out).floor_div(to_eye.abs()))
}
