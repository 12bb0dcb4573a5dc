// The rules for a building that's only planned. It's judged by the faces of the walls that stand
// today. A standing one can't be, since the records can't tell a hoarding from a thin painted wall.
part proofs/new_buildings

import ./carriers { drift }
import ./columns { Carrier, Column, Depth, Sample }
import ./map { Millimeters }
import ./margins { rounding, tolerance }
import ./plane { Stretch }
import ./proofs/fences { Fence }
import ./sight { Block, Eye, Shadow }
import ./strips { Strip }
import ./walls { Offset }

// `block`'s own methods say what it would do if it were standing today.
pub data NewBuilding { block: Block }

// Where a new building stands, in relation to the walls that could carry one column.
type Position =
  | behind_face   // It's behind the painted wall, even if it crosses a sight line.
  | over_face     // What it has in line with the column is wholly in front of those walls.
  | before_walls  // It has nothing close in line with the column, and is all in front of them.
  | among_walls   // It may be one of them, or else nothing carries the column.

// What it hides of one column.
pub fn NewBuilding.shadow(self, eye: Eye, column: Column) -> Shadow? {
  match @position(column) {
    :behind_face => none
    :over_face => @block.shadow_without_allowance(eye, column.along, is_right_over: true)
    :before_walls => @block.shadow_without_allowance(eye, column.along, is_right_over: false)
    :among_walls => @block.shadow(eye, column)
  }
}

pub fn NewBuilding.hides(self, eye: Eye, sample: Sample) -> Bool {
  claim never panics

  // A building that's behind the wall hides nothing, and nor does one that you look over. Where
  // nothing carries the point, the wall is its line.
  spec face = sample.column.backing.carrier?.face else 0
  claim if result {
    any corner in @block.corners { corner.out > face }
  }

  claim if result { @block.roof > min(eye.height, sample.height) }

  // Nobody sees through the side of any other.
  claim every at in 0..@block.corners.size {
    if @position(sample.column) is not :behind_face and @block.is_side_in_way(at, eye, sample) {
      result
    }
  } by {
    sight.side_blocks_the_view(@block, at, eye, sample)
  }

  @shadow(eye, sample.column) is some(shadow) and shadow.has(eye, sample.height)
}

pub fn NewBuilding.walls_in(self, sample: Sample) -> Bool {
  @hides(sight.close_up(sample.column.along, sample.height), sample)
}

// Whether it's close in front of the column, as seen from above.
pub fn NewBuilding.may_wall_in(self, column: Column) -> Bool {
  claim result or every height: Millimeters { not @walls_in(Sample { column, height }) }

  // Any height will do, since a shadow only depends on where the eye stands.
  @shadow(sight.close_up(column.along, height: 0), column) is not none
}

fn NewBuilding.position(self, column: Column) -> Position {
  claim never panics

  // Nothing that reaches past half a meter is behind the face, unless that's askew.
  claim if result is :behind_face {
    column.backing.carrier is some(carrier) and every corner in @block.corners {
      corner.out <= min(carrier.face + 5, 500)
        or (carrier.tilt != 0
          and corner.out
            <= carrier.face + 5 + carrier.tilt * (corner.along - column.along) / 1_000_000)
    }
  }

  carrier = column.backing.carrier else return :among_walls
  foremost = column.backing.foremost_face else return :among_walls
  corners = @block.corners
  if corners.all(corner => corner.out <= carrier.face) { return :behind_face }

  // What stands against the face is in front of it, however thin it is. So this comes before
  // anything is put down to rounding.
  in_line = Strip.faces.cut(corners, column.along)
  if in_line is some(inside) and is_before(inside, foremost) { return :over_face }
  if @is_flush_with(carrier, column.along) { return :behind_face }
  if in_line is none and @depths() is some(whole) and is_before(whole, foremost) {
    return :before_walls
  }

  :among_walls
}

// Whether no corner is in front of the carrier's face, but for rounding. That doesn't excuse a
// wing, unless the face's own line runs out that far.
fn NewBuilding.is_flush_with(self, carrier: Carrier, along: Offset) -> Bool {
  Carrier { face, tilt, .. } = carrier
  corners = @block.corners
  corners.all(corner => corner.out <= min(face + rounding, tolerance))
    or (tilt != 0
      and corners.all(corner => corner.out <= face + drift(tilt, corner.along - along) + rounding))
}

// How far out its nearest and furthest corners are.
fn NewBuilding.depths(self) -> Stretch? {
  Stretch {
    near: (try @block.corners.min_by(corner => corner.out)).out,
    far: (try @block.corners.max_by(corner => corner.out)).out,
  }
}

// Whether the stretch is wholly in front of the face, which it may touch.
fn is_before(stretch: Stretch, face: Depth) -> Bool {
  stretch.near >= face - rounding and stretch.far > face
}
