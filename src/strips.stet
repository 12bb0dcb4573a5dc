// What an outline has straight in line with one column of the painting, close to the wall's line.
part proofs/strips

import ./columns { Depth }
import ./margins { rounding, tolerance }
import ./plane { Stretch }
import ./proofs/fences { Fence }
import ./walls { Offset, Place }

// The strips that the rules look at. Each takes in its `front`, and stops just short of its `back`.
pub table Strip | front: Offset | back: Offset {
  // Where a wall may end. The extra millimeter shows whether an outline goes on past the tolerance.
  walls         | tolerance + 1 | -tolerance
  // This goes a little behind where any face can be, to show whether a new building stops at one.
  faces         | tolerance     | -tolerance - rounding
  // All that's within the tolerance, with both of its ends.
  close         | tolerance     | -tolerance - 1
  // The half of that which is in front of the wall's line.
  in_front      | tolerance     | 0
}

pub fn Strip.start(self, along: Offset) -> Place { Place { along, out: @front } }

// The first and last places where this strip of the column is inside the outline, if it ever is.
pub fn Strip.cut(self, corners: [Place], along: Offset) -> Stretch? {
  plane.stretch_inside(corners, @start(along), along, @back)
}

// Whether the wall that carries the column is inside this footprint. A neighbor that only touches
// the wall from the front doesn't count, since it's mostly on the wrong side of the paint. But a
// thin wall may be mostly on that side too, so it's known by its middle.
pub fn encloses_wall(corners: [Place], along: Offset, wall_middle: Depth?) -> Bool {
  claim never panics

  inside = Strip.walls.cut(corners, along) else return false
  is_mostly_behind(inside) or (wall_middle is some(middle) and inside.near <= middle <= inside.far)
}

// This only looks as far as the tolerance.
pub fn is_mostly_behind(inside: Stretch) -> Bool { inside.near + min(inside.far, tolerance) <= 0 }
