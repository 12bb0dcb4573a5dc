// Where straight lines meet outlines on the ground. All positions are measured from one wall.
part proofs/plane

import ./margins { tolerance }
import ./proofs/fences { Fence }
import ./walls { Offset, Place }

// Two distances out from the wall.
pub data Stretch { near: Offset, far: Offset }

pub fn joined(a: Stretch?, b: Stretch?) -> Stretch? {
  first = a else return b
  second = b else return a
  Stretch { near: min(first.near, second.near), far: max(first.far, second.far) }
}

// Follows a line on the ground from `start` toward the wall's point `along`, until it's `end` out
// from the wall. Returns the first and last places where it's inside the outline, if it ever is.
pub fn stretch_inside(corners: [Place], start: Place, along: Offset, end: Offset) -> Stretch? {
  require end < start.out
  claim never panics
  claim if result is some(inside) { end <= inside.near <= inside.far <= start.out }
  claim if result is some(inside) {
    any corner in corners { corner.out > end and corner.out >= inside.far }
  }

  claim every at in 0..corners.size {
    if edge_crossing(corners, at, start, along) is some(out) and end < out <= start.out {
      result is some(inside) and inside.near <= out <= inside.far
    }
  }

  // A line that only crosses the outline behind its start, or past its end, is never inside it.
  claim if crosses_only(corners, start, along, out => out > start.out) { result is none }
  claim if crosses_only(corners, start, along, out => out <= end) { result is none }

  // Coming from far away, the line goes in or out at each edge that it crosses.
  var starts_inside = false, ends_inside = false
  var crossed: Stretch? = none
  var previous = try corners.last()
  for at, corner in corners {
    invariant previous == corners[if at == 0 { corners.size - 1 } else { at - 1 }]
    invariant every done in 0..at {
      if edge_crossing(corners, done, start, along) is some(out) and end < out <= start.out {
        crossed is some(so_far) and so_far.near <= out <= so_far.far
      }
    }

    // No crossing is further out than the outline reaches.
    invariant if crossed is some(so_far) {
      any other in corners { other.out > end and other.out >= so_far.far }
    }

    invariant if crosses_only(corners, start, along, out => out <= end) {
      crossed is none and not starts_inside
    }

    // The outline is closed, so it crosses the line an even number of times.
    invariant if crosses_only(corners, start, along, out => out > start.out) {
      crossed is none
        and starts_inside
          == ((side_of_line(previous, start, along) > 0)
            != (side_of_line(corners[corners.size - 1], start, along) > 0))
    }

    if crossing(previous, corner, start, along) is some(out) and out > end {
      ends_inside = not ends_inside
      if out > start.out {
        starts_inside = not starts_inside
      } else {
        crossed = joined(crossed, Stretch { near: out, far: out })
      }
    }

    previous = corner
  }

  edges = crossed
    else return if starts_inside { Stretch { near: end, far: start.out } } else { none }
  Stretch {
    near: if ends_inside { end } else { edges.near },
    far: if starts_inside { start.out } else { edges.far },
  }
}

// Returns how far out from the wall the edge from a to b crosses the endless line through `start`
// and the wall's point `along`. A corner that's exactly on the line always counts as being on the
// same side of it, so no line slips between two edges, or between two buildings that touch.
// Most of a run's time is spent here, and it's a quarter slower if this isn't inlined.
pub inline fn crossing(a: Place, b: Place, start: Place, along: Offset) -> Offset? {
  claim never panics
  claim if result is some(out) { min(a.out, b.out) <= out <= max(a.out, b.out) }

  // The crossing divides the edge in the ratio of its corners' distances from the line.
  spec to_a = side_of_line(a, start, along)
  spec to_b = side_of_line(b, start, along)
  claim (result is none) == ((to_a > 0) == (to_b > 0))
  claim if result is some(out) {
    (out - 1) * (to_a.abs() + to_b.abs())
      < a.out * to_b.abs() + b.out * to_a.abs()
      <= out * (to_a.abs() + to_b.abs())
  }

  side_a = side_of_line(a, start, along)
  side_b = side_of_line(b, start, along)
  if (side_a > 0) == (side_b > 0) { return none }

  // This rounds up, so that asking whether it's further out than a whole number gets the exact
  // answer. On a view that grazes the wall, a millimeter out can be meters along the line.
  nearer = (i128(a.out - b.out) * side_a.abs()).floor_div(side_a.abs() + side_b.abs())
  Offset(a.out - nearer)
}

// The sign says which side the place is on, and the size is in proportion to its distance.
pub fn side_of_line(place: Place, start: Place, along: Offset) -> i128 {
  i128(place.along - along) * start.out - i128(start.along - along) * place.out
}

// Whether the wall's point `along` is exactly on one of the outline's sides.
pub fn is_on_edge(corners: [Place], along: Offset) -> Bool {
  claim never panics

  var previous = corners.last() else return false
  for corner in corners {
    // The two corners are in line with the point, and aren't on the same side of it.
    if side_of_line(previous, corner, along) == 0
        and i128(previous.along - along) * (corner.along - along)
          <= -i128(previous.out) * corner.out {
      return true
    }

    previous = corner
  }

  false
}

// Whether the line from a to b comes within the tolerance of the wall's point `along`, if it's
// `rise` above or below that point.
pub fn side_comes_close(a: Place, b: Place, along: Offset, rise: Offset = 0) -> Bool {
  claim never panics

  // This is the square of the distance that's left on the ground.
  room = tolerance * tolerance - i128(rise) * rise
  if room < 0 { return false }

  // The nearest part is one of its ends, or else is square on to the point.
  (to_a, to_b) = (i128(a.along - along), i128(b.along - along))
  (run, slant) = (to_b - to_a, i128(b.out - a.out))
  if to_a * run + a.out * slant >= 0 { return to_a * to_a + i128(a.out) * a.out <= room }
  if to_b * run + b.out * slant <= 0 { return to_b * to_b + i128(b.out) * b.out <= room }

  // This is the distance times the line's length. The first test keeps its square from overflowing.
  aside = (to_a * slant - a.out * run).abs()
  aside <= tolerance * (run.abs() + slant.abs())
    and aside * aside <= room * (run * run + slant * slant)
}

pub spec fn corner_before(corners: [Place], at: Int) -> Place {
  require 0 <= at < corners.size

  corners[if at == 0 { corners.size - 1 } else { at - 1 }]
}

// Where the edge that ends at this corner crosses the line.
pub spec fn edge_crossing(corners: [Place], at: Int, start: Place, along: Offset) -> Offset? {
  if not 0 <= at < corners.size { return none }
  crossing(corner_before(corners, at), corners[at], start, along)
}

spec fn crosses_only(
  corners: [Place],
  start: Place,
  along: Offset,
  is_there: fn(Int) -> Bool,
) -> Bool {
  every a in corners {
    every b in corners {
      if crossing(a, b, start, along) is some(out) { is_there(out) }
    }
  }
}
