// Says whether a demolition takes in a column of the painting, or comes close to it.
import ./columns { Backing, Column }
import ./margins { rounding }
import ./plane { corner_before, edge_crossing, is_on_edge, side_comes_close, stretch_inside }
import ./strips { Strip, encloses_wall }
import ./walls { Offset, Place }

// Whether the column comes down with all that's inside this footprint.
pub fn takes(corners: [Place], column: Column) -> Bool {
  if encloses_only_low_wall(corners, column) { return false }

  // If nothing carries the column, it may be on an unlisted wall where a low one stands. Without
  // that either, there's only the paint's own position to go by.
  middle = column.backing.carrier?.middle else column.backing.low_walls?.rearmost
  encloses_wall(corners, column.along, middle)
    or (middle is none and encloses_paint(corners, column.along))
}

// Whether the footprint takes in a low wall, and misses the front half of the one that carries the
// column.
fn encloses_only_low_wall(corners: [Place], column: Column) -> Bool {
  claim never panics

  Backing { carrier: some(carrier), low_walls: some(low), .. } = column.backing else return false
  inside = Strip.walls.cut(corners, column.along) else return false
  has_low_wall = inside.near <= low.foremost and low.rearmost <= inside.far
  has_carrier = inside.far > carrier.middle
    and (inside.near <= carrier.middle or inside.near < carrier.face - rounding)
  has_low_wall and not has_carrier
}

// Whether the wall's point `along` is inside this footprint, and not just on its edge.
pub fn encloses_paint(corners: [Place], along: Offset) -> Bool {
  claim never panics

  inside = stretch_inside(corners, Place { along, out: 1 }, along, 0) else return false
  inside.near == 0 and not is_on_edge(corners, along)
}

// Whether any of the footprint is within the tolerance of a column, in any direction on the ground.
pub fn comes_close(corners: [Place], along: Offset) -> Bool {
  claim never panics
  claim every at in 0..corners.size {
    if edge_crossing(corners, at, Place { along, out: 500 }, along) is some(out)
        and out.abs() <= 500 {
      result
    }
  }

  claim every at in 0..corners.size {
    if side_comes_close(corner_before(corners, at), corners[at], along) { result }
  }

  claim if result and stretch_inside(corners, Place { along, out: 500 }, along, -501) is none {
    any a in corners {
      any b in corners { side_comes_close(a, b, along) }
    }
  }

  var previous = corners.last() else return false
  for at, corner in corners {
    invariant previous == corners[if at == 0 { corners.size - 1 } else { at - 1 }]

    if side_comes_close(previous, corner, along) { return true }
    previous = corner
  }

  // The column may be deep inside it.
  Strip.close.cut(corners, along) is not none
}
