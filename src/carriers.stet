// Finds the standing wall that carries each column of a painting.
import ./columns { Backing, Carrier, Column, Depth, LowWalls, Stack }
import ./margins { rounding, tolerance }
import ./plane { Stretch, crossing }
import ./rules
import ./sight { Block }
import ./strips { Strip }
import ./walls { Offset, Wall }

// All of the painting's samples, each with the walls that stand at its column.
pub fn stacks_on(wall: Wall, standing: [Block]) -> List<Stack> {
  claim never panics
  claim rules.are_stacks(result, wall, standing)

  heights = wall.heights()
  wall.alongs().map(along => Stack {
    column: Column { along, backing: backing_at(wall, standing, along) },
    heights,
  })
}

fn backing_at(wall: Wall, standing: [Block], along: Offset) -> Backing {
  claim never panics
  claim rules.is_backing(result, wall, standing, along)

  candidates = standing.filter_map(block => as_carrier(block, wall, along))
  lows = standing.filter_map(block => low_middle(block, wall, along))
  Backing {
    carrier: candidates.min(),
    foremost_face: candidates.map(carrier => carrier.face).max(),
    low_walls: if lows.min() is some(rearmost) and lows.max() is some(foremost) {
      LowWalls { rearmost, foremost }
    } else {
      none
    },
  }
}

// The block, if it could be the wall that carries this column.
pub fn as_carrier(block: Block, wall: Wall, along: Offset) -> Carrier? {
  claim never panics

  if is_low(block, wall) { return none }
  inside = try wall_section(block, along)
  Carrier {
    middle: Depth(middle_of(inside)),
    face: Depth(inside.far),
    tilt: tilt_of(block, wall, along, inside.far),
  }
}

// The block's middle, if only its height keeps it from carrying this column.
pub fn low_middle(block: Block, wall: Wall, along: Offset) -> Depth? {
  claim never panics

  if not is_low(block, wall) { return none }
  Depth(middle_of(try wall_section(block, along)))
}

// It neither carries the column nor counts as a low wall there.
pub spec fn is_off_wall(block: Block, along: Offset) -> Bool { wall_section(block, along) is none }

fn is_low(block: Block, wall: Wall) -> Bool { block.roof < wall.bottom - tolerance }

// What the block has in line with the column, if it ends within the tolerance.
fn wall_section(block: Block, along: Offset) -> Stretch? {
  inside = try Strip.walls.cut(block.corners, along)
  if inside.far > tolerance { none } else { inside }
}

// An `out` that's well inside a wall's section, which may go on behind the tolerance.
fn middle_of(inside: Stretch) -> Offset {
  if inside.near == -tolerance { inside.near } else { (inside.near + inside.far).floor_div(2) }
}

const kilometer = 1_000_000

// The tilt of the side that's `face` out at this column. A side whose line misses one of the
// painting's ends, as a bay's does, isn't the painted face. That's then taken to be untilted.
fn tilt_of(block: Block, wall: Wall, along: Offset, face: Offset) -> i32 {
  claim never panics
  claim result == 0 or every end in [0, wall.length] {
    (face + result * (end - along) / 1_000_000).abs() <= 500 + 5
  }

  var previous = block.corners.last() else return 0
  for corner in block.corners {
    if crossing(previous, corner, Strip.walls.start(along), along) == face {
      tilt = (corner.out - previous.out) * kilometer / (corner.along - previous.along)
      ends = [0, wall.length].map(end => face + drift(tilt, end - along))
      if ends.all(out => out.abs() <= tolerance + rounding) { return i32(tilt) }
    }

    previous = corner
  }

  0
}

// How far a tilted face moves out, in this distance along the painting.
pub fn drift(tilt: Int, distance: Int) -> i128 { i128(tilt) * distance / kilometer }
