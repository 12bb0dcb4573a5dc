// A painting's sample points. Most of what happens to a point goes by the walls and outlines that
// are in line with it, so the points are kept a column at a time.
import ./map { Millimeters }
import ./walls { Offset }

// What the samples that are above one another have in common.
pub data Column { along: Offset, backing: Backing }

pub data Sample { column: Column, height: Millimeters }

// Some or all of one column's samples.
pub data Stack { column: Column, heights: List<Millimeters> }

pub spec fn Stack.samples(self) -> [Sample] {
  @heights.map(height => Sample { column: @column, height })
}

pub spec fn samples_in(stacks: [Stack]) -> [Sample] { stacks.flat_map(stack => stack.samples()) }

pub fn sample_count(stacks: [Stack]) -> Size {
  claim result == samples_in(stacks).size

  Size(stacks.sum(stack => stack.heights.size))
}

// Testing each stack's column is the same as testing each sample's.
pub proof fn columns_suffice(stacks: [Stack], test: fn(Column) -> Bool) {
  require every stack in stacks { not stack.heights.is_empty() }
  claim (any stack in stacks { test(stack.column) })
    == any sample in samples_in(stacks) { test(sample.column) }

  prove every stack in stacks {
    samples_in(stacks).has(stack.samples()[0]) and stack.samples()[0].column == stack.column
  }
}

// ## The walls at a column

// An `out` that's within half a meter.
pub type Depth = i16 where -500 <= it <= 500

// The standing walls that end close to a column, straight in front of it or behind it. Of those
// that could carry it, `carrier` is the rearmost, and `foremost_face` is the `out` where the last
// one ends. A field that's none means that there's no such wall.
pub data Backing { carrier: Carrier?, foremost_face: Depth?, low_walls: LowWalls? }
  where (carrier is none) == (foremost_face is none)

// A wall that could carry a column. `middle` is an `out` that's well inside it, and `face` is the
// `out` where it ends. The face moves out by `tilt` millimeters in each kilometer along the
// painting, if the servers differ on which way the wall runs. The rearmost comes first.
pub data Carrier { middle: Depth, face: Depth, tilt: i32 }
pub Carrier is Ordered

// The middles of the walls that are too low to carry the painting.
pub data LowWalls { rearmost: Depth, foremost: Depth }
