// What one piece of a permit's work does to the points of one painting.
part proofs/changes

import ./fences { Fence }
import ./map { Millimeters }
import ./permits { Work }
import ./sight { Block, Eye, tolerance }
import ./walls { Column, Place, Sample, Wall }

// A piece of work, as it stands in relation to one wall.
pub type Change = demolition(List<Place>) | resurfacing(Surface) | building(Block)

pub data Surface { left: Place, right: Place, bottom: Millimeters, top: Millimeters }

pub fn Change.new(wall: Wall, work: Work) -> Change {
  claim never panics

  match work {
    :demolish(outline) => :demolition(sight.footprint(wall, outline))
    :resurface(face) => {
      (start, end) = (wall.place(face.start), wall.place(face.end))
      (left, right) = if start.along <= end.along { (start, end) } else { (end, start) }
      :resurfacing(Surface { left, right, bottom: face.bottom, top: face.top })
    }
    :build(building) => :building(Block(wall, building))
  }
}

pub fn Change.demolishes(self, sample: Sample) -> Bool {
  self is :demolition(corners) and sight.encloses_wall(corners, sample.column())
}

// A new building can't wall in a point that a standing one already does.
pub fn Change.covers(self, sample: Sample, standing: [Block]) -> Bool {
  match self {
    :demolition(_) => false
    :resurfacing(surface) => surface.has(sample)
    :building(block) => block.walls_in(sample) and not standing.any(other => other.walls_in(sample))
  }
}

// Whether the change would keep this eye from seeing the sample.
pub fn Change.takes(self, eye: Eye, sample: Sample) -> Bool {
  match self {
    :demolition(_) => @demolishes(sample)
    :resurfacing(surface) => surface.has(sample)
    :building(block) => block.hides(eye, sample)
  }
}

// A quick test, which is false if the change can take nothing in this column of the painting.
pub fn Change.is_in_line(self, eye: Eye, column: Column) -> Bool {
  if self is :building(block) { block.is_in_line(eye, column) } else { true }
}

pub fn Surface.has(self, sample: Sample) -> Bool {
  claim never panics

  run = @right.along - @left.along
  slant = @right.out - @left.out
  if slant.abs() >= run { return false }  // It's a wall around the corner.
  if not @left.along <= sample.along <= @right.along { return false }

  out = @left.out + i128(slant) * (sample.along - @left.along) / run
  out.abs() <= tolerance and @bottom <= sample.height <= @top
}
