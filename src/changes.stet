// What one piece of a permit's work does to the points of one painting.
part proofs/changes

import ./carriers
import ./columns { Column, Depth, Sample, Stack }
import ./demolitions
import ./map { Millimeters }
import ./margins { tolerance, walled_in_gap }
import ./new_buildings { NewBuilding }
import ./permits { Work }
import ./plane
import ./proofs/fences { Fence }
import ./sight { Block, Eye, Shadow }
import ./strips
import ./walls { Offset, Place, Wall }

// A piece of work, as it stands in relation to one wall.
pub type Change = demolition(List<Place>) | resurfacing(Surface) | building(NewBuilding)

pub data Surface { left: Place, right: Place, bottom: Millimeters, top: Millimeters }

pub fn Change.new(wall: Wall, work: Work) -> Change {
  claim never panics

  match work {
    :demolish(outline) => :demolition(wall.footprint(outline))
    :resurface(face) => {
      (start, end) = (wall.place(face.start), wall.place(face.end))
      (left, right) = if start.along <= end.along { (start, end) } else { (end, start) }
      :resurfacing(Surface { left, right, bottom: face.bottom, top: face.top })
    }
    :build(building) => :building(NewBuilding { block: Block(wall, building) })
  }
}

pub fn Change.demolishes(self, column: Column) -> Bool {
  self is :demolition(corners) and demolitions.takes(corners, column)
}

// Whether it demolishes or resurfaces something within half a meter of the sample.
pub fn Change.is_close_to_point(self, sample: Sample) -> Bool {
  match self {
    :demolition(corners) => demolitions.comes_close(corners, sample.column.along)
    :resurfacing(surface) => surface.comes_close(sample)
    :building(_) => false
  }
}

// Whether it's close to any of the stack.
pub fn Change.is_close_to(self, stack: Stack) -> Bool {
  claim result == any sample in stack.samples() { @is_close_to_point(sample) }

  // A demolition is measured on the ground, so one height will do for them all.
  heights = if self is :demolition(_) { stack.heights.first_items(1) } else { stack.heights[..] }
  heights.any(height => @is_close_to_point(Sample { column: stack.column, height }))
}

// A new building can't wall in a point that a standing one already does.
pub fn Change.covers_point(self, sample: Sample, standing: [Block]) -> Bool {
  match self {
    :demolition(_) => false
    :resurfacing(surface) => surface.has(sample)
    :building(new) => new.walls_in(sample) and not standing.any(other => other.walls_in(sample))
  }
}

// Whether it covers any of the stack.
pub fn Change.covers(self, stack: Stack, standing: [Block]) -> Bool {
  claim result == any sample in stack.samples() { @covers_point(sample, standing) }

  column = stack.column
  if self is :building(new) and not new.may_wall_in(column) { return false }
  stack.heights.any(height => @covers_point(Sample { column, height }, standing))
}

// Whether the change would keep this eye from seeing the sample. The survey goes by `portion`.
pub spec fn Change.takes(self, eye: Eye, sample: Sample) -> Bool {
  match self {
    :demolition(_) => @demolishes(sample.column)
    :resurfacing(surface) => surface.has(sample)
    :building(new) => new.hides(eye, sample)
  }
}

// The part of one column that a change takes from one eye.
pub type Portion = whole | band(bottom: Millimeters, top: Millimeters) | shaded(Shadow)

pub fn Change.portion(self, eye: Eye, column: Column) -> Portion? {
  claim every sample: Sample {
    if sample.column == column {
      @takes(eye, sample) == (result is some(portion) and portion.has(eye, sample.height))
    }
  }

  match self {
    :demolition(_) if @demolishes(column) => :whole
    :resurfacing(surface) if surface.lies_over(column.along) => :band(surface.bottom, surface.top)
    :building(new) if new.shadow(eye, column) is some(shadow) => :shaded(shadow)
    else => none
  }
}

pub fn Portion.has(self, eye: Eye, height: Millimeters) -> Bool {
  match self {
    :whole => true
    :band(bottom, top) => bottom <= height <= top
    :shaded(shadow) => shadow.has(eye, height)
  }
}

// Whether the change could take any of the painting from this eye.
pub fn Change.may_take(self, wall: Wall, eye: Eye) -> Bool {
  claim every sample: Sample {
    if not result and 0 <= sample.column.along <= wall.length { not @takes(eye, sample) }
  }

  not if self is :building(_) { @is_clear_of(wall, eye.place) } else { @is_clear_of(wall) }
}

// A quick test, for the whole painting. It's true if a straight line on the ground has the
// change on one side, and the painting and the way to `viewer` on the other.
pub fn Change.is_clear_of(self, wall: Wall, viewer: Place = Place { along: 0, out: 0 }) -> Bool {
  claim if result { @spares(wall, viewer) }

  // It tries the four sides of a box, and the two edges of the view.
  @is_beyond(wall, viewer, 0, -1)
    or @is_beyond(wall, viewer, 0, 1)
    or @is_beyond(wall, viewer, -1, 0)
    or @is_beyond(wall, viewer, 1, 0)
    or @is_beyond(wall, viewer, -viewer.out, viewer.along)
    or @is_beyond(wall, viewer, viewer.out, wall.length - viewer.along)
}

// Whether all of the change is further in this direction than the viewer, and than the ground
// a meter in front of the painting, behind it and past each end.
fn Change.is_beyond(self, wall: Wall, viewer: Place, per_along: Int, per_out: Int) -> Bool {
  claim if result { @spares(wall, viewer) }

  limit = max(
    max(i128(per_along) * wall.length, 0)
      + max(i128(per_along).abs(), i128(per_out).abs()) * walled_in_gap,
    measure(viewer, per_along, per_out),
  )
  is_beyond = match self {
    :demolition(corners) => corners.all(corner => measure(corner, per_along, per_out) > limit)
    :resurfacing(surface) =>
      [surface.left, surface.right].all(end => measure(end, per_along, per_out) > limit)
    :building(new) => new.block.corners.all(corner => measure(corner, per_along, per_out) > limit)
  }

  if is_beyond {
    proof fenced_off_spares(Fence { per_along, per_out, limit }, self, wall, viewer)
  }

  is_beyond
}

fn measure(place: Place, per_along: Int, per_out: Int) -> i128 {
  i128(per_along) * place.along + i128(per_out) * place.out
}

pub fn Surface.has(self, sample: Sample) -> Bool {
  claim never panics

  @lies_over(sample.column.along) and @bottom <= sample.height <= @top
}

// Whether it's on the painted wall at this column, as seen from above.
fn Surface.lies_over(self, along: Offset) -> Bool {
  run = @right.along - @left.along
  slant = @right.out - @left.out
  if slant.abs() >= run { return false }  // It's a wall around the corner.
  if not @left.along <= along <= @right.along { return false }

  out = @left.out + i128(slant) * (along - @left.along) / run
  out.abs() <= tolerance
}

fn Surface.comes_close(self, sample: Sample) -> Bool {
  claim never panics

  plane.side_comes_close(@left, @right, sample.column.along, @rise(sample))
}

// How far the face is above or below the sample.
fn Surface.rise(self, sample: Sample) -> Offset {
  max(max(@bottom - sample.height, sample.height - @top), 0)
}
