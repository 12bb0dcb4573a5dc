// Why work that's fenced off from a point of the painting leaves it alone.
part of changes

pub spec fn Change.is_kept_out(self, fence: Fence) -> Bool {
  match self {
    :demolition(corners) => fence.keeps_out(corners)
    :resurfacing(surface) => fence.keeps_out([surface.left, surface.right])
    :building(new) => fence.keeps_out(new.block.corners)
  }
}

pub spec fn Change.spares_wall(self, sample: Sample) -> Bool {
  not @is_close_to_point(sample) and match self {
    :demolition(_) => not @demolishes(sample.column)
    :resurfacing(surface) => not surface.has(sample)
    :building(new) => not new.walls_in(sample)
      and not new.block.walls_in(sample)
      and carriers.is_off_wall(new.block, sample.column.along)
  }
}

// A building wouldn't hide the point if it were standing today either.
pub spec fn Change.spares_view(self, eye: Eye, sample: Sample) -> Bool {
  not @takes(eye, sample) and not (self is :building(new) and new.block.hides(eye, sample))
}

// The change does nothing to any point of the painting, or to a view of one from `viewer`.
pub spec fn Change.spares(self, wall: Wall, viewer: Place) -> Bool {
  every sample: Sample {
    if 0 <= sample.column.along <= wall.length {
      @spares_wall(sample) and every eye: Eye { eye.place != viewer or not @takes(eye, sample) }
    }
  }
}

proof fn fenced_off_spares(fence: Fence, change: Change, wall: Wall, viewer: Place) {
  require change.is_kept_out(fence), fence.keeps_in(viewer.along, viewer.out)
  require fence.surrounds(0), fence.surrounds(wall.length)
  claim change.spares(wall, viewer)

  prove every sample: Sample {
    if 0 <= sample.column.along <= wall.length {
      change.spares_wall(sample)
        and every eye: Eye { eye.place != viewer or not change.takes(eye, sample) }
    }
  } by {
    // The fence is straight, so it surrounds every column between the painting's two ends.
    prove fence.surrounds(sample.column.along)
    fenced_off_spares_wall(fence, change, sample)
    prove every eye: Eye {
      if eye.place == viewer { not change.takes(eye, sample) }
    } by {
      // The viewer is inside the fence too.
      fenced_off_takes_nothing(fence, change, eye, sample)
    }
  }
}

pub proof fn fenced_off_spares_wall(fence: Fence, change: Change, sample: Sample) {
  require change.is_kept_out(fence), fence.surrounds(sample.column.along)
  claim change.spares_wall(sample)

  match change {
    :demolition(corners) => fenced_off_demolishes_nothing(fence, corners, sample.column.along)
    :resurfacing(surface) => {
      fenced_off_resurfaces_nothing(fence, surface, sample)
      plane.fenced_off_side_is_far(
        fence,
        surface.left,
        surface.right,
        sample.column.along,
        surface.rise(sample),
      )
    }
    :building(new) => {
      fenced_off_hides_nothing(
        fence,
        new,
        sight.close_up(sample.column.along, sample.height),
        sample,
      )

      // Nor can it be the painted wall, if it's standing today.
      strips.fenced_off_is_not_cut(fence, new.block.corners, sample.column.along, :walls)
    }
  }
}

pub proof fn fenced_off_takes_nothing(fence: Fence, change: Change, eye: Eye, sample: Sample) {
  require change.is_kept_out(fence), fence.surrounds(sample.column.along)
  require fence.keeps_in(eye.place.along, eye.place.out)
  claim change.spares_view(eye, sample)

  fenced_off_spares_wall(fence, change, sample)
  if change is :building(new) { fenced_off_hides_nothing(fence, new, eye, sample) }
}

proof fn fenced_off_hides_nothing(fence: Fence, new: NewBuilding, eye: Eye, sample: Sample) {
  require fence.keeps_out(new.block.corners), fence.surrounds(sample.column.along)
  require fence.keeps_in(eye.place.along, eye.place.out)
  claim not new.hides(eye, sample) and not new.block.hides(eye, sample)

  new_buildings.fenced_off_hides_nothing(fence, new, eye, sample)
  sight.fenced_off_hides_nothing(fence, new.block, eye, sample)
}

proof fn fenced_off_demolishes_nothing(fence: Fence, corners: [Place], along: Offset) {
  require fence.keeps_out(corners), fence.surrounds(along)
  claim every middle: Depth? { not strips.encloses_wall(corners, along, middle) }
  claim not demolitions.encloses_paint(corners, along)
  claim not demolitions.comes_close(corners, along)

  // It has nothing in line with the column.
  strips.fenced_off_is_not_cut(fence, corners, along, :walls)
  strips.fenced_off_is_not_cut(fence, corners, along, :close)
  plane.fenced_off_is_missed(fence, corners, Place { along, out: 1 }, along, 0)
  prove every a in corners {
    every b in corners { not plane.side_comes_close(a, b, along) }
  } by {
    plane.fenced_off_side_is_far(fence, a, b, along, 0)
  }
}

// The face is straight, so all of it is outside the fence if both of its ends are.
proof fn fenced_off_resurfaces_nothing(fence: Fence, surface: Surface, sample: Sample) {
  require not fence.keeps_in(surface.left.along, surface.left.out)
  require not fence.keeps_in(surface.right.along, surface.right.out)
  require fence.surrounds(sample.column.along)
  claim not surface.has(sample)

  if surface.has(sample) {
    spec (left, right) = (surface.left, surface.right)
    spec run = right.along - left.along
    spec scaled_out = left.out * run + (right.out - left.out) * (sample.column.along - left.along)
    mul_monotonic(
      fence.limit + 1,
      fence.measure(left.along, left.out),
      right.along - sample.column.along,
    )
    mul_monotonic(
      fence.limit + 1,
      fence.measure(right.along, right.out),
      sample.column.along - left.along,
    )

    // The point of the face that's in front of the sample is outside the fence.
    prove fence.per_along * sample.column.along * run + fence.per_out * scaled_out
      > fence.limit * run

    // But that point of the face is within a meter of the wall, and so inside the fence.
    prove -1_000 * run <= scaled_out <= 1_000 * run
    if fence.per_out >= 0 {
      // The fence keeps in the ground a meter in front.
      mul_monotonic(fence.measure(sample.column.along, 1_000), fence.limit, run)
      mul_monotonic(scaled_out, 1_000 * run, fence.per_out)  // It's at most a meter in front.
    } else {
      mul_monotonic(fence.measure(sample.column.along, -1_000), fence.limit, run)
      mul_monotonic(-1_000 * run, scaled_out, -fence.per_out)
    }
  }
}

// No part of a face is overlooked. The weights pick any place between its ends, at any of its
// heights.
pub proof fn close_face_is_found(
  surface: Surface,
  sample: Sample,
  weight_left: Int,
  weight_right: Int,
  height: Int,
) {
  spec (left, right, weight) = (surface.left, surface.right, weight_left + weight_right)
  spec x = weight_left * (left.along - sample.column.along)
    + weight_right * (right.along - sample.column.along)
  spec y = weight_left * left.out + weight_right * right.out
  spec z = height - sample.height

  require weight_left >= 0, weight_right >= 0, weight > 0, surface.bottom <= height <= surface.top
  require x * x + y * y <= (500 * 500 - z * z) * weight * weight

  claim Change.resurfacing(surface).is_close_to_point(sample)

  spec rise = surface.rise(sample)
  walls.product_within(rise, rise, z.abs(), z.abs())
  mul_monotonic(500 * 500 - z * z, 500 * 500 - rise * rise, weight * weight)
  plane.close_side_is_found(left, right, sample.column.along, rise, weight_left, weight_right)
}
