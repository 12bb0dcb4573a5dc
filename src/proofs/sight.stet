// Why a wing always blocks a sight line, and a building that's fenced off from one never does.
part of sight

// A wing's side runs from its foot, which is no more than half a meter in front of the wall's line,
// to a tip that's further out than that and than the sight line. If it's between the point and the
// eye, and taller than both, nobody sees past it. It makes no difference what else is in its
// outline, so the wing may be filed alone or with the painted building.
pub proof fn wing_blocks_the_view(block: Block, at: Size, eye: Eye, sample: Sample) {
  require at < block.corners.size, block.roof > max(eye.height, sample.height)

  spec ends = (corner_before(block.corners, at), block.corners[at])
  claim if is_wing_side(ends.0, ends.1, eye, sample) or is_wing_side(ends.1, ends.0, eye, sample) {
    block.hides(eye, sample)
  }
}

spec fn is_wing_side(foot: Place, tip: Place, eye: Eye, sample: Sample) -> Bool {
  (left, right) = (min(sample.along, eye.place.along), max(sample.along, eye.place.along))
  left < foot.along < right
    and left < tip.along < right
    and foot.out <= 500 < tip.out
    and tip.out * (right - left) > eye.place.out * (tip.along - sample.along).abs()
}

// This covers a building behind the viewer, behind the wall or off to one side.
pub proof fn fenced_off_hides_nothing(fence: Fence, block: Block, eye: Eye, sample: Sample) {
  require fence.keeps_out(block.corners)
  require fence.keeps_in(eye.place.along, eye.place.out), fence.keeps_in(sample.along, 0)
  require fence.keeps_in(sample.along, tolerance)
  claim not block.hides(eye, sample)

  fenced_off_is_missed(fence, block.corners, eye.place, sample.along, 0)
  fenced_off_is_missed(
    fence,
    block.corners,
    Place { along: sample.along, out: tolerance },
    sample.along,
    0,
  )
}

pub proof fn fenced_off_walls_in_nothing(fence: Fence, block: Block, sample: Sample) {
  require fence.keeps_out(block.corners), fence.surrounds(sample.along)
  claim not block.walls_in(sample)

  spec close_up = Eye {
    place: Place { along: sample.along, out: walled_in_gap },
    height: sample.height,
  }

  fenced_off_hides_nothing(fence, block, close_up, sample)
}

pub proof fn fenced_off_encloses_nothing(fence: Fence, corners: [Place], sample: Sample) {
  require fence.keeps_out(corners), fence.surrounds(sample.along)
  claim not encloses_wall(corners, sample.column())

  fenced_off_has_no_section(fence, corners, sample.along)
}

pub proof fn fenced_off_carries_nothing(fence: Fence, block: Block, along: Offset) {
  require fence.keeps_out(block.corners), fence.surrounds(along)
  claim block.middle(along) is none

  fenced_off_has_no_section(fence, block.corners, along)
}

proof fn fenced_off_has_no_section(fence: Fence, corners: [Place], along: Offset) {
  require fence.keeps_out(corners), fence.surrounds(along)
  claim cross_section(corners, along) is none

  fenced_off_is_missed(fence, corners, Place { along, out: tolerance + 1 }, along, -tolerance)
}

// How much the fence's measure grows along the line, from the wall to `start`.
spec fn rise(fence: Fence, start: Place, along: Int) -> Int {
  fence.measure(start.along, start.out) - fence.measure(along, 0)
}

// The fence keeps in the line from `start` to where it's `end` out from the wall.
spec fn keeps_in_line(fence: Fence, start: Place, along: Int, end: Int) -> Bool {
  0 < start.out
    and end < start.out
    and fence.keeps_in(start.along, start.out)
    and rise(fence, start, along) * end <= (fence.limit - fence.measure(along, 0)) * start.out
}

// The endless line leaves the fence at one end at most, so that's where every edge crosses it.
proof fn fenced_off_is_missed(
  fence: Fence,
  corners: [Place],
  start: Place,
  along: Offset,
  end: Offset,
) {
  require fence.keeps_out(corners), keeps_in_line(fence, start, along, end)
  claim stretch_inside(corners, start, along, end) is none

  prove every a in corners {
    every b in corners {
      if crossing(a, b, start, along) is some(out) {
        if rise(fence, start, along) > 0 { out > start.out } else { out <= end }
      }
    }
  } by {
    crossing_is_fenced_off(fence, a, b, start, along, end)
  }
}

proof fn crossing_is_fenced_off(
  fence: Fence,
  a: Place,
  b: Place,
  start: Place,
  along: Offset,
  end: Offset,
) {
  require not fence.keeps_in(a.along, a.out), not fence.keeps_in(b.along, b.out)
  require keeps_in_line(fence, start, along, end)
  claim if crossing(a, b, start, along) is some(out) {
    if rise(fence, start, along) > 0 { out > start.out } else { out <= end }
  }

  if crossing(a, b, start, along) is some(out) {
    spec slope = rise(fence, start, along)
    spec room = (fence.limit - fence.measure(along, 0)) * start.out
    spec (side_a, side_b) = (side_of_line(a, start, along), side_of_line(b, start, along))

    measure_from_line(fence, a, start, along)
    measure_from_line(fence, b, start, along)  // Both corners are outside, so the crossing is too.
    blend_is_beyond(fence.per_along, slope, room, side_a, a.out, side_b, b.out)
    beyond_an_end(
      slope,
      room,
      side_a.abs() + side_b.abs(),
      a.out * side_b.abs() + b.out * side_a.abs(),
      out,
      start.out,
      end,
    )
  }
}

// The same test as the fence's, in terms of how far a place is to the side of the line.
proof fn measure_from_line(fence: Fence, place: Place, start: Place, along: Offset) {
  require not fence.keeps_in(place.along, place.out), start.out > 0
  claim fence.per_along * side_of_line(place, start, along) + rise(fence, start, along) * place.out
    > (fence.limit - fence.measure(along, 0)) * start.out
}

// Where an edge crosses the line, its corners' distances to the side cancel.
proof fn blend_is_beyond(
  per_side: Int,
  slope: Int,
  room: Int,
  side_a: Int,
  out_a: Int,
  side_b: Int,
  out_b: Int,
) {
  require (side_a > 0) != (side_b > 0)
  require per_side * side_a + slope * out_a > room, per_side * side_b + slope * out_b > room
  claim slope * (out_a * side_b.abs() + out_b * side_a.abs()) > room * (side_a.abs() + side_b.abs())
}

// `out` is `blend / weight`, rounded up.
proof fn beyond_an_end(
  slope: Int,
  room: Int,
  weight: Int,
  blend: Int,
  out: Int,
  start: Int,
  end: Int,
) {
  require weight > 0, (out - 1) * weight < blend <= out * weight
  require slope * blend > room * weight, slope * start <= room, slope * end <= room
  claim if slope > 0 { out > start } else { out <= end }
}
