// Why a wing always blocks a sight line, and a building that's fenced off from one never does.
part of sight

// A wing's side runs from its foot, which is no more than half a meter in front of the wall's line,
// to a tip that's further out than that and than the sight line. If it's between the point and the
// eye, and taller than both, nobody sees past it. It makes no difference what else is in its
// outline, so the wing may be filed alone or with the painted building. It mustn't be a new
// building that's wholly behind the painted face.
pub proof fn wing_blocks_the_view(block: Block, at: Size, eye: Eye, sample: Sample, age: Age) {
  require at < block.corners.size, block.roof > max(eye.height, sample.height)
  require not block.is_let_off(sample.column(), age)

  spec ends = (corner_before(block.corners, at), block.corners[at])
  claim if is_wing_side(ends.0, ends.1, eye, sample) or is_wing_side(ends.1, ends.0, eye, sample) {
    block.hides(eye, sample, age)
  }

  if is_wing_side(ends.0, ends.1, eye, sample) or is_wing_side(ends.1, ends.0, eye, sample) {
    wing_side_is_crossed(ends.0, ends.1, eye, sample)
  }
}

spec fn is_wing_side(foot: Place, tip: Place, eye: Eye, sample: Sample) -> Bool {
  (left, right) = (min(sample.along, eye.place.along), max(sample.along, eye.place.along))
  left < foot.along < right
    and left < tip.along < right
    and foot.out <= 500 < tip.out
    and tip.out * (right - left) > eye.place.out * (tip.along - sample.along).abs()
}

// The sight line meets the side within the tolerance, or else between there and the eye.
proof fn wing_side_is_crossed(a: Place, b: Place, eye: Eye, sample: Sample) {
  require is_wing_side(a, b, eye, sample) or is_wing_side(b, a, eye, sample)
  claim wing_crossing(a, b, eye, sample.along) is not none
    or (crossing(a, b, eye.place, sample.along) is some(out) and tolerance < out <= eye.place.out)

  if wing_crossing(a, b, eye, sample.along) is none {
    wing_is_passed_by(a, b, eye, sample.along)
    spec (foot, tip) = if a.out < b.out { (a, b) } else { (b, a) }
    spec (to_foot, to_tip) = ((foot.along - sample.along).abs(), (tip.along - sample.along).abs())
    spec to_eye = (eye.place.along - sample.along).abs()
    side_is_crossed_further_out(to_foot, foot.out, to_tip, tip.out, to_eye, eye.place.out)

    // The foot is behind the sight line, and the tip is ahead of it.
    spec behind = to_foot * eye.place.out - to_eye * foot.out
    spec ahead = to_eye * tip.out - to_tip * eye.place.out
    crossing_is_between(foot, tip, eye.place, sample.along, behind, ahead)
  }
}

// The edge is on the eye's side of the column, so it's only missed by being further off than the
// sight line is at the tolerance.
proof fn wing_is_passed_by(a: Place, b: Place, eye: Eye, along: Offset) {
  require (a.out > tolerance) != (b.out > tolerance), wing_crossing(a, b, eye, along) is none
  require (along < a.along and along < b.along and along < eye.place.along)
    or (along > a.along and along > b.along and along > eye.place.along)
  claim (
    (b.out - 500).abs() * (a.along - along).abs() + (a.out - 500).abs() * (b.along - along).abs()
  ) * eye.place.out > (a.out - b.out).abs() * (eye.place.along - along).abs() * 500
}

// Rounding up keeps a crossing between two whole numbers, whichever way the edge runs.
proof fn crossing_is_between(
  a: Place,
  b: Place,
  start: Place,
  along: Offset,
  to_a: Int,
  to_b: Int,
) {
  spec sides = (side_of_line(a, start, along), side_of_line(b, start, along))

  require to_a > 0, to_b > 0, sides == (to_a, -to_b) or sides == (-to_a, to_b)
  require 500 * (to_a + to_b) < a.out * to_b + b.out * to_a <= start.out * (to_a + to_b)

  claim crossing(a, b, start, along) is some(out) and 500 < out <= start.out
  claim crossing(b, a, start, along) is some(out) and 500 < out <= start.out
}

// Distances along the wall are from the column, toward the eye.
proof fn side_is_crossed_further_out(
  to_foot: Int,
  foot_out: Int,
  to_tip: Int,
  tip_out: Int,
  to_eye: Int,
  eye_out: Int,
) {
  require 0 < to_foot < to_eye, 0 < to_tip < to_eye, foot_out <= 500 < tip_out, eye_out > 0
  require tip_out * to_eye > eye_out * to_tip
  require ((tip_out - 500) * to_foot + (500 - foot_out) * to_tip) * eye_out
    > (tip_out - foot_out) * to_eye * 500

  spec behind = to_foot * eye_out - to_eye * foot_out
  spec ahead = to_eye * tip_out - to_tip * eye_out
  spec blend = foot_out * ahead + tip_out * behind
  claim behind > 0 and 500 * (behind + ahead) < blend <= eye_out * (behind + ahead)

  prove behind > 0
  prove to_foot * ahead + to_tip * behind <= to_eye * (behind + ahead)
}

// A new wall in front of every standing one takes the points below its roof from every spot, even
// if it touches the face, and wherever the register puts the painting.
pub proof fn new_wall_covers_the_face(block: Block, eye: Eye, sample: Sample) {
  require sample.backing.carrier is some(carrier)
    and sample.backing.foremost_face is some(face)
    and block.close_part(sample.along) is some(inside)
    and carrier.face <= face <= inside.near
    and face < inside.far
  require sample.height < block.roof
  claim block.walls_in(sample, :planned) and block.hides(eye, sample, :planned)
}

// This covers a building behind the viewer, behind the wall or off to one side.
pub proof fn fenced_off_hides_nothing(
  fence: Fence,
  block: Block,
  eye: Eye,
  sample: Sample,
  age: Age,
) {
  require fence.keeps_out(block.corners)
  require fence.keeps_in(eye.place.along, eye.place.out), fence.keeps_in(sample.along, 0)
  require fence.keeps_in(sample.along, tolerance)

  // The painted face may be behind the wall's line, and a new building may stand against that.
  require age is :standing or fence.surrounds(sample.along)
  claim not block.hides(eye, sample, age)

  spec close_up = Place { along: sample.along, out: tolerance }
  fenced_off_is_missed(fence, block.corners, eye.place, sample.along, 0)
  fenced_off_is_missed(fence, block.corners, close_up, sample.along, 0)
  if age is :planned {
    fenced_off_is_missed(fence, block.corners, close_up, sample.along, -tolerance - rounding)
  }

  prove every a in block.corners {
    every b in block.corners { wing_crossing(a, b, eye, sample.along) is none }
  } by {
    fenced_off_is_no_wing(fence, a, b, eye, sample.along)
  }
}

// The edge passes the tolerance outside the fence, and both the column and the sight line do so
// inside it. So it isn't between them.
proof fn fenced_off_is_no_wing(fence: Fence, a: Place, b: Place, eye: Eye, along: Offset) {
  require not fence.keeps_in(a.along, a.out), not fence.keeps_in(b.along, b.out)
  require fence.keeps_in(eye.place.along, eye.place.out)
  require fence.keeps_in(along, 0), fence.keeps_in(along, tolerance)
  claim wing_crossing(a, b, eye, along) is none

  if (a.out > tolerance) != (b.out > tolerance) {
    spec (weight_a, weight_b) = ((b.out - tolerance).abs(), (a.out - tolerance).abs())
    spec weight = weight_a + weight_b
    spec aside = weight_a * (a.along - along) + weight_b * (b.along - along)
    spec across = eye.place.along - along
    spec room = fence.limit - fence.measure(along, tolerance)
    prove weight_a * a.out + weight_b * b.out == weight * tolerance
    prove fence.per_along * aside > room * weight
    beyond_both_ends(fence.per_along, room, aside, weight, across * tolerance, eye.place.out)
  }
}

proof fn beyond_both_ends(slope: Int, room: Int, aside: Int, weight: Int, end: Int, scale: Int) {
  require room >= 0, weight > 0, scale > 0
  require slope * aside > room * weight, slope * end <= room * scale
  claim (aside > 0) != (end > 0) or aside.abs() * scale > weight * end.abs()
}

pub proof fn fenced_off_walls_in_nothing(fence: Fence, block: Block, sample: Sample) {
  require fence.keeps_out(block.corners), fence.surrounds(sample.along)
  claim not block.walls_in(sample, :standing) and not block.walls_in(sample, :planned)

  spec close_up = Eye {
    place: Place { along: sample.along, out: walled_in_gap },
    height: sample.height,
  }

  fenced_off_hides_nothing(fence, block, close_up, sample, :standing)
  fenced_off_hides_nothing(fence, block, close_up, sample, :planned)
}

pub proof fn fenced_off_encloses_nothing(fence: Fence, corners: [Place], sample: Sample) {
  require fence.keeps_out(corners), fence.surrounds(sample.along)
  claim every middle: Depth? { not encloses_wall(corners, sample.along, middle) }
  claim not encloses_paint(corners, sample.along)
  claim not comes_close(corners, sample.along)

  fenced_off_has_no_section(fence, corners, sample.along)
  fenced_off_is_missed(fence, corners, Place { along: sample.along, out: 1 }, sample.along, 0)
  fenced_off_is_missed(
    fence,
    corners,
    Place { along: sample.along, out: tolerance },
    sample.along,
    -tolerance - 1,
  )
  prove every a in corners {
    every b in corners { not side_comes_close(a, b, sample.along) }
  } by {
    fenced_off_side_is_far(fence, a, b, sample.along, 0)
  }
}

// The side's nearest point is outside the fence, and all that's within the tolerance is inside it.
pub proof fn fenced_off_side_is_far(fence: Fence, a: Place, b: Place, along: Offset, rise: Offset) {
  require not fence.keeps_in(a.along, a.out), not fence.keeps_in(b.along, b.out)
  require fence.surrounds(along)
  claim not side_comes_close(a, b, along, rise)

  spec room = fence.limit - fence.measure(along, 0)
  spec (to_a, to_b) = (a.along - along, b.along - along)
  spec (run, slant) = (to_b - to_a, b.out - a.out)
  end_is_far(fence.per_along, fence.per_out, room, to_a, a.out)
  end_is_far(fence.per_along, fence.per_out, room, to_b, b.out)
  if to_a * run + a.out * slant < 0 < to_b * run + b.out * slant {
    middle_is_far(fence.per_along, fence.per_out, room, to_a, a.out, run, slant)
  }
}

proof fn end_is_far(per_x: Int, per_y: Int, room: Int, x: Int, y: Int) {
  require 1_000 * per_x.abs() <= room, 1_000 * per_y.abs() <= room, per_x * x + per_y * y > room
  claim x * x + y * y > 500 * 500

  beyond_diamond(per_x, per_y, room, x, y, 1)
}

proof fn middle_is_far(per_x: Int, per_y: Int, room: Int, x: Int, y: Int, run: Int, slant: Int) {
  spec (weight_a, weight_b) = ((x + run) * run + (y + slant) * slant, -(x * run + y * slant))

  require 1_000 * per_x.abs() <= room, 1_000 * per_y.abs() <= room, weight_a > 0, weight_b > 0
  require per_x * x + per_y * y > room, per_x * (x + run) + per_y * (y + slant) > room

  claim (x * slant - y * run).abs() > 500 * (run.abs() + slant.abs())

  // The weights blend the two ends into the point that's square on to the column.
  spec aside = x * slant - y * run
  spec weight = run * run + slant * slant

  // Both ends are outside the fence, so their blend is too.
  mul_monotonic(room + 1, per_x * x + per_y * y, weight_a)
  mul_monotonic(room + 1, per_x * (x + run) + per_y * (y + slant), weight_b)
  beyond_diamond(per_x, per_y, room, slant * aside, -run * aside, weight)
  longer_than_both(aside, run, slant)
}

proof fn longer_than_both(aside: Int, run: Int, slant: Int) {
  require (slant * aside).abs() + (-run * aside).abs() > 1_000 * (run * run + slant * slant)
  claim aside.abs() > 500 * (run.abs() + slant.abs())

  spec sum = run.abs() + slant.abs()
  prove aside.abs() * sum > 500 * sum * sum
}

// The fence keeps in the diamond whose corners are a meter from the column. x and y are scaled.
proof fn beyond_diamond(per_x: Int, per_y: Int, room: Int, x: Int, y: Int, scale: Int) {
  require 1_000 * per_x.abs() <= room, 1_000 * per_y.abs() <= room, scale > 0
  require per_x * x + per_y * y > room * scale
  claim x.abs() + y.abs() > 1_000 * scale
}

// No part of a side is overlooked. The weights pick any point between its two ends.
pub proof fn close_side_is_found(
  a: Place,
  b: Place,
  along: Offset,
  rise: Offset,
  weight_a: Int,
  weight_b: Int,
) {
  spec weight = weight_a + weight_b
  spec x = weight_a * (a.along - along) + weight_b * (b.along - along)
  spec y = weight_a * a.out + weight_b * b.out

  require weight_a >= 0, weight_b >= 0, weight > 0
  require x * x + y * y <= (500 * 500 - rise * rise) * weight * weight

  claim side_comes_close(a, b, along, rise)

  spec room = 500 * 500 - rise * rise
  spec (to_a, to_b) = (a.along - along, b.along - along)
  spec (run, slant) = (to_b - to_a, b.out - a.out)
  if to_a * run + a.out * slant >= 0 {
    end_is_nearest(to_a, a.out, run, slant, weight_b, weight, room)
  } else if to_b * run + b.out * slant <= 0 {
    end_is_nearest(to_b, b.out, -run, -slant, weight_a, weight, room)
  } else {
    square_on_is_nearest(to_a, a.out, run, slant, weight_b, weight, room)
  }
}

// The point is `part / whole` of the way along the side.
spec fn is_within(x: Int, y: Int, run: Int, slant: Int, part: Int, whole: Int, room: Int) -> Bool {
  (near_x, near_y) = (whole * x + part * run, whole * y + part * slant)
  part >= 0 and whole > 0 and near_x * near_x + near_y * near_y <= room * whole * whole
}

proof fn end_is_nearest(x: Int, y: Int, run: Int, slant: Int, part: Int, whole: Int, room: Int) {
  require is_within(x, y, run, slant, part, whole, room), x * run + y * slant >= 0
  claim 0 <= x * x + y * y <= room

  prove (x * x + y * y) * (whole * whole) <= room * (whole * whole)
}

proof fn square_on_is_nearest(
  x: Int,
  y: Int,
  run: Int,
  slant: Int,
  part: Int,
  whole: Int,
  room: Int,
) {
  spec aside = x * slant - y * run

  require is_within(x, y, run, slant, part, whole, room), room <= 500 * 500

  claim room >= 0 and aside * aside <= room * (run * run + slant * slant)
  claim aside.abs() <= 500 * (run.abs() + slant.abs())

  spec (near_x, near_y) = (whole * x + part * run, whole * y + part * slant)
  spec (length, ahead) = (run * run + slant * slant, near_x * run + near_y * slant)
  spec distance = near_x * near_x + near_y * near_y

  // This is Pythagoras, across the side and along it.
  prove aside * aside * (whole * whole) + ahead * ahead == distance * length
  unscaled(aside * aside, whole * whole, ahead, distance, length, room)
  spec bound = 500 * (run.abs() + slant.abs())
  root_is_within(aside, bound)
}

proof fn root_is_within(root: Int, bound: Int) {
  require bound >= 0, root * root <= bound * bound
  claim root.abs() <= bound
}

proof fn unscaled(square: Int, scale: Int, ahead: Int, distance: Int, length: Int, room: Int) {
  require scale > 0, length >= 0, 0 <= distance <= room * scale
  require square * scale + ahead * ahead == distance * length
  claim room >= 0 and square <= room * length
}

// It neither carries the column nor counts as a low wall there.
pub spec fn Block.is_off_wall(self, along: Offset) -> Bool { @wall_section(along) is none }

pub proof fn fenced_off_carries_nothing(fence: Fence, block: Block, along: Offset) {
  require fence.keeps_out(block.corners), fence.surrounds(along)
  claim block.is_off_wall(along)

  fenced_off_has_no_section(fence, block.corners, along)
}

proof fn fenced_off_has_no_section(fence: Fence, corners: [Place], along: Offset) {
  require fence.keeps_out(corners), fence.surrounds(along)
  claim cross_section(corners, along) is none

  fenced_off_is_missed(fence, corners, Place { along, out: tolerance + 1 }, along, -tolerance)
}

// How much the fence's measure grows along the line, from the wall to `start`.
spec fn rise(fence: Fence, start: Place, along: Int) -> Int {
  fence.measure(start.along, start.out) - fence.measure(along, 0)
}

// The fence keeps in the line from `start` to where it's `end` out from the wall.
spec fn keeps_in_line(fence: Fence, start: Place, along: Int, end: Int) -> Bool {
  0 < start.out
    and end < start.out
    and fence.keeps_in(start.along, start.out)
    and rise(fence, start, along) * end <= (fence.limit - fence.measure(along, 0)) * start.out
}

// The endless line leaves the fence at one end at most, so that's where every edge crosses it.
proof fn fenced_off_is_missed(
  fence: Fence,
  corners: [Place],
  start: Place,
  along: Offset,
  end: Offset,
) {
  require fence.keeps_out(corners), keeps_in_line(fence, start, along, end)
  claim stretch_inside(corners, start, along, end) is none

  prove every a in corners {
    every b in corners {
      if crossing(a, b, start, along) is some(out) {
        if rise(fence, start, along) > 0 { out > start.out } else { out <= end }
      }
    }
  } by {
    crossing_is_fenced_off(fence, a, b, start, along, end)
  }
}

proof fn crossing_is_fenced_off(
  fence: Fence,
  a: Place,
  b: Place,
  start: Place,
  along: Offset,
  end: Offset,
) {
  require not fence.keeps_in(a.along, a.out), not fence.keeps_in(b.along, b.out)
  require keeps_in_line(fence, start, along, end)
  claim if crossing(a, b, start, along) is some(out) {
    if rise(fence, start, along) > 0 { out > start.out } else { out <= end }
  }

  if crossing(a, b, start, along) is some(out) {
    spec slope = rise(fence, start, along)
    spec room = (fence.limit - fence.measure(along, 0)) * start.out
    spec (side_a, side_b) = (side_of_line(a, start, along), side_of_line(b, start, along))

    measure_from_line(fence, a, start, along)
    measure_from_line(fence, b, start, along)  // Both corners are outside, so the crossing is too.
    blend_is_beyond(fence.per_along, slope, room, side_a, a.out, side_b, b.out)
    beyond_an_end(
      slope,
      room,
      side_a.abs() + side_b.abs(),
      a.out * side_b.abs() + b.out * side_a.abs(),
      out,
      start.out,
      end,
    )
  }
}

// The same test as the fence's, in terms of how far a place is to the side of the line.
proof fn measure_from_line(fence: Fence, place: Place, start: Place, along: Offset) {
  require not fence.keeps_in(place.along, place.out), start.out > 0
  claim fence.per_along * side_of_line(place, start, along) + rise(fence, start, along) * place.out
    > (fence.limit - fence.measure(along, 0)) * start.out
}

// Where an edge crosses the line, its corners' distances to the side cancel.
proof fn blend_is_beyond(
  per_side: Int,
  slope: Int,
  room: Int,
  side_a: Int,
  out_a: Int,
  side_b: Int,
  out_b: Int,
) {
  require (side_a > 0) != (side_b > 0)
  require per_side * side_a + slope * out_a > room, per_side * side_b + slope * out_b > room
  claim slope * (out_a * side_b.abs() + out_b * side_a.abs()) > room * (side_a.abs() + side_b.abs())
}

// `out` is `blend / weight`, rounded up.
proof fn beyond_an_end(
  slope: Int,
  room: Int,
  weight: Int,
  blend: Int,
  out: Int,
  start: Int,
  end: Int,
) {
  require weight > 0, (out - 1) * weight < blend <= out * weight
  require slope * blend > room * weight, slope * start <= room, slope * end <= room
  claim if slope > 0 { out > start } else { out <= end }
}
