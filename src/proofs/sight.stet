// Why a side or a wing that's in the way always blocks a sight line, and a building that's fenced
// off from one never does.
part of sight

// The block hides the sample, whether or not it gets an allowance.
pub spec fn Block.always_hides(self, eye: Eye, sample: Sample) -> Bool {
  @hides(eye, sample) and every is_right_over: Bool {
    @shadow_without_allowance(eye, sample.column.along, is_right_over) is some(shadow)
      and shadow.has(eye, sample.height)
  }
}

pub proof fn side_blocks_the_view(block: Block, at: Int, eye: Eye, sample: Sample) {
  claim if block.is_side_in_way(at, eye, sample) { block.always_hides(eye, sample) }
}

// A wing's side runs from its foot, which is no more than half a meter in front of the wall's line,
// to a tip that's further out than that and than the sight line. If it's between the point and the
// eye, and taller than both, nobody sees past it. It makes no difference what else is in its
// outline, so the wing may be filed alone or with the painted building.
pub proof fn wing_blocks_the_view(block: Block, at: Size, eye: Eye, sample: Sample) {
  require at < block.corners.size, block.roof > max(eye.height, sample.height)
  claim if block.is_wing_in_way(at, eye, sample) { block.always_hides(eye, sample) }

  if block.is_wing_in_way(at, eye, sample) {
    wing_side_is_crossed(corner_before(block.corners, at), block.corners[at], eye, sample)

    // A wing gets no allowance.
    prove block.hides(eye, sample)

    // Its side is part of the other two kinds of shadow as well.
    prove block.shadow_without_allowance(eye, sample.column.along, true) is some(shadow)
      and shadow.has(eye, sample.height)
    prove block.shadow_without_allowance(eye, sample.column.along, false) is some(shadow)
      and shadow.has(eye, sample.height)
  }
}

// The side that ends at this corner is such a wing's, whichever way the outline runs.
pub spec fn Block.is_wing_in_way(self, at: Size, eye: Eye, sample: Sample) -> Bool {
  require at < @corners.size

  (a, b) = (corner_before(@corners, at), @corners[at])
  is_wing_side(a, b, eye, sample) or is_wing_side(b, a, eye, sample)
}

spec fn is_wing_side(foot: Place, tip: Place, eye: Eye, sample: Sample) -> Bool {
  (left, right) =
    (min(sample.column.along, eye.place.along), max(sample.column.along, eye.place.along))
  left < foot.along < right
    and left < tip.along < right
    and foot.out <= 500 < tip.out
    and tip.out * (right - left) > eye.place.out * (tip.along - sample.column.along).abs()
}

// The sight line meets the side within the tolerance, or else between there and the eye.
proof fn wing_side_is_crossed(a: Place, b: Place, eye: Eye, sample: Sample) {
  require is_wing_side(a, b, eye, sample) or is_wing_side(b, a, eye, sample)
  claim wing_crossing(a, b, eye, sample.column.along) is not none
    or (crossing(a, b, eye.place, sample.column.along) is some(out) and 500 < out <= eye.place.out)

  if wing_crossing(a, b, eye, sample.column.along) is none {
    wing_is_passed_by(a, b, eye, sample.column.along)
    spec (foot, tip) = if a.out < b.out { (a, b) } else { (b, a) }
    spec (to_foot, to_tip) =
      ((foot.along - sample.column.along).abs(), (tip.along - sample.column.along).abs())
    spec to_eye = (eye.place.along - sample.column.along).abs()
    side_is_crossed_further_out(to_foot, foot.out, to_tip, tip.out, to_eye, eye.place.out)

    // The foot is behind the sight line, and the tip is ahead of it.
    spec behind = to_foot * eye.place.out - to_eye * foot.out
    spec ahead = to_eye * tip.out - to_tip * eye.place.out
    crossing_is_between(foot, tip, eye.place, sample.column.along, behind, ahead)
  }
}

// The edge is on the eye's side of the column, so it's only missed by being further off than the
// sight line is at the tolerance.
proof fn wing_is_passed_by(a: Place, b: Place, eye: Eye, along: Offset) {
  require (a.out > 500) != (b.out > 500), wing_crossing(a, b, eye, along) is none
  require (along < a.along and along < b.along and along < eye.place.along)
    or (along > a.along and along > b.along and along > eye.place.along)
  claim (
    (b.out - 500).abs() * (a.along - along).abs() + (a.out - 500).abs() * (b.along - along).abs()
  ) * eye.place.out > (a.out - b.out).abs() * (eye.place.along - along).abs() * 500
}

// Rounding up keeps a crossing between two whole numbers, whichever way the edge runs.
proof fn crossing_is_between(
  a: Place,
  b: Place,
  start: Place,
  along: Offset,
  to_a: Int,
  to_b: Int,
) {
  spec sides = (side_of_line(a, start, along), side_of_line(b, start, along))

  require to_a > 0, to_b > 0, sides == (to_a, -to_b) or sides == (-to_a, to_b)
  require 500 * (to_a + to_b) < a.out * to_b + b.out * to_a <= start.out * (to_a + to_b)

  claim crossing(a, b, start, along) is some(out) and 500 < out <= start.out
  claim crossing(b, a, start, along) is some(out) and 500 < out <= start.out
}

// Distances along the wall are from the column, toward the eye.
proof fn side_is_crossed_further_out(
  to_foot: Int,
  foot_out: Int,
  to_tip: Int,
  tip_out: Int,
  to_eye: Int,
  eye_out: Int,
) {
  require 0 < to_foot < to_eye, 0 < to_tip < to_eye, foot_out <= 500 < tip_out, eye_out > 0
  require tip_out * to_eye > eye_out * to_tip
  require ((tip_out - 500) * to_foot + (500 - foot_out) * to_tip) * eye_out
    > (tip_out - foot_out) * to_eye * 500

  spec behind = to_foot * eye_out - to_eye * foot_out
  spec ahead = to_eye * tip_out - to_tip * eye_out
  spec blend = foot_out * ahead + tip_out * behind
  claim behind > 0 and 500 * (behind + ahead) < blend <= eye_out * (behind + ahead)

  prove behind > 0
  prove to_foot * ahead + to_tip * behind <= to_eye * (behind + ahead)
}

// This covers a building behind the viewer, behind the wall or off to one side.
pub proof fn fenced_off_hides_nothing(fence: Fence, block: Block, eye: Eye, sample: Sample) {
  require fence.keeps_out(block.corners)
  require fence.keeps_in(eye.place.along, eye.place.out), fence.keeps_in(sample.column.along, 0)
  require fence.keeps_in(sample.column.along, 500)
  claim not block.hides(eye, sample)
  claim block.shadow_without_allowance(eye, sample.column.along, is_right_over: false) is none

  plane.fenced_off_is_missed(fence, block.corners, eye.place, sample.column.along, 0)
  plane.fenced_off_is_missed(
    fence,
    block.corners,
    Strip.in_front.start(sample.column.along),
    sample.column.along,
    0,
  )
  prove every a in block.corners {
    every b in block.corners { wing_crossing(a, b, eye, sample.column.along) is none }
  } by {
    fenced_off_is_no_wing(fence, a, b, eye, sample.column.along)
  }
}

// The edge passes the tolerance outside the fence, and both the column and the sight line do so
// inside it. So it isn't between them.
proof fn fenced_off_is_no_wing(fence: Fence, a: Place, b: Place, eye: Eye, along: Offset) {
  require not fence.keeps_in(a.along, a.out), not fence.keeps_in(b.along, b.out)
  require fence.keeps_in(eye.place.along, eye.place.out)
  require fence.keeps_in(along, 0), fence.keeps_in(along, 500)
  claim wing_crossing(a, b, eye, along) is none

  if (a.out > 500) != (b.out > 500) {
    spec (weight_a, weight_b) = ((b.out - 500).abs(), (a.out - 500).abs())
    spec weight = weight_a + weight_b
    spec aside = weight_a * (a.along - along) + weight_b * (b.along - along)
    spec across = eye.place.along - along
    spec room = fence.limit - fence.measure(along, 500)
    prove weight_a * a.out + weight_b * b.out == weight * 500
    prove fence.per_along * aside > room * weight
    beyond_both_ends(fence.per_along, room, aside, weight, across * 500, eye.place.out)
  }
}

proof fn beyond_both_ends(slope: Int, room: Int, aside: Int, weight: Int, end: Int, scale: Int) {
  require room >= 0, weight > 0, scale > 0
  require slope * aside > room * weight, slope * end <= room * scale
  claim (aside > 0) != (end > 0) or aside.abs() * scale > weight * end.abs()
}
