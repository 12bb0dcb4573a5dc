// Why an outline that's fenced off is neither crossed nor close, and no close side is overlooked.
part of plane

// ## A line that's inside a fence

// How much the fence's measure grows along the line, from the wall to `start`.
spec fn rise(fence: Fence, start: Place, along: Int) -> Int {
  fence.measure(start.along, start.out) - fence.measure(along, 0)
}

// The fence keeps in the line from `start` to where it's `end` out from the wall.
pub spec fn keeps_in_line(fence: Fence, start: Place, along: Int, end: Int) -> Bool {
  0 < start.out
    and end < start.out
    and fence.keeps_in(start.along, start.out)
    and rise(fence, start, along) * end <= (fence.limit - fence.measure(along, 0)) * start.out
}

// The endless line leaves the fence at one end at most, so that's where every edge crosses it.
pub proof fn fenced_off_is_missed(
  fence: Fence,
  corners: [Place],
  start: Place,
  along: Offset,
  end: Offset,
) {
  require fence.keeps_out(corners), keeps_in_line(fence, start, along, end)
  claim stretch_inside(corners, start, along, end) is none

  prove every a in corners {
    every b in corners {
      if crossing(a, b, start, along) is some(out) {
        if rise(fence, start, along) > 0 { out > start.out } else { out <= end }
      }
    }
  } by {
    crossing_is_fenced_off(fence, a, b, start, along, end)
  }
}

proof fn crossing_is_fenced_off(
  fence: Fence,
  a: Place,
  b: Place,
  start: Place,
  along: Offset,
  end: Offset,
) {
  require not fence.keeps_in(a.along, a.out), not fence.keeps_in(b.along, b.out)
  require keeps_in_line(fence, start, along, end)
  claim if crossing(a, b, start, along) is some(out) {
    if rise(fence, start, along) > 0 { out > start.out } else { out <= end }
  }

  if crossing(a, b, start, along) is some(out) {
    spec slope = rise(fence, start, along)
    spec room = (fence.limit - fence.measure(along, 0)) * start.out
    spec (side_a, side_b) = (side_of_line(a, start, along), side_of_line(b, start, along))

    measure_from_line(fence, a, start, along)
    measure_from_line(fence, b, start, along)  // Both corners are outside, so the crossing is too.
    blend_is_beyond(fence.per_along, slope, room, side_a, a.out, side_b, b.out)
    beyond_an_end(
      slope,
      room,
      side_a.abs() + side_b.abs(),
      a.out * side_b.abs() + b.out * side_a.abs(),
      out,
      start.out,
      end,
    )
  }
}

// The same test as the fence's, in terms of how far a place is to the side of the line.
proof fn measure_from_line(fence: Fence, place: Place, start: Place, along: Offset) {
  require not fence.keeps_in(place.along, place.out), start.out > 0
  claim fence.per_along * side_of_line(place, start, along) + rise(fence, start, along) * place.out
    > (fence.limit - fence.measure(along, 0)) * start.out
}

// Where an edge crosses the line, its corners' distances to the side cancel.
proof fn blend_is_beyond(
  per_side: Int,
  slope: Int,
  room: Int,
  side_a: Int,
  out_a: Int,
  side_b: Int,
  out_b: Int,
) {
  require (side_a > 0) != (side_b > 0)
  require per_side * side_a + slope * out_a > room, per_side * side_b + slope * out_b > room
  claim slope * (out_a * side_b.abs() + out_b * side_a.abs()) > room * (side_a.abs() + side_b.abs())
}

// `out` is `blend / weight`, rounded up.
proof fn beyond_an_end(
  slope: Int,
  room: Int,
  weight: Int,
  blend: Int,
  out: Int,
  start: Int,
  end: Int,
) {
  require weight > 0, (out - 1) * weight < blend <= out * weight
  require slope * blend > room * weight, slope * start <= room, slope * end <= room
  claim if slope > 0 { out > start } else { out <= end }
}

// ## A side that's outside a fence

// The side's nearest point is outside the fence, and all that's within the tolerance is inside it.
pub proof fn fenced_off_side_is_far(fence: Fence, a: Place, b: Place, along: Offset, rise: Offset) {
  require not fence.keeps_in(a.along, a.out), not fence.keeps_in(b.along, b.out)
  require fence.surrounds(along)
  claim not side_comes_close(a, b, along, rise)

  spec room = fence.limit - fence.measure(along, 0)
  spec (to_a, to_b) = (a.along - along, b.along - along)
  spec (run, slant) = (to_b - to_a, b.out - a.out)
  end_is_far(fence.per_along, fence.per_out, room, to_a, a.out)
  end_is_far(fence.per_along, fence.per_out, room, to_b, b.out)
  if to_a * run + a.out * slant < 0 < to_b * run + b.out * slant {
    middle_is_far(fence.per_along, fence.per_out, room, to_a, a.out, run, slant)
  }
}

proof fn end_is_far(per_x: Int, per_y: Int, room: Int, x: Int, y: Int) {
  require 1_000 * per_x.abs() <= room, 1_000 * per_y.abs() <= room, per_x * x + per_y * y > room
  claim x * x + y * y > 500 * 500

  beyond_diamond(per_x, per_y, room, x, y, 1)
}

proof fn middle_is_far(per_x: Int, per_y: Int, room: Int, x: Int, y: Int, run: Int, slant: Int) {
  spec (weight_a, weight_b) = ((x + run) * run + (y + slant) * slant, -(x * run + y * slant))

  require 1_000 * per_x.abs() <= room, 1_000 * per_y.abs() <= room, weight_a > 0, weight_b > 0
  require per_x * x + per_y * y > room, per_x * (x + run) + per_y * (y + slant) > room

  claim (x * slant - y * run).abs() > 500 * (run.abs() + slant.abs())

  // The weights blend the two ends into the point that's square on to the column.
  spec aside = x * slant - y * run
  spec weight = run * run + slant * slant

  // Both ends are outside the fence, so their blend is too.
  mul_monotonic(room + 1, per_x * x + per_y * y, weight_a)
  mul_monotonic(room + 1, per_x * (x + run) + per_y * (y + slant), weight_b)  // The other end.
  beyond_diamond(per_x, per_y, room, slant * aside, -run * aside, weight)
  longer_than_both(aside, run, slant)
}

proof fn longer_than_both(aside: Int, run: Int, slant: Int) {
  require (slant * aside).abs() + (-run * aside).abs() > 1_000 * (run * run + slant * slant)
  claim aside.abs() > 500 * (run.abs() + slant.abs())

  spec sum = run.abs() + slant.abs()
  prove aside.abs() * sum > 500 * sum * sum
}

// The fence keeps in the diamond whose corners are a meter from the column. x and y are scaled.
proof fn beyond_diamond(per_x: Int, per_y: Int, room: Int, x: Int, y: Int, scale: Int) {
  require 1_000 * per_x.abs() <= room, 1_000 * per_y.abs() <= room, scale > 0
  require per_x * x + per_y * y > room * scale
  claim x.abs() + y.abs() > 1_000 * scale
}

// ## A side that's close

// No part of a side is overlooked. The weights pick any point between its two ends.
pub proof fn close_side_is_found(
  a: Place,
  b: Place,
  along: Offset,
  rise: Offset,
  weight_a: Int,
  weight_b: Int,
) {
  spec weight = weight_a + weight_b
  spec x = weight_a * (a.along - along) + weight_b * (b.along - along)
  spec y = weight_a * a.out + weight_b * b.out

  require weight_a >= 0, weight_b >= 0, weight > 0
  require x * x + y * y <= (500 * 500 - rise * rise) * weight * weight

  claim side_comes_close(a, b, along, rise)

  spec room = 500 * 500 - rise * rise
  spec (to_a, to_b) = (a.along - along, b.along - along)
  spec (run, slant) = (to_b - to_a, b.out - a.out)
  if to_a * run + a.out * slant >= 0 {
    end_is_nearest(to_a, a.out, run, slant, weight_b, weight, room)
  } else if to_b * run + b.out * slant <= 0 {
    end_is_nearest(to_b, b.out, -run, -slant, weight_a, weight, room)
  } else {
    square_on_is_nearest(to_a, a.out, run, slant, weight_b, weight, room)
  }
}

// The point is `part / whole` of the way along the side.
spec fn is_within(x: Int, y: Int, run: Int, slant: Int, part: Int, whole: Int, room: Int) -> Bool {
  (near_x, near_y) = (whole * x + part * run, whole * y + part * slant)
  part >= 0 and whole > 0 and near_x * near_x + near_y * near_y <= room * whole * whole
}

proof fn end_is_nearest(x: Int, y: Int, run: Int, slant: Int, part: Int, whole: Int, room: Int) {
  require is_within(x, y, run, slant, part, whole, room), x * run + y * slant >= 0
  claim 0 <= x * x + y * y <= room

  prove (x * x + y * y) * (whole * whole) <= room * (whole * whole)
}

proof fn square_on_is_nearest(
  x: Int,
  y: Int,
  run: Int,
  slant: Int,
  part: Int,
  whole: Int,
  room: Int,
) {
  spec aside = x * slant - y * run

  require is_within(x, y, run, slant, part, whole, room), room <= 500 * 500

  claim room >= 0 and aside * aside <= room * (run * run + slant * slant)
  claim aside.abs() <= 500 * (run.abs() + slant.abs())

  spec (near_x, near_y) = (whole * x + part * run, whole * y + part * slant)
  spec (length, ahead) = (run * run + slant * slant, near_x * run + near_y * slant)
  spec distance = near_x * near_x + near_y * near_y

  // This is Pythagoras, across the side and along it.
  prove aside * aside * (whole * whole) + ahead * ahead == distance * length
  unscaled(aside * aside, whole * whole, ahead, distance, length, room)
  spec bound = 500 * (run.abs() + slant.abs())
  root_is_within(aside, bound)
}

proof fn root_is_within(root: Int, bound: Int) {
  require bound >= 0, root * root <= bound * bound
  claim root.abs() <= bound
}

proof fn unscaled(square: Int, scale: Int, ahead: Int, distance: Int, length: Int, room: Int) {
  require scale > 0, length >= 0, 0 <= distance <= room * scale
  require square * scale + ahead * ahead == distance * length
  claim room >= 0 and square <= room * length
}
