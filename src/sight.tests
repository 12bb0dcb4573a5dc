import ./columns { Backing }
import ./fixtures { at, box, mm, south_wall }
import ./new_buildings { NewBuilding }

// A point above the painting's middle, which nothing carries.
fn mid_sample(height: Millimeters) -> Sample {
  backing = Backing { carrier: none, foremost_face: none, low_walls: none }
  Sample { column: Column { along: 5_000, backing }, height }
}

// Where nothing carries a sample, each test has to hold for a new building too.
fn Block.standing_or_new_hides(self, eye: Eye, sample: Sample) -> Bool {
  is_new = each(false, true)
  if is_new { NewBuilding { block: self }.hides(eye, sample) } else { @hides(eye, sample) }
}

// Looks from 20 m in front of the painting's middle, at a point above the middle.
fn hides(building: Building, eye_height: F64 = 2.0, sample_height: F64 = 2.0) -> Bool {
  eye = Eye { place: Place { along: 5_000, out: 20_000 }, height: mm(eye_height) }
  Block(south_wall(), building).standing_or_new_hides(eye, mid_sample(mm(sample_height)))
}

test "only a building between the eye and the wall hides the painting" {
  expect hides(box((0, 10), (5, 10), 9))
  expect not hides(box((6, 10), (5, 10), 9))
  expect not hides(box((0, 10), (21, 30), 9))
  expect not hides(box((-50, 50), (-30, 0), 300))
}

test "a line that rises or falls is stopped where it's lowest" {
  expect hides(box((0, 10), (5, 10), 2.001), eye_height: 0, sample_height: 4)
  expect not hides(box((0, 10), (5, 10), 2), eye_height: 0, sample_height: 4)
  expect hides(box((0, 10), (5, 10), 1.001), eye_height: 4, sample_height: 0)
  expect not hides(box((0, 10), (5, 10), 1), eye_height: 4, sample_height: 0)
}

test "an eye inside a building sees nothing, but one on its roof does" {
  expect hides(box((0, 10), (15, 25), 3))
  expect hides(box((-9, 19), (-9, 29), 3))
  expect not hides(box((0, 10), (15, 25), 3), eye_height: 5)
}

test "the painted building may stick out by the tolerance, and no further" {
  expect not hides(box((0, 10), (-12, 0.5), 9))
  expect not hides(box((0, 10), (-0.25, 0.05), 9))
  expect hides(box((0, 10), (-12, 0.501), 9))
}

test "a thin screen right in front of the wall hides the painting" {
  expect hides(box((0, 10), (each(-0.05, 0.0, 0.1), 0.2), 9))
}

test "you can see into a courtyard, but not through its wings" {
  corners = [(-5, 9), (-5, -9), (15, -9), (15, 9), (10, 9), (10, 0), (0, 0), (0, 9)]
  outline = corners.map(((along, out)) => at(F64(along), F64(out)))
  courtyard = Building { outline, height: 9_000 }
  expect not hides(courtyard)

  from_the_side = Eye { place: Place { along: 30_000, out: 20_000 }, height: 2_000 }
  expect Block(south_wall(), courtyard).standing_or_new_hides(from_the_side, mid_sample(2_000))
}

test "a facade keeps its allowance, though its building goes on round the far side of a yard" {
  outline = [
    at(-5, -9),
    at(-5, 0.3),
    at(25, 0.3),
    at(25, 30),
    at(-5, 30),
    at(-5, 39),
    at(29, 39),
    at(29, -9),
  ]
  in_the_yard = Eye { place: Place { along: 24_000, out: 600 }, height: 2_000 }
  block = Block(south_wall(), Building { outline, height: 9_000 })
  expect not block.standing_or_new_hides(in_the_yard, mid_sample(2_000))
}

test "no line slips through a corner, or between buildings that touch" {
  diamond = [at(5, 5), at(7, 7), at(5, 9), at(3, 7)]
  expect hides(Building { outline: diamond, height: 9_000 })
  expect hides(Building { outline: diamond.reversed(), height: 9_000 })
  expect hides(box((0, 5), (5, 10), 9)) or hides(box((5, 10), (5, 10), 9))
}

test "an outline may repeat its first corner at the end" {
  closed = [at(5, 5), at(7, 7), at(5, 9), at(3, 7), at(5, 5)]
  expect hides(Building { outline: closed, height: 9_000 })
}

test "a building behind the viewer hides nothing, even on a view that grazes the wall" {
  // This sight line moves one millimeter out from the wall in five meters.
  eye = Eye { place: Place { along: 3_005_000, out: 600 }, height: 2_000 }
  behind = box((3_008, 3_020), (-5, 5), 9)
  outline = each(behind.outline, behind.outline.reversed())
  block = Block(south_wall(), Building { ..behind, outline })
  expect not block.standing_or_new_hides(eye, mid_sample(2_000))
}

test "a viewing spot has to be clearly in front of the wall" {
  expect eye_at(south_wall(), at(5, each(-3.0, 0.0, 0.5)), 1_600) is none
  expect eye_at(south_wall(), at(5, 0.501), 1_600) is not none
}

test "the arithmetic has room for the whole map" (corners: List<Place>, eye: Eye, sample: Sample) {
  _ = Block { corners, roof: 100_000_000_000 }.standing_or_new_hides(eye, sample)
}
