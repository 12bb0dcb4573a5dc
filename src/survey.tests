import random
import ./fixtures { box, heron, mm, project, rectangle, spot }
import ./threats { Spot }
import ./walls { Wall }

fn blamed(mural: Mural, buildings: [Building], projects: [Project]) -> List<Text> {
  survey([mural], buildings, projects)[0].threats.map(threat => threat.project.revision.permit)
}

test "a long view is followed all the way to its spot" {
  mural = Mural { ..heron(), spots: [spot("Bridge", 905, 900)] }
  by_the_bridge = box((880, 900), (880, 890), 9)
  expect blamed(mural, [], [project("a", [:build(by_the_bridge)])]) == ["a"]
  expect blamed(mural, [by_the_bridge], [project("a", [:build(by_the_bridge)])]).is_empty()
}

test "work that's just off the wall is found, even with no spots" {
  projects = [
    project("behind", [:demolish(rectangle((0, 10), (-9, -0.4)))]),
    project("in front", [:build(box((0, 10), (0.9, 9), 9))]),
  ]
  expect blamed(Mural { ..heron(), spots: [] }, [], projects) == ["behind", "in front"]
}

test "a project with several works near the mural is named once" {
  far_off = Work.build(box((500, 510), (5, 9), 9))
  near = Work.build(box((0, 10), (5, 9), 9))
  projects = [project("a", [far_off, near, near]), project("b", [far_off]), project("c", [])]
  expect blamed(heron(), [], projects) == ["a"]
}

// ## A plain model
//
// The model clips each sight line against boxes in three dimensions, in floating point. It has a
// 5 m square painting on the plane y = 0, which faces toward y > 0. The program gets the same scene
// turned and moved to somewhere else on the map.

data Vector { x: F64, y: F64, z: F64 }

// A box that stands on the ground, turned by `angle` about its center.
data ModelBox { x: F64, y: F64, half_width: F64, half_depth: F64, angle: F64, height: F64 }

fn turned(x: F64, y: F64, angle: F64) -> (F64, F64) {
  (x * angle.cos() - y * angle.sin(), x * angle.sin() + y * angle.cos())
}

// Whether the line meets the box, once that's been made `slack` larger on every side.
fn ModelBox.meets(self, from: Vector, to: Vector, slack: F64) -> Bool {
  a = turned(from.x - @x, from.y - @y, -@angle)
  b = turned(to.x - @x, to.y - @y, -@angle)
  var enters = 0.0, leaves = 1.0
  for (start, end, half) in [
    (a.0, b.0, @half_width),
    (a.1, b.1, @half_depth),
    (from.z, to.z, @height),
  ] {
    low = (-half - slack - start) / (end - start)
    high = (half + slack - start) / (end - start)
    enters = max(enters, min(low, high))
    leaves = min(leaves, max(low, high))
  }

  enters <= leaves
}

// The last half meter of each sight line doesn't count.
fn is_blocked(boxes: [ModelBox], eye: Vector, x: F64, z: F64, slack: F64) -> Bool {
  share = 0.5 / eye.y
  end = Vector { x: x + (eye.x - x) * share, y: 0.5, z: z + (eye.z - z) * share }
  boxes.any(solid => solid.meets(eye, end, slack))
}

// Counts the points in sight and the points lost. A positive `slack` errs high, and a negative low.
fn model_view(standing: [ModelBox], planned: [ModelBox], eye: Vector, slack: F64) -> (Int, Int) {
  var in_sight = 0, lost = 0
  for column in 0..20 {
    for row in 0..20 {
      (x, z) = (0.125 + 0.25 * F64(column), 0.125 + 0.25 * F64(row))
      if is_blocked(standing, eye, x, z, -slack) { continue }
      in_sight += 1
      if is_blocked(planned, eye, x, z, slack) { lost += 1 }
    }
  }

  (in_sight, lost)
}

fn between(edit rng: random.Rng, low: F64, high: F64) -> F64 { low + (high - low) * rng.float() }

fn random_box(edit rng: random.Rng) -> ModelBox {
  ModelBox {
    x: between(edit rng, -8, 13),
    y: between(edit rng, -6, 20),
    half_width: between(edit rng, 0.6, 4),
    half_depth: between(edit rng, 0.6, 4),
    angle: between(edit rng, 0, 7),
    height: between(edit rng, 0.5, 7),
  }
}

data Site { east: F64, north: F64, angle: F64 }

fn Site.point(self, x: F64, y: F64) -> Point {
  offset = turned(x, -y, @angle)
  Point { x: mm(@east + offset.0), y: mm(@north + offset.1) }
}

fn Site.building(self, solid: ModelBox) -> Building {
  outline = [(-1.0, -1.0), (1.0, -1.0), (1.0, 1.0), (-1.0, 1.0)].map(((across, deep)) => {
    corner = turned(across * solid.half_width, deep * solid.half_depth, solid.angle)
    @point(solid.x + corner.0, solid.y + corner.1)
  })

  Building { outline, height: mm(solid.height) }
}

test "the counts agree with a plain model, to within what 5 mm of rounding can change" (seed: u64) {
  var rng = random.new(seed)
  site = Site {
    east: between(edit rng, -9e7, 9e7),
    north: between(edit rng, -9e7, 9e7),
    angle: between(edit rng, 0, 7),
  }

  eye = Vector {
    x: between(edit rng, -10, 15),
    y: between(edit rng, 2, 22),
    z: between(edit rng, 1, 9),
  }

  standing = List.filled_by(3, _ => random_box(edit rng))
  planned = List.filled_by(5, _ => random_box(edit rng))

  // Just under 5 m, so that rounding can't add a column.
  wall = Wall(site.point(0.001, 0), site.point(4.999, 0), 0, 5_000)
  point = site.point(eye.x, eye.y)
  spots: List<Spot> = [Spot { name: "Eye", point, eye: try sight.eye_at(wall, point, mm(eye.z)) }]
  found = survey(
    [Mural { ..heron(), wall, spots }],
    standing.map(solid => site.building(solid)),
    planned.map(solid => project("P", [:build(site.building(solid))])),
  )[0]

  view = found.views[0].view
  low = model_view(standing, planned, eye, -0.005)
  high = model_view(standing, planned, eye, 0.005)
  expect low.0 <= view.in_sight <= high.0
  expect low.1 <= view.lost <= high.1

  // Each project takes its own points, whatever the others do.
  blockers = planned.count(solid => model_view(standing, [solid], eye, -0.005).1 > 0)
  expect found.threats.size >= blockers
  expect found.threats.count(threat => threat.harm is :hidden)
    <= planned.count(solid => model_view(standing, [solid], eye, 0.005).1 > 0)
}
