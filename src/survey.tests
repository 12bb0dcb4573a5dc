import math { pi, tau }
import random
import time
import ./breakdown { Breakdown, DatedLoss, Taker }
import ./fixtures { box, heron, mm, pending, project, rectangle, spot }
import ./map { Outline }
import ./model { Frame, Job, Painting, Solid, Vector }
import ./permits { Face }
import ./report { report, warnings }
import ./threats { Harm, Spot }
import ./walls { Wall }

fn blamed(mural: Mural, buildings: [Building], projects: [Project]) -> List<Text> {
  survey([mural], buildings, projects)[0].threats.map(threat => threat.project.revision.permit)
}

test "a long view is followed all the way to its spot" {
  mural = Mural { ..heron(), spots: [spot("Bridge", 905, 900)] }
  by_the_bridge = box((880, 900), (880, 890), 9)
  expect blamed(mural, [], [project("a", [:build(by_the_bridge)])]) == ["a"]
  expect blamed(mural, [by_the_bridge], [project("a", [:build(by_the_bridge)])]).is_empty()
}

test "work that's just off the wall is found, even with no spots" {
  projects = [
    project("behind", [:demolish(rectangle((0, 10), (-9, -0.4)))]),
    project("in front", [:build(box((0, 10), (0.9, 9), 9))]),
  ]
  expect blamed(Mural { ..heron(), spots: [] }, [], projects) == ["behind", "in front"]
}

test "a project with several works near the mural is named once" {
  far_off = Work.build(box((500, 510), (5, 9), 9))
  near = Work.build(box((0, 10), (5, 9), 9))
  projects = [project("a", [far_off, near, near]), project("b", [far_off]), project("c", [])]
  expect blamed(heron(), [], projects) == ["a"]
}

// ## Random towns, against the plain model

// Each of `plans` is one project's work.
data Town { paintings: List<Painting>, standing: List<Solid>, plans: List<List<Job>> }

fn between(edit rng: random.Rng, low: F64, high: F64) -> F64 { low + (high - low) * rng.float() }

fn random_vector(edit rng: random.Rng, x: (F64, F64), y: (F64, F64), z: (F64, F64)) -> Vector {
  Vector {
    x: between(edit rng, x.0, x.1),
    y: between(edit rng, y.0, y.1),
    z: between(edit rng, z.0, z.1),
  }
}

fn random_painting(edit rng: random.Rng, site: Frame) -> Painting {
  origin = site.to_town(random_vector(edit rng, (-15, 15), (-15, 15), (0, 0)))
  Painting {
    frame: Frame { origin, angle: between(edit rng, 0, tau) },
    bottom: F64(rng.below(3)),
    eyes: List.filled_by(rng.below(4), _ => random_vector(edit rng, (-10, 15), (2, 22), (1, 9))),
  }
}

// It may stand anywhere around the wall. Or else it starts close to the wall and reaches out in
// front or behind, and may be as thin as a hoarding.
fn random_solid(edit rng: random.Rng, wall: Frame, is_close: Bool) -> Solid {
  (origin, angle, max_depth) = if is_close {
    (
      random_vector(edit rng, (-1, 6), (-0.8, 1.2), (0, 0)),
      pi * F64(rng.below(2)) + between(edit rng, -0.03, 0.03),
      if rng.below(3) == 0 { 0.6 } else { 8.0 },
    )
  } else {
    (random_vector(edit rng, (-8, 13), (-6, 22), (0, 0)), between(edit rng, 0, tau), 8.0)
  }

  Solid {
    frame: Frame { origin: wall.to_town(origin), angle: wall.angle + angle },
    wing_width: between(edit rng, 0.8, 3),
    depths: List.filled_by(1 + rng.below(3), _ => between(edit rng, 0.05, max_depth)),
    height: between(edit rng, 0.5, 7),
  }
}

// A thin wall that runs along the painting, just in front of it or behind. It's often a low one.
fn random_layer(edit rng: random.Rng, wall: Frame) -> Solid {
  origin = wall.to_town(random_vector(edit rng, (-3, 1), (-0.7, 0.3), (0, 0)))
  tallest = if rng.below(2) == 0 { 1.5 } else { 7.0 }
  Solid {
    frame: Frame { origin, angle: wall.angle + between(edit rng, -0.04, 0.04) },
    wing_width: between(edit rng, 3, 9),
    depths: [between(edit rng, 0.05, 0.4)],
    height: between(edit rng, 0, tallest),
  }
}

fn random_job(edit rng: random.Rng, wall: Frame) -> Job {
  match rng.below(8) {
    0 => :demolish(random_solid(edit rng, wall, is_close: rng.below(4) > 0))
    1 => :resurface(
      wall.to_town(random_vector(edit rng, (-3, 8), (-1.2, 1.2), (0, 3))),
      wall.to_town(random_vector(edit rng, (-3, 8), (-1.2, 1.2), (3.1, 8))),
    )
    2 => :demolish(random_layer(edit rng, wall))
    3 => :build(random_layer(edit rng, wall))
    else => :build(random_solid(edit rng, wall, is_close: rng.below(4) == 0))
  }
}

// Two paintings stand close enough to share their neighbors, anywhere on the map.
fn random_town(seed: u64) -> Town {
  var rng = random.new(seed)
  site = Frame { origin: random_vector(edit rng, (-9e7, 9e7), (-9e7, 9e7), (0, 0)), angle: 0 }
  paintings = List.filled_by(2, _ => random_painting(edit rng, site))
  Town {
    paintings,
    standing: List.filled_by(6, at => {
      random_solid(edit rng, paintings[at % 2].frame, is_close: at < 2)
    }) + List.filled_by(rng.below(4), _ => random_layer(edit rng, paintings[0].frame)),
    plans: List.filled_by(8, _ => {
      List.filled_by(1 + rng.below(2), _ => random_job(edit rng, paintings[rng.below(2)].frame))
    }),
  }
}

// The model's paintings face toward y > 0, so the map is its mirror image.
fn on_map(point: Vector) -> Point { Point { x: mm(point.x), y: mm(-point.y) } }

// About half of the outlines run each way.
fn as_building(solid: Solid) -> Building {
  outline = Outline(solid.corners().map(on_map))
  height = mm(solid.height)
  Building { outline: if height % 2 == 0 { outline } else { outline.reversed() }, height }
}

fn as_work(job: Job) -> Work {
  match job {
    :demolish(lot) => :demolish(as_building(lot).outline)
    :resurface(low, high) => {
      :resurface(Face { start: on_map(low), end: on_map(high), bottom: mm(low.z), top: mm(high.z) })
    }
    :build(solid) => :build(as_building(solid))
  }
}

fn as_mural(painting: Painting) -> Mural {
  // Just under 5 m, so that rounding can't add a column.
  left = on_map(painting.frame.to_town(Vector { x: 0.001, y: 0 }))
  right = on_map(painting.frame.to_town(Vector { x: 4.999, y: 0 }))
  wall = Wall(left, right, mm(painting.bottom), mm(painting.bottom + 5.0))
  spots = painting.eyes.map(eye => {
    point = on_map(painting.frame.to_town(eye))
    Spot {
      name: "Eye",
      point,
      eye: sight.eye_at(wall, point, mm(eye.z)) else panic("it's in front"),
    }
  })

  Mural { ..heron(), wall, spots }
}

fn Town.surveyed(self) -> List<Assessment> {
  projects = List.filled_by(@plans.size, at => project("{at}", @plans[at].map(as_work)))
  survey(@paintings.map(as_mural), @standing.map(as_building), projects)
}

// How bad each project is for the mural, from 0 for no harm up to 3 for a demolition.
fn severity(harm: Harm?) -> Int {
  if harm is some(named) { 3 - Int(named) } else { 0 }
}

// For each spot, this has the points in sight and the points lost. Then it has each project's
// severity.
fn Town.model_figures(self, painting: Painting, slack: F64) -> List<Int> {
  sights = painting.eyes.map(eye => painting.in_sight(eye, @standing, slack))
  jobs = @plans.flat_map(plan => plan)
  var figures = List<Int>()
  for at, eye in painting.eyes {
    figures.extend([sights[at].size, painting.lost(eye, sights[at], jobs, slack)])
  }

  figures + @plans.map(plan => severity(painting.harm(plan, @standing, sights, slack)))
}

fn Town.figures(self, found: Assessment) -> List<Int> {
  found.views.flat_map(seen => [Int(seen.view.in_sight), Int(seen.view.lost)])
    + List.filled_by(@plans.size, at => {
      found.threats
        .filter(threat => threat.project.revision.permit == "{at}")
        .sum(threat => severity(threat.harm))
    })
}

const rounding = 0.005

test "a town's survey agrees with the model, to within 5 mm of rounding" (seed: u64) {
  town = random_town(seed)
  for at, found in town.surveyed() {
    low = town.model_figures(town.paintings[at], -rounding)
    high = town.model_figures(town.paintings[at], rounding)
    figures = town.figures(found)
    expect figures.size == low.size
    for i, figure in figures { expect low[i] <= figure <= high[i] }
  }
}

test "the towns have every kind of harm, and the slack seldom matters" {
  var harms = Set<Harm>(), figures = 0, exact = 0
  for seed in 0..8 {
    town = random_town(u64(seed))
    for found in town.surveyed() { harms.extend(found.threats.map(threat => threat.harm)) }

    low = town.model_figures(town.paintings[0], -rounding)
    high = town.model_figures(town.paintings[0], rounding)
    figures += low.size
    for i in 0..low.size { exact += Int(low[i] == high[i]) }
  }

  expect harms.size == Harm.all.size
  expect exact * 4 > figures * 3
}

// ## The breakdown, against surveys with permits left out

type Day = Int where 1 <= it <= 4
data Filing { day: Day, is_pending: Bool }

fn Town.filed(self, filings: [Filing; 8]) -> List<Project> {
  List.filled_by(filings.size, at => {
    approved = project("{at}", @plans[at].map(as_work), filings[at].day)
    if filings[at].is_pending { pending(approved) } else { approved }
  })
}

test "a breakdown says what a plain survey would, if the other permits were withdrawn" (
  seed: u64,
  filings: [Filing; 8],
) {
  town = random_town(seed)
  standing = town.standing.map(as_building)
  projects = town.filed(filings)
  for found in survey(town.paintings.map(as_mural), standing, projects, with_breakdown: true) {
    for at, seen in found.views {
      mural = Mural { ..found.mural, spots: [found.mural.spots[at]] }
      expect seen.breakdown == by_withdrawing(mural, standing, projects)
    }
  }
}

fn lost(mural: Mural, standing: [Building], projects: [Project]) -> Size {
  survey([mural], standing, projects)[0].views[0].view.lost
}

// The breakdown of a mural's one view, with a survey for each figure.
fn by_withdrawing(mural: Mural, standing: [Building], projects: [Project]) -> Breakdown {
  var by_date = List<DatedLoss>()
  for day in 1..=4 {
    date = time.Date { year: 2027, month: 6, day }
    so_far = lost(mural, standing, projects.filter(other => other.revision.work_starts <= date))
    if so_far > (by_date.last()?.lost else 0) { by_date.push(DatedLoss { date, lost: so_far }) }
  }

  whole = lost(mural, standing, projects)
  var takers = List<Taker>()
  for one in projects {
    takes = lost(mural, standing, [one])
    if takes == 0 { continue }
    rest = projects.filter(other => other.revision.permit != one.revision.permit)
    takers.push(Taker { project: one, takes, saves: whole - lost(mural, standing, rest) })
  }

  approved = projects.filter(other => other.status is :approved)
  Breakdown { by_date, takers, pending_saves: whole - lost(mural, standing, approved) }
}

test "a breakdown only adds lines to the report, and changes no warning" (
  seed: u64,
  filings: [Filing; 8],
) {
  town = random_town(seed)
  (murals, standing) = (town.paintings.map(as_mural), town.standing.map(as_building))
  plain = survey(murals, standing, town.filed(filings))
  broken_down = survey(murals, standing, town.filed(filings), with_breakdown: true)
  expect report(broken_down).lines().filter(line => not line.starts_with("    "))
    == report(plain).lines()
  expect warnings(broken_down) == warnings(plain)
}
