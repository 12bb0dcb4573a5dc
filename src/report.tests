import ./fixtures { box, cladding, heron, host, meters, pending, project, rectangle, slab, spot }
import ./map { Building, Point }
import ./permits { Face, Work }
import ./survey { survey }
import ./threats { Mural, assess }
import ./walls { Wall }

fn hidden_on(id: Str, days: [Int]) -> Assessment {
  projects = days.map(day => project("P{day}", [:build(box((0, 10), (5, 9), 9))], day))
  assess(Mural { ..heron(), id }, [], projects)
}

test "murals come in order of their earliest work, and ties keep the register's order" {
  assessments = [
    hidden_on("late", [30]),
    hidden_on("safe", []),
    hidden_on("tie-z", [9]),
    hidden_on("first", [20, 2]),
    hidden_on("tie-a", [9]),
  ]
  expect report(assessments).lines().filter(line => line.starts_with("2027")) == [
    "2027-06-02  Heron (first)",
    "2027-06-09  Heron (tie-z)",
    "2027-06-09  Heron (tie-a)",
    "2027-06-30  Heron (late)",
  ]
}

test "a listing has each threat by date, and the loss from each spot" {
  mural = Mural { ..heron(), spots: [spot("Square", 5, 20), spot("Alley", -5, 11)] }
  projects = [
    project("P7", [:build(box((3.75, 6.25), (10, 10.01), 9))], day: 7),
    project("P3", [:build(box((9, 10), (0, 0.1), 9))], day: 3),
  ]
  assessment = assess(mural, [box((-9, 5), (8, 12), 9)], projects)
  expect report([assessment]) == """
    2027-06-03  Heron (M1)
      Permit P3, revision 1, covers it from 2027-06-03: Work
      Permit P7, revision 1, hides it from 2027-06-07: Work
      View from Square: 70% lost (280 of 400 points, with 400 more already hidden)
      View from Alley: already hidden

    Murals threatened: 1 of 1.

    """
  expect warnings([assessment])
    == ["mural M1 can't be seen from Alley today", "mural M1 is on no standing wall"]
}

type Day = Int where 1 <= it <= 30

test "every permit that threatens any mural is printed under it, by date" (
  murals: List<List<Day>>,
) {
  text = report(List.filled_by(murals.size, at => hidden_on("M{at}", murals[at])))
  for at, days in murals {
    first = days.min() else continue
    lines = ["2027-06-{first.zero_pad(2)}  Heron (M{at})"][..] + days.sorted()
      .map(day => "  Permit P{day}, revision 1, hides it from 2027-06-{day.zero_pad(2)}: Work")
    expect text.contains("{lines.join("\n")}\n  View from Square")
  }
}

test "with no threats there's just the count" {
  expect report([]) == "Murals threatened: 0 of 0.\n"
  expect report([hidden_on("safe", [])]) == "Murals threatened: 0 of 1.\n"
}

test "a name can't add a line or steer the terminal" {
  text = report([hidden_on("a\nb\u{1b}[2J", [1])])
  expect text.starts_with("2027-06-01  Heron (a\u{fffd}b\u{fffd}[2J)\n")
}

// ## Warnings

// Two distances out from the paint, in millimeters.
data Depths { back: Near, front: Near } where back < front
type Near = Int where -1_200 <= it <= 1_200

test "whatever stands there, a demolition within half a meter is named or warned of, just once" (
  standing: List<Depths>,
  plans: List<List<Depths>>,
  also_builds: Bool,
) {
  other_work = if also_builds { [Work.build(box((0, 10), (5, 9), 9))][..] } else { [] }

  // The permits' numbers run backward, so that they aren't in the applications' order.
  projects = List.filled_by(plans.size, at => {
    project(
      "P{plans.size - at}",
      other_work + plans[at].map(lot => :demolish(slab(lot.back, lot.front, 0).outline)),
    )
  })

  assessments =
    survey([heron()], standing.map(wall => slab(wall.back, wall.front, 5_000)), projects)
  text = report(assessments)
  var doubts = List<Text>()
  for at, plan in plans {
    permit = projects[at].revision.permit
    is_close = plan.any(lot => lot.back <= 500 and lot.front >= -500)
    if text.contains("Permit {permit}, revision 1, demolishes it") {
      expect is_close
    } else if is_close {
      doubts.push("permit {permit} has a demolition within half a meter of mural M1")
    }
  }

  expect warnings(assessments).filter(warning => warning.starts_with("permit")) == doubts
}

test "half a meter from a point is close, and any further isn't" {
  (along, out, count) = each(
    ((0.0, 10.0), (0.5, 9.0), 1),
    ((0.0, 10.0), (0.501, 9.0), 0),
    ((0.0, 10.0), (-9.0, -0.5), 1),
    ((0.0, 10.0), (-9.0, -0.501), 0),
    ((9.8, 20.0), (0.1, 9.0), 1),
    ((10.0, 20.0), (-9.0, 9.0), 1),
    ((10.375, 20.0), (-9.0, 9.0), 1),
    ((10.376, 20.0), (-9.0, 9.0), 0),
    ((-10.0, 0.125), (0.3, 5.0), 1),
  )
  demolition = project("P", [:demolish(rectangle(along, out))])
  expect warnings(survey([heron()], [host()], [demolition])).size == count
}

// A painting that's 40 cm square, and work around it. These are in millimeters.
fn mosaic() -> Mural {
  Mural {
    ..heron(),
    wall: Wall(Point { x: 0, y: 0 }, Point { x: 400, y: 0 }, 1_000, 1_400),
    spots: [],
  }
}

type Around = Int where -1_500 <= it <= 1_900
data Corner { x: Around, y: Around }

data Heights { bottom: Int where 0 <= it <= 2_400, top: Int where 0 <= it <= 2_400 }
  where bottom < top

fn Corner.point(self) -> Point { Point { x: @x, y: @y } }

// How far it is on the ground from the wall's point x to the nearest part of a side.
fn distance(x: Int, a: Corner, b: Corner) -> F64 {
  (east, north) = (F64(b.x - a.x), F64(b.y - a.y))
  share = if a == b {
    0.0
  } else {
    ((F64(x - a.x) * east - F64(a.y) * north) / (east * east + north * north)).clamp(0, 1)
  }

  (F64(a.x - x) + share * east).hypot(F64(a.y) + share * north)
}

// Half a meter, with room for the floats' own rounding.
const reach = 500.000_000_1

test "a demolition within half a meter of a point, in any direction, is named or warned of" (
  corners: [Corner; 3],
  standing: List<Depths>,
) {
  gap = mosaic().wall
      .alongs()
      .map(along => {
        sides = List.filled_by(3, n => (corners[n], corners[(n + 1) % 3]))
        turns = sides.map(((a, b)) => ((a.x - along) * b.y - (b.x - along) * a.y).sign())
        if turns.sum().abs() == 3 { return 0.0 }
        sides.map(((a, b)) => distance(along, a, b)).min() else panic("there are three sides")
      })
      .min()
    else panic("there are samples")

  demolition = project("P", [:demolish(corners.map(corner => corner.point()))])
  assessments =
    survey([mosaic()], standing.map(wall => slab(wall.back, wall.front, 5_000)), [demolition])
  mentions = Int(report(assessments).contains("demolishes it")) + warnings(assessments)
    .count(line => line == "permit P has a demolition within half a meter of mural M1")

  // A side that's straight behind a point is measured to the millimeter.
  if gap <= reach { expect mentions == 1 }
  if gap >= 501.0 { expect mentions == 0 }
}

test "a resurfacing within half a meter of a point, heights included, is named or warned of" (
  faces: List<(Corner, Corner, Heights)>,
  also_builds: Bool,
) {
  var works = List<Work>(), is_close = false
  for (start, end, heights) in faces.first_items(3) {
    works.push(:resurface(Face {
      start: start.point(),
      end: end.point(),
      bottom: heights.bottom,
      top: heights.top,
    }))

    for along in mosaic().wall.alongs() {
      for height in mosaic().wall.heights() {
        rise = height.clamp(heights.bottom, heights.top) - height
        if distance(along, start, end).hypot(F64(rise)) <= reach { is_close = true }
      }
    }
  }

  // A permit that's named for its other work needs no warning.
  if also_builds { works.push(:build(box((0, 10), (0.9, 9), 9))) }
  assessments = survey([mosaic()], [], [project("P", works)])
  var expected = List<Text>()
  if is_close and not report(assessments).contains("Permit P") {
    expected.push("permit P has a resurfacing within half a meter of mural M1")
  }

  expect warnings(assessments).filter(line => line.starts_with("permit")) == expected
}

test "half a meter is measured straight to the work, and not one axis at a time" {
  // The last point is 9.875 m along and 4.875 m up.
  (nudge, count) = each((0.0, 1), (0.001, 0))
  face = Face {
    start: fixtures.at(10.175, 0),
    end: fixtures.at(20, 0),
    bottom: fixtures.mm(5.275 + nudge),
    top: 8_000,
  }

  work = each(Work.resurface(face), Work.demolish(rectangle((10.175, 20), (0.4 + nudge, 9))))
  expect warnings(survey([heron()], [host()], [project("P", [work])])).size == count
}

type Columns = Int where 0 <= it <= 40

test "a mural only goes without a warning if it has a spot, and a wall under all but its ends" (
  wall: Depths,
  gap_start: Columns,
  gap_size: Columns,
  has_spot: Bool,
  is_listed: Bool,
) {
  // The wall is too low to hide the painting, and has a gap at some of its 40 columns.
  gap_end = min(gap_start + gap_size, 40)
  depths = (meters(wall.back), meters(wall.front))
  standing =
    [(-1.0, 0.25 * F64(gap_start)), (0.25 * F64(gap_end), 11.0)].map(along => box(along, depths, 1))
  mural = if has_spot { heron() } else { Mural { ..heron(), spots: [] } }
  extension = project("P", if is_listed { [:build(box((0, 10), (0.9, 9), 9))] } else { [] })

  var expected = List<Text>()
  if not has_spot { expected.push("mural M1 has no viewing spots") }
  if gap_end - gap_start == 40 or not -500 < wall.front <= 500 {
    expected.push("mural M1 is on no standing wall")
  } else if max(gap_start, 2) < min(gap_end, 38) {
    expected.push("mural M1 is only partly on a standing wall")
  }

  expect warnings(survey([mural], standing, [extension])) == expected
}

test "a point that's just half a meter from the painting's end needs no wall" {
  // The third column from each end is 500 mm from it on the first, and just over on the second.
  (length, count) = each((4.0, 0), (4.012, 1))
  mural = Mural { ..heron(), wall: Wall(fixtures.at(0, 0), fixtures.at(length, 0), 0, 5_000) }
  along = each((0.6, 9.0), (-9.0, length - 0.6))
  expect warnings(survey([mural], [box(along, (-12, 0), 8)], [])).size == count
}

test "warnings come a mural at a time, in the register's order" {
  murals = [Mural { ..heron(), id: "Z", spots: [] }, Mural { ..heron(), id: "A" }]
  works = [cladding(10, 20), Work.demolish(rectangle((0, 10), (0.2, 30)))]
  projects = [project("P2", works, day: 9), project("P1", works, day: 1)]
  expect warnings(survey(murals, [box((-9, 19), (8, 12), 9)], projects)) == [
    "mural Z has no viewing spots",
    "mural Z is on no standing wall",
    "permit P2 has a demolition within half a meter of mural Z",
    "permit P1 has a demolition within half a meter of mural Z",
    "permit P2 has a resurfacing within half a meter of mural Z",
    "permit P1 has a resurfacing within half a meter of mural Z",
    "mural A can't be seen from Square today",
    "mural A is on no standing wall",
    "permit P2 has a demolition within half a meter of mural A",
    "permit P1 has a demolition within half a meter of mural A",
    "permit P2 has a resurfacing within half a meter of mural A",
    "permit P1 has a resurfacing within half a meter of mural A",
  ]
}

// ## The breakdown

test "a permit's id can't add a line to the breakdown" {
  assessment = assess(heron(), [], [project("P\n", [cladding(0, 5)])], with_breakdown: true)
  expect report([assessment]).contains("\n    Permit P\u{fffd} (approved) takes 50% (400 of 800)")
}

// ## The permits to object to

// Each mural is 10 m long, and the next starts 10 m after it. None has a spot.
fn along_the_street(count: Size) -> List<Mural> {
  List.filled_by(count, n => {
    start = 20.0 * F64(n)
    wall = Wall(fixtures.at(start, 0), fixtures.at(start + 10.0, 0), 0, 1_000)
    Mural { id: "M{n}", title: "Heron", wall, spots: [] }
  })
}

type Site = Int where 0 <= it <= 2
data Plan { day: Int where 1 <= it <= 3, is_pending: Bool, clads: List<Site> }

test "each pending permit that's named is listed once, with its murals and their other threats" (
  plans: List<Plan>,
) {
  // The permits' numbers run backward, so that they aren't in the applications' order.
  projects = List.filled_by(plans.size, n => {
    works = plans[n].clads.map(site => cladding(20.0 * F64(site), 20.0 * F64(site) + 5.0))
    approved = project("P{plans.size - n}", works, plans[n].day)
    if plans[n].is_pending { pending(approved) } else { approved }
  })

  assessments = survey(along_the_street(3), [], projects)
  headings = report(assessments).lines().filter(line => line.starts_with("2027"))
  sites = headings.map(line => Site(line[line.size - 2] - '0'))
  var count = 0, expected = ""
  for day in 1..=3 {
    for n, plan in plans {
      if plan.day != day or not plan.is_pending or plan.clads.is_empty() { continue }
      count += 1
      expected.add("2027-06-0{day}  Permit P{plans.size - n}, revision 1: Work\n")
      for site in sites.filter(site => plan.clads.has(site)) {
        others = (plans[..n] + plans[n + 1..]).filter(other => other.clads.has(site))
        approved = others.count(other => not other.is_pending)
        counts = "other threats: {approved} approved, {others.size - approved} pending"
        ending = if others.is_empty() { "no other threat" } else { counts }
        expected.add("  covers Heron (M{site}); {ending}\n")
      }
    }
  }

  expect objections(assessments, projects) == "\nPending permits to object to: {count}.\n{expected}"
}

test "a pending permit that's only warned of isn't one to object to" {
  projects = [pending(project("P", [:demolish(rectangle((0, 10), (0.2, 9)))]))]
  assessments = survey([heron()], [host()], projects)
  expect warnings(assessments).size == 1
  expect objections(assessments, projects) == "\nPending permits to object to: 0.\n"
}

test "a name in an objection can't add a line or steer the terminal" {
  projects = [Project { ..pending(project("P\n", [cladding(0, 5)])), title: "a\u{1b}[2J" }]
  assessments = survey([Mural { ..heron(), id: "M\r", title: "b\nc" }], [], projects)
  expect objections(assessments, projects) == """

    Pending permits to object to: 1.
    2027-06-01  Permit P\u{fffd}, revision 1: a\u{fffd}[2J
      covers b\u{fffd}c (M\u{fffd}); no other threat

    """
}
