import ./fixtures {
  at, box, heron, high_up, host, meters, mm, project, rectangle, slab, spot, spot_at,
}
import ./map { Outline, Point }
import ./permits { Face, Work }

// Sums up an assessment, as in "a hidden; 400 of 800".
fn outcome(standing: [Building], projects: [Project], mural: Mural = heron()) -> Text {
  found = assess(mural, standing, projects)
  blamed = found.threats.map(threat => "{threat.project.revision.permit} {threat.harm.name}")
  losses = found.views.map(seen => "{seen.view.lost} of {seen.view.in_sight}")
  (blamed + losses).join("; ")
}

fn left_half() -> Building { box((-9, 5), (8, 12), 9) }

test "two projects that block the same points are both named, and the points count once" {
  projects = [project("a", [:build(left_half())]), project("b", [:build(left_half())])]
  expect outcome([host()], projects) == "a hidden; b hidden; 400 of 800"
}

test "a project that only blocks hidden points isn't blamed" {
  behind_the_old_one = project("a", [:build(box((-9, 5), (3, 6), 30))])
  expect outcome([host(), left_half()], [behind_the_old_one]) == "0 of 400"
}

test "a tower behind the wall isn't blamed, even if it's built up to the wall" {
  tower = project("a", [:build(box((-40, 40), (-30, each(-5.0, 0.0, 0.3)), 200))])
  expect outcome([], [tower]) == "0 of 800"
}

type Corner = Int where 45 <= it <= 135   // In degrees.
type Along = Int where 0 <= it <= 10_000  // In millimeters.

test "a building behind the wall isn't blamed for a corner that the surveys put in front" (
  angle: Corner,
  tip: Along,
  error: SurveyError,
) {
  (along, out, turn) = (meters(tip), meters(error), F64(angle).to_radians())
  rear = at(along + 20.0 * turn.cos(), out - 20.0 * turn.sin())
  tower = Building { outline: [at(along, out), at(along + 40.0, out), rear], height: 90_000 }
  mural = Mural { ..heron(), spots: [spot("Pavement", each(-30.0, 5.0, 40.0), 2)] }
  expect outcome([], [project("a", [:build(tower)])], mural) == "0 of 800"
}

test "each spot has its own loss" {
  mural = Mural { ..heron(), spots: [spot("Square", 5, 20), spot("Bus stop", 30, 6)] }
  expect outcome([host()], [project("a", [:build(left_half())])], mural)
    == "a hidden; 400 of 800; 0 of 800"
}

test "a project is named once, for its worst harm" {
  expect outcome([], [project("a", [:build(left_half()), :demolish(host().outline)])])
    == "a demolished; 800 of 800"
}

// ## Work on the wall itself

fn alone(work: Work, standing: [Building] = []) -> Text {
  outcome(standing, [project("a", [work])])
}

fn resurface(start: Point, end: Point, top: F64 = 8.0) -> Work {
  :resurface(Face { start, end, bottom: 0, top: mm(top) })
}

test "demolishing the painted building takes the painting, though the surveys differ" {
  expect alone(:demolish(rectangle((0, 10), (-12, each(-0.45, 0.0, 0.45)))))
    == "a demolished; 800 of 800"
}

test "a demolition may take a thin wall, a whole lot or one wing" {
  expect alone(:demolish(rectangle((0, 10), (-0.2, 0)))) == "a demolished; 800 of 800"
  expect alone(:demolish(rectangle((-50, 50), (-50, 50)))) == "a demolished; 800 of 800"
  expect alone(:demolish(rectangle((0, 2.5), (-12, 0)))) == "a demolished; 200 of 800"
}

test "clearing a lot takes a painting on its boundary wall" {
  boundary_wall = box((0, 10), (-0.3, 0), 5)
  expect alone(:demolish(rectangle((-5, 15), (-0.3, 30))), [boundary_wall])
    == "a demolished; 800 of 800"
}

test "a thin wall that the surveys put in front of its painting still carries it" {
  garden_wall = box((0, 10), (-0.1, 0.2), 5)
  expect alone(:demolish(garden_wall.outline), [garden_wall]) == "a demolished; 800 of 800"
  expect alone(:build(left_half()), [garden_wall]) == "a hidden; 400 of 800"
}

// In millimeters.
type Thickness = Int where 1 <= it <= 1_500
type SurveyError = Int where -500 < it <= 500

test "a painting stands and falls with its wall, however thick it is and however it's surveyed" (
  thickness: Thickness,
  error: SurveyError,
) {
  (back, face) = (meters(error - thickness), meters(error))
  wall = box((-1, 11), (back, face), 5)
  expect alone(:build(left_half()), [wall]) == "a hidden; 400 of 800"

  for depths in [(back, face), (back, 30.0), (-30.0, face), (-30.0, 30.0)] {
    expect alone(:demolish(rectangle((-1, 11), depths)), [wall]) == "a demolished; 800 of 800"
  }

  // Clearing the yard, or taking down what leans on the wall, leaves the painting.
  for depths in [(face, 30.0), (face.abs(), face.abs() + 0.1)] {
    cleared = box((-1, 11), depths, 0)
    expect alone(:demolish(cleared.outline), [cleared, wall]) == "0 of 800"
  }
}

type Low = Int where 0 <= it < 5_500
type Tall = Int where 5_500 <= it <= 12_000

test "a high painting falls with its own wall, and not with the low ones on either side" (
  thickness: Thickness,
  error: SurveyError,
  height: Tall,
  behind: List<(Thickness, Low)>,
  in_front: List<(Thickness, Low)>,
) {
  var back = error - thickness, front = Int(error), lows = List<Building>()
  wall = slab(back, front, height)
  for (depth, roof) in behind.first_items(3) {
    lows.push(slab(back - depth, back, roof))
    back -= depth
  }

  for (depth, roof) in in_front.first_items(3) {
    lows.push(slab(front, front + depth, roof))
    front += depth
  }

  expect assess(high_up(), lows, []).support == :missing
  expect assess(high_up(), lows + [wall], []).support == :whole

  lots = [wall, slab(back, error, 0), slab(error - thickness, front, 0)][..] + lows
  projects = List.filled_by(lots.size, n => project("{n}", [:demolish(lots[n].outline)]))
  expect assess(high_up(), lows + [wall], projects).threats.map(threat => threat.project)
    == projects[..3]
}

type Close = Int where -700 <= it <= 700  // In millimeters.

test "with only low walls there, a demolition is judged as if they reached the painting" (
  walls: List<(Close, Thickness)>,
  lot: (Close, Thickness),
  roof: Low,
) {
  demolition = [project("a", [:demolish(slab(lot.0, lot.0 + lot.1, 0).outline)])]
  threats = [Int(roof), 12_000].map(height => {
    standing = walls.map(((front, thickness)) => slab(front - thickness, front, height))
    assess(high_up(), standing, demolition).threats
  })

  expect threats[0] == threats[1]
}

test "a demolition that takes the painted face along with a low wall takes the painting" {
  (building, garden_wall) = (slab(-12_000, -200, 12_000), slab(-200, 0, 1_000))
  strip = project("a", [:demolish(slab(-400, 0, 0).outline)])
  expect outcome([building, garden_wall], [strip], high_up()) == "a demolished; 800 of 800"
}

// How far the back of a lot is from the paint, in millimeters.
table Setback   | out: Int {
  well_behind   | -499
  just_behind   | -1
  on_the_line   | 0
  just_in_front | 1
}

test "with no wall listed, a cleared lot takes just the points that are inside it" (
  setbacks: [Setback; 27],
  is_reversed: Bool,
) {
  // The lot's back goes in steps of 37.5 cm, so some points are on a step's side.
  var outline: List<Point> = [at(10.125, 30), at(0, 30)]
  for step, setback in setbacks {
    outline.extend([step, step + 1].map(end => Point { x: 375 * end, y: -setback.out }))
  }

  inside = List.filled_by(40, column => 125 + 250 * column).count(along => {
    [along - 1, along + 1].all(beside => setbacks[beside / 375].out < 0)
  })

  lot = Work.demolish(if is_reversed { outline.reversed() } else { outline })
  expect alone(lot) == if inside > 0 { "a demolished; {20 * inside} of 800" } else { "0 of 800" }
  expect alone(lot, [host()]) == "0 of 800"
}

test "a lot that goes round both sides of an unlisted wall leaves it standing" {
  behind = [at(-5, -0.3), at(-5, -0.1), at(12, -0.1)]
  in_front = [at(12, 0.1), at(-5, 0.1), at(-5, 30), at(15, 30), at(15, -0.3)]
  expect alone(:demolish(behind[..] + in_front)) == "0 of 800"
}

test "demolishing a neighbor leaves the painting alone" {
  expect alone(:demolish(rectangle((0, 10), (each(0.0, 0.3), 9)))) == "0 of 800"
  expect alone(:demolish(rectangle((0, 10), (each(-0.3, 0.0, 0.3), 9))), [host()]) == "0 of 800"
  expect alone(:demolish(rectangle((10, 20), (-12, 0)))) == "0 of 800"
  expect alone(:demolish(rectangle((0, 10), (-12, -0.6)))) == "0 of 800"
}

test "a demolition is reported even if nobody can see the painting, but no view loses anything" {
  demolition = Work.demolish(host().outline)
  expect alone(demolition, [box((-9, 19), (8, 12), 9)]) == "a demolished; 0 of 0"
  expect outcome([], [project("a", [demolition])], Mural { ..heron(), spots: [] }) == "a demolished"
}

test "resurfacing covers the part of the painting that it reaches" {
  expect alone(resurface(at(-5, 0.1), at(15, -0.1))) == "a covered; 800 of 800"
  expect alone(resurface(at(5, 0), at(0, 0), top: 2.5)) == "a covered; 200 of 800"
}

test "resurfacing another wall of the building doesn't" {
  expect alone(resurface(at(0, -12), at(10, -12))) == "0 of 800"
  expect alone(resurface(at(0.125, 0), at(0.2, -12))) == "0 of 800"
  expect alone(resurface(at(10, 0), at(20, 0))) == "0 of 800"
}

test "resurfacing is reported even where a shed stands close to the wall" {
  shed = box((0, 10), (0.8, 3), 9)
  along_the_gap = Mural { ..heron(), spots: [spot("Passage", 30, 0.6)] }
  expect outcome([shed], [project("a", [resurface(at(0, 0), at(10, 0))])], along_the_gap)
    == "a covered; 800 of 800"
}

test "a building within a meter of the wall covers it, and one further off hides it" {
  expect alone(:build(box((0, 10), (each(-0.2, 0.0, 0.99), 9), 9))) == "a covered; 800 of 800"
  expect alone(:build(box((0, 10), (1.01, 9), 9))) == "a hidden; 800 of 800"
}

test "replacing a shed that stands against the wall is no new loss" {
  shed = box((0, 10), (0, 3), 2)
  expect outcome([shed], [project("a", [:demolish(shed.outline), :build(shed)])]) == "0 of 480"
}

test "a hoarding covers the painting, though it turns a corner or drifts away from the wall" {
  outline = each(
    [at(-1, 0.1), at(11.9, 0.1), at(11.9, -6), at(12, -6), at(12, 0.2), at(-1, 0.2)],
    [at(-1, 0.1), at(15, 0.1), at(15, 3), at(14.9, 3), at(14.9, 0.2), at(-1, 0.2)],
    [at(-1, 0.1), at(29, 0.35), at(59, 0.6), at(59, 0.7), at(29, 0.45), at(-1, 0.2)],
  )
  expect alone(:build(Building { outline, height: 9_000 }), [host()]) == "a covered; 800 of 800"
}

test "what an extension covers is gone from a view along the pavement too" {
  mural = Mural { ..heron(), spots: [spot("Pavement", 30, 3)] }
  extension = box((0, 5), (0, 9), 9)
  expect outcome([host()], [project("a", [:build(extension)])], mural) == "a covered; 400 of 800"

  // Once it's built, those points are no new loss.
  kiosk = project("a", [:build(box((20, 22), (1, 9), 9))])
  expect outcome([host(), extension], [kiosk], mural) == "a hidden; 400 of 400"
}

test "nobody sees along a gap that's only the surveys' disagreement" {
  face = each(0.003, 0.3)
  mural = Mural { ..heron(), spots: [spot("Pavement", 45, 1)] }
  extension = project("a", [:build(box((0, 1), (face, 1), 9))])
  expect outcome([box((0, 10), (-12, face), 9)], [extension], mural) == "a covered; 80 of 800"
}

type Gap = Int where 0 <= it <= 900    // In millimeters.
type Bend = Int where -20 <= it <= 20  // In meters.

test "a screen covers the painting, wherever its two ends go on to" (
  gap: Gap,
  thickness: Thickness,
  left: Bend,
  right: Bend,
) {
  path = [(-3.0, F64(left)), (-1.0, 0.0), (11.0, 0.0), (13.0, F64(right))]
  back = path.map(((along, out)) => at(along, out + meters(gap)))
  front = path.map(((along, out)) => at(along, out + meters(gap + thickness)))
  screen = Building { outline: back + front.reversed(), height: 9_000 }
  expect alone(:build(screen), [host()]) == "a covered; 800 of 800"
  expect alone(:build(left_half()), [host(), screen]) == "0 of 0"
}

type Reach = Int where 1 <= it <= 9  // In meters.

test "an extension takes just the points behind it, from every spot on its open side" (
  width: Reach,
  depth: Reach,
  error: SurveyError,
  beyond: Reach,
  out: Reach,
) {
  face = meters(error)
  painted = box((0, 10), (-12, face), 9)
  wing = box((0, F64(width)), (face, F64(depth)), 9)
  both = [at(0, -12), at(10, -12), at(10, face), at(F64(width), face)] + wing.outline[2..]
  extension = each(wing, Building { outline: both, height: 9_000 })

  mural = Mural { ..heron(), spots: [spot("Pavement", F64(10 + 5 * beyond), F64(out))] }
  expect outcome([painted], [project("a", [:build(extension)])], mural)
    == "a covered; {80 * width} of 800"
  expect outcome([painted, extension], [], mural) == "0 of {800 - 80 * width}"
}

// ## New buildings, against the painted face

// How the two servers see one site. The register puts the painting's ends these distances behind
// the wall's real face, in millimeters, and the whole site is turned by some degrees.
data Survey { left: EndError, right: EndError, turn: Int where 0 <= it < 360 }
type EndError = Int where -495 <= it <= 495  // Turning the site rounds every position.

// This takes a point that's measured from the real face.
fn Survey.turned(self, point: Point) -> Point {
  (angle, x, y) = (F64(@turn).to_radians(), meters(point.x), meters(point.y))
  Point { x: mm(x * angle.cos() - y * angle.sin()), y: mm(x * angle.sin() + y * angle.cos()) }
}

fn Survey.building(self, real: Building) -> Building {
  Building { ..real, outline: real.outline.map(corner => @turned(corner)) }
}

// The painting is just under 10 m long, so that no error adds a column. Each spot is an along and
// an out.
fn Survey.mural(self, spots: [(F64, F64)]) -> Mural {
  (left, right) = (Point { x: 50, y: @left }, Point { x: 9_950, y: @right })
  wall = Wall(@turned(left), @turned(right), 0, 5_000)
  Mural {
    ..heron(),
    wall,
    spots: spots.map(((along, out)) => spot_at(wall, "", @turned(at(along, out)), 2_000)),
  }
}

fn Survey.outcome(
  self,
  standing: [Building],
  new: Building,
  spots: [(F64, F64)] = [(5, 20)],
) -> Text {
  work = project("a", [:build(@building(new))])
  outcome(standing.map(building => @building(building)), [work], @mural(spots))
}

type Rows = Int where 1 <= it <= 20
type Sheet = Int where 10 <= it <= 1_500  // A thickness in millimeters, which outlasts rounding.

test "a new wall against the painted face covers just what's behind it, however it's surveyed" (
  survey: Survey,
  painted: Sheet,
  new: Sheet,
  rows: Rows,
) {
  wall = slab(-painted, 0, 5_000)
  screen = box((-3, 14), (0, meters(new)), 0.25 * F64(rows))

  // From this far off, no sight line dips below the roof on its way to a point that's above it.
  expect survey.outcome([wall], screen, [(5, 200)]) == "a covered; {40 * rows} of 800"

  // Raising the painted wall itself covers nothing.
  expect survey.outcome([wall], Building { ..wall, height: 9_000 }) == "0 of 800"
}

test "an outline that takes in the painted building keeps its allowance, wherever the face is" (
  error: SurveyError,
  front: SurveyError,
) {
  expect alone(:build(slab(-12_000, front, 20_000)), [slab(-12_000, error, 8_000)]) == "0 of 800"
  expect alone(:build(slab(-12_000, 500, 20_000)), [slab(-12_000, -499, 8_000)]) == "0 of 800"
}

type Overrun = Int where 0 <= it <= 20  // In meters.

test "nothing that's built behind the painted face is blamed, however it's surveyed" (
  survey: Survey,
  painted: Sheet,
  new: Sheet,
  gap: Gap,
  left: Overrun,
  right: Overrun,
) {
  back = -meters(painted + gap)
  fence = box((-F64(left), 10.0 + F64(right)), (back - meters(new), back), 9)
  in_line = box((11, 14), (-meters(new), 0), 9)
  spots = [(5.0, 20.0), (60.0, 8.0), (-50.0, 8.0), (15.0, 1.6)]
  wall = slab(-painted, 0, 5_000)
  today = outcome([survey.building(wall)], [], survey.mural(spots))
  for building in [fence, in_line] { expect survey.outcome([wall], building, spots) == today }
}

test "a tower takes the points on a chamfered corner too, though it's behind that corner's own line" {
  outline = [at(0, -12), at(0, 0), at(9.6, 0), at(10, -0.4), at(10, -12)]
  mural = Mural { ..heron(), spots: [spot("Pavement", -40, 10)] }
  tower = project("a", [:build(box((-30, -20), (1, 12), 20))])
  expect outcome([Building { outline, height: 8_000 }], [tower], mural) == "a hidden; 800 of 800"
}

test "where nothing carries the painting, behind the wall goes by the register's line" {
  expect alone(:build(box((0, 10), (0, 0.1), 6))) == "a covered; 800 of 800"
  expect alone(:build(box((0, 10), (-0.4, -0.2), 6))) == "0 of 800"
}

test "a low wall in front of the face doesn't excuse a new one that reaches the painting" {
  (building, garden_wall) = (slab(-12_000, -100, 15_000), slab(-100, 100, 1_000))
  raised = project("a", [:build(Building { ..garden_wall, height: 12_000 })])
  expect outcome([building, garden_wall], [raised], high_up()) == "a covered; 800 of 800"
}

test "a new wall beside the painting gets no allowance if it's all in front of the face" {
  mural = Mural { ..heron(), spots: [spot("Pavement", 60, 2)] }
  kiosk = project("a", [:build(box((11, 14), (-0.4, 0.4), 9))])
  expect outcome([box((0, 20), (-12, -0.4), 9)], [kiosk], mural) == "a hidden; 800 of 800"
}

// ## Wings

// In millimeters.
type Span = Int where 1 <= it <= 9_000
type Lean = Int where -2_000 <= it <= 2_000

// A wing that's beside the painting, in the three ways that it could be filed: alone, in the
// painted building's outline, and in a neighbor's. The facade is `face` out from the painting.
fn filings(wing: [Point], face: F64, height: F64) -> List<Building> {
  outlines: [Outline] = [
    copy wing,
    [at(0, -12), at(0, face)] + wing + [at(40, face), at(40, -12)],
    [at(10, -12), at(10, face)] + wing + [at(40, face), at(40, -12)],
  ]
  outlines.map(outline => Building { outline, height: mm(height) })
}

// Swaps the painting's left and right.
fn mirrored(building: Building) -> Building {
  outline = building.outline.map(corner => Point { ..corner, x: 10_000 - corner.x })
  Building { ..building, outline }
}

test "a tall wing hides the painting from beyond it, and not from its open side, however it's filed" (
  gap: Span,
  width: Span,
  depth: Span,
  lean: Lean,
  error: SurveyError,
  far: Reach,
) {
  (foot, face) = (12.0 + meters(gap), meters(error))
  (tip, across, out) = (foot + meters(lean), meters(width), 0.501 + meters(depth))
  wing = [at(foot, face), at(tip, out), at(tip + across, out), at(foot + across, face)]

  // Both spots are closer to the wall's line than the wing's tip is.
  aside = 30.0 * F64(far)
  mural = Mural {
    ..heron(),
    spots: [5.0 + aside, 5.0 - aside].map(along => spot("", along, 0.501)),
  }

  painted = box((0, 10), (-12, face), 9)
  for filed in filings(wing, face, height: 9) {
    expect outcome([painted], [project("a", [:build(filed)])], mural)
      == "a hidden; 800 of 800; 0 of 800"
    expect outcome([painted, mirrored(filed)], [], mural) == "0 of 800; 0 of 0"
  }
}

test "a wing of any height takes as much of a view, however it's filed" (
  gap: Span,
  width: Span,
  depth: Span,
  height: Span,
  error: SurveyError,
  far: Reach,
  out: Reach,
) {
  (foot, face) = (10.0 + meters(gap), meters(error))
  wing = rectangle((foot, foot + meters(width)), (face, 0.5 + meters(depth)))
  mural = Mural { ..heron(), spots: [spot("Pavement", F64(30 * far), F64(out))] }
  outcomes = filings([wing[0], wing[3], wing[2], wing[1]], face, meters(height)).map(filed => {
    outcome([box((0, 10), (-12, face), 9)], [project("a", [:build(filed)])], mural)
  })

  expect outcomes[1] == outcomes[0] and outcomes[2] == outcomes[0]
}
