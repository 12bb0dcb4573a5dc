// A plain model of the survey, which shares no code with it. It clips each sight line against boxes
// in three dimensions, in floating point, and looks at the whole town for every point.
//
// The program rounds to millimeters, so each answer takes a `slack`, in meters. A positive one errs
// toward harm and toward being in sight, and a negative one errs the other way.
import ./threats { Harm }

pub data Vector { x: F64, y: F64, z: F64 = 0.0 }

// A pair of axes, which have been moved to `origin` and turned by `angle`.
pub data Frame { origin: Vector, angle: F64 }

fn Vector.turned(self, angle: F64) -> Vector {
  (cos, sin) = (angle.cos(), angle.sin())
  Vector { x: @x * cos - @y * sin, y: @x * sin + @y * cos, z: @z }
}

pub fn Frame.to_town(self, local: Vector) -> Vector {
  offset = local.turned(@angle)
  Vector { x: @origin.x + offset.x, y: @origin.y + offset.y, z: local.z }
}

fn Frame.from_town(self, point: Vector) -> Vector {
  Vector { x: point.x - @origin.x, y: point.y - @origin.y, z: point.z }.turned(-@angle)
}

// Wings of one width stand side by side along the frame's x axis, and each has its own depth. So
// one makes a box, two make an L, and three can make a U.
pub data Solid { frame: Frame, wing_width: F64, depths: List<F64>, height: F64 }

pub fn Solid.corners(self) -> List<Vector> {
  var corners: List<Vector> = [Vector { x: 0, y: 0 }]
  for wing, depth in @depths {
    corners.push(Vector { x: F64(wing) * @wing_width, y: depth })
    corners.push(Vector { x: F64(wing + 1) * @wing_width, y: depth })
  }

  corners.push(Vector { x: F64(@depths.size) * @wing_width, y: 0 })
  corners.map(corner => @frame.to_town(corner))
}

// Where a line is first and last inside something, as shares of its length.
data Span { enters: F64, leaves: F64 }

fn Span.clipped(self, start: F64, end: F64, low: F64, high: F64) -> Span {
  (a, b) = ((low - start) / (end - start), (high - start) / (end - start))
  Span { enters: max(@enters, min(a, b)), leaves: min(@leaves, max(a, b)) }
}

// The solid is made `slack` larger on every side.
fn Solid.span(self, from: Vector, to: Vector, slack: F64) -> Span? {
  (a, b) = (@frame.from_town(from), @frame.from_town(to))
  below_roof = Span { enters: 0, leaves: 1 }.clipped(a.z, b.z, -1_000, @height + slack)
  var whole = Span { enters: 1, leaves: 0 }
  for wing, depth in @depths {
    part = below_roof
      .clipped(a.x, b.x, F64(wing) * @wing_width - slack, F64(wing + 1) * @wing_width + slack)
      .clipped(a.y, b.y, -slack, depth + slack)
    if part.enters <= part.leaves {
      whole = Span {
        enters: min(whole.enters, part.enters),
        leaves: max(whole.leaves, part.leaves),
      }
    }
  }

  if whole.enters <= whole.leaves { whole } else { none }
}

// A face runs from one lower corner to the opposite upper one.
pub type Job = demolish(Solid) | resurface(low: Vector, high: Vector) | build(Solid)

// A painting that's 5 m square. It runs along its frame's x axis, and faces toward y > 0. Its eyes
// and its points are measured in that frame.
pub data Painting { frame: Frame, bottom: F64, eyes: List<Vector> }

fn Painting.points(self) -> List<Vector> {
  List.filled_by(400, at => Vector {
    x: 0.125 + 0.25 * F64(at / 20),
    y: 0,
    z: @bottom + 0.125 + 0.25 * F64(at % 20),
  })
}

// The last half meter of a sight line doesn't count, unless what's there is a thin screen.
fn Painting.is_blocked(self, solid: Solid, eye: Vector, point: Vector, slack: F64) -> Bool {
  if solid.span(@frame.to_town(eye), @frame.to_town(point), slack) is not some(span) {
    return false
  }

  eye.y * (1.0 - span.enters) > 0.5 - slack or @is_screen(solid, slack)
}

fn Painting.is_screen(self, solid: Solid, slack: F64) -> Bool {
  outs = solid.corners().map(corner => @frame.from_town(corner).y).sorted()
  (back, front) = (outs[0], outs[outs.size - 1])
  front < 0.5 + slack and front + back > -2.0 * slack
}

fn Painting.is_walled_in(self, solid: Solid, point: Vector, slack: F64) -> Bool {
  @is_blocked(solid, Vector { ..point, y: 1 }, point, slack)
}

// The outline comes within half a meter, and the part that's so close isn't mostly in front.
fn Painting.is_demolished(self, lot: Solid, point: Vector, slack: F64) -> Bool {
  front = @frame.to_town(Vector { x: point.x, y: 0.5 })
  back = @frame.to_town(Vector { x: point.x, y: -0.5 })
  span = lot.span(front, back, slack) else return false
  enters = lot.span(front, back, -slack)?.enters else span.leaves
  enters + span.leaves >= 1.0
}

// The face is within half a meter, and runs more along the wall than away from it.
fn Painting.is_resurfaced(self, low: Vector, high: Vector, point: Vector, slack: F64) -> Bool {
  (a, b) = (@frame.from_town(low), @frame.from_town(high))
  (b.y - a.y).abs() < (b.x - a.x).abs() + 2.0 * slack
    and min(a.x, b.x) - slack <= point.x <= max(a.x, b.x) + slack
    and (a.y + (b.y - a.y) * (point.x - a.x) / (b.x - a.x)).abs() <= 0.5 + 2.0 * slack
    and a.z - slack <= point.z <= b.z + slack
}

fn Painting.is_taken(self, job: Job, eye: Vector, point: Vector, slack: F64) -> Bool {
  match job {
    :demolish(lot) => @is_demolished(lot, point, slack)
    :resurface(low, high) => @is_resurfaced(low, high, point, slack)
    :build(solid) => @is_blocked(solid, eye, point, slack)
  }
}

pub fn Painting.in_sight(self, eye: Vector, standing: [Solid], slack: F64) -> List<Vector> {
  @points().filter(point => not standing.any(solid => @is_blocked(solid, eye, point, -slack)))
}

pub fn Painting.lost(self, eye: Vector, in_sight: [Vector], jobs: [Job], slack: F64) -> Int {
  in_sight.count(point => jobs.any(job => @is_taken(job, eye, point, slack)))
}

// `sights` has the points that each eye can see today.
pub fn Painting.harm(
  self,
  jobs: [Job],
  standing: [Solid],
  sights: [List<Vector>],
  slack: F64,
) -> Harm? {
  var harms = List<Harm>()
  for point in @points() {
    for job in jobs {
      match job {
        :demolish(lot) => if @is_demolished(lot, point, slack) { return :demolished }
        :resurface(low, high) => if @is_resurfaced(low, high, point, slack) { harms.push(:covered) }
        :build(solid) => if @is_walled_in(solid, point, slack)
            and not standing.any(other => @is_walled_in(other, point, -slack)) {
          harms.push(:covered)
        }
      }
    }
  }

  for at, eye in @eyes {
    if @lost(eye, sights[at], jobs, slack) > 0 { harms.push(:hidden) }
  }

  harms.first()
}
