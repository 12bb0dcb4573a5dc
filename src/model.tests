// A plain model of the survey, which shares no code with it. It clips each sight line against boxes
// in three dimensions, in floating point, and looks at the whole town for every point.
//
// The program rounds to millimeters, so each answer takes a `slack`, in meters. A positive one errs
// toward harm and toward being in sight, and a negative one errs the other way.
import ./threats { Harm }

pub data Vector { x: F64, y: F64, z: F64 = 0.0 }

// A pair of axes, which have been moved to `origin` and turned by `angle`.
pub data Frame { origin: Vector, angle: F64 }

fn Vector.turned(self, angle: F64) -> Vector {
  (cos, sin) = (angle.cos(), angle.sin())
  Vector { x: @x * cos - @y * sin, y: @x * sin + @y * cos, z: @z }
}

pub fn Frame.to_town(self, local: Vector) -> Vector {
  offset = local.turned(@angle)
  Vector { x: @origin.x + offset.x, y: @origin.y + offset.y, z: local.z }
}

fn Frame.from_town(self, point: Vector) -> Vector {
  Vector { x: point.x - @origin.x, y: point.y - @origin.y, z: point.z }.turned(-@angle)
}

// Wings of one width stand side by side along the frame's x axis, and each has its own depth. So
// one makes a box, two make an L, and three can make a U.
pub data Solid { frame: Frame, wing_width: F64, depths: List<F64>, height: F64 }

pub fn Solid.corners(self) -> List<Vector> {
  var corners: List<Vector> = [Vector { x: 0, y: 0 }]
  for wing, depth in @depths {
    corners.push(Vector { x: F64(wing) * @wing_width, y: depth })
    corners.push(Vector { x: F64(wing + 1) * @wing_width, y: depth })
  }

  corners.push(Vector { x: F64(@depths.size) * @wing_width, y: 0 })
  corners.map(corner => @frame.to_town(corner))
}

// Where a line is first and last inside something, as shares of its length.
data Span { enters: F64, leaves: F64 }

fn Span.clipped(self, start: F64, end: F64, low: F64, high: F64) -> Span {
  (a, b) = ((low - start) / (end - start), (high - start) / (end - start))
  Span { enters: max(@enters, min(a, b)), leaves: min(@leaves, max(a, b)) }
}

// The solid is made `slack` larger on every side.
fn Solid.span(self, from: Vector, to: Vector, slack: F64) -> Span? {
  (a, b) = (@frame.from_town(from), @frame.from_town(to))
  below_roof = Span { enters: 0, leaves: 1 }.clipped(a.z, b.z, -1_000, @height + slack)
  var whole = Span { enters: 1, leaves: 0 }
  for wing, depth in @depths {
    part = below_roof
      .clipped(a.x, b.x, F64(wing) * @wing_width - slack, F64(wing + 1) * @wing_width + slack)
      .clipped(a.y, b.y, -slack, depth + slack)
    if part.enters <= part.leaves {
      whole = Span {
        enters: min(whole.enters, part.enters),
        leaves: max(whole.leaves, part.leaves),
      }
    }
  }

  if whole.enters <= whole.leaves { whole } else { none }
}

// A face runs from one lower corner to the opposite upper one.
pub type Job = demolish(Solid) | resurface(low: Vector, high: Vector) | build(Solid)

// A painting that's 5 m square. It runs along its frame's x axis, and faces toward y > 0. Its eyes
// and its points are measured in that frame.
pub data Painting { frame: Frame, bottom: F64, eyes: List<Vector> }

// A range of distances out from the paint.
data Depths { back: F64, front: F64 }

// A point of the painting. The middle of the wall that carries it is somewhere in `wall_middle`.
// `any_middle` is the same with the low walls counted too.
pub data Dot {
  at: Vector,
  wall_middle: Depths,
  any_middle: Depths,
  carriers: List<Ending>,
  tall_walls: List<Ending>,
  low_walls: List<Ending>,
}

// A solid that may end within half a meter of a point, with where its middle and its face may be.
data Ending { is_sure: Bool, middle: Depths, face: Depths, corners: List<Vector> }

fn Painting.dots(self, standing: [Solid], slack: F64) -> List<Dot> {
  var dots = List<Dot>()
  for column in 0..20 {
    x = 0.125 + 0.25 * F64(column)

    // Heights are rounded to millimeters, so this needs no slack.
    (tall, low) = (
      standing.filter(solid => (1000.0 * (@bottom - solid.height)).round() <= 500.0),
      standing.filter(solid => (1000.0 * (@bottom - solid.height)).round() > 500.0),
    )
    tall_walls = tall.filter_map(solid => @ending(solid, x, slack.abs()))
    low_walls = low.filter_map(solid => @ending(solid, x, slack.abs()))
    (wall_middle, any_middle) =
      (rearmost_middle(tall_walls), rearmost_middle(tall_walls + low_walls))
    carriers = tall_walls.filter(ending => ending.middle.back <= wall_middle.front)
    for row in 0..20 {
      at = Vector { x, y: 0, z: @bottom + 0.125 + 0.25 * F64(row) }
      dots.push(Dot { at, wall_middle, any_middle, carriers, tall_walls, low_walls })
    }
  }

  dots
}

// The part of a solid that's straight in front of `x` or behind it, up to `reach` each way.
fn Painting.section(self, solid: Solid, x: F64, reach: F64, slack: F64) -> Depths? {
  (front, back) = (Vector { x, y: reach }, Vector { x, y: -reach })
  span = try solid.span(@frame.to_town(front), @frame.to_town(back), slack)
  Depths { back: reach * (1.0 - 2.0 * span.leaves), front: reach * (1.0 - 2.0 * span.enters) }
}

// Whether the solid is there half a meter in front of `x`.
fn Painting.goes_past(self, solid: Solid, x: F64, slack: F64) -> Bool {
  solid.span(@frame.to_town(Vector { x, y: 0.501 }), @frame.to_town(Vector { x, y: 0.5 }), slack)
    is not none
}

fn Painting.ending(self, solid: Solid, x: F64, slack: F64) -> Ending? {
  most = try @section(solid, x, 0.5 + slack, slack)
  least = @section(solid, x, 0.5 - slack, -slack)
  if @goes_past(solid, x, -slack) { return none }

  face = Depths { back: least?.front else most.back, front: most.front }
  middle = Depths {
    back: if most.back <= -0.5 { -0.5 } else { (most.back + face.back) / 2.0 },
    front: ((least?.back else most.front) + most.front) / 2.0,
  }

  corners = solid.corners().map(corner => @frame.from_town(corner))
  Ending { is_sure: least is not none and most.front < 0.5, middle, face, corners }
}

// The painted wall is the rearmost solid that ends within half a meter of the paint.
fn rearmost_middle(endings: [Ending]) -> Depths {
  Depths {
    back: endings.map(ending => ending.middle.back).min() else F64.infinity(),
    front: endings.filter(ending => ending.is_sure).map(ending => ending.middle.front).min()
      else F64.infinity(),
  }
}

// Whether the sight line's last half meter passes where the solid reaches further out than that.
fn Painting.is_behind_wing(self, solid: Solid, eye: Vector, dot: Dot, slack: F64) -> Bool {
  share = 0.5 / eye.y
  x = dot.at.x + (eye.x - dot.at.x) * share
  z = dot.at.z + (eye.z - dot.at.z) * share
  (from, to) = (Vector { x, y: 0.501, z }, Vector { ..dot.at, y: 0.5 })
  solid.span(@frame.to_town(from), @frame.to_town(to), slack) is not none
}

// Within half a meter of the wall, a solid blocks all that's straight behind it too. But apart from
// its wings, none of that half meter counts for what may be the wall, or in line with it.
fn Painting.is_blocked(self, solid: Solid, eye: Vector, dot: Dot, slack: F64) -> Bool {
  target = @frame.to_town(dot.at)
  span = solid.span(@frame.to_town(eye), target, slack)
  if span is some(inside) and eye.y * (1.0 - inside.enters) > 0.5 - slack { return true }
  if @is_behind_wing(solid, eye, dot, slack) { return true }

  close_up = @frame.to_town(Vector { ..dot.at, y: 0.5 })
  if span is none and solid.span(close_up, target, slack) is none { return false }
  if @goes_past(solid, dot.at.x, slack) { return true }

  not @has_wall(solid, dot.at.x, dot.wall_middle, -slack)
    and (@stands_in_front(solid, slack) or @is_screen(solid, dot.at.x, slack))
}

fn Painting.stands_in_front(self, solid: Solid, slack: F64) -> Bool {
  outs = solid.corners().map(corner => @frame.from_town(corner).y).sorted()
  (back, front) = (outs[0], outs[outs.size - 1])
  back > -0.5 - slack and front + back > -2.0 * slack
}

// It's mostly in front of the paint here, and also a meter to one side.
fn Painting.is_screen(self, solid: Solid, x: F64, slack: F64) -> Bool {
  @overhangs(solid, x, slack) and [x - 1.0, x + 1.0].any(beside => @overhangs(solid, beside, slack))
}

fn Painting.overhangs(self, solid: Solid, x: F64, slack: F64) -> Bool {
  part = @section(solid, x, 0.5, slack) else return false
  back = @section(solid, x, 0.5, -slack)?.back else part.front
  back + part.front > 0.0
}

fn Painting.is_walled_in(self, solid: Solid, dot: Dot, slack: F64) -> Bool {
  @is_blocked(solid, Vector { ..dot.at, y: 1 }, dot, slack)
}

fn Painting.would_be_blocked(self, solid: Solid, eye: Vector, dot: Dot, slack: F64) -> Bool {
  @would_be_in_the_way(solid, eye, dot, slack) and not @is_behind_face(solid, dot, -slack)
}

// A new solid that's in front of every wall at the point gets no allowance.
fn Painting.would_be_in_the_way(self, solid: Solid, eye: Vector, dot: Dot, slack: F64) -> Bool {
  if @is_blocked(solid, eye, dot, slack) { return true }

  var is_in_front =
    solid.corners().all(corner => dot.is_behind(@frame.from_town(corner).y + slack, slack))
  if @section(solid, dot.at.x, 0.505, slack) is some(part) {
    back = @section(solid, dot.at.x, 0.505, -slack)?.back else part.front
    is_in_front = is_in_front or dot.is_behind(back, slack)
    if is_in_front and part.back <= 0.5 + slack and dot.at.z < solid.height + slack { return true }
  }

  is_in_front and solid.span(@frame.to_town(eye), @frame.to_town(dot.at), slack) is not none
}

// A positive slack errs toward yes.
fn Painting.is_behind_face(self, solid: Solid, dot: Dot, slack: F64) -> Bool {
  corners = solid.corners().map(corner => @frame.from_town(corner))
  behind = dot.carriers.count(carrier => carrier.is_in_front_of(corners, dot.at.x, slack))
  if slack > 0.0 {
    behind > 0
  } else {
    is_found(dot.wall_middle, slack) and behind == dot.carriers.size
  }
}

// The face runs along the painting, or along its own side if that passes both of the painting's
// ends.
fn Ending.is_in_front_of(self, others: [Vector], x: F64, slack: F64) -> Bool {
  face = if slack > 0.0 { @face.front } else { @face.back }
  if others.all(other => other.y <= min(face + 0.005, 0.5) + slack) { return true }

  for at, a in @corners {
    b = @corners[(at + 1) % @corners.size]
    is_face = min(a.x, b.x) - slack <= x <= max(a.x, b.x) + slack
      and beyond(a, b, Vector { x, y: if slack > 0.0 { @face.back } else { @face.front } }, slack)
        <= 0.015
      and [0.0, 5.0].all(
        end => beyond(a, b, Vector { x: end, y: -0.505 }, slack) <= 0.0
          and beyond(a, b, Vector { x: end, y: 0.505 }, -slack) >= 0.0
      )
    if is_face and others.all(other => beyond(a, b, other, slack) <= 0.005) { return true }
  }

  false
}

// How far the point is in front of the line through a and b, less the slack. That grows with
// distance.
fn beyond(a: Vector, b: Vector, point: Vector, slack: F64) -> F64 {
  share = (point.x - a.x) / (b.x - a.x)
  point.y - (a.y + share * (b.y - a.y)) - slack * (share.abs() + (1.0 - share).abs())
}

// Whether some wall could carry the point, and none that could ends further out than `y`. The
// program lets them overlap by 5 mm.
fn Dot.is_behind(self, y: F64, slack: F64) -> Bool {
  if slack > 0.0 {
    @tall_walls.any(wall => wall.face.back <= y + 0.005)
      and @tall_walls.all(wall => not wall.is_sure or wall.face.back <= y + 0.005)
  } else {
    @tall_walls.any(wall => wall.is_sure) and @tall_walls.all(wall => wall.face.front <= y + 0.005)
  }
}

// The outline comes within half a meter, and the part that's so close isn't mostly in front.
// Or else that part has the painted wall's middle in it.
fn Painting.has_wall(self, solid: Solid, x: F64, middle: Depths, slack: F64) -> Bool {
  part = @section(solid, x, 0.5, slack) else return false
  front = @section(solid, x, 0.5, -slack)?.front else part.back
  part.back + front <= 0.0 or part.has(middle, slack)
}

// Whether this takes in a place that's somewhere in the given range.
fn Depths.has(self, place: Depths, slack: F64) -> Bool {
  if slack > 0.0 {
    @back <= place.front and place.back <= @front
  } else {
    @back <= place.back and place.front <= @front
  }
}

// A positive slack errs toward yes.
fn is_found(middle: Depths, slack: F64) -> Bool {
  (if slack > 0.0 { middle.back } else { middle.front }) < F64.infinity()
}

// Where nothing carries a point, a low wall will do. With neither, it also comes down if it's
// inside the lot.
fn Painting.is_demolished(self, lot: Solid, dot: Dot, slack: F64) -> Bool {
  x = dot.at.x
  if_carried = @has_wall(lot, x, dot.wall_middle, slack)
    and not (@has_low_wall(lot, dot, -slack) and not @has_carrier(lot, dot, slack))
  if_not = @has_wall(lot, x, dot.any_middle, slack)
    or (not is_found(dot.any_middle, -slack) and @section(lot, x, 0.0001, slack) is not none)
  if is_found(dot.wall_middle, -1) { return if_carried }
  if not is_found(dot.wall_middle, 1) { return if_not }
  if slack > 0.0 { if_carried or if_not } else { if_carried and if_not }
}

// The lot takes in a low wall's middle, or lies between two.
fn Painting.has_low_wall(self, lot: Solid, dot: Dot, slack: F64) -> Bool {
  part = @section(lot, dot.at.x, 0.5, slack) else return false
  middles = dot.low_walls.filter(low => low.is_sure or slack > 0.0).map(low => if slack > 0.0 {
    low.middle
  } else {
    Depths { back: low.middle.front, front: low.middle.back }
  })

  middles.any(middle => middle.back <= part.front)
    and middles.any(middle => part.back <= middle.front)
}

// The lot takes some of the front half of the wall that carries the point.
fn Painting.has_carrier(self, lot: Solid, dot: Dot, slack: F64) -> Bool {
  part = @section(lot, dot.at.x, 0.5, slack) else return false
  if slack > 0.0 {
    dot.carriers.any(wall => part.front >= wall.middle.back and part.back <= wall.face.front)
  } else {
    dot.carriers.all(wall => part.front > wall.middle.front and part.back < wall.face.back + slack)
  }
}

// The face is within half a meter, and runs more along the wall than away from it.
fn Painting.is_resurfaced(self, low: Vector, high: Vector, point: Vector, slack: F64) -> Bool {
  (a, b) = (@frame.from_town(low), @frame.from_town(high))
  (b.y - a.y).abs() < (b.x - a.x).abs() + 2.0 * slack
    and min(a.x, b.x) - slack <= point.x <= max(a.x, b.x) + slack
    and (a.y + (b.y - a.y) * (point.x - a.x) / (b.x - a.x)).abs() <= 0.5 + 2.0 * slack
    and a.z - slack <= point.z <= b.z + slack
}

fn Painting.is_taken(self, job: Job, eye: Vector, dot: Dot, slack: F64) -> Bool {
  match job {
    :demolish(lot) => @is_demolished(lot, dot, slack)
    :resurface(low, high) => @is_resurfaced(low, high, dot.at, slack)
    :build(solid) => @would_be_blocked(solid, eye, dot, slack)
  }
}

pub fn Painting.in_sight(self, eye: Vector, standing: [Solid], slack: F64) -> List<Dot> {
  @dots(standing, slack)
    .filter(dot => not standing.any(solid => @is_blocked(solid, eye, dot, -slack)))
}

pub fn Painting.lost(self, eye: Vector, in_sight: [Dot], jobs: [Job], slack: F64) -> Int {
  in_sight.count(dot => jobs.any(job => @is_taken(job, eye, dot, slack)))
}

// `sights` has the points that each eye can see today.
pub fn Painting.harm(
  self,
  jobs: [Job],
  standing: [Solid],
  sights: [List<Dot>],
  slack: F64,
) -> Harm? {
  var harms = List<Harm>()
  for dot in @dots(standing, slack) {
    for job in jobs {
      match job {
        :demolish(lot) => if @is_demolished(lot, dot, slack) { return :demolished }
        :resurface(low, high) => if @is_resurfaced(low, high, dot.at, slack) {
          harms.push(:covered)
        }
        :build(solid) => if @would_be_blocked(solid, Vector { ..dot.at, y: 1 }, dot, slack)
            and not standing.any(other => @is_walled_in(other, dot, -slack)) {
          harms.push(:covered)
        }
      }
    }
  }

  for at, eye in @eyes {
    if @lost(eye, sights[at], jobs, slack) > 0 { harms.push(:hidden) }
  }

  harms.first()
}
