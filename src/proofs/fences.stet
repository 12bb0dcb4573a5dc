// For proofs only. A fence is an endless straight line on the ground. If one can be drawn between a
// building and a view, that building has no bearing on the view.
import ../map { Point }
import ../walls { Place, Wall }

// The far side is where `per_along * along + per_out * out` is over the limit.
pub spec data Fence { per_along: Int, per_out: Int, limit: Int }

pub spec fn Fence.measure(self, along: Int, out: Int) -> Int { @per_along * along + @per_out * out }

pub spec fn Fence.keeps_in(self, along: Int, out: Int) -> Bool { @measure(along, out) <= @limit }

pub spec fn Fence.keeps_out(self, places: [Place]) -> Bool {
  every place in places { not @keeps_in(place.along, place.out) }
}

// It keeps in the ground a meter from this column of the painting: in front, behind and to each
// side.
pub spec fn Fence.surrounds(self, along: Int) -> Bool {
  @keeps_in(along, 1_000)
    and @keeps_in(along, -1_000)
    and @keeps_in(along - 1_000, 0)
    and @keeps_in(along + 1_000, 0)
}

// ## Fences that run north or east

pub type Side = west | south | east | north

// How far a step on the map goes toward that side.
pub spec fn Side.reach(self, east: Int, north: Int) -> Int {
  match self {
    :west => -east
    :south => -north
    :east => east
    :north => north
  }
}

// The fence that's `limit` toward one side of the map, as measured from the wall. Its measure of a
// point's place is how much further that way it is than the wall's left end, times the square of
// the wall's length, give or take rounding.
pub spec fn fence_at(wall: Wall, side: Side, limit: Int) -> Fence {
  east = wall.right.x - wall.left.x
  north = wall.right.y - wall.left.y
  Fence {
    per_along: wall.length * side.reach(east, north),
    per_out: wall.length * side.reach(north, -east),
    limit: walls.squared_distance(wall.left, wall.right)
      * (limit - side.reach(wall.left.x, wall.left.y)),
  }
}

// Rounding a point to its place moves it by 2 mm at most.
pub proof fn point_keeps_its_side(wall: Wall, side: Side, limit: Int, point: Point) {
  spec place = wall.place(point)
  spec is_in = fence_at(wall, side, limit).keeps_in(place.along, place.out)
  claim if side.reach(point.x, point.y) <= limit - 2 { is_in }
  claim if side.reach(point.x, point.y) > limit + 2 { not is_in }

  spec (east, north) = (wall.right.x - wall.left.x, wall.right.y - wall.left.y)
  spec (x, y) = (point.x - wall.left.x, point.y - wall.left.y)
  spec along_error = wall.length * place.along - (east * x + north * y)
  spec out_error = wall.length * place.out - (north * x - east * y)
  spec scale = walls.squared_distance(wall.left, wall.right)
  spec measure = fence_at(wall, side, limit).measure(place.along, place.out)
  prove measure
    == scale * side.reach(x, y)
      + side.reach(east, north) * along_error
      + side.reach(north, -east) * out_error

  walls.length_is_longest(wall)
  walls.product_within(side.reach(east, north), along_error, wall.length, wall.length)
  walls.product_within(side.reach(north, -east), out_error, wall.length, wall.length)

  // Each of the place's two numbers is off by less than a millimeter.
  prove (measure - scale * side.reach(x, y)).abs() <= 2 * scale
  spec room = limit - side.reach(wall.left.x, wall.left.y)
  if side.reach(x, y) <= room - 2 { mul_monotonic(side.reach(x, y) + 2, room, scale) }
  if side.reach(x, y) > room + 2 { mul_monotonic(room + 3, side.reach(x, y), scale) }
}

pub proof fn wall_is_surrounded(wall: Wall, side: Side, limit: Int, along: Int) {
  require side.reach(wall.left.x, wall.left.y) + 1_000 <= limit
  require side.reach(wall.right.x, wall.right.y) + 1_000 <= limit
  require 0 <= along <= wall.length
  claim fence_at(wall, side, limit).surrounds(along)

  spec (east, north) = (wall.right.x - wall.left.x, wall.right.y - wall.left.y)
  spec room = limit - side.reach(wall.left.x, wall.left.y)
  spec (forward, sideways) = (side.reach(east, north), side.reach(north, -east))
  walls.length_is_longest(wall)
  mul_monotonic(forward * along + 1_000 * sideways.abs(), wall.length * room, wall.length)
  mul_monotonic(forward * along + 1_000 * forward.abs(), wall.length * room, wall.length)
  mul_monotonic(wall.length * wall.length, walls.squared_distance(wall.left, wall.right), room)
}
