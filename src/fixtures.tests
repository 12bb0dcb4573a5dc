// Shapes that several modules' tests share. Lengths are in meters, to keep the tests short.
import time
import ./map { Building, Millimeters, Outline, Point }
import ./permits { Face, Project, Revision, Work }
import ./sight
import ./threats { Mural, Spot }
import ./walls { Wall }

pub fn mm(meters: F64) -> Millimeters {
  Millimeters((meters * 1000.0).round().to_int() else panic("a test's lengths are small"))
}

pub fn meters(millimeters: Int) -> F64 { F64(millimeters) / 1000.0 }

// A painting that's 10 m wide and 5 m high. It faces south, so `out` is -y.
pub fn south_wall() -> Wall { Wall(at(0.0, 0.0), at(10.0, 0.0), 0, 5_000) }

// The point that's this far along `south_wall`, and this far out from it.
pub fn at(along: F64, out: F64) -> Point { Point { x: mm(along), y: mm(-out) } }

pub fn rectangle(along: (F64, F64), out: (F64, F64)) -> Outline {
  [at(along.0, out.0), at(along.1, out.0), at(along.1, out.1), at(along.0, out.1)]
}

pub fn box(along: (F64, F64), out: (F64, F64), height: F64) -> Building {
  Building { outline: rectangle(along, out), height: mm(height) }
}

// The painted building, with its face this far out from `south_wall`.
pub fn host(face: F64 = 0.0) -> Building { box((0, 10), (-12, face), 8) }

// It runs past both ends of `south_wall`. Its depths and its height are in millimeters.
pub fn slab(back: Int, front: Int, height: Int) -> Building {
  box((-1, 11), (meters(back), meters(front)), meters(height))
}

// Resurfaces this stretch of `south_wall`'s line.
pub fn cladding(from: F64, to: F64, bottom: F64 = 0.0, top: F64 = 8.0) -> Work {
  :resurface(Face { start: at(from, 0.0), end: at(to, 0.0), bottom: mm(bottom), top: mm(top) })
}

pub fn spot(name: Str, along: F64, out: F64, eye_height: F64 = 2.0) -> Spot {
  spot_at(south_wall(), name, at(along, out), mm(eye_height))
}

pub fn spot_at(wall: Wall, name: Str, point: Point, eye_height: Millimeters) -> Spot {
  eye = sight.eye_at(wall, point, eye_height) else panic("a test's spots are in front")
  Spot { name, point, eye }
}

// A mural on `south_wall`, which is seen from 20 m in front of its middle.
pub fn heron() -> Mural {
  Mural { id: "M1", title: "Heron", wall: south_wall(), spots: [spot("Square", 5, 20)] }
}

// The same mural, painted from 6 m up to 11 m.
pub fn high_up(mural: Mural = heron()) -> Mural {
  Mural { ..mural, wall: Wall(mural.wall.left, mural.wall.right, 6_000, 11_000) }
}

// An approved project that starts on this day of 2027.
pub fn project(permit: Str, works: [Work], day: Int = 1, month: Int = 6) -> Project {
  work_starts = time.Date.of(2027, month, day) else panic("a test's dates exist")
  Project {
    title: "Work",
    status: :approved,
    revision: Frozen.of(Revision { permit, number: 1, status: :active, work_starts, works }),
  }
}

pub fn pending(approved: Project) -> Project { Project { ..approved, status: :pending } }
