// Shapes that several modules' tests share. Lengths are in meters, to keep the tests short.
import ./map { Building, Millimeters, Outline, Point }
import ./walls { Wall }

pub fn mm(meters: F64) -> Millimeters {
  Millimeters((meters * 1000.0).round().to_int() else panic("a test's lengths are small"))
}

// A painting that's 10 m wide and 5 m high. It faces south, so `out` is -y.
pub fn south_wall() -> Wall { Wall(at(0.0, 0.0), at(10.0, 0.0), 0, 5_000) }

// The point that's this far along `south_wall`, and this far out from it.
pub fn at(along: F64, out: F64) -> Point { Point { x: mm(along), y: mm(-out) } }

pub fn rectangle(along: (F64, F64), out: (F64, F64)) -> Outline {
  [at(along.0, out.0), at(along.1, out.0), at(along.1, out.1), at(along.0, out.1)]
}

pub fn box(along: (F64, F64), out: (F64, F64), height: F64) -> Building {
  Building { outline: rectangle(along, out), height: mm(height) }
}
