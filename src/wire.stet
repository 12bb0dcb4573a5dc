// Lengths and shapes as both servers write them, in meters.
import ./map { Millimeters, Outline, Point }

pub type Meters = F64 where -100_000_000.0 <= it <= 100_000_000.0

// [x, y]
pub type Position = [Meters; 2]

pub type Ring = List<Position> where it.size >= 3

pub fn length(meters: Meters) -> Millimeters {
  Millimeters((meters * 1000.0).round().to_int() else panic("Meters are in range"))
}

pub fn point(position: Position) -> Point {
  Point { x: length(position[0]), y: length(position[1]) }
}

pub fn outline(ring: Ring) -> Outline {
  // Every corner counts, however many there are.
  claim result.size == ring.size and every at, corner in ring { result[at] == point(corner) }

  ring.map(point)
}
