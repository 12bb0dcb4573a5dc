// Shapes on the city's flat grid. Lengths are whole millimeters, so that the geometry comes out the
// same on every machine.

// 100,000 km either way has room for any national grid.
pub type Millimeters = Int where -100_000_000_000 <= it <= 100_000_000_000

// x runs east, and y runs north.
pub data Point { x: Millimeters, y: Millimeters }

// The corners of a footprint, in either direction. The last one joins the first.
pub type Outline = List<Point> where it.size >= 3

// A building is solid from the ground up to its flat roof.
pub data Building { outline: Outline, height: Millimeters }
