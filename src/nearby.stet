// Finds the few things that are near a mural, among a whole city's.
import ./map { Point }

// A box whose sides run north and east. Its edges are part of it.
pub data Bounds { west: Int, south: Int, east: Int, north: Int }

pub fn bounds_of(points: [Point]) -> Bounds {
  require not points.is_empty()

  enclose(points.map(p => Bounds { west: p.x, south: p.y, east: p.x, north: p.y }))
}

fn enclose(parts: [Bounds]) -> Bounds {
  require not parts.is_empty()

  var whole = parts[0]
  for part in parts {
    whole = Bounds {
      west: min(whole.west, part.west),
      south: min(whole.south, part.south),
      east: max(whole.east, part.east),
      north: max(whole.north, part.north),
    }
  }

  whole
}

pub fn Bounds.grown(self, by: Int) -> Bounds {
  Bounds { west: @west - by, south: @south - by, east: @east + by, north: @north + by }
}

fn Bounds.meets(self, other: Bounds) -> Bool {
  @west <= other.east and other.west <= @east and @south <= other.north and other.south <= @north
}

// `item` is a position in the caller's own list. It may have several entries.
pub data Entry { item: Size, bounds: Bounds }

// The entries are kept in strips from west to east, so that a search can skip most of them.
pub type Index { strips: List<Strip> }

data Strip { bounds: Bounds, entries: List<Entry> }

pub fn Index.new(take entries: List<Entry>) -> Index {
  entries.sort_by_int(entry => entry.bounds.west)
  strips = entries.chunks(entries.size.isqrt() + 1).map(chunk => {
    Strip { bounds: enclose(chunk.map(entry => entry.bounds)), entries: copy chunk }
  })

  Index { strips }
}

// Returns the items that have an entry which meets the area, once each and in order.
pub fn Index.search(self, area: Bounds) -> List<Size> {
  var found = List<Size>()
  for strip in @strips {
    if not strip.bounds.meets(area) { continue }
    for entry in strip.entries {
      if entry.bounds.meets(area) { found.push(entry.item) }
    }
  }

  found.sort()
  found.dedup()
  found
}
