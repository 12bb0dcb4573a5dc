// Finds the few things that are near a mural, among a whole city's.
import ./map { Point }

// A box whose sides run north and east. Its edges are part of it.
pub data Bounds { west: Int, south: Int, east: Int, north: Int }

pub spec fn has_point(bounds: Bounds, point: Point) -> Bool {
  bounds.west <= point.x <= bounds.east and bounds.south <= point.y <= bounds.north
}

spec fn has_part(whole: Bounds, part: Bounds) -> Bool {
  whole.west <= part.west
    and part.east <= whole.east
    and whole.south <= part.south
    and part.north <= whole.north
}

pub fn bounds_of(points: [Point]) -> Bounds {
  require not points.is_empty()
  claim every point in points { has_point(result, point) }

  enclose(points.map(p => Bounds { west: p.x, south: p.y, east: p.x, north: p.y }))
}

fn enclose(parts: [Bounds]) -> Bounds {
  require not parts.is_empty()
  claim every part in parts { has_part(result, part) }

  var whole = parts[0]
  for part in parts {
    whole = Bounds {
      west: min(whole.west, part.west),
      south: min(whole.south, part.south),
      east: max(whole.east, part.east),
      north: max(whole.north, part.north),
    }
  }

  whole
}

pub fn Bounds.grown(self, by: Int) -> Bounds {
  Bounds { west: @west - by, south: @south - by, east: @east + by, north: @north + by }
}

pub fn Bounds.meets(self, other: Bounds) -> Bool {
  @west <= other.east and other.west <= @east and @south <= other.north and other.south <= @north
}

// `item` is a position in the caller's own list. It may have several entries.
pub data Entry { item: Size, bounds: Bounds }

// The entries are kept in strips from west to east, so that a search can skip most of them.
pub type Index { strips: List<Strip> }
  claim every strip in @strips {
    every entry in strip.entries { has_part(strip.bounds, entry.bounds) }
  }

data Strip { bounds: Bounds, entries: List<Entry> }

pub spec fn Index.entries(self) -> [Entry] { @strips.flat_map(strip => strip.entries) }

pub fn Index.new(take entries: List<Entry>) -> Index {
  claim is_permutation(result.entries(), old entries)

  entries.sort_by_int(entry => entry.bounds.west)
  strips = entries.chunks(entries.size.isqrt() + 1).map(chunk => {
    Strip { bounds: enclose(chunk.map(entry => entry.bounds)), entries: copy chunk }
  })

  spec chunks = entries.chunks(entries.size.isqrt() + 1).remaining()
  proof flat_map_same(strips, strip => strip.entries, chunks, chunk => chunk)
  Index { strips }
}

// Returns the items that have an entry which meets the area, once each and in order.
pub fn Index.search(self, area: Bounds) -> List<Size> {
  claim every entry in @entries() {
    if entry.bounds.meets(area) { result.has(entry.item) }
  }

  claim every item in result {
    any entry in @entries() { entry.item == item and entry.bounds.meets(area) }
  }

  claim every i in 0..result.size {
    every j in 0..i { result[j] < result[i] }
  }

  var found = List<Size>()
  for at, strip in @strips {
    // A strip's bounds hold all of its entries, so skipping it loses none that meets the area.
    invariant every done in @strips[..at] {
      every entry in done.entries { not entry.bounds.meets(area) or found.has(entry.item) }
    }

    if not strip.bounds.meets(area) { continue }
    for entry in strip.entries {
      if entry.bounds.meets(area) { found.push(entry.item) }
    }
  }

  found.sort()
  found.dedup()
  found
}
