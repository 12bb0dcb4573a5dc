// Facts about lists, which know nothing of murals.
import time

// ## Filters

// The prover's own version of this doesn't go through for a type that holds a Frozen.
pub proof fn filter_keeps<T: Exact + Equal>(items: [T], keep: fn(T) -> Bool) {
  claim every item in items.filter(keep) { items.has(item) and keep(item) }
  claim every item in items { items.filter(keep).has(item) or not keep(item) }
  decreases items.size

  if items.size > 0 { filter_keeps(items[..items.size - 1], keep) }
}

pub proof fn any_after_filter<T: Exact>(items: [T], keep: fn(T) -> Bool, test: fn(T) -> Bool) {
  claim (any item in items.filter(keep) { test(item) })
    == any item in items { keep(item) and test(item) }
}

pub proof fn filter_twice<T: Exact>(items: [T], wide: fn(T) -> Bool, narrow: fn(T) -> Bool) {
  require every item in items { wide(item) or not narrow(item) }
  claim identical(items.filter(wide).filter(narrow), items.filter(narrow))
}

// Lists that agree on a wide filter agree on a narrower one.
pub proof fn same_finds<T: Exact + Equal>(
  a: [T],
  b: [T],
  wide: fn(T) -> Bool,
  narrow: fn(T) -> Bool,
) {
  require a.filter(wide) == b.filter(wide)
  require every item in a { wide(item) or not narrow(item) }
  require every item in b { wide(item) or not narrow(item) }
  claim a.filter(narrow) == b.filter(narrow)
  claim (any item in a { narrow(item) }) == any item in b { narrow(item) }

  filter_twice(a, wide, narrow)
  filter_twice(b, wide, narrow)
}

pub proof fn filter_before_map<A: Exact, B: Exact>(
  items: [A],
  keep: fn(A) -> Bool,
  convert: fn(A) -> B,
  keep_converted: fn(B) -> Bool,
) {
  require every item in items { keep(item) == keep_converted(convert(item)) }
  claim identical(items.filter(keep).map(convert), items.map(convert).filter(keep_converted))
  decreases items.size

  if items.size > 0 {
    filter_before_map(items[..items.size - 1], keep, convert, keep_converted)
  }
}

// Picking by rising positions leaves a filter alone, if all that it wants are picked.
pub proof fn picks_keep_order<T: Exact + Equal>(
  picks: [Size],
  items: [T],
  is_wanted: fn(T) -> Bool,
) {
  require every at in picks { at < items.size }
  require every i in 0..picks.size {
    every j in 0..i { picks[j] < picks[i] }
  }

  require every at, item in items { picks.has(at) or not is_wanted(item) }
  claim picks.map(at => items[at]).filter(is_wanted) == items.filter(is_wanted)
  decreases picks.size

  if picks.last() is some(last) {
    spec rest = picks[..picks.size - 1]
    picks_keep_order(rest, items[..last], is_wanted)
    prove picks.map(at => items[at]) == rest.map(at => items[..last][at]) + [items[last]]
    prove items == items[..last] + [items[last]] + items[last + 1..]
    filter_none(items[last + 1..], is_wanted)
  }
}

// ## Counts

pub proof fn count_splits<T: Exact>(
  items: [T],
  whole: fn(T) -> Bool,
  a: fn(T) -> Bool,
  b: fn(T) -> Bool,
) {
  require every item in items { Int(whole(item)) == Int(a(item)) + Int(b(item)) }
  claim items.count(whole) == items.count(a) + items.count(b)
}

pub proof fn count_grows<T: Exact>(items: [T], narrow: fn(T) -> Bool, wide: fn(T) -> Bool) {
  require every item in items { wide(item) or not narrow(item) }
  require any item in items { wide(item) and not narrow(item) }
  claim items.count(narrow) < items.count(wide)
}

// ## Lists that are side by side

pub proof fn counts_match<A: Exact, B: Exact>(
  a: [A],
  in_a: fn(A) -> Bool,
  b: [B],
  in_b: fn(B) -> Bool,
) {
  require a.size == b.size, every i in 0..a.size { in_a(a[i]) == in_b(b[i]) }
  claim a.count(in_a) == b.count(in_b)
  decreases a.size

  if a.size > 0 { counts_match(a[..a.size - 1], in_a, b[..b.size - 1], in_b) }
}

pub proof fn filters_match<A: Exact, B: Exact + Equal>(
  a: [A],
  in_a: fn(A) -> Bool,
  convert: fn(A) -> B,
  b: [B],
  in_b: fn(B) -> Bool,
) {
  require a.size == b.size
  require every i in 0..a.size { convert(a[i]) == b[i] and in_a(a[i]) == in_b(b[i]) }
  claim a.filter(in_a).map(convert) == b.filter(in_b)
  decreases a.size

  if a.size > 0 {
    filters_match(a[..a.size - 1], in_a, convert, b[..b.size - 1], in_b)
  }
}

// ## Lists in order

pub proof fn last_is_latest<T: Exact>(items: [T], date: fn(T) -> time.Date) {
  require every i in 1..items.size { date(items[i - 1]) < date(items[i]) }
  claim every item in items { date(item) <= date(items[items.size - 1]) }
  decreases items.size

  if items.size > 1 { last_is_latest(items[..items.size - 1], date) }
}
