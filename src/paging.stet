// Reads a whole list from a server that sends it a page at a time. A missing record could hide a
// threat, so anything short of the whole list, as it was at one moment, is a failure.
import error
import json { Json }
import tasks
import web

// Reading changes nothing, so a call that fails can simply be made again.
pub fn client(url: Url) -> web.Client {
  retry = web.Retry { statuses: [429, 500, 502, 503, 504] }
  web.Client { site: web.site(url), timeout: 30s, retry }
}

// `version` changes whenever the list does, and `total` is the size of the whole list.
data Page<T> { version: Text, total: Size, items: List<T>, next: Text? }
Page<T: Json> is Json

pub data Snapshot<T> { version: Text, items: List<T> }

// The server's records changed while they were being read.
pub data Changed {}

spec fn has_all<T: Exact>(whole: [T], part: [T]) -> Bool {
  every item in part {
    any kept in whole { identical(kept, item) }
  }
}

// `key` names an item, and no two may have the same name.
pub fn read_list<T: Json + Owned>(api: web.Client, list: Str, key: fn(T) -> Text) -> Snapshot<T> {
  // No page is skipped, and all are of one version.
  claim if succeeds { read_page never failed }
  claim if succeeds {
    every read_page<T>(_, name, _) returned page { name == list and page.version == result.version }
  }

  // Every page's items are kept, and there are as many as every page says.
  claim if succeeds {
    every read_page<T>(_, _, _) returned page {
      has_all(result.items, page.items) and page.total == result.items.size
    }
  }

  // The first page is among them.
  claim if succeeds {
    any read_page<T>(_, _, cursor) returned _ { cursor is none }
  }

  var page = read_page<T>(api, list, none)
  version = copy page.version
  total = page.total
  var items = List<T>(), seen = Set<Text>()
  loop {
    invariant every read_page<T>(_, _, _) returned earlier {
      identical(earlier, page)
        or (earlier.version == version and earlier.total == total and has_all(items, earlier.items))
    }

    if page.version != version or page.total != total { fail Changed {} }

    // Each page has to add new items, up to the total, so a server can't keep this going forever.
    is_empty = page.items.is_empty()
    for item in page.items {
      name = key(item)
      if seen.has(name) { fail error.other("/{list} has {name} twice") }
      seen.add(name)
    }

    items.append(take page.items)
    if items.size > total {
      fail error.other("/{list} has more than its total of {total} items")
    }

    cursor = take page.next else break
    if is_empty and items.size == total { break }
    if is_empty { fail error.other("/{list} has an empty page before its end") }
    page = read_page<T>(api, list, cursor)
  }

  if items.size < total {
    fail error.other("/{list} ended after {items.size} of {total} items")
  }

  Snapshot { version, items }
}

fn read_page<T: Json + Owned>(api: web.Client, list: Str, cursor: Str?) -> Page<T> {
  path: Url = if cursor is some(next) { "/{list}?cursor={next}" } else { "/{list}" }
  api.get_json<Page<T>>(path) catch e { fail error.other("/{list}: {e}") }
}

const max_attempts = 3

// Starts `read` again from the beginning if the records change under it.
pub fn until_steady<T: Owned>(read: fn() -> T fails Changed | error.Error) -> T fails error.Error {
  for attempt in 0..max_attempts {
    if attempt > 0 { _ = tasks.sleep(1s) }
    return read() catch Changed(_) { continue }
  }

  fail error.other("its records changed during each of {max_attempts} attempts to read them")
}
