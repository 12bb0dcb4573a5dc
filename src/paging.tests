fn page(items: [Int], next: Str?, total: Size = 3, version: Str = "v1") -> Text {
  json.encode(Page<Int> {
    version,
    total,
    items: copy items,
    next: next.map(cursor => copy cursor),
  })
}

// Reads a list of numbers from a server that sends these bodies in turn. Returns the numbers, or
// else the failure's message.
fn read_from(bodies: [Text]) -> Text {
  var http = web.FakeHttp { replies: bodies.map(body => web.reply(200, body)) }
  api = client("https://city.example")
  with Http = edit http {
    list = until_steady(() => read_list<Int>(api, "numbers", number => "{number}")) catch e {
      return e.operator_message()
    }

    "{list.items}"
  }
}

test "each page is asked for by the cursor in the one before" {
  replies = [web.reply(200, page([1, 2], "a&b/c")), web.reply(200, page([3], none))]
  var http = web.FakeHttp { replies: copy replies }
  api = client("https://city.example/api")
  with Http = edit http {
    expect read_list<Int>(api, "numbers", number => "{number}").items == [1, 2, 3]
  }

  expect http.sent.map(request => request.url)
    == ["https://city.example/api/numbers", "https://city.example/api/numbers?cursor=a%26b%2Fc"]
}

test "a list may be empty, or end with an empty page" {
  expect read_from([page([], none, total: 0)]) == "[]"
  expect read_from([page([1, 2, 3], "a"), page([], each(none, some("b")))]) == "[1, 2, 3]"
}

test "a list that stops short is refused" {
  expect read_from([page([1, 2], none)]) == "/numbers ended after 2 of 3 items"
}

test "a server can't keep the reading going forever" {
  expect read_from([page([1], "a"), page([1], "a")]) == "/numbers has 1 twice"
  expect read_from([page([1], "a"), page([], "b")]) == "/numbers has an empty page before its end"
  expect read_from([page([1, 2], "a"), page([3, 4], "b")])
    == "/numbers has more than its total of 3 items"
}

test "a list that changes is read again from the start, up to three times" {
  torn: List<Text> = [page([1], "a"), page([2, 3], none, version: "v2")]
  expect read_from(torn + torn + [page([7, 8, 9], none, version: "v2")]) == "[7, 8, 9]"
  expect read_from(torn + torn + torn)
    == "its records changed during each of 3 attempts to read them"
}

test "a list whose total changes is read again, even if its version is the same" {
  whole = page([1, 2, 3], none)
  expect read_from([page([1], "a", total: 2), page([2], none), whole]) == "[1, 2, 3]"
  expect read_from([page([1], "a", total: 1), page([], "b"), whole]) == "[1, 2, 3]"
}

test "a call that fails for a moment is made again" {
  replies = [web.reply(each(429, 500, 503)), web.reply(200, page([1, 2, 3], none))]
  with Http = web.FakeHttp { replies: copy replies } {
    list = read_list<Int>(client("https://city.example"), "numbers", number => "{number}")
    expect list.items == [1, 2, 3]
  }
}
