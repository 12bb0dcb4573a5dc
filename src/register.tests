import ./fixtures
import ./map { Millimeters, Point }
import ./records

const heron: Str = """
  \{"version": "1", "total": 1, "items": [\{
    "id": "M1", "title": "Heron", "artist": "Ana", "left": [0, 0], "right": [10.0004, 0],
    "bottom": 0, "top": 5, "spots": [\{"name": "Square", "position": [5, -20], "eye_height": 2\}]
  \}]\}
  """

fn read_from(body: Str) -> List<Mural> {
  var http = web.FakeHttp { replies: [web.reply(200, body)] }
  with Http = edit http { read_murals(paging.client("https://murals.example")) }
}

fn refusal(body: Str) -> Text {
  _ = read_from(body) catch e { return e.operator_message() }
  "accepted"
}

test "a mural is read to the nearest millimeter" { expect read_from(heron) == [fixtures.heron()] }

test "a mural that makes no sense is refused by name" {
  expect refusal(heron.replace(`"top": 5`, `"top": 0`))
    == "mural M1: its top isn't above its bottom"
  expect refusal(heron.replace("[5, -20]", "[5, 20]"))
    == "mural M1: spot Square isn't in front of it. Are its left and right ends swapped?"
}

test "a position has to be on the map" {
  message = refusal(heron.replace("[0, 0]", "[1e8, 0]").replace("10.0004", "100000000.1"))
  expect message.starts_with(`/murals: "items[0].right[0]": `)
  expect message.ends_with("must be -100000000.0 to 100000000.0")
}

type Run = Int where -1_000_000_000 <= it <= 1_000_000_000

test "any mural is read just as it was sent" (
  left: Point,
  run: (Run, Run),
  heights: (Millimeters, Millimeters),
  eyes: List<(Point, Millimeters)>,
) {
  right = Point {
    x: Millimeters.of(left.x + run.0) else left.x - run.0,
    y: Millimeters.of(left.y + run.1) else left.y - run.1,
  }

  if right == left or heights.0 == heights.1 { return }

  wall = Wall(left, right, min(heights.0, heights.1), max(heights.0, heights.1))
  spots = eyes
    .filter(((point, _)) => wall.place(point).out > 500)
    .map(((point, height)) => fixtures.spot_at(wall, "Spot", point, height))
  sent = [Mural { ..fixtures.heron(), wall, spots }]
  expect read_from(records.murals(sent)) == sent
}
