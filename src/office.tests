import ./fixtures { at, box, pending, project, rectangle }
import ./records

fn list(version: Str, items: [Str]) -> Text {
  json.object()
    .put("version", version)
    .put("total", items.size)
    .raw_list("items", items.map(item => "{item}"))
    .finish()
}

const application: Str = `{"id": "P1", "title": "Work", "status": "pending"}`
const revision: Str = """
  \{"permit": "P1", "number": 1, "status": "active", "work_starts": "2027-06-01", "works": [
    \{"kind": "demolish", "outline": [[0, 0], [10, 0], [10, -9], [0, -9]]\},
    \{"kind": "resurface", "start": [1, 0], "end": [2, 0], "bottom": 3, "top": 4\},
    \{"kind": "build", "outline": [[0, -5], [10, -5], [10, -9], [0, -9]], "height": 7.5\}
  ]\}
  """

fn read_from(bodies: [Text]) -> List<Project> {
  var http = web.FakeHttp { replies: bodies.map(body => web.reply(200, body)) }
  with Http = edit http { read_projects(paging.client("https://permits.example")) }
}

fn refusal(applications: [Str], revisions: [Str]) -> Text {
  _ = read_from([list("1", applications), list("1", revisions)]) catch e {
    return e.operator_message()
  }

  "accepted"
}

test "each kind of work is read" {
  works: [Work] = [
    :demolish(rectangle((0, 10), (0, 9))),
    :resurface(Face { start: at(1, 0), end: at(2, 0), bottom: 3_000, top: 4_000 }),
    :build(box((0, 10), (5, 9), 7.5)),
  ]
  expect read_from([list("1", [application]), list("1", [revision])])
    == [pending(project("P1", works))]
}

test "if the permits change between the two lists, both are read again" {
  bodies = [
    list("1", [application]),
    list("2", [revision]),
    list("2", [application.replace("pending", "withdrawn")]),
    list("2", [revision]),
  ]
  expect read_from(bodies).is_empty()
}

test "records that contradict each other are refused" {
  expect refusal([], [revision]) == "permit P1 has a revision but no application"
  expect refusal([application, application], []) == "/applications has P1 twice"
  expect refusal([application], [revision, revision]) == `/revisions has "P1 revision 1" twice`
}

test "a record that can't be understood is refused, and not skipped" {
  expect refusal([application.replace("pending", "on_hold")], []).contains("items[0].status")
  (good, bad, field) = each(
    ("active", "Active", "status"),
    ("2027-06-01", "2027-06-31", "work_starts"),
    ("demolish", "excavate", "works[0]"),
    ("[0, 0], [10, 0], ", "", "works[0].outline"),
    (`"top": 4`, `"top": 3`, "works[1]"),
  )
  expect refusal([application], [revision.replace(good, bad)]).contains("items[0].{field}")
}

test "buildings are read" {
  building = `{"id": "B1", "outline": [[0, -5], [10, -5], [10, -9], [0, -9]], "height": 7.5}`
  with Http = web.FakeHttp { replies: [web.reply(200, list("1", [building]))] } {
    expect read_buildings(paging.client("https://permits.example")) == [box((0, 10), (5, 9), 7.5)]
  }
}

test "any buildings are read just as they were sent" (standing: List<Building>) {
  with Http = web.FakeHttp { replies: [web.reply(200, records.buildings(standing))] } {
    expect read_buildings(paging.client("https://permits.example")) == standing
  }
}

test "any works are read just as they were sent, unless a face is upside down" (works: List<Work>) {
  sent = [project("P1", works)]
  bodies = [records.applications(sent), records.revisions(sent)]
  if works.any(work => work is :resurface(face) and face.top <= face.bottom) {
    expect read_from(bodies) fails _
  } else {
    expect read_from(bodies) == sent
  }
}
