// Writes the two servers' lists as JSON, in the way that README.md describes them.
import ./map { Building, Point }
import ./permits { Project, Work }
import ./threats { Mural }

// This uses no floating point, so every digit is exact.
fn meters(millimeters: Int) -> Text {
  sign = if millimeters < 0 { "-" } else { "" }
  "{sign}{millimeters.abs() / 1000}.{(millimeters.abs() % 1000).zero_pad(3)}"
}

fn array(items: [Text]) -> Text { "[{items.join(", ")}]" }
fn position(point: Point) -> Text { array([meters(point.x), meters(point.y)]) }
fn quoted(text: Str) -> Text { "\"{text}\"" }

fn object(fields: [(Text, Text)]) -> Text {
  "\{{fields.map(((name, value)) => "{quoted(name)}: {value}").join(", ")}\}"
}

fn list(items: [Text]) -> Text {
  object([("version", quoted("1")), ("total", "{items.size}"), ("items", array(items))])
}

pub fn murals(register: [Mural]) -> Text {
  list(register.map(mural => object([
    ("id", quoted(mural.id)),
    ("title", quoted(mural.title)),
    ("left", position(mural.wall.left)),
    ("right", position(mural.wall.right)),
    ("bottom", meters(mural.wall.bottom)),
    ("top", meters(mural.wall.top)),
    (
      "spots",
      array(mural.spots.map(spot => object([
        ("name", quoted(spot.name)),
        ("position", position(spot.point)),
        ("eye_height", meters(spot.eye.height)),
      ]))),
    ),
  ])))
}

pub fn buildings(standing: [Building]) -> Text {
  list(List.filled_by(standing.size, at => object([
    ("id", quoted("B{at}")),
    ("outline", array(standing[at].outline.map(position))),
    ("height", meters(standing[at].height)),
  ])))
}

pub fn applications(projects: [Project]) -> Text {
  list(projects.map(project => object([
    ("id", quoted(project.revision.permit)),
    ("title", quoted(project.title)),
    ("status", quoted(project.status.name)),
  ])))
}

pub fn revisions(projects: [Project]) -> Text {
  list(projects.map(project => object([
    ("permit", quoted(project.revision.permit)),
    ("number", "{project.revision.number}"),
    ("status", quoted(project.revision.status.name)),
    ("work_starts", quoted("{project.revision.work_starts}")),
    ("works", array(project.revision.works.map(work_record))),
  ])))
}

fn work_record(work: Work) -> Text {
  match work {
    :demolish(outline) =>
      object([("kind", quoted("demolish")), ("outline", array(outline.map(position)))])
    :resurface(face) => object([
      ("kind", quoted("resurface")),
      ("start", position(face.start)),
      ("end", position(face.end)),
      ("bottom", meters(face.bottom)),
      ("top", meters(face.top)),
    ])
    :build(building) => object([
      ("kind", quoted("build")),
      ("outline", array(building.outline.map(position))),
      ("height", meters(building.height)),
    ])
  }
}
