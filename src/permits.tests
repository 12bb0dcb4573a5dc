fn application(id: Str, status: ApplicationStatus = :approved) -> Application {
  Application { id, title: "Work at {id}", status }
}

fn revision(permit: Str, number: Int, status: RevisionStatus) -> Revision {
  work_starts = time.Date { year: 2027, month: 6, day: 1 }
  Revision { permit, number, status, work_starts, works: [] }
}

fn counted(applications: [Application], revisions: [Revision]) -> List<Text> {
  projects(applications, revisions)
    .map(project => "{project.revision.permit}/{project.revision.number}")
}

test "the highest active number counts, wherever it comes in the list" {
  revisions = [revision("a", 2, :active), revision("a", 10, :active), revision("a", 9, :active)]
  expect counted([application("a")], revisions) == ["a/10"]
}

test "a later revision that isn't active leaves the earlier one standing" {
  later = revision("a", 2, each(:draft, :superseded, :rejected, :withdrawn))
  expect counted([application("a")], [revision("a", 1, :active), later]) == ["a/1"]
  expect counted([application("a")], [later]).is_empty()
}

test "each permit has its own latest revision" {
  applications = [application("a"), application("b", :pending), application("c")]
  revisions = [revision("b", 7, :active), revision("a", 1, :active)]
  expect counted(applications, revisions) == ["a/1", "b/7"]
}

test "a closed application doesn't count" {
  closed = application("a", each(:denied, :withdrawn, :expired, :completed))
  expect counted([closed], [revision("a", 1, :active)]).is_empty()
}

test "a project keeps its own application's status" {
  applications = [application("a", :pending), application("b", :denied), application("c")]
  revisions = ["c", "b", "a"].map(permit => revision(permit, 1, :active))
  expect projects(applications, revisions).map(project => project.status.name)
    == ["pending", "approved"]
}
