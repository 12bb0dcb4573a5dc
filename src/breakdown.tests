import ./carriers { stacks_on }
import ./fixtures { box, cladding, heron, pending, project, rectangle }
import ./permits { Work }
import ./sight { Block }

// Sums up the breakdown of the view from the square, as in "by 1: 80; a takes 80, saves 0; all 0".
fn outcome(projects: [Project], standing: [Block] = []) -> Text {
  mural = heron()
  today = Sight(mural.spots[0].eye, stacks_on(mural.wall, []), standing)
  found = Breakdown(mural.wall, today, projects)
  dates = found.by_date.map(step => "by {step.date.day}: {step.lost}")
  takers = found.takers.map(taker => {
    "{taker.project.revision.permit} takes {taker.takes}, saves {taker.saves}"
  })

  (dates + takers + ["all {found.pending_saves}"]).join("; ")
}

test "a view that loses nothing has nothing to break down" {
  expect outcome([]) == "all 0"
  expect outcome([pending(project("a", [cladding(20, 30)]))]) == "all 0"
}

test "a point is lost on its earliest date, whatever order the projects come in" {
  projects = [project("a", [cladding(0, 4)], day: 9), project("b", [cladding(3, 5)], day: 2)]
  expect outcome(projects)
    == "by 2: 160; by 9: 400; a takes 320, saves 240; b takes 160, saves 80; all 0"
}

test "a date on which nothing more is lost is left out, though its project isn't" {
  projects = [project("a", [cladding(0, 4)], day: 2), project("b", [cladding(1, 2)], day: 9)]
  expect outcome(projects) == "by 2: 320; a takes 320, saves 240; b takes 80, saves 0; all 0"
}

test "a project's own works don't keep it from being the only one to take a point" {
  works: [Work] = [cladding(0, 4), cladding(2, 5), :demolish(rectangle((0, 1), (-9, 0)))]
  expect outcome([pending(project("a", works))]) == "by 1: 400; a takes 400, saves 400; all 400"
}

test "stopping every pending project saves what they share, but not what an approved one takes" {
  projects = [
    pending(project("a", [cladding(0, 4)])),
    project("b", [cladding(0, 1)]),
    pending(project("c", [cladding(0, 4)])),
  ]
  expect outcome(projects)
    == "by 1: 320; a takes 320, saves 0; b takes 80, saves 0; c takes 320, saves 0; all 240"
}

test "a point that's already hidden is neither taken nor saved" {
  left_half = Block(heron().wall, box((-9, 5), (8, 12), 9))
  projects = [
    project("a", [cladding(0, 5)], day: 1),
    pending(project("b", [cladding(4, 6)], day: 2)),
  ]
  expect outcome(projects, [left_half]) == "by 2: 80; b takes 80, saves 80; all 80"
}
