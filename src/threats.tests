import ./fixtures { box, heron, project, spot }

// Sums up an assessment, as in "a hidden; 400 of 800".
fn outcome(standing: [Building], projects: [Project], mural: Mural = heron()) -> Text {
  found = assess(mural, standing, projects)
  blamed = found.threats.map(threat => "{threat.project.revision.permit} {threat.harm.name}")
  losses = found.views.map(seen => "{seen.view.lost} of {seen.view.in_sight}")
  (blamed + losses).join("; ")
}

fn host() -> Building { box((0, 10), (-12, 0), 8) }
fn left_half() -> Building { box((-9, 5), (8, 12), 9) }

test "two projects that block the same points are both named, and the points count once" {
  projects = [project("a", [:build(left_half())]), project("b", [:build(left_half())])]
  expect outcome([host()], projects) == "a hidden; b hidden; 400 of 800"
}

test "a project that only blocks hidden points isn't blamed" {
  behind_the_old_one = project("a", [:build(box((-9, 5), (3, 6), 30))])
  expect outcome([host(), left_half()], [behind_the_old_one]) == "0 of 400"
}

test "a tower behind the wall isn't blamed, even if it's built up to the wall" {
  tower = project("a", [:build(box((-40, 40), (-30, each(-5.0, 0.0, 0.3)), 200))])
  expect outcome([], [tower]) == "0 of 800"
}

test "each spot has its own loss" {
  mural = Mural { ..heron(), spots: [spot("Square", 5, 20), spot("Bus stop", 30, 6)] }
  expect outcome([host()], [project("a", [:build(left_half())])], mural)
    == "a hidden; 400 of 800; 0 of 800"
}
