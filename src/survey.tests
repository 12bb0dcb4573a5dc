import ./fixtures { box, heron, project, rectangle, spot }

fn blamed(mural: Mural, buildings: [Building], projects: [Project]) -> List<Text> {
  survey([mural], buildings, projects)[0].threats.map(threat => threat.project.revision.permit)
}

test "a long view is followed all the way to its spot" {
  mural = Mural { ..heron(), spots: [spot("Bridge", 905, 900)] }
  by_the_bridge = box((880, 900), (880, 890), 9)
  expect blamed(mural, [], [project("a", [:build(by_the_bridge)])]) == ["a"]
  expect blamed(mural, [by_the_bridge], [project("a", [:build(by_the_bridge)])]).is_empty()
}

test "work that's just off the wall is found, even with no spots" {
  projects = [
    project("behind", [:demolish(rectangle((0, 10), (-9, -0.4)))]),
    project("in front", [:build(box((0, 10), (0.9, 9), 9))]),
  ]
  expect blamed(Mural { ..heron(), spots: [] }, [], projects) == ["behind", "in front"]
}

test "a project with several works near the mural is named once" {
  far_off = Work.build(box((500, 510), (5, 9), 9))
  near = Work.build(box((0, 10), (5, 9), 9))
  projects = [project("a", [far_off, near, near]), project("b", [far_off]), project("c", [])]
  expect blamed(heron(), [], projects) == ["a"]
}
