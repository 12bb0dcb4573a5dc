import ./fixtures { box, heron, project, spot }
import ./threats { Mural, assess }

fn hidden_on(id: Str, days: [Int]) -> Assessment {
  projects = days.map(day => project("P{day}", [:build(box((0, 10), (5, 9), 9))], day))
  assess(Mural { ..heron(), id }, [], projects)
}

test "murals come in order of their earliest work, and ties keep the register's order" {
  assessments = [
    hidden_on("late", [30]),
    hidden_on("safe", []),
    hidden_on("tie-z", [9]),
    hidden_on("first", [20, 2]),
    hidden_on("tie-a", [9]),
  ]
  expect report(assessments).lines().filter(line => line.starts_with("2027")) == [
    "2027-06-02  Heron (first)",
    "2027-06-09  Heron (tie-z)",
    "2027-06-09  Heron (tie-a)",
    "2027-06-30  Heron (late)",
  ]
}

test "a listing has each threat by date, and the loss from each spot" {
  mural = Mural { ..heron(), spots: [spot("Square", 5, 20), spot("Alley", -5, 11)] }
  projects = [
    project("P7", [:build(box((3.75, 6.25), (10, 10.01), 9))], day: 7),
    project("P3", [:build(box((9, 10), (0, 0.1), 9))], day: 3),
  ]
  assessment = assess(mural, [box((-9, 5), (8, 12), 9)], projects)
  expect report([assessment]) == """
    2027-06-03  Heron (M1)
      Permit P3, revision 1, covers it from 2027-06-03: Work
      Permit P7, revision 1, hides it from 2027-06-07: Work
      View from Square: 70% lost (280 of 400 points, with 400 more already hidden)
      View from Alley: already hidden

    Murals threatened: 1 of 1.

    """
  expect warnings([assessment]) == ["mural M1 can't be seen from Alley today"]
}

test "with no threats there's just the count" {
  expect report([]) == "Murals threatened: 0 of 0.\n"
  expect report([hidden_on("safe", [])]) == "Murals threatened: 0 of 1.\n"
}

test "a name can't add a line or steer the terminal" {
  text = report([hidden_on("a\nb\u{1b}[2J", [1])])
  expect text.starts_with("2027-06-01  Heron (a\u{fffd}b\u{fffd}[2J)\n")
}
