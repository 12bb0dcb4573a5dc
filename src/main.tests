// These tests run the real main against fakes of both servers, which send their records two at a
// time. Those are the demo's, unless a test gives them a town of its own.
import json
import server/scenarios {
  Behavior, CommandResult, FakeResponse, PeerRequest, Peers, peer_address, run_command, set_peer,
  set_peer_behavior,
}
import time
import ./fixtures {
  at, box, cladding, high_up, host, pending, rectangle, south_wall, spot, spot_at,
}
import ./map { Building, Point }
import ./permits { Project, Revision, Work }
import ./records
import ./threats { Mural, Spot }
import ./walls { Wall }

with scenarios

const murals: Str = embed "../demo/register/murals"
const applications: Str = embed "../demo/office/applications"
const revisions: Str = embed "../demo/office/revisions"
const buildings: Str = embed "../demo/office/buildings"
const demo_report: Str = embed "../demo/report.txt"
const demo_breakdown: Str = embed "../demo/breakdown.txt"
const demo_until: Str = embed "../demo/until.txt"

shared type City {
  // After this many calls for permits, P-103 is withdrawn and P-101's draft becomes active.
  changes_after: Int = Int.max_value(),
  permit_calls: Int = 0,
  // This replaces the first text with the second in the mural register.
  register_edit: (Text, Text)? = none,
  // These are sent in place of the demo's lists.
  lists: Map<Text, Text> = Map(),
}

City is Peers {
  fn respond(edit self, request: PeerRequest) -> FakeResponse {
    ["GET", list] = request.route else return FakeResponse { status: 404 }
    expect (request.peer == "register") == (list == "murals")
    if list is "applications" | "revisions" { @permit_calls += 1 }

    has_changed = @permit_calls > @changes_after
    whole: Text = match list {
      _ if @lists.get(list) is some(own) => own
      "murals" => if @register_edit is some((from, to)) { murals.replace(from, to) } else { murals }
      "buildings" => buildings
      "applications" if has_changed => applications
        .replace(`"41"`, `"42"`)
        .replace(`cannery", "status": "approved"`, `cannery", "status": "withdrawn"`)
      "applications" => applications
      "revisions" if has_changed => revisions.replace(`"41"`, `"42"`).replace("draft", "active")
      "revisions" => revisions
      else => return FakeResponse { status: 404 }
    }

    start = (request.query.get("cursor") else "0").to_int() else return FakeResponse { status: 400 }
    FakeResponse { body: page_of(whole, start) }
  }
}

fn City.change_after(edit self, calls: Int) { @changes_after = @permit_calls + calls }
fn City.edit_register(edit self, from: Str, to: Str) { @register_edit = (from, to) }
fn City.set_list(edit self, name: Str, list: Str) { @lists[name] = list }

with Peers = City {}

data Page is json.Json { version: Text, total: Int, items: List<json.RawJson>, next: Text? }

fn page_of(list: Str, start: Int) -> Text {
  whole = json.try_decode<Page>(list) else panic("the lists are JSON")
  end = min(start + 2, whole.total)
  next: Text? = if end < whole.total { "{end}" } else { none }
  json.encode(Page { ..whole, items: copy whole.items[start..end], next })
}

fn with_city(scene: fn()) {
  variables: [Str] = [
    "MURALS_URL={peer_address("register")}",
    "PERMITS_URL={peer_address("office")}",
  ]
  scenarios.run(main, autostart: false, settings: variables, scene)
}

test "it reports on the demo city" {
  with_city(() => {
    expect run_command("") == CommandResult { stdout: demo_report }
  })
}

test "whenever the permits change, the report is wholly from after the change" {
  with_city(() => {
    Peers.change_after(each(0..7))  // The two lists take seven calls.
    expect run_command("").stdout == """
      2027-07-12  Marigolds (M-3)
        Permit P-104, revision 1, covers it from 2027-07-12: Insulate the ground floor
        View from School Gate: 38% lost (480 of 1280 points)

      2027-09-06  The Heron (M-1)
        Permit P-102, revision 1, hides it from 2027-09-06: Market hall
        View from Market Square: 43% lost (1340 of 3100 points, with 100 more already hidden)
        View from Mill Bridge: 0% lost (0 of 3112 points, with 88 more already hidden)

      Murals threatened: 2 of 4.

      """
  })
}

test "whatever fails, it prints the whole report or none of it" {
  with_city(() => {
    set_peer(each("register", "office"), :flaky(30))
    run = simulate(only: [], () => run_command(""))
    expect (run.exit_code, run.stdout) == (0, demo_report) or (run.exit_code, run.stdout) == (1, "")
  })
}

test "a list that can't be read is named, and there's no report" {
  with_city(() => {
    (peer, path, name) = each(
      ("register", "/murals", "the mural register"),
      ("office", "/applications", "the permit office"),
      ("office", "/revisions", "the permit office"),
      ("office", "/buildings", "the permit office"),
    )
    failure = each(Behavior { response: :status(503) }, Behavior { body: "<html>" })
    set_peer_behavior(peer, Behavior { ..failure, path })
    run = run_command(each("", "--breakdown"))
    expect run.exit_code == 1 and run.stdout == "" and run.stderr.contains("murals: {name}: {path}")
  })
}

test "a mural that's recorded inside its own building gets a warning" {
  with_city(() => {
    Peers.edit_register(`[600, 0], "right": [610, 0]`, `[600, 2], "right": [610, 2]`)
    expect run_command("") == CommandResult {
      stdout: demo_report,
      stderr: warned([
        "mural M-4 can't be seen from Elm Street today",
        "mural M-4 is on no standing wall",
      ]),
    }
  })
}

test "a warning can't steer the terminal" {
  with_city(() => {
    Peers.edit_register(
      `"Mill Bridge", "position": [60, -30], "eye_height": 6`,
      `"\u001b[2J\n", "position": [18, -9], "eye_height": 1`,
    )
    expect run_command("").stderr
      == "murals: warning: mural M-1 can't be seen from \\x1b[2J\\x0a today\n"
  })
}

test "it needs both addresses, and takes no arguments" {
  scenarios.run(main, autostart: false, settings: ["MURALS_URL=https://murals.example"], () => {
    expect run_command("")
      == CommandResult { exit_code: 2, stderr: "murals: PERMITS_URL isn't set\n" }
    expect run_command("extra").exit_code == 2
    expect run_command("--help").stdout.contains("PERMITS_URL")
  })
}

// ## Small towns, with one mural

fn street() -> Spot { spot("Street", 5, 20, eye_height: 1.6) }
fn tower() -> Work { :build(box((-5, 15), (8, 12), 20)) }

fn mural_m(spots: [Spot] = [street()]) -> Mural {
  Mural { id: "M", title: "Mural M", wall: south_wall(), spots }
}

// Permit Pn, which is approved.
fn filed(works: [Work], n: Int = 0, starts: Str = "2027-05-01", number: Int = 1) -> Project {
  work_starts = time.Date.parse(starts) else panic("a test's dates exist")
  revision = Revision { permit: "P{n}", number, status: :active, work_starts, works }
  Project { title: "Work {n}", status: :approved, revision: Frozen.of(revision) }
}

fn set_town(projects: [Project], standing: [Building] = [host()], register: [Mural] = [mural_m()]) {
  Peers.set_list("murals", records.murals(register))
  Peers.set_list("buildings", records.buildings(standing))
  Peers.set_list("applications", records.applications(projects))
  Peers.set_list("revisions", records.revisions(projects))
}

// Runs the plain report on a town where P0 does this work.
fn run_town(
  works: [Work],
  standing: [Building] = [host()],
  mural: Mural = mural_m(),
) -> CommandResult {
  set_town([filed(works)], standing, [mural])
  run_command("")
}

const unlisted: Str = "Murals threatened: 0 of 1.\n"
const no_wall: Str = "mural M is on no standing wall"
const close_resurfacing: Str = "permit P0 has a resurfacing within half a meter of mural M"
const close_demolition: Str = "permit P0 has a demolition within half a meter of mural M"

// The report, if P0 is the one threat.
fn listed(verb: Str, views: [Str]) -> Text {
  "2027-05-01  Mural M (M)\n  Permit P0, revision 1, {verb} it from 2027-05-01: Work 0\n"
    + views.map(view => "  View from {view}\n").join("")
    + "\nMurals threatened: 1 of 1.\n"
}

fn warned(warnings: [Str]) -> Text {
  warnings.map(warning => "murals: warning: {warning}\n").join("")
}

// P0 is the one threat, and takes this much of the view from the street.
fn taken(verb: Str, share: Str = "100% lost (800 of 800 points)") -> CommandResult {
  CommandResult { stdout: listed(verb, ["Street: {share}"]) }
}

// M is neither listed nor warned of.
fn safe() -> CommandResult { CommandResult { stdout: unlisted } }

fn only_warned(warnings: [Str]) -> CommandResult {
  CommandResult { stdout: unlisted, stderr: warned(warnings) }
}

// The host, enlarged to the right and with a wing there. Its painted face is `out` from the mural.
fn winged(out: F64 = 0.0) -> Building {
  corners = [(0, -12), (0, 0), (11, 0), (11, 3), (14, 3), (14, 0), (20, 0), (20, -12)]
  Building { outline: corners.map(corner => at(F64(corner.0), F64(corner.1) + out)), height: 8_000 }
}

fn with_pavement(along: F64) -> Mural {
  mural_m([street(), spot("Pavement", along, 2, eye_height: 1.6)])
}

test "a new wing in the painted building's outline hides the mural from that side" {
  with_city(() => {
    views: [Str] = ["Street: 0% lost (0 of 800 points)", "Pavement: 100% lost (800 of 800 points)"]
    expect run_town([:build(winged())], mural: with_pavement(60))
      == CommandResult { stdout: listed("hides", views) }
    expect run_town([:build(winged(out: 0.3))], mural: with_pavement(-50)) == safe()
  })
}

test "what a standing wing hides is no new loss" {
  with_city(() => {
    expect run_town([cladding(0, 10)], [winged()], with_pavement(60)) == CommandResult {
      stdout: listed("covers", [
        "Street: 100% lost (800 of 800 points)",
        "Pavement: already hidden",
      ]),
      stderr: warned(["mural M can't be seen from Pavement today"]),
    }
  })
}

// The lot in front is cleared, as far as `back` out from the mural.
fn clearing(back: F64) -> Work { :demolish(rectangle((-5, 15), (back, 30))) }

test "a painting inside a cleared lot is demolished, though its wall isn't listed" {
  with_city(() => {
    expect run_town([clearing(-0.3)], standing: []) == CommandResult {
      stdout: listed("demolishes", ["Street: 100% lost (800 of 800 points)"]),
      stderr: warned([no_wall]),
    }
  })
}

test "a demolition that may or may not take the painted wall gets a warning" {
  with_city(() => {
    doubt = only_warned([close_demolition])
    expect run_town([clearing(-0.3)]) == doubt

    (wall, shed) = (box((0, 10), (-0.25, 0), 5), box((0, 10), (-5, -0.25), 3))
    expect run_town([clearing(-0.25)], [wall, shed]) == doubt
  })
}

test "a mural with no spots and no wall gets a warning for each" {
  with_city(() => {
    expect run_town([tower()], [host(-0.7)], mural_m([]))
      == only_warned(["mural M has no viewing spots", no_wall])
  })
}

fn moved(point: Point) -> Point {
  Point { x: point.x + 500_000_123, y: point.y + 5_400_000_237 }
}

fn moved_building(building: Building) -> Building {
  Building { ..building, outline: building.outline.map(moved) }
}

test "a centimeter still tells hidden from covered, far out on a national grid" {
  with_city(() => {
    wall = Wall(moved(at(0, 0)), moved(at(10, 0)), 0, 5_000)
    mural = Mural { ..mural_m([]), wall, spots: [spot_at(wall, "Street", moved(at(5, 20)), 1_600)] }

    work = Work.build(moved_building(box((0, 10), (1.01, 3), 8)))
    expect run_town([work], [moved_building(host())], mural) == taken("hides")
  })
}

test "heights may be below the shared level" {
  with_city(() => {
    wall = Wall(at(0, 0), at(10, 0), -10_000, -5_000)
    mural = Mural { ..mural_m([spot("Street", 5, 20, eye_height: -8.4)]), wall }
    standing = [box((0, 10), (-12, 0), -2), box((-5, 15), (14, 16), -9)]
    expect run_town([tower()], standing, mural) == taken("hides")
  })
}

test "a mural's fourth spot counts, and so does an outline's tenth corner" {
  with_city(() => {
    close_up =
      [("A", 2.0), ("B", 5.0), ("C", 8.0)].map(((name, along)) => spot(name, along, 5, 1.6))
    far_end = [(30, 8), (30, 12), (28, 12), (28, 13), (26, 13), (26, 12)]
    corners = far_end[..] + [(5, 12), (-5, 12), (-5, 8), (5, 8)]
    outline = corners.map(corner => at(F64(corner.0), F64(corner.1)))
    work = Work.build(Building { outline, height: 20_000 })
    expect run_town([work], mural: mural_m(close_up + [street()])) == CommandResult {
      stdout: listed("hides", [
        "A: 0% lost (0 of 800 points)",
        "B: 0% lost (0 of 800 points)",
        "C: 0% lost (0 of 800 points)",
        "Street: 100% lost (800 of 800 points)",
      ]),
    }
  })
}

test "all four permits that hide a mural are printed, by date" {
  with_city(() => {
    months = [7, 5, 8, 6]
    set_town(List.filled_by(4, n => filed([tower()], n, "2027-0{months[n]}-01")))
    expect run_command("") == CommandResult {
      stdout: """
        2027-05-01  Mural M (M)
          Permit P1, revision 1, hides it from 2027-05-01: Work 1
          Permit P3, revision 1, hides it from 2027-06-01: Work 3
          Permit P0, revision 1, hides it from 2027-07-01: Work 0
          Permit P2, revision 1, hides it from 2027-08-01: Work 2
          View from Street: 100% lost (800 of 800 points)

        Murals threatened: 1 of 1.

        """,
    }
  })
}

test "a building's id can't be used twice" {
  with_city(() => {
    set_town([])
    Peers.set_list("buildings", records.buildings([host(), host()]).replace("B1", "B0"))
    expect run_command("") == CommandResult {
      exit_code: 1,
      stderr: "murals: the permit office: /buildings has B0 twice\n",
    }
  })
}

// ## Close to the painted wall

// The host, with the middle of its front this far out from the mural.
fn bowed(out: F64) -> Building {
  outline = [at(0, 0), at(3, out), at(7, out), at(10, 0), at(10, -12), at(0, -12)]
  Building { outline, height: 8_000 }
}

test "a mural that's only partly on a standing wall gets a warning" {
  with_city(() => {
    partly = only_warned(["mural M is only partly on a standing wall"])
    expect run_town([:build(box((3.5, 6.5), (4, 6), 8))], [bowed(0.7)]) == partly
    expect run_town([:demolish(bowed(-0.7).outline)], [bowed(-0.7)]) == CommandResult {
      ..taken("demolishes", "45% lost (360 of 800 points)"),
      stderr: partly.stderr,
    }

    (set_back, side_fence) = (host(-1), box((9.8, 10), (-1, 0.3), 2))
    expect run_town([:demolish(set_back.outline)], [set_back, side_fence]) == partly
    expect run_town([], [box((0.4, 10.4), (-12, 0), 8)]) == safe()
  })
}

test "a garden wall doesn't carry a painting that's far above it" {
  with_city(() => {
    (building, garden_wall) = (box((0, 10), (-12, -1), 15), box((0, 10), (-0.2, 0), 1))
    expect run_town([:demolish(building.outline)], [building, garden_wall], high_up(mural_m()))
      == only_warned([no_wall])
    expect run_town([:demolish(garden_wall.outline)], [building, garden_wall], high_up(mural_m()))
      == CommandResult { ..taken("demolishes"), stderr: warned([no_wall]) }
  })
}

test "a shed's demolition isn't blamed for a painting that's on the wall above it" {
  with_city(() => {
    (wall, shed) = (box((0, 10), (-0.2, 0), 12), box((0, 10), (-5, -0.2), 3))
    expect run_town([:demolish(shed.outline)], [wall, shed], high_up(mural_m()))
      == only_warned([close_demolition])
    expect run_town([:demolish(rectangle((0, 10), (-5, 0)))], [wall, shed], high_up(mural_m()))
      == taken("demolishes")
    expect run_town([:demolish(host().outline)], [host()], high_up(mural_m()))
      == taken("demolishes")
  })
}

test "work on the building under a small mosaic gets a warning, if the servers differ along the wall" {
  with_city(() => {
    wall = Wall(at(0, 0), at(0.4, 0), 1_000, 1_400)
    mosaic = Mural { ..mural_m([]), wall, spots: [spot_at(wall, "Street", at(0.2, 5), 1_600)] }
    (building, neighbor) = (box((0.4, 10.4), (-12, 0), 8), box((-9.6, 0.4), (-12, 0), 8))
    projects = [filed([cladding(0.4, 10.4)]), filed([:demolish(building.outline)], 1)]
    set_town(projects, [building, neighbor], [mosaic])
    expect run_command("") == only_warned([
      "permit P1 has a demolition within half a meter of mural M",
      close_resurfacing,
    ])
    expect run_command("--until 2027-04-30")
      == CommandResult { stdout: "Murals threatened by 2027-04-30: 0 of 1.\n" }
  })
}

test "clearing a neighbor that touches the painting gets a warning, and work further off doesn't" {
  with_city(() => {
    expect run_town([:demolish(rectangle((10, 20), (-12, 0)))]) == only_warned([close_demolition])
    expect run_town([:demolish(rectangle((10.5, 20), (-12, 0)))]) == safe()
    expect run_town([cladding(0, 10, bottom: 6)]) == safe()
  })
}

test "a wall that's built against the painted face covers it, though the servers differ" {
  with_city(() => {
    expect run_town([:build(box((0, 10), (-0.1, 0.1), 6))], [host(-0.1)]) == taken("covers")
    expect run_town([:build(box((0, 10), (-0.4, 0.4), 6))], [host(-0.4)]) == taken("covers")
    expect run_town([:build(box((0, 5), (-0.4, -0.2), 6))], [host(-0.4)])
      == taken("covers", "50% lost (400 of 800 points)")
  })
}

test "added stories, a standing wall and a raised one keep their allowance" {
  with_city(() => {
    expect run_town([:build(box((0, 10), (-12, 0.1), 20))], [host(-0.1)]) == safe()
    expect run_town([tower()], [host(-0.1), box((0, 10), (-0.1, 0.1), 6)]) == taken("hides")

    (wall, shed) = (box((0, 10), (-0.25, 0), 5), box((0, 10), (-5, -0.25), 3))
    expect run_town([:build(Building { ..wall, height: 7_000 })], [wall, shed]) == safe()
  })
}

test "a fence behind the painted wall isn't blamed, though it's in front of the register's line" {
  with_city(() => {
    wall = box((0, 10), (0.1, 0.3), 5)
    expect run_town([:build(box((0, 10), (0, 0.1), 6))], [wall]) == safe()
    expect run_town([:build(box((-20, 30), (0, 0.1), 6))], [wall], with_pavement(60)) == safe()
    expect run_town([:build(box((0, 10), (0.3, 0.4), 6))], [wall]) == taken("covers")
  })
}

test "a wall that ends exactly half a meter behind the register's line carries nothing" {
  with_city(() => {
    expect run_town([:build(box((0, 10), (-0.5, -0.3), 6))], [host(-0.5)]) == only_warned([no_wall])
    expect run_town([:build(box((0, 10), (-0.499, -0.3), 6))], [host(-0.499)]) == taken("covers")
  })
}

test "the meter for covered goes by the register's line, and not by the face" {
  with_city(() => {
    expect run_town([:build(box((0, 10), (0.9, 3), 9))], [host(-0.4)]) == taken("covers")
    expect run_town([:build(box((0, 10), (1.1, 3), 9))], [host(0.4)]) == taken("hides")
  })
}

test "sight lines end on the register's line, and not on the face" {
  with_city(() => {
    terrace = box((0, 20), (-12, -0.4), 8)
    mural = mural_m([spot("Pavement", 60, 2, eye_height: 1.6)])
    expect run_town([:build(box((11, 14), (-0.4, -0.1), 9))], [terrace], mural) == safe()
    expect run_town([:build(box((11, 14), (-0.4, 0.4), 9))], [terrace], mural)
      == CommandResult { stdout: listed("hides", ["Pavement: 100% lost (800 of 800 points)"]) }
  })
}

test "a wall carries a painting that starts up to half a meter above its roof" {
  with_city(() => {
    (height, outcome) = each((5_500, safe()), (5_499, only_warned([no_wall])))
    set_town([], [Building { ..host(), height }], [high_up(mural_m())])
    expect run_command("") == outcome
  })
}

test "being named for hiding a mural settles a close resurfacing, but not a close demolition" {
  with_city(() => {
    next_door: [Work] = [:demolish(rectangle((10, 20), (-12, 0))), cladding(10, 20)]
    expect run_town(next_door) == only_warned([close_demolition, close_resurfacing])
    expect run_town(next_door + [tower()])
      == CommandResult { ..taken("hides"), stderr: warned([close_demolition]) }
  })
}

test "a painting that spans an archway loses just the part that's on the demolished side" {
  with_city(() => {
    (left, right) = (box((0, 4), (-12, 0), 8), box((6, 10), (-12, 0), 8))
    expect run_town([:demolish(left.outline)], [left, right]) == CommandResult {
      ..taken("demolishes", "40% lost (320 of 800 points)"),
      stderr: warned(["mural M is only partly on a standing wall"]),
    }
  })
}

// ## The breakdown

test "the help mentions the breakdown" {
  with_city(() => { expect run_command("--help").stdout.contains("--breakdown") })
}

test "it breaks down the demo city's losses" {
  with_city(() => {
    expect run_command("--breakdown") == CommandResult { stdout: demo_breakdown }
  })
}

// This also checks that the option does nothing but add its lines.
fn run_breakdown() -> CommandResult {
  run = run_command("--breakdown")
  (listings, _) = run.stdout.cut_text("\nPending permits to object to")
  kept = listings.lines().filter(line => not line.starts_with("    "))
  expect run_command("") == CommandResult { ..run, stdout: "{kept.join("\n")}\n" }
  run
}

test "a small patch and a later demolition each have their own date" {
  with_city(() => {
    patch = filed([cladding(0, 1, top: 1)], starts: "2027-02-01")
    demolition = filed([:demolish(host().outline)], 1, "2029-01-01")
    both = """
      2027-02-01  Mural M (M)
        Permit P0, revision 1, covers it from 2027-02-01: Work 0
        Permit P1, revision 1, demolishes it from 2029-01-01: Work 1
        View from Street: 100% lost (800 of 800 points)
          Lost by 2027-02-01: 2% (16 of 800)
          Lost by 2029-01-01: 100% (800 of 800)
          Permit P0 (approved) takes 2% (16 of 800), and stopping it saves 0% (0 of 800)
      """
    set_town([patch, pending(demolition)])
    expect run_breakdown() == CommandResult {
      stdout: """
        {both}
            Permit P1 (pending) takes 100% (800 of 800), and stopping it saves 98% (784 of 800)
            Stopping every pending permit saves 98% (784 of 800)

        Murals threatened: 1 of 1.

        Pending permits to object to: 1.
        2029-01-01  Permit P1, revision 1: Work 1
          demolishes Mural M (M); other threats: 1 approved, 0 pending

        """,
    }

    set_town([patch, demolition])
    expect run_breakdown() == CommandResult {
      stdout: """
        {both}
            Permit P1 (approved) takes 100% (800 of 800), and stopping it saves 98% (784 of 800)

        Murals threatened: 1 of 1.

        Pending permits to object to: 0.

        """,
    }
  })
}

test "of two towers, stopping either saves nothing, and stopping both saves everything" {
  with_city(() => {
    set_town([0, 1].map(n => pending(filed([tower()], n))))
    expect run_breakdown() == CommandResult {
      stdout: """
        2027-05-01  Mural M (M)
          Permit P0, revision 1, hides it from 2027-05-01: Work 0
          Permit P1, revision 1, hides it from 2027-05-01: Work 1
          View from Street: 100% lost (800 of 800 points)
            Lost by 2027-05-01: 100% (800 of 800)
            Permit P0 (pending) takes 100% (800 of 800), and stopping it saves 0% (0 of 800)
            Permit P1 (pending) takes 100% (800 of 800), and stopping it saves 0% (0 of 800)
            Stopping every pending permit saves 100% (800 of 800)

        Murals threatened: 1 of 1.

        Pending permits to object to: 2.
        2027-05-01  Permit P0, revision 1: Work 0
          hides Mural M (M); other threats: 0 approved, 1 pending
        2027-05-01  Permit P1, revision 1: Work 1
          hides Mural M (M); other threats: 0 approved, 1 pending

        """,
    }
  })
}

test "overlapping permits come by date, and a date has a line only if the loss grows" {
  with_city(() => {
    projects = [
      pending(filed([cladding(0, 1)], starts: "2027-09-01")),
      pending(filed([cladding(5, 9)], 1)),
      filed([cladding(0, 4)], 2, "2027-03-01"),
      pending(filed([cladding(3, 7)], 3)),
    ]
    set_town(projects)
    expect run_breakdown() == CommandResult {
      stdout: """
        2027-03-01  Mural M (M)
          Permit P2, revision 1, covers it from 2027-03-01: Work 2
          Permit P1, revision 1, covers it from 2027-05-01: Work 1
          Permit P3, revision 1, covers it from 2027-05-01: Work 3
          Permit P0, revision 1, covers it from 2027-09-01: Work 0
          View from Street: 90% lost (720 of 800 points)
            Lost by 2027-03-01: 40% (320 of 800)
            Lost by 2027-05-01: 90% (720 of 800)
            Permit P2 (approved) takes 40% (320 of 800), and stopping it saves 20% (160 of 800)
            Permit P1 (pending) takes 40% (320 of 800), and stopping it saves 20% (160 of 800)
            Permit P3 (pending) takes 40% (320 of 800), and stopping it saves 10% (80 of 800)
            Permit P0 (pending) takes 10% (80 of 800), and stopping it saves 0% (0 of 800)
            Stopping every pending permit saves 50% (400 of 800)

        Murals threatened: 1 of 1.

        Pending permits to object to: 3.
        2027-05-01  Permit P1, revision 1: Work 1
          covers Mural M (M); other threats: 1 approved, 2 pending
        2027-05-01  Permit P3, revision 1: Work 3
          covers Mural M (M); other threats: 1 approved, 2 pending
        2027-09-01  Permit P0, revision 1: Work 0
          covers Mural M (M); other threats: 1 approved, 2 pending

        """,
    }
  })
}

test "stopping a permit stops all of its work, and brings back no earlier revision" {
  with_city(() => {
    earlier = pending(filed([tower()], starts: "2027-02-01"))
    latest = pending(filed([cladding(0, 4), cladding(2, 5)], number: 2))
    denied = filed([tower()], 1)
    set_town([earlier, latest, denied])
    Peers.set_list(
      "applications",
      records.applications([latest, denied]).replace("approved", "denied"),
    )
    expect run_breakdown() == CommandResult {
      stdout: """
        2027-05-01  Mural M (M)
          Permit P0, revision 2, covers it from 2027-05-01: Work 0
          View from Street: 50% lost (400 of 800 points)
            Lost by 2027-05-01: 50% (400 of 800)
            Permit P0 (pending) takes 50% (400 of 800), and stopping it saves 50% (400 of 800)
            Stopping every pending permit saves 50% (400 of 800)

        Murals threatened: 1 of 1.

        Pending permits to object to: 1.
        2027-05-01  Permit P0, revision 2: Work 0
          covers Mural M (M); no other threat

        """,
    }
  })
}

test "a permit whose harm no spot sees is under no view, but is still one to object to" {
  with_city(() => {
    projects = [
      pending(filed([cladding(0, 5)], starts: "2027-03-01")),
      filed([cladding(2.5, 7.5)], 1),
    ]
    mural = mural_m([street(), spot("Yard", 2, 11, eye_height: 1.6)])
    set_town(projects, [host(), box((-5, 5), (10, 12), 20)], [mural])
    expect run_breakdown() == CommandResult {
      stdout: """
        2027-03-01  Mural M (M)
          Permit P0, revision 1, covers it from 2027-03-01: Work 0
          Permit P1, revision 1, covers it from 2027-05-01: Work 1
          View from Street: 50% lost (200 of 400 points, with 400 more already hidden)
            Lost by 2027-05-01: 50% (200 of 400)
            Permit P1 (approved) takes 50% (200 of 400), and stopping it saves 50% (200 of 400)
          View from Yard: already hidden

        Murals threatened: 1 of 1.

        Pending permits to object to: 1.
        2027-03-01  Permit P0, revision 1: Work 0
          covers Mural M (M); other threats: 1 approved, 0 pending

        """,
      stderr: warned(["mural M can't be seen from Yard today"]),
    }
  })
}

test "one point is never rounded away, whether it's left or saved" {
  with_city(() => {
    projects = [
      filed([cladding(0.25, 10), cladding(0, 0.25, bottom: 0.25)]),
      pending(filed([tower()], 1, "2027-06-01")),
    ]
    set_town(projects)
    expect run_breakdown() == CommandResult {
      stdout: """
        2027-05-01  Mural M (M)
          Permit P0, revision 1, covers it from 2027-05-01: Work 0
          Permit P1, revision 1, hides it from 2027-06-01: Work 1
          View from Street: 100% lost (800 of 800 points)
            Lost by 2027-05-01: 99% (799 of 800)
            Lost by 2027-06-01: 100% (800 of 800)
            Permit P0 (approved) takes 99% (799 of 800), and stopping it saves 0% (0 of 800)
            Permit P1 (pending) takes 100% (800 of 800), and stopping it saves 1% (1 of 800)
            Stopping every pending permit saves 1% (1 of 800)

        Murals threatened: 1 of 1.

        Pending permits to object to: 1.
        2027-06-01  Permit P1, revision 1: Work 1
          hides Mural M (M); other threats: 1 approved, 0 pending

        """,
    }
  })
}

test "a permit's murals come in the report's order, each with its own other threats" {
  with_city(() => {
    terrace = box((0, 30), (-12, 0), 8)
    wall = Wall(at(20, 0), at(30, 0), 0, 5_000)
    register = [mural_m(), Mural { id: "N", title: "Mural N", wall, spots: [] }]
    projects = [
      pending(filed([:demolish(terrace.outline)], starts: "2027-06-01")),
      pending(filed([cladding(20, 22)], 1, "2027-04-01")),
    ]
    set_town(projects, [terrace], register)
    expect run_breakdown() == CommandResult {
      stdout: """
        2027-04-01  Mural N (N)
          Permit P1, revision 1, covers it from 2027-04-01: Work 1
          Permit P0, revision 1, demolishes it from 2027-06-01: Work 0

        2027-06-01  Mural M (M)
          Permit P0, revision 1, demolishes it from 2027-06-01: Work 0
          View from Street: 100% lost (800 of 800 points)
            Lost by 2027-06-01: 100% (800 of 800)
            Permit P0 (pending) takes 100% (800 of 800), and stopping it saves 100% (800 of 800)
            Stopping every pending permit saves 100% (800 of 800)

        Murals threatened: 2 of 2.

        Pending permits to object to: 2.
        2027-04-01  Permit P1, revision 1: Work 1
          covers Mural N (N); other threats: 0 approved, 1 pending
        2027-06-01  Permit P0, revision 1: Work 0
          demolishes Mural N (N); other threats: 0 approved, 1 pending
          demolishes Mural M (M); no other threat

        """,
      stderr: warned(["mural N has no viewing spots"]),
    }
  })
}

// ## Looking only as far as a date

test "the help mentions --until" {
  with_city(() => { expect run_command("--help").stdout.contains("--until DATE") })
}

test "it reports on the demo city as far as the end of June" {
  with_city(() => {
    expect run_command("--until 2027-06-30") == CommandResult { stdout: demo_until }
  })
}

test "work that starts on the date counts, and the next day's doesn't" {
  with_city(() => {
    set_town([filed([cladding(0, 4)]), filed([:demolish(host().outline)], 1, "2027-05-02")])
    expect run_command("--until 2027-04-30")
      == CommandResult { stdout: "Murals threatened by 2027-04-30: 0 of 1.\n" }
    expect run_command("--until 2027-05-01") == CommandResult {
      stdout: """
        2027-05-01  Mural M (M)
          Permit P0, revision 1, covers it from 2027-05-01: Work 0
          View from Street: 40% lost (320 of 800 points)

        Murals threatened by 2027-05-01: 1 of 1.

        """,
    }

    expect run_command("--until 2027-05-02") == CommandResult {
      stdout: """
        2027-05-01  Mural M (M)
          Permit P0, revision 1, covers it from 2027-05-01: Work 0
          Permit P1, revision 1, demolishes it from 2027-05-02: Work 1
          View from Street: 100% lost (800 of 800 points)

        Murals threatened by 2027-05-02: 1 of 1.

        """,
    }
  })
}

test "savings and objections come from the work that starts by the date" {
  with_city(() => {
    set_town([
      pending(filed([cladding(0, 5)], starts: "2027-03-01")),
      filed([cladding(4, 6)], 1, "2027-04-01"),
      pending(filed([tower()], 2, "2028-03-01")),
    ])
    options = each("--until 2028-02-29 --breakdown", "--breakdown --until 2028-02-29")
    expect run_command(options) == CommandResult {
      stdout: """
        2027-03-01  Mural M (M)
          Permit P0, revision 1, covers it from 2027-03-01: Work 0
          Permit P1, revision 1, covers it from 2027-04-01: Work 1
          View from Street: 60% lost (480 of 800 points)
            Lost by 2027-03-01: 50% (400 of 800)
            Lost by 2027-04-01: 60% (480 of 800)
            Permit P0 (pending) takes 50% (400 of 800), and stopping it saves 40% (320 of 800)
            Permit P1 (approved) takes 20% (160 of 800), and stopping it saves 10% (80 of 800)
            Stopping every pending permit saves 40% (320 of 800)

        Murals threatened by 2028-02-29: 1 of 1.

        Pending permits to object to: 1.
        2027-03-01  Permit P0, revision 1: Work 0
          covers Mural M (M); other threats: 1 approved, 0 pending

        """,
    }
  })
}

test "an empty register has just the two counts" {
  with_city(() => {
    set_town([filed([tower()])], register: [])
    expect run_command("--breakdown --until 2027-06-30") == CommandResult {
      stdout: "Murals threatened by 2027-06-30: 0 of 0.\n\nPending permits to object to: 0.\n",
    }
  })
}

test "a later demolition gets no warning, but the mural's own warnings stay" {
  with_city(() => {
    demolition = filed([:demolish(rectangle((0, 10), (0.3, 5)))])
    set_town([demolition], register: [mural_m([])])
    expect run_command("--until 2027-04-30") == CommandResult {
      stdout: "Murals threatened by 2027-04-30: 0 of 1.\n",
      stderr: warned(["mural M has no viewing spots"]),
    }

    expect run_command("--until 2027-05-01") == CommandResult {
      stdout: "Murals threatened by 2027-05-01: 0 of 1.\n",
      stderr: warned(["mural M has no viewing spots", close_demolition]),
    }

    set_town([demolition], [box((-5, 15), (8, 12), 20)])
    expect run_command("--until 2027-04-30").stderr
      == warned(["mural M can't be seen from Street today", no_wall])
  })
}

test "the date may be in the past" {
  with_city(() => {
    set_town([filed([tower()], starts: "2020-01-01")])
    expect run_command("--until 2020-06-30") == CommandResult {
      stdout: """
        2020-01-01  Mural M (M)
          Permit P0, revision 1, hides it from 2020-01-01: Work 0
          View from Street: 100% lost (800 of 800 points)

        Murals threatened by 2020-06-30: 1 of 1.

        """,
    }
  })
}

test "a permit whose work was put off doesn't fall back on its earlier revision" {
  with_city(() => {
    // P-101's revision 1 is still active, and would hide The Heron from 2027-02-01.
    expect run_command("--until 2027-04-01") == CommandResult {
      stdout: """
        2027-03-15  Night Shift (M-2)
          Permit P-103, revision 1, demolishes it from 2027-03-15: Clear the old cannery
          View from Dock Road: 100% lost (1152 of 1152 points)

        Murals threatened by 2027-04-01: 1 of 4.

        """,
    }
  })
}

test "a date that's missing or isn't real is a bad setting, and no server is asked" {
  with_city(() => {
    date = each("", "2027-02-29", "2027-6-30", "30/06/2027", "tomorrow", "20270630", "--breakdown")
    run = run_command("--until {date}")
    expect run.exit_code == 2 and run.stdout == "" and run.stderr.contains("--until")
    expect Peers.respond.calls.is_empty()

    expect run_command("--until 2028-02-29").exit_code == 0
    expect not Peers.respond.calls.is_empty()
  })
}

test "of two dates, the last is used" {
  with_city(() => {
    expect run_command("--until 2030-01-01 --until 2027-06-30").stdout == demo_until
  })
}

test "a bad record stops the run, however late its work starts" {
  with_city(() => {
    projects = [filed([tower()], starts: "2030-01-01")]
    set_town(projects)
    Peers.set_list("revisions", records.revisions(projects).replace("build", "excavate"))
    run = run_command("--until 2027-06-30")
    expect run.exit_code == 1 and run.stdout == "" and run.stderr.contains("works[0]")

    set_town(projects)
    Peers.set_list("applications", records.applications([]))
    expect run_command("--until 2027-06-30") == CommandResult {
      exit_code: 1,
      stderr: "murals: the permit office: permit P0 has a revision but no application\n",
    }
  })
}

type Day = Int where 1 <= it <= 4
type Along = Int where 0 <= it <= 7
type Plan = clad(Along) | build_tower | demolish_host | clear_lot
data Filing { day: Day, plan: Plan }

// `replaced` is the permit's first revision, which is still active.
data Permit { is_pending: Bool, replaced: Filing?, latest: Filing }

fn Permit.revised(self, n: Int, filing: Filing, number: Int) -> Project {
  work = match filing.plan {
    :clad(from) => cladding(F64(from), F64(from + 3))
    :build_tower => tower()
    :demolish_host => Work.demolish(host().outline)
    :clear_lot => Work.demolish(rectangle((0, 10), (0.3, 5)))
  }

  approved = filed([work], n, "2027-05-0{filing.day}", number)
  if @is_pending { pending(approved) } else { approved }
}

test "a date gives what the whole report would, if the later permits had never been filed" (
  town: [Permit; 4],
  last_day: Day,
  with_breakdown: Bool,
) {
  var latest = List<Project>(), replaced = List<Project>(), in_time = List<Project>()
  for n, one in town {
    latest.push(one.revised(n, one.latest, 2))
    if one.replaced is some(first) { replaced.push(one.revised(n, first, 1)) }
    if one.latest.day <= last_day { in_time.push(latest[n]) }
  }

  (date, options) = ("2027-05-0{last_day}", if with_breakdown { "--breakdown" } else { "" })
  with_city(() => {
    set_town(in_time)
    whole = run_command(options)
    expect whole.exit_code == 0

    set_town(latest)
    Peers.set_list("revisions", records.revisions(replaced + latest))
    expect run_command("--until {date} {options}") == CommandResult {
      ..whole,
      stdout: whole.stdout.replace("Murals threatened:", "Murals threatened by {date}:"),
    }
  })
}

test "if no work starts after the date, only the count's line changes" {
  with_city(() => {
    date = each("2027-09-06", "9999-12-31")  // The demo's last work starts on the first of these.
    (options, whole) = each(("", demo_report), ("--breakdown", demo_breakdown))
    expect run_command("--until {date} {options}") == CommandResult {
      stdout: whole.replace("Murals threatened:", "Murals threatened by {date}:"),
    }
  })
}
