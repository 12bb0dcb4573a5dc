// Puts the threatened murals in order, and words what would happen to them.
import printf
import time
import ./permits { Project }
import ./threats { Assessment, SpotView, Threat }
import ./views { View }

// A threatened mural. `at` is its position among the assessments.
data Listing { at: Size, first_work: time.Date }

spec fn is_earliest(date: time.Date, threats: [Threat]) -> Bool {
  (any threat in threats { threat.project.revision.work_starts == date })
    and every threat in threats { date <= threat.project.revision.work_starts }
}

// Murals whose work starts on the same day stay in the register's order.
fn listings(assessments: [Assessment]) -> List<Listing> {
  // Every threatened mural is listed, and no other.
  claim every at, assessment in assessments {
    assessment.threats.is_empty() != any listing in result { listing.at == at }
  }

  // Each is dated by its earliest work, and those dates are in order.
  claim every listing in result {
    listing.at < assessments.size
      and is_earliest(listing.first_work, assessments[listing.at].threats)
  }

  claim every i in 1..result.size { result[i - 1].first_work <= result[i].first_work }

  // None is listed twice, and a tie keeps the register's order.
  claim result.size == assessments.count(assessment => not assessment.threats.is_empty())
  claim every i in 1..result.size {
    if result[i - 1].first_work == result[i].first_work { result[i - 1].at < result[i].at }
  }

  var listed = List<Listing>()
  for at, assessment in assessments {
    invariant every listing in listed { listing.at < at }
    invariant every j in 0..listed.size {
      every i in 0..j { listed[i].at < listed[j].at }
    }

    first_work =
      assessment.threats.map(threat => threat.project.revision.work_starts).min() else continue
    listed.push(Listing { at, first_work })
  }

  listed.sort_by(listing => listing.first_work)
  listed
}

// `until` is the date after which work was left out of the assessments, if any was given.
pub fn report(assessments: [Assessment], until: time.Date? = none) -> Text {
  listed = listings(assessments)
  var lines = List<Text>()
  for listing in listed {
    lines.append(describe(assessments[listing.at], listing.first_work))
    lines.push("")
  }

  by_date = if until is some(date) { " by {date}" } else { "" }
  lines.push("Murals threatened{by_date}: {listed.size} of {assessments.size}.")
  printable(lines)
}

fn describe(assessment: Assessment, first_work: time.Date) -> List<Text> {
  // Under the heading, every threat and every view has a line, and only a breakdown adds more.
  claim result.size
    == 1 + assessment.threats.size + assessment.views.size + assessment.views.sum(breakdown_size)
  claim every threat in assessment.threats { result.has("  {describe_threat(threat)}") }

  in_order = assessment.threats.sorted_by(threat => threat.project.revision.work_starts)
  var lines: List<Text> = ["{first_work}  {assessment.mural.title} ({assessment.mural.id})"]
  for threat in in_order { lines.push("  {describe_threat(threat)}") }
  for seen in assessment.views {
    lines.push("  {describe_view(seen, assessment.sample_count)}")
    lines.append(describe_breakdown(seen))
  }

  lines
}

fn describe_threat(threat: Threat) -> Text {
  revision = threat.project.revision
  permit = "Permit {revision.permit}, revision {revision.number}"
  "{permit}, {threat.harm.verb} it from {revision.work_starts}: {threat.project.title}"
}

fn describe_view(seen: SpotView, sample_count: Size) -> Text {
  view = seen.view
  percent = view.percent_lost() else return "View from {seen.spot}: already hidden"
  hidden = sample_count - view.in_sight
  aside = if hidden > 0 { ", with {hidden} more already hidden" } else { "" }
  "View from {seen.spot}: {percent}% lost ({view.lost} of {view.in_sight} points{aside})"
}

spec fn breakdown_size(seen: SpotView) -> Int {
  found = seen.breakdown else return 0
  found.by_date.size
    + found.takers.size
    + Int(any taker in found.takers { taker.project.status is :pending })
}

fn describe_breakdown(seen: SpotView) -> List<Text> {
  claim result.size == breakdown_size(seen)

  found = seen.breakdown else return []
  var lines = found.by_date.map(step => "    Lost by {step.date}: {share(step.lost, seen.view)}")
  for taker in found.takers.sorted_by(taker => taker.project.revision.work_starts) {
    permit = "Permit {taker.project.revision.permit} ({taker.project.status.name})"
    (takes, saves) = (share(taker.takes, seen.view), share(taker.saves, seen.view))
    lines.push("    {permit} takes {takes}, and stopping it saves {saves}")
  }

  if found.takers.any(taker => taker.project.status is :pending) {
    lines.push("    Stopping every pending permit saves {share(found.pending_saves, seen.view)}")
  }

  lines
}

// Some of the points that a view has today, rounded as its loss is.
fn share(points: Size, view: View) -> Text {
  percent = View { ..view, lost: points }.percent_lost()
    else panic("a view that loses a point has one in sight")
  "{percent}% ({points} of {view.in_sight})"
}

// This follows the report. `projects` are all that were assessed, in the applications' order.
pub fn objections(assessments: [Assessment], projects: [Project]) -> Text {
  harms = pending_harms(assessments)
  targets = to_object_to(projects, harms)
  var lines: List<Text> = ["", "Pending permits to object to: {targets.size}."]
  for project in targets {
    revision = project.revision
    permit = "Permit {revision.permit}, revision {revision.number}"
    lines.push("{revision.work_starts}  {permit}: {project.title}")
    lines.extend(harms.get(revision.permit) else panic("a target does some harm"))
  }

  printable(lines)
}

fn to_object_to(projects: [Project], harms: Map<Text, List<Text>>) -> List<Project> {
  claim is_permutation(result, projects.filter(project => harms.has(project.revision.permit)))
  claim every i in 1..result.size {
    result[i - 1].revision.work_starts <= result[i].revision.work_starts
  }

  projects
    .filter(project => harms.has(project.revision.permit))
    .sorted_by(project => project.revision.work_starts)
}

spec fn is_pending_threat(permit: Text, assessment: Assessment) -> Bool {
  any threat in assessment.threats {
    threat.project.revision.permit == permit and threat.project.status is :pending
  }
}

// Each pending permit has a line for each mural that it's named for, in the report's order.
fn pending_harms(assessments: [Assessment]) -> Map<Text, List<Text>> {
  // No pending permit that threatens a mural is left out, and there's no other.
  claim every permit: Text {
    result.has(permit) == any assessment in assessments { is_pending_threat(permit, assessment) }
  }

  var harms = Map<Text, List<Text>>()
  listed = listings(assessments)
  for n, listing in listed {
    invariant every permit: Text {
      harms.has(permit)
        == any done in listed[..n] { is_pending_threat(permit, assessments[done.at]) }
    }

    Assessment { mural, threats, .. } = assessments[listing.at]
    pending = threats.filter(threat => threat.project.status is :pending)
    others = if threats.size == 1 {
      "no other threat"
    } else {
      "other threats: {threats.size - pending.size} approved, {pending.size - 1} pending"
    }

    spec before = harms
    for i, threat in pending {
      invariant every permit: Text {
        harms.has(permit)
          == (before.has(permit)
            or any done in pending[..i] { done.project.revision.permit == permit })
      }

      line = "  {threat.harm.verb} {mural.title} ({mural.id}); {others}"
      harms.get_or_insert(threat.project.revision.permit, []).push(line)
    }
  }

  harms
}

// Says which murals the records aren't enough to judge, so that someone can go and look.
pub fn warnings(assessments: [Assessment]) -> List<Text> { assessments.flat_map(warnings_about) }

fn warnings_about(assessment: Assessment) -> List<Text> {
  mural = "mural {assessment.mural.id}"

  // A spot that sees none of its mural can never lose anything. That often means that the register
  // has put one of them inside a building.
  var lines = assessment.views
    .filter(seen => seen.view.in_sight == 0)
    .map(seen => "{mural} can't be seen from {seen.spot} today")
  if assessment.mural.spots.is_empty() { lines.push("{mural} has no viewing spots") }
  match assessment.support {
    :whole => {}
    :partial => lines.push("{mural} is only partly on a standing wall")
    :missing => lines.push("{mural} is on no standing wall")
  }

  for project in assessment.doubtful_demolitions {
    lines.push("permit {project.revision.permit} has a demolition within half a meter of {mural}")
  }

  for project in assessment.doubtful_resurfacings {
    lines.push("permit {project.revision.permit} has a resurfacing within half a meter of {mural}")
  }

  lines
}

// Names come from other servers, so they mustn't be able to add a line or steer the terminal.
fn printable(lines: [Text]) -> Text {
  var text = ""
  for line in lines { text.add("{printf.replace_control_chars(line)}\n") }
  text
}
