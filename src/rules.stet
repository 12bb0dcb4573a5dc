// What a mural's assessment has to say, stated one point and one building at a time. None of this
// runs. The survey is proved against it, so it mustn't borrow the survey's shortcuts.
part proofs/losses, proofs/rules

import time
import ./breakdown { Breakdown, DatedLoss, Taker }
import ./carriers { as_carrier, low_middle }
import ./changes { Change }
import ./columns { Backing, Column, LowWalls, Sample, Stack }
import ./map { Building }
import ./permits { Project, Work }
import ./proofs/lists
import ./sight { Block, Eye }
import ./threats { Assessment, Harm, Mural, Support, Threat, WallWork }
import ./walls { Offset, Wall }

// ## The sample points

// The wall that carries a column is the rearmost building that could.
pub spec fn is_backing(found: Backing, wall: Wall, standing: [Block], along: Offset) -> Bool {
  (if found.carrier is some(carrier) {
    any block in standing { as_carrier(block, wall, along) == carrier }
  })
    and (if found.foremost_face is some(face) {
      any block in standing { as_carrier(block, wall, along)?.face == face }
    })
    and (if found.low_walls is some(low) {
      (any block in standing { low_middle(block, wall, along) == low.rearmost })
        and any block in standing { low_middle(block, wall, along) == low.foremost }
    })
    and (every block in standing {
      if as_carrier(block, wall, along) is some(other) {
        found.carrier is some(carrier)
          and carrier <= other
          and found.foremost_face is some(face)
          and other.face <= face
      }
    })
    and every block in standing {
      if low_middle(block, wall, along) is some(middle) {
        found.low_walls is some(low) and low.rearmost <= middle <= low.foremost
      }
    }
}

pub spec fn backing(wall: Wall, buildings: [Building], along: Offset) -> Backing {
  claim is_backing(result, wall, buildings.map(building => Block(wall, building)), along)

  candidates = buildings.filter_map(building => as_carrier(Block(wall, building), wall, along))
  lows = buildings.filter_map(building => low_middle(Block(wall, building), wall, along))
  Backing {
    carrier: candidates.min(),
    foremost_face: candidates.map(carrier => carrier.face).max(),
    low_walls: if lows.min() is some(rearmost) and lows.max() is some(foremost) {
      LowWalls { rearmost, foremost }
    } else {
      none
    },
  }
}

// The painting's sample points, each on the wall that carries it today.
pub spec fn samples(wall: Wall, buildings: [Building]) -> [Sample] {
  claim every sample in result {
    0 <= sample.column.along <= wall.length and wall.bottom <= sample.height <= wall.top
  }

  wall.alongs().flat_map(along => samples_at(wall, buildings, along))
}

pub spec fn samples_at(wall: Wall, buildings: [Building], along: Offset) -> [Sample] {
  column = Column { along, backing: backing(wall, buildings, along) }
  wall.heights().map(height => Sample { column, height })
}

// Each of the painting's columns has one stack, with every height.
pub spec fn are_stacks(stacks: [Stack], wall: Wall, standing: [Block]) -> Bool {
  stacks.size == wall.alongs().size and every at, stack in stacks {
    stack.column.along == wall.alongs()[at]
      and is_backing(stack.column.backing, wall, standing, stack.column.along)
      and stack.heights == wall.heights()
  }
}

// ## What a view loses

pub spec fn is_in_sight(wall: Wall, buildings: [Building], eye: Eye, sample: Sample) -> Bool {
  every building in buildings { not Block(wall, building).hides(eye, sample) }
}

pub spec fn takes(wall: Wall, project: Project, eye: Eye, sample: Sample) -> Bool {
  any work in project.revision.works { Change(wall, work).takes(eye, sample) }
}

pub spec fn is_taken(wall: Wall, projects: [Project], eye: Eye, point: Sample) -> Bool {
  any project in projects { takes(wall, project, eye, point) }
}

pub spec fn points_in_sight(wall: Wall, buildings: [Building], eye: Eye) -> Int {
  samples(wall, buildings).count(sample => is_in_sight(wall, buildings, eye, sample))
}

// A point that's already hidden isn't a loss, and any other counts once, however many take it.
pub spec fn points_lost(wall: Wall, buildings: [Building], projects: [Project], eye: Eye) -> Int {
  samples(wall, buildings).count(sample => {
    is_in_sight(wall, buildings, eye, sample)
      and any project in projects { takes(wall, project, eye, sample) }
  })
}

// Each spot has a view, under its own name and in the register's order.
pub spec fn has_right_views(found: Assessment, buildings: [Building], projects: [Project]) -> Bool {
  wall = found.mural.wall
  found.sample_count == samples(wall, buildings).size
    and found.views.size == found.mural.spots.size
    and every at, spot in found.mural.spots {
      found.views[at].spot == spot.name
        and found.views[at].view.in_sight == points_in_sight(wall, buildings, spot.eye)
        and found.views[at].view.lost == points_lost(wall, buildings, projects, spot.eye)
    }
}

// ## Who's named

// Work on the wall itself doesn't depend on the spots.
pub spec fn demolishes(wall: Wall, buildings: [Building], work: Work) -> Bool {
  any sample in samples(wall, buildings) { Change(wall, work).demolishes(sample.column) }
}

pub spec fn is_walled_in(wall: Wall, buildings: [Building], sample: Sample) -> Bool {
  any building in buildings { Block(wall, building).walls_in(sample) }
}

pub spec fn covers_point(wall: Wall, buildings: [Building], work: Work, sample: Sample) -> Bool {
  match Change(wall, work) {
    :demolition(_) => false
    :resurfacing(surface) => surface.has(sample)
    :building(new) => new.walls_in(sample) and not is_walled_in(wall, buildings, sample)
  }
}

pub spec fn covers(wall: Wall, buildings: [Building], work: Work) -> Bool {
  any sample in samples(wall, buildings) { covers_point(wall, buildings, work, sample) }
}

pub spec fn harms_view(wall: Wall, buildings: [Building], work: Work, eye: Eye) -> Bool {
  any sample in samples(wall, buildings) {
    is_in_sight(wall, buildings, eye, sample) and Change(wall, work).takes(eye, sample)
  }
}

pub spec fn takes_point_in_sight(mural: Mural, buildings: [Building], work: Work) -> Bool {
  any spot in mural.spots { harms_view(mural.wall, buildings, work, spot.eye) }
}

pub spec fn worst_harm(mural: Mural, buildings: [Building], project: Project) -> Harm? {
  works = project.revision.works
  if any work in works { demolishes(mural.wall, buildings, work) } { return :demolished }
  if any work in works { covers(mural.wall, buildings, work) } { return :covered }
  if any work in works { takes_point_in_sight(mural, buildings, work) } { return :hidden }
  none
}

// Each project that does any harm is named once, for its worst, and no other is named.
pub spec fn has_right_threats(
  found: Assessment,
  buildings: [Building],
  projects: [Project],
) -> Bool {
  found.threats.map(threat => threat.project)
      == projects.filter(project => worst_harm(found.mural, buildings, project) is not none)
    and every threat in found.threats {
      worst_harm(found.mural, buildings, threat.project) == threat.harm
    }
}

// Where a building carries the point, this goes by that building's face.
pub spec fn is_in_front(building: Building, wall: Wall, sample: Sample) -> Bool {
  any corner in building.outline {
    match sample.column.backing.carrier {
      some(carrier) => wall.place(corner).out > carrier.face
      none => walls.is_in_front(wall, corner)
    }
  }
}

// To hide a mural, a project has to build something with a corner in front of the painted wall. Any
// other harm takes that too, or else a demolition or a resurfacing.
pub spec fn may_blame(threat: Threat, wall: Wall, buildings: [Building]) -> Bool {
  any work in threat.project.revision.works {
    match work {
      :build(new) => any sample in samples(wall, buildings) { is_in_front(new, wall, sample) }
      :demolish(_) | :resurface(_) => threat.harm is not :hidden
    }
  }
}

// ## What's left in doubt

// It demolishes or resurfaces something within half a meter of a point.
pub spec fn is_close(wall: Wall, buildings: [Building], work: Work) -> Bool {
  any sample in samples(wall, buildings) { Change(wall, work).is_close_to_point(sample) }
}

// A close demolition is in doubt unless its project is named as demolishing the mural. A close
// resurfacing is unless its project is named at all.
pub spec fn is_in_doubt(
  kind: WallWork,
  mural: Mural,
  buildings: [Building],
  project: Project,
) -> Bool {
  (works, harm) = (project.revision.works, worst_harm(mural, buildings, project))
  match kind {
    :demolition => harm != :demolished and any work in works {
      work is :demolish(_) and is_close(mural.wall, buildings, work)
    }
    :resurfacing => harm is none and any work in works {
      work is :resurface(_) and is_close(mural.wall, buildings, work)
    }
  }
}

pub spec fn doubtful(
  kind: WallWork,
  mural: Mural,
  buildings: [Building],
  projects: [Project],
) -> [Project] {
  projects.filter(project => is_in_doubt(kind, mural, buildings, project))
}

// A point needs no wall if it's within half a meter of one of the painting's ends.
pub spec fn support(wall: Wall, buildings: [Building]) -> Support {
  points = samples(wall, buildings)
  if every point in points { point.column.backing.carrier is none } { return :missing }
  if every point in points {
    point.column.backing.carrier is not none
      or min(point.column.along, wall.length - point.column.along) <= 500
  } {
    :whole
  } else {
    :partial
  }
}

// What the warnings are made from. Each project that's in doubt for a kind of work is there once,
// in the projects' order.
pub spec fn has_right_doubts(
  found: Assessment,
  buildings: [Building],
  projects: [Project],
) -> Bool {
  found.support == support(found.mural.wall, buildings)
    and found.doubtful_demolitions == doubtful(:demolition, found.mural, buildings, projects)
    and found.doubtful_resurfacings == doubtful(:resurfacing, found.mural, buildings, projects)
}

// ## A view's breakdown

pub spec fn is_lost_by(
  wall: Wall,
  projects: [Project],
  eye: Eye,
  point: Sample,
  date: time.Date,
) -> Bool {
  any project in projects {
    project.revision.work_starts <= date and takes(wall, project, eye, point)
  }
}

pub spec fn is_lost_on(
  wall: Wall,
  projects: [Project],
  eye: Eye,
  point: Sample,
  date: time.Date,
) -> Bool {
  is_lost_by(wall, projects, eye, point, date) and every project in projects {
    date <= project.revision.work_starts or not takes(wall, project, eye, point)
  }
}

pub spec fn is_lost_to_pending(wall: Wall, projects: [Project], eye: Eye, point: Sample) -> Bool {
  (any project in projects { takes(wall, project, eye, point) }) and every project in projects {
    project.status is :pending or not takes(wall, project, eye, point)
  }
}

pub spec fn taker_count(wall: Wall, projects: [Project], eye: Eye, point: Sample) -> Int {
  projects.count(project => takes(wall, project, eye, point))
}

// Each date on which a point is first lost comes once, in order, with all that's lost by then.
// `points` are those that the eye sees today.
pub spec fn has_right_dates(
  by_date: [DatedLoss],
  wall: Wall,
  projects: [Project],
  eye: Eye,
  points: [Sample],
) -> Bool {
  (every i in 1..by_date.size { by_date[i - 1].date < by_date[i].date })
    and (every date: time.Date {
      (any step in by_date { step.date == date })
        == any point in points { is_lost_on(wall, projects, eye, point, date) }
    })
    and every step in by_date {
      step.lost == points.count(point => is_lost_by(wall, projects, eye, point, step.date))
    }
}

// Each project that takes a point comes once. Stopping it saves those that no other takes.
pub spec fn has_right_takers(
  takers: [Taker],
  wall: Wall,
  projects: [Project],
  eye: Eye,
  points: [Sample],
) -> Bool {
  takers.map(taker => taker.project)
      == projects.filter(project => any point in points { takes(wall, project, eye, point) })
    and every taker in takers {
      taker.takes == points.count(point => takes(wall, taker.project, eye, point))
        and taker.saves == points.count(point => {
          takes(wall, taker.project, eye, point) and taker_count(wall, projects, eye, point) == 1
        })
    }
}

pub spec fn is_breakdown(
  found: Breakdown,
  wall: Wall,
  projects: [Project],
  eye: Eye,
  points: [Sample],
) -> Bool {
  has_right_dates(found.by_date, wall, projects, eye, points)
    and has_right_takers(found.takers, wall, projects, eye, points)
    and found.pending_saves == points.count(point => is_lost_to_pending(wall, projects, eye, point))
}

pub spec fn seen_today(wall: Wall, buildings: [Building], eye: Eye) -> [Sample] {
  samples(wall, buildings).filter(sample => is_in_sight(wall, buildings, eye, sample))
}

pub spec fn named(threats: [Threat]) -> [Project] { threats.map(threat => threat.project) }

// Each view has a breakdown among the projects that are named, just if that was asked for.
pub spec fn has_right_breakdowns(found: Assessment, buildings: [Building], is_asked: Bool) -> Bool {
  wall = found.mural.wall
  found.views.size == found.mural.spots.size and every at, spot in found.mural.spots {
    match found.views[at].breakdown {
      none => not is_asked
      some(parts) => is_asked
        and is_breakdown(
          parts,
          wall,
          named(found.threats),
          spot.eye,
          seen_today(wall, buildings, spot.eye),
        )
    }
  }
}

// ## What must never happen
//
// These are worded from the mural program's side, and follow from the rules above.

spec fn is_named(project: Project, found: Assessment) -> Bool {
  any threat in found.threats { threat.project == project }
}

// No part of the painting goes without a sample, unless it's over 250 m long or high.
pub proof fn no_part_is_unsampled(wall: Wall, buildings: [Building], along: Int, height: Int) {
  require 0 <= along <= wall.length <= 250_000
  require wall.bottom <= height <= wall.top, wall.top - wall.bottom <= 250_000
  claim any sample in samples(wall, buildings) {
    (sample.column.along - along).abs() <= 125 and (sample.height - height).abs() <= 125
  }

  every_cell_is_sampled(wall, buildings)
}

pub proof fn no_threat_is_missed(found: Assessment, buildings: [Building], projects: [Project]) {
  require has_right_views(found, buildings, projects), has_right_threats(found, buildings, projects)

  spec wall = found.mural.wall

  // Every project that takes a point from a view is named, even if another takes it too.
  claim every project in projects {
    every spot in found.mural.spots {
      every sample in samples(wall, buildings) {
        if is_in_sight(wall, buildings, spot.eye, sample)
            and takes(wall, project, spot.eye, sample) {
          is_named(project, found)
        }
      }
    }
  }

  // So is work on the wall itself, whether or not anyone can see it.
  claim every project in projects {
    if any work in project.revision.works {
      demolishes(wall, buildings, work) or covers(wall, buildings, work)
    } {
      is_named(project, found)
    }
  }

  // No view loses anything while its mural stays off the report.
  claim if found.threats.is_empty() {
    every seen in found.views { seen.view.lost == 0 }
  }

  harm_is_named(found, buildings, projects)
}

pub proof fn no_false_alarm(found: Assessment, buildings: [Building], projects: [Project]) {
  require has_right_views(found, buildings, projects), has_right_threats(found, buildings, projects)
  claim every threat in found.threats { projects.has(threat.project) }

  // If a project is named for hiding a mural, one of the views shows a loss.
  claim every threat in found.threats {
    if threat.harm is :hidden {
      any seen in found.views { seen.view.lost > 0 }
    }
  }

  harm_shows_in_views(found, buildings, projects)
}

// A project that demolishes something within half a meter of a point is either named as demolishing
// the mural, or warned of.
pub proof fn no_close_demolition_goes_unsaid(
  found: Assessment,
  buildings: [Building],
  projects: [Project],
  project: Project,
) {
  require has_right_threats(found, buildings, projects),
    has_right_doubts(found, buildings, projects)
  require projects.has(project)
  require any work in project.revision.works {
    work is :demolish(_) and is_close(found.mural.wall, buildings, work)
  }

  claim found.doubtful_demolitions.has(project)
    != any threat in found.threats { threat.project == project and threat.harm is :demolished }

  lists.filter_keeps(projects, other => is_in_doubt(:demolition, found.mural, buildings, other))
}

// A project that resurfaces something within half a meter of a point is either named, or warned of.
pub proof fn no_close_resurfacing_goes_unsaid(
  found: Assessment,
  buildings: [Building],
  projects: [Project],
  project: Project,
) {
  require has_right_threats(found, buildings, projects),
    has_right_doubts(found, buildings, projects)
  require projects.has(project)
  require any work in project.revision.works {
    work is :resurface(_) and is_close(found.mural.wall, buildings, work)
  }

  claim found.doubtful_resurfacings.has(project) != is_named(project, found)

  // It's named just if it does some harm.
  lists.filter_keeps(projects, other => worst_harm(found.mural, buildings, other) is not none)
  lists.filter_keeps(projects, other => is_in_doubt(:resurfacing, found.mural, buildings, other))

  // It's warned of just if it does none.
  prove found.doubtful_resurfacings.has(project)
    == is_in_doubt(:resurfacing, found.mural, buildings, project)
}

// `parts` is the breakdown of the view at this position, in a right assessment.
spec fn is_broken_down(
  found: Assessment,
  buildings: [Building],
  projects: [Project],
  at: Size,
  parts: Breakdown,
) -> Bool {
  has_right_views(found, buildings, projects)
    and has_right_threats(found, buildings, projects)
    and has_right_breakdowns(found, buildings, true)
    and at < found.views.size
    and found.views[at].breakdown == parts
}

// What stopping is said to save is how much less the view would lose without those projects.
pub proof fn savings_are_real(
  found: Assessment,
  buildings: [Building],
  projects: [Project],
  at: Size,
  parts: Breakdown,
) {
  require is_broken_down(found, buildings, projects, at, parts)

  spec (wall, eye, lost) = (found.mural.wall, found.mural.spots[at].eye, found.views[at].view.lost)
  claim parts.pending_saves
    == lost
      - points_lost(wall, buildings, projects.filter(project => project.status is :approved), eye)
  claim every taker in parts.takers {
    every n, project in projects {
      if project == taker.project {
        taker.saves == lost - points_lost(wall, buildings, projects[..n] + projects[n + 1..], eye)
      }
    }
  }

  // The projects that are listed are those that would cost the view something alone.
  claim parts.takers.map(taker => taker.project)
    == projects.filter(project => points_lost(wall, buildings, [project], eye) > 0)
  claim every taker in parts.takers {
    taker.takes == points_lost(wall, buildings, [taker.project], eye)
  }

  unnamed_take_nothing(found, buildings, projects, at, parts)
  stopping_pending(wall, buildings, projects, eye)
  stopping_each(parts.takers, wall, buildings, projects, eye)
  taking_alone(parts.takers, wall, buildings, projects, eye)
}

// A view's loss by date only grows, and ends at the view's whole loss.
pub proof fn loss_by_date_adds_up(
  found: Assessment,
  buildings: [Building],
  projects: [Project],
  at: Size,
  parts: Breakdown,
) {
  require is_broken_down(found, buildings, projects, at, parts)

  spec (wall, eye, steps) = (found.mural.wall, found.mural.spots[at].eye, parts.by_date)
  claim every step in steps { step.lost > 0 }
  claim every i in 1..steps.size {
    steps[i - 1].date < steps[i].date and steps[i - 1].lost < steps[i].lost
  }

  claim found.views[at].view.lost == if steps.last() is some(last) { last.lost } else { 0 }

  spec points = seen_today(wall, buildings, eye)
  unnamed_take_nothing(found, buildings, projects, at, parts)
  lost_among_seen(wall, buildings, projects, eye)
  dates_grow(steps, wall, projects, eye, points)
  dates_end_at_whole(steps, wall, projects, eye, points)
}

// This holds of each building and each point, whatever else its project does.
pub proof fn behind_the_wall_is_harmless(
  wall: Wall,
  buildings: [Building],
  new: Building,
  sample: Sample,
) {
  require not is_in_front(new, wall, sample)
  claim every eye: Eye { not Change(wall, :build(new)).takes(eye, sample) }
  claim not covers_point(wall, buildings, :build(new), sample)
}

pub proof fn nothing_behind_is_blamed(
  found: Assessment,
  buildings: [Building],
  projects: [Project],
) {
  require has_right_threats(found, buildings, projects)
  claim every threat in found.threats { may_blame(threat, found.mural.wall, buildings) } by {
    work_behind_is_harmless(found.mural.wall, buildings, threat.project)
  }
}

// ## Looking only as far as a date

// Every project that's named or is in doubt starts by `last_day`.
pub spec fn has_nothing_after(found: Assessment, last_day: time.Date) -> Bool {
  (every threat in found.threats { threat.project.revision.work_starts <= last_day })
    and (every project in found.doubtful_demolitions { project.revision.work_starts <= last_day })
    and every project in found.doubtful_resurfacings { project.revision.work_starts <= last_day }
}

pub proof fn later_work_is_unsaid(
  found: Assessment,
  buildings: [Building],
  projects: [Project],
  last_day: time.Date,
) {
  require has_right_threats(found, buildings, projects),
    has_right_doubts(found, buildings, projects)
  require every project in projects { project.revision.work_starts <= last_day }
  claim has_nothing_after(found, last_day)

  lists.filter_keeps(projects, project => worst_harm(found.mural, buildings, project) is not none)
  lists.filter_keeps(projects, project => is_in_doubt(:demolition, found.mural, buildings, project))
  lists.filter_keeps(
    projects,
    project => is_in_doubt(:resurfacing, found.mural, buildings, project),
  )
}
