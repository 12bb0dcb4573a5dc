// Breaks one view's loss down by date and by permit.
part proofs/breakdown

import time
import ./changes { Change }
import ./columns { Sample }
import ./permits { Project }
import ./proofs/lists
import ./rules
import ./sight { Eye }
import ./views { Sight }
import ./walls { Wall }

// Every count is of points that are in sight today.
pub data Breakdown {
  // Each start date on which the loss grows, earliest first.
  by_date: List<DatedLoss>,
  // Each project that takes a point, in the order that they were given.
  takers: List<Taker>,
  // What stopping every pending project would save.
  pending_saves: Size,
}

pub data DatedLoss { date: time.Date, lost: Size }

// `takes` is what the project would take alone, and `saves` is what stopping it alone would save.
pub data Taker { project: Project, takes: Size, saves: Size }

// How one point is lost. `sole_taker` is a project's position, if no other takes the point.
data Loss { date: time.Date, sole_taker: Size?, is_all_pending: Bool }

// Each project is tried on each point just once, so hundreds of them don't take long.
pub fn Breakdown.new(wall: Wall, seen: Sight, projects: [Project]) -> Breakdown {
  proved require every point in seen.samples() { 0 <= point.column.along <= wall.length }
  claim rules.is_breakdown(result, wall, projects, seen.eye, seen.samples())

  var losses = List<Loss?>.filled(columns.sample_count(seen.stacks), none), takes = List<Size>()
  for at, project in projects {
    invariant are_losses(losses, wall, projects[..at], seen.eye, seen.samples())

    taken = points_taken(wall, seen, project)
    takes.push(taken.count(is_taken => is_taken))
    spec before = losses
    add_taker(edit losses, taken, at, project)
    proof losses_after(before, losses, taken, wall, projects, at, seen.eye, seen.samples())
  }

  takers = List.filled_by(projects.size, at => Taker {
    project: projects[at],
    takes: takes[at],
    saves: losses.count(loss => loss is some(found) and found.sole_taker == at),
  })

  whole = Breakdown {
    by_date: by_date(losses),
    takers: takers.filter(taker => taker.takes > 0),
    pending_saves: losses.count(loss => loss is some(found) and found.is_all_pending),
  }

  proof dates_are_right(whole.by_date, losses, wall, projects, seen.eye, seen.samples())
  proof takers_are_right(takers, losses, wall, projects, seen.eye, seen.samples())
  proof lists.counts_match(
    losses,
    loss => loss is some(found) and found.is_all_pending,
    seen.samples(),
    point => rules.is_lost_to_pending(wall, projects, seen.eye, point),
  )
  whole
}

// Whether the project takes each of the points in sight.
fn points_taken(wall: Wall, seen: Sight, project: Project) -> List<Bool> {
  proved require every point in seen.samples() { 0 <= point.column.along <= wall.length }
  claim result.size == seen.samples().size
  claim every at, point in seen.samples() {
    result[at] == rules.takes(wall, project, seen.eye, point)
  }

  changes = project.revision.works
    .map(work => Change(wall, work))
    .filter(change => change.may_take(wall, seen.eye))
  seen.taken_by(changes)
}

fn add_taker(edit losses: List<Loss?>, taken: [Bool], at: Size, project: Project) {
  require taken.size == losses.size
  claim is_taker_added(old losses, losses, taken, at, project)

  for point, edit loss in losses {
    if taken[point] { loss = with_taker(loss, at, project) }
  }
}

// What becomes of a point if the project at this position takes it too.
fn with_taker(so_far: Loss?, at: Size, project: Project) -> Loss {
  date = project.revision.work_starts
  is_pending = project.status is :pending
  loss = so_far else return Loss { date, sole_taker: at, is_all_pending: is_pending }
  Loss {
    date: min(loss.date, date),
    sole_taker: none,
    is_all_pending: loss.is_all_pending and is_pending,
  }
}

fn by_date(losses: [Loss?]) -> List<DatedLoss> {
  claim are_dates_of(result, losses)

  var dates = losses.filter_map(loss => loss?.date)
  dates.sort()
  dates.dedup()
  prove every loss in losses {
    if loss is some(found) { dates.has(found.date) }
  }

  steps = dates.map(date => DatedLoss {
    date,
    lost: losses.count(loss => loss is some(found) and found.date <= date),
  })

  prove every at, date in dates { steps[at].date == date }
  steps
}
