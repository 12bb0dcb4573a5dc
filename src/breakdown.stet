// Breaks one view's loss down by date and by permit.
import time
import ./changes { Change }
import ./permits { Project }
import ./views { Sight }
import ./walls { Wall }

// Every count is of points that are in sight today.
pub data Breakdown {
  // Each start date on which the loss grows, earliest first.
  by_date: List<DatedLoss>,
  // Each project that takes a point, in the order that they were given.
  takers: List<Taker>,
  // What stopping every pending project would save.
  pending_saves: Size,
}

pub data DatedLoss { date: time.Date, lost: Size }

// `takes` is what the project would take alone, and `saves` is what stopping it alone would save.
pub data Taker { project: Project, takes: Size, saves: Size }

// How one point is lost. `sole_taker` is a project's position, if no other takes the point.
data Loss { date: time.Date, sole_taker: Size?, is_all_pending: Bool }

// Each project is tried on each point just once, so hundreds of them don't take long.
pub fn Breakdown.new(wall: Wall, sight: Sight, projects: [Project]) -> Breakdown {
  var losses = List<Loss?>.filled(sight.samples.size, none), takes = List<Size>()
  for at, project in projects {
    taken = points_taken(wall, sight, project)
    takes.push(taken.count(is_taken => is_taken))
    for point, edit loss in losses {
      if taken[point] { loss = with_taker(loss, at, project) }
    }
  }

  takers = List.filled_by(projects.size, at => Taker {
    project: projects[at],
    takes: takes[at],
    saves: losses.count(loss => loss is some(found) and found.sole_taker == at),
  })

  Breakdown {
    by_date: by_date(losses),
    takers: takers.filter(taker => taker.takes > 0),
    pending_saves: losses.count(loss => loss is some(found) and found.is_all_pending),
  }
}

// Whether the project takes each of the points in sight.
fn points_taken(wall: Wall, sight: Sight, project: Project) -> List<Bool> {
  changes = project.revision.works
    .map(work => Change(wall, work))
    .filter(change => change.may_take(wall, sight.eye))
  sight.taken_by(changes)
}

// What becomes of a point if the project at this position takes it too.
fn with_taker(so_far: Loss?, at: Size, project: Project) -> Loss {
  date = project.revision.work_starts
  is_pending = project.status is :pending
  loss = so_far else return Loss { date, sole_taker: at, is_all_pending: is_pending }
  Loss {
    date: min(loss.date, date),
    sole_taker: none,
    is_all_pending: loss.is_all_pending and is_pending,
  }
}

fn by_date(losses: [Loss?]) -> List<DatedLoss> {
  var dates = losses.filter_map(loss => loss?.date)
  dates.sort()
  dates.dedup()
  dates.map(date => DatedLoss {
    date,
    lost: losses.count(loss => loss is some(found) and found.date <= date),
  })
}
