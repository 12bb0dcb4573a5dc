// Why a summary of how each point is lost is enough for a view's breakdown.
part of breakdown

// The summary of one point, after these projects.
spec fn is_loss(loss: Loss?, wall: Wall, projects: [Project], eye: Eye, point: Sample) -> Bool {
  count = rules.taker_count(wall, projects, eye, point)
  found = loss else return count == 0
  count > 0
    and rules.is_lost_on(wall, projects, eye, point, found.date)
    and found.is_all_pending == rules.is_lost_to_pending(wall, projects, eye, point)
    and (found.sole_taker is none) == (count > 1)
    and if found.sole_taker is some(sole) {
      sole < projects.size
        and every at, project in projects { rules.takes(wall, project, eye, point) == (at == sole) }
    }
}

spec fn are_losses(
  losses: [Loss?],
  wall: Wall,
  projects: [Project],
  eye: Eye,
  points: [Sample],
) -> Bool {
  losses.size == points.size
    and every at, point in points { is_loss(losses[at], wall, projects, eye, point) }
}

spec fn is_taker_added(
  before: [Loss?],
  after: [Loss?],
  taken: [Bool],
  at: Size,
  project: Project,
) -> Bool {
  after.size == before.size and taken.size == before.size and every point, loss in before {
    if taken[point] { after[point] == with_taker(loss, at, project) } else { after[point] == loss }
  }
}

spec fn are_dates_of(steps: [DatedLoss], losses: [Loss?]) -> Bool {
  (every i in 1..steps.size { steps[i - 1].date < steps[i].date })
    and (every date: time.Date {
      (any step in steps { step.date == date }) == any loss in losses { loss?.date == date }
    })
    and every step in steps {
      step.lost == losses.count(loss => loss is some(found) and found.date <= step.date)
    }
}

proof fn losses_after(
  before: [Loss?],
  after: [Loss?],
  taken: [Bool],
  wall: Wall,
  projects: [Project],
  at: Size,
  eye: Eye,
  points: [Sample],
) {
  require at < projects.size, are_losses(before, wall, projects[..at], eye, points)
  require is_taker_added(before, after, taken, at, projects[at])
  require every i, point in points { taken[i] == rules.takes(wall, projects[at], eye, point) }
  claim are_losses(after, wall, projects[..at + 1], eye, points)
}

proof fn dates_are_right(
  steps: [DatedLoss],
  losses: [Loss?],
  wall: Wall,
  projects: [Project],
  eye: Eye,
  points: [Sample],
) {
  require are_losses(losses, wall, projects, eye, points), are_dates_of(steps, losses)
  claim rules.has_right_dates(steps, wall, projects, eye, points)

  prove every date: time.Date {
    every i, point in points {
      (losses[i]?.date == date) == rules.is_lost_on(wall, projects, eye, point, date)
        and (losses[i] is some(found) and found.date <= date)
          == rules.is_lost_by(wall, projects, eye, point, date)
    }
  }
}

proof fn takers_are_right(
  takers: [Taker],
  losses: [Loss?],
  wall: Wall,
  projects: [Project],
  eye: Eye,
  points: [Sample],
) {
  require are_losses(losses, wall, projects, eye, points)
  require takers.size == projects.size and every at, taker in takers {
    taker.project == projects[at]
      and taker.takes == points.count(point => rules.takes(wall, projects[at], eye, point))
      and taker.saves == losses.count(loss => loss is some(found) and found.sole_taker == at)
  }

  claim rules.has_right_takers(takers.filter(taker => taker.takes > 0), wall, projects, eye, points)

  prove every at, taker in takers {
    taker.saves == points.count(point => {
      rules.takes(wall, taker.project, eye, point)
        and rules.taker_count(wall, projects, eye, point) == 1
    })
  } by {
    lists.counts_match(
      losses,
      loss => loss is some(found) and found.sole_taker == at,
      points,
      point => {
        rules.takes(wall, taker.project, eye, point)
          and rules.taker_count(wall, projects, eye, point) == 1
      },
    )
  }

  lists.filters_match(
    takers,
    taker => taker.takes > 0,
    taker => taker.project,
    projects,
    project => any point in points { rules.takes(wall, project, eye, point) },
  )
}
