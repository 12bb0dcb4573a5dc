// Why a right breakdown's savings are real, and its loss by date adds up.
part of rules

pub proof fn lost_among_seen(wall: Wall, buildings: [Building], projects: [Project], eye: Eye) {
  claim points_lost(wall, buildings, projects, eye)
    == seen_today(wall, buildings, eye).count(point => is_taken(wall, projects, eye, point))
}

// A breakdown among the projects that are named is one among all of them.
proof fn unnamed_take_nothing(
  found: Assessment,
  buildings: [Building],
  projects: [Project],
  at: Size,
  parts: Breakdown,
) {
  require is_broken_down(found, buildings, projects, at, parts)

  spec (wall, eye) = (found.mural.wall, found.mural.spots[at].eye)
  spec points = seen_today(wall, buildings, eye)
  claim is_breakdown(parts, wall, projects, eye, points)

  prove every project in projects {
    every point in points {
      not takes(wall, project, eye, point)
        or worst_harm(found.mural, buildings, project) is not none
    }
  }

  same_breakdown(
    parts,
    wall,
    projects,
    eye,
    points,
    project => worst_harm(found.mural, buildings, project) is not none,
  )
}

proof fn same_breakdown(
  parts: Breakdown,
  wall: Wall,
  projects: [Project],
  eye: Eye,
  points: [Sample],
  keep: fn(Project) -> Bool,
) {
  require every project in projects {
    every point in points { not takes(wall, project, eye, point) or keep(project) }
  }

  require is_breakdown(parts, wall, projects.filter(keep), eye, points)
  claim is_breakdown(parts, wall, projects, eye, points)

  spec kept = projects.filter(keep)
  lists.filter_keeps(projects, keep)  // Those are just the ones that pass `keep`.

  // No project that takes a point was left out.
  prove every point in points {
    taker_count(wall, kept, eye, point) == taker_count(wall, projects, eye, point)
  } by {
    // So the same projects take it in either list.
    lists.filter_twice(projects, keep, project => takes(wall, project, eye, point))
  }

  prove every point in points {
    is_lost_to_pending(wall, kept, eye, point) == is_lost_to_pending(wall, projects, eye, point)
  }

  prove every date: time.Date {
    every point in points {
      is_lost_by(wall, kept, eye, point, date) == is_lost_by(wall, projects, eye, point, date)
        and is_lost_on(wall, kept, eye, point, date) == is_lost_on(wall, projects, eye, point, date)
    }
  }

  lists.filter_twice(projects, keep, project => any point in points {
    takes(wall, project, eye, point)
  })

  // The search only finds the counts' equality by luck, so each is spelled out.
  prove every taker in parts.takers {
    taker.saves == points.count(point => {
      takes(wall, taker.project, eye, point) and taker_count(wall, projects, eye, point) == 1
    })
  } by {
    // Each point has as many takers in either list.
    count_same(
      points,
      point => takes(wall, taker.project, eye, point) and taker_count(wall, kept, eye, point) == 1,
      point => takes(wall, taker.project, eye, point)
        and taker_count(wall, projects, eye, point) == 1,
    )
  }

  // The same points are lost by each date.
  prove every step in parts.by_date {
    step.lost == points.count(point => is_lost_by(wall, projects, eye, point, step.date))
  } by {
    // So there are as many of them.
    count_same(
      points,
      point => is_lost_by(wall, kept, eye, point, step.date),
      point => is_lost_by(wall, projects, eye, point, step.date),
    )
  }

  // And the same points are lost to pending permits.
  count_same(
    points,
    point => is_lost_to_pending(wall, kept, eye, point),
    point => is_lost_to_pending(wall, projects, eye, point),
  )
}

// ## Stopping projects

proof fn stopping_pending(wall: Wall, buildings: [Building], projects: [Project], eye: Eye) {
  spec approved = projects.filter(project => project.status is :approved)
  spec points = seen_today(wall, buildings, eye)
  claim points.count(point => is_lost_to_pending(wall, projects, eye, point))
    == points_lost(wall, buildings, projects, eye) - points_lost(wall, buildings, approved, eye)

  lost_among_seen(wall, buildings, projects, eye)
  lists.count_splits(
    points,
    point => is_taken(wall, projects, eye, point),
    point => is_taken(wall, approved, eye, point),
    point => is_lost_to_pending(wall, projects, eye, point),
  )
}

proof fn stopping_each(
  takers: [Taker],
  wall: Wall,
  buildings: [Building],
  projects: [Project],
  eye: Eye,
) {
  require has_right_takers(takers, wall, projects, eye, seen_today(wall, buildings, eye))

  spec lost = points_lost(wall, buildings, projects, eye)
  claim every taker in takers {
    every n, project in projects {
      if project == taker.project {
        taker.saves == lost - points_lost(wall, buildings, projects[..n] + projects[n + 1..], eye)
      }
    }
  } by {
    stopping_one(
      wall,
      buildings,
      projects,
      eye,
      n,
      taker.project,
      projects[..n] + projects[n + 1..],
    )
  }
}

spec fn is_without(rest: [Project], projects: [Project], project: Project, n: Int) -> Bool {
  0 <= n < projects.size and project == projects[n] and rest == projects[..n] + projects[n + 1..]
}

proof fn stopping_one(
  wall: Wall,
  buildings: [Building],
  projects: [Project],
  eye: Eye,
  n: Int,
  project: Project,
  rest: [Project],
) {
  require is_without(rest, projects, project, n)

  spec points = seen_today(wall, buildings, eye)
  claim points.count(
    point => takes(wall, project, eye, point) and taker_count(wall, projects, eye, point) == 1
  ) == points_lost(wall, buildings, projects, eye) - points_lost(wall, buildings, rest, eye)

  // The two lists differ by just this project.
  prove projects == projects[..n] + [project] + projects[n + 1..]
  prove every point in points {
    taker_count(wall, projects, eye, point)
      == taker_count(wall, rest, eye, point) + Int(takes(wall, project, eye, point))
  }

  lost_among_seen(wall, buildings, projects, eye)
  lost_among_seen(wall, buildings, rest, eye)  // Both losses are among the same points.
  lists.count_splits(
    points,
    point => is_taken(wall, projects, eye, point),
    point => is_taken(wall, rest, eye, point),
    point => takes(wall, project, eye, point) and taker_count(wall, projects, eye, point) == 1,
  )
}

proof fn taking_alone(
  takers: [Taker],
  wall: Wall,
  buildings: [Building],
  projects: [Project],
  eye: Eye,
) {
  require has_right_takers(takers, wall, projects, eye, seen_today(wall, buildings, eye))
  claim takers.map(taker => taker.project)
    == projects.filter(project => points_lost(wall, buildings, [project], eye) > 0)
  claim every taker in takers {
    taker.takes == points_lost(wall, buildings, [taker.project], eye)
  }

  spec points = seen_today(wall, buildings, eye)
  prove every project in projects {
    (any point in points { takes(wall, project, eye, point) })
      == (points_lost(wall, buildings, [project], eye) > 0)
  } by {
    lost_alone(wall, buildings, project, eye)
  }
}

proof fn lost_alone(wall: Wall, buildings: [Building], project: Project, eye: Eye) {
  claim points_lost(wall, buildings, [project], eye)
    == seen_today(wall, buildings, eye).count(point => takes(wall, project, eye, point))
}

// ## Dates

proof fn dates_grow(
  steps: [DatedLoss],
  wall: Wall,
  projects: [Project],
  eye: Eye,
  points: [Sample],
) {
  require has_right_dates(steps, wall, projects, eye, points)
  claim every step in steps { step.lost > 0 }
  claim every i in 1..steps.size { steps[i - 1].lost < steps[i].lost }

  prove every step in steps {
    any point in points { is_lost_on(wall, projects, eye, point, step.date) }
  }

  prove every i in 1..steps.size { steps[i - 1].lost < steps[i].lost } by {
    spec (earlier, later) = (steps[i - 1].date, steps[i].date)
    lists.count_grows(
      points,
      point => is_lost_by(wall, projects, eye, point, earlier),
      point => is_lost_by(wall, projects, eye, point, later),
    )
  }
}

proof fn dates_end_at_whole(
  steps: [DatedLoss],
  wall: Wall,
  projects: [Project],
  eye: Eye,
  points: [Sample],
) {
  require has_right_dates(steps, wall, projects, eye, points)
  claim points.count(point => is_taken(wall, projects, eye, point))
    == if steps.last() is some(last) { last.lost } else { 0 }

  prove every step in steps { step.date <= steps[steps.size - 1].date } by {
    lists.last_is_latest(steps, other => other.date)
  }

  prove every point in points {
    if is_taken(wall, projects, eye, point) {
      steps.last() is some(last) and is_lost_by(wall, projects, eye, point, last.date)
    }
  } by {
    if first_taken(wall, projects, eye, point) is some(date) {
      prove is_lost_on(wall, projects, eye, point, date)
      prove any step in steps { step.date == date }
    }
  }
}

spec fn first_taken(wall: Wall, projects: [Project], eye: Eye, point: Sample) -> time.Date? {
  claim (result is none) != is_taken(wall, projects, eye, point)
  claim if result is some(date) { is_lost_on(wall, projects, eye, point, date) }

  last = projects.last() else return none
  so_far = first_taken(wall, projects[..projects.size - 1], eye, point)
  if not takes(wall, last, eye, point) { return so_far }
  if so_far is some(date) and date <= last.revision.work_starts {
    date
  } else {
    last.revision.work_starts
  }
}
