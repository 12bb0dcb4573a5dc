// Why a mural's assessment is the same without what lies outside its surroundings.
part of survey

spec fn corners_of(work: Work) -> [Point] {
  match work {
    :demolish(outline) => outline
    :resurface(face) => [face.start, face.end]
    :build(building) => building.outline
  }
}

spec fn is_entry_for(entry: Entry, item: Int, corners: [Point]) -> Bool {
  entry.item == item and every corner in corners { nearby.has_point(entry.bounds, corner) }
}

spec fn is_entered(entries: [Entry], item: Int, corners: [Point]) -> Bool {
  any entry in entries { is_entry_for(entry, item, corners) }
}

// How far the area reaches toward one side.
spec fn edge(area: Bounds, side: Side) -> Int {
  match side {
    :west => -area.west
    :south => -area.south
    :east => area.east
    :north => area.north
  }
}

spec fn is_past(corners: [Point], area: Bounds, side: Side) -> Bool {
  every corner in corners { side.reach(corner.x, corner.y) > edge(area, side) }
}

// A side of the area that all of the corners are past, if there is one.
spec fn side_past(corners: [Point], area: Bounds) -> Side? {
  if is_past(corners, area, :west) { return :west }
  if is_past(corners, area, :south) { return :south }
  if is_past(corners, area, :east) { return :east }
  if is_past(corners, area, :north) { return :north }
  none
}

spec fn is_outside(corners: [Point], area: Bounds) -> Bool { side_past(corners, area) is not none }

spec fn is_all_outside(project: Project, area: Bounds) -> Bool {
  every work in project.revision.works { is_outside(corners_of(work), area) }
}

spec fn is_well_inside(point: Point, area: Bounds) -> Bool {
  area.west + 2_000 <= point.x <= area.east - 2_000
    and area.south + 2_000 <= point.y <= area.north - 2_000
}

spec fn surrounds(area: Bounds, mural: Mural) -> Bool {
  is_well_inside(mural.wall.left, area)
    and is_well_inside(mural.wall.right, area)
    and every spot in mural.spots { is_well_inside(spot.point, area) }
}

spec fn has_buildings_in(near: [Building], buildings: [Building], area: Bounds) -> Bool {
  (every building in near { buildings.has(building) })
    and every building in buildings { near.has(building) or is_outside(building.outline, area) }
}

spec fn has_projects_in(near: [Project], projects: [Project], area: Bounds) -> Bool {
  near.filter(project => not is_all_outside(project, area))
    == projects.filter(project => not is_all_outside(project, area))
}

// ## One piece of work

// A fence half a meter inside the area's edge has the mural on one side, and the work on the other.
proof fn outside_work_is_harmless(mural: Mural, area: Bounds, work: Work, sample: Sample) {
  require surrounds(area, mural), is_outside(corners_of(work), area)
  require 0 <= sample.column.along <= mural.wall.length

  spec change = Change(mural.wall, work)
  claim change.spares_wall(sample)
  claim every spot in mural.spots { change.spares_view(spot.eye, sample) }

  if side_past(corners_of(work), area) is some(side) {
    spec limit = edge(area, side) - 500
    spec fence = fences.fence_at(mural.wall, side, limit)
    prove every corner in corners_of(work) {
      not fence.keeps_in(mural.wall.place(corner).along, mural.wall.place(corner).out)
    } by {
      fences.point_keeps_its_side(mural.wall, side, limit, corner)
    }

    prove change.is_kept_out(fence) by { cases work }
    prove every spot in mural.spots {
      fence.keeps_in(spot.eye.place.along, spot.eye.place.out)
    } by {
      fences.point_keeps_its_side(mural.wall, side, limit, spot.point)
    }

    fences.wall_is_surrounded(mural.wall, side, limit, sample.column.along)
    changes.fenced_off_spares_wall(fence, change, sample)
    prove every spot in mural.spots { change.spares_view(spot.eye, sample) } by {
      changes.fenced_off_takes_nothing(fence, change, spot.eye, sample)
    }
  }
}

// ## All of the buildings and projects

// Today's view of the painting is the same with either list of buildings.
spec fn look_alike(mural: Mural, near: [Building], buildings: [Building]) -> Bool {
  rules.samples(mural.wall, near) == rules.samples(mural.wall, buildings)
    and every sample in rules.samples(mural.wall, buildings) {
      rules.is_walled_in(mural.wall, near, sample)
          == rules.is_walled_in(mural.wall, buildings, sample)
        and every spot in mural.spots {
          rules.is_in_sight(mural.wall, near, spot.eye, sample)
            == rules.is_in_sight(mural.wall, buildings, spot.eye, sample)
        }
    }
}

proof fn near_buildings_suffice(
  mural: Mural,
  area: Bounds,
  near: [Building],
  buildings: [Building],
) {
  require surrounds(area, mural), has_buildings_in(near, buildings, area)
  claim look_alike(mural, near, buildings)

  prove every along in mural.wall.alongs() {
    rules.samples_at(mural.wall, near, along) == rules.samples_at(mural.wall, buildings, along)
  } by {
    same_backing(mural, area, near, buildings, along)
  }

  flat_map_same(
    mural.wall.alongs(),
    along => rules.samples_at(mural.wall, near, along),
    mural.wall.alongs(),
    along => rules.samples_at(mural.wall, buildings, along),
  )

  prove every building in buildings {
    every sample in rules.samples(mural.wall, buildings) {
      if not near.has(building) {
        not Block(mural.wall, building).walls_in(sample)
          and every spot in mural.spots { not Block(mural.wall, building).hides(spot.eye, sample) }
      }
    }
  } by {
    outside_work_is_harmless(mural, area, :build(building), sample)
  }
}

proof fn same_backing(
  mural: Mural,
  area: Bounds,
  near: [Building],
  buildings: [Building],
  along: Offset,
) {
  require surrounds(area, mural), has_buildings_in(near, buildings, area)
  require 0 <= along <= mural.wall.length
  claim rules.backing(mural.wall, near, along) == rules.backing(mural.wall, buildings, along)

  prove every building in buildings {
    if not near.has(building) { is_off_wall(Block(mural.wall, building), along) }
  } by {
    // Any sample in the column will do.
    spec column = Column { along, backing: rules.backing(mural.wall, near, along) }
    outside_work_is_harmless(mural, area, :build(building), Sample {
      column,
      height: mural.wall.bottom,
    })
  }

  spec (wall, found) = (mural.wall, rules.backing(mural.wall, near, along))
  spec standing = buildings.map(building => Block(wall, building))
  prove every block in near.map(building => Block(wall, building)) { standing.has(block) }
  prove every block in standing {
    near.map(building => Block(wall, building)).has(block) or is_off_wall(block, along)
  }

  prove rules.is_backing(found, wall, standing, along)

  // The rearmost and the foremost don't depend on the buildings' order.
  rules.backing_is_unique(found, rules.backing(wall, buildings, along), wall, standing, along)
}

proof fn views_need_no_more(
  found: Assessment,
  area: Bounds,
  near: [Building],
  buildings: [Building],
  near_projects: [Project],
  projects: [Project],
) {
  require surrounds(area, found.mural)
  require has_buildings_in(near, buildings, area), has_projects_in(near_projects, projects, area)
  require rules.has_right_views(found, near, near_projects)
  claim rules.has_right_views(found, buildings, projects)

  spec wall = found.mural.wall
  near_buildings_suffice(found.mural, area, near, buildings)
  prove every spot in found.mural.spots {
    rules.points_in_sight(wall, near, spot.eye) == rules.points_in_sight(wall, buildings, spot.eye)
      and rules.points_lost(wall, near, near_projects, spot.eye)
        == rules.points_lost(wall, buildings, projects, spot.eye)
  } by {
    prove every sample in rules.samples(wall, buildings) {
      (any project in near_projects { rules.takes(wall, project, spot.eye, sample) })
        == any project in projects { rules.takes(wall, project, spot.eye, sample) }
    } by {
      prove every project: Project {
        if is_all_outside(project, area) { not rules.takes(wall, project, spot.eye, sample) }
      } by {
        outside_project_is_harmless(found.mural, area, buildings, project)
      }

      lists.same_finds(
        near_projects,
        projects,
        project => not is_all_outside(project, area),
        project => rules.takes(wall, project, spot.eye, sample),
      )
    }
  }
}

proof fn outside_project_is_harmless(
  mural: Mural,
  area: Bounds,
  buildings: [Building],
  project: Project,
) {
  require surrounds(area, mural), is_all_outside(project, area)
  claim rules.worst_harm(mural, buildings, project) is none
  claim every kind: WallWork { not rules.is_in_doubt(kind, mural, buildings, project) }
  claim every spot in mural.spots {
    every sample in rules.samples(mural.wall, buildings) {
      not rules.takes(mural.wall, project, spot.eye, sample)
    }
  }

  prove every work in project.revision.works {
    every sample in rules.samples(mural.wall, buildings) {
      Change(mural.wall, work).spares_wall(sample)
        and every spot in mural.spots { not Change(mural.wall, work).takes(spot.eye, sample) }
    }
  } by {
    outside_work_is_harmless(mural, area, work, sample)
  }
}

proof fn same_harm(mural: Mural, near: [Building], buildings: [Building], project: Project) {
  require look_alike(mural, near, buildings)
  claim rules.worst_harm(mural, near, project) == rules.worst_harm(mural, buildings, project)

  prove every work in project.revision.works {
    every spot in mural.spots {
      rules.harms_view(mural.wall, near, work, spot.eye)
        == rules.harms_view(mural.wall, buildings, work, spot.eye)
    }
  }
}

proof fn threats_need_no_more(
  found: Assessment,
  area: Bounds,
  near: [Building],
  buildings: [Building],
  near_projects: [Project],
  projects: [Project],
) {
  require surrounds(area, found.mural)
  require has_buildings_in(near, buildings, area), has_projects_in(near_projects, projects, area)
  require rules.has_right_threats(found, near, near_projects)
  claim rules.has_right_threats(found, buildings, projects)

  spec mural = found.mural
  near_buildings_suffice(mural, area, near, buildings)
  prove every project: Project {
    rules.worst_harm(mural, near, project) == rules.worst_harm(mural, buildings, project)
  } by {
    same_harm(mural, near, buildings, project)
  }

  prove every project: Project {
    if is_all_outside(project, area) { rules.worst_harm(mural, buildings, project) is none }
  } by {
    outside_project_is_harmless(mural, area, buildings, project)
  }

  lists.same_finds(
    near_projects,
    projects,
    project => not is_all_outside(project, area),
    project => rules.worst_harm(mural, buildings, project) is not none,
  )
}

proof fn doubts_need_no_more(
  found: Assessment,
  area: Bounds,
  near: [Building],
  buildings: [Building],
  near_projects: [Project],
  projects: [Project],
) {
  require surrounds(area, found.mural)
  require has_buildings_in(near, buildings, area), has_projects_in(near_projects, projects, area)
  require rules.has_right_doubts(found, near, near_projects)
  claim rules.has_right_doubts(found, buildings, projects)

  spec mural = found.mural
  near_buildings_suffice(mural, area, near, buildings)
  same_doubts(:demolition, mural, area, near, buildings, near_projects, projects)
  same_doubts(:resurfacing, mural, area, near, buildings, near_projects, projects)
}

proof fn same_doubts(
  kind: WallWork,
  mural: Mural,
  area: Bounds,
  near: [Building],
  buildings: [Building],
  near_projects: [Project],
  projects: [Project],
) {
  require surrounds(area, mural), look_alike(mural, near, buildings)
  require has_projects_in(near_projects, projects, area)
  claim near_projects.filter(project => rules.is_in_doubt(kind, mural, near, project))
    == projects.filter(project => rules.is_in_doubt(kind, mural, buildings, project))

  prove every project: Project {
    if is_all_outside(project, area) { not rules.is_in_doubt(kind, mural, buildings, project) }
  } by {
    outside_project_is_harmless(mural, area, buildings, project)
  }

  prove every project: Project {
    rules.is_in_doubt(kind, mural, near, project)
      == rules.is_in_doubt(kind, mural, buildings, project)
  } by {
    same_harm(mural, near, buildings, project)
  }

  filter_same(
    near_projects,
    project => rules.is_in_doubt(kind, mural, near, project),
    project => rules.is_in_doubt(kind, mural, buildings, project),
  )
  lists.same_finds(
    near_projects,
    projects,
    project => not is_all_outside(project, area),
    project => rules.is_in_doubt(kind, mural, buildings, project),
  )
}

proof fn breakdowns_need_no_more(
  found: Assessment,
  area: Bounds,
  near: [Building],
  buildings: [Building],
  is_asked: Bool,
) {
  require surrounds(area, found.mural), has_buildings_in(near, buildings, area)
  require rules.has_right_breakdowns(found, near, is_asked)
  claim rules.has_right_breakdowns(found, buildings, is_asked)

  spec wall = found.mural.wall
  near_buildings_suffice(found.mural, area, near, buildings)
  prove every spot in found.mural.spots {
    rules.seen_today(wall, near, spot.eye) == rules.seen_today(wall, buildings, spot.eye)
  } by {
    filter_same(
      rules.samples(wall, buildings),
      sample => rules.is_in_sight(wall, near, spot.eye, sample),
      sample => rules.is_in_sight(wall, buildings, spot.eye, sample),
    )
  }
}
