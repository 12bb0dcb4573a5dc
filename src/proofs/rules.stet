// The steps behind the rules about samples and threats. losses.stet has those about breakdowns.
part of rules

// ## Samples

// The rearmost and the foremost walls don't depend on the buildings' order.
pub proof fn backing_is_unique(
  a: Backing,
  b: Backing,
  wall: Wall,
  standing: [Block],
  along: Offset,
) {
  require is_backing(a, wall, standing, along), is_backing(b, wall, standing, along)
  claim a == b
}

pub proof fn stacks_are_samples(stacks: [Stack], wall: Wall, buildings: [Building]) {
  spec standing = buildings.map(building => Block(wall, building))

  require are_stacks(stacks, wall, standing)

  claim columns.samples_in(stacks) == samples(wall, buildings)

  // Each stack has the one backing that its column can have.
  prove every at, stack in stacks {
    stack.samples() == samples_at(wall, buildings, wall.alongs()[at])
  } by {
    spec along = stack.column.along

    // Both the stack's backing and the rules' are right for this column.
    backing_is_unique(stack.column.backing, backing(wall, buildings, along), wall, standing, along)
  }

  flat_map_same(
    stacks,
    stack => stack.samples(),
    wall.alongs(),
    along => samples_at(wall, buildings, along),
  )
}

proof fn every_cell_is_sampled(wall: Wall, buildings: [Building]) {
  claim every x in wall.alongs() {
    every y in wall.heights() {
      any sample in samples(wall, buildings) { sample.column.along == x and sample.height == y }
    }
  }
}

// ## Threats

proof fn harm_is_named(found: Assessment, buildings: [Building], projects: [Project]) {
  require has_right_threats(found, buildings, projects)

  spec wall = found.mural.wall
  claim every project in projects {
    if worst_harm(found.mural, buildings, project) is not none { is_named(project, found) }
  }

  claim every spot in found.mural.spots {
    if found.threats.is_empty() { points_lost(wall, buildings, projects, spot.eye) == 0 }
  } by {
    prove every sample in samples(wall, buildings) {
      every project in projects {
        not (is_in_sight(wall, buildings, spot.eye, sample)
          and takes(wall, project, spot.eye, sample))
      }
    }
  }
}

proof fn harm_shows_in_views(found: Assessment, buildings: [Building], projects: [Project]) {
  require has_right_views(found, buildings, projects)

  spec wall = found.mural.wall
  claim every project in projects {
    every work in project.revision.works {
      every at, spot in found.mural.spots {
        if harms_view(wall, buildings, work, spot.eye) { found.views[at].view.lost > 0 }
      }
    }
  }
}

// This is `behind_the_wall_is_harmless`, for all of a project's work and all of the points.
proof fn work_behind_is_harmless(wall: Wall, buildings: [Building], project: Project) {
  claim every work in project.revision.works {
    every sample in samples(wall, buildings) {
      if work is :build(new) and not is_in_front(new, wall, sample) {
        not covers_point(wall, buildings, work, sample)
          and every eye: Eye { not Change(wall, work).takes(eye, sample) }
      }
    }
  } by {
    if work is :build(new) and not is_in_front(new, wall, sample) {
      behind_the_wall_is_harmless(wall, buildings, new, sample)
    }
  }
}
