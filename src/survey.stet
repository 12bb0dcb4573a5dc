// Joins the mural register to the permits, by where things are.
part proofs/survey

import ./carriers { is_off_wall }
import ./changes { Change }
import ./columns { Column, Sample }
import ./map { Building, Point }
import ./margins { walled_in_gap }
import ./nearby { Bounds, Entry, Index, bounds_of }
import ./permits { Project, Work }
import ./proofs/fences { Side }
import ./proofs/lists
import ./rules
import ./sight { Block }
import ./threats { Assessment, Mural, WallWork }
import ./walls { Offset }

// Assesses each mural against the buildings and projects that are near enough to matter.
pub fn survey(
  murals: [Mural],
  buildings: [Building],
  projects: [Project],
  with_breakdown: Bool = false,
) -> List<Assessment> {
  // Every mural gets the answer that the whole city gives, so the search loses nothing.
  claim result.size == murals.size
  claim every at, found in result { found.mural == murals[at] }
  claim every found in result { rules.has_right_views(found, buildings, projects) }
  claim every found in result { rules.has_right_threats(found, buildings, projects) }
  claim every found in result { rules.has_right_doubts(found, buildings, projects) }
  claim every found in result { rules.has_right_breakdowns(found, buildings, with_breakdown) }

  // A building behind the painted wall is never blamed for blocking the view.
  claim every found in result {
    every threat in found.threats { rules.may_blame(threat, found.mural.wall, buildings) }
  }

  city = City(buildings, projects)
  murals.map(mural => city.assess(mural, with_breakdown))
}

type City { buildings: [Building], projects: [Project], standing: Index, planned: Index }
  claim every entry in @standing.entries() { entry.item < @buildings.size }
  claim every entry in @planned.entries() { entry.item < @projects.size }
  claim every item, building in @buildings {
    is_entered(@standing.entries(), item, building.outline)
  }
  claim every item, project in @projects {
    every work in project.revision.works { is_entered(@planned.entries(), item, corners_of(work)) }
  }

fn City.new(buildings: [Building], projects: [Project]) -> City {
  claim result.buildings == buildings and result.projects == projects

  City { buildings, projects, standing: index_buildings(buildings), planned: index_works(projects) }
}

fn index_buildings(buildings: [Building]) -> Index {
  claim every entry in result.entries() { entry.item < buildings.size }
  claim every item, building in buildings { is_entered(result.entries(), item, building.outline) }

  entries = List.filled_by(buildings.size, item => Entry {
    item,
    bounds: bounds_of(buildings[item].outline),
  })

  Index(entries)
}

fn index_works(projects: [Project]) -> Index {
  claim every entry in result.entries() { entry.item < projects.size }
  claim every item, project in projects {
    every work in project.revision.works { is_entered(result.entries(), item, corners_of(work)) }
  }

  var entries = List<Entry>()
  for item, project in projects {
    invariant every done in 0..item {
      every work in projects[done].revision.works {
        entries.has(Entry { item: done, bounds: extent(work) })
      }
    }

    entries.append(project.revision.works.map(work => Entry { item, bounds: extent(work) }))
  }

  Index(entries)
}

fn City.assess(self, mural: Mural, with_breakdown: Bool) -> Assessment {
  claim result.mural == mural
  claim rules.has_right_views(result, @buildings, @projects)
  claim rules.has_right_threats(result, @buildings, @projects)
  claim rules.has_right_doubts(result, @buildings, @projects)
  claim rules.has_right_breakdowns(result, @buildings, with_breakdown)
  claim every threat in result.threats { rules.may_blame(threat, mural.wall, @buildings) }

  area = surroundings(mural)
  buildings = @buildings_in(area)
  projects = @projects_in(area)
  found = threats.assess(mural, buildings, projects, with_breakdown)
  proof views_need_no_more(found, area, buildings, @buildings, projects, @projects)
  proof threats_need_no_more(found, area, buildings, @buildings, projects, @projects)
  proof doubts_need_no_more(found, area, buildings, @buildings, projects, @projects)
  proof breakdowns_need_no_more(found, area, buildings, @buildings, with_breakdown)
  proof rules.nothing_behind_is_blamed(found, @buildings, @projects)
  found
}

fn City.buildings_in(self, area: Bounds) -> List<Building> {
  claim has_buildings_in(result, @buildings, area)

  items = @standing.search(area)
  items.map(item => @buildings[item])
}

fn City.projects_in(self, area: Bounds) -> List<Project> {
  claim has_projects_in(result, @projects, area)

  items = @planned.search(area)
  proof lists.picks_keep_order(items, @projects, project => not is_all_outside(project, area))
  items.map(item => @projects[item])
}

fn extent(work: Work) -> Bounds {
  claim every point in corners_of(work) { nearby.has_point(result, point) }

  match work {
    :demolish(outline) => bounds_of(outline)
    :resurface(face) => bounds_of([face.start, face.end])
    :build(building) => bounds_of(building.outline)
  }
}

// Every sight line lies between the wall and a spot. Work on the wall can be a little way off it,
// and doubling that distance leaves room for rounding.
fn surroundings(mural: Mural) -> Bounds {
  claim surrounds(result, mural)

  var points = mural.spots.map(spot => spot.point)
  points.extend([mural.wall.left, mural.wall.right])
  bounds_of(points).grown(2 * walled_in_gap)
}
