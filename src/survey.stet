// Joins the mural register to the permits, by where things are.
import ./map { Building, Point }
import ./nearby { Bounds, Entry, Index, bounds_of }
import ./permits { Project, Work }
import ./sight
import ./threats { Assessment, Mural }

// Assesses each mural against the buildings and projects that are near enough to matter.
pub fn survey(murals: [Mural], buildings: [Building], projects: [Project]) -> List<Assessment> {
  standing = Index(List.filled_by(buildings.size, item => Entry {
    item,
    bounds: bounds_of(buildings[item].outline),
  }))

  var works = List<Entry>()
  for item, project in projects {
    for work in project.revision.works { works.push(Entry { item, bounds: extent(work) }) }
  }

  planned = Index(works)
  murals.map(mural => {
    area = surroundings(mural)
    threats.assess(
      mural,
      standing.search(area).map(item => buildings[item]),
      planned.search(area).map(item => projects[item]),
    )
  })
}

fn extent(work: Work) -> Bounds {
  match work {
    :demolish(outline) => bounds_of(outline)
    :resurface(face) => bounds_of([face.start, face.end])
    :build(building) => bounds_of(building.outline)
  }
}

// Every sight line lies between the wall and a spot. Work on the wall can be a little way off it,
// and doubling that distance leaves room for rounding.
fn surroundings(mural: Mural) -> Bounds {
  var points = mural.spots.map(spot => spot.point)
  points.extend([mural.wall.left, mural.wall.right])
  bounds_of(points).grown(2 * sight.walled_in_gap)
}
