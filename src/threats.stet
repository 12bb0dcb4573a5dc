// Works out which projects threaten one mural, and what each of its views would lose.
import ./changes { Change }
import ./map { Building, Point }
import ./permits { Project }
import ./sight { Block, Eye }
import ./views { Sight, View }
import ./walls { Sample, Wall }

// `point` is on the map, and `eye` is the same place as measured from the wall.
pub data Spot { name: Text, point: Point, eye: Eye }

pub data Mural { id: Text, title: Text, wall: Wall, spots: List<Spot> }

// The worst comes first.
pub table Harm | verb: Str {
  demolished   | "demolishes"
  covered      | "covers"
  hidden       | "hides"
}

pub data Threat { project: Project, harm: Harm }
pub data SpotView { spot: Text, view: View }

pub data Assessment {
  mural: Mural,
  sample_count: Size,
  threats: List<Threat>,
  views: List<SpotView>,
}

// A mural's surroundings today.
data Scene { samples: List<Sample>, standing: List<Block>, sights: List<Sight> }

pub fn assess(mural: Mural, buildings: [Building], projects: [Project]) -> Assessment {
  samples = mural.wall.samples()
  standing = buildings.map(building => Block(mural.wall, building))
  sights = mural.spots.map(spot => Sight(spot.eye, samples, standing))
  scene = Scene { samples, standing, sights }

  var threats = List<Threat>(), planned = List<Change>()
  for project in projects {
    own = project.revision.works.map(work => Change(mural.wall, work))
    if scene.worst_harm(own) is some(harm) {
      threats.push(Threat { project, harm })
      planned.append(own)
    }
  }

  Assessment {
    mural,
    sample_count: scene.samples.size,
    threats,
    views: List.filled_by(mural.spots.size, at => {
      SpotView { spot: mural.spots[at].name, view: scene.sights[at].view_after(planned) }
    }),
  }
}

// Each project is judged alone, so two that block the same point are both named.
fn Scene.worst_harm(self, planned: [Change]) -> Harm? {
  if planned.any(change => @is_demolished_by(change)) { return :demolished }
  if planned.any(change => @is_covered_by(change)) { return :covered }
  if planned.any(change => @is_hidden_by(change)) { return :hidden }
  none
}

fn Scene.is_demolished_by(self, change: Change) -> Bool {
  @samples.any(sample => change.demolishes(sample))
}

// A point that's already walled in can't be covered again.
fn Scene.is_covered_by(self, change: Change) -> Bool {
  @samples.any(sample => {
    change.covers(sample) and not @standing.any(block => block.walls_in(sample))
  })
}

fn Scene.is_hidden_by(self, change: Change) -> Bool {
  @sights.any(seen => seen.is_harmed_by(change))
}
