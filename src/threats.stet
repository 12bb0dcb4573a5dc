// Works out which projects threaten one mural, and what each of its views would lose.
import ./changes { Change }
import ./map { Building, Point }
import ./permits { Project }
import ./sight { Block, Eye }
import ./views { Sight, View }
import ./walls { Sample, Wall }

// `point` is on the map, and `eye` is the same place as measured from the wall.
pub data Spot { name: Text, point: Point, eye: Eye }

pub data Mural { id: Text, title: Text, wall: Wall, spots: List<Spot> }

// The worst comes first.
pub table Harm | verb: Str {
  demolished   | "demolishes"
  covered      | "covers"
  hidden       | "hides"
}

pub data Threat { project: Project, harm: Harm }
pub data SpotView { spot: Text, view: View }

pub data Assessment {
  mural: Mural,
  sample_count: Size,
  threats: List<Threat>,
  views: List<SpotView>,
}

// A mural's surroundings today.
type Scene { samples: List<Sample>, standing: List<Block>, sights: List<Sight> }
  claim every seen in @sights {
    seen.samples
      == @samples.filter(sample => not views.is_hidden_today(@standing, seen.eye, sample))
  }

// A point that's already hidden isn't a loss, and any other counts once, however many take it.
pub spec fn points_lost(eye: Eye, samples: [Sample], standing: [Block], planned: [Change]) -> Int {
  samples.count(sample => {
    not views.is_hidden_today(standing, eye, sample)
      and any change in planned { change.takes(eye, sample) }
  })
}

// To hide a mural, a project has to build something with a corner in front of the wall. Any other
// harm takes that too, or else a demolition or a resurfacing.
pub spec fn may_blame(project: Project, harm: Harm, wall: Wall) -> Bool {
  any work in project.revision.works {
    match work {
      :build(building) => any corner in building.outline { walls.is_in_front(wall, corner) }
      :demolish(_) | :resurface(_) => harm is not :hidden
    }
  }
}

pub fn assess(mural: Mural, buildings: [Building], projects: [Project]) -> Assessment {
  claim every threat in result.threats { projects.has(threat.project) }

  // A building behind the painted wall is never blamed for blocking the view.
  claim every threat in result.threats { may_blame(threat.project, threat.harm, mural.wall) }

  // Each spot's loss is counted over all of the samples, buildings and projects.
  claim result.views.size == mural.spots.size
  claim every at, spot in mural.spots {
    result.views[at].view.lost == points_lost(
      spot.eye,
      mural.wall.samples(),
      blocks(mural.wall, buildings),
      all_changes(mural.wall, projects),
    )
  }

  // No view loses anything without a project being named, so the mural is in the report.
  claim if result.threats.is_empty() {
    every seen in result.views { seen.view.lost == 0 }
  }

  scene = Scene(mural, buildings)
  planned = all_changes(mural.wall, projects)
  spot_views = List.filled_by(mural.spots.size, at => {
    SpotView { spot: mural.spots[at].name, view: scene.view_after(at, planned) }
  })

  threats = scene.threats(mural.wall, projects)
  Assessment { mural, sample_count: scene.samples.size, threats, views: spot_views }
}

fn Scene.new(mural: Mural, buildings: [Building]) -> Scene {
  claim result.sights.size == mural.spots.size
  claim every at, spot in mural.spots { result.sights[at].eye == spot.eye }
  claim result.samples == mural.wall.samples() and result.standing == blocks(mural.wall, buildings)

  samples = mural.wall.samples()
  standing = blocks(mural.wall, buildings)
  sights = mural.spots.map(spot => Sight(spot.eye, samples, standing))
  Scene { samples, standing, sights }
}

fn Scene.view_after(self, at: Size, planned: [Change]) -> View {
  require at < @sights.size
  claim result.lost == points_lost(@sights[at].eye, @samples, @standing, planned)
  claim result.lost == 0 or any change in planned { @sights[at].is_harmed_by(change) }

  @sights[at].view_after(planned)
}

fn blocks(wall: Wall, buildings: [Building]) -> List<Block> {
  buildings.map(building => Block(wall, building))
}

fn changes_of(wall: Wall, project: Project) -> List<Change> {
  project.revision.works.map(work => Change(wall, work))
}

fn all_changes(wall: Wall, projects: [Project]) -> List<Change> {
  projects.flat_map(project => changes_of(wall, project))
}

// Each project is judged alone, so two that block the same point are both named.
fn Scene.threats(self, wall: Wall, projects: [Project]) -> List<Threat> {
  claim every threat in result { projects.has(threat.project) }
  claim every threat in result { may_blame(threat.project, threat.harm, wall) }
  claim every project in projects {
    if @worst_harm(wall, project) is not none {
      any threat in result { threat.project == project }
    }
  }

  var threats = List<Threat>()
  for project in projects {
    if @worst_harm(wall, project) is some(harm) { threats.push(Threat { project, harm }) }
  }

  threats
}

fn Scene.worst_harm(self, wall: Wall, project: Project) -> Harm? {
  claim if result is some(harm) { may_blame(project, harm, wall) }
  claim if result is none {
    every change in changes_of(wall, project) {
      every seen in @sights { not seen.is_harmed_by(change) }
    }
  }

  planned = changes_of(wall, project)
  if planned.any(change => @is_demolished_by(change)) { return :demolished }
  if planned.any(change => @is_covered_by(change)) { return :covered }
  if planned.any(change => @is_hidden_by(change)) { return :hidden }
  none
}

fn Scene.is_demolished_by(self, change: Change) -> Bool {
  @samples.any(sample => change.demolishes(sample))
}

fn Scene.is_covered_by(self, change: Change) -> Bool {
  @samples.any(sample => change.covers(sample, @standing))
}

fn Scene.is_hidden_by(self, change: Change) -> Bool {
  change is :building(_) and @sights.any(seen => seen.is_harmed_by(change))
}
