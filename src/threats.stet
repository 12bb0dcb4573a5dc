// Works out which projects threaten one mural, and what each of its views would lose.
import ./breakdown { Breakdown }
import ./carriers { backing_at }
import ./changes { Change }
import ./map { Building, Point }
import ./margins { tolerance }
import ./permits { Project, Work }
import ./rules
import ./sight { Block, Eye }
import ./views { Sight, View }
import ./walls { Backing, Column, Offset, Sample, Wall }

// `point` is on the map, and `eye` is the same place as measured from the wall.
pub data Spot { name: Text, point: Point, eye: Eye }

pub data Mural { id: Text, title: Text, wall: Wall, spots: List<Spot> }
  where every spot in spots { spot.eye.place == wall.place(spot.point) }

// The worst comes first.
pub table Harm | verb: Str {
  demolished   | "demolishes"
  covered      | "covers"
  hidden       | "hides"
}

pub data Threat { project: Project, harm: Harm }

// A view only has a breakdown if one was asked for.
pub data SpotView { spot: Text, view: View, breakdown: Breakdown? }

// How much of the painting the standing buildings carry. `whole` allows for a gap at either end.
pub type Support = whole | partial | missing

pub data Assessment {
  mural: Mural,
  sample_count: Size,
  threats: List<Threat>,
  views: List<SpotView>,
  support: Support,
  // These demolish something so close that the records may be wrong to say that the mural stays.
  close_demolitions: List<Project>,
  // These resurface something that close, and aren't among the threats.
  close_resurfacings: List<Project>,
}

// A mural's surroundings today. `standing` has the same buildings, as measured from its wall.
type Scene {
  mural: read Mural,
  buildings: [Building],
  samples: List<Sample>,
  columns: List<Column>,
  standing: List<Block>,
  sights: List<Sight>,
}
  claim @samples == rules.samples(@mural.wall, @buildings)
  claim are_columns_of(@columns, @samples)
  claim @standing.size == @buildings.size
    and every at, building in @buildings { @standing[at] == Block(@mural.wall, building) }
  claim @sights.size == @mural.spots.size and every at, spot in @mural.spots {
    @sights[at].eye == spot.eye
      and @sights[at].samples
        == @samples.filter(sample => rules.is_in_sight(@mural.wall, @buildings, spot.eye, sample))
  }

pub fn assess(
  mural: Mural,
  buildings: [Building],
  projects: [Project],
  with_breakdown: Bool = false,
) -> Assessment {
  claim result.mural == mural
  claim rules.has_right_views(result, buildings, projects)
  claim rules.has_right_threats(result, buildings, projects)
  claim rules.has_right_doubts(result, buildings, projects)
  claim rules.has_right_breakdowns(result, buildings, with_breakdown)

  scene = Scene(mural, buildings)
  planned = all_changes(mural.wall, projects)
  threats = scene.threats(projects)
  spot_views = List.filled_by(mural.spots.size, at => {
    view = scene.view_after(at, planned)
    prove view.lost == rules.points_lost(mural.wall, buildings, projects, mural.spots[at].eye)
    breakdown: Breakdown? = if with_breakdown { scene.breakdown(at, threats) } else { none }
    SpotView { spot: mural.spots[at].name, view, breakdown }
  })

  Assessment {
    mural,
    sample_count: scene.samples.size,
    threats,
    views: spot_views,
    support: scene.support(),
    close_demolitions: projects.filter(project => scene.is_close_demolition(project)),
    close_resurfacings: scene.close_resurfacings(projects, threats),
  }
}

fn Scene.new(mural: Mural, buildings: [Building]) -> Scene {
  claim result.mural == mural and result.buildings == buildings

  standing = buildings.map(building => Block(mural.wall, building))
  samples = with_backing(mural.wall, mural.wall.samples(), standing)
  prove every sample in mural.wall.samples() {
    backing_at(mural.wall, standing, sample.along)
      == rules.backing(mural.wall, buildings, sample.along)
  } by {
    rules.backing_is_unique(
      backing_at(mural.wall, standing, sample.along),
      rules.backing(mural.wall, buildings, sample.along),
      mural.wall,
      standing,
      sample.along,
    )
  }

  sights = mural.spots.map(spot => Sight(spot.eye, samples, standing))
  prove every at, spot in mural.spots {
    sights[at].samples
      == samples.filter(sample => rules.is_in_sight(mural.wall, buildings, spot.eye, sample))
  } by {
    filter_same(
      samples,
      sample => not views.is_hidden_today(standing, spot.eye, sample),
      sample => rules.is_in_sight(mural.wall, buildings, spot.eye, sample),
    )
  }

  Scene { mural, buildings, samples, columns: columns_of(samples), standing, sights }
}

spec fn are_columns_of(columns: [Column], samples: [Sample]) -> Bool {
  (every sample in samples { columns.has(sample.column()) }) and every column in columns {
    any sample in samples { sample.column() == column }
  }
}

// A demolition takes all of a column or none of it, so it needn't be tried on every sample.
fn columns_of(samples: [Sample]) -> List<Column> {
  claim are_columns_of(result, samples)

  var columns = List<Column>()
  for sample in samples {
    if columns.last() != sample.column() { columns.push(sample.column()) }
  }

  columns
}

// Finds the walls at each sample. They come a column at a time, so it looks once for each column.
fn with_backing(wall: Wall, samples: [Sample], standing: [Block]) -> List<Sample> {
  claim result
    == samples.map(sample => Sample { ..sample, backing: backing_at(wall, standing, sample.along) })

  var found = List<Sample>(), along: Offset? = none, backing = Backing {}
  for sample in samples {
    invariant if along is some(current) { backing == backing_at(wall, standing, current) }

    if along != sample.along {
      along = sample.along
      backing = backing_at(wall, standing, sample.along)
    }

    found.push(Sample { ..sample, backing })
  }

  found
}

fn Scene.support(self) -> Support {
  claim result == rules.support(@mural.wall, @buildings)

  if @columns.all(column => column.backing.carrier is none) { return :missing }

  // The servers may differ along the wall too, so the painting's ends may seem to overhang it.
  has_gap = @columns.any(column => {
    column.backing.carrier is none and tolerance < column.along < @mural.wall.length - tolerance
  })

  if has_gap { :partial } else { :whole }
}

fn Scene.view_after(self, at: Size, planned: [Change]) -> View {
  require at < @sights.size
  spec eye = @mural.spots[at].eye
  claim result.in_sight == rules.points_in_sight(@mural.wall, @buildings, eye)
  claim result.lost == @samples.count(sample => {
    rules.is_in_sight(@mural.wall, @buildings, eye, sample)
      and any change in planned { change.takes(eye, sample) }
  })

  seen = @sights[at]
  seen.view_after(planned.filter(change => change.may_take(@mural.wall, seen.eye)))
}

// No project takes a point without being named, so the threats are all that it needs.
fn Scene.breakdown(self, at: Size, threats: [Threat]) -> Breakdown {
  require at < @sights.size
  spec eye = @mural.spots[at].eye
  spec points = rules.seen_today(@mural.wall, @buildings, eye)
  claim rules.is_breakdown(result, @mural.wall, rules.named(threats), eye, points)

  Breakdown(@mural.wall, @sights[at], threats.map(threat => threat.project))
}

fn all_changes(wall: Wall, projects: [Project]) -> List<Change> {
  claim every eye: Eye {
    every sample: Sample {
      (any change in result { change.takes(eye, sample) })
        == any project in projects { rules.takes(wall, project, eye, sample) }
    }
  }

  projects.flat_map(project => project.revision.works.map(work => Change(wall, work)))
}

// Each project is judged alone, so two that block the same point are both named.
fn Scene.threats(self, projects: [Project]) -> List<Threat> {
  claim result.map(threat => threat.project)
    == projects.filter(project => rules.worst_harm(@mural, @buildings, project) is not none)
  claim every threat in result {
    rules.worst_harm(@mural, @buildings, threat.project) == threat.harm
  }

  var threats = List<Threat>()
  for project in projects {
    if @worst_harm(project) is some(harm) { threats.push(Threat { project, harm }) }
  }

  threats
}

fn Scene.worst_harm(self, project: Project) -> Harm? {
  claim result == rules.worst_harm(@mural, @buildings, project)

  works = project.revision.works
  if works.any(work => @is_demolished_by(work)) { return :demolished }
  if works.any(work => @is_covered_by(work)) { return :covered }
  if works.any(work => @is_hidden_by(work)) { return :hidden }
  none
}

fn Scene.is_demolished_by(self, work: Work) -> Bool {
  claim result == rules.demolishes(@mural.wall, @buildings, work)

  change = Change(@mural.wall, work)
  not change.is_clear_of(@mural.wall) and @columns.any(column => change.demolishes(column))
}

fn Scene.is_close_demolition(self, project: Project) -> Bool {
  claim result == rules.is_close_demolition(@mural, @buildings, project)

  works = project.revision.works
  works.any(work => @is_near_demolition(work)) and not works.any(work => @is_demolished_by(work))
}

fn Scene.is_near_demolition(self, work: Work) -> Bool {
  claim result == rules.demolishes_near(@mural.wall, @buildings, work)

  if work is not :demolish(_) { return false }
  change = Change(@mural.wall, work)
  not change.is_clear_of(@mural.wall) and @columns.any(column => change.demolishes_near(column))
}

// `threats` say which of the projects are named, which would be slow to work out again.
fn Scene.close_resurfacings(self, projects: [Project], threats: [Threat]) -> List<Project> {
  proved require rules.named(threats)
    == projects.filter(project => rules.worst_harm(@mural, @buildings, project) is not none)
  claim result
    == projects.filter(project => rules.is_close_resurfacing(@mural, @buildings, project))

  proof rules.named_are_kept(
    threats,
    projects,
    project => rules.worst_harm(@mural, @buildings, project) is not none,
  )
  projects.filter(project => {
    not threats.any(threat => threat.project == project)
      and project.revision.works.any(work => @is_near_resurfacing(work))
  })
}

fn Scene.is_near_resurfacing(self, work: Work) -> Bool {
  claim result == rules.resurfaces_near(@mural.wall, @buildings, work)

  if work is not :resurface(_) { return false }
  change = Change(@mural.wall, work)
  not change.is_clear_of(@mural.wall) and @samples.any(sample => change.resurfaces_near(sample))
}

fn Scene.is_covered_by(self, work: Work) -> Bool {
  claim result == rules.covers(@mural.wall, @buildings, work)

  change = Change(@mural.wall, work)
  prove every sample in @samples {
    change.covers(sample, @standing) == rules.covers_point(@mural.wall, @buildings, work, sample)
  }

  not change.is_clear_of(@mural.wall) and @samples.any(sample => change.covers(sample, @standing))
}

fn Scene.is_hidden_by(self, work: Work) -> Bool {
  claim result == (work is :build(_) and rules.takes_point_in_sight(@mural, @buildings, work))

  change = Change(@mural.wall, work)
  prove every at, spot in @mural.spots {
    @sights[at].is_harmed_by(change) == rules.harms_view(@mural.wall, @buildings, work, spot.eye)
  } by {
    any_after_filter(
      @samples,
      sample => rules.is_in_sight(@mural.wall, @buildings, spot.eye, sample),
      sample => change.takes(spot.eye, sample),
    )
  }

  change is :building(_)
    and @sights.any(seen => change.may_take(@mural.wall, seen.eye) and seen.is_harmed_by(change))
}

proof fn any_after_filter(samples: [Sample], keep: fn(Sample) -> Bool, test: fn(Sample) -> Bool) {
  claim (any sample in samples.filter(keep) { test(sample) })
    == any sample in samples { keep(sample) and test(sample) }
}
