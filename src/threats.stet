// Works out which projects threaten one mural, and what each of its views would lose.
part proofs/threats

import ./breakdown { Breakdown }
import ./carriers
import ./changes { Change }
import ./columns { Column, Sample, Stack }
import ./map { Building, Point }
import ./margins { tolerance }
import ./permits { Project, Work }
import ./proofs/lists
import ./rules
import ./sight { Block, Eye }
import ./views { Sight, View }
import ./walls { Wall }

// `point` is on the map, and `eye` is the same place as measured from the wall.
pub data Spot { name: Text, point: Point, eye: Eye }

pub data Mural { id: Text, title: Text, wall: Wall, spots: List<Spot> }
  where every spot in spots { spot.eye.place == wall.place(spot.point) }

// The worst comes first.
pub table Harm | verb: Str {
  demolished   | "demolishes"
  covered      | "covers"
  hidden       | "hides"
}

pub data Threat { project: Project, harm: Harm }

// A view only has a breakdown if one was asked for.
pub data SpotView { spot: Text, view: View, breakdown: Breakdown? }

// How much of the painting the standing buildings carry. `whole` allows for a gap at either end.
pub type Support = whole | partial | missing

pub data Assessment {
  mural: Mural,
  sample_count: Size,
  threats: List<Threat>,
  views: List<SpotView>,
  support: Support,
  // Work is *close* if it's within half a meter of a sample. It's *in doubt* if it's close and its
  // project isn't named for that, since the records may be wrong to say that the mural stays.
  doubtful_demolitions: List<Project>,
  doubtful_resurfacings: List<Project>,
}

// A mural's surroundings today. `standing` has the same buildings, as measured from its wall.
type Scene {
  mural: read Mural,
  buildings: [Building],
  stacks: List<Stack>,
  standing: List<Block>,
  sights: List<Sight>,
}
  claim columns.samples_in(@stacks) == rules.samples(@mural.wall, @buildings)
  claim every stack in @stacks { not stack.heights.is_empty() }
  claim @standing.size == @buildings.size
    and every at, building in @buildings { @standing[at] == Block(@mural.wall, building) }
  claim @sights.size == @mural.spots.size and every at, spot in @mural.spots {
    @sights[at].eye == spot.eye
      and @sights[at].samples() == rules.seen_today(@mural.wall, @buildings, spot.eye)
  }

pub fn assess(
  mural: Mural,
  buildings: [Building],
  projects: [Project],
  with_breakdown: Bool = false,
) -> Assessment {
  claim result.mural == mural
  claim rules.has_right_views(result, buildings, projects)
  claim rules.has_right_threats(result, buildings, projects)
  claim rules.has_right_doubts(result, buildings, projects)
  claim rules.has_right_breakdowns(result, buildings, with_breakdown)

  scene = Scene(mural, buildings)
  planned = all_changes(mural.wall, projects)

  // Each project is judged alone, so two that block the same point are both named.
  harms = projects.map(project => scene.worst_harm(project))
  threats = scene.threats(projects, harms)
  spot_views = List.filled_by(mural.spots.size, at => {
    view = scene.view_after(at, planned)
    proof changes_take_as_much(mural.wall, buildings, projects, planned, mural.spots[at].eye)
    breakdown: Breakdown? = if with_breakdown { scene.breakdown(at, threats) } else { none }
    SpotView { spot: mural.spots[at].name, view, breakdown }
  })

  Assessment {
    mural,
    sample_count: columns.sample_count(scene.stacks),
    threats,
    views: spot_views,
    support: scene.support(),
    doubtful_demolitions: scene.in_doubt(:demolition, projects, harms),
    doubtful_resurfacings: scene.in_doubt(:resurfacing, projects, harms),
  }
}

fn Scene.new(mural: Mural, buildings: [Building]) -> Scene {
  claim identical(result.mural, mural) and identical(result.buildings, buildings)

  standing = buildings.map(building => Block(mural.wall, building))
  stacks = carriers.stacks_on(mural.wall, standing)
  sights = mural.spots.map(spot => Sight(spot.eye, stacks, standing))
  proof rules.stacks_are_samples(stacks, mural.wall, buildings)
  prove every at, spot in mural.spots {
    sights[at].samples() == rules.seen_today(mural.wall, buildings, spot.eye)
  } by {
    filter_same(
      columns.samples_in(stacks),
      sample => not views.is_hidden_today(standing, spot.eye, sample),
      sample => rules.is_in_sight(mural.wall, buildings, spot.eye, sample),
    )
  }

  Scene { mural, buildings, stacks, standing, sights }
}

// Whether any of the painting's columns passes the test.
fn Scene.any_column(self, test: fn(Column) -> Bool) -> Bool {
  claim result == any sample in rules.samples(@mural.wall, @buildings) { test(sample.column) }

  proof columns.columns_suffice(@stacks, test)
  @stacks.any(stack => test(stack.column))
}

fn Scene.support(self) -> Support {
  claim result == rules.support(@mural.wall, @buildings)

  if not @any_column(column => column.backing.carrier is not none) { return :missing }

  // The servers may differ along the wall too, so the painting's ends may seem to overhang it.
  has_gap = @any_column(column => {
    column.backing.carrier is none and tolerance < column.along < @mural.wall.length - tolerance
  })

  if has_gap { :partial } else { :whole }
}

fn Scene.view_after(self, at: Size, planned: [Change]) -> View {
  require at < @sights.size
  spec eye = @mural.spots[at].eye
  claim result.in_sight == rules.points_in_sight(@mural.wall, @buildings, eye)
  claim result.lost == rules.seen_today(@mural.wall, @buildings, eye)
    .count(sample => views.is_taken(planned, eye, sample))

  seen = @sights[at]
  in_reach = planned.filter(change => change.may_take(@mural.wall, seen.eye))
  prove every sample in seen.samples() { 0 <= sample.column.along <= @mural.wall.length }
  proof count_same(
    seen.samples(),
    sample => views.is_taken(in_reach, eye, sample),
    sample => views.is_taken(planned, eye, sample),
  )
  seen.view_after(in_reach)
}

// No project takes a point without being named, so the threats are all that it needs.
fn Scene.breakdown(self, at: Size, threats: [Threat]) -> Breakdown {
  require at < @sights.size
  spec eye = @mural.spots[at].eye
  spec points = rules.seen_today(@mural.wall, @buildings, eye)
  claim rules.is_breakdown(result, @mural.wall, rules.named(threats), eye, points)

  Breakdown(@mural.wall, @sights[at], threats.map(threat => threat.project))
}

spec fn are_changes_of(planned: [Change], wall: Wall, projects: [Project]) -> Bool {
  every eye: Eye {
    every sample: Sample {
      views.is_taken(planned, eye, sample) == rules.is_taken(wall, projects, eye, sample)
    }
  }
}

fn all_changes(wall: Wall, projects: [Project]) -> List<Change> {
  claim are_changes_of(result, wall, projects)

  projects.flat_map(project => project.revision.works.map(work => Change(wall, work)))
}

// Each project has its worst harm at the same position.
spec fn Scene.are_harms(self, harms: [Harm?], projects: [Project]) -> Bool {
  harms.size == projects.size
    and every at, project in projects { harms[at] == rules.worst_harm(@mural, @buildings, project) }
}

fn Scene.threats(self, projects: [Project], harms: [Harm?]) -> List<Threat> {
  proved require @are_harms(harms, projects)
  claim result.map(threat => threat.project)
    == projects.filter(project => rules.worst_harm(@mural, @buildings, project) is not none)
  claim every threat in result {
    rules.worst_harm(@mural, @buildings, threat.project) == threat.harm
  }

  var threats = List<Threat>()
  for at, project in projects {
    if harms[at] is some(harm) { threats.push(Threat { project, harm }) }
  }

  threats
}

fn Scene.worst_harm(self, project: Project) -> Harm? {
  claim result == rules.worst_harm(@mural, @buildings, project)

  works = project.revision.works
  if works.any(work => @is_demolished_by(work)) { return :demolished }
  if works.any(work => @is_covered_by(work)) { return :covered }
  if works.any(work => @is_hidden_by(work)) { return :hidden }
  none
}

fn Scene.is_demolished_by(self, work: Work) -> Bool {
  claim result == rules.demolishes(@mural.wall, @buildings, work)

  change = Change(@mural.wall, work)
  not change.is_clear_of(@mural.wall) and @any_column(column => change.demolishes(column))
}

fn Scene.is_covered_by(self, work: Work) -> Bool {
  claim result == rules.covers(@mural.wall, @buildings, work)

  change = Change(@mural.wall, work)
  prove every sample in rules.samples(@mural.wall, @buildings) {
    change.covers_point(sample, @standing)
      == rules.covers_point(@mural.wall, @buildings, work, sample)
  }

  not change.is_clear_of(@mural.wall) and @stacks.any(stack => change.covers(stack, @standing))
}

fn Scene.is_hidden_by(self, work: Work) -> Bool {
  claim result == (work is :build(_) and rules.takes_point_in_sight(@mural, @buildings, work))

  change = Change(@mural.wall, work)
  prove every at, spot in @mural.spots {
    @sights[at].is_harmed_by(change) == rules.harms_view(@mural.wall, @buildings, work, spot.eye)
  } by {
    lists.any_after_filter(
      rules.samples(@mural.wall, @buildings),
      sample => rules.is_in_sight(@mural.wall, @buildings, spot.eye, sample),
      sample => change.takes(spot.eye, sample),
    )
  }

  change is :building(_)
    and @sights.any(seen => change.may_take(@mural.wall, seen.eye) and seen.is_harmed_by(change))
}

// ## Work that's in doubt

// The kinds of work that are done to a wall.
pub type WallWork = demolition | resurfacing

fn WallWork.includes(self, work: Work) -> Bool {
  match self {
    :demolition => work is :demolish(_)
    :resurfacing => work is :resurface(_)
  }
}

// Whether a project that's named for this harm needs no warning about its close work.
fn WallWork.is_settled_by(self, harm: Harm?) -> Bool {
  match self {
    :demolition => harm == :demolished
    :resurfacing => harm is not none
  }
}

fn Scene.in_doubt(self, kind: WallWork, projects: [Project], harms: [Harm?]) -> List<Project> {
  proved require @are_harms(harms, projects)
  claim result == rules.doubtful(kind, @mural, @buildings, projects)

  var doubtful = List<Project>()
  for at, project in projects {
    if kind.is_settled_by(harms[at]) { continue }
    if project.revision.works.any(work => kind.includes(work) and @is_close(work)) {
      doubtful.push(project)
    }
  }

  doubtful
}

fn Scene.is_close(self, work: Work) -> Bool {
  claim result == rules.is_close(@mural.wall, @buildings, work)

  change = Change(@mural.wall, work)
  not change.is_clear_of(@mural.wall) and @stacks.any(stack => change.is_close_to(stack))
}
