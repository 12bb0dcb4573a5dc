// Why a view's loss can be counted from the projects' changes, all in one list.
part of threats

proof fn changes_take_as_much(
  wall: Wall,
  buildings: [Building],
  projects: [Project],
  planned: [Change],
  eye: Eye,
) {
  require are_changes_of(planned, wall, projects)

  spec points = rules.seen_today(wall, buildings, eye)
  claim points.count(point => views.is_taken(planned, eye, point))
    == rules.points_lost(wall, buildings, projects, eye)

  // Only the points that are seen today can be lost.
  rules.lost_among_seen(wall, buildings, projects, eye)

  // The same ones are taken either way.
  count_same(
    points,
    point => views.is_taken(planned, eye, point),
    point => rules.is_taken(wall, projects, eye, point),
  )
}
