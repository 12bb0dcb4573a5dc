import ./carriers { stacks_on }
import ./fixtures { box, south_wall }
import ./map { Building }
import ./walls { Place }

// Halfway between the eye and the wall, these each hide part of the painting's 40 columns of 20.
fn left_half() -> Building { box((0, 5), (10, 10.01), 9) }
fn middle_half() -> Building { box((3.75, 6.25), (10, 10.01), 9) }

fn view(standing: [Building], planned: [Building]) -> View {
  wall = south_wall()
  eye = Eye { place: Place { along: 5_000, out: 20_000 }, height: 2_000 }
  today = Sight(eye, stacks_on(wall, []), standing.map(building => Block(wall, building)))
  today.view_after(planned.map(building => Change(wall, :build(building))))
}

test "a new building takes the points that are behind it" {
  expect view([], []) == View { in_sight: 800, lost: 0 }
  expect view([], [left_half()]) == View { in_sight: 800, lost: 400 }
  expect view([], [middle_half()]) == View { in_sight: 800, lost: 400 }
}

test "points that are already hidden aren't lost again" {
  expect view([left_half()], [left_half()]) == View { in_sight: 400, lost: 0 }
  expect view([left_half()], [middle_half()]) == View { in_sight: 400, lost: 200 }
}

test "a point that two projects block counts once" {
  expect view([], [left_half(), left_half()]) == View { in_sight: 800, lost: 400 }
  expect view([], [left_half(), middle_half()]) == View { in_sight: 800, lost: 600 }
}

fn percent(lost: Size, in_sight: Size) -> Int? { View { in_sight, lost }.percent_lost() }

test percent {
  0, 0     => none
  0, 800   => 0
  1, 800   => 1
  1, 3     => 33
  2, 3     => 67
  799, 800 => 99
  800, 800 => 100
}
