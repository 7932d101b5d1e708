import ./route { Route }
import ./samples { at, bend, item, on_end, sofa_in }
import ./search
import ./survey { Start, Survey }

test "a wandering walk becomes one slide" {
  work = Job(Survey { ..bend(), start: Start { x: 4500, y: 1300, angle: 90 } }, item(800, 400, 500))
  walk = [
    work.start,
    at(4450, 1500, 910),
    at(4550, 2000, 880),
    at(4500, 2600, 930),
    at(4500, 4000, 900),
  ]
  expect tidied(work, walk) == [work.start, at(4500, 2600, 900)]
}

test "the search's moves round a tight bend become a few steps, with most of the clearance" {
  set_time_limit(120s)
  work = Job(bend(), item(1500, 600, 500, upright: true))
  :found(poses) = search.find_route(work, 10).outcome else panic("it fits")
  tidy = Route.checked(work, tidied(work, poses))

  // No route has more than 26.6: (2 * sqrt(2) * 1000 - 1500 - 2 * 600) / (2 + 2 * sqrt(2)).
  expect poses.size > 30 and tidy.poses.size <= 10
  expect 18.0 <= tidy.clearance.millimeters <= 26.6
}

test "a tip that's close to a wall is moved as a whole" {
  work = sofa_in(bend())
  cramped = [
    work.start,
    at(1500, 360),
    on_end(1500, 360),
    on_end(4500, 500),
    on_end(4500, 500, 900),
    on_end(4640, 3500, 900),
    at(4640, 3500, 900),
  ]
  expect Route.checked(work, cramped).clearance.millimeters < 11.0
  expect Route.checked(work, tidied(work, cramped)).clearance.millimeters > 35.0
}

test "a long curve becomes a slide and a turn on the spot" {
  work = Job(Survey { ..bend(), walls: [], start: Start { x: 0, y: 0 } }, item(800, 400, 500))
  expect without_long_swings(work, [work.start, at(5000, 100, 300)], 100.0)
    == [at(0, 0), at(5000, 100), at(5000, 100, 300)]
}

test "the clearance that tidying works with stops at 100 mm, and only measures steps" {
  work = Job(bend(), item(800, 400, 500))
  expect capped_step_clearance(work, [at(1500, 500), at(2000, 500)]) == 100.0
  expect capped_step_clearance(work, [at(1500, 205), at(2000, 500)]) == 5.0
  expect capped_step_clearance(work, [at(1500, 205)]) == 100.0
}
