import ./samples { at, bend, item, on_end, on_end_from_side, on_side, rectangle, sofa_in }
import ./survey { Face, Item, LowCeiling }

fn tipped_round_the_bend() -> List<Pose> {
  [
    at(1500, 500),
    on_end(1500, 500),
    on_end(4500, 500),
    on_end(4500, 500, 900),
    on_end(4500, 3500, 900),
    at(4500, 3500, 900),
  ]
}

test "a safe route is accepted, with its tightest steps" {
  checked = Route.checked(sofa_in(bend()), tipped_round_the_bend())

  // Turning on end sweeps a circle of 700 by 600's diagonal, and tipping rises to 2000 by 600's.
  expect checked.clearance.step == 3 and checked.clearance.millimeters.is_near(39.0228, 0.001)
  expect checked.headroom.step == 1 and checked.headroom.millimeters.is_near(311.9387, 0.001)
}

test "an upright item can't be tipped" {
  expect Route.checked(
    sofa_in(bend(), upright: true),
    tipped_round_the_bend(),
  ) fails :ruled_out_stance(1)
}

test "an item that's never on end can't be tipped, and one that's never on its side can" {
  sofa = item(2000, 700, 600)
  expect Route.checked(
    Job(bend(), Item { ..sofa, never_on: [:end] }),
    tipped_round_the_bend(),
  ) fails :ruled_out_stance(1)
  expect Route.checked(
    Job(bend(), Item { ..sofa, never_on: [:side] }),
    tipped_round_the_bend(),
  ) succeeds
}

test "tipping needs a ceiling above the diagonal, and not just above the length" {
  expect Route.checked(sofa_in(bend(2088)), tipped_round_the_bend()) fails :hits_ceiling(1)
  expect Route.checked(sofa_in(bend(2089)), tipped_round_the_bend()) succeeds
}

test "a low ceiling stops what's as tall as it, whether it's crossed or is overhead" {
  lintel = LowCeiling { height: 2000, area: rectangle(3000, 0, 3010, 1000) }
  expect Route.checked(sofa_in(bend(2400, [lintel])), tipped_round_the_bend()) fails :hits_ceiling(
    2
  )

  all_over = LowCeiling { height: 2050, area: rectangle(-100, -100, 5100, 5100) }
  expect Route.checked(
    sofa_in(bend(2400, [all_over])),
    tipped_round_the_bend(),
  ) fails :hits_ceiling(1)

  higher = LowCeiling { ..lintel, height: 2001 }
  expect Route.checked(sofa_in(bend(2400, [higher])), tipped_round_the_bend()).headroom
    == Tightest { millimeters: 1.0, step: 2 }
}

test "tipping needs floor for the diagonal, and is done on the spot" {
  work = sofa_in(bend())
  expect Route.checked(work, [at(1500, 500), at(1040, 500), on_end(1040, 500)]) fails :hits_wall(2)
  expect Route.checked(work, [at(1500, 500), on_end(1600, 500)]) fails :tips_while_moving(1)
}

test "a step whose ends are clear can still hit a wall, and touching counts" {
  work = Job(bend(), item(800, 400, 500))
  expect Route.checked(work, [at(1500, 500), at(4500, 3000)]) fails :hits_wall(1)
  expect Route.checked(work, [at(1500, 500), at(1500, 200)]) fails :hits_wall(1)
  expect Route.checked(Job(bend(), item(800, 1000, 500)), [at(1500, 500)]) fails :hits_wall(0)
}

test "a route has to lead from the start to wholly inside the destination, lying flat" {
  work = Job(bend(), item(800, 400, 500))
  expect Route.checked(work, []) fails :wrong_start
  expect Route.checked(work, [at(4500, 3000)]) fails :wrong_start
  expect Route.checked(work, [at(1500, 500), at(4500, 500), at(4500, 2199)]) fails :not_delivered
  expect Route.checked(work, [at(1500, 500), at(4500, 500), at(4500, 2201)]) succeeds
  expect Route.checked(sofa_in(bend()), tipped_round_the_bend()[..5]) fails :not_delivered
}

fn rolled_round_the_bend() -> List<Pose> {
  [
    at(1500, 500),
    on_side(1500, 500),
    on_end_from_side(1500, 500),
    on_end_from_side(4500, 500),
    on_end_from_side(4500, 500, 900),
    on_end_from_side(4500, 3500, 900),
    on_side(4500, 3500, 900),
    at(4500, 3500, 900),
  ]
}

test "clearance and headroom cover a roll, and a tip from the side" {
  checked = Route.checked(sofa_in(bend()), rolled_round_the_bend())

  // The roll needs floor for 700 by 600's diagonal, and the tip rises to 2000 by 700's.
  expect checked.clearance.step == 1 and checked.clearance.millimeters.is_near(39.0228, 0.001)
  expect checked.headroom.step == 2 and checked.headroom.millimeters.is_near(281.038, 0.001)
}

test "a roll needs floor and ceiling for the diagonal, and is done on the spot" {
  work = sofa_in(bend())
  expect Route.checked(work, [at(1500, 500), at(1500, 460), on_side(1500, 460)]) fails :hits_wall(2)
  expect Route.checked(work, [at(1500, 500), on_side(1501, 500)]) fails :tips_while_moving(1)
  expect Route.checked(sofa_in(bend(921)), rolled_round_the_bend()) fails :hits_ceiling(1)
  expect Route.checked(sofa_in(bend(922)), rolled_round_the_bend()) fails :hits_ceiling(2)
  expect Route.checked(sofa_in(bend(2118)), rolled_round_the_bend()) fails :hits_ceiling(2)
  expect Route.checked(sofa_in(bend(2119)), rolled_round_the_bend()) succeeds
}

test "a side or an end that's ruled out isn't used, even for a moment" {
  (face, step) = each([(Face.side, 1), (Face.end, 2)])
  work = Job(bend(), Item { ..item(2000, 700, 600), never_on: [face] })
  expect Route.checked(work, rolled_round_the_bend()) fails :ruled_out_stance(step)
  expect Route.checked(
    sofa_in(bend(), upright: true),
    rolled_round_the_bend(),
  ) fails :ruled_out_stance(1)
}

test "an item on end only comes down the way it went up" {
  work = sofa_in(bend())
  (flat, side) = (at(1500, 500), on_side(1500, 500))
  (end, side_end) = (on_end(1500, 500), on_end_from_side(1500, 500))
  expect Route.checked(work, [flat, end, each(side, side_end)]) fails :skips_a_stance(2)
  expect Route.checked(work, [flat, side, side_end, each(flat, end)]) fails :skips_a_stance(3)
  expect Route.checked(work, [flat, side_end]) fails :skips_a_stance(1)
  expect Route.checked(work, [flat, side, end]) fails :skips_a_stance(2)
}

test "an item on its side isn't delivered" {
  expect Route.checked(sofa_in(bend()), rolled_round_the_bend()[..7]) fails :not_delivered
}
