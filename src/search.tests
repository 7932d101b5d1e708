import ./route { Route }
import ./samples { bend, box, doorway, item, sofa_in }
import ./survey { Item, LowCeiling, Shape, Start, Survey }

fn has_route(plan: Survey, carried: Item) -> Bool {
  work = Job(plan, carried)
  match find_route(work, 10) {
    :found(poses) => Route.checked(work, poses).poses.size > 0
    :missed(:no_way_seen) => false
    :missed(miss) => panic("the search didn't finish: {miss}")
  }
}

// The longest rectangle that gets round a square bend is 2 * (sqrt(2) * width - depth), which is
// 1628.4 here.
test "the search gets round a bend to within a centimeter of what geometry allows" {
  set_time_limit(120s)
  expect has_route(bend(), item(1619, 600, 500, upright: true))
  expect not has_route(bend(), item(1629, 600, 500, upright: true))
}

test "the search lines an item up with a door that leaves 2 mm on each side" {
  set_time_limit(120s)
  expect has_route(doorway(604), item(900, 600, 700, upright: true))
  expect not has_route(doorway(600), item(900, 600, 700, upright: true))
}

test "an L hooks through a door that's narrower than its bounds" {
  set_time_limit(120s)
  outline: Shape = [(0, 0), (900, 0), (900, 250), (250, 250), (250, 900), (0, 900)]
  expect has_route(doorway(560), Item { name: "desk", outline, height: 700, upright: true })
}

test "a ceiling that's too low is an obstacle to go around" {
  chest = item(400, 300, 500, upright: true)
  expect has_route(bend(2400, [LowCeiling { height: 500, area: box(3000, 0, 3100, 600) }]), chest)
  expect not has_route(
    bend(2400, [LowCeiling { height: 500, area: box(3000, 0, 3100, 800) }]),
    chest,
  )
}

test "a route may go around the outside of the plan" {
  fence = Survey { ..bend(), walls: [[(3000, -9000), (3000, 9000)]] }
  expect has_route(fence, item(800, 400, 500))
}

test "a destination that's barely larger than the item is found, and a smaller one isn't" {
  chest = item(800, 400, 500, upright: true)
  expect has_route(Survey { ..bend(), destination: box(4100, 3000, 4510, 3810) }, chest)
  expect not has_route(Survey { ..bend(), destination: box(4100, 3000, 4490, 3810) }, chest)
}

test "an item that doesn't fit where it starts isn't searched for" {
  expect find_route(sofa_in(Survey { ..bend(), start: Start { x: 900, y: 500 } }), 10)
    == :missed(:blocked_start(:hits_wall(0)))
  expect find_route(sofa_in(bend(600)), 10) == :missed(:blocked_start(:hits_ceiling(0)))
}

fn tips(work: Job) -> Int? {
  :found(poses) = find_route(work, 10) else return none
  checked = Route.checked(work, poses) catch flaw { panic("unsafe: {flaw}") }
  List
    .filled_by(checked.poses.size - 1, at => poses[at].stance != poses[at + 1].stance)
    .count(is_tip => is_tip)
}

test "a sofa is stood on end for a bend, unless it's upright or the ceiling is too low" {
  set_time_limit(120s)
  expect tips(sofa_in(bend())) == 2
  expect tips(sofa_in(bend(), upright: true)) is none
  expect tips(sofa_in(bend(2088))) is none
}

test "an item that goes flat with room to spare isn't tipped" {
  expect tips(Job(bend(), item(1400, 500, 300))) == 0
}

test "a sofa passes under a lintel before it's tipped, if there's floor to tip it on" {
  set_time_limit(120s)
  expect tips(sofa_in(bend(2400, [LowCeiling { height: 1900, area: box(2600, 0, 2700, 1000) }])))
    == 2
  expect tips(sofa_in(bend(2400, [LowCeiling { height: 1900, area: box(0, 0, 3000, 1000) }])))
    is none
}
