import random
import ./geometry { Segment }
import ./motion { Sweep }
import ./route { Route }
import ./samples {
  at, bend, doorway, flat, item, narrow_bend, rectangle, rolled, rolled_and_tipped, sofa_in,
  stances,
}
import ./survey { Item, LowCeiling, Shape, Start, Survey }

fn has_route(plan: Survey, carried: Item) -> Bool {
  work = Job(plan, carried)
  match find_route(work, 10).outcome {
    :found(poses) => Route.checked(work, poses).poses.size > 0
    :missed(:no_route_seen) => false
    :missed(miss) => panic("the search didn't finish: {miss}")
  }
}

// The longest rectangle that gets round a square bend is 2 * (sqrt(2) * width - depth), which is
// 1628.4 here.
test "the search gets round a bend to within a centimeter of what geometry allows" {
  set_time_limit(120s)
  expect has_route(bend(), item(1619, 600, 500, upright: true))
  expect not has_route(bend(), item(1629, 600, 500, upright: true))
}

test "the search lines an item up with a door that leaves 2 mm on each side" {
  set_time_limit(120s)
  expect has_route(doorway(604), item(900, 600, 700, upright: true))
  expect not has_route(doorway(600), item(900, 600, 700, upright: true))
}

test "an L hooks through a door that's narrower than its bounds" {
  set_time_limit(120s)
  outline: Shape = [(0, 0), (900, 0), (900, 250), (250, 250), (250, 900), (0, 900)]
  expect has_route(doorway(560), Item { name: "desk", outline, height: 700, upright: true })
}

test "a ceiling that's too low is an obstacle to go around" {
  chest = item(400, 300, 500, upright: true)
  expect has_route(
    bend(2400, [LowCeiling { height: 500, area: rectangle(3000, 0, 3100, 600) }]),
    chest,
  )
  expect not has_route(
    bend(2400, [LowCeiling { height: 500, area: rectangle(3000, 0, 3100, 800) }]),
    chest,
  )
}

test "a route may go around the outside of the plan" {
  fence = Survey { ..bend(), walls: [[(3000, -9000), (3000, 9000)]] }
  expect has_route(fence, item(800, 400, 500))
}

test "a destination that's barely larger than the item is found, and a smaller one isn't" {
  chest = item(800, 400, 500, upright: true)
  expect has_route(Survey { ..bend(), destination: rectangle(4100, 3000, 4510, 3810) }, chest)
  expect not has_route(Survey { ..bend(), destination: rectangle(4100, 3000, 4490, 3810) }, chest)
}

test "an item that doesn't fit where it starts isn't searched for" {
  expect find_route(sofa_in(Survey { ..bend(), start: Start { x: 900, y: 500 } }), 10).outcome
    == :missed(:blocked_start(:hits_wall(0)))
  expect find_route(sofa_in(bend(600)), 10).outcome == :missed(:blocked_start(:hits_ceiling(0)))
}

fn tips(work: Job) -> Int? {
  :found(poses) = find_route(work, 10).outcome else return none
  checked = Route.checked(work, poses) catch flaw { panic("unsafe: {flaw}") }
  List
    .filled_by(checked.poses.size - 1, at => poses[at].stance != poses[at + 1].stance)
    .count(is_tip => is_tip)
}

test "a sofa is stood on end for a bend, unless it's upright or the ceiling is too low" {
  set_time_limit(120s)
  expect tips(sofa_in(bend())) == 2
  expect tips(sofa_in(bend(), upright: true)) is none
  expect tips(sofa_in(bend(2088))) is none
}

test "a sofa that's never on end isn't stood on end for a bend" {
  set_time_limit(120s)
  expect tips(Job(bend(), Item { ..item(2000, 700, 600), never_on: [:end] })) is none
}

test "an item that goes flat with room to spare isn't tipped" {
  set_time_limit(120s)
  expect tips(Job(bend(), item(1400, 500, 300))) == 0

  // This has at most 22 mm lying flat, and 160 on end.
  expect tips(Job(bend(), item(1520, 600, 300))) == 0
}

test "a sofa passes under a lintel before it's tipped, if there's floor to tip it on" {
  set_time_limit(120s)
  expect tips(sofa_in(bend(2400, [
    LowCeiling { height: 1900, area: rectangle(2600, 0, 2700, 1000) },
  ]))) == 2
  expect tips(sofa_in(bend(2400, [LowCeiling { height: 1900, area: rectangle(0, 0, 3000, 1000) }])))
    is none
}

test "a sofa isn't carried on end under a lintel that's too low, whichever is listed first" {
  set_time_limit(120s)
  high = LowCeiling { height: 2040, area: rectangle(2600, 0, 2700, 1000) }
  low = LowCeiling { height: 1981, area: rectangle(4000, 1900, 5000, 2000) }
  expect tips(sofa_in(bend(2400, [high, LowCeiling { ..low, height: 2010 }]))) == 2
  expect tips(sofa_in(bend(2400, each([[high, low], [low, high]])))) is none
}

test "an L gets round a bend that its middle has to cut across" {
  set_time_limit(120s)
  plan = Survey {
    ..bend(),
    walls: [[(0, 0), (4974, 0), (4974, 6000), (4000, 6000), (4000, 921), (0, 921), (0, 0)]],
    start: Start { x: 1500, y: 460, angle: 1.5 },
    destination: rectangle(4000, 3000, 4974, 6000),
  }

  outline: Shape = [(0, 0), (2014, 0), (2014, 300), (300, 300), (300, 733), (0, 733)]
  expect has_route(plan, Item { name: "desk", outline, height: 576, upright: true })
}

type Kind = chest | mirror | hook

fn Kind.item(self, edit rng: random.Rng) -> Item {
  match self {
    :chest => item(300 + rng.below(500), 200 + rng.below(200), 500, upright: true)
    :mirror => item(300 + rng.below(500), 5 + rng.below(40), 500, upright: true)
    :hook => {
      (length, arm) = (400 + rng.below(200), 40 + rng.below(150))
      outline: Shape = [(0, 0), (length, 0), (length, arm), (arm, arm), (arm, 500), (0, 500)]
      Item { name: "hook", outline, height: 500, upright: true }
    }
  }
}

test "no pose has more clearance than the search allows for its cell" (seed: u64) {
  var rng = random.new(seed)
  shelf = LowCeiling { height: 450, area: rectangle(2000, 0, 3000, 600) }
  work = Job(bend(2400, [shelf]), Item { ..each(Kind.all).item(edit rng), upright: false })
  pose = at(1800 + rng.below(1400), rng.below(1000), rng.below(3600))
  range = rng.below(150)
  var search = Search(work, Phase.all)
  search.partition = Partition(pose, range)
  search.probe_new_cells()
  node = Node { cell: 0, phase: each([Phase.flat, :on_end, :on_side, :on_end_from_side]) }
  for _ in 0..20 {
    inside = Pose {
      ..search.pose(node),
      x: pose.x + rng.below(2 * range + 1) - range,
      y: pose.y + rng.below(2 * range + 1) - range,
      angle: (pose.angle + rng.below(900) - 450).floor_mod(3600),
    }

    expect work.clearance(inside, inside) <= max(search.most_clearance(node), 0.0) + 1e-6
  }
}

// Walls are scattered as close as 5 mm to a walk that the search isn't told about.
test "a route is found wherever one was left open" (seed: u64) {
  set_time_limit(120s)
  var rng = random.new(seed)
  carried = each(Kind.all).item(edit rng)
  var plan = Survey { ..bend(), walls: [], start: Start { x: 0, y: 0 } }
  var walk: List<Pose> = [at(0, 0)]
  for leg in 1..=2 {
    walk.push(at(700 * leg, rng.below(1000) - 500, rng.below(3600)))
  }

  last = walk[2]
  plan.destination = rectangle(last.x - 460, last.y - 460, last.x + 460, last.y + 460)
  plan.walls.push(rectangle(-1200, -1700, 2600, 1700) + [(-1200, -1700)])
  outline = carried.footprint()
  for _ in 0..60 {
    from = (rng.below(2400) - 500, rng.below(2000) - 1000)
    to = (from.0 + rng.below(1200) - 600, from.1 + rng.below(1200) - 600)
    wall = Segment { from: survey.point(from), to: survey.point(to) }
    if [0, 1].all(leg => Sweep(outline, walk[leg], walk[leg + 1]).distance_to([wall]) >= 5.0) {
      plan.walls.push([from, to])
    }
  }

  expect Route.checked(Job(plan, carried), walk) succeeds
  expect has_route(plan, carried)
}

// The stances of the route that one pass finds.
fn stances_from(work: Job, pass: Pass) -> List<Stance>? {
  poses = match find_route(work, 10, [pass]).outcome {
    :found(found) => found
    :missed(:no_route_seen) => return none
    :missed(miss) => panic("the search didn't finish: {miss}")
  }

  checked = Route.checked(work, poses) catch flaw { panic("unsafe: {flaw}") }
  stances(checked.poses)
}

test "a table top goes through a door on its side, if it may and there's height to roll it" {
  set_time_limit(120s)
  top = item(1200, 800, 60)
  expect stances_from(Job(doorway(600), top), :side_with_room) == rolled
  expect stances_from(Job(doorway(600), Item { ..top, never_on: [:side] }), :side_with_room) is none
  expect stances_from(Job(Survey { ..doorway(600), ceiling: 802 }, top), :side_with_room) is none
}

test "a sofa is stood on end from its side, and comes down the same way" {
  set_time_limit(120s)
  sofa = item(2000, 850, 600)
  expect stances_from(Job(narrow_bend(), sofa), :both_with_room) == rolled_and_tipped
  never_on = [each(survey.Face.all)]
  expect stances_from(Job(narrow_bend(), Item { ..sofa, never_on }), :both_with_room) is none
}

test "a pass that decides how an item is carried takes 16 mm, and no less" {
  set_time_limit(120s)
  expect stances_from(Job(doorway(632), item(900, 600, 700)), :flat_with_room) == flat
  expect stances_from(Job(doorway(631), item(900, 600, 700)), :flat_with_room) is none
}
