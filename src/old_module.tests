import random
import vectors { vec2 }
import ./motion { Angle, Sweep, radians, reach }
import ./route { Route }
import ./samples { at, bend, item, post_by_the_bend, rectangle, segment, sofa_in }
import ./survey { Shape, Survey }

test "the collision test measures a gap, or an overlap" {
  table_top = Polygon.rectangle(200.0, 100.0)
  expect gaps(table_top, [segment(-900, 0, 900, 0)], [at(0, 80), at(0, 50), at(0, 20)])
    == [30.0, 0.0, -30.0]
  expect gaps(table_top, [segment(-1, 0, 1, 0)], [at(0, 0)]) == [-50.0]
  expect gaps(table_top, [], [at(0, 0)]) == [F64.infinity()]
}

type Near = Int where -25 <= it <= 25
type Nudge = Int where -8 <= it <= 8

fn notched() -> Polygon {
  Polygon {
    corners: [
      vec2(-19.0, -12.0),
      vec2(19.0, -12.0),
      vec2(19.0, 0.0),
      vec2(0.0, 0.0),
      vec2(-19.0, 12.0),
    ],
  }
}

test "the collision test agrees with the route check" (
  place: (Near, Near, Angle),
  ends: List<(Near, Near, Near, Near)>,
) {
  pose = at(place.0, place.1, place.2)
  walls = [segment(40, 0, 40, 9)] + ends.first_items(3).map(((a, b, c, d)) => segment(a, b, c, d))
  gap = gaps(notched(), walls, [pose])[0]
  expect max(gap, 0.0).is_near(Sweep(notched(), pose, pose).distance_to(walls), 1e-6)
}

test "an overlap is never overstated, since the search discards the poses around it" (
  place: (Near, Near, Angle),
  ends: (Near, Near, Near, Near),
  nudge: (Nudge, Nudge, Nudge),
) {
  walls = [segment(ends.0, ends.1, ends.2, ends.3)]
  pose = at(place.0, place.1, place.2)
  nudged = at(pose.x + nudge.0, pose.y + nudge.1, (pose.angle + 20 * nudge.2).floor_mod(3600))
  moved = F64(nudge.0).hypot(F64(nudge.1)) + reach(notched()) * radians(20 * nudge.2).abs()
  both = gaps(notched(), walls, [pose, nudged])
  expect both[1] <= 0.0 or both[1] <= both[0] + moved + 1e-6
}

test "the old planner pushes to a corridor center, turns there and pushes on" {
  expect propose_route(Job(bend(), item(800, 400, 500)))
    == [at(1500, 500), at(4500, 500), at(4500, 500, 900), at(4500, 3500, 900)]
}

test "the old planner is given every corridor center, and the start's angle" {
  plan = Survey {
    ..bend(),
    corridor_centers: [(500, 500), (4500, 500), (-900, -900)],
    start: survey.Start { x: 1500, y: 500, angle: 180 },
  }

  expect propose_route(Job(plan, item(800, 400, 500)))
    == [at(1500, 500, 1800), at(4500, 500, 1800), at(4500, 500, 900), at(4500, 3500, 900)]
}

test "the old planner finds nothing without a center to turn at, or floor to turn there" {
  expect propose_route(Job(Survey { ..bend(), corridor_centers: [] }, item(800, 400, 500))) is none
  expect propose_route(Job(bend(), item(1400, 400, 500))) is none
  expect propose_route(sofa_in(bend())) is none
}

test "the old planner can miss a wall between two of its tests" {
  work = Job(post_by_the_bend(), item(800, 400, 500))
  poses = propose_route(work) else panic("it has a route")
  expect Route.checked(work, poses) fails :hits_wall(2)
}

// Walls are scattered wherever the route check says that they're out of the way.
test "the old planner finds a route wherever one straight push is safe, for any shape" (seed: u64) {
  var rng = random.new(seed)
  arm = 50 + rng.below(500)
  l_shape: Shape = [(0, 0), (900, 0), (900, arm), (arm, arm), (arm, 700), (0, 700)]
  outline = each(l_shape, rectangle(0, 0, 900, arm))
  (x, y) = (rng.below(3000) - 1500, 1000 + rng.below(1000))
  var plan = Survey {
    ..bend(),
    walls: [],
    corridor_centers: [],
    start: survey.Start { x: 0, y: 0, angle: survey.Degrees(rng.below(360)) },
    destination: rectangle(x - 600, y - 600, x + 600, y + 600),
  }

  desk = survey.Item { name: "desk", outline, height: 700 }
  start = Job(plan, desk).start
  push = Sweep(desk.footprint(), start, Pose { ..start, x, y })
  for _ in 0..200 {
    (left, low) = (x + rng.below(1200) - 600, y + rng.below(1200) - 600)
    (right, high) = (left + rng.below(400), low + rng.below(400) - 200)
    if push.distance_to([segment(left, low, right, high)]) >= 1.0 {
      plan.walls.push([(left, low), (right, high)])
    }
  }

  expect propose_route(Job(plan, desk)) is not none
}
