import random
import ./samples {
  at, bend, flat, item, narrow_bend, on_side, post_by_the_bend, rectangle, rolled, stances, tipped,
}
import ./survey { Item, Shape, Start, Survey }

fn ranked(work: Job, poses: [Pose]) -> RankedRoute {
  RankedRoute.of(work, Route.checked(work, poses) catch flaw { panic("unsafe: {flaw}") })
}

test "the old module's route is kept when it's too tight for the search" {
  // The corridor is 601 wide and slightly askew, which leaves less than half a millimeter.
  plan = Survey {
    ..bend(),
    walls: [[(0, -1), (9000, 0), (9000, 601), (0, 600), (0, -1)]],
    corridor_centers: [],
    start: Start { x: 3600, y: 300 },
    destination: rectangle(4000, -100, 5600, 700),
  }

  work = Job(plan, item(800, 600, 500, upright: true))
  expect search.find_route(work, 10).outcome == :missed(:no_route_seen)
  expect assess(work, 10).new_search is :found(chosen)
    and chosen.poses == [at(3600, 300), at(4800, 300)]
}

test "the old module's route is kept when the search stops early" {
  work = Job(bend(), item(800, 400, 500))
  known = ranked(work, old_module.propose_route(work) else panic("it has a route"))
  expect decide(known, Findings { answer: :missed(:stopped_early) }).verdict is :found(_)
}

test "the old module's unsafe route is never passed on" {
  work = Job(post_by_the_bend(), item(800, 400, 500))
  old_verdict = judge_old(work, old_module.propose_route(work))
  expect old_verdict is :unsafe(:hits_wall(2))
    and without_search(old_verdict).verdict is :no_route(_)
  expect assess(work, 10).new_search is :found(_)

  // An upright chest is too tall for the hatch, which the old module ignores.
  hatch = survey.LowCeiling { height: 450, area: rectangle(3000, 0, 3100, 1000) }
  verdicts = assess(Job(bend(2400, [hatch]), item(800, 400, 500, upright: true)), 10)
  expect verdicts.old_module is :unsafe(_) and verdicts.new_search is :no_route(:no_route_seen)
}

test "a route with more clearance replaces the old module's" {
  verdicts = assess(Job(bend(), item(800, 580, 500, upright: true)), 10)
  expect verdicts.old_module is :safe(known) and known.clearance.millimeters < 6.0
  expect verdicts.new_search is :found(chosen) and chosen.clearance.millimeters > 50.0
}

test "an item that starts in the destination needs no steps" {
  work = Job(Survey { ..bend(), destination: rectangle(1099, 299, 1901, 701) }, item(800, 400, 500))
  expect search.find_route(work, 10).outcome is :found(poses)
    and tidy.tidied(work, poses) == [work.start]
  expect assess(work, 10).new_search is :found(chosen) and chosen.poses == [work.start]
}

// Both routes slide along a corridor, and each ends with the given clearance from its south wall.
fn chosen_clearance(old_clearance: Int, new_clearance: Int) -> F64 {
  work = Job(Survey { ..bend(), destination: rectangle(2000, 0, 4000, 1000) }, item(800, 400, 500))
  fresh = ranked(work, [work.start, at(3000, 200 + new_clearance)])
  known = ranked(work, [work.start, at(3000, 200 + old_clearance)])
  :found(chosen) =
    decide(known, Findings { answer: :found(fresh) }).verdict else panic("both are safe")
  chosen.clearance.millimeters
}

test "the old route gives way only if it has under 100 mm, and the new one has over 1 mm more" {
  expect chosen_clearance(50, 20) == 50.0
  expect chosen_clearance(50, 51) == 50.0
  expect chosen_clearance(50, 52) == 52.0
  expect chosen_clearance(99, 250) == 250.0
  expect chosen_clearance(100, 250) == 100.0
}

// The bend leaves these items 70 mm or more, lying flat, and the old module has nowhere to turn.
fn parked(start: Start, length: Int, depth: Int) -> Job {
  Job(Survey { ..bend(), corridor_centers: [], start }, item(length, depth, 300))
}

test "an item that starts half a millimeter from a wall gets a route, whichever way it points" {
  angles: List<survey.Degrees> = [0, 180]
  work = parked(Start { x: 1500, y: 166, angle: each(angles) }, 685, 331)
  expect assess(work, 10).new_search is :found(_)
}

test "an item isn't stood on end just because it starts near a wall" {
  work = parked(Start { x: 1500, y: 255 }, 1400, 500)
  expect assess(work, 10).new_search is :found(chosen)
    and chosen.poses.all(pose => pose.stance == :flat)
}

// How near an item stands to the walls at the start says nothing about the rest of its way.
test "wherever an item is parked, it goes flat and well clear once it's under way" (seed: u64) {
  set_time_limit(120s)
  var rng = random.new(seed)
  (length, depth) = (500 + rng.below(900), 300 + rng.below(200))
  degrees = 180 * rng.below(2) + [0, rng.below(21) - 10][rng.below(2)]
  centered = parked(Start { x: 1500, y: 500, angle: survey.Degrees(degrees) }, length, depth)

  // It's pushed against the south wall, and perhaps into the corner, and then let off a little.
  low = centered.start.place(centered.flat.outline).bounds().low
  (west, south) = ((low.x - 0.01).to_int_clamped(0, 1500), (low.y - 0.01).to_int_clamped(0, 500))
  x = [1500, 1500 - west + rng.below(3)][rng.below(2)]
  y = 500 - south + [0, rng.below(15)][rng.below(2)]
  work = Job { ..centered, start: Pose { ..centered.start, x, y } }
  :found(chosen) = assess(work, 10).new_search else panic("no route from {work.start}")
  expect chosen.poses.all(pose => pose.stance == :flat)

  // The flat passes settle for 8 mm at least, and tidying may give up 15% of that.
  for step in 2..chosen.poses.size {
    expect work.clearance(chosen.poses[step - 1], chosen.poses[step]) >= 6.8
  }
}

test "the old module's push of a U around a post is kept, though the U's middle crosses the post" {
  // The corridor leaves less than a millimeter, which is too tight for the search.
  plan = Survey {
    ..bend(),
    walls: [[(0, -501), (9000, -500), (9000, 501), (0, 500), (0, -501)], [(5900, -99), (5900, 99)]],
    corridor_centers: [],
    start: Start { x: 3000, y: 0 },
    destination: rectangle(5490, -600, 6510, 600),
  }

  inside: Shape = [(1000, 200), (200, 200), (200, 800), (1000, 800)]
  outline: Shape = inside + [(1000, 1000), (0, 1000), (0, 0), (1000, 0)]
  work = Job(plan, Item { name: "desk", outline, height: 700, upright: true })
  push: List<Pose> = [at(3000, 0), at(6000, 0)]
  expect Route.checked(work, push) succeeds
  expect assess(work, 10).new_search is :found(chosen) and chosen.poses == push
}

fn starting_on_side(plan: Survey, length: Int, depth: Int, height: Int) -> Job {
  Job(plan, Item { ..item(length, depth, height), starts_on_side: true })
}

test "an item that can be rolled flat where it starts isn't eased off the wall first" {
  plan = Survey {
    ..bend(),
    start: Start { x: 402, y: 500 },
    destination: rectangle(0, 0, 3000, 1000),
  }

  expect assess(starting_on_side(plan, 800, 400, 300), 10).new_search is :found(chosen)
    and chosen.poses == [on_side(402, 500), at(402, 500)]
}

test "an item that leans on a wall in the destination is slid out before it's rolled flat" {
  plan = Survey {
    ..bend(),
    start: Start { x: 1500, y: 21 },
    destination: rectangle(0, 0, 3000, 1000),
  }

  expect assess(starting_on_side(plan, 1200, 800, 40), 10).new_search is :found(chosen)
    and chosen.poses.all(pose => pose.stance is :flat | :on_side)
}

test "an item that starts on its side can go on end from there" {
  set_time_limit(120s)

  // The corridor is too narrow to roll it flat in.
  plan = Survey { ..narrow_bend(), start: Start { x: 2000, y: 400 } }
  expect assess(starting_on_side(plan, 2000, 850, 600), 10).new_search is :found(chosen)
    and chosen.poses.any(pose => pose.stance == :on_end_from_side)
}

// The search without rolls finds less clearance than the old module here, and a further pass finds
// 18 mm.
test "no other way is tried for an item that the old module carries flat with 16 mm" {
  set_time_limit(120s)
  jambs: List<survey.Wall> = [[(4000, 1800), (4236, 1800)], [(5000, 1800), (4764, 1800)]]
  verdicts = assess(Job(Survey { ..bend(), walls: bend().walls + jambs }, item(837, 484, 200)), 10)
  expect verdicts.old_module is :safe(known)
    and known.clearance.millimeters.floor() == 16.0
    and verdicts.new_search is :found(chosen)
    and chosen.poses == known.poses
}

fn is_flat_with_room(verdicts: Verdicts) -> Bool {
  verdicts.new_search is :found(chosen)
    and chosen.poses.all(pose => pose.stance == :flat)
    and chosen.clearance.millimeters >= 15.999
}

// Each case takes a second or two.
type FewSeeds = Int where 0 <= it < 24

// A long corridor leads to the spot. The old module only gets there if the two are in line.
test "an item that has 16 mm flat goes flat, however little the destination leaves" (
  seed: FewSeeds,
) {
  set_time_limit(120s)
  var rng = random.new(u64(seed))
  (length, depth) = (1200 + 2 * rng.below(200), 600 + 2 * rng.below(100))
  (corridor, margin) = (depth + 34 + 2 * rng.below(10), 1 + rng.below(12))
  plan = samples.marked_spot(corridor, length, depth, margin, y: each(0, 1000))
  expect is_flat_with_room(assess(Job(plan, plan.items[0]), 10))
}

// The widest route round the bend leaves (2 * sqrt(2) * 1000 - length - 2 * depth) / 4.83.
test "an item that has a little over 16 mm flat goes that way, however it's marked" {
  set_time_limit(120s)
  (depth, spare) = (each(450, 510, 570, 633), each(19, 22))
  free = item(2828 - 2 * depth - spare * 483 / 100, depth, 300)
  marked = each([
    free,
    Item { ..free, upright: true },
    Item { ..free, never_on: [:side] },
    Item { ..free, never_on: [:end] },
  ])
  expect is_flat_with_room(assess(Job(bend(), marked), 10))
}

fn chosen_poses(work: Job) -> List<Pose> {
  :found(chosen) = assess(work, 10).new_search else panic("no route")
  chosen.poses
}

// A route's clearance to just the walls that are farther than `distance` from the origin.
fn clearance_beyond(distance: F64, work: Job, poses: [Pose]) -> F64 {
  walls = work.walls.filter(wall => wall.from.length() > distance and wall.to.length() > distance)
  tidy.capped_step_clearance(Job { ..work, walls }, poses)
}

// If the door is in line with the recess, the old module pushes the item through it flat.
test "how tight the start is makes no difference to how an item is carried" (seed: FewSeeds) {
  set_time_limit(120s)
  var rng = random.new(u64(seed))
  (spare, depth) = (2 + rng.below(14), [400, 700, 3000][rng.below(3)])
  (door, door_y) = ([606, 620, 650][rng.below(3)], [0, -1200][rng.below(2)])
  plan = samples.askew(samples.recess(spare, depth, door, door_y), [0, rng.below(360)][seed % 2])
  markings: List<List<survey.Face>> = [[], [:end], [:side]]
  never_on = markings[seed % 3]
  expected = if door == 650 { flat } else if never_on.has(:side) { tipped } else { rolled }
  work = Job(plan, Item { ..plan.items[0], never_on })
  poses = chosen_poses(work)
  expect stances(poses) == expected and clearance_beyond(F64(depth + 1500), work, poses) >= 15.999
}

// This puts a room behind the passage, in place of its back wall.
fn open_behind(plan: Survey) -> Survey {
  (north, south) = (copy plan.walls[0][1..], copy plan.walls[1][1..])
  behind: survey.Wall = [
    north[0],
    (-400, 1500),
    (-3000, 1500),
    (-3000, -1500),
    (-400, -1500),
    south[0],
  ]
  Survey { ..plan, walls: plan.walls[2..] + [north, south, behind] }
}

test "an item goes on through a tight passage, though there's room sooner behind it" {
  set_time_limit(120s)
  plan = open_behind(samples.recess(15, 3000, 700))
  expect stances(chosen_poses(Job(plan, plan.items[0]))) == flat
}

test "an item backs out of a tight passage that ends in a much tighter door" {
  set_time_limit(120s)
  open = open_behind(samples.recess(15, 1500, 700))
  plan = Survey {
    ..open,
    walls: open.walls + [[(1150, 302), (1150, 315)], [(1150, -302), (1150, -315)]],
  }

  expect stances(chosen_poses(Job(plan, plan.items[0]))) == rolled
}

test "the 16 mm count from the end of a tight passage that bends" {
  set_time_limit(120s)

  // A square item is slid north and then east, with 10 mm on each side.
  straight = samples.recess(10, 1500, 606)
  walls: List<survey.Wall> = [
    [(-400, 310), (-400, -1500), (220, -1500), (220, -310)] + straight.walls[1][2..],
    copy straight.walls[0][1..],
  ]
  plan = Survey {
    ..straight,
    walls: walls + straight.walls[2..],
    start: Start { x: -90, y: -1100 },
  }

  expect stances(chosen_poses(Job(plan, item(600, 600, 400)))) == rolled
}

test "an item that starts on its side in a recess has 16 mm once it's out" {
  set_time_limit(120s)

  // On its side it has 3 mm at the door, and flat it has 103.
  work = starting_on_side(samples.recess(10, 700, 606), 700, 400, 600)
  poses = chosen_poses(work)
  expect stances(poses) == [:on_side, :flat] and clearance_beyond(2200.0, work, poses) >= 15.999
}

test "an item that's stood on end to get out of a tight passage has 16 mm from there on" {
  set_time_limit(120s)

  // Flat it doesn't get round the bend, so it first has room on end. The gap then leaves 18 mm.
  jambs: List<survey.Wall> = [[(2380, 1500), (2634, 1500)], [(3000, 1500), (2770, 1500)]]
  plan = Survey {
    ..bend(),
    walls: jambs + [
      [(2380, 2000), (2380, 620), (0, 620), (0, 0), (3000, 0), (3000, 2000)],
      [(2380, 2000), (1000, 2000), (1000, 4500), (4500, 4500), (4500, 2000), (3000, 2000)],
    ],
    corridor_centers: [],
    start: Start { x: 1000, y: 310 },
    destination: rectangle(1000, 2000, 4500, 4500),
  }

  work = Job(plan, Item { ..item(1500, 600, 100), never_on: [:side] })
  :found(chosen) = assess(work, 10).new_search else panic("it fits on end")
  at_the_gap = tidy.capped_step_clearance(Job { ..work, walls: work.walls[..2] }, chosen.poses)
  expect Way.of(work, chosen.poses) == :end and at_the_gap >= 15.999
}

test "the old module's route is kept if it leaves a wall at once, and not if it scrapes along it" {
  (first_stop, is_kept) = each([(at(4000, 500), true), (at(4000, 205), false)])
  plan = Survey { ..bend(), start: Start { x: 1500, y: 205 } }
  work = Job(plan, item(600, 400, 500))
  pushed: List<Pose> = [work.start, first_stop, at(4500, 500), at(4500, 3500)]
  expect ask_search(work, 10, judge_old(work, pushed)).verdict is :found(chosen)
    and (chosen.poses == pushed) == is_kept
}

test "an early stop is only mentioned if it was on an easier way than that of the chosen route" {
  work = Job(Survey { ..bend(), destination: rectangle(2000, 0, 4000, 1000) }, item(800, 400, 500))
  (old_clearance, tried, expected) = each([
    (10, Way.flat, true),
    (10, Way.side_and_end, true),
    (10, Way.tight, false),
    (16, Way.flat, false),
  ])
  known = ranked(work, [work.start, at(3000, 200 + old_clearance)])
  findings = Findings { answer: :missed(:stopped_early), stopped_early: [tried] }
  expect decide(known, findings).may_have_missed_easier == expected
}
