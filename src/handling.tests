import ./motion { Stance }
import ./samples {
  bend, doorway, flat, item, narrow_bend, rectangle, rolled, rolled_and_tipped, sofa_in, stances,
  tipped,
}
import ./survey { Item, Survey }

fn chosen(work: Job) -> Route {
  :found(ranked) = easiest_route(work, 10).answer else panic("no route")
  Route.checked(work, ranked.route.poses) catch flaw { panic("unsafe: {flaw}") }
}

fn chosen_stances(work: Job) -> List<Stance> { stances(chosen(work).poses) }

// Through a door of 632, this has (632 - depth) / 2 flat, and (632 - height) / 2 on its side or
// end.
fn at_the_door(depth: Int, height: Int, never_on: List<survey.Face> = []) -> Job {
  Job(doorway(632), Item { ..item(900, depth, height), never_on })
}

test "flat with 16 mm comes first, then the side, and then the end" {
  set_time_limit(120s)
  (work, expected) = each([
    (at_the_door(600, 200), flat),
    (at_the_door(602, 200), rolled),
    (at_the_door(612, 200), rolled),
    (at_the_door(700, 600), rolled),
    (at_the_door(612, 200, [:side]), tipped),
    (at_the_door(700, 200, [:side]), tipped),
  ])
  found = chosen(work)
  expect stances(found.poses) == expected and found.clearance.millimeters >= 15.999
}

test "standing on end with 16 mm comes before a side that has less" {
  set_time_limit(120s)

  // On its side this gets round the bend with 11 mm at most, and flat it doesn't.
  work = Job(bend(), item(1575, 700, 600))
  expect chosen_stances(work) == tipped
  expect chosen_stances(Job { ..work, may_go_on_end: false }) == rolled
}

test "a tighter route is taken when no way has 16 mm" {
  set_time_limit(120s)
  expect chosen_stances(at_the_door(620, 700)) == flat
  expect chosen_stances(at_the_door(700, 626, [:end])) == rolled
}

test "an item is rolled and also stood on end only if neither will do alone" {
  set_time_limit(120s)
  expect chosen_stances(sofa_in(bend())) == tipped
  expect chosen_stances(Job(narrow_bend(), item(2000, 850, 600))) == rolled_and_tipped
}

test "the order is the same for a destination that's barely larger than the item" {
  set_time_limit(120s)
  plan = Survey { ..doorway(632), destination: rectangle(2500, 500, 3406, 1206) }
  expect chosen_stances(Job(plan, item(900, 700, 200))) == rolled
}

test "a flat route with room to spare is the one that's found without rolling" {
  set_time_limit(120s)
  destination = each([rectangle(2000, 0, 4000, 2000), rectangle(2500, 500, 3406, 1066)])
  work = Job(Survey { ..doorway(632), destination }, item(900, 560, 200))
  :found(poses) = search.find_route(work, 10).outcome else panic("it fits")
  expect chosen(work).poses == tidy.tidied(work, poses)
}
