import ./motion { Stance }
import ./samples { bend, box, doorway, item, narrow_bend, sofa_in }
import ./survey { Item, Survey }

fn chosen(work: Job) -> Route {
  :found(poses) = easiest_route(work, 10).outcome else panic("no route")
  Route.checked(work, poses) catch flaw { panic("unsafe: {flaw}") }
}

fn stances(found: Route) -> List<Stance> {
  var used = found.poses.map(pose => pose.stance)
  used.dedup()
  used
}

const flat: List<Stance> = [:flat]
const rolled: List<Stance> = [:flat, :on_side, :flat]
const tipped: List<Stance> = [:flat, :on_end, :flat]

// Through a door of 632, this has (632 - depth) / 2 flat, and (632 - height) / 2 on its side or
// end.
fn at_the_door(depth: Int, height: Int, never_on: List<survey.Face> = []) -> Job {
  Job(doorway(632), Item { ..item(900, depth, height), never_on })
}

test "flat with 16 mm comes first, then the side, and then the end" {
  set_time_limit(120s)
  (work, expected) = each([
    (at_the_door(600, 200), flat),
    (at_the_door(602, 200), rolled),
    (at_the_door(612, 200), rolled),
    (at_the_door(700, 600), rolled),
    (at_the_door(612, 200, [:side]), tipped),
    (at_the_door(700, 200, [:side]), tipped),
  ])
  found = chosen(work)
  expect stances(found) == expected and found.clearance.millimeters >= 15.999
}

test "standing on end with 16 mm comes before a side that has less" {
  set_time_limit(120s)

  // On its side this gets round the bend with 11 mm at most, and flat it doesn't.
  work = Job(bend(), item(1575, 700, 600))
  expect stances(chosen(work)) == tipped
  expect stances(chosen(Job { ..work, may_go_on_end: false })) == rolled
}

test "a tighter route is taken when no way has 16 mm" {
  set_time_limit(120s)
  expect stances(chosen(at_the_door(620, 700))) == flat
  expect stances(chosen(at_the_door(700, 626, [:end]))) == rolled
}

test "an item is rolled and also stood on end only if neither will do alone" {
  set_time_limit(120s)
  expect stances(chosen(sofa_in(bend()))) == tipped
  expect stances(chosen(Job(narrow_bend(), item(2000, 850, 600))))
    == [:flat, :on_side, :on_end_from_side, :on_side, :flat]
}

test "the order is the same for a destination that's barely larger than the item" {
  set_time_limit(120s)
  plan = Survey { ..doorway(632), destination: box(2500, 500, 3406, 1206) }
  expect stances(chosen(Job(plan, item(900, 700, 200)))) == rolled
}

test "a flat route with room to spare is the one that's found without rolling" {
  set_time_limit(120s)
  destination = each([box(2000, 0, 4000, 2000), box(2500, 500, 3406, 1066)])
  work = Job(Survey { ..doorway(632), destination }, item(900, 560, 200))
  :found(poses) = search.find_route(work, 10).outcome else panic("it fits")
  expect easiest_route(work, 10).outcome == :found(tidy.tidied(work, poses))
}
