import ./samples { bend, item }
import ./survey { Start, Survey }

// The item is 400 deep, so at y = 216 it's 16 mm from the south wall.
fn parked(y: Int, angle: survey.Degrees) -> Job {
  Job(Survey { ..bend(), start: Start { x: 1500, y, angle } }, item(800, 400, 500))
}

test "a start whose 16 mm are measured as a hair less has room, and is eased all the same" {
  (exact, rounded, tight) = (parked(216, 0), parked(216, 180), parked(215, 0))
  expect has_room(exact, exact.start) and eased_start(exact) == exact.start
  expect has_room(rounded, rounded.start) and eased_start(rounded) != rounded.start
  expect not has_room(tight, tight.start) and eased_start(tight) != tight.start
}
