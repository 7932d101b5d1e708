import ./samples { at, on_end, on_end_from_side, on_side }
import ./survey

test step_text {
  at(0, 0), at(-300, 400)       => "Slide it 500 mm to (-300, 400)"
  at(5, 5, 100), at(5, 5, 3475) => "Turn it 22.5° right on the spot, to point at 347.5°"
  at(0, -100), at(100, 0, 900)  => "Swing it 90° left about (0, 0), to (100, 0) pointing at 90°"
  at(0, 0), at(101, 0, 2700)    => "Swing it 90° right about (50.5, -50.5), to (101, 0) pointing at 270°"
  at(1, 2), on_end(1, 2)        => "Stand it on end, keeping its middle over (1, 2)"
  on_end(1, 2), at(1, 2)        => "Set it back down, keeping its middle over (1, 2)"
}

test "rolls, and tips from the side, have their own words" {
  (flat, side, end) = (at(1, 2), on_side(1, 2), on_end_from_side(1, 2))
  expect step_text(flat, side) == "Roll it onto its side, keeping its middle over (1, 2)"
  expect step_text(side, flat) == "Roll it back flat, keeping its middle over (1, 2)"
  expect step_text(side, end) == "Stand it on end, keeping its middle over (1, 2)"
  expect step_text(end, side) == "Lower it onto its side, keeping its middle over (1, 2)"
}

test carried_text {
  [at(0, 0), at(5, 0)]                              => "flat"
  [on_side(0, 0), at(0, 0)]                         => "on its side"
  [at(0, 0), on_end(0, 0), at(0, 0)]                => "on end"
  [on_side(0, 0), at(0, 0), on_end(0, 0), at(0, 0)] => "on its side and on end"
  [on_side(0, 0), on_end_from_side(0, 0), on_side(0, 0), at(0, 0)] => "on its side and on end"
}

test tightest_text {
  Tightest { millimeters: 12.99, step: 3 }          => "12 mm, in step 3"
  Tightest { millimeters: 49.999999999, step: 0 }   => "50 mm, at the start"
  Tightest { millimeters: 0.5, step: 1 }            => "under 1 mm, in step 1"
  Tightest { millimeters: F64.infinity(), step: 0 } => "nothing is in the way"
}

test new_text {
  :no_route(:no_route_seen), false                => "no route found"
  :no_route(:blocked_start(:hits_wall(0))), false => "no route found (it touches a wall at the start)"
  :no_route(:stopped_early), true                 => "no route found (the search stopped early, and a higher --effort may find one)"
}

type Micrometers = Int where 0 <= it <= 999

test "a clearance is always rounded down" (whole: survey.Length, fraction: Micrometers) {
  millimeters = F64(whole) + F64(each(fraction, 999)) / 1000.0
  expect tightest_text(Tightest { millimeters, step: 1 }) == "{whole} mm, in step 1"
}
