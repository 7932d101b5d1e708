import random
import ./samples { segment }

const origin = Pose { x: 0, y: 0, angle: 0 }

test turn_between {
  100, 3500 => -200
  3500, 100 => 200
  2700, 900 => 1800
  5, 5      => 0
}

test "a slide through a thin wall hits it, though both ends are clear" {
  sweep = Sweep(Polygon.rectangle(10.0, 10.0), origin, Pose { ..origin, x: 1000 })
  expect sweep.distance_to([segment(500, -100, 500, 100)]) == 0.0
  expect sweep.distance_to([segment(500, 4, 500, 4)]) == 0.0
  expect sweep.distance_to([segment(500, 8, 500, 100)]) == 3.0
}

test "a turn needs floor for the diagonal" {
  sweep = Sweep(Polygon.rectangle(800.0, 600.0), origin, Pose { ..origin, angle: 900 })
  expect sweep.distance_to([segment(-900, 499, 900, 499)]) == 0.0
  expect sweep.distance_to([segment(-900, 507, 900, 507)]).is_near(7.0, 1e-9)
}

test "an outline that stays inside an area is touching it" {
  sweep = Sweep(Polygon.rectangle(10.0, 10.0), origin, Pose { ..origin, x: 5 })
  expect sweep.distance_to_area(Polygon.rectangle(100.0, 100.0)) == 0.0
}

test "the slightest turn across the largest plan is still measured to well within touching" {
  from = Pose { x: -1_000_000, y: 0, angle: 0 }
  sweep = Sweep(Polygon.rectangle(2.0, 2.0), from, Pose { x: 1_000_000, y: 0, angle: 1 })

  // The middle dips by 436.33234, and the lower corners are then 1.00087 below it.
  expect sweep.distance_to([segment(-9000, -440, 9000, -440)]).is_near(2.66679, 0.00002)
}

type Near = Int where -40 <= it <= 40

test "a sweep is as near as the nearest of many poses along it" (
  from: (Near, Near, Angle),
  to: (Near, Near, Angle),
  ends: (Near, Near, Near, Near),
) {
  outline = Polygon {
    corners: [vec2(-9.0, -6.0), vec2(9.0, -6.0), vec2(9.0, 0.0), vec2(0.0, 0.0), vec2(-9.0, 6.0)],
  }

  first = Pose { x: from.0, y: from.1, angle: from.2 }
  last = Pose { x: to.0, y: to.1, angle: to.2 }
  obstacle = segment(ends.0, ends.1, ends.2, ends.3)
  var sampled = F64.infinity(), moved = outline
  for sample in 0..=400 {
    share = F64(sample) / 400.0
    moved = Polygon {
      corners: first.place(outline).corners.map(corner => match Motion.between(first, last) {
        :slide(offset) => corner + offset * share
        :turn(pivot, tenths) => {
          angle = radians(tenths) * share
          pivot + (corner - pivot).rotate(vec2(angle.cos(), angle.sin()))
        }
      }),
    }

    sampled = min(sampled, moved.distance_to(obstacle))
  }

  for index, corner in last.place(outline).corners {
    expect (corner - moved.corners[index]).length() < 1e-6
  }

  // No corner travels more than 212, so the samples are at most 0.53 apart.
  expect sampled - 0.27 <= Sweep(outline, first, last).distance_to([obstacle]) <= sampled + 1e-6
}

// A wall is skipped on the strength of this estimate, so one that's too high would hide a hit.
test "the quick estimate is never more than the distance to a wall" (seed: u64) {
  var rng = random.new(seed)
  outline = Polygon { corners: [vec2(-9.0, -6.0), vec2(3.0, -2.0), vec2(-1.0, 6.0)] }
  from = Pose { ..origin, angle: rng.below(full_turn) }
  to = Pose { x: rng.below(201) - 100, y: rng.below(201) - 100, angle: rng.below(full_turn) }
  sweep = Sweep(outline, from, to)
  for _ in 0..50 {
    (x, y) = (rng.below(241) - 120, rng.below(241) - 120)
    obstacle = segment(x, y, x + rng.below(21) - 10, y + rng.below(21) - 10)
    expect sweep.distance_at_least(obstacle) <= sweep.distance_to_wall(obstacle) + 1e-9
  }
}

test "part of the way through a step is on its line or its arc" {
  from = Pose { x: 0, y: -100, angle: 3500 }
  expect from.toward(Pose { ..from, x: 400, y: 101 }, 0.25) == Pose { ..from, x: 100, y: -50 }
  expect from.toward(Pose { x: 100, y: 0, angle: 800 }, 0.5) == Pose { x: 71, y: -71, angle: 350 }
}
