import ./samples { segment }

fn point(x: Int, y: Int) -> Point { vec2(F64(x), F64(y)) }

fn polygon(corners: [(Int, Int)]) -> Polygon {
  Polygon { corners: corners.map(((x, y)) => point(x, y)) }
}

test "the distance between segments" {
  base = segment(0, 0, 10, 0)
  expect base.distance_to(segment(5, -1, 5, 1)) == 0.0
  expect base.distance_to(segment(5, 0, 5, 1)) == 0.0
  expect base.distance_to(segment(8, 0, 20, 0)) == 0.0
  expect base.distance_to(segment(12, 0, 20, 0)) == 2.0
  expect base.distance_to(segment(-5, 3, 20, 3)) == 3.0
  expect base.distance_to(segment(13, 4, 13, 4)) == 5.0
}

type Small = Int where -12 <= it <= 12
type Degrees = Int where 1 <= it <= 180

test "an arc is as near as the nearest of many points along it" (
  start: (Small, Small),
  degrees: Degrees,
  ends: (Small, Small, Small, Small),
) {
  center = point(1, -2)
  first = point(start.0, start.1)
  wall = segment(ends.0, ends.1, ends.2, ends.3)
  var sampled = F64.infinity(), last = first
  for sample in 0..=1000 {
    angle = (F64(degrees * sample) / 1000.0).to_radians()
    last = first.rotate(vec2(angle.cos(), angle.sin()))
    sampled = min(sampled, wall.distance_to_point(center + last))
  }

  // The samples are at most 0.054 apart.
  expect sampled - 0.027 <= Arc { center, first, last }.distance_to(wall) <= sampled + 1e-9
}

test "the notch of an L is outside it" {
  shape = polygon([(0, 0), (10, 0), (10, 4), (4, 4), (4, 10), (0, 10)])
  expect shape.contains(point(2, 4)) and shape.contains(point(8, 2))
  expect not shape.contains(point(7, 7)) and not shape.contains(point(-1, 4))
  expect shape.distance_to(segment(7, 7, 9, 9)) == 3.0
  expect shape.distance_to(segment(1, 1, 2, 2)) == 0.0
  expect shape.is_simple()
}

test "a bow tie, a flat triangle and a repeated corner aren't simple" {
  expect not polygon([(0, 0), (4, 4), (4, 0), (0, 4)]).is_simple()
  expect not polygon([(0, 0), (4, 0), (8, 0)]).is_simple()
  expect not polygon([(0, 0), (4, 0), (4, 0), (0, 4)]).is_simple()
}
