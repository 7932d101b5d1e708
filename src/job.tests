import ./samples { at, bend, item, on_end, rectangle }

fn beam(height: Int, left: Int, bottom: Int, right: Int, top: Int) -> survey.LowCeiling {
  survey.LowCeiling { height, area: rectangle(left, bottom, right, top) }
}

const every_order = [[0, 1, 2], [0, 2, 1], [1, 0, 2], [1, 2, 0], [2, 0, 1], [2, 1, 0]]

test "headroom is to the lowest ceiling on the way, wherever the survey lists it" {
  lintels = [
    beam(2040, 2000, 0, 2100, 1000),
    beam(1981, 3000, 0, 3100, 1000),
    beam(1900, 4000, 3000, 5000, 3100),
  ]
  work = Job(bend(2400, each(every_order).map(index => lintels[index])), item(800, 400, 500))
  expect work.headroom(at(1000, 500), at(1500, 500)) == 1900.0
  expect work.headroom(at(1000, 500), at(2500, 500)) == 1540.0
  expect work.headroom(at(1000, 500), at(4500, 500)) == 1481.0
  expect work.headroom(on_end(4500, 500), on_end(4500, 4000)) == 1100.0
}

test "clearance is to the nearest ceiling that's too low, wherever the survey lists it" {
  shelves = [
    beam(400, 2000, 0, 2100, 250),
    beam(500, 3000, 720, 3100, 1000),
    beam(501, 2500, 0, 2600, 1000),
  ]
  work = Job(bend(2400, each(every_order).map(index => shelves[index])), item(800, 400, 500))
  expect work.clearance(at(1000, 500), at(1100, 500)) == 300.0
  expect work.clearance(at(1000, 500), at(2000, 500)) == 50.0
  expect work.clearance(at(1000, 500), at(3500, 500)) == 20.0
  expect work.clearance(on_end(1000, 500), on_end(2500, 500)) == 0.0
}

type Near = Int where -30 <= it <= 30
type Side = Int where 1 <= it <= 12
data Patch { x: Near, y: Near, width: Side, depth: Side, height: Side }

// The distance from a box to the band that a 6 by 4 item covers as it slides along x from 0 to end.
fn gap_to_slide(end: Int, left: Int, bottom: Int, right: Int, top: Int) -> F64 {
  along = max(0, max(left - (max(end, 0) + 3), (min(end, 0) - 3) - right))
  across = max(0, max(bottom - 2, -2 - top))
  F64(along).hypot(F64(across))
}

test "clearance and headroom agree with a plain model, for any number of walls and ceilings" (
  screens: List<Patch>,
  beams: List<Patch>,
  height: Side,
  end: Near,
) {
  var walls: List<survey.Wall> = [[(-99, 50), (99, 50)]], nearest = 48.0
  for Patch { x, y, width, depth, .. } in screens {
    walls.push([(x, y + depth), (x, y), (x + width, y)])
    nearest = min(nearest, gap_to_slide(end, x, y, x, y + depth))
    nearest = min(nearest, gap_to_slide(end, x, y, x + width, y))
  }

  var low_ceilings = List<survey.LowCeiling>(), lowest = 13
  for low in beams {
    (right, top) = (low.x + low.width, low.y + low.depth)
    low_ceilings.push(beam(low.height, low.x, low.y, right, top))
    gap = gap_to_slide(end, low.x, low.y, right, top)
    if low.height <= height { nearest = min(nearest, gap) }
    if gap == 0.0 { lowest = min(lowest, low.height) }
  }

  work = Job(Survey { ..bend(13, low_ceilings), walls }, item(6, 4, height))
  expect work.clearance(at(0, 0), at(end, 0)).is_near(nearest, 1e-9)
  expect work.headroom(at(0, 0), at(end, 0)) == F64(lowest - height)
}

type Offset = Int where -999_000 <= it <= 999_000

test "an item is the same wherever its outline is drawn" (x: Offset, y: Offset) {
  outline: survey.Shape = [(x, y), (x + 800, y), (x + 800, y + 100), (x, y + 400)]
  work = Job(bend(), Item { name: "desk", outline, height: 600 })
  expect work.flat.outline.corners
    == [(-400, -200), (400, -200), (400, -100), (-400, 200)].map(spot => survey.point(spot))
  expect work.on_end == Body { outline: Polygon.rectangle(600.0, 400.0), height: 800.0 }
  expect work.tipping == Body { outline: Polygon.rectangle(1000.0, 400.0), height: 1000.0 }
}

test "off its base, an outline takes up the box that each stance, roll or tip needs" {
  outline: survey.Shape = [(0, 0), (240, 0), (240, 10), (10, 10), (10, 252), (0, 252)]
  work = Job(bend(), Item { name: "desk", outline, height: 275 })

  // The diagonals are 373 for depth and height, 348 for length and depth, and 365 for the third.
  (from, to, along, across, height) = each([
    (Stance.on_side, Stance.on_side, 240.0, 275.0, 252.0),
    (:on_end_from_side, :on_end_from_side, 252.0, 275.0, 240.0),
    (:on_end, :on_end, 275.0, 252.0, 240.0),
    (:flat, :on_side, 240.0, 373.0, 373.0),
    (:on_side, :on_end_from_side, 348.0, 275.0, 348.0),
    (:flat, :on_end, 365.0, 252.0, 365.0),
  ])
  expect work.body(from, to) == Body { outline: Polygon.rectangle(along, across), height }
  expect work.body(to, from) == work.body(from, to)
}

test "a start's angle may be negative, or more than a full turn" {
  angles: List<survey.Degrees> = [-22.5, 697.5]
  plan = Survey { ..bend(), start: survey.Start { x: 7, y: -9, angle: each(angles) } }
  expect Job(plan, item(800, 400, 500)).start == at(7, -9, 3375)
}

test "an item that lies across a notch in the destination isn't delivered, though its corners are" {
  destination: survey.Shape = [
    (3000, 2000),
    (3000, 0),
    (0, 0),
    (0, 2000),
    (1400, 2000),
    (1400, 1000),
    (1600, 1000),
    (1600, 2000),
  ]
  work = Job(Survey { ..bend(), destination }, item(800, 400, 500))
  expect work.is_delivered(at(1500, 799)) and work.is_delivered(at(700, 1500))
  expect not work.is_delivered(at(1500, 800)) and not work.is_delivered(at(1500, 1500))
}
