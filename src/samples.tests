// Floor plans, items and poses that several modules' tests use.
import ./geometry { Segment }
import ./job { Job }
import ./motion { Angle, Pose, Stance }
import ./survey { Item, LowCeiling, Shape, Start, Survey, Wall }

pub fn rectangle(left: Int, bottom: Int, right: Int, top: Int) -> Shape {
  [(left, bottom), (right, bottom), (right, top), (left, top)]
}

pub fn segment(x1: Int, y1: Int, x2: Int, y2: Int) -> Segment {
  Segment { from: survey.point((x1, y1)), to: survey.point((x2, y2)) }
}

pub fn item(length: Int, depth: Int, height: Int, upright: Bool = false) -> Item {
  Item { name: "sofa", length, depth, height, upright }
}

pub fn at(x: Int, y: Int, angle: Angle = 0) -> Pose { Pose { x, y, angle } }

pub fn on_end(x: Int, y: Int, angle: Angle = 0) -> Pose { Pose { x, y, angle, stance: :on_end } }

pub fn on_side(x: Int, y: Int, angle: Angle = 0) -> Pose { Pose { x, y, angle, stance: :on_side } }

pub fn on_end_from_side(x: Int, y: Int, angle: Angle = 0) -> Pose {
  Pose { x, y, angle, stance: :on_end_from_side }
}

// The stances that a route goes through, in order.
pub fn stances(poses: [Pose]) -> List<Stance> {
  var used = poses.map(pose => pose.stance)
  used.dedup()
  used
}

pub const flat: List<Stance> = [:flat]
pub const rolled: List<Stance> = [:flat, :on_side, :flat]
pub const tipped: List<Stance> = [:flat, :on_end, :flat]
pub const rolled_and_tipped: List<Stance> = [:flat, :on_side, :on_end_from_side, :on_side, :flat]

// A corridor 1000 wide, which runs east to x = 5000 and then north to y = 5000.
pub fn bend(ceiling: Int = 2400, low_ceilings: List<LowCeiling> = []) -> Survey {
  Survey {
    ceiling,
    walls: [[(0, 0), (5000, 0), (5000, 5000), (4000, 5000), (4000, 1000), (0, 1000), (0, 0)]],
    low_ceilings,
    corridor_centers: [(4500, 500)],
    start: Start { x: 1500, y: 500 },
    destination: rectangle(4000, 2000, 5000, 5000),
    items: [item(800, 400, 500)],
  }
}

// A sofa that only gets round the bend on its end.
pub fn sofa_in(plan: Survey, upright: Bool = false) -> Job {
  Job(plan, item(2000, 700, 600, upright))
}

// A hall, a corridor 800 wide with a lintel at 1800, a bend into one that's 1000 wide, and a room.
pub fn narrow_bend() -> Survey {
  Survey {
    ceiling: 2400,
    walls: [
      [(0, 0), (0, -1500), (-3500, -1500), (-3500, 2300), (0, 2300), (0, 800), (4000, 800)],
      [(4000, 800), (4000, 4000), (2500, 4000), (2500, 8000), (6500, 8000), (6500, 4000)],
      [(6500, 4000), (5000, 4000), (5000, 0), (0, 0)],
    ],
    low_ceilings: [LowCeiling { height: 1800, area: rectangle(0, 0, 200, 800) }],
    start: Start { x: -1750, y: 400 },
    destination: rectangle(2500, 4000, 6500, 8000),
    items: [item(800, 400, 500)],
  }
}

// The post is just inside the circle that a corner of an 800 by 400 item sweeps at the bend.
pub fn post_by_the_bend() -> Survey {
  Survey { ..bend(), walls: bend().walls + [[(4728, 882), (4728, 882)]] }
}

// Two rooms with a door between them. The start is askew, and isn't in line with the door.
pub fn doorway(width: Int) -> Survey {
  Survey {
    ceiling: 2400,
    walls: [
      [(2000, 437), (2000, 0), (0, 0), (0, 2000), (2000, 2000), (2000, 437 + width)],
      [(2000, 0), (4000, 0), (4000, 2000), (2000, 2000)],
    ],
    start: Start { x: 900, y: 1200, angle: 33 },
    destination: rectangle(2000, 0, 4000, 2000),
    items: [item(800, 400, 500)],
  }
}

// A wall, and its mirror image across the x axis.
fn both_sides(north: Wall) -> List<Wall> { [north, north.map(((x, y)) => (x, -y))] }

// An item that's 700 by 600 starts in a passage with `spare` on each side, and leaves it after
// `depth`. The passage is closed behind it. It crosses a room that's `across` long, to a door whose
// middle is `door_y`, in a wall that's `thick`. The room beyond ends `beyond` past the first.
pub fn recess(
  spare: Int,
  depth: Int,
  door: Int,
  door_y: Int = -1200,
  across: Int = 2500,
  thick: Int = 0,
  beyond: Int = 2000,
) -> Survey {
  (side, mouth) = (300 + spare, depth - 350)
  (near, far, end) = (mouth + across, mouth + across + thick, mouth + across + beyond)
  outer = both_sides([(-400, 0), (-400, side), (mouth, side), (mouth, 2000), (end, 2000), (end, 0)])
  var jambs = List<Wall>()
  for (foot, tip) in [(-2000, door_y - door / 2), (2000, door_y + door / 2)] {
    face: Wall = [(near, foot), (near, tip)]
    jambs.push(if thick == 0 { face } else { face + [(far, tip), (far, foot)] })
  }

  Survey {
    ceiling: 2400,
    walls: outer + jambs,
    start: Start { x: 0, y: 0 },
    destination: rectangle(far, -2000, end, 2000),
    items: [item(700, 600, 400)],
  }
}

// A long corridor joins two rooms. The destination is a spot in the second, which is `margin`
// larger than the item all round, and whose middle is `y` from the corridor's line.
pub fn marked_spot(corridor: Int, length: Int, depth: Int, margin: Int, y: Int) -> Survey {
  (side, along, across) = (corridor / 2, length / 2 + margin, depth / 2 + margin)
  first_room: Wall = [(-4000, 0), (-4000, 2000), (0, 2000), (0, side)]
  Survey {
    ceiling: 2400,
    walls: both_sides(first_room + [(8000, side), (8000, 2000), (12000, 2000), (12000, 0)]),
    start: Start { x: -2000, y: 0 },
    destination: rectangle(10000 - along, y - across, 10000 + along, y + across),
    items: [item(length, depth, 400)],
  }
}

// Turns a plan that starts at the origin, and has no low ceilings or corridor centers.
pub fn askew(plan: Survey, degrees: Int) -> Survey {
  Survey {
    ..plan,
    walls: plan.walls.map(wall => turned(wall, degrees)),
    start: Start { ..plan.start, angle: plan.start.angle + survey.Degrees(degrees) },
    destination: turned(plan.destination, degrees),
  }
}

fn turned(spots: [survey.Spot], degrees: Int) -> List<survey.Spot> {
  spots.map(spot => {
    point = at(0, 0, 10 * degrees).locate(survey.point(spot))
    (whole(point.x), whole(point.y))
  })
}

fn whole(millimeters: F64) -> Int { millimeters.round().to_int() else panic("a plan is small") }
