// Floor plans, items and poses that several modules' tests use.
import ./geometry { Segment }
import ./job { Job }
import ./motion { Angle, Pose, Stance }
import ./survey { Item, LowCeiling, Shape, Start, Survey }

pub fn rectangle(left: Int, bottom: Int, right: Int, top: Int) -> Shape {
  [(left, bottom), (right, bottom), (right, top), (left, top)]
}

pub fn segment(x1: Int, y1: Int, x2: Int, y2: Int) -> Segment {
  Segment { from: survey.point((x1, y1)), to: survey.point((x2, y2)) }
}

pub fn item(length: Int, depth: Int, height: Int, upright: Bool = false) -> Item {
  Item { name: "sofa", length, depth, height, upright }
}

pub fn at(x: Int, y: Int, angle: Angle = 0) -> Pose { Pose { x, y, angle } }

pub fn on_end(x: Int, y: Int, angle: Angle = 0) -> Pose { Pose { x, y, angle, stance: :on_end } }

pub fn on_side(x: Int, y: Int, angle: Angle = 0) -> Pose { Pose { x, y, angle, stance: :on_side } }

pub fn on_end_from_side(x: Int, y: Int, angle: Angle = 0) -> Pose {
  Pose { x, y, angle, stance: :on_end_from_side }
}

// The stances that a route goes through, in order.
pub fn stances(poses: [Pose]) -> List<Stance> {
  var used = poses.map(pose => pose.stance)
  used.dedup()
  used
}

pub const flat: List<Stance> = [:flat]
pub const rolled: List<Stance> = [:flat, :on_side, :flat]
pub const tipped: List<Stance> = [:flat, :on_end, :flat]
pub const rolled_and_tipped: List<Stance> = [:flat, :on_side, :on_end_from_side, :on_side, :flat]

// A corridor 1000 wide, which runs east to x = 5000 and then north to y = 5000.
pub fn bend(ceiling: Int = 2400, low_ceilings: List<LowCeiling> = []) -> Survey {
  Survey {
    ceiling,
    walls: [[(0, 0), (5000, 0), (5000, 5000), (4000, 5000), (4000, 1000), (0, 1000), (0, 0)]],
    low_ceilings,
    corridor_centers: [(4500, 500)],
    start: Start { x: 1500, y: 500 },
    destination: rectangle(4000, 2000, 5000, 5000),
    items: [item(800, 400, 500)],
  }
}

// A sofa that only gets round the bend on its end.
pub fn sofa_in(plan: Survey, upright: Bool = false) -> Job {
  Job(plan, item(2000, 700, 600, upright))
}

// A hall, a corridor 800 wide with a lintel at 1800, a bend into one that's 1000 wide, and a room.
pub fn narrow_bend() -> Survey {
  Survey {
    ceiling: 2400,
    walls: [
      [(0, 0), (0, -1500), (-3500, -1500), (-3500, 2300), (0, 2300), (0, 800), (4000, 800)],
      [(4000, 800), (4000, 4000), (2500, 4000), (2500, 8000), (6500, 8000), (6500, 4000)],
      [(6500, 4000), (5000, 4000), (5000, 0), (0, 0)],
    ],
    low_ceilings: [LowCeiling { height: 1800, area: rectangle(0, 0, 200, 800) }],
    start: Start { x: -1750, y: 400 },
    destination: rectangle(2500, 4000, 6500, 8000),
    items: [item(800, 400, 500)],
  }
}

// The post is just inside the circle that a corner of an 800 by 400 item sweeps at the bend.
pub fn post_by_the_bend() -> Survey {
  Survey { ..bend(), walls: bend().walls + [[(4728, 882), (4728, 882)]] }
}

// Two rooms with a door between them. The start is askew, and isn't in line with the door.
pub fn doorway(width: Int) -> Survey {
  Survey {
    ceiling: 2400,
    walls: [
      [(2000, 437), (2000, 0), (0, 0), (0, 2000), (2000, 2000), (2000, 437 + width)],
      [(2000, 0), (4000, 0), (4000, 2000), (2000, 2000)],
    ],
    start: Start { x: 900, y: 1200, angle: 33 },
    destination: rectangle(2000, 0, 4000, 2000),
    items: [item(800, 400, 500)],
  }
}

// An item that's 700 by 600 starts in a passage with `spare` on each side, and leaves it after
// `depth`. It crosses a room to a door whose middle is `door_y`. The passage is closed behind it.
pub fn recess(spare: Int, depth: Int, door: Int, door_y: Int = -1200) -> Survey {
  (side, mouth) = (300 + spare, depth - 350)
  (wall, end) = (mouth + 2500, mouth + 4500)
  Survey {
    ceiling: 2400,
    walls: [1, -1].map(sign => {
      [(-400, 0), (-400, side), (mouth, side), (mouth, 2000), (end, 2000), (end, 0)].map(
        ((x, y)) => (x, sign * y)
      )
    }) + [[(wall, -2000), (wall, door_y - door / 2)], [(wall, 2000), (wall, door_y + door / 2)]],
    start: Start { x: 0, y: 0 },
    destination: rectangle(wall, -2000, end, 2000),
    items: [item(700, 600, 400)],
  }
}

// Turns a plan that starts at the origin, and has no low ceilings or corridor centers.
pub fn askew(plan: Survey, degrees: Int) -> Survey {
  Survey {
    ..plan,
    walls: plan.walls.map(wall => turned(wall, degrees)),
    start: Start { ..plan.start, angle: plan.start.angle + survey.Degrees(degrees) },
    destination: turned(plan.destination, degrees),
  }
}

fn turned(spots: [survey.Spot], degrees: Int) -> List<survey.Spot> {
  spots.map(spot => {
    point = at(0, 0, 10 * degrees).locate(survey.point(spot))
    (whole(point.x), whole(point.y))
  })
}

fn whole(millimeters: F64) -> Int { millimeters.round().to_int() else panic("a plan is small") }
