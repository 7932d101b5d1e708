// One item in one floor plan, and how much clearance it has as it moves.
import ./geometry { Point, Polygon, Segment, touching }
import ./motion { Pose, Stance, Sweep, full_turn }
import ./survey { Item, Survey }

// The space that an item takes up: an outline on the floor, and all that's above it to a height.
pub data Body { outline: Polygon, height: F64 }

// `along` is its size in the direction that the item points.
fn Body.box(along: F64, across: F64, height: F64) -> Body {
  Body { outline: Polygon.rectangle(along, across), height }
}

pub data LowCeiling { height: F64, area: Polygon }

pub data Job {
  walls: List<Segment>,
  ceiling: F64,
  low_ceilings: List<LowCeiling>,
  corridor_centers: List<Point>,
  start: Pose,
  destination: Polygon,
  may_go_on_side: Bool,
  may_go_on_end: Bool,
  flat: Body,
  on_end: Body,
  tipping: Body,
  on_side: Body,
  rolling: Body,
  on_end_from_side: Body,
  tipping_from_side: Body,
}

pub fn Job.new(surveyed: Survey, item: Item) -> Job {
  claim result.may_go_on_side == not (item.upright or item.never_on.has(:side))
  claim result.may_go_on_end == not (item.upright or item.never_on.has(:end))

  // Nothing that was surveyed is left out.
  claim every wall in surveyed.walls { survey.has_wall(result.walls, wall) }
  claim result.ceiling == F64(surveyed.ceiling)
  claim result.low_ceilings.size == surveyed.low_ceilings.size
  claim every at, low in surveyed.low_ceilings {
    result.low_ceilings[at].height == F64(low.height)
      and survey.has_shape(result.low_ceilings[at].area, low.area)
  }

  claim survey.has_shape(result.destination, surveyed.destination)
  claim result.start.x == surveyed.start.x and result.start.y == surveyed.start.y
  claim (result.start.angle - surveyed.start.angle.units) % full_turn == 0
  claim result.start.stance == if item.starts_on_side { Stance.on_side } else { :flat }
  claim result.flat.height == F64(item.height)

  outline = item.footprint()
  size = outline.bounds().high - outline.bounds().low
  (length, depth, height) = (size.x, size.y, F64(item.height))
  start = surveyed.start
  stance: Stance = if item.starts_on_side { :on_side } else { :flat }
  Job {
    walls: surveyed.wall_segments(),
    ceiling: F64(surveyed.ceiling),
    low_ceilings: surveyed.low_ceilings.map(low => {
      LowCeiling { height: F64(low.height), area: survey.polygon(low.area) }
    }),
    corridor_centers: surveyed.corridor_centers.map(spot => survey.point(spot)),
    start: Pose { x: start.x, y: start.y, angle: start.angle.units.floor_mod(full_turn), stance },
    destination: survey.polygon(surveyed.destination),
    may_go_on_side: item.may_go_on(:side),
    may_go_on_end: item.may_go_on(:end),
    flat: Body { outline, height },
    on_end: Body.box(height, depth, length),
    on_side: Body.box(length, height, depth),
    on_end_from_side: Body.box(depth, height, length),

    // The item is tipped or rolled with its middle kept over one spot. On the way, the diagonal of
    // the face that turns is once level and once vertical.
    tipping: Body.box(length.hypot(height), depth, length.hypot(height)),
    rolling: Body.box(length, depth.hypot(height), depth.hypot(height)),
    tipping_from_side: Body.box(length.hypot(depth), height, length.hypot(depth)),
  }
}

pub fn Job.allows(self, stance: Stance) -> Bool {
  match stance {
    :flat => true
    :on_end => @may_go_on_end
    :on_side => @may_go_on_side
    :on_end_from_side => @may_go_on_side and @may_go_on_end
  }
}

// The body that has to be clear during a step from one stance to the same or an adjoining one.
pub fn Job.body(self, from: Stance, to: Stance) -> read Body {
  claim if from == :flat and to == :flat { identical(result, @flat) }
  claim if from == :on_end and to == :on_end { identical(result, @on_end) }
  claim if from == :on_side and to == :on_side { identical(result, @on_side) }
  claim if from == :on_end_from_side and to == from { identical(result, @on_end_from_side) }
  claim if (from, to) is (:flat, :on_end) | (:on_end, :flat) { identical(result, @tipping) }
  claim if (from, to) is (:flat, :on_side) | (:on_side, :flat) { identical(result, @rolling) }
  claim if (from, to) is (:on_side, :on_end_from_side) | (:on_end_from_side, :on_side) {
    identical(result, @tipping_from_side)
  }

  match (from, to) {
    (:flat, :flat) => @flat
    (:on_end, :on_end) => @on_end
    (:on_side, :on_side) => @on_side
    (:on_end_from_side, :on_end_from_side) => @on_end_from_side
    (:on_end, _) | (_, :on_end) => @tipping
    (:on_end_from_side, _) | (_, :on_end_from_side) => @tipping_from_side
    else => @rolling
  }
}

pub fn Body.fits_under(self, ceiling: F64) -> Bool { ceiling - @height >= touching }

// The least distance during a step to a wall, or to an area whose ceiling is too low for the item.
// It's infinite if there's neither.
pub fn Job.clearance(self, from: Pose, to: Pose) -> F64 {
  spec carried = @body(from.stance, to.stance)
  spec path = Sweep(carried.outline, from, to)
  claim result.is_nan() or every wall in @walls { path.stays_off(wall, result) }
  claim result.is_nan() or every low in @low_ceilings {
    carried.fits_under(low.height) or result <= path.distance_to_area(low.area)
  }

  // It's never less than it has to be, which would lose routes.
  claim identical(result, path.distance_to(@walls)) or any low in @low_ceilings {
    not carried.fits_under(low.height) and identical(result, path.distance_to_area(low.area))
  }

  body = @body(from.stance, to.stance)
  sweep = Sweep(body.outline, from, to)
  var nearest = sweep.distance_to(@walls)
  for low in @low_ceilings {
    if not body.fits_under(low.height) { nearest = min(nearest, sweep.distance_to_area(low.area)) }
  }

  nearest
}

// The least distance during a step to a ceiling that the item is under. It's negative if the item
// is taller than that.
pub fn Job.headroom(self, from: Pose, to: Pose) -> F64 {
  spec carried = @body(from.stance, to.stance)
  spec path = Sweep(carried.outline, from, to)
  claim result.is_nan() or result <= @ceiling - carried.height
  claim result.is_nan() or every low in @low_ceilings {
    if path.distance_to_area(low.area) < touching { result <= low.height - carried.height }
  }

  claim identical(result, @ceiling - carried.height) or any low in @low_ceilings {
    path.distance_to_area(low.area) < touching and identical(result, low.height - carried.height)
  }

  body = @body(from.stance, to.stance)
  sweep = Sweep(body.outline, from, to)
  var least = @ceiling - body.height
  for low in @low_ceilings {
    if sweep.distance_to_area(low.area) < touching { least = min(least, low.height - body.height) }
  }

  least
}

// Whether the item is set down with all of it inside the destination.
pub fn Job.is_delivered(self, pose: Pose) -> Bool {
  spec set_down = pose.place(@flat.outline)

  // This goes both ways, since refusing a pose that's inside would lose the old module's route.
  claim result
    == (pose.stance == :flat
      and @destination.contains(set_down.corners[0])
      and every index in 0..@destination.corners.size {
        set_down.distance_to(@destination.edge(index)) >= touching
      })

  placed = pose.place(@flat.outline)
  pose.stance == :flat
    and @destination.contains(placed.corners[0])
    and @destination.edges().all(edge => placed.distance_to(edge) >= touching)
}
