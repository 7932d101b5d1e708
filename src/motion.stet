// Where an item is, how it gets from one place to the next, and how near it comes to things.
import vectors { vec2 }
import ./geometry { Arc, Point, Polygon, Segment }

// Angles are in tenths of a degree, counterclockwise from the x axis.
pub const full_turn = 3600
pub const half_turn = 1800
pub type Angle = Int where 0 <= it < full_turn

// An item that went on end from its side faces another way than one that went up from flat.
pub type Stance = flat | on_end | on_side | on_end_from_side

// Whether one roll or one tip leads from this stance to the other.
pub fn Stance.adjoins(self, other: Stance) -> Bool {
  // An item on end only comes down the way it went up.
  claim if self == :on_end { result == (other == :flat) }
  claim if self == :on_end_from_side { result == (other == :on_side) }

  match self {
    :on_end => other == :flat
    :flat => other is :on_end | :on_side
    :on_side => other is :flat | :on_end_from_side
    :on_end_from_side => other == :on_side
  }
}

// x and y are the middle of the item. They're whole numbers, as the angle is, so that the pose
// that's printed is exactly the one that was checked.
pub data Pose { x: Int, y: Int, angle: Angle, stance: Stance = :flat }

pub fn radians(tenths: Int) -> F64 { (F64(tenths) / 10.0).to_radians() }

fn direction(tenths: Int) -> Point { vec2(radians(tenths).cos(), radians(tenths).sin()) }

pub fn Pose.position(self) -> Point { vec2(F64(@x), F64(@y)) }

// Where a point of the item is on the floor.
pub fn Pose.locate(self, point: Point) -> Point { @position() + point.rotate(direction(@angle)) }

// Puts an outline that's drawn around the origin at this pose.
pub fn Pose.place(self, outline: Polygon) -> Polygon {
  facing = direction(@angle)
  Polygon { corners: outline.corners.map(corner => @position() + corner.rotate(facing)) }
}

// The shorter turn from one angle to another. Left is positive, and a half turn goes left.
pub fn turn_between(from: Angle, to: Angle) -> Int {
  claim -half_turn < result <= half_turn and (from + result).floor_mod(full_turn) == to

  left = (to - from).floor_mod(full_turn)
  if left > half_turn { left - full_turn } else { left }
}

// Roughly how far a point that's `reach` from the item's middle travels between two poses.
pub fn Pose.travel_to(self, other: Pose, reach: F64) -> F64 {
  (other.position() - @position()).length()
    + reach * radians(turn_between(@angle, other.angle)).abs()
}

// Any two poses are joined by either one straight slide or one turn about a fixed point.
pub type Motion = slide(offset: Point) | turn(pivot: Point, tenths: Int)

pub fn Motion.between(from: Pose, to: Pose) -> Motion {
  offset = to.position() - from.position()
  tenths = turn_between(from.angle, to.angle)
  if tenths == 0 { return :slide(offset) }
  to_pivot = offset + offset.perpendicular() / (radians(tenths) / 2.0).tan()
  :turn(from.position() + to_pivot / 2.0, tenths)
}

// The same pose with its middle at the nearest whole millimeters to a point.
pub fn Pose.moved_to(self, point: Point) -> Pose {
  Pose { ..self, x: nearest_whole(point.x), y: nearest_whole(point.y) }
}

// The nearest pose to where the item is after some share of the step to another.
pub fn Pose.toward(self, other: Pose, share: F64) -> Pose {
  match Motion.between(self, other) {
    :slide(offset) => @moved_to(@position() + offset * share)
    :turn(pivot, tenths) => {
      turned = radians(tenths) * share
      moved = @moved_to(pivot + (@position() - pivot).rotate(vec2(turned.cos(), turned.sin())))
      Pose { ..moved, angle: (@angle + nearest_whole(F64(tenths) * share)).floor_mod(full_turn) }
    }
  }
}

fn nearest_whole(number: F64) -> Int {
  number.round().to_int() else panic("a plan's size is limited")
}

// The area that an outline covers on its way from one pose to another.
pub type Sweep {
  start: Polygon,
  motion: Motion,
  rotation: Point,
  // The whole area is within `margin` of `chord`, which rules out most walls cheaply.
  chord: Segment,
  margin: F64,
}

// How far an outline extends from the origin.
pub fn reach(outline: Polygon) -> F64 {
  var farthest = 0.0
  for corner in outline.corners { farthest = max(farthest, corner.length()) }
  farthest
}

pub fn Sweep.new(outline: Polygon, from: Pose, to: Pose) -> Sweep {
  chord = Segment { from: from.position(), to: to.position() }
  tenths = turn_between(from.angle, to.angle)
  bulge = (chord.to - chord.from).length() / 2.0 * (radians(tenths).abs() / 4.0).tan()
  Sweep {
    start: from.place(outline),
    motion: Motion.between(from, to),
    rotation: direction(tenths),
    chord,
    margin: reach(outline) + bulge,
  }
}

// Things move forward as seen from the floor, and backward as seen from the item.
type Sense = forward | backward

// The distance from the path of a moving point to a segment that stays still.
fn Sweep.path_distance(self, point: Point, sense: Sense, segment: Segment) -> F64 {
  sign = if sense == :forward { 1.0 } else { -1.0 }
  match @motion {
    :slide(offset) => Segment { from: point, to: point + offset * sign }.distance_to(segment)
    :turn(center, tenths) => {
      before = point - center
      after = before.rotate(vec2(@rotation.x, @rotation.y * sign))
      (first, last) = if F64(tenths) * sign > 0.0 { (before, after) } else { (after, before) }
      Arc { center, first, last }.distance_to(segment)
    }
  }
}

// The least distance to a wall at any moment.
//
// Nothing is sampled. Two shapes that are apart are nearest, and first meet, at a corner of one of
// them. So it's enough to follow each corner past the wall, and the wall's ends past each edge.
pub fn Sweep.distance_to_wall(self, wall: Segment) -> F64 {
  var nearest = @start.distance_to(wall)
  for index, corner in @start.corners {
    edge = @start.edge(index)
    nearest = min(nearest, @path_distance(corner, :forward, wall))
    nearest = min(nearest, @path_distance(wall.from, :backward, edge))
    nearest = min(nearest, @path_distance(wall.to, :backward, edge))
  }

  nearest
}

// A quick estimate that's never more than `distance_to_wall`.
pub fn Sweep.distance_at_least(self, wall: Segment) -> F64 { @chord.distance_to(wall) - @margin }

// One of the two measures shows that the wall is always at least `gap` away.
pub spec fn Sweep.stays_off(self, wall: Segment, gap: F64) -> Bool {
  @distance_at_least(wall) >= gap or @distance_to_wall(wall) >= gap
}

// The least distance to any of the walls at any moment. It's infinite if there are none.
pub fn Sweep.distance_to(self, walls: [Segment]) -> F64 {
  claim result.is_nan() or every wall in walls { @stays_off(wall, result) }
  claim result == F64.infinity() or any wall in walls { identical(result, @distance_to_wall(wall)) }

  var nearest = F64.infinity()
  for wall in walls {
    if @distance_at_least(wall) >= nearest { continue }
    nearest = min(nearest, @distance_to_wall(wall))
  }

  nearest
}

// The least distance to a filled area at any moment.
pub fn Sweep.distance_to_area(self, area: Polygon) -> F64 {
  claim if result > 0.0 {
    not area.contains(@start.corners[0])
      and every index in 0..area.corners.size { @stays_off(area.edge(index), result) }
  }

  // It isn't understated either: an outline that starts outside gets the distance to some edge.
  claim area.contains(@start.corners[0])
    or result == F64.infinity()
    or any index in 0..area.corners.size { identical(result, @distance_to_wall(area.edge(index))) }

  if area.contains(@start.corners[0]) { 0.0 } else { @distance_to(area.edges()) }
}
