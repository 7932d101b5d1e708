// Distances between points, segments, arcs and polygons on the floor, in millimeters.
import vectors { Vec2, vec2 }

pub type Point = Vec2<F64>

// Things that are closer than this count as touching. It's far below what a tape can measure, and
// far above the rounding errors of the largest plan.
pub const touching = 0.001

pub data Segment { from: Point, to: Point }

pub fn Segment.distance_to_point(self, point: Point) -> F64 {
  along = @to - @from
  offset = point - @from
  progress = offset.dot(along)
  if progress <= 0.0 { return offset.length() }
  if progress >= along.length_squared() { return (point - @to).length() }
  along.cross(offset).abs() / along.length()
}

// Whether the other segment's ends are strictly on opposite sides of this one's line.
fn Segment.separates(self, other: Segment) -> Bool {
  along = @to - @from
  along.cross(other.from - @from) * along.cross(other.to - @from) < 0.0
}

pub fn Segment.crosses(self, other: Segment) -> Bool { @separates(other) and other.separates(self) }

pub fn Segment.distance_to(self, other: Segment) -> F64 {
  if @crosses(other) { return 0.0 }
  min(
    min(@distance_to_point(other.from), @distance_to_point(other.to)),
    min(other.distance_to_point(@from), other.distance_to_point(@to)),
  )
}

// Part of a circle, of at most half a turn. `first` and `last` lead from the center to its ends,
// and it runs counterclockwise from the first to the last.
pub data Arc { center: Point, first: Point, last: Point }

fn Arc.spans(self, direction: Point) -> Bool {
  @first.cross(direction) >= 0.0 and direction.cross(@last) >= 0.0
}

pub fn Arc.distance_to(self, segment: Segment) -> F64 {
  radius = @first.length()
  var nearest =
    min(segment.distance_to_point(@center + @first), segment.distance_to_point(@center + @last))
  from = segment.from - @center
  to = segment.to - @center
  for end in [from, to] {
    if @spans(end) { nearest = min(nearest, (end.length() - radius).abs()) }
  }

  // What's left is the middles of both: where they cross, or where they run parallel.
  direction = (segment.to - segment.from).normalize() else return nearest
  length = (segment.to - segment.from).length()
  foot_at = -from.dot(direction)
  foot = from + direction * foot_at
  height = foot.length()
  if 0.0 <= foot_at <= length and @spans(foot) { nearest = min(nearest, (height - radius).abs()) }
  if height < radius {
    half_chord = ((radius - height) * (radius + height)).sqrt()
    for shift in [-half_chord, half_chord] {
      if 0.0 <= foot_at + shift <= length and @spans(foot + direction * shift) { return 0.0 }
    }
  }

  nearest
}

// A closed shape. Its last corner is joined to its first.
pub data Polygon { corners: List<Point> } where corners.size >= 3, "needs at least three corners"

// A rectangle that's centered on the origin, with its length along the x axis.
pub fn Polygon.rectangle(length: F64, depth: F64) -> Polygon {
  x = length / 2.0
  y = depth / 2.0
  Polygon { corners: [vec2(-x, -y), vec2(x, -y), vec2(x, y), vec2(-x, y)] }
}

// The edge that begins at this corner.
pub fn Polygon.edge(self, index: Size) -> Segment {
  require index < @corners.size
  claim never panics

  next = if index + 1 == @corners.size { 0 } else { index + 1 }
  Segment { from: @corners[index], to: @corners[next] }
}

pub fn Polygon.edges(self) -> List<Segment> { List.filled_by(@corners.size, index => @edge(index)) }

// A point on the boundary may count either way.
pub fn Polygon.contains(self, point: Point) -> Bool {
  var is_inside = false
  for index in 0..@corners.size {
    Segment { from, to } = @edge(index)
    if (from.y > point.y) == (to.y > point.y) { continue }
    if ((to - from).cross(point - from) > 0.0) == (to.y > from.y) { is_inside = not is_inside }
  }

  is_inside
}

// How far inside the boundary a point is, which is negative if it's outside.
pub fn Polygon.depth_of(self, point: Point) -> F64 {
  var nearest = F64.infinity()
  for index in 0..@corners.size {
    nearest = min(nearest, @edge(index).distance_to_point(point))
  }

  if @contains(point) { nearest } else { -nearest }
}

// The distance from a segment to the filled polygon, which is 0 if the segment is inside it.
pub fn Polygon.distance_to(self, segment: Segment) -> F64 {
  if @contains(segment.from) { return 0.0 }
  var nearest = F64.infinity()
  for index in 0..@corners.size { nearest = min(nearest, @edge(index).distance_to(segment)) }
  nearest
}

// Whether the boundary never crosses or touches itself.
pub fn Polygon.is_simple(self) -> Bool {
  edges = @edges()
  for index, edge in edges {
    for other_index, other in edges {
      if edge.crosses(other) { return false }
      is_own_corner = other_index == index or other_index == (index + 1) % edges.size
      if not is_own_corner and edge.distance_to_point(other.from) < touching { return false }
    }
  }

  true
}

// The smallest rectangle along the axes that holds some points.
pub data Bounds { low: Point, high: Point }

pub fn Bounds.including(self, point: Point) -> Bounds {
  Bounds { low: @low.min(point), high: @high.max(point) }
}

pub fn Bounds.middle(self) -> Point { (@low + @high) / 2.0 }

pub fn Bounds.distance_to(self, point: Point) -> F64 {
  (point.max(@low).min(@high) - point).length()
}

pub fn Polygon.bounds(self) -> Bounds {
  var bounds = Bounds { low: @corners[0], high: @corners[0] }
  for corner in @corners { bounds = bounds.including(corner) }
  bounds
}
