// The surveyor's file: a floor plan and the items to carry through it. Lengths are in millimeters.
import json { Json }
import vectors { vec2 }
import ./geometry { Point, Polygon, Segment }

// Within a kilometer, rounding errors stay far below `geometry.touching`.
pub type Coordinate = Int where -1_000_000 <= it <= 1_000_000
pub type Length = Int where 1 <= it <= 1_000_000
pub type Degrees = Decimal(1)

pub type Spot = (Coordinate, Coordinate)
pub type Wall = List<Spot> where it.size >= 2, "needs at least two points"

pub type Shape = List<Spot>
  where is_shape(it), "needs at least three corners, and must not cross or touch itself"

pub type Name = Text
  where not it.is_blank() and not it.chars.any(c => c.is_unsafe_to_print()),
    "must be one line of text"

pub data LowCeiling { height: Length, area: Shape }
pub data Start { x: Coordinate, y: Coordinate, angle: Degrees = 0 }

// What an item can rest on, other than its base.
pub type Face = side | end

pub data Item {
  name: Name,
  length: Length? = none,
  depth: Length? = none,
  outline: Shape? = none,
  height: Length,
  upright: Bool = false,
  never_on: List<Face> = [],
  starts_on_side: Bool = false,
}
  where (length is none) == (depth is none) and (length is none) != (outline is none),
    "needs either a length and a depth, or an outline",
    not starts_on_side or not (upright or never_on.has(:side)),
    "can't have starts_on_side, since it mustn't be on its side"

pub type Items = List<Item> where it.size > 0, "needs at least one item"

pub data Survey {
  ceiling: Length,
  walls: List<Wall>,
  low_ceilings: List<LowCeiling> = [],
  corridor_centers: List<Spot> = [],
  start: Start,
  destination: Shape,
  items: Items,
} where low_ceilings.all(low => low.height <= ceiling), "a low ceiling is higher than the ceiling"

pub Survey is Json

// This is strict so that a misspelled "upright" is refused, and doesn't get a piano tipped over.
pub fn parse(source: [u8]) -> Survey { json.decode_strict<Survey>(source) }

pub fn point(spot: Spot) -> Point { vec2(F64(spot.0), F64(spot.1)) }

// A shape may end by repeating its first corner, as a closed wall does.
fn corners(spots: [Spot]) -> List<Point> {
  is_closed = spots.size > 1 and spots[0] == spots[spots.size - 1]
  spots[..spots.size - Int(is_closed)].map(spot => point(spot))
}

fn is_shape(spots: [Spot]) -> Bool {
  points = corners(spots)
  points.size >= 3 and Polygon { corners: points }.is_simple()
}

pub spec fn is_at(place: Point, spot: Spot) -> Bool {
  identical(place.x, F64(spot.0)) and identical(place.y, F64(spot.1))
}

// The polygon has the shape's corners in order, and only a repeat of the first is left out.
pub spec fn has_shape(area: Polygon, shape: [Spot]) -> Bool {
  (area.corners.size == shape.size
      or (area.corners.size + 1 == shape.size and shape[0] == shape[shape.size - 1]))
    and every at, corner in area.corners { is_at(corner, shape[at]) }
}

pub fn polygon(shape: Shape) -> Polygon {
  claim has_shape(result, shape)

  Polygon { corners: corners(shape) }
}

pub spec fn joins(segment: Segment, from: Spot, to: Spot) -> Bool {
  is_at(segment.from, from) and is_at(segment.to, to)
}

// Each stretch of the wall, from one of its points to the next, is among the segments.
pub spec fn has_wall(segments: [Segment], wall: [Spot]) -> Bool {
  every at in 1..wall.size {
    any segment in segments { joins(segment, wall[at - 1], wall[at]) }
  }
}

pub fn Survey.wall_segments(self) -> List<Segment> {
  claim every wall in @walls { has_wall(result, wall) }
  claim result.size == @walls.sum(wall => wall.size - 1)

  var segments = List<Segment>()
  for wall in @walls {
    for at in 1..wall.size {
      segments.push(Segment { from: point(wall[at - 1]), to: point(wall[at]) })
    }
  }

  segments
}

pub fn Item.may_go_on(self, face: Face) -> Bool { not @upright and not @never_on.has(face) }

// The item as seen from above, with the middle of its bounds at the origin.
pub fn Item.footprint(self) -> Polygon {
  if @length is some(length) and @depth is some(depth) {
    return Polygon.rectangle(F64(length), F64(depth))
  }

  drawn = polygon(@outline else panic("an item with no length and depth has an outline"))
  middle = drawn.bounds().middle()
  Polygon { corners: drawn.corners.map(corner => corner - middle) }
}
