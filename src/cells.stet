// Divides all the positions and angles of an item into cells, which can be split where it's tight.
import ./motion { Pose, full_turn, radians }

// The whole numbers from `low` to `high`, for which `middle` stands.
data Span { low: Int, middle: Int, high: Int } where low <= middle <= high

fn Span.around(middle: Int, half: Int) -> Span {
  Span { low: middle - half, middle, high: middle + half }
}

fn Span.of(low: Int, high: Int) -> Span { Span { low, middle: low + (high - low) / 2, high } }

fn Span.half(self) -> Int { max(@middle - @low, @high - @middle) }

// Splitting in three keeps the middle, so a straight line or a right angle from the start stays
// among the poses that are tried. The first part is the middle one, and empty parts are left out.
fn Span.thirds(self) -> List<Span> {
  half = (@high - @low) / 6
  low = max(@low, @middle - half)
  high = min(@high, @middle + half)
  var parts: List<Span> = [Span { low, middle: @middle, high }]
  if @low < low { parts.push(Span.of(@low, low - 1)) }
  if high < @high { parts.push(Span.of(high + 1, @high)) }
  parts
}

fn Span.overlaps(self, other: Span) -> Bool { @low <= other.high and other.low <= @high }

fn Span.adjoins(self, other: Span) -> Bool { @high + 1 == other.low or other.high + 1 == @low }

// Angles aren't wrapped here. They run for a full turn from a little before the start's.
pub type Cell { x: Span, y: Span, angle: Span }

// The pose that stands for the whole cell.
pub fn Cell.pose(self) -> Pose {
  Pose { x: @x.middle, y: @y.middle, angle: @angle.middle.floor_mod(full_turn) }
}

// The farthest that the item's middle moves, between the cell's own pose and any other in it.
pub fn Cell.spread(self) -> F64 { F64(@x.half()).hypot(F64(@y.half())) }

// The farthest that a point within `reach` of the item's middle moves, between the cell's own pose
// and any other in it.
pub fn Cell.radius(self, reach: F64) -> F64 { @spread() + reach * radians(@angle.half()) }

fn Cell.shares_face(self, other: Cell) -> Bool {
  if @angle.overlaps(other.angle) {
    return (@x.adjoins(other.x) and @y.overlaps(other.y))
      or (@y.adjoins(other.y) and @x.overlaps(other.x))
  }

  wraps = max(@angle.high, other.angle.high) - min(@angle.low, other.angle.low) + 1 == full_turn
  (wraps or @angle.adjoins(other.angle)) and @x.overlaps(other.x) and @y.overlaps(other.y)
}

// Splits the axis along which the item moves most.
fn Cell.thirds(self, reach: F64) -> List<Cell> {
  if reach * radians(@angle.half()) > F64(max(@x.half(), @y.half())) {
    @angle.thirds().map(angle => Cell { ..self, angle })
  } else if @x.half() >= @y.half() {
    @x.thirds().map(x => Cell { ..self, x })
  } else {
    @y.thirds().map(y => Cell { ..self, y })
  }
}

// A cell's number and its pose never change, and cell 0's pose is the start.
pub type Partition { pub readonly cells: List<Cell>, pub readonly neighbors: List<List<Size>> }

// Covers every angle, and every position that's within `range` of the start along each axis.
pub fn Partition.new(start: Pose, range: Size) -> Partition {
  quarter = full_turn / 4
  cells = List.filled_by(4, index => {
    middle = start.angle + index * quarter
    angle = Span { low: middle - quarter / 2, middle, high: middle + quarter / 2 - 1 }
    Cell { x: Span.around(start.x, range), y: Span.around(start.y, range), angle }
  })

  Partition { cells, neighbors: [[1, 3], [0, 2], [1, 3], [0, 2]] }
}

// The cell shrinks to its middle third, and the other thirds are added at the end.
pub fn Partition.split(edit self, id: Size, reach: F64) {
  var ids: List<Size> = [id]
  for index, third in @cells[id].thirds(reach) {
    if index == 0 {
      @cells[id] = third
    } else {
      ids.push(@cells.size)
      @cells.push(third)
      @neighbors.push([])
    }
  }

  for outer in replace(edit @neighbors[id], []) {
    @neighbors[outer].retain(other => other != id)
    for inner in ids { @link_if_adjacent(inner, outer) }
  }

  for added in ids[1..] { @link_if_adjacent(id, added) }
}

fn Partition.link_if_adjacent(edit self, a: Size, b: Size) {
  if not @cells[a].shares_face(@cells[b]) { return }
  @neighbors[a].push(b)
  @neighbors[b].push(a)
}
