import ./motion { Angle }

fn Cell.holds(self, x: Int, y: Int, angle: Int) -> Bool {
  @x.low <= x <= @x.high
    and @y.low <= y <= @y.high
    and (angle - @angle.low).floor_mod(full_turn) <= @angle.high - @angle.low
}

type Range = Int where 0 <= it <= 40
type Splits = List<u8> where it.size <= 40

test "each pose is in one cell, and the cells of poses next to each other are neighbors" (
  start_angle: Angle,
  range: Range,
  splits: Splits,
) {
  start = Pose { x: 7, y: -3, angle: start_angle }
  var partition = Partition(start, range)
  for choice in splits { partition.split(Int(choice) % partition.cells.size, 30.0) }
  cells = partition.cells
  expect cells[0].pose() == start
  expect cells.sum(cell => {
    (cell.x.high - cell.x.low + 1) * (cell.y.high - cell.y.low + 1)
      * (cell.angle.high - cell.angle.low + 1)
  }) == (2 * range + 1) * (2 * range + 1) * full_turn

  for id, cell in cells {
    (x, y, angle) = (cell.x.high, cell.y.high, cell.angle.high)
    expect cells.count(other => other.holds(x, y, angle)) == 1
    for other_id, other in cells {
      if other.holds(x + 1, y, angle)
          or other.holds(x, y + 1, angle)
          or other.holds(x, y, angle + 1) {
        expect partition.neighbors[id].has(other_id) and partition.neighbors[other_id].has(id)
      }
    }
  }
}

test "splitting ends at a single pose" {
  var partition = Partition(Pose { x: 0, y: 0, angle: 0 }, 1_000_000)
  for _ in 0..40 { partition.split(0, 1.0) }
  expect partition.cells[0].radius(1.0) == 0.0
}
