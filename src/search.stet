// Searches positions and angles for a route, and looks more closely only where it's tight.
//
// Each round finds the cheapest chain of cells that might let the item through, and tries the moves
// between their poses. If they're all clear, that's the route. Otherwise the cells around the moves
// that failed are split, and the smaller cells either rule the spot out or show a way through it.
import ./cells { Partition }
import ./gaps
import ./job { Job }
import ./motion { Pose, reach }
import ./route { Flaw }

pub type Outcome = found(List<Pose>) | missed(Miss)
pub type Miss = blocked_start(Flaw) | no_way_seen | out_of_effort

// Each unit lets an attempt work for roughly a second. It's counted, so that results repeat.
pub type Effort = Int where 1 <= it <= 1_000_000
const work_per_effort = 10_000_000
const work_per_new_cell = 100

// An attempt gives up only where no route has this much clearance, and it settles for half of it.
// The gap between the two is what lets it stop splitting.
const wanted_clearances = [64.0, 16.0, 4.0, 1.0]

// What's known about a cell's own pose.
data Probe { pose: Pose, gap: F64, inside: F64 }

type Search {
  work: read Job,
  reach: F64,
  partition: Partition,
  probes: List<Probe> = [],
  wanted: F64 = 0.0,
  // Moves that failed in this attempt, between cells that are too small to split.
  barred: Set<(Size, Size)> = Set(),
}

pub fn find_route(work: Job, effort: Effort) -> Outcome {
  if route.step_flaw(work, 0, work.start, work.start) is some(flaw) {
    return :missed(:blocked_start(flaw))
  }

  var search = Search(work), outcome = Outcome.missed(:no_way_seen)
  for wanted in wanted_clearances {
    outcome = search.attempt(wanted, effort)
    if outcome is :found(_) { break }
  }

  outcome
}

fn Search.new(work: Job) -> Search {
  start = work.start.position()
  var bounds = work.destination.bounds().including(start)
  for wall in work.walls { bounds = bounds.including(wall.from).including(wall.to) }
  for low in work.low_ceilings {
    for corner in low.area.corners { bounds = bounds.including(corner) }
  }

  // Beyond the plan, leave room to carry the item around the outside.
  farthest = (start - bounds.low).max(bounds.high - start).max_abs_component()
  range = farthest + reach(work.tipping.outline) + 2.0 * wanted_clearances[0]
  partition = Partition(work.start, range.ceil().to_int() else panic("a plan's size is limited"))
  Search { work, reach: reach(work.flat.outline), partition }
}

// The cells stay split from one attempt to the next.
fn Search.attempt(edit self, wanted: F64, effort: Effort) -> Outcome {
  @wanted = wanted
  @barred.clear()
  var work_left = effort * work_per_effort
  while work_left > 0 {
    work_left -= @partition.cells.size + work_per_new_cell * (@partition.cells.size - @probes.size)
    @probe_new_cells()
    chain = @cheapest_chain() else return :missed(:no_way_seen)
    tight = @try_chain(chain.ids) else return :found(chain.ids.map(id => @probes[id].pose))

    // Splitting in proportion to what a round costs keeps the number of rounds small.
    @refine(tight, chain.visited / 16)
  }

  :missed(:out_of_effort)
}

fn Search.probe_new_cells(edit self) {
  poses = @partition.cells[@probes.size..].map(cell => cell.pose())
  to_obstacles = gaps.to_obstacles(@work, @work.flat, poses)
  inside = gaps.inside_destination(@work, poses)
  for index, pose in poses {
    @probes.push(Probe { pose, gap: to_obstacles[index], inside: inside[index] })
  }
}

fn Search.radius(self, id: Size) -> F64 { @partition.cells[id].radius(@reach) }

fn Search.enough(self) -> F64 { @wanted / 2.0 }

// The cost of each millimeter through a cell, or none if no pose in it has the wanted clearance.
// It rises near walls, and steeply as the cell becomes less likely to have a way through.
fn Search.toll(self, gap: F64, radius: F64) -> F64? {
  if gap + radius < @wanted { return none }
  doubt = if gap < @wanted { (@wanted - gap) / radius } else { 0.0 }
  1.0 + 64.0 / (max(gap, @wanted) + 16.0) + 20.0 * doubt
}

data Chain { ids: List<Size>, visited: Size }
data Lead { id: Size, previous: Size, cost: F64, estimate: F64 }

fn is_better(a: Lead, b: Lead) -> Bool { a.estimate < b.estimate }

// An A* search from the start to any cell that might be in the destination. Its estimate is on the
// high side, since a chain that's found soon is worth more than the very cheapest.
fn Search.cheapest_chain(self) -> Chain? {
  if @probes[0].gap < @enough() { return none }
  goal = @work.destination.bounds()
  tolls = List.filled_by(@probes.size, id => @toll(@probes[id].gap, @radius(id)))
  var costs = List.filled(tolls.size, F64.infinity())
  var came_from: List<Size?> = List.filled(tolls.size, none)
  var leads = Heap<Lead>(), visited = 0
  leads.push(Lead { id: 0, previous: 0, cost: 0.0, estimate: 0.0 }, is_better)
  while leads.pop(is_better) is some(lead) {
    id = lead.id
    if came_from[id] is not none { continue }
    came_from[id] = lead.previous
    visited += 1
    own_toll = tolls[id] else continue
    if @probes[id].inside + @radius(id) >= @wanted {
      return Chain { ids: trace_back(came_from, id), visited }
    }

    for next in @partition.neighbors[id] {
      next_toll = tolls[next] else continue
      if came_from[next] is not none or @barred.has((id, next)) { continue }
      pose = @probes[next].pose
      cost = lead.cost + @probes[id].pose.travel_to(pose, @reach) * (own_toll + next_toll) / 2.0
      if cost >= costs[next] { continue }
      costs[next] = cost
      estimate = cost + 2.0 * goal.distance_to(pose.position())
      leads.push(Lead { id: next, previous: id, cost, estimate }, is_better)
    }
  }

  none
}

fn trace_back(came_from: [Size?], last: Size) -> List<Size> {
  var ids: List<Size> = [last], id = last
  while id != 0 {
    id = came_from[id] else panic("a visited cell was reached from another")
    ids.push(id)
  }

  ids.reversed()
}

// Returns the cells to split, or none if the chain is a route as it stands.
fn Search.try_chain(edit self, ids: [Size]) -> List<Size>? {
  var tight = List<Size>(), is_route = true
  for at in 1..ids.size {
    (from, to) = (ids[at - 1], ids[at])
    if @is_clear(from, to) { continue }
    is_route = false
    if @radius(from) == 0.0 and @radius(to) == 0.0 { @barred.add((from, to)) }
    for (id, other) in [(from, to), (to, from)] {
      if @probes[id].gap < @enough() or @radius(id) > @radius(other) / 2.0 { tight.push(id) }
    }
  }

  last = ids[ids.size - 1]
  if @probes[last].inside < @enough() { return tight + [last] }
  if is_route { none } else { tight }
}

fn Search.is_clear(self, from: Size, to: Size) -> Bool {
  min(@probes[from].gap, @probes[to].gap) >= @enough()
    and @work.clearance(@probes[from].pose, @probes[to].pose) >= @enough()
}

// Splits the tight cells. While there's quota left, it spreads from them to cells of about their
// size that are doubtful too, since those are where the next chains would try to squeeze through.
fn Search.refine(edit self, tight: [Size], quota: Size) {
  var seen = Set.of(tight), chosen = seen.keys().map(id => (id, @radius(id))), next = 0
  while next < chosen.size < quota {
    (id, tight_radius) = chosen[next]
    next += 1
    for other in @partition.neighbors[id] {
      (gap, radius) = (@probes[other].gap, @radius(other))
      is_doubtful = gap + radius >= @wanted and gap + radius / 5.0 < @enough()
      if is_doubtful and radius >= tight_radius / 2.0 and not seen.has(other) {
        seen.add(other)
        chosen.push((other, tight_radius))
      }
    }
  }

  for (id, _) in chosen { @partition.split(id, @reach) }
}
