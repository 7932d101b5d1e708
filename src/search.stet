// Searches positions and angles for a route, and looks more closely only where it's tight.
//
// Each round finds the cheapest chain of cells that might let the item through, and tries the moves
// between their poses. If they're all clear, that's the route. Otherwise the cells around the moves
// that failed are split, and the smaller cells either rule the spot out or show how to pass it.
import vectors { vec2 }
import ./cells { Partition }
import ./gaps
import ./geometry { touching }
import ./job { Body, Job }
import ./motion { Pose, Stance, reach }
import ./route { Flaw }

pub type Outcome = found(List<Pose>) | missed(Miss)
pub type Miss = blocked_start(Flaw) | no_route_seen | stopped_early | broke_down

// An outcome only tells how the last pass ended, so this lists each that stopped early.
pub data Searched { outcome: Outcome, stopped_early: List<Pass> = [] }

// Each unit lets a pass work for roughly a second. It's counted, so that results repeat.
pub type Effort = Int where 1 <= it <= 1_000_000
const work_per_effort = 10_000_000
const work_per_new_cell = 100

// A pass gives up only where no route has the wanted clearance and ends `inset` inside the
// destination. It settles for `enough`, and half the inset. A gap between what's wanted and what's
// enough lets it stop splitting sooner, so only those that decide how an item is carried have none.
pub table Pass   | wanted: F64 | enough: F64 | inset: F64 | may_roll: Bool | may_tip: Bool {
  wide           | 64.0        | 32.0        | 64.0       | false          | false
  snug           | 16.0        | 8.0         | 16.0       | false          | false
  tipped         | 16.0        | 8.0         | 16.0       | false          | true
  tight          | 4.0         | 2.0         | 4.0        | false          | true
  last           | 1.0         | 0.5         | 1.0        | false          | true
  flat_with_room | room        | room        | 1.0        | false          | false
  side_with_room | room        | room        | 1.0        | true           | false
  end_with_room  | room        | room        | 1.0        | false          | true
  both_with_room | room        | room        | 1.0        | true           | true
  tight_rolled   | 4.0         | 2.0         | 4.0        | true           | true
  last_rolled    | 1.0         | 0.5         | 1.0        | true           | true
}

pub fn Pass.allows(self, stance: Stance) -> Bool {
  (@may_roll or stance is :flat | :on_end) and (@may_tip or stance is :flat | :on_side)
}

// The 16 mm that decide how an item is carried, less an allowance for rounding. In this program,
// "room" is always this much clearance, and any other amount is just "clearance".
pub const room = 16.0 - touching

// Tipping is hard work, so it's only tried once the item can't go flat with 8 mm or more.
pub const without_rolling: List<Pass> = [:wide, :snug, :tipped, :tight, :last]

// One pass for each way that has room, from the easiest to the hardest.
pub const with_room: List<Pass> = [
  :flat_with_room,
  :side_with_room,
  :end_with_room,
  :both_with_room,
]

// For an item that only fits if it's rolled, however tight that is.
pub const with_rolling: List<Pass> = [:tight_rolled, :last_rolled]

// A tip or a roll costs as much as carrying the item this many millimeters.
const tip_cost = 2000.0

// The item moves from cell to cell in a stance, and tips or rolls within a cell. Each phase leads
// to the rows above and below it.
table Phase         | from: Stance      | to: Stance {
  on_end            | :on_end           | :on_end
  tipping           | :on_end           | :flat
  flat              | :flat             | :flat
  rolling           | :flat             | :on_side
  on_side           | :on_side          | :on_side
  tipping_from_side | :on_side          | :on_end_from_side
  on_end_from_side  | :on_end_from_side | :on_end_from_side
}

const phase_count = Phase.all.size

fn Phase.is_stance(self) -> Bool { @from == @to }

table phase_in(stance: Stance) -> Phase {
  :flat             => :flat
  :on_end           => :on_end
  :on_side          => :on_side
  :on_end_from_side => :on_end_from_side
}

data Node { cell: Size, phase: Phase }

// What's known about a cell's own pose. Each phase has a gap for the item, and one for its middle.
// They're arrays, and not lists, so that a cell needs no allocation of its own.
data Probe { pose: Pose, gaps: [F64; phase_count], middle_gaps: [F64; phase_count], inside: F64 }

type Search {
  work: read Job,
  probed: List<Phase>,  // all that any of its passes can use
  reaches: List<F64>,   // for each phase
  // For each phase, how far the item extends all around its middle. An L may have a negative one.
  cores: List<F64>,
  partition: Partition,
  probes: List<Probe> = [],
  wanted: F64 = 0.0,
  enough: F64 = 0.0,
  inset: F64 = 0.0,
  phases: List<Phase> = [],
  // Moves that failed in this pass, between cells that are too small to split.
  barred: Set<(Node, Node)> = Set(),
}

// Makes the passes in order, until one finds a route.
pub fn find_route(work: Job, effort: Effort, passes: [Pass] = without_rolling) -> Searched {
  require passes.all(pass => pass.allows(work.start.stance)),
    "an item that starts on its side or on end has to be set flat"

  claim every Search.run(_, pass, _) returned ended {
    if ended is :missed(:stopped_early) { result.stopped_early.has(pass) }
  }

  if route.step_flaw(work, 0, work.start, work.start) is some(flaw) {
    return Searched { outcome: :missed(:blocked_start(flaw)) }
  }

  probed = phases_for(work, passes.any(one => one.may_roll), passes.any(one => one.may_tip))
  var search = Search(work, probed), outcome = Outcome.missed(:no_route_seen)
  var stopped_early = List<Pass>()
  for pass in passes {
    outcome = search.run(pass, effort)
    if outcome is :found(_) { break }
    if outcome is :missed(:stopped_early) { stopped_early.push(pass) }
  }

  Searched { outcome, stopped_early }
}

fn body_in(work: Job, phase: Phase) -> read Body { work.body(phase.from, phase.to) }

// An item that starts on its side has no other way, so it's searched for whatever the ceiling.
pub fn can_roll(work: Job) -> Bool {
  work.may_go_on_side and (work.start.stance == :on_side or work.rolling.fits_under(work.ceiling))
}

pub fn can_tip(work: Job) -> Bool { work.may_go_on_end and work.tipping.fits_under(work.ceiling) }

// A run of neighboring rows of Phase.
fn phases_for(work: Job, may_roll: Bool, may_tip: Bool) -> List<Phase> {
  claim every phase in result { work.allows(phase.from) and work.allows(phase.to) }

  var phases: List<Phase> = [:flat]
  if may_tip and can_tip(work) { phases = [:on_end, :tipping, :flat] }
  if may_roll and can_roll(work) {
    phases.extend([:rolling, :on_side])
    if may_tip and work.may_go_on_end and work.tipping_from_side.fits_under(work.ceiling) {
      phases.extend([:tipping_from_side, :on_end_from_side])
    }
  }

  phases
}

fn Search.new(work: Job, take probed: List<Phase>) -> Search {
  start = work.start.position()
  var bounds = work.destination.bounds().including(start)
  for wall in work.walls { bounds = bounds.including(wall.from).including(wall.to) }
  for low in work.low_ceilings {
    for corner in low.area.corners { bounds = bounds.including(corner) }
  }

  // Beyond the plan, leave space to carry the item around the outside. A tip or a roll reaches as
  // far as the corners of the item's box, and nothing reaches farther.
  farthest = (start - bounds.low).max(bounds.high - start).max_abs_component()
  range = farthest + reach(work.tipping.outline) + 2.0 * Pass.wide.wanted
  partition = Partition(work.start, range.ceil().to_int() else panic("a plan's size is limited"))
  reaches = Phase.all.map(phase => reach(body_in(work, phase).outline))
  cores = Phase.all.map(phase => body_in(work, phase).outline.depth_of(vec2(0.0, 0.0)))
  Search { work, probed, reaches, cores, partition }
}

// The cells stay split from one pass to the next.
fn Search.run(edit self, pass: Pass, effort: Effort) -> Outcome {
  (@wanted, @enough, @inset) = (pass.wanted, pass.enough, pass.inset)
  @phases = phases_for(@work, pass.may_roll, pass.may_tip)
  @barred.clear()
  var work_left = effort * work_per_effort
  while work_left > 0 {
    new_cells = @partition.cells.size - @probes.size
    work_left -= @partition.cells.size * @phases.size + new_cells * work_per_new_cell
    @probe_new_cells()
    chain = @cheapest_chain() else return :missed(:no_route_seen)
    tight = @try_chain(chain.nodes) else return :found(
      chain.nodes.filter(node => node.phase.is_stance()).map(node => @pose(node))
    )

    @refine(tight, chain.visited / visits_per_split)
  }

  :missed(:stopped_early)
}

fn Search.probe_new_cells(edit self) {
  poses = @partition.cells[@probes.size..].map(cell => cell.pose())
  inside = gaps.inside_destination(@work, poses)
  first = @probes.size
  blocked = [-F64.infinity(); phase_count]
  for index, pose in poses {
    @probes.push(Probe { pose, gaps: blocked, middle_gaps: blocked, inside: inside[index] })
  }

  for phase in @probed {
    body = body_in(@work, phase)
    middle_gaps = gaps.from_middle(@work, body, poses)
    for index, gap in gaps.to_obstacles(@work, body, poses) {
      @probes[first + index].gaps[Int(phase)] = gap
      @probes[first + index].middle_gaps[Int(phase)] = middle_gaps[index]
    }
  }
}

// A tip or a roll has no stance of its own, so it's given the one that `beside` doesn't have.
fn Search.pose(self, node: Node, beside: Phase = :flat) -> Pose {
  stance = if node.phase.from == beside.from { node.phase.to } else { node.phase.from }
  Pose { ..@probes[node.cell].pose, stance }
}

fn Search.gap(self, node: Node) -> F64 { @probes[node.cell].gaps[Int(node.phase)] }

fn Search.reach(self, node: Node) -> F64 { @reaches[Int(node.phase)] }

fn Search.radius(self, node: Node) -> F64 { @partition.cells[node.cell].radius(@reach(node)) }

fn Search.spread(self, node: Node) -> F64 { @partition.cells[node.cell].spread() }

fn Search.middle_gap(self, node: Node) -> F64 { @probes[node.cell].middle_gaps[Int(node.phase)] }

// Whether a wall may run through the cell's positions, so that a chain could pass through it here.
// That's no sign of trouble for an item that can hook its middle around a wall's end.
fn Search.is_cut(self, node: Node) -> Bool {
  @cores[Int(node.phase)] > 0.0 and 0.0 < @spread(node) and @middle_gap(node) < @spread(node)
}

// No pose in the cell has more clearance than this. A thin item barely overlaps a wall that it lies
// along, so its own gap rules out little there, while its middle's rules out every angle at once.
fn Search.most_clearance(self, node: Node) -> F64 {
  min(@gap(node) + @radius(node), @middle_gap(node) + @spread(node) - @cores[Int(node.phase)])
}

// The toll's weights don't decide what fits, but only which chains are tried first. They're
// rules of thumb, and changing one changes the steps that are printed.
//
// A millimeter of open floor costs 1. Nearness adds 2 at a gap of 16 mm and about 0.5 at 100, which
// draws a chain to the middle of a corridor. The softening keeps that under 4 right by a wall.
const nearness_toll = 64.0
const nearness_softening = 16.0

// Doubt runs from 0, if the cell's own pose has the wanted clearance, to 1 if only its farthest one
// could. It weighs this much so that a long detour through clear cells is tried before any
// splitting.
const doubt_toll = 20.0

// A cut cell with this spread is large enough to hold a door too, and adds just 1. One with a tenth
// of it adds 100.
const cut_spread = 2000.0

// The cost of each millimeter through a cell, or none if no pose in it has the wanted clearance.
// It rises near walls, and steeply as the cell becomes less likely to let the item through.
fn Search.toll(self, node: Node) -> F64? {
  if @most_clearance(node) < @wanted { return none }
  gap = @gap(node)
  doubt = if gap < @wanted { (@wanted - gap) / @radius(node) } else { 0.0 }

  // The smaller a cut cell is, the likelier it's solid wall, and the sooner the doors are tried.
  cut = if @is_cut(node) { (cut_spread / @spread(node)).powi(2) } else { 0.0 }
  1.0 + nearness_toll / (max(gap, @wanted) + nearness_softening) + doubt_toll * doubt + cut
}

// Calls `visit` with each node that's one move away, and the length of that move.
fn Search.each_move(self, from: Node, visit: fn(Node, F64)) {
  for phase in @phases {
    if (Int(phase) - Int(from.phase)).abs() == 1 { visit(Node { ..from, phase }, tip_cost / 2.0) }
  }

  if not from.phase.is_stance() { return }
  for cell in @partition.neighbors[from.cell] {
    visit(
      Node { ..from, cell },
      @probes[from.cell].pose.travel_to(@probes[cell].pose, @reach(from)),
    )
  }
}

// A node's place in the lists that a round keeps.
fn Search.slot(self, node: Node) -> Size {
  node.cell * @phases.size + Int(node.phase) - Int(@phases[0])
}

data Chain { nodes: List<Node>, visited: Size }
data Candidate { node: Node, estimate: F64 }

data Visit { toll: F64?, cost: F64 = F64.infinity(), previous: Node? = none, is_done: Bool = false }

fn looks_cheaper(a: Candidate, b: Candidate) -> Bool { a.estimate < b.estimate }

// An A* search from the start to any cell that might be in the destination. Its estimate is on the
// high side, since a chain that's found soon is worth more than the very cheapest.
fn Search.cheapest_chain(self) -> Chain? {
  start_node = Node { cell: 0, phase: phase_in(@work.start.stance) }
  if @gap(start_node) < @enough { return none }
  goal = @work.destination.bounds()
  var visits = List<Visit>(), candidates = Heap<Candidate>(), visited = 0
  for cell in 0..@probes.size {
    for phase in @phases { visits.push(Visit { toll: @toll(Node { cell, phase }) }) }
  }

  visits[@slot(start_node)].cost = 0.0
  candidates.push(Candidate { node: start_node, estimate: 0.0 }, looks_cheaper)
  while candidates.pop(looks_cheaper) is some(Candidate { node, .. }) {
    here = visits[@slot(node)]
    if here.is_done { continue }
    visits[@slot(node)].is_done = true
    visited += 1
    own_toll = here.toll else continue
    if node.phase == :flat and @probes[node.cell].inside + @radius(node) >= @inset {
      var nodes: List<Node> = [node]
      while visits[@slot(nodes[nodes.size - 1])].previous is some(previous) { nodes.push(previous) }

      return Chain { nodes: nodes.reversed(), visited }
    }

    @each_move(node, (next, length) => {
      edit there = visits[@slot(next)]
      next_toll = there.toll else return
      cost = here.cost + length * (own_toll + next_toll) / 2.0
      if there.is_done or cost >= there.cost or @barred.has((node, next)) { return }
      (there.cost, there.previous) = (cost, node)
      estimate = cost + 2.0 * goal.distance_to(@probes[next.cell].pose.position())
      candidates.push(Candidate { node: next, estimate }, looks_cheaper)
    })
  }

  none
}

// Returns the nodes whose cells need splitting, or none if the chain is a route as it stands.
fn Search.try_chain(edit self, nodes: [Node]) -> List<Node>? {
  var tight = List<Node>(), is_route = true
  for at in 1..nodes.size {
    (from, to) = (nodes[at - 1], nodes[at])
    if @is_clear(from, to) { continue }
    is_route = false
    if @radius(from) == 0.0 and @radius(to) == 0.0 { @barred.add((from, to)) }
    for (node, other) in [(from, to), (to, from)] {
      if @gap(node) < @enough or @radius(node) > @radius(other) / 2.0 { tight.push(node) }
    }
  }

  last = nodes[nodes.size - 1]
  if @probes[last.cell].inside < @inset / 2.0 { return tight + [last] }
  if is_route { none } else { tight }
}

fn Search.is_clear(self, from: Node, to: Node) -> Bool {
  min(@gap(from), @gap(to)) >= @enough
    and @work.clearance(@pose(from, beside: to.phase), @pose(to, beside: from.phase)) >= @enough
}

// Like the toll's weights, these three only steer where the effort goes.
//
// Splitting in proportion to what a round costs keeps the number of rounds small.
const visits_per_split = 16

// A cell's gap only makes it doubtful if it's short by over a fifth of the radius. Any other cell
// most likely has a clear pose, and can wait until a chain fails in it.
const doubtful_divisor = 5.0

// A cell that's under half the tight one's radius has been looked at more closely already, so it's
// left alone. Otherwise the quota would go on ever smaller cells at one spot.
const size_ratio = 2.0

// Splits the tight cells. While there's quota left, it spreads from them to cells of about their
// size that are doubtful too, since those are where the next chains would try to squeeze through.
fn Search.refine(edit self, tight: [Node], quota: Size) {
  var seen = Set.of(tight), chosen = seen.keys().map(node => (node, @radius(node))), next = 0
  while next < chosen.size < quota {
    (node, tight_radius) = chosen[next]
    next += 1
    for cell in @partition.neighbors[node.cell] {
      other = Node { ..node, cell }
      (gap, radius) = (@gap(other), @radius(other))
      is_doubtful = @most_clearance(other) >= @wanted
        and (gap + radius / doubtful_divisor < @enough or @is_cut(other))
      if is_doubtful and radius >= tight_radius / size_ratio and not seen.has(other) {
        seen.add(other)
        chosen.push((other, tight_radius))
      }
    }
  }

  // With no reach, a cell is split by position alone, which is all that a cut one needs.
  for (node, _) in chosen {
    @partition.split(node.cell, if @is_cut(node) { 0.0 } else { @reach(node) })
  }
}
