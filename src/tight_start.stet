// How an item gets from a tight start to where it can first have 16 mm, which count from there on.
//
// There are three parts, in the order that they're used:
// 1. `eased_start` slides the item off a wall, which is all that most tight starts need.
// 2. If it's still tight, as in a recess, `lead_ins_along` finds where the search can go on from.
// 3. `keeps_room` judges whether a finished route, old or new, has the 16 mm once it's out.
// The passes that are made in between are in `handling.from_tight_start`.
import vectors { vec2 }
import ./geometry { touching }
import ./job { Job }
import ./motion { Pose, reach }
import ./search { Pass, room }
import ./tidy

// The poses that lead from the start to one where the item has room.
pub type LeadIn = List<Pose>

// How often a route is probed for room, in millimeters of travel.
const stride = 64.0

// How far an item may go between where it could have room and where it does. That covers a stride
// and the longest easing slide.
const grace = 256.0

// A lead-in that's over twice as tight as another is a squeeze, which the start doesn't excuse.
const squeeze = 0.5

pub fn has_room(work: Job, pose: Pose) -> Bool { work.clearance(pose, pose) >= room }

// Where to search from. A pass wants its clearance at the start too, so an item that's parked by a
// wall is first eased off it.
//
// This asks for the snug pass's full 16 mm, where `has_room` allows 0.001 mm less for rounding. So
// the two differ only for a start between 15.999 and 16 mm, such as an exact 16 that's measured at
// an angle. That start is eased, since the snug pass could rule it out, but it isn't a tight one.
pub fn eased_start(work: Job) -> Pose {
  start = work.start
  if work.clearance(start, start) >= Pass.snug.wanted or work.is_delivered(start) { return start }

  eased(work, start)
}

// The pose with the most clearance that's reached by a short slide that comes no nearer to
// anything.
fn eased(work: Job, start: Pose) -> Pose {
  parked = work.clearance(start, start)
  var best = start, most = parked
  for size in [1, 2, 4, 8, 16, 32, 64, 128] {
    for x in [start.x, start.x - size, start.x + size] {
      for y in [start.y, start.y - size, start.y + size] {
        slid = Pose { ..start, x, y }
        gap = min(work.clearance(slid, slid), Pass.wide.wanted)
        if gap > most + 0.25 and work.clearance(start, slid) >= max(parked - touching, touching) {
          (best, most) = (slid, gap)
        }
      }
    }
  }

  best
}

// A pose with room, at most one short slide away.
fn room_near(work: Job, pose: Pose) -> Pose? {
  if has_room(work, pose) { return pose }
  eased = eased(work, pose)
  if has_room(work, eased) { eased } else { none }
}

// The widest lead-in to each place where the item can first have room, along one of some safe
// routes or straight out. Those that end nearest to where the first route gets out come first.
pub fn lead_ins_along(work: Job, routes: [List<Pose>]) -> List<LeadIn> {
  var lead_ins = routes.filter_map(poses => along(work, poses))
  first = end_of(lead_ins.first() else return []).position()
  lead_ins.append(slides_out(work))
  least = squeeze * most_clearance(work, lead_ins)
  var kept = List<LeadIn>()
  for lead_in in lead_ins.sorted_by(lead_in => -tidy.capped_step_clearance(work, lead_in)) {
    is_new = not kept.any(other => is_one_move(work, end_of(other), end_of(lead_in)))
    if is_new and tidy.capped_step_clearance(work, lead_in) >= least { kept.push(lead_in) }
  }

  kept.sorted_by(lead_in => (end_of(lead_in).position() - first).length())
}

// Whether a route has 16 mm from where the item can first have them. One that scrapes along a wall
// doesn't, though it may never have had more.
pub fn keeps_room(work: Job, poses: [Pose]) -> Bool {
  claim if has_room(work, work.start) { result == tidy.keeps(work, poses, room) }

  tightest = tidy.capped_step_clearance(work, poses)
  if has_room(work, work.start) { return tightest >= room }
  if tightest < squeeze * most_clearance(work, slides_out(work)) { return false }
  places = places_along(work, poses)
  chance = places.first_where(place => room_near(work, place.pose) is not none) else return false
  for place in places {
    if has_room(work, place.pose) {
      return tidy.capped_step_clearance(work, [place.pose] + poses[place.step..]) >= room
    }

    if place.travel > chance.travel + grace { return false }
  }

  true
}

pub fn end_of(lead_in: [Pose]) -> Pose { lead_in[lead_in.size - 1] }

fn is_one_move(work: Job, from: Pose, to: Pose) -> Bool {
  from.stance == to.stance and work.clearance(from, to) >= room
}

fn most_clearance(work: Job, lead_ins: [LeadIn]) -> F64 {
  var most = 0.0
  for lead_in in lead_ins { most = max(most, tidy.capped_step_clearance(work, lead_in)) }
  most
}

// The route as far as it has to be followed. Rounding can take a place in the middle of a step
// nearer to a wall than the step goes.
fn along(work: Job, poses: [Pose]) -> LeadIn? {
  for place in places_along(work, poses) {
    free = room_near(work, place.pose) else continue
    var lead_in = poses[..place.step] + [place.pose, free]
    lead_in.dedup()
    least = max(squeeze * tidy.capped_step_clearance(work, poses[..=place.step]), touching)
    if tidy.capped_step_clearance(work, lead_in) >= least { return lead_in }
  }

  none
}

// Forward, backward and to each side. Each slide ends at a wall, or at the latest beyond the plan.
fn slides_out(work: Job) -> List<LeadIn> {
  start = work.start
  [vec2(1.0, 0.0), vec2(-1.0, 0.0), vec2(0.0, 1.0), vec2(0.0, -1.0)].filter_map(direction => {
    var travel = stride
    loop {
      slid = start.moved_to(start.locate(direction * travel))
      if work.clearance(start, slid) < touching { return none }
      if room_near(work, slid) is not none { return along(work, [start, slid]) }
      travel += stride
    }
  })
}

// A pose that's reached in a step, or at the start in step 0, and how far the item has gone.
data Place { pose: Pose, step: Size, travel: F64 }

// Each stop of a route, and enough poses between them that none is over a stride from the next.
fn places_along(work: Job, poses: [Pose]) -> List<Place> {
  var places: List<Place> = [Place { pose: poses[0], step: 0, travel: 0.0 }], travel = 0.0
  for step in 1..poses.size {
    (from, to) = (poses[step - 1], poses[step])
    length = from.travel_to(to, reach(work.flat.outline))
    var gone = stride
    while gone < length {
      places.push(Place { pose: from.toward(to, gone / length), step, travel: travel + gone })
      gone += stride
    }

    travel += length
    places.push(Place { pose: to, step, travel })
  }

  places
}
