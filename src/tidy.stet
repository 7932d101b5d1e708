// Turns the search's many small moves into a few that people can follow, with more clearance.
import ./geometry { touching }
import ./job { Job }
import ./motion { Motion, Pose, full_turn, radians, reach }
import ./route { is_safe, is_safe_step }
import ./search { room }

// More clearance than this isn't worth an extra step.
pub const ample = 100.0

// The share of the tightest clearance that may be given up for fewer and plainer steps.
const give = 0.15

// Tidying only measures clearance. So its proof splits a safe step into that and all the rest.
spec fn is_clear(work: Job, from: Pose, to: Pose) -> Bool {
  opaque
  work.clearance(from, to) >= touching
}

spec fn is_allowed(work: Job, from: Pose, to: Pose) -> Bool {
  work.body(from.stance, to.stance).fits_under(work.ceiling)
    and work.allows(to.stance)
    and (to.stance == from.stance or from.stance.adjoins(to.stance))
    and (to.stance == from.stance or (to.x == from.x and to.y == from.y and to.angle == from.angle))
}

proof fn safe_is_clear_and_allowed(work: Job, from: Pose, to: Pose) {
  claim is_safe_step(work, from, to) == (is_clear(work, from, to) and is_allowed(work, from, to))
}

spec fn all_clear(work: Job, stops: [Pose]) -> Bool {
  every at in 1..stops.size { is_clear(work, stops[at - 1], stops[at]) }
}

spec fn all_allowed(work: Job, stops: [Pose]) -> Bool {
  stops.size > 0
    and stops[0] == work.start
    and every at in 1..stops.size { is_allowed(work, stops[at - 1], stops[at]) }
}

// A route that would be safe if its steps were clear.
spec fn is_plan(work: Job, stops: [Pose]) -> Bool {
  all_allowed(work, stops)
    and is_safe_step(work, work.start, work.start)
    and work.is_delivered(stops[stops.size - 1])
}

spec fn is_clear_plan(work: Job, stops: [Pose]) -> Bool {
  is_plan(work, stops) and all_clear(work, stops)
}

proof fn safe_is_a_clear_plan(work: Job, stops: [Pose]) {
  claim is_safe(work, stops) == is_clear_plan(work, stops)
  prove every at in 1..stops.size {
    is_safe_step(work, stops[at - 1], stops[at])
      == (is_clear(work, stops[at - 1], stops[at]) and is_allowed(work, stops[at - 1], stops[at]))
  } by {
    safe_is_clear_and_allowed(work, stops[at - 1], stops[at])
  }
}

// Moving stops about has left a plan, and hasn't blocked any step that was clear.
spec fn is_no_worse(work: Job, stops: [Pose], before: [Pose]) -> Bool {
  is_plan(work, stops) and stops.size == before.size and every at in 1..stops.size {
    if is_clear(work, before[at - 1], before[at]) { is_clear(work, stops[at - 1], stops[at]) }
  }
}

// A route that has `keep` millimeters of clearance doesn't give those up.
pub fn tidied(work: Job, poses: [Pose], keep: F64 = touching) -> List<Pose> {
  proved require is_safe(work, poses)
  claim is_safe(work, result) by { safe_is_a_clear_plan(work, result) }

  var stops = copy poses
  for _ in 0..3 {
    invariant is_clear_plan(work, stops)

    stops = shortened(work, stops, capped_step_clearance(work, stops))
    widen(work, edit stops)
  }

  var least = max(capped_step_clearance(work, stops) * (1.0 - give), touching)
  if keep > least { least = keep }
  stops = shortened(work, stops, least)
  merge(work, edit stops, least)
  widen(work, edit stops)
  straighten(work, edit stops, least)
  without_long_swings(work, shortened(work, stops, capped_step_clearance(work, stops)), least)
}

pub spec fn keeps(work: Job, stops: [Pose], gap: F64) -> Bool {
  every at in 1..stops.size { work.clearance(stops[at - 1], stops[at]) >= gap }
}

// The least clearance in any step, but no more than `ample`, so that tidying stops once it has that
// much. It's for comparing routes, and `Route.clearance` is the figure to print.
//
// The start isn't measured by itself, since callers also pass parts of routes, and a step includes
// the pose that it begins at. So a list of one pose gives `ample`, however tight that pose is.
pub fn capped_step_clearance(work: Job, stops: [Pose]) -> F64 {
  claim (result >= touching) == all_clear(work, stops)
  claim (result >= room) == keeps(work, stops, room)

  var least = ample
  for at in 1..stops.size { least = min(least, work.clearance(stops[at - 1], stops[at])) }
  least
}

// Skips ahead wherever one move has the clearance, and ends as soon as the item is delivered.
fn shortened(work: Job, stops: [Pose], least: F64) -> List<Pose> {
  proved require is_clear_plan(work, stops), least >= touching
  claim is_clear_plan(work, result)

  last = stops.find_where(stop => work.is_delivered(stop)) else panic("a route ends delivered")
  var kept: List<Pose> = [stops[0]], at = 0
  while at < last {
    invariant 0 <= at <= last and all_allowed(work, kept) and all_clear(work, kept)
    invariant kept[kept.size - 1] == stops[at]

    var stride = last - at
    while stride > 1 and not is_shortcut(work, stops[at], stops[at + stride], least) {
      stride = stride * 7 / 8
    }

    at += stride
    kept.push(stops[at])
  }

  kept
}

fn is_shortcut(work: Job, from: Pose, to: Pose, least: F64) -> Bool {
  from.stance == to.stance
    and work.body(from.stance, to.stance).fits_under(work.ceiling)
    and work.clearance(from, to) >= least
}

// Puts a stop somewhere else, if the steps on both sides then have more than `least` clearance.
// Returns that clearance. The poses of a tip or a roll move together, and the start never moves.
fn try_moving(work: Job, edit stops: [Pose], at: Size, to: Pose, least: F64) -> F64? {
  proved require is_plan(work, stops)
  claim is_no_worse(work, stops, old stops)

  (first, end) = spot_of(stops, at)
  if first == 0 { return none }
  var moved = copy stops[first - 1..min(end + 1, stops.size)]
  for edit stop in moved[1..1 + end - first] { stop = Pose { ..to, stance: stop.stance } }
  if end == stops.size and not work.is_delivered(moved[moved.size - 1]) { return none }
  clearance = capped_step_clearance(work, moved)
  if not (clearance > least and clearance >= touching) { return none }
  stops[first - 1..first - 1 + moved.size].copy_from(moved)
  clearance
}

// The range of stops that are joined to this one by tips and rolls.
fn spot_of(stops: [Pose], at: Size) -> (Size, Size) {
  require at < stops.size
  claim result.0 <= at < result.1 <= stops.size
  claim result.0 == 0 or stops[result.0 - 1].stance == stops[result.0].stance
  claim result.1 == stops.size or stops[result.1 - 1].stance == stops[result.1].stance

  var first = at, end = at + 1
  while first > 0 and stops[first - 1].stance != stops[first].stance { first -= 1 }
  while end < stops.size and stops[end - 1].stance != stops[end].stance { end += 1 }
  (first, end)
}

fn capped_clearance_around(work: Job, stops: [Pose], at: Size) -> F64 {
  claim if at > 0 and result >= touching {
    at < stops.size and is_clear(work, stops[at - 1], stops[at])
  }

  (first, end) = spot_of(stops, at)
  capped_step_clearance(work, stops[max(first - 1, 0)..min(end + 1, stops.size)])
}

fn widen(work: Job, edit stops: [Pose]) {
  proved require is_clear_plan(work, stops)
  claim is_clear_plan(work, stops)

  for at in 1..stops.size { widen_stop(work, edit stops, at) }
}

// Nudges a stop for as long as that gains clearance, by ever smaller amounts.
fn widen_stop(work: Job, edit stops: [Pose], at: Size) {
  proved require is_plan(work, stops)
  claim is_no_worse(work, stops, old stops)

  millimeters_per_tenth = reach(work.flat.outline) * radians(1)
  var clearance = capped_clearance_around(work, stops, at), size = 128
  while size > 0 and clearance < ample {
    before = clearance
    tenths = (F64(size) / millimeters_per_tenth).to_int_clamped(1, full_turn / 8)
    for nudged in nudges(stops[at], size, tenths) {
      clearance = try_moving(work, edit stops, at, nudged, clearance + 0.01) else continue
    }

    if clearance == before { size /= 2 }
  }
}

fn nudges(pose: Pose, millimeters: Int, tenths: Int) -> List<Pose> {
  var poses = List<Pose>()
  for angle in [pose.angle, pose.angle - tenths, pose.angle + tenths] {
    for x in [pose.x, pose.x - millimeters, pose.x + millimeters] {
      for y in [pose.y, pose.y - millimeters, pose.y + millimeters] {
        poses.push(Pose { ..pose, x, y, angle: angle.floor_mod(full_turn) })
      }
    }
  }

  poses
}

// Drops each stop that isn't needed once the stops beside it have been nudged.
fn merge(work: Job, edit stops: List<Pose>, least: F64) {
  proved require is_clear_plan(work, stops), least >= touching
  claim is_clear_plan(work, stops)

  var at = 1
  while at + 1 < stops.size {
    invariant is_clear_plan(work, stops)

    if spot_of(stops, at) == (at, at + 1) {
      var fewer = copy stops
      fewer.remove(at)
      spec dropped = fewer
      for beside in [at - 1, at, at - 1, at] {
        invariant is_no_worse(work, fewer, dropped)

        widen_stop(work, edit fewer, beside)
      }

      if min(capped_clearance_around(work, fewer, at - 1), capped_clearance_around(work, fewer, at))
          >= least {
        stops = fewer
        continue
      }
    }

    at += 1
  }
}

// Makes a swing into a plain slide where that costs little, or else rounds its angle.
fn straighten(work: Job, edit stops: [Pose], least: F64) {
  proved require is_clear_plan(work, stops), least >= touching
  claim is_clear_plan(work, stops)

  for at in 1..stops.size {
    invariant is_clear_plan(work, stops)

    stop = stops[at]
    if stop.stance != stops[at - 1].stance { continue }
    enough = max(least, capped_clearance_around(work, stops, at) * (1.0 - give))
    rounded = [900, 50, 10].map(unit => ((stop.angle + unit / 2) / unit * unit) % full_turn)
    for angle in [stops[at - 1].angle] + rounded {
      if try_moving(work, edit stops, at, Pose { ..stop, angle }, enough) is not none { break }
    }
  }
}

// Nobody can follow a curve about a point that's far outside the item. So where it can, this
// replaces one with straight slides, and a turn on the spot or a much shorter swing.
fn without_long_swings(work: Job, stops: [Pose], least: F64) -> List<Pose> {
  proved require all_allowed(work, stops), all_clear(work, stops), least >= touching
  claim all_allowed(work, result) and all_clear(work, result)
  claim result[result.size - 1] == stops[stops.size - 1]

  var kept: List<Pose> = [stops[0]]
  for at in 1..stops.size {
    invariant all_allowed(work, kept) and all_clear(work, kept)
    invariant kept[kept.size - 1] == stops[at - 1]

    (from, to) = (stops[at - 1], stops[at])
    is_long = Motion.between(from, to) is :turn(pivot, _)
      and (pivot - from.position()).length() > 2.0 * reach(work.flat.outline)
    plain = if is_long { slide_and_turn(work, from, to, least) } else { none }
    leg = plain else [from, to]
    for next in 1..leg.size {
      invariant all_allowed(work, kept) and all_clear(work, kept)
      invariant kept[kept.size - 1] == leg[next - 1]

      if leg[next] != leg[next - 1] { kept.push(leg[next]) }
    }
  }

  kept
}

// The turn takes up as few eighths of the step as it can, and is at one end if it can be.
fn slide_and_turn(work: Job, from: Pose, to: Pose, least: F64) -> List<Pose>? {
  proved require least >= touching
  claim if result is some(stops) {
    stops.size == 4
      and stops[0] == from
      and stops[3] == to
      and all_clear(work, stops)
      and stops[1].stance == from.stance
      and stops[2].stance == from.stance
  }

  enough = max(least, capped_step_clearance(work, [from, to]) / 2.0)
  for length in 0..=3 {
    for begin in [8 - length, 0, 1, 2, 3, 4, 5] {
      before = slid_toward(from, to, begin)
      after = Pose { ..slid_toward(from, to, begin + length), angle: to.angle }
      stops: List<Pose> = [from, before, after, to]
      if capped_step_clearance(work, stops) >= enough { return stops }
    }
  }

  none
}

fn slid_toward(from: Pose, to: Pose, eighths: Int) -> Pose {
  Pose {
    ..from,
    x: from.x + (to.x - from.x) * eighths / 8,
    y: from.y + (to.y - from.y) * eighths / 8,
  }
}
