// Chooses how an item is carried: flat, then on its side, then on end, and then whatever fits.
import tasks
import ./geometry { touching }
import ./job { Job }
import ./motion { Pose }
import ./route { Route, is_safe }
import ./search { Effort, Outcome, Pass, room }
import ./tidy
import ./tight_start { LeadIn }
import ./ways { Way }

spec fn is_sound(work: Job, outcome: Outcome) -> Bool {
  if outcome is :found(poses) { is_safe(work, poses) }
}

// `stopped_early` has each way that the search was trying when it stopped early.
pub data Choice { outcome: Outcome, stopped_early: List<Way> }

// A tidied route, in the easiest way that leaves room. `goes_flat` says that the old module has a
// flat route with room, so that no other way is needed.
pub fn easiest_route(work: Job, effort: Effort, goes_flat: Bool = false) -> Choice {
  claim if result.outcome is :found(poses) { is_safe(work, poses) }

  // The search without rolls comes first and has cells of its own, so rolling can't cost a route.
  claim work.start.stance != :flat
    or any search.find_route(asked, given, passes) returned unrolled {
      identical(asked, work)
        and given == effort
        and passes == search.without_rolling
        and if unrolled.outcome is :found(_) { result.outcome is :found(_) }
    }

  // Every pass goes through the one function that notes whether it stopped early.
  claim never uses search.find_route except [make_passes]

  var stopped_early = List<Way>()
  if work.start.stance != :flat {
    outcome = improve_on(work, effort, :missed(:no_route_seen), edit stopped_early)
    return Choice { outcome, stopped_early }
  }

  known = make_passes(work, effort, search.without_rolling, touching, edit stopped_early)
  if goes_flat { return Choice { outcome: known, stopped_early } }
  improved = tasks.isolated(() => {
    var all_stopped_early = stopped_early
    outcome = improve_on(work, effort, known, edit all_stopped_early)
    Choice { outcome, stopped_early: all_stopped_early }
  }) catch tasks.StopReport(_) {
    Choice { outcome: :missed(:broke_down), stopped_early }
  }

  if known is :found(_) and improved.outcome is :missed(_) {
    Choice { ..improved, outcome: known }
  } else {
    improved
  }
}

// `known` is what the search found without rolling.
fn improve_on(work: Job, effort: Effort, known: Outcome, edit stopped_early: List<Way>) -> Outcome {
  proved require is_sound(work, known)
  claim is_sound(work, result)

  wanted = search.with_room.filter(pass => is_worth_trying(work, known, pass))
  is_tight = not tight_start.has_room(work, work.start)
  var best = known, lead_ins: List<LeadIn> = [[work.start]]

  // From a tight start, it takes a route of some kind to show the lead-ins.
  if is_tight {
    best = rolled_if_need_be(work, effort, known, edit stopped_early)
    var routes = List<List<Pose>>()
    if best is :found(poses) {
      if Way.of(work, poses) == :flat { return best }
      routes.push(poses)
    }

    if wanted.has(:flat_with_room)
        and as_if_upright(work, effort, edit stopped_early) is some(flat) {
      if Way.of(work, flat) == :flat { return :found(flat) }
      routes.push(flat)
    }

    // A pass that stopped early may have missed a lead-in, and so any of the ways with room.
    if not stopped_early.is_empty() {
      stopped_early.append(wanted.map(pass => ways.sought_by(pass)))
    }

    lead_ins = tight_start.lead_ins_along(work, routes)
  }

  for pass in wanted {
    way = ways.sought_by(pass)
    if best is :found(poses) and not way.is_easier_than(Way.of(work, poses)) { break }
    if with_room(work, effort, pass, lead_ins, edit stopped_early) is some(poses) {
      return :found(poses)
    }

    // Being free to tip mustn't cost an item a flat route. From a tight start, this was tried
    // above.
    if way == :flat and stopped_early.has(:flat) and not is_tight {
      if as_if_upright(work, effort, edit stopped_early) is some(flat)
          and Way.of(work, flat) == :flat {
        return :found(flat)
      }
    }
  }

  if is_tight { best } else { rolled_if_need_be(work, effort, known, edit stopped_early) }
}

// Looks for one way with 16 mm, from the end of each lead-in in turn.
fn with_room(
  work: Job,
  effort: Effort,
  pass: Pass,
  lead_ins: [LeadIn],
  edit stopped_early: List<Way>,
) -> List<Pose>? {
  claim if result is some(poses) { is_safe(work, poses) }

  var onward = copy work
  for lead_in in lead_ins {
    if not lead_in.all(pose => pass.allows(pose.stance)) { continue }
    onward.start = tight_start.end_of(lead_in)
    :found(rest) = make_passes(onward, effort, [pass], room, edit stopped_early) else continue
    return joined(work, lead_in, rest, ways.sought_by(pass))
  }

  none
}

// The rest was tidied by itself, so that it keeps more clearance than the lead-in has. Tidying the
// whole often saves steps, but may lose that clearance.
fn joined(work: Job, lead_in: [Pose], rest: [Pose], way: Way) -> List<Pose> {
  claim is_safe(work, result)

  whole = Route.checked(work, lead_in + rest[1..]) catch _ { panic("the lead-in is unsafe") }
  if lead_in.size == 1 { return whole.poses }
  shorter = tidy.tidied(work, whole.poses, tidy.tightest(work, whole.poses))
  if way.is_easier_than(Way.of(work, shorter)) { whole.poses } else { shorter }
}

fn rolled_if_need_be(
  work: Job,
  effort: Effort,
  known: Outcome,
  edit stopped_early: List<Way>,
) -> Outcome {
  proved require is_sound(work, known)
  claim is_sound(work, result)

  if known is :found(_) or not search.can_roll(work) { return known }
  make_passes(work, effort, search.with_rolling, touching, edit stopped_early)
}

// What the first passes would find if the item couldn't be tipped, unless that's how they ran.
// They then spend all their effort on going flat, and get farther.
fn as_if_upright(work: Job, effort: Effort, edit stopped_early: List<Way>) -> List<Pose>? {
  claim if result is some(poses) { is_safe(work, poses) }

  if not search.can_tip(work) { return none }
  upright = Job { ..work, may_go_on_end: false }
  :found(poses) = make_passes(upright, effort, search.without_rolling, touching, edit stopped_early)
    else return none
  poses
}

// If even 1 mm was too much to ask without rolling, there's no point in asking for 16.
fn is_worth_trying(work: Job, known: Outcome, pass: Pass) -> Bool {
  if pass.may_tip and not work.may_go_on_end { return false }
  if pass.may_roll { search.can_roll(work) } else { known is not :missed(:no_route_seen) }
}

// Searches, and tidies the route without giving up `keep` millimeters.
fn make_passes(
  work: Job,
  effort: Effort,
  passes: [Pass],
  keep: F64,
  edit stopped_early: List<Way>,
) -> Outcome {
  claim is_sound(work, result)
  claim any search.find_route(asked, given, tried) returned searched {
    identical(asked, work)
      and given == effort
      and tried == passes
      and (result is :found(_)) == (searched.outcome is :found(_))
      and stopped_early
        == old stopped_early + searched.stopped_early.map(one => ways.sought_by(one))
  }

  searched = search.find_route(work, effort, passes)
  stopped_early.append(searched.stopped_early.map(pass => ways.sought_by(pass)))
  :found(poses) = searched.outcome else return searched.outcome
  rough = Route.checked(work, poses) catch _ { panic("the search's route is unsafe") }
  :found(tidy.tidied(work, rough.poses, keep))
}
