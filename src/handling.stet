// Chooses how an item is carried: flat, then on its side, then on end, and then whatever fits.
//
// 1. `easiest_route` rolls the item flat if that's all it needs, and otherwise eases it off a wall.
// 2. `try_each_way` makes the passes without rolling, if it starts flat. Most items need no more.
// 3. `from_open_start` or `from_tight_start` looks for an easier way. They draw on the same passes,
//    but a tight start needs them in another order, so each gives its own from top to bottom.
import tasks
import ./geometry { touching }
import ./job { Job }
import ./motion { Pose }
import ./route { Route, is_safe }
import ./search { Effort, Miss, Outcome, Pass, room }
import ./tidy
import ./tight_start { LeadIn }
import ./ways { RankedRoute, Way, sought_by }

spec fn is_sound(work: Job, outcome: Outcome?) -> Bool {
  if outcome is some(:found(poses)) { is_safe(work, poses) }
}

pub type Answer = found(RankedRoute) | missed(Miss)

// `stopped_early` has each way that the search was trying when it stopped early.
pub data Findings { answer: Answer, stopped_early: List<Way> = [] }

// A tidied route, in the easiest way that leaves room. `goes_flat` says that the old module has a
// flat route with room, so that no other way is needed.
pub fn easiest_route(work: Job, effort: Effort, goes_flat: Bool = false) -> Findings {
  claim if result.answer is :found(fresh) { fresh.is_true_to(work) }

  // An item that only has to be rolled flat isn't moved first, however tight that is.
  claim if work.start.stance == :on_side and is_safe(work, roll_in_place(work)) {
    result.answer is :found(fresh) and fresh.route.poses == roll_in_place(work)
  }

  if work.start.stance == :on_side and if_safe(work, roll_in_place(work)) is some(roll) {
    return Findings { answer: :found(RankedRoute.of(work, roll)) }
  }

  // The rest of the route is tidied by itself, so that it keeps more clearance than the start has.
  onward = Job { ..work, start: tight_start.eased_start(work) }
  Choice { outcome, stopped_early } = try_each_way(onward, effort, goes_flat)
  var poses = match take outcome {
    :found(found) => found
    :missed(miss) => return Findings { answer: :missed(miss), stopped_early }
  }

  if onward.start != work.start { poses.insert(0, work.start) }
  whole = if_safe(work, poses) else panic("the slide from the start is unsafe")
  Findings { answer: :found(RankedRoute.of(work, whole)), stopped_early }
}

fn roll_in_place(work: Job) -> [Pose; 2] { [work.start, Pose { ..work.start, stance: :flat }] }

fn if_safe(work: Job, poses: [Pose]) -> Route? {
  Route.checked(work, poses) catch _ { return none }
}

// The findings from the eased start, before the slide to it is put back.
data Choice { outcome: Outcome, stopped_early: List<Way> }

fn try_each_way(work: Job, effort: Effort, goes_flat: Bool) -> Choice {
  claim if result.outcome is :found(poses) { is_safe(work, poses) }

  // The search without rolls comes first and has cells of its own, so rolling can't cost a route.
  claim work.start.stance != :flat
    or any search.find_route(asked, given, passes) returned searched {
      identical(asked, work)
        and given == effort
        and passes == search.without_rolling
        and if searched.outcome is :found(_) { result.outcome is :found(_) }
    }

  // Every pass goes through the one function that notes whether it stopped early.
  claim never uses search.find_route except [make_passes]

  var stopped_early = List<Way>()
  if work.start.stance != :flat {
    outcome = improve_on(work, effort, none, edit stopped_early)
    return Choice { outcome, stopped_early }
  }

  unrolled = make_passes(work, effort, search.without_rolling, touching, edit stopped_early)
  if goes_flat { return Choice { outcome: unrolled, stopped_early } }

  // A panic from here on mustn't lose the route that's already been found.
  improved = tasks.isolated(() => {
    var all_stopped_early = stopped_early
    outcome = improve_on(work, effort, unrolled, edit all_stopped_early)
    Choice { outcome, stopped_early: all_stopped_early }
  }) catch tasks.StopReport(_) {
    Choice { outcome: :missed(:broke_down), stopped_early }
  }

  if unrolled is :found(_) and improved.outcome is :missed(_) {
    Choice { ..improved, outcome: unrolled }
  } else {
    improved
  }
}

// `unrolled` is how the passes without rolling ended. An item that starts on its side had none.
fn improve_on(
  work: Job,
  effort: Effort,
  unrolled: Outcome?,
  edit stopped_early: List<Way>,
) -> Outcome {
  proved require is_sound(work, unrolled)
  claim is_sound(work, result)

  if tight_start.has_room(work, work.start) {
    from_open_start(work, effort, unrolled, edit stopped_early)
  } else {
    from_tight_start(work, effort, unrolled, edit stopped_early)
  }
}

// Each way is tried with 16 mm. A tighter route is the last resort, so it's looked for last.
fn from_open_start(
  work: Job,
  effort: Effort,
  unrolled: Outcome?,
  edit stopped_early: List<Way>,
) -> Outcome {
  proved require is_sound(work, unrolled)
  claim is_sound(work, result)

  for pass in easier_than(way_found(work, unrolled), worth_making(work, unrolled)) {
    if route_with_room(work, effort, pass, [[work.start]], edit stopped_early) is some(poses) {
      return :found(poses)
    }

    // Being free to tip mustn't cost an item a flat route that an upright one would get.
    if pass == :flat_with_room and stopped_early.has(:flat) {
      poses = as_if_upright(work, effort, edit stopped_early) else continue
      if Way.of(work, poses) == :flat { return :found(poses) }
    }
  }

  last_resort(work, effort, unrolled, edit stopped_early)
}

// No pass can ask for 16 mm until the item is out, and it takes a route to show where that is. So
// the tighter routes are looked for first, and then each way is tried from where they get out.
fn from_tight_start(
  work: Job,
  effort: Effort,
  unrolled: Outcome?,
  edit stopped_early: List<Way>,
) -> Outcome {
  proved require is_sound(work, unrolled)
  claim is_sound(work, result)

  fallback = last_resort(work, effort, unrolled, edit stopped_early)
  fallback_way = way_found(work, fallback)
  if fallback_way == :flat { return fallback }
  var routes = List<List<Pose>>()
  if fallback is :found(poses) { routes.push(poses) }

  // The fallback may tip the item to get it out, so this looks for a lead-in that's flat too.
  passes = worth_making(work, unrolled)
  if passes.has(:flat_with_room)
      and as_if_upright(work, effort, edit stopped_early) is some(poses) {
    if Way.of(work, poses) == :flat { return :found(poses) }
    routes.push(poses)
  }

  // A pass that stopped early may have missed a lead-in, and so any of the ways with room.
  if not stopped_early.is_empty() { stopped_early.append(passes.map(pass => sought_by(pass))) }

  lead_ins = tight_start.lead_ins_along(work, routes)
  for pass in easier_than(fallback_way, passes) {
    if route_with_room(work, effort, pass, lead_ins, edit stopped_early) is some(poses) {
      return :found(poses)
    }
  }

  fallback
}

// The passes that ask for 16 mm and could get them. One that doesn't roll is no use to an item that
// starts on its side, or for which even 1 mm was too much to ask without rolling.
fn worth_making(work: Job, unrolled: Outcome?) -> List<Pass> {
  needs_rolling = unrolled is none or unrolled is some(:missed(:no_route_seen))
  search.with_room.filter(pass => {
    if pass.may_tip and not work.may_go_on_end { return false }
    if pass.may_roll { search.can_roll(work) } else { not needs_rolling }
  })
}

fn way_found(work: Job, outcome: Outcome?) -> Way? {
  if outcome is some(:found(poses)) { Way.of(work, poses) } else { none }
}

// The passes that would improve on the way that's been found, if one has.
fn easier_than(found: Way?, passes: [Pass]) -> List<Pass> {
  passes.filter(pass => if found is some(way) { sought_by(pass).is_easier_than(way) } else { true })
}

// Looks for one way with 16 mm, from the end of each lead-in in turn.
fn route_with_room(
  work: Job,
  effort: Effort,
  pass: Pass,
  lead_ins: [LeadIn],
  edit stopped_early: List<Way>,
) -> List<Pose>? {
  claim if result is some(poses) { is_safe(work, poses) }

  var onward = copy work
  for lead_in in lead_ins {
    if not lead_in.all(pose => pass.allows(pose.stance)) { continue }
    onward.start = tight_start.end_of(lead_in)
    :found(rest) = make_passes(onward, effort, [pass], room, edit stopped_early) else continue
    return joined(work, lead_in, rest, sought_by(pass))
  }

  none
}

// The rest was tidied by itself, so that it keeps more clearance than the lead-in has. Tidying the
// whole often saves steps, but may lose that clearance.
fn joined(work: Job, lead_in: [Pose], rest: [Pose], way: Way) -> List<Pose> {
  claim is_safe(work, result)

  whole = Route.checked(work, lead_in + rest[1..]) catch _ { panic("the lead-in is unsafe") }
  if lead_in.size == 1 { return whole.poses }
  shorter = tidy.tidied(work, whole.poses, tidy.capped_step_clearance(work, whole.poses))
  if way.is_easier_than(Way.of(work, shorter)) { whole.poses } else { shorter }
}

// Any route, however tight. The item is only rolled for it if there's none without rolling.
fn last_resort(
  work: Job,
  effort: Effort,
  unrolled: Outcome?,
  edit stopped_early: List<Way>,
) -> Outcome {
  proved require is_sound(work, unrolled)
  claim is_sound(work, result)

  if unrolled is some(outcome) and (outcome is :found(_) or not search.can_roll(work)) {
    return outcome
  }

  make_passes(work, effort, search.with_rolling, touching, edit stopped_early)
}

// What the first passes would find if the item couldn't be tipped, unless that's how they ran.
// They then spend all their effort on going flat, and get farther.
fn as_if_upright(work: Job, effort: Effort, edit stopped_early: List<Way>) -> List<Pose>? {
  claim if result is some(poses) { is_safe(work, poses) }

  if not search.can_tip(work) { return none }
  upright = Job { ..work, may_go_on_end: false }
  :found(poses) = make_passes(upright, effort, search.without_rolling, touching, edit stopped_early)
    else return none
  poses
}

// Searches, and tidies the route without giving up `keep` millimeters.
fn make_passes(
  work: Job,
  effort: Effort,
  passes: [Pass],
  keep: F64,
  edit stopped_early: List<Way>,
) -> Outcome {
  claim is_sound(work, result)
  claim any search.find_route(asked, given, tried) returned searched {
    identical(asked, work)
      and given == effort
      and tried == passes
      and (result is :found(_)) == (searched.outcome is :found(_))
      and stopped_early == old stopped_early + searched.stopped_early.map(one => sought_by(one))
  }

  searched = search.find_route(work, effort, passes)
  stopped_early.append(searched.stopped_early.map(pass => sought_by(pass)))
  :found(poses) = searched.outcome else return searched.outcome
  rough = Route.checked(work, poses) catch _ { panic("the search's route is unsafe") }
  :found(tidy.tidied(work, rough.poses, keep))
}
