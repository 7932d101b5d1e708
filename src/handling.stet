// Chooses how an item is carried: flat, then on its side, then on end, and then whatever fits.
import tasks
import ./geometry { touching }
import ./job { Job }
import ./lead_in
import ./motion { Pose }
import ./route { Route, is_safe }
import ./search { Effort, Miss, Outcome, room }
import ./tidy
import ./ways { Way }

spec fn is_sound(work: Job, outcome: Outcome) -> Bool {
  if outcome is :found(poses) { is_safe(work, poses) }
}

// A tidied route, in the easiest way that leaves room. `goes_flat` says that the old module has a
// flat route with room, so that no other way is needed.
pub fn easiest_route(work: Job, effort: Effort, goes_flat: Bool = false) -> Outcome {
  claim if result is :found(poses) { is_safe(work, poses) }

  // The search without rolls comes first and has cells of its own, so rolling can't cost a route.
  claim work.start.stance != :flat
    or any search.find_route(asked, given, attempts) returned unrolled {
      identical(asked, work)
        and given == effort
        and attempts == search.without_rolling
        and if unrolled is :found(_) { result is :found(_) }
    }

  if work.start.stance != :flat { return improve_on(work, effort, :missed(:no_way_seen)) }
  known = tidied(work, search.find_route(work, effort, search.without_rolling), touching)
  if goes_flat { return known }
  improved = tasks.isolated(() => improve_on(work, effort, known)) catch tasks.StopReport(_) {
    Outcome.missed(:broke_down)
  }

  if known is :found(_) and improved is :missed(_) { known } else { improved }
}

// `known` is what the search found without rolling.
fn improve_on(work: Job, effort: Effort, known: Outcome) -> Outcome {
  proved require is_sound(work, known)
  claim is_sound(work, result)

  // From a tight start, it takes a route of some kind to show the way out.
  is_tight = not lead_in.has_room(work, work.start)
  var best = known, leads: List<List<Pose>> = [[work.start]]
  if is_tight {
    best = rolled_if_need_be(work, effort, known)
    :found(poses) = best else return best
    if Way.of(work, poses) == :flat { return best }
    var routes: List<List<Pose>> = [poses]
    if is_worth_trying(work, known, :flat) and as_if_upright(work, effort) is some(flat) {
      if Way.of(work, flat) == :flat { return :found(flat) }
      routes.push(flat)
    }

    leads = lead_in.ways_out(work, routes)
  }

  for way in Way.all.filter(way => way.has_room and is_worth_trying(work, known, way)) {
    if best is :found(poses) and not way.is_easier_than(Way.of(work, poses)) { break }
    outcome = with_room(work, effort, way, leads)
    if outcome is :found(_) { return outcome }
    if way == :flat and outcome is :missed(:out_of_effort) and not is_tight {
      if as_if_upright(work, effort) is some(flat) and Way.of(work, flat) == :flat {
        return :found(flat)
      }
    }
  }

  rolled_if_need_be(work, effort, best)
}

// Looks for one way with 16 mm, from the end of each lead-in in turn.
fn with_room(work: Job, effort: Effort, way: Way, leads: [List<Pose>]) -> Outcome {
  claim is_sound(work, result)

  var miss = Miss.no_way_seen, onward = copy work
  for lead in leads {
    if not lead.all(pose => way.attempt.allows(pose.stance)) { continue }
    onward.start = lead_in.end_of(lead)
    outcome = tidied(onward, search.find_route(onward, effort, [way.attempt]), room)
    if outcome is :found(rest) { return :found(joined(work, lead, rest, way)) }
    if outcome is :missed(:out_of_effort) { miss = :out_of_effort }
  }

  :missed(miss)
}

// The rest was tidied by itself, so that it keeps more room than the lead-in has. Tidying the whole
// often saves steps, but may lose that room.
fn joined(work: Job, lead: [Pose], rest: [Pose], way: Way) -> List<Pose> {
  claim is_safe(work, result)

  whole = Route.checked(work, lead + rest[1..]) catch _ { panic("the lead-in is unsafe") }
  if lead.size == 1 { return whole.poses }
  shorter = tidy.tidied(work, whole.poses, tidy.tightest(work, whole.poses))
  if way.is_easier_than(Way.of(work, shorter)) { whole.poses } else { shorter }
}

fn rolled_if_need_be(work: Job, effort: Effort, known: Outcome) -> Outcome {
  proved require is_sound(work, known)
  claim is_sound(work, result)

  if known is :found(_) or not search.can_roll(work) { return known }
  tidied(work, search.find_route(work, effort, [:tight_rolled, :last_rolled]), touching)
}

// What the first passes would find if the item couldn't be tipped, unless that's how they ran.
// They then spend all their effort on going flat, and get farther.
fn as_if_upright(work: Job, effort: Effort) -> List<Pose>? {
  claim if result is some(poses) { is_safe(work, poses) }

  if not search.can_tip(work) { return none }
  outcome = search.find_route(Job { ..work, may_go_on_end: false }, effort)
  :found(poses) = tidied(work, outcome, touching) else return none
  poses
}

// If even 1 mm was too much to ask without rolling, there's no point in asking for 16.
fn is_worth_trying(work: Job, known: Outcome, way: Way) -> Bool {
  if way.attempt.may_tip and not work.may_go_on_end { return false }
  if way.attempt.may_roll { search.can_roll(work) } else { known is not :missed(:no_way_seen) }
}

fn tidied(work: Job, outcome: Outcome, keep: F64) -> Outcome {
  claim is_sound(work, result) and (result is :found(_)) == (outcome is :found(_))

  :found(poses) = outcome else return outcome
  rough = Route.checked(work, poses) catch _ { panic("the search's route is unsafe") }
  :found(tidy.tidied(work, rough.poses, keep))
}
