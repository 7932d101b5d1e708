// Chooses how an item is carried: flat, then on its side, then on end, and then whatever fits.
import tasks
import ./geometry { touching }
import ./job { Job }
import ./motion { Pose }
import ./route { Route, is_safe }
import ./search { Attempt, Effort, Outcome, room }
import ./tidy

spec fn is_sound(work: Job, outcome: Outcome) -> Bool {
  if outcome is :found(poses) { is_safe(work, poses) }
}

// A tidied route, in the easiest way that leaves room. `goes_flat` says that the old module has a
// flat route with room, so that no other way is needed.
pub fn easiest_route(work: Job, effort: Effort, goes_flat: Bool = false) -> Outcome {
  claim if result is :found(poses) { is_safe(work, poses) }

  // The search without rolls comes first and has cells of its own, so rolling can't cost a route.
  claim work.start.stance != :flat
    or any search.find_route(asked, given, attempts) returned unrolled {
      identical(asked, work)
        and given == effort
        and attempts == search.without_rolling
        and if unrolled is :found(_) { result is :found(_) }
    }

  if work.start.stance != :flat { return improve_on(work, effort, :missed(:no_way_seen)) }
  known = tidied(work, search.find_route(work, effort, search.without_rolling), touching)
  if goes_flat { return known }
  improved = tasks.isolated(() => improve_on(work, effort, known)) catch tasks.StopReport(_) {
    Outcome.missed(:broke_down)
  }

  if known is :found(_) and improved is :missed(_) { known } else { improved }
}

const easiest_first: List<Attempt> = [
  :flat_with_room,
  :side_with_room,
  :end_with_room,
  :both_with_room,
]

// `known` is what the search found without rolling.
fn improve_on(work: Job, effort: Effort, known: Outcome) -> Outcome {
  proved require is_sound(work, known)
  claim is_sound(work, result)

  for attempt in easiest_first {
    if known is :found(poses) and answers(work, poses, attempt) { return known }
    if not is_worth_trying(work, known, attempt) { continue }
    outcome = search.find_route(work, effort, [attempt])
    if outcome is :found(_) { return tidied(work, outcome, room) }
    if attempt == :flat_with_room and outcome is :missed(:out_of_effort) and search.can_tip(work) {
      upright = as_if_upright(work, effort)
      if upright is :found(poses) and answers(work, poses, attempt) { return upright }
    }
  }

  if known is :found(_) or not search.can_roll(work) { return known }
  tidied(work, search.find_route(work, effort, [:tight_rolled, :last_rolled]), touching)
}

// An item that can't be tipped spends all of the first passes on going flat, so it gets farther.
fn as_if_upright(work: Job, effort: Effort) -> Outcome {
  claim is_sound(work, result)

  tidied(work, search.find_route(Job { ..work, may_go_on_end: false }, effort), touching)
}

// Whether a route that has no roll is already what the attempt would look for.
fn answers(work: Job, poses: [Pose], attempt: Attempt) -> Bool {
  (attempt.may_tip or poses.all(pose => pose.stance == :flat))
    and tidy.tightest(work, poses) >= room
}

// If even 1 mm was too much to ask without rolling, there's no point in asking for 16.
fn is_worth_trying(work: Job, known: Outcome, attempt: Attempt) -> Bool {
  if attempt.may_tip and not work.may_go_on_end { return false }
  if attempt.may_roll { search.can_roll(work) } else { known is not :missed(:no_way_seen) }
}

fn tidied(work: Job, outcome: Outcome, keep: F64) -> Outcome {
  claim is_sound(work, result) and (result is :found(_)) == (outcome is :found(_))

  :found(poses) = outcome else return outcome
  rough = Route.checked(work, poses) catch _ { panic("the search's route is unsafe") }
  :found(tidy.tidied(work, rough.poses, keep))
}
