// What each version says about an item, and which route the surveyor gets.
import tasks
import ./handling
import ./job { Job }
import ./motion { Pose }
import ./old_module
import ./route { Flaw, Route, is_safe }
import ./search { Effort, Miss }
import ./tidy

pub type OldVerdict = safe(Route) | unsafe(Flaw) | no_route | only_carries_flat | broke_down

// There's no case for "impossible", since a search that fails hasn't shown that.
pub type NewVerdict = found(Route) | no_route(Miss)

pub data Verdicts { old_module: OldVerdict, new_search: NewVerdict }

pub fn assess(work: Job, effort: Effort) -> Verdicts {
  claim if result.new_search is :found(chosen) { is_safe(work, chosen.poses) }

  // The old module is asked about every job that starts flat, and a safe answer gives a route.
  claim (result.old_module is :only_carries_flat) == (work.start.stance != :flat)
  claim (result.old_module is :broke_down) == (ask_old_module(work) failed)
  claim result.old_module is :broke_down | :only_carries_flat
    or any old_module.propose_route(asked) returned proposal {
      identical(asked, work)
        and (result.old_module is :safe(_)) == (proposal is some(poses) and is_safe(work, poses))
        and if result.old_module is :safe(known) {
          proposal is some(poses) and known.poses == poses
        }
    }

  claim if result.old_module is :safe(known) {
    result.new_search is :found(chosen)
      and not (chosen.clearance.millimeters < known.clearance.millimeters)
  }

  claim if result.new_search is :found(chosen) {
    every pose in chosen.poses { work.allows(pose.stance) }
  }

  // Nobody rolls or tips an item that the old module carries flat with 16 mm.
  claim if result.old_module is :safe(known)
      and known.clearance.millimeters >= search.room
      and known.poses.all(pose => pose.stance == :flat) {
    result.new_search is :found(chosen) and every pose in chosen.poses { pose.stance == :flat }
  }

  if work.start.stance != :flat {
    return Verdicts { old_module: :only_carries_flat, new_search: ask_search(work, effort) }
  }

  proposal = ask_old_module(work) catch tasks.StopReport(_) {
    return Verdicts { old_module: :broke_down, new_search: ask_search(work, effort) }
  }

  goes_flat =
    judge_old(work, proposal) is :safe(known) and known.clearance.millimeters >= search.room
  decide(work, proposal, ask_search(work, effort, goes_flat))
}

// A panic in the search is logged, and costs neither the old module's route nor the later items.
fn ask_search(work: Job, effort: Effort, goes_flat: Bool = false) -> NewVerdict {
  claim if result is :found(fresh) { is_safe(work, fresh.poses) }

  tasks.isolated(() => search_verdict(work, effort, goes_flat)) catch tasks.StopReport(_) {
    NewVerdict.no_route(:broke_down)
  }
}

// A crash in the C code is a panic in its caller, so this runs it in a task of its own.
fn ask_old_module(work: Job) -> List<Pose>? { tasks.isolated(() => old_module.propose_route(work)) }

fn search_verdict(work: Job, effort: Effort, goes_flat: Bool) -> NewVerdict {
  claim if result is :found(fresh) { is_safe(work, fresh.poses) }

  // An item that only has to be rolled flat isn't moved first, however tight that is.
  claim if work.start.stance == :on_side and is_safe(work, roll_in_place(work)) {
    result is :found(fresh) and fresh.poses == roll_in_place(work)
  }

  if work.start.stance == :on_side and checked(work, roll_in_place(work)) is some(roll) {
    return :found(roll)
  }

  // The rest of the route is tidied by itself, so that it keeps more room than the start has.
  onward = Job { ..work, start: search.eased_start(work) }
  var poses = match handling.easiest_route(onward, effort, goes_flat) {
    :found(found) => found
    :missed(miss) => return :no_route(miss)
  }

  if onward.start != work.start { poses.insert(0, work.start) }
  :found(Route.checked(work, poses) catch _ { panic("the slide from the start is unsafe") })
}

fn roll_in_place(work: Job) -> [Pose; 2] { [work.start, Pose { ..work.start, stance: :flat }] }

fn checked(work: Job, poses: [Pose]) -> Route? {
  Route.checked(work, poses) catch _ { return none }
}

fn decide(work: Job, old_proposal: List<Pose>?, take searched: NewVerdict) -> Verdicts {
  proved require if searched is :found(fresh) { is_safe(work, fresh.poses) }

  claim never panics
  claim (result.old_module is :safe(_)) == (old_proposal is some(poses) and is_safe(work, poses))
  claim (result.new_search is :found(_)) == (result.old_module is :safe(_) or searched is :found(_))
  claim if result.new_search is :found(chosen) { is_safe(work, chosen.poses) }

  // A piano is never tipped, and nobody is left with less room than the old module gave them.
  claim if result.new_search is :found(chosen) {
    every pose in chosen.poses { work.allows(pose.stance) }
  }

  claim if result.old_module is :safe(known) and result.new_search is :found(chosen) {
    not (chosen.clearance.millimeters < known.clearance.millimeters)
  }

  old_verdict = judge_old(work, old_proposal)
  var new_verdict = searched

  // The old module's pushes and turns are the easier to follow, so they win unless they're tighter.
  if old_verdict is :safe(known)
      and not (new_verdict is :found(fresh) and is_better(fresh, known)) {
    new_verdict = :found(known)
  }

  Verdicts { old_module: old_verdict, new_search: new_verdict }
}

fn judge_old(work: Job, proposal: List<Pose>?) -> OldVerdict {
  poses = proposal else return :no_route
  :safe(Route.checked(work, poses) catch flaw { return :unsafe(flaw) })
}

// More room isn't worth a roll or a tip once there's 16 mm.
fn is_better(fresh: Route, known: Route) -> Bool {
  is_roomier(fresh, known)
    and (known.clearance.millimeters < search.room or fresh.poses.all(pose => pose.stance == :flat))
}

fn is_roomier(fresh: Route, known: Route) -> Bool {
  claim if result {
    not (fresh.clearance.millimeters < known.clearance.millimeters)
  }

  known.clearance.millimeters < tidy.ample
    and fresh.clearance.millimeters > known.clearance.millimeters + 1.0
}
