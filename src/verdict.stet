// What each version says about an item, and which route the surveyor gets.
import tasks
import ./handling { Findings }
import ./job { Job }
import ./motion { Pose }
import ./old_module
import ./route { Flaw, Route, is_safe }
import ./search { Effort, Miss }
import ./tidy
import ./ways { RankedRoute, Way }

pub type OldVerdict = safe(Route) | unsafe(Flaw) | no_route | only_carries_flat | broke_down

// There's no case for "impossible", since a search that fails hasn't shown that.
pub type NewVerdict = found(Route) | no_route(Miss)

// `may_have_missed_easier` says that the search stopped early on an easier way than the route's.
pub data Verdicts { old_module: OldVerdict, new_search: NewVerdict, may_have_missed_easier: Bool }

// The part of the verdicts that depends on the search.
data Decision { verdict: NewVerdict, may_have_missed_easier: Bool = false }

pub fn assess(work: Job, effort: Effort) -> Verdicts {
  claim if result.new_search is :found(chosen) { is_safe(work, chosen.poses) }

  // The old module is asked about every job that starts flat, and a safe answer gives a route.
  claim (result.old_module is :only_carries_flat) == (work.start.stance != :flat)
  claim (result.old_module is :broke_down) == (ask_old_module(work) failed)
  claim result.old_module is :broke_down | :only_carries_flat
    or any old_module.propose_route(asked) returned proposal {
      identical(asked, work)
        and (result.old_module is :safe(_)) == (proposal is some(poses) and is_safe(work, poses))
        and if result.old_module is :safe(known) {
          proposal is some(poses) and known.poses == poses
        }
    }

  // It has no less clearance, unless that's in leaving a tight start, and gains the 16 mm.
  claim if result.old_module is :safe(known) {
    result.new_search is :found(chosen)
      and if chosen.clearance.millimeters < known.clearance.millimeters {
        not (work.clearance(work.start, work.start) >= search.room)
          and Way.of(work, chosen.poses).has_room
          and not Way.of(work, known.poses).has_room
      }
  }

  claim if result.new_search is :found(chosen) {
    every pose in chosen.poses { work.allows(pose.stance) }
  }

  // Nobody rolls or tips an item that the old module carries flat with 16 mm.
  claim if result.old_module is :safe(known)
      and known.clearance.millimeters >= search.room
      and known.poses.all(pose => pose.stance == :flat) {
    result.new_search is :found(chosen) and every pose in chosen.poses { pose.stance == :flat }
  }

  // That holds from a tight start too.
  claim if result.old_module is :safe(known) and Way.of(work, known.poses) == :flat {
    result.new_search is :found(chosen) and Way.of(work, chosen.poses) == :flat
  }

  // It's the chosen route that's compared with the ways that stopped early, whoever found it.
  claim if ask_search(_, _, _) failed {
    not result.may_have_missed_easier
  } else if result.new_search is :found(chosen) {
    any handling.easiest_route(_, _, _) returned findings {
      result.may_have_missed_easier
        == any tried in findings.stopped_early { tried.is_easier_than(Way.of(work, chosen.poses)) }
    }
  }

  old_verdict: OldVerdict = if work.start.stance == :flat {
    judge_old(work, ask_old_module(work)) catch tasks.StopReport(_) { :broke_down }
  } else {
    :only_carries_flat
  }

  decision = ask_search(work, effort, old_verdict) catch tasks.StopReport(_) {
    without_search(old_verdict)
  }

  Verdicts {
    old_module: old_verdict,
    new_search: decision.verdict,
    may_have_missed_easier: decision.may_have_missed_easier,
  }
}

// A crash in the C code is a panic in its caller, so this runs it in a task of its own.
fn ask_old_module(work: Job) -> List<Pose>? { tasks.isolated(() => old_module.propose_route(work)) }

fn judge_old(work: Job, proposal: List<Pose>?) -> OldVerdict {
  claim never panics
  claim (result is :safe(_)) == (proposal is some(poses) and is_safe(work, poses))
  claim if result is :safe(known) { ways.is_measured(work, known) and proposal == known.poses }

  poses = proposal else return :no_route
  :safe(Route.checked(work, poses) catch flaw { return :unsafe(flaw) })
}

// A panic in this task is logged, and costs neither the old module's route nor the later items.
// Ranking a route could panic too, which is why the old one is only ranked in here.
fn ask_search(work: Job, effort: Effort, old_verdict: OldVerdict) -> Decision {
  tasks.isolated(() => {
    known = if old_verdict is :safe(found) { RankedRoute.of(work, found) } else { none }
    decide(known, handling.easiest_route(work, effort, goes_flat: known?.way == :flat))
  })
}

fn without_search(old_verdict: OldVerdict) -> Decision {
  claim never panics

  Decision {
    verdict: if old_verdict is :safe(known) { :found(known) } else { :no_route(:broke_down) },
  }
}

// Chooses between the old module's safe route, if it has one, and what the search found.
fn decide(known: RankedRoute?, findings: Findings) -> Decision {
  claim never panics
  claim (result.verdict is :found(_)) == (known is not none or findings.answer is :found(_))
  claim if known is some(kept)
      and not (findings.answer is :found(fresh) and replaces_old(fresh, kept)) {
    identical(result, giving(kept, findings.stopped_early))
  } else {
    match findings.answer {
      :found(fresh) => identical(result, giving(fresh, findings.stopped_early))
      :missed(miss) => identical(result, Decision { verdict: :no_route(miss) })
    }
  }

  if known is some(kept) and not (findings.answer is :found(fresh) and replaces_old(fresh, kept)) {
    return giving(kept, findings.stopped_early)
  }

  match findings.answer {
    :found(fresh) => giving(fresh, findings.stopped_early)
    :missed(miss) => Decision { verdict: :no_route(miss) }
  }
}

fn giving(chosen: RankedRoute, stopped_early: [Way]) -> Decision {
  Decision {
    verdict: :found(chosen.route),
    may_have_missed_easier: stopped_early.any(tried => tried.is_easier_than(chosen.way)),
  }
}

// The old module's pushes and turns are the easier to follow, so the search's route has to earn its
// place. If the old one has room, the search's has to be flat with room, and have more clearance.
// If it hasn't, either room or more clearance is enough. Clearance alone can't settle that, since a
// tight start is the tightest place on both routes.
fn replaces_old(fresh: RankedRoute, known: RankedRoute) -> Bool {
  if known.way.has_room {
    fresh.way == :flat and has_more_clearance(fresh.route, known.route)
  } else {
    fresh.way.has_room or has_more_clearance(fresh.route, known.route)
  }
}

// A gain only counts if it's over 1 mm, and the old route's clearance isn't ample already.
fn has_more_clearance(fresh: Route, known: Route) -> Bool {
  claim if result {
    not (fresh.clearance.millimeters < known.clearance.millimeters)
  }

  known.clearance.millimeters < tidy.ample
    and fresh.clearance.millimeters > known.clearance.millimeters + 1.0
}
