// What each version says about an item, and which route the surveyor gets.
import tasks
import ./handling
import ./job { Job }
import ./motion { Pose }
import ./old_module
import ./route { Flaw, Route, is_safe }
import ./search { Effort, Miss }
import ./tidy
import ./tight_start
import ./ways { Way }

pub type OldVerdict = safe(Route) | unsafe(Flaw) | no_route | only_carries_flat | broke_down

// There's no case for "impossible", since a search that fails hasn't shown that.
pub type NewVerdict = found(Route) | no_route(Miss)

// `may_have_missed_easier` says that the search stopped early on an easier way than the route's.
pub data Verdicts { old_module: OldVerdict, new_search: NewVerdict, may_have_missed_easier: Bool }

// What the search found, and the way that each version's safe route carries the item. The ways are
// worked out in the search's task, so that a panic there can't lose the old module's route.
data Findings {
  verdict: NewVerdict,
  new_way: Way? = none,
  old_way: Way? = none,
  stopped_early: List<Way> = [],
}

fn Findings.may_have_missed_easier(self, chosen: Way?) -> Bool {
  chosen is some(way) and @stopped_early.any(tried => tried.is_easier_than(way))
}

// A route's clearance is 16 mm or more just when its start and each of its steps have them.
spec fn is_measured(work: Job, checked_route: Route) -> Bool {
  (checked_route.clearance.millimeters >= search.room)
    == (work.clearance(work.start, work.start) >= search.room
      and tidy.keeps(work, checked_route.poses, search.room))
}

pub fn assess(work: Job, effort: Effort) -> Verdicts {
  claim if result.new_search is :found(chosen) { is_safe(work, chosen.poses) }

  // The old module is asked about every job that starts flat, and a safe answer gives a route.
  claim (result.old_module is :only_carries_flat) == (work.start.stance != :flat)
  claim (result.old_module is :broke_down) == (ask_old_module(work) failed)
  claim result.old_module is :broke_down | :only_carries_flat
    or any old_module.propose_route(asked) returned proposal {
      identical(asked, work)
        and (result.old_module is :safe(_)) == (proposal is some(poses) and is_safe(work, poses))
        and if result.old_module is :safe(known) {
          proposal is some(poses) and known.poses == poses
        }
    }

  // It has no less clearance, unless that's on the way out of a tight start, and gains the 16 mm.
  claim if result.old_module is :safe(known) {
    result.new_search is :found(chosen)
      and if chosen.clearance.millimeters < known.clearance.millimeters {
        not (work.clearance(work.start, work.start) >= search.room)
          and Way.of(work, chosen.poses).has_room
          and not Way.of(work, known.poses).has_room
      }
  }

  claim if result.new_search is :found(chosen) {
    every pose in chosen.poses { work.allows(pose.stance) }
  }

  // Nobody rolls or tips an item that the old module carries flat with 16 mm.
  claim if result.old_module is :safe(known)
      and known.clearance.millimeters >= search.room
      and known.poses.all(pose => pose.stance == :flat) {
    result.new_search is :found(chosen) and every pose in chosen.poses { pose.stance == :flat }
  }

  // That holds from a tight start too.
  claim if result.old_module is :safe(known) and Way.of(work, known.poses) == :flat {
    result.new_search is :found(chosen) and Way.of(work, chosen.poses) == :flat
  }

  // It's the chosen route that the ways that stopped early are compared with, whoever found it.
  claim if result.new_search is :found(chosen) {
    any ask_search(_, _, _) returned searched {
      result.may_have_missed_easier
        == any tried in searched.stopped_early { tried.is_easier_than(Way.of(work, chosen.poses)) }
    }
  }

  if work.start.stance != :flat { return search_alone(work, effort, :only_carries_flat) }

  proposal = ask_old_module(work) catch tasks.StopReport(_) {
    return search_alone(work, effort, :broke_down)
  }

  old_route = if judge_old(work, proposal) is :safe(_) { proposal } else { none }
  searched = ask_search(work, effort, old_route)
  verdicts = decide(work, proposal, searched)

  // The search was given the route that `decide` judged.
  prove if verdicts.old_module is :safe(known)
      and (searched.verdict is :found(_) or searched.stopped_early.size > 0) {
    searched.old_way == Way.of(work, known.poses)
  }

  verdicts
}

fn search_alone(work: Job, effort: Effort, old_verdict: OldVerdict) -> Verdicts {
  searched = ask_search(work, effort)
  Verdicts {
    old_module: old_verdict,
    new_search: searched.verdict,
    may_have_missed_easier: searched.may_have_missed_easier(searched.new_way),
  }
}

// A panic in the search is logged, and costs neither the old module's route nor the later items.
fn ask_search(work: Job, effort: Effort, old_route: List<Pose>? = none) -> Findings {
  claim if result.verdict is :found(fresh) {
    is_safe(work, fresh.poses)
      and is_measured(work, fresh)
      and result.new_way is some(new_way)
      and new_way == Way.of(work, fresh.poses)
      and new_way.describes(work, fresh.poses)
  }

  claim if old_route is some(poses)
      and (result.verdict is :found(_) or result.stopped_early.size > 0) {
    result.old_way is some(old_way)
      and old_way == Way.of(work, poses)
      and old_way.describes(work, poses)
  }

  tasks.isolated(() => findings(work, effort, old_route)) catch tasks.StopReport(_) {
    Findings { verdict: :no_route(:broke_down) }
  }
}

fn findings(work: Job, effort: Effort, old_route: List<Pose>?) -> Findings {
  claim if result.verdict is :found(fresh) {
    is_safe(work, fresh.poses)
      and is_measured(work, fresh)
      and result.new_way is some(new_way)
      and new_way == Way.of(work, fresh.poses)
      and new_way.describes(work, fresh.poses)
  }

  claim if old_route is some(poses)
      and (result.verdict is :found(_) or result.stopped_early.size > 0) {
    result.old_way is some(old_way)
      and old_way == Way.of(work, poses)
      and old_way.describes(work, poses)
  }

  old_way = old_route.map(poses => Way.of(work, poses))
  var stopped_early = List<Way>()
  verdict = search_verdict(work, effort, old_way == :flat, edit stopped_early)
  new_way = if verdict is :found(fresh) { Way.of(work, fresh.poses) } else { none }
  Findings { verdict, new_way, old_way, stopped_early }
}

// A crash in the C code is a panic in its caller, so this runs it in a task of its own.
fn ask_old_module(work: Job) -> List<Pose>? { tasks.isolated(() => old_module.propose_route(work)) }

fn search_verdict(
  work: Job,
  effort: Effort,
  goes_flat: Bool,
  edit stopped_early: List<Way>,
) -> NewVerdict {
  claim if result is :found(fresh) { is_safe(work, fresh.poses) and is_measured(work, fresh) }

  // An item that only has to be rolled flat isn't moved first, however tight that is.
  claim if work.start.stance == :on_side and is_safe(work, roll_in_place(work)) {
    result is :found(fresh) and fresh.poses == roll_in_place(work)
  }

  if work.start.stance == :on_side and checked(work, roll_in_place(work)) is some(roll) {
    return :found(roll)
  }

  // The rest of the route is tidied by itself, so that it keeps more clearance than the start has.
  onward = Job { ..work, start: tight_start.eased_start(work) }
  choice = handling.easiest_route(onward, effort, goes_flat)
  stopped_early = choice.stopped_early
  var poses = match take choice.outcome {
    :found(found) => found
    :missed(miss) => return :no_route(miss)
  }

  if onward.start != work.start { poses.insert(0, work.start) }
  :found(Route.checked(work, poses) catch _ { panic("the slide from the start is unsafe") })
}

fn roll_in_place(work: Job) -> [Pose; 2] { [work.start, Pose { ..work.start, stance: :flat }] }

fn checked(work: Job, poses: [Pose]) -> Route? {
  Route.checked(work, poses) catch _ { return none }
}

fn decide(work: Job, old_proposal: List<Pose>?, searched: Findings) -> Verdicts {
  proved require if searched.verdict is :found(fresh) { is_safe(work, fresh.poses) }

  claim never panics
  claim (result.old_module is :safe(_)) == (old_proposal is some(poses) and is_safe(work, poses))
  claim (result.new_search is :found(_))
    == (result.old_module is :safe(_) or searched.verdict is :found(_))
  claim if result.new_search is :found(chosen) { is_safe(work, chosen.poses) }

  // A piano is never tipped.
  claim if result.new_search is :found(chosen) {
    every pose in chosen.poses { work.allows(pose.stance) }
  }

  claim if result.old_module is :safe(known) {
    is_measured(work, known) and old_proposal == known.poses
  }

  claim if result.old_module is :safe(known)
      and not (searched.verdict is :found(fresh) and replaces_old(searched, fresh, known)) {
    identical(result.new_search, NewVerdict.found(known))
      and result.may_have_missed_easier == searched.may_have_missed_easier(searched.old_way)
  } else {
    identical(result.new_search, searched.verdict)
      and result.may_have_missed_easier == searched.may_have_missed_easier(searched.new_way)
  }

  old_verdict = judge_old(work, old_proposal)
  var new_verdict = searched.verdict, way = searched.new_way

  // The old module's pushes and turns are the easier to follow, so they win unless they're tighter.
  if old_verdict is :safe(known)
      and not (new_verdict is :found(fresh) and replaces_old(searched, fresh, known)) {
    (new_verdict, way) = (:found(known), searched.old_way)
  }

  Verdicts {
    old_module: old_verdict,
    new_search: new_verdict,
    may_have_missed_easier: searched.may_have_missed_easier(way),
  }
}

fn judge_old(work: Job, proposal: List<Pose>?) -> OldVerdict {
  poses = proposal else return :no_route
  :safe(Route.checked(work, poses) catch flaw { return :unsafe(flaw) })
}

// A tight start is the tightest place on both routes, so their clearances can't tell them apart.
fn replaces_old(searched: Findings, fresh: Route, known: Route) -> Bool {
  if searched.old_way?.has_room == true {
    return searched.new_way == :flat and has_more_clearance(fresh, known)
  }

  searched.new_way?.has_room == true or has_more_clearance(fresh, known)
}

fn has_more_clearance(fresh: Route, known: Route) -> Bool {
  claim if result {
    not (fresh.clearance.millimeters < known.clearance.millimeters)
  }

  known.clearance.millimeters < tidy.ample
    and fresh.clearance.millimeters > known.clearance.millimeters + 1.0
}
