// What each version says about an item.
import ./job { Job }
import ./motion { Pose }
import ./route { Flaw, Route, is_safe }

pub type OldVerdict = safe(Route) | unsafe(Flaw) | no_route

pub fn judge_old(work: Job, proposal: List<Pose>?) -> OldVerdict {
  claim (result is :safe(_)) == (proposal is some(poses) and is_safe(work, poses))
  claim if result is :safe(checked) { proposal == checked.poses }

  poses = proposal else return :no_route
  :safe(Route.checked(work, poses) catch flaw { return :unsafe(flaw) })
}
