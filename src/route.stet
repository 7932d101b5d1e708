// The check that every route has to pass, whichever version proposed it.
import ./geometry { Segment, touching }
import ./job { Job }
import ./motion { Pose, Stance, Sweep }
import ./survey { Item, Survey }

// Step n leads from pose n - 1 to pose n. Step 0 is the item standing at the start.
pub type Flaw =
  | wrong_start
  | ruled_out_stance(step: Size)
  | skips_a_stance(step: Size)
  | tips_while_moving(step: Size)
  | hits_ceiling(step: Size)
  | hits_wall(step: Size)
  | not_delivered

pub spec fn is_safe_step(work: Job, from: Pose, to: Pose) -> Bool {
  work.clearance(from, to) >= touching
    and work.headroom(from, to) >= touching
    and work.allows(to.stance)
    and (to.stance == from.stance or from.stance.adjoins(to.stance))
    and (to.stance == from.stance or (to.x == from.x and to.y == from.y and to.angle == from.angle))
}

pub spec fn is_safe(work: Job, poses: [Pose]) -> Bool {
  poses.size > 0
    and poses[0] == work.start
    and every step in 0..poses.size { is_safe_step(work, poses[max(step - 1, 0)], poses[step]) }
    and work.is_delivered(poses[poses.size - 1])
}

// What a safe step means in the survey's own terms: nothing that was drawn can be overlooked.
pub proof fn safe_step_clears_the_survey(surveyed: Survey, item: Item, from: Pose, to: Pose) {
  spec work = Job(surveyed, item)
  spec carried = work.body(from.stance, to.stance)
  spec path = Sweep(carried.outline, from, to)

  require is_safe_step(work, from, to)

  claim every wall in surveyed.walls {
    every at in 1..wall.size {
      path.stays_off(
        Segment { from: survey.point(wall[at - 1]), to: survey.point(wall[at]) },
        touching,
      )
    }
  }

  claim F64(surveyed.ceiling) - carried.height >= touching
  claim every low in surveyed.low_ceilings {
    F64(low.height) - carried.height >= touching
      or path.distance_to_area(survey.polygon(low.area)) >= touching
  }
}

// What an allowed stance means in the survey's own terms.
pub proof fn allowed_stance_obeys_the_survey(surveyed: Survey, item: Item, stance: Stance) {
  spec is_allowed = Job(surveyed, item).allows(stance)
  claim if is_allowed and item.upright { stance == :flat }
  claim if is_allowed and item.never_on.has(:end) { stance is :flat | :on_side }
  claim if is_allowed and item.never_on.has(:side) { stance is :flat | :on_end }

  // Nothing else is ruled out.
  spec has_side = not item.upright and not item.never_on.has(:side)
  spec has_end = not item.upright and not item.never_on.has(:end)
  claim if stance == :flat or (has_side and has_end) { is_allowed }
  claim if (stance == :on_side and has_side) or (stance == :on_end and has_end) { is_allowed }
}

pub fn step_flaw(work: Job, step: Size, from: Pose, to: Pose) -> Flaw? {
  claim (result is none) == is_safe_step(work, from, to)

  if not work.allows(to.stance) { return :ruled_out_stance(step) }
  if to.stance != from.stance and not from.stance.adjoins(to.stance) {
    return :skips_a_stance(step)
  }

  if to.stance != from.stance and to != (Pose { ..from, stance: to.stance }) {
    return :tips_while_moving(step)
  }

  // These are written so that a NaN fails them.
  if not (work.headroom(from, to) >= touching) { return :hits_ceiling(step) }
  if not (work.clearance(from, to) >= touching) { return :hits_wall(step) }
  none
}

pub data Tightest { millimeters: F64, step: Size }

// Only `Route.checked` makes one of these, so nothing else can be printed as a route.
pub type Route {
  pub readonly poses: List<Pose>,
  pub readonly clearance: Tightest,
  pub readonly headroom: Tightest,
}

// Fails with the first flaw.
pub fn Route.checked(work: Job, poses: [Pose]) -> Route {
  claim succeeds == is_safe(work, poses)
  claim if succeeds { result.poses == poses }
  claim if succeeds {
    every pose in result.poses { work.allows(pose.stance) }
  }

  claim if succeeds {
    every step in 0..poses.size {
      result.clearance.millimeters <= work.clearance(poses[max(step - 1, 0)], poses[step])
        and result.headroom.millimeters <= work.headroom(poses[max(step - 1, 0)], poses[step])
    }
  }

  // They aren't understated either: each is what some step measured.
  claim if succeeds {
    any step in 0..poses.size {
      result.clearance.millimeters == work.clearance(poses[max(step - 1, 0)], poses[step])
    }
  }

  claim if succeeds {
    any step in 0..poses.size {
      result.headroom.millimeters == work.headroom(poses[max(step - 1, 0)], poses[step])
    }
  }

  if poses.first() != work.start { fail Flaw.wrong_start }
  var clearance = Tightest { millimeters: F64.infinity(), step: 0 }, headroom = clearance
  for step, to in poses {
    invariant every done in 0..step {
      clearance.millimeters <= work.clearance(poses[max(done - 1, 0)], poses[done])
        and headroom.millimeters <= work.headroom(poses[max(done - 1, 0)], poses[done])
    }

    invariant (step == 0 and clearance.millimeters == F64.infinity()) or any done in 0..step {
      clearance.millimeters == work.clearance(poses[max(done - 1, 0)], poses[done])
    }

    invariant (step == 0 and headroom.millimeters == F64.infinity()) or any done in 0..step {
      headroom.millimeters == work.headroom(poses[max(done - 1, 0)], poses[done])
    }

    from = poses[max(step - 1, 0)]
    if step_flaw(work, step, from, to) is some(flaw) { fail flaw }
    clearance = clearance.including(work.clearance(from, to), step)
    headroom = headroom.including(work.headroom(from, to), step)
  }

  if not work.is_delivered(poses[poses.size - 1]) { fail Flaw.not_delivered }
  Route { poses: copy poses, clearance, headroom }
}

// Of steps that are equally tight but for rounding, this names the first.
fn Tightest.including(self, millimeters: F64, step: Size) -> Tightest {
  if millimeters >= @millimeters { return self }
  Tightest { millimeters, step: if @millimeters - millimeters < touching { @step } else { step } }
}
