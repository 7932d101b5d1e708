// The ways to carry an item, from the easiest to the hardest.
import ./job { Job }
import ./motion { Pose }
import ./route { Route, is_safe }
import ./search { Pass, room }
import ./tidy
import ./tight_start

pub table Way  | has_room: Bool {
  flat         | true
  side         | true
  end          | true
  side_and_end | true
  tight        | false
  tight_rolled | false
}

// The way that a pass looks for, and that it may have missed if it stops early.
pub table sought_by(pass: Pass) -> Way {
  :wide or :snug or :flat_with_room => :flat
  :side_with_room                   => :side
  :tipped or :end_with_room         => :end
  :both_with_room                   => :side_and_end
  :tight or :last                   => :tight
  :tight_rolled or :last_rolled     => :tight_rolled
}

pub fn Way.is_easier_than(self, other: Way) -> Bool { Int(self) < Int(other) }

// Which faces a route puts the item on, even if that's only at the start.
pub data Faces { side: Bool, end: Bool }

pub fn Faces.used_by(poses: [Pose]) -> Faces {
  Faces {
    side: poses.any(pose => pose.stance is :on_side | :on_end_from_side),
    end: poses.any(pose => pose.stance is :on_end | :on_end_from_side),
  }
}

// What a way says in plain terms. From a tight start, that leaves open whether it has room.
pub spec fn Way.describes(self, work: Job, poses: [Pose]) -> Bool {
  (self == :flat) == (@has_room and every pose in poses { pose.stance == :flat })
    and if work.clearance(work.start, work.start) >= room {
      @has_room == tidy.keeps(work, poses, room)
    }
}

// How a safe route carries the item.
pub fn Way.of(work: Job, poses: [Pose]) -> Way {
  claim result.describes(work, poses)

  faces = Faces.used_by(poses)
  match (tight_start.keeps_room(work, poses), faces.side, faces.end) {
    (true, false, false) => :flat
    (true, true, false) => :side
    (true, false, true) => :end
    (true, true, true) => :side_and_end
    (false, false, _) => :tight
    (false, true, _) => :tight_rolled
  }
}

pub data RankedRoute { route: Route, way: Way }

pub fn RankedRoute.of(work: Job, take checked: Route) -> RankedRoute {
  claim identical(result.route, old checked)
  claim result.way == Way.of(work, result.route.poses)
    and result.way.describes(work, result.route.poses)

  way = Way.of(work, checked.poses)
  RankedRoute { route: checked, way }
}

// A route's clearance is 16 mm or more just when its start and each of its steps have them.
pub spec fn is_measured(work: Job, checked: Route) -> Bool {
  (checked.clearance.millimeters >= room)
    == (work.clearance(work.start, work.start) >= room and tidy.keeps(work, checked.poses, room))
}

// The route is safe for this job, and its clearance and its way are its own.
pub spec fn RankedRoute.is_true_to(self, work: Job) -> Bool {
  is_safe(work, @route.poses)
    and is_measured(work, @route)
    and @way == Way.of(work, @route.poses)
    and @way.describes(work, @route.poses)
}
