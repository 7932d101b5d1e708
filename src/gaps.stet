// Quick estimates of the clearance at single poses, by the old module's collision test.
//
// Each is optimistic in the same way: at a pose that moves no point of the item by more than d, the
// real clearance is at most the estimate plus d. So one pose can rule out a whole cell.
import ./geometry { Polygon, touching }
import ./job { Body, Job }
import ./motion { Pose }
import ./old_module

// The distance to walls and to ceilings that are too low, which is negative if they overlap.
pub fn to_obstacles(work: Job, body: Body, poses: [Pose]) -> List<F64> {
  if not body.fits_under(work.ceiling) { return List.filled(poses.size, -F64.infinity()) }
  too_low = work.low_ceilings.filter(low => not body.fits_under(low.height))
  barriers = work.walls + too_low.flat_map(low => low.area.edges())
  var gaps = old_module.gaps(body.outline, barriers, poses)

  // The collision test only sees an area's edges, so it misses an item that's wholly under it.
  for index, pose in poses {
    corner = pose.locate(body.outline.corners[0])
    for low in too_low {
      if low.area.contains(corner) { gaps[index] = min(gaps[index], -low.area.depth_of(corner)) }
    }
  }

  gaps
}

// The same for the item's middle alone, so it doesn't depend on the angle.
pub fn from_middle(work: Job, body: Body, poses: [Pose]) -> List<F64> {
  speck = Body { outline: Polygon.rectangle(touching, touching), height: body.height }
  to_obstacles(work, speck, poses).map(gap => gap + touching)
}

// How far inside the destination the item is when it's flat, which is negative if it sticks out.
pub fn inside_destination(work: Job, poses: [Pose]) -> List<F64> {
  var gaps = old_module.gaps(work.flat.outline, work.destination.edges(), poses)
  for index, pose in poses {
    for corner in pose.place(work.flat.outline).corners {
      gaps[index] = min(gaps[index], work.destination.depth_of(corner))
    }
  }

  gaps
}
