// The old C module in legacy/. old_module.c answers the port.
import ./geometry { Point, Polygon, Segment }
import ./job { Job }
import ./motion { Angle, Pose }
import ./survey { Coordinate }

pub data Stop { x: Coordinate, y: Coordinate, angle: Angle }

// Points cross as flat lists of x and y, walls as two points each, and poses as x, y and angle.
pub port OldModule {
  outline_gaps(outline: [F64], walls: [F64], poses: [F64]) readonly -> List<F64>
    guarded claim result.size * 3 == poses.size

  // The list is empty if there's no route.
  pivot_route(
    outline: [F64],
    walls: [F64],
    centers: [F64],
    start: Stop,
    destination: [F64],
  ) readonly -> List<Stop>
}

fn flat_points(points: [Point]) -> List<F64> { points.flat_map(point => [point.x, point.y]) }

fn flat_walls(walls: [Segment]) -> List<F64> {
  walls.flat_map(wall => [wall.from.x, wall.from.y, wall.to.x, wall.to.y])
}

fn flat_poses(poses: [Pose]) -> List<F64> {
  poses.flat_map(pose => [F64(pose.x), F64(pose.y), F64(pose.angle)])
}

// The collision test, at each pose: the distance to the nearest wall, or how deep one cuts in as a
// negative number. Moving the outline by d can't make the real gap more than this one plus d.
pub fn gaps(outline: Polygon, walls: [Segment], poses: [Pose]) -> List<F64> {
  OldModule.outline_gaps(flat_points(outline.corners), flat_walls(walls), flat_poses(poses))
}

// The old module's route, which nothing has checked yet. It may turn at the survey's corridor
// centers, and push to the middle of the destination.
pub fn propose_route(work: Job) -> List<Pose>? {
  // Whatever the C code returns is passed on whole.
  claim any OldModule.pivot_route(_, _, _, _, _) returned stops {
    (result is none) == stops.is_empty()
      and if result is some(poses) {
        poses.size == stops.size and every at, stop in stops {
          poses[at] == Pose { x: stop.x, y: stop.y, angle: stop.angle }
        }
      }
  }

  middle = work.destination.bounds().middle().map(coordinate => coordinate.round())
  stops = OldModule.pivot_route(
    flat_points(work.flat.outline.corners),
    flat_walls(work.walls),
    flat_points(work.corridor_centers + [middle]),
    Stop { x: work.start.x, y: work.start.y, angle: work.start.angle },
    flat_points(work.destination.corners),
  )
  if stops.is_empty() { return none }
  stops.map(stop => Pose { x: stop.x, y: stop.y, angle: stop.angle })
}
