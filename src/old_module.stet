// The old C module in legacy/. old_module.c answers the port.
import ./geometry { Point, Polygon, Segment }
import ./motion { Pose }

// Points cross as flat lists of x and y, walls as two points each, and poses as x, y and angle.
pub port OldModule {
  outline_gaps(outline: [F64], walls: [F64], poses: [F64]) readonly -> List<F64>
    guarded claim result.size * 3 == poses.size
}

fn flat_points(points: [Point]) -> List<F64> { points.flat_map(point => [point.x, point.y]) }

fn flat_walls(walls: [Segment]) -> List<F64> {
  walls.flat_map(wall => [wall.from.x, wall.from.y, wall.to.x, wall.to.y])
}

fn flat_poses(poses: [Pose]) -> List<F64> {
  poses.flat_map(pose => [F64(pose.x), F64(pose.y), F64(pose.angle)])
}

// The collision test, at each pose: the distance to the nearest wall, or how deep one cuts in as a
// negative number. Moving the outline by d can't make the real gap more than this one plus d.
pub fn gaps(outline: Polygon, walls: [Segment], poses: [Pose]) -> List<F64> {
  OldModule.outline_gaps(flat_points(outline.corners), flat_walls(walls), flat_poses(poses))
}
