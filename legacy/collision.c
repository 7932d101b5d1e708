#include "collision.h"

#include <math.h>

static vec minus(vec a, vec b) { return (vec){a.x - b.x, a.y - b.y}; }
static double dot(vec a, vec b) { return a.x * b.x + a.y * b.y; }
static double cross(vec a, vec b) { return a.x * b.y - a.y * b.x; }
static double least(double a, double b) { return a < b ? a : b; }

static double squared_distance(vec point, wall line) {
  vec along = minus(line.to, line.from), offset = minus(point, line.from);
  double progress = dot(offset, along), length = dot(along, along);
  if (progress <= 0) return dot(offset, offset);
  if (progress >= length) return dot(minus(point, line.to), minus(point, line.to));
  return cross(along, offset) * cross(along, offset) / length;
}

static int separates(wall line, wall other) {
  vec along = minus(line.to, line.from);
  return cross(along, minus(other.from, line.from)) * cross(along, minus(other.to, line.from)) < 0;
}

int is_in_sight(vec from, vec to, wall_list walls) {
  wall line = {from, to};
  for (size_t i = 0; i < walls.count; i++) {
    if (separates(line, walls.items[i]) && separates(walls.items[i], line)) return 0;
  }
  return 1;
}

static wall edge_of(outline shape, size_t i) {
  return (wall){shape.corners[i], shape.corners[i + 1 == shape.count ? 0 : i + 1]};
}

int outline_contains(outline shape, vec point) {
  int inside = 0;
  for (size_t i = 0; i < shape.count; i++) {
    wall edge = edge_of(shape, i);
    if ((edge.from.y > point.y) == (edge.to.y > point.y)) continue;
    double x = edge.from.x + (point.y - edge.from.y) / (edge.to.y - edge.from.y) * (edge.to.x - edge.from.x);
    if (x > point.x) inside = !inside;
  }
  return inside;
}

/* The wall is in the outline's own coordinates. */
static double gap_to_wall(outline shape, wall line) {
  double to_first = INFINITY, to_second = INFINITY, to_corner = INFINITY, overlap = -1;
  for (size_t i = 0; i < shape.count; i++) {
    wall edge = edge_of(shape, i);
    double first = squared_distance(line.from, edge), second = squared_distance(line.to, edge);
    double corner = squared_distance(edge.from, line);
    to_first = least(to_first, first);
    to_second = least(to_second, second);
    to_corner = least(to_corner, corner);

    /* Two lines go on crossing until an end of one reaches the other. */
    if (separates(edge, line) && separates(line, edge)) {
      double to_uncross = least(least(first, second), least(corner, squared_distance(edge.to, line)));
      overlap = fmax(overlap, to_uncross);
    }
  }
  if (outline_contains(shape, line.from)) overlap = fmax(overlap, to_first);
  if (outline_contains(shape, line.to)) overlap = fmax(overlap, to_second);
  return overlap >= 0 ? -sqrt(overlap) : sqrt(least(to_corner, least(to_first, to_second)));
}

static vec to_local(vec point, vec origin, vec facing) {
  vec offset = minus(point, origin);
  return (vec){dot(facing, offset), cross(facing, offset)};
}

double outline_gap(outline shape, placement at, wall_list walls) {
  double reach = 0;
  for (size_t i = 0; i < shape.count; i++) reach = fmax(reach, dot(shape.corners[i], shape.corners[i]));
  reach = sqrt(reach);

  vec origin = {at.x, at.y}, facing = {cos(at.angle * M_PI / 1800), sin(at.angle * M_PI / 1800)};
  double gap = INFINITY;
  for (size_t i = 0; i < walls.count; i++) {
    wall line = walls.items[i];
    double range = reach + (gap > 0 ? gap : 0);
    if (squared_distance(origin, line) > range * range) continue;
    wall local = {to_local(line.from, origin, facing), to_local(line.to, origin, facing)};
    gap = least(gap, gap_to_wall(shape, local));
  }
  return gap;
}
