#include "pivots.h"

#include <math.h>
#include <stdlib.h>

#define PUSH_INTERVAL 50.0 /* millimeters */
#define TURN_INTERVAL 50.0 /* tenths of a degree */
#define TOUCHING 0.001

typedef struct { placement at; size_t came_from; } stop;

static double shorter_turn(double from, double to) {
  double left = fmod(to - from + 3600, 3600);
  return left > 1800 ? left - 3600 : left;
}

/* This is for a push or a turn, and not for both at once. */
static int is_free(outline shape, wall_list walls, placement from, placement to) {
  double turn = shorter_turn(from.angle, to.angle), dx = to.x - from.x, dy = to.y - from.y;
  int tests = ceil(hypot(dx, dy) / PUSH_INTERVAL + fabs(turn) / TURN_INTERVAL);
  for (int i = 1; i <= tests; i++) {
    double share = (double)i / tests;
    placement at = {from.x + dx * share, from.y + dy * share, from.angle + turn * share};
    if (outline_gap(shape, at, walls) < TOUCHING) return 0;
  }
  return 1;
}

/* Where a point of the outline is on the floor. */
static vec locate(vec point, placement at) {
  double c = cos(at.angle * M_PI / 1800), s = sin(at.angle * M_PI / 1800);
  return (vec){at.x + c * point.x - s * point.y, at.y + s * point.x + c * point.y};
}

static int is_in_room(outline shape, placement at, outline room) {
  for (size_t i = 0; i < room.count; i++) {
    wall side = {room.corners[i], room.corners[(i + 1) % room.count]};
    if (outline_gap(shape, at, (wall_list){&side, 1}) < TOUCHING) return 0;
  }
  return outline_contains(room, locate(shape.corners[0], at));
}

/* Tries to push the item lengthwise, with either end first, and then just as it stands. */
static int try_push(outline shape, wall_list walls, placement from, vec to, placement *arrival) {
  double ahead = fmod(round(atan2(to.y - from.y, to.x - from.x) * 1800 / M_PI) + 3600, 3600);
  double behind = fmod(ahead + 1800, 3600);
  int is_ahead_nearer = fabs(shorter_turn(from.angle, ahead)) <= 900;
  double angles[] = {is_ahead_nearer ? ahead : behind, is_ahead_nearer ? behind : ahead, from.angle};

  /* A push is ruled out quickly if it takes a point of the item through a wall. An L's middle isn't one. */
  vec middle = {0, 0}, point = outline_contains(shape, middle) ? middle : shape.corners[0];
  for (int i = 0; i < 3; i++) {
    placement turned = {from.x, from.y, angles[i]};
    *arrival = (placement){to.x, to.y, angles[i]};
    if (!is_in_sight(locate(point, turned), locate(point, *arrival), walls)) continue;
    if (is_free(shape, walls, from, turned) && is_free(shape, walls, turned, *arrival)) return 1;
  }
  return 0;
}

static size_t write_route(const stop *stops, size_t last, placement *route) {
  size_t size = 0;
  for (size_t i = last; i != 0; i = stops[i].came_from) {
    placement before = stops[stops[i].came_from].at;
    route[size++] = stops[i].at;
    if (before.angle != stops[i].at.angle) route[size++] = (placement){before.x, before.y, stops[i].at.angle};
  }
  route[size++] = stops[0].at;
  for (size_t i = 0; i < size / 2; i++) {
    placement first = route[i];
    route[i] = route[size - 1 - i];
    route[size - 1 - i] = first;
  }
  return size;
}

size_t pivot_route(outline shape, wall_list walls, const vec *centers, size_t center_count,
                   placement start, outline room, placement *route) {
  if (outline_gap(shape, start, walls) < TOUCHING) return 0;
  stop *stops = calloc(center_count + 1, sizeof *stops);
  char *is_reached = calloc(center_count + 1, 1);
  if (!stops || !is_reached) abort();

  /* Breadth first. Each center is visited once. */
  size_t stop_count = 1, size = 0;
  stops[0].at = start;
  for (size_t next = 0; next < stop_count; next++) {
    placement here = stops[next].at, arrival;
    if (is_in_room(shape, here, room)) {
      size = write_route(stops, next, route);
      break;
    }
    for (size_t i = 0; i < center_count; i++) {
      if (is_reached[i] || (centers[i].x == here.x && centers[i].y == here.y)) continue;
      if (!try_push(shape, walls, here, centers[i], &arrival)) continue;
      is_reached[i] = 1;
      stops[stop_count++] = (stop){arrival, next};
    }
  }
  free(stops);
  free(is_reached);
  return size;
}
