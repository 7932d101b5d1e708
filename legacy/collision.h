/* The old module's collision test. Lengths are in millimeters. */
#ifndef COLLISION_H
#define COLLISION_H

#include <stddef.h>

typedef struct { double x, y; } vec;
typedef struct { vec from, to; } wall;
typedef struct { const wall *items; size_t count; } wall_list;

/* A simple polygon. An item's is drawn around the point that it turns about. */
typedef struct { const vec *corners; size_t count; } outline;

/* The angle is in tenths of a degree, counterclockwise. */
typedef struct { double x, y, angle; } placement;

/* Returns the distance from the placed outline to the nearest wall, or infinity if there's none.
 * If a wall cuts into the outline, the result is 0 or less, and some point of the outline has to
 * move at least that far before it can be free. */
double outline_gap(outline shape, placement at, wall_list walls);

int outline_contains(outline shape, vec point);

/* Whether no wall crosses the straight line between two points. */
int is_in_sight(vec from, vec to, wall_list walls);

#endif
