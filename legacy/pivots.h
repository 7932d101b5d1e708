/* The old module's planner: straight pushes between corridor centers, with turns only there.
 * It tests each motion at intervals, so it can miss a corner, and it knows nothing of ceilings. */
#ifndef PIVOTS_H
#define PIVOTS_H

#include "collision.h"

/* Writes a route to `route`, beginning with `start`, and returns its size, or 0 if it finds none.
 * `route` needs room for 2 * center_count + 1 placements. Each turn goes the shorter way. */
size_t pivot_route(outline shape, wall_list walls, const vec *centers, size_t center_count,
                   placement start, outline room, placement *route);

#endif
