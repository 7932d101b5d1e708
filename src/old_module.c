// The C side of old_module.stet, which only passes lists on to the old module.
// files: legacy
// cc: -Ilegacy legacy/collision.c legacy/pivots.c -lm
#include "stet.h"
#include "collision.h"
#include "pivots.h"

// The old module's structs hold only doubles, so they can lie over the flat lists.
_Static_assert(sizeof(vec) == 2 * sizeof(double), "a point is two numbers");
_Static_assert(sizeof(wall) == 4 * sizeof(double), "a wall is four numbers");

static outline as_outline(F64Slice numbers) { return (outline){(const vec *)numbers.data, numbers.size / 2}; }
static wall_list as_walls(F64Slice numbers) { return (wall_list){(const wall *)numbers.data, numbers.size / 4}; }
static placement as_placement(const double *numbers) { return (placement){numbers[0], numbers[1], numbers[2]}; }

static F64List old_module_outline_gaps(F64Slice shape, F64Slice walls, F64Slice poses) {
  F64List gaps = {0};
  for (size_t at = 0; at + 3 <= poses.size; at += 3) {
    stet_push(&gaps, outline_gap(as_outline(shape), as_placement(poses.data + at), as_walls(walls)));
  }
  return gaps;
}

static StopList old_module_pivot_route(F64Slice shape, F64Slice walls, F64Slice centers, Stop start,
                                       F64Slice destination) {
  size_t center_count = centers.size / 2;
  placement *route = stet_allocate((2 * center_count + 1) * sizeof *route);
  size_t size = pivot_route(as_outline(shape), as_walls(walls), (const vec *)centers.data, center_count,
                            (placement){start.x, start.y, start.angle}, as_outline(destination), route);
  StopList stops = {0};
  for (size_t i = 0; i < size; i++) {
    stet_push(&stops, (Stop){.x = route[i].x, .y = route[i].y, .angle = route[i].angle});
  }
  return stops;
}
