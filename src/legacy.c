// The C side of legacy.stet. Multiplies and adds aren't fused, so that they round as Stet's do.
// files: legacy
// cc: -O2 -ffp-contract=off -Ilegacy legacy/treealign.c -lm
#include <math.h>
#include <stdlib.h>
#include "stet.h"
#include "treealign.h"

// The module's scorer, with the points that it borrows: the earlier survey's, and then the later's.
struct Scorer {
  size_t earlier_count, later_count, added;
  double max_distance;
  ta_point *points;
  ta_scorer *module;  // NULL until every point has been added
};

static void legacy_add_trees(Scorer *scorer, PointList positions) {
  size_t total = scorer->earlier_count + scorer->later_count;
  if (positions.size > total - scorer->added) abort();
  for (size_t i = 0; i < positions.size; i++) {
    scorer->points[scorer->added++] = (ta_point){positions.data[i].x, positions.data[i].y};
  }
  if (scorer->added < total || scorer->module) return;

  scorer->module = ta_open(scorer->points, scorer->earlier_count,
                           scorer->points + scorer->earlier_count, scorer->later_count,
                           scorer->max_distance);
  if (!scorer->module) abort();
}

static Scorer *legacy_new_scorer(uint32_t earlier_count, uint32_t later_count, double max_distance) {
  Scorer *scorer = malloc(sizeof *scorer);
  ta_point *points = calloc((size_t)earlier_count + later_count + 1, sizeof *points);
  if (!scorer || !points) abort();
  *scorer = (Scorer){earlier_count, later_count, 0, max_distance, points, NULL};
  legacy_add_trees(scorer, (PointList){0});  // Two empty surveys are already complete.
  return scorer;
}

static void legacy_free_Scorer(Scorer *scorer) {
  if (scorer->module) ta_close(scorer->module);
  free(scorer->points);
  free(scorer);
}

static PairList legacy_pair_trees(Scorer *scorer, Alignment alignment) {
  if (!scorer->module) abort();
  ta_point shift = {alignment.shift.x, alignment.shift.y};
  size_t count = ta_score(scorer->module, (ta_alignment){alignment.cosine, alignment.sine, shift});

  PairList pairs = {stet_allocate(count * sizeof(Pair)), 0};
  for (size_t tree = 0; tree < scorer->earlier_count && pairs.size < count; tree++) {
    size_t partner = ta_partner(scorer->module, tree);
    pairs.data[pairs.size] = (Pair){.earlier = tree, .later = partner};
    pairs.size += partner != TA_NONE;
  }
  return pairs;
}

static PointList legacy_grid_directions(int64_t max_turn) {
  PointList directions = {0};
  for (int64_t half_degrees = -2 * max_turn; half_degrees <= 2 * max_turn; half_degrees++) {
    double radians = half_degrees / 2.0 * acos(-1) / 180;
    Point direction = {cos(radians), sin(radians)};
    stet_push(&directions, direction);
  }
  return directions;
}

static Alignment legacy_search_grid(Scorer *scorer, Grid grid) {
  if (!scorer->module) abort();
  ta_alignment best = ta_search_grid(scorer->module, grid.max_shift, grid.max_turn);
  return (Alignment){best.cosine, best.sine, {best.shift.x, best.shift.y}};
}
