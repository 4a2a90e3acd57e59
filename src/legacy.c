// The C side of legacy.stet. Multiplies and adds aren't fused, so that they round as Stet's do.
// files: legacy
// cc: -O2 -ffp-contract=off -Ilegacy legacy/treealign.c -lm
#include <math.h>
#include <stdlib.h>
#include "stet.h"
#include "treealign.h"

// A scorer, with the copies of the points that it borrows.
typedef struct { ta_point *earlier, *later; ta_scorer *scorer; } Session;

static ta_point *copy_points(PointList points) {
  ta_point *copy = calloc(points.size + 1, sizeof *copy);
  if (!copy) abort();
  for (size_t i = 0; i < points.size; i++) copy[i] = (ta_point){points.data[i].x, points.data[i].y};
  return copy;
}

static Session open_session(PointList earlier, PointList later, double max_distance) {
  Session session = {.earlier = copy_points(earlier), .later = copy_points(later)};
  session.scorer = ta_open(session.earlier, earlier.size, session.later, later.size, max_distance);
  if (!session.scorer) abort();
  return session;
}

static void close_session(Session session) {
  ta_close(session.scorer);
  free(session.earlier);
  free(session.later);
}

static PairList legacy_pair_trees(PointList earlier, PointList later, double max_distance, Alignment alignment) {
  Session session = open_session(earlier, later, max_distance);
  ta_point shift = {alignment.shift.x, alignment.shift.y};
  ta_score(session.scorer, (ta_alignment){alignment.cosine, alignment.sine, shift});

  PairList pairs = {0};
  for (size_t tree = 0; tree < earlier.size; tree++) {
    size_t partner = ta_partner(session.scorer, tree);
    if (partner == TA_NONE) continue;
    Pair pair = {.earlier = tree, .later = partner};
    stet_push(&pairs, pair);
  }
  close_session(session);
  return pairs;
}

static PointList legacy_grid_directions(int64_t max_turn) {
  PointList directions = {0};
  for (int64_t half_degrees = -2 * max_turn; half_degrees <= 2 * max_turn; half_degrees++) {
    double radians = half_degrees / 2.0 * acos(-1) / 180;
    Point direction = {cos(radians), sin(radians)};
    stet_push(&directions, direction);
  }
  return directions;
}

static Alignment legacy_search_grid(PointList earlier, PointList later, double max_distance, Grid grid) {
  Session session = open_session(earlier, later, max_distance);
  ta_alignment best = ta_search_grid(session.scorer, grid.max_shift, grid.max_turn);
  close_session(session);
  return (Alignment){best.cosine, best.sine, {best.shift.x, best.shift.y}};
}
