#include "treealign.h"

#include <math.h>
#include <stdint.h>
#include <stdlib.h>

#define NO_TREE UINT32_MAX

/* What's kept for an earlier tree: the next in its bucket, and its later partner so far. */
typedef struct { uint32_t next, later; double distance_squared; } node;

struct ta_scorer {
  const ta_point *earlier, *later;
  size_t earlier_count, later_count;
  double max_distance;

  /* The earlier trees are hashed by the square cell that they stand in, and chained. */
  double cells_per_meter;
  size_t bucket_count; /* a power of two */
  uint32_t *first_in_bucket;
  node *nodes;
};

static int64_t cell_of(const ta_scorer *scorer, double coordinate) {
  double cells = coordinate * scorer->cells_per_meter;
  int64_t whole = (int64_t)cells;
  return whole - (cells < whole);
}

static size_t bucket_of(const ta_scorer *scorer, int64_t column, int64_t row) {
  uint64_t row_start = ((uint64_t)row * UINT64_C(0x9e3779b97f4a7c15)) >> 32;
  return (row_start + (uint64_t)column) & (scorer->bucket_count - 1);
}

ta_scorer *ta_open(const ta_point *earlier, size_t earlier_count,
                   const ta_point *later, size_t later_count, double max_distance) {
  if (earlier_count > NO_TREE || later_count > NO_TREE) return NULL;

  size_t bucket_count = 1;
  while (bucket_count < 2 * earlier_count) bucket_count *= 2;

  ta_scorer *scorer = malloc(sizeof *scorer);
  if (!scorer) return NULL;
  *scorer = (ta_scorer){
    .earlier = earlier, .earlier_count = earlier_count,
    .later = later, .later_count = later_count,
    .max_distance = max_distance,
    .cells_per_meter = 1 / (2.1 * max_distance),
    .bucket_count = bucket_count,
    .first_in_bucket = calloc(bucket_count, sizeof(uint32_t)),
    /* One spare item, since calloc may return NULL for none. */
    .nodes = calloc(earlier_count + 1, sizeof(node)),
  };
  if (!scorer->first_in_bucket || !scorer->nodes) {
    ta_close(scorer);
    return NULL;
  }

  for (size_t bucket = 0; bucket < bucket_count; bucket++) scorer->first_in_bucket[bucket] = NO_TREE;
  for (size_t tree = 0; tree < earlier_count; tree++) {
    ta_point at = earlier[tree];
    size_t bucket = bucket_of(scorer, cell_of(scorer, at.x), cell_of(scorer, at.y));
    scorer->nodes[tree].next = scorer->first_in_bucket[bucket];
    scorer->first_in_bucket[bucket] = tree;
  }
  return scorer;
}

void ta_close(ta_scorer *scorer) {
  free(scorer->first_in_bucket);
  free(scorer->nodes);
  free(scorer);
}

static ta_point moved(ta_alignment by, ta_point point) {
  return (ta_point){by.cosine * point.x - by.sine * point.y + by.shift.x,
                    by.sine * point.x + by.cosine * point.y + by.shift.y};
}

static double distance_squared(ta_point a, ta_point b) {
  double dx = a.x - b.x, dy = a.y - b.y;
  return dx * dx + dy * dy;
}

static int is_closer(double distance, size_t tree, double other_distance, size_t other_tree) {
  return (distance < other_distance) | ((distance == other_distance) & (tree < other_tree));
}

/* A cell is a little over twice the range wide, so four of them hold every tree in range. */
static inline void find_buckets(const ta_scorer *scorer, ta_point at, size_t buckets[4]) {
  double range = scorer->max_distance * 1.02; /* so that rounding can't hide a cell */
  int64_t left = cell_of(scorer, at.x - range), bottom = cell_of(scorer, at.y - range);
  buckets[0] = bucket_of(scorer, left, bottom);
  buckets[1] = bucket_of(scorer, left + 1, bottom);
  buckets[2] = bucket_of(scorer, left, bottom + 1);
  buckets[3] = bucket_of(scorer, left + 1, bottom + 1);
}

/* Pairs a later tree with the closest earlier tree in range that has no closer partner. Returns
   the later tree that this displaces, or NO_TREE. */
static uint32_t place(ta_scorer *scorer, ta_alignment alignment, uint32_t later) {
  ta_point at = moved(alignment, scorer->later[later]);
  size_t buckets[4];
  find_buckets(scorer, at, buckets);

  uint32_t best = NO_TREE;
  double best_squared = scorer->max_distance * scorer->max_distance;
  for (int k = 0; k < 4; k++) {
    uint32_t tree = scorer->first_in_bucket[buckets[k]];
    for (; tree != NO_TREE; tree = scorer->nodes[tree].next) {
      double squared = distance_squared(scorer->earlier[tree], at);
      if (!is_closer(squared, tree, best_squared, best)) continue;
      node rival = scorer->nodes[tree];
      if (!is_closer(squared, later, rival.distance_squared, rival.later)) continue;
      best = tree;
      best_squared = squared;
    }
  }
  if (best == NO_TREE) return NO_TREE;

  uint32_t displaced = scorer->nodes[best].later;
  scorer->nodes[best].later = later;
  scorer->nodes[best].distance_squared = best_squared;
  return displaced;
}

#define BATCH 256

typedef struct { uint32_t tree; double distance_squared; } choice;

/* Finds the closest earlier tree in range of each of these later trees. It follows all of their
   chains side by side, so that no branch depends on how long one is. */
static void find_closest(const ta_scorer *scorer, ta_alignment alignment, const ta_point *later,
                         size_t count, choice *closest) {
  ta_point at[BATCH];
  size_t buckets[4 * BATCH];
  for (size_t i = 0; i < count; i++) {
    at[i] = moved(alignment, later[i]);
    closest[i] = (choice){NO_TREE, scorer->max_distance * scorer->max_distance};
    find_buckets(scorer, at[i], &buckets[4 * i]);
    __builtin_prefetch(&scorer->first_in_bucket[buckets[4 * i]]);
    __builtin_prefetch(&scorer->first_in_bucket[buckets[4 * i + 2]]);
  }

  struct { uint32_t tree, seeker; } chains[4 * BATCH];
  size_t live = 0;
  for (size_t k = 0; k < 4 * count; k++) {
    uint32_t tree = scorer->first_in_bucket[buckets[k]];
    chains[live].tree = tree;
    chains[live].seeker = k / 4;
    live += tree != NO_TREE;
  }

  while (live > 0) {
    for (size_t k = 0; k < live; k++) {
      __builtin_prefetch(&scorer->earlier[chains[k].tree]);
      __builtin_prefetch(&scorer->nodes[chains[k].tree]);
    }
    size_t still_live = 0;
    for (size_t k = 0; k < live; k++) {
      uint32_t tree = chains[k].tree, seeker = chains[k].seeker, next = scorer->nodes[tree].next;
      double squared = distance_squared(scorer->earlier[tree], at[seeker]);
      choice best = closest[seeker];
      uint32_t if_closer = -is_closer(squared, tree, best.distance_squared, best.tree);
      closest[seeker].tree = (tree & if_closer) | (best.tree & ~if_closer);
      closest[seeker].distance_squared =
        squared < best.distance_squared ? squared : best.distance_squared;
      chains[still_live].tree = next;
      chains[still_live].seeker = seeker;
      still_live += next != NO_TREE;
    }
    live = still_live;
  }
}

/* Places up to BATCH later trees. Most have no tree in range, or find the closest one free. */
static void place_batch(ta_scorer *scorer, ta_alignment alignment, size_t first, size_t count) {
  choice closest[BATCH];
  find_closest(scorer, alignment, scorer->later + first, count, closest);

  size_t seekers[BATCH], seeker_count = 0;
  for (size_t i = 0; i < count; i++) {
    seekers[seeker_count] = i;
    seeker_count += closest[i].tree != NO_TREE;
  }
  for (size_t k = 0; k < seeker_count; k++) {
    uint32_t unplaced = first + seekers[k];
    node *wanted = &scorer->nodes[closest[seekers[k]].tree];
    if (wanted->later == NO_TREE) {
      wanted->later = unplaced;
      wanted->distance_squared = closest[seekers[k]].distance_squared;
    } else {
      while (unplaced != NO_TREE) unplaced = place(scorer, alignment, unplaced);
    }
  }
}

size_t ta_score(ta_scorer *scorer, ta_alignment alignment) {
  for (size_t tree = 0; tree < scorer->earlier_count; tree++) {
    scorer->nodes[tree].later = NO_TREE;
    scorer->nodes[tree].distance_squared = INFINITY;
  }
  for (size_t first = 0; first < scorer->later_count; first += BATCH) {
    size_t left = scorer->later_count - first;
    place_batch(scorer, alignment, first, left < BATCH ? left : BATCH);
  }

  size_t pairs = 0;
  for (size_t tree = 0; tree < scorer->earlier_count; tree++) {
    pairs += scorer->nodes[tree].later != NO_TREE;
  }
  return pairs;
}

size_t ta_partner(const ta_scorer *scorer, size_t earlier) {
  uint32_t later = scorer->nodes[earlier].later;
  return later == NO_TREE ? TA_NONE : later;
}

static double total_distance_squared(const ta_scorer *scorer) {
  double total = 0;
  for (size_t tree = 0; tree < scorer->earlier_count; tree++) {
    if (scorer->nodes[tree].later != NO_TREE) total += scorer->nodes[tree].distance_squared;
  }
  return total;
}

static ta_point center_of(const ta_point *points, size_t count) {
  ta_point center = {0, 0};
  for (size_t i = 0; i < count; i++) {
    center.x += points[i].x / count;
    center.y += points[i].y / count;
  }
  return center;
}

static ta_alignment turn_about(ta_point center, double degrees) {
  double radians = degrees * acos(-1) / 180;
  ta_alignment turn = {cos(radians), sin(radians), {0, 0}};
  ta_point drifted = moved(turn, center);
  turn.shift = (ta_point){center.x - drifted.x, center.y - drifted.y};
  return turn;
}

ta_alignment ta_search_grid(ta_scorer *scorer, int max_shift, int max_degrees) {
  ta_point center = center_of(scorer->later, scorer->later_count);
  ta_alignment best = {1, 0, {0, 0}};
  size_t best_pairs = 0;
  double best_total = 0;

  for (int half_degrees = -2 * max_degrees; half_degrees <= 2 * max_degrees; half_degrees++) {
    ta_alignment turn = turn_about(center, half_degrees / 2.0);
    for (int y = -max_shift; y <= max_shift; y++) {
      for (int x = -max_shift; x <= max_shift; x++) {
        ta_alignment trial = {turn.cosine, turn.sine, {turn.shift.x + x, turn.shift.y + y}};
        size_t pairs = ta_score(scorer, trial);
        if (pairs < best_pairs) continue;
        double total = total_distance_squared(scorer);
        if (pairs == best_pairs && total >= best_total) continue;
        best = trial;
        best_pairs = pairs;
        best_total = total;
      }
    }
  }
  return best;
}
