#include "treealign.h"

#include <math.h>
#include <stdint.h>
#include <stdlib.h>

/* The later tree that an earlier tree is paired with so far. */
typedef struct { size_t later; double distance_squared; } partner;

struct ta_scorer {
  const ta_point *earlier, *later;
  size_t earlier_count, later_count;
  double max_distance;

  /* The earlier trees are hashed by the square cell that they stand in, and chained. */
  double cells_per_meter;
  size_t bucket_count; /* a power of two */
  size_t *first_in_bucket, *next_in_bucket;

  partner *partners; /* one for each earlier tree */
};

static int64_t cell_of(const ta_scorer *scorer, double coordinate) {
  return (int64_t)floor(coordinate * scorer->cells_per_meter);
}

static size_t bucket_of(const ta_scorer *scorer, int64_t column, int64_t row) {
  uint64_t row_start = ((uint64_t)row * UINT64_C(0x9e3779b97f4a7c15)) >> 32;
  return (row_start + (uint64_t)column) & (scorer->bucket_count - 1);
}

ta_scorer *ta_open(const ta_point *earlier, size_t earlier_count,
                   const ta_point *later, size_t later_count, double max_distance) {
  size_t bucket_count = 1;
  while (bucket_count < 8 * earlier_count) bucket_count *= 2;

  ta_scorer *scorer = malloc(sizeof *scorer);
  if (!scorer) return NULL;
  *scorer = (ta_scorer){
    .earlier = earlier, .earlier_count = earlier_count,
    .later = later, .later_count = later_count,
    .max_distance = max_distance,
    .cells_per_meter = 0.5 / max_distance,
    .bucket_count = bucket_count,
    .first_in_bucket = calloc(bucket_count, sizeof(size_t)),
    /* One spare item, since calloc may return NULL for none. */
    .next_in_bucket = calloc(earlier_count + 1, sizeof(size_t)),
    .partners = calloc(earlier_count + 1, sizeof(partner)),
  };
  if (!scorer->first_in_bucket || !scorer->next_in_bucket || !scorer->partners) {
    ta_close(scorer);
    return NULL;
  }

  for (size_t bucket = 0; bucket < bucket_count; bucket++) scorer->first_in_bucket[bucket] = TA_NONE;
  for (size_t tree = 0; tree < earlier_count; tree++) {
    ta_point at = earlier[tree];
    size_t bucket = bucket_of(scorer, cell_of(scorer, at.x), cell_of(scorer, at.y));
    scorer->next_in_bucket[tree] = scorer->first_in_bucket[bucket];
    scorer->first_in_bucket[bucket] = tree;
  }
  return scorer;
}

void ta_close(ta_scorer *scorer) {
  free(scorer->first_in_bucket);
  free(scorer->next_in_bucket);
  free(scorer->partners);
  free(scorer);
}

static ta_point moved(ta_alignment by, ta_point point) {
  return (ta_point){by.cosine * point.x - by.sine * point.y + by.shift.x,
                    by.sine * point.x + by.cosine * point.y + by.shift.y};
}

static int is_closer(double distance, size_t tree, double other_distance, size_t other_tree) {
  return distance < other_distance || (distance == other_distance && tree < other_tree);
}

/* Pairs a later tree with the closest earlier tree in range that has no closer partner. Returns
   the later tree that this displaces, or TA_NONE. */
static size_t place(ta_scorer *scorer, ta_alignment alignment, size_t later) {
  ta_point at = moved(alignment, scorer->later[later]);
  double range = scorer->max_distance * 1.001; /* so that rounding can't hide a cell */
  int64_t left = cell_of(scorer, at.x - range), right = cell_of(scorer, at.x + range);
  int64_t bottom = cell_of(scorer, at.y - range), top = cell_of(scorer, at.y + range);

  size_t best = TA_NONE;
  double best_squared = scorer->max_distance * scorer->max_distance;
  for (int64_t row = bottom; row <= top; row++) {
    for (int64_t column = left; column <= right; column++) {
      size_t tree = scorer->first_in_bucket[bucket_of(scorer, column, row)];
      for (; tree != TA_NONE; tree = scorer->next_in_bucket[tree]) {
        double dx = scorer->earlier[tree].x - at.x, dy = scorer->earlier[tree].y - at.y;
        double squared = dx * dx + dy * dy;
        if (!is_closer(squared, tree, best_squared, best)) continue;
        partner rival = scorer->partners[tree];
        if (!is_closer(squared, later, rival.distance_squared, rival.later)) continue;
        best = tree;
        best_squared = squared;
      }
    }
  }
  if (best == TA_NONE) return TA_NONE;

  size_t displaced = scorer->partners[best].later;
  scorer->partners[best] = (partner){later, best_squared};
  return displaced;
}

size_t ta_score(ta_scorer *scorer, ta_alignment alignment) {
  for (size_t tree = 0; tree < scorer->earlier_count; tree++) {
    scorer->partners[tree] = (partner){TA_NONE, INFINITY};
  }
  for (size_t tree = 0; tree < scorer->later_count; tree++) {
    size_t unplaced = tree;
    while (unplaced != TA_NONE) unplaced = place(scorer, alignment, unplaced);
  }

  size_t pairs = 0;
  for (size_t tree = 0; tree < scorer->earlier_count; tree++) {
    pairs += scorer->partners[tree].later != TA_NONE;
  }
  return pairs;
}

size_t ta_partner(const ta_scorer *scorer, size_t earlier) {
  return scorer->partners[earlier].later;
}

static double total_distance_squared(const ta_scorer *scorer) {
  double total = 0;
  for (size_t tree = 0; tree < scorer->earlier_count; tree++) {
    if (scorer->partners[tree].later != TA_NONE) total += scorer->partners[tree].distance_squared;
  }
  return total;
}

static ta_point center_of(const ta_point *points, size_t count) {
  ta_point center = {0, 0};
  for (size_t i = 0; i < count; i++) {
    center.x += points[i].x / count;
    center.y += points[i].y / count;
  }
  return center;
}

static ta_alignment turn_about(ta_point center, double degrees) {
  double radians = degrees * acos(-1) / 180;
  ta_alignment turn = {cos(radians), sin(radians), {0, 0}};
  ta_point drifted = moved(turn, center);
  turn.shift = (ta_point){center.x - drifted.x, center.y - drifted.y};
  return turn;
}

ta_alignment ta_search_grid(ta_scorer *scorer, int max_shift, int max_degrees) {
  ta_point center = center_of(scorer->later, scorer->later_count);
  ta_alignment best = {1, 0, {0, 0}};
  size_t best_pairs = 0;
  double best_total = 0;

  for (int half_degrees = -2 * max_degrees; half_degrees <= 2 * max_degrees; half_degrees++) {
    ta_alignment turn = turn_about(center, half_degrees / 2.0);
    for (int y = -max_shift; y <= max_shift; y++) {
      for (int x = -max_shift; x <= max_shift; x++) {
        ta_alignment trial = {turn.cosine, turn.sine, {turn.shift.x + x, turn.shift.y + y}};
        size_t pairs = ta_score(scorer, trial);
        if (pairs < best_pairs) continue;
        double total = total_distance_squared(scorer);
        if (pairs == best_pairs && total >= best_total) continue;
        best = trial;
        best_pairs = pairs;
        best_total = total;
      }
    }
  }
  return best;
}
