/* treealign: the station's old module for lining up two maps of treetops. Lengths are in meters. */
#ifndef TREEALIGN_H
#define TREEALIGN_H

#include <stddef.h>

#define TA_NONE ((size_t)-1)

typedef struct { double x, y; } ta_point;

/* Moves the later survey onto the earlier one: a turn about the origin, and then a shift. */
typedef struct { double cosine, sine; ta_point shift; } ta_alignment;

typedef struct ta_scorer ta_scorer;

/* Both arrays have to outlive the scorer. Returns NULL if memory runs out, or if a count doesn't
   fit in 32 bits. */
ta_scorer *ta_open(const ta_point *earlier, size_t earlier_count,
                   const ta_point *later, size_t later_count, double max_distance);
void ta_close(ta_scorer *scorer);

/* Pairs trees that the alignment brings within max_distance, closest first and each at most once.
   Ties go to the lower index. Returns the number of pairs. */
size_t ta_score(ta_scorer *scorer, ta_alignment alignment);

/* Returns the later tree that the last ta_score paired with this earlier tree, or TA_NONE. */
size_t ta_partner(const ta_scorer *scorer, size_t earlier);

/* Scores every shift up to max_shift along each axis, a meter apart, with every turn up to
   max_degrees about the later survey's center, half a degree apart. Returns the alignment with the
   most pairs, and of those the one whose pairs are closest. */
ta_alignment ta_search_grid(ta_scorer *scorer, int max_shift, int max_degrees);

#endif
