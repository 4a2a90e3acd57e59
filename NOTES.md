# Notes

## Rules that must always hold
1. No tree is matched twice.
2. No tree is matched beyond the allowed distance.
3. A tree outside the surveys' shared area is never reported as fallen, or as having appeared, even if `--max-drop` split its pair. A survey's area comes from its outline, or else is inferred from its trees, as README.md describes. Ground that either outline says wasn't seen is never shared.
4. The old alignment is kept whenever it matches more trees.
5. Every tree of both surveys is reported exactly once.
6. No table is printed for a fit that fails the rule on heights, which README.md gives.
7. With both outlines, every unmatched tree that its own survey saw and the other covers is reported as fallen or appeared, unless a survey is empty.
8. Outlines never change the alignment or the pairs.
9. `--max-drop N` splits exactly the pairs that dropped more than N, wherever they stand, and makes no new pair. Without it, no pair is split. The alignment, the choice between the searches (rule 4) and whether the surveys line up (rule 6 among others) are all decided before any pair is split.
10. Where one slight turn and shift fits all the shared trees of distant plots, a narrow strip, a transect, the tallest trees or a map without heights, the table matches as many as that movement does, but for a rare pair at the edge of the allowed distance. "Slight" means up to 10 m each way and 5 degrees. Larger shifts may be found, but aren't promised. This rule doesn't cover planted rows, and README.md's limits on them stand.

## Other rules
- An alignment only turns and shifts. It never scales or mirrors.
- Trees are paired closest first, whatever their heights. A pair may be exactly the allowed distance apart.
- The grid's steps are a meter and half a degree, and it turns about the later survey's center.
- If the triangles and the grid match equally many trees, the triangles' fit is used. Among their own fits, a tie goes to the one whose heights agree best. If their best could be luck, it's dropped, even if it matches more trees than the grid's.
- A fit has to match half of one survey's trees, or else half of one survey's trees in the shared area and at least ten there. A tree is in that area if it would be fallen or appeared were it unmatched. A fit also has to be closer than luck would get in one search of 100, given how dense the trees are and how far it moves them. Otherwise the surveys don't line up, and no table is printed. So a survey of under about ten trees may be too small to place.
- Where triangles fit in many places, as among planted rows or in a thicket, the places whose trees' heights changed most alike are tried.
- A fit that lines up one plot is swung about it to line up distant ones, by as much as that plot leaves the turn in doubt, and at most 5 degrees at a time. That's undone if it gains no pair, or seems only to slide planted rows along.
- Pivots are tried if the triangles have no fit, or the grid's leads it by one pair in 100. Their fit is used if it matches more trees than the grid's, or if the triangles have none and it matches as many more closely. `--grid-shift` and `--grid-turn` don't limit them.
- The pivots' fit is dropped if luck would do as well in one search of 100,000. The usual one in 100 is enough if the grid's fit passes that already, and matches half of one survey.
- A survey may have from no trees to about four billion, since they're numbered in 32 bits.
- Columns are found by name, in any order or case, and others are ignored, but no two may have the same name. Ids can't be blank or repeat within a survey. Heights can't be negative, and no number can be over 1,000,000,000 m.
- If both surveys are refused as crowded, the earlier is named. "Most" of a survey's trees means more than half.
- An outline's shape names and kinds are trimmed, and their case matters, so `Area` is an unknown kind. Its corners are taken to the millimeter before they're checked for repeats and for edges that touch.
- Whether a survey saw its own tree is decided in its own coordinates, so no alignment moves a tree off its outline's edge. Whether the other survey covers it is decided on the earlier map, where the later corners and trees are taken to the millimeter once they're aligned. There `--max-distance` is taken to the micrometer.
- Only an outline's first fault is reported: bad lines come first, then shapes in the order that they're first named, then the lack of an area, and then trees that it didn't see.
- Heights are rounded to the centimeter as they're read. No offset between the surveys' heights is removed.
- `--max-drop` isn't rounded to the centimeter, so a drop of 4.35 stays matched at 4.35 and is split at 4.3499999. It's exact to 15 significant digits.
- Rows are grouped as matched, fallen, appeared and outside. Each group is in the earlier file's order, and then the later's.
