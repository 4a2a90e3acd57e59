# Notes

## Open questions
- How far does "slight" go in rule 13? For now it's the grid's default range, of 10 m and 5 degrees. Shifts of up to 50 m are searched too, but a survey of only a dozen trees may then be refused.
- Does rule 13 cover planted rows? A strip, a transect or a distant plot of them often pairs more trees a row off, and rule 4 keeps that fit if the grid finds it. For now only the rule on heights guards them, so they may be refused or mismatched.

## Rules that must always hold
1. No tree is matched twice.
2. No tree is matched beyond the allowed distance.
3. A tree outside the surveys' shared area is never reported as fallen, or as having appeared. A survey's area comes from its outline, or else is inferred from its trees, as README.md describes.
4. The old alignment is kept whenever it matches more trees, counted before any pair is split.
5. Every tree of both surveys is reported exactly once.
6. No table is printed for a fit that fails the rule on heights, which README.md gives. It's judged before any pair is split.
7. No tree is reported as fallen or appeared on ground that either outline says wasn't seen.
8. With both outlines, every unmatched tree that its own survey saw and the other covers is reported as fallen or appeared, unless a survey is empty.
9. Outlines never change the alignment or the pairs.
10. With `--max-drop N`, no matched row shows a drop of more than N, and every pair that dropped N or less keeps its row. Without it, no pair is split.
11. `--max-drop` never changes the alignment, the choice between the searches or whether the surveys line up, and never makes a new pair.
12. `--max-drop` splits a pair outside the shared area too, and each of its trees that's outside that area is reported as outside.
13. Where one slight turn and shift fits all the shared trees of distant plots, a narrow strip, a transect, the tallest trees or a map without heights, the table matches as many as that movement does, but for a rare pair at the edge of the allowed distance.

## Other rules
- An alignment only turns and shifts. It never scales or mirrors.
- Trees are paired closest first, whatever their heights. A pair may be exactly the allowed distance apart.
- The grid's steps are a meter and half a degree, and it turns about the later survey's center.
- If both searches match equally many trees, the triangles' fit is used. Among their own fits, a tie goes to the one whose heights agree best.
- A fit has to match half of one survey's trees, or else half of one survey's trees in the shared area and at least ten there. A tree is in that area if it would be fallen or appeared were it unmatched. A fit also has to be closer than luck would get in one search of 100, given how dense the trees are and how far it moves them. Otherwise the surveys don't line up, and no table is printed. So a survey of under about ten trees may be too small to place.
- Where triangles fit in many places, as among planted rows or in a thicket, the places whose trees' heights changed most alike are tried.
- A fit that lines up one plot is swung about it to line up distant ones, by as much as that plot leaves the turn in doubt, and at most 5 degrees at a time. That's undone if it gains no pair, or seems only to slide planted rows along.
- If the triangles' best fit could be luck, it's dropped, even if it matches more trees than the grid's.
- Pivots are tried if the triangles have no fit, or the grid's leads it by one pair in 100. Their fit is used if it matches more trees than the grid's, or if the triangles have none and it matches as many more closely. `--grid-shift` and `--grid-turn` don't limit them.
- The pivots' fit is dropped if luck would do as well in one search of 100,000. The usual one in 100 is enough if the grid's fit passes that already, and matches half of one survey.
- A survey may have no trees. Every tree of the other is then outside, whatever the outlines say. Trees are numbered in 32 bits, so it may have about four billion.
- Columns are found by name, in any order or case, and others are ignored, but no two may have the same name. Ids can't be blank or repeat within a survey. Heights can't be negative, and no number can be over 1,000,000,000 m.
- A survey is refused as a bad file if most of its trees have ten others within the allowed distance, as they do in degrees or kilometers. One of two to ten trees is refused if more than half of them have all the others within it. If both surveys are crowded, the earlier is named.
- An outline's shape names and kinds are trimmed, and their case matters, so `Area` is an unknown kind. Its corners are taken to the millimeter before they're checked for repeats and for edges that touch.
- Whether a survey saw its own tree is decided in its own coordinates, so no alignment moves a tree off its outline's edge. Whether the other survey covers it is decided on the earlier map, where the later corners and trees are taken to the millimeter once they're aligned. There `--max-distance` is taken to the micrometer.
- Only an outline's first fault is reported: bad lines come first, then shapes in the order that they're first named, then the lack of an area, and then trees that it didn't see.
- Heights are rounded to the centimeter as they're read, and a change is the later less the earlier. No offset between the surveys' heights is removed.
- `--max-drop` isn't rounded to the centimeter, so a drop of 4.35 stays matched at 4.35 and is split at 4.3499999. It's exact to 15 significant digits.
- Rows are grouped as matched, fallen, appeared and outside. Each group is in the earlier file's order, and then the later's.
