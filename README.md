# Same Trees, New Survey

Aligns two maps of treetops, and lists the trees that match, how their heights changed, and the trees that seem to have fallen or appeared.

Alignments are proposed from triangles of tall trees that have nearly the same sides in both maps. The best are refined, and the winner is scored by the old C module in legacy/, which stands for the station's. So is the alignment that the module's grid search would find, and that one is kept if it matches more trees. Plots that have their own origins and share little may therefore be refused, since stacking them pairs more trees by luck.

Plots that are kilometers apart are lined up by swinging the map about one of them until the others fit. A narrow strip, a transect, a survey of only the tallest trees or a map with 0 for every height may have no tall triangles in common with the other survey. Those are lined up from *pivots*: one tree is laid on another, and its neighbors are swung about it. Pivots start from the grid's pairs, and failing that they try shifts of up to 50 m and turns of up to 5°. The grid's own fit is still kept if it matches more trees. If the pivots' is used, the summary says so:

    Used the pivots' fit: pivots matched 151, triangles found none, and the grid 86.

## Running it

Build it with `stet build`, which needs a C compiler. Keep the folder main.foreign beside the program.

    $ tmp/main example/2025.csv example/2026.csv
    status,earlier_id,later_id,x,y,distance,earlier_height,later_height,height_change
    matched,a1,b2,0.00,0.00,0.07,41.20,41.50,0.30
    matched,a2,b4,28.00,3.00,0.28,35.00,35.60,0.60
    matched,a3,b1,31.00,26.00,0.10,47.50,47.80,0.30
    matched,a4,b5,2.00,30.00,0.13,38.40,38.80,0.40
    matched,a5,b3,14.00,12.00,0.21,33.10,31.90,-1.20
    fallen,a6,,20.00,19.00,,29.80,,
    appeared,,b6,8.95,20.95,,,24.30,
    outside,a7,,-15.00,14.00,,36.60,,
    Used the triangles' fit: triangles matched 5, and the grid 5.
    Turned the later survey 2.777 degrees about (18.00, 13.06), and shifted it by (-4.01, 2.26).
    5 matched, 1 fallen, 1 appeared, 1 outside the shared area.

A survey is a CSV file with the columns `id`, `x`, `y` and `height`, in meters, so convert latitude and longitude first. It's a bad file if most of its trees have ten others within `--max-distance`, or all the others in a survey of two to ten. Ids needn't agree between surveys. The table goes to standard output, with positions on the earlier map, and the last three lines go to standard error.

| Option | Default | Meaning |
|-|-|-|
| `--max-distance` | 2 m | How far apart matched treetops may be, once aligned. Keep it well under the spacing of the trees, or the search gets slow and strangers are matched. |
| `--max-drop` | none | A pair whose top dropped more than this many meters is split, and counted as a fall. |
| `--earlier-outline`, `--later-outline` | none | A file with the ground that the survey saw. Either may be given alone. |
| `--reach` | 30 m | A survey with no outline covers a place if three of its trees within this distance surround it. |
| `--grid-shift` | 10 m | How far the old search shifts, each way. |
| `--grid-turn` | 5° | How far the old search turns, each way. |

An unmatched tree is `fallen` or `appeared` only if the other survey covers its place, with `--max-distance` to spare. Otherwise it's `outside`. Without an outline, a blowdown can't be told from a hole in the map. By default, the trees of either are `fallen` if it's up to about 20 m wide, and mostly `outside` if it's a swath of 40 m or a round patch of 50 m. Give an outline if you know better, or change `--reach` if your trees are sparse.

It exits with 1 if the surveys don't line up, because the best fit matches too few trees, could be luck or fails the rule on heights, which are checked in that order. It exits with 2 for a bad file or option, and with 3 if the output can't be written.

### Tops that dropped far

When a canopy tree falls, the next survey often maps a smaller one that stood beneath it, and the two are matched. `--max-drop N` splits each pair whose later height is more than N meters below its earlier one, as the table prints them. The earlier tree is then `fallen`, and the later one `appeared`. A drop of exactly N stays matched, and so does any gain. N is from 0.001 to 1,000,000,000. In the example, a5 dropped 1.20 m:

    $ tmp/main example/2025.csv example/2026.csv --max-drop 1 2> /dev/null | grep -e a5 -e b3
    fallen,a5,,14.00,12.00,,33.10,,
    appeared,,b3,13.81,12.09,,,31.90,

- **A standing tree whose crown snapped by more than N can't be told from a fall.**
- **A split tree is `outside` if it isn't in the shared area,** like any other unmatched tree. That happens near a plot's edge, or in or beside a hole, and may happen to just one tree of a pair. Without outlines, it was about 3 split pairs in 100 on made-up plots of 50 hectares, and one in 4 on a single hectare.

Neither tree is paired with another. The alignment, the choice between the searches and whether the surveys line up are all decided before any pair is split. So the summary's first line still counts the split pairs, while its last counts the rows that are printed.

### Outlines

An outline says where a survey looked. In this one, the 2026 flight reached further west than its trees show, and a cloud hid the place of a6.

    $ cat example/2026-outline.csv
    shape,kind,x,y
    flight,area,-20,-10
    flight,area,45,-10
    flight,area,45,35
    flight,area,-20,35
    cloud,hole,20,13
    cloud,hole,29,14
    cloud,hole,24,21
    $ tmp/main example/2025.csv example/2026.csv --later-outline example/2026-outline.csv 2> /dev/null | tail -n 3
    fallen,a7,,-15.00,14.00,,36.60,,
    appeared,,b6,8.95,20.95,,,24.30,
    outside,a6,,20.00,19.00,,29.80,,

Its columns and numbers follow a survey's rules, and its positions are in that survey's own coordinates. Rows with the same `shape` are one polygon's corners, in order, going either way round, and needn't be adjacent. The last corner joins the first. A corner that repeats the one before it is ignored, as is a last one that repeats the first. Shapes may be concave, and may overlap each other. The survey *saw* every place that's in some `area` and in no `hole`. An area includes its edge, and a hole doesn't.

An unmatched tree is `fallen` or `appeared` exactly when both of these are true:
1. Its own survey saw its place, or has no outline.
2. The other survey covers its place. With an outline, that means that the place is inside a single area, at least `--max-distance` from that area's edge, and at least that far outside every hole. Those are straight lines, with positions taken to the millimeter. A survey with no trees covers nothing.

**Overlap neighboring areas** by at least twice `--max-distance`. A tree on the seam of two that only touch is `outside`.

Outlines never change the alignment or the pairs, so a matched tree stays matched even in a hole. They do give the shared area in the check for too few matches.

The surveys are checked first, then the earlier outline, and then the later. An outline is a bad file if:
- it can't be read, lacks a column, or has a bad number, a blank name or an unknown kind
- it has no area, or a shape has both kinds or fewer than three corners
- a shape's edges cross or touch, other than neighbors at their common corner
- more than half of its own survey's trees stand where it didn't see

### The rule on heights

Planted rows can fit best a row off, so the winning fit is judged by its heights, whichever search found it. The *spread* of some numbers is the largest less the smallest, once they're sorted and a quarter of them (rounded down) are dropped from each end. A fit of 30 pairs or more is refused if the spread of its height changes is greater than both the spread of its earlier heights and that of its later ones, all to the centimeter. A tie passes. The losing fit is never printed in its place, so try a smaller `--grid-shift` if your trees stand in rows.

The rule has limits:
- Rows can still be mismatched, with no warning, if the heights are all alike or the pairs are few. Even 100 pairs can be too few. In made-up plantations with evenly spread heights, a fit that was a row off passed about one time in 4 with 49 pairs, one in 6 with 100, and one in 300 with 400.
- A true fit may be refused if heights were measured more roughly than the trees differ.

### Other limits

- **Tiles that are out with each other, or a wrong scale, give false falls with no warning.** No one turn and shift fits such a map.
- **A blowdown that replaces about half of the tops can fail the rule on heights.**
- **Trees written at (0, 0) for want of a position can mislead the alignment,** so remove them first.
- **A large plantation with all heights alike can be misaligned,** and take a minute and 7 GB. A dense plot inside a sparse regional survey can take a minute too.
- **Sparse trees need a `--reach` of about three times their spacing.** At 10 trees a hectare, the default found 13 of 122 falls, and 95 m found 119.
- **Planted rows that two surveys only partly share can fit best a row off.** The rule on heights usually refuses that, but it can miss one plot among several, and can't judge a map without heights.
- **A survey of only the tallest trees is taken to have seen the others too.** So where it covers them, a full survey's short trees are `appeared`, or `fallen` if the full one came first.

## Speed

Two surveys of 50,000 trees take 25 to 35 ms on four cores, or about 70 ms on one. They need 16 MB, and a few more for the C code's process. Surveys that the grid can't line up take several times as long, ones that are refused about ten times, and a `--max-distance` as wide as the trees' spacing takes ten seconds and a gigabyte. `test/surveys.awk` writes a pair to time. With an outline of 20,000 corners for each, they take about 0.1 s, or under half a second if thousands of edges cross the whole forest.

The answers are those of the plain methods, to the last bit:
- **The grid search** (src/grid.stet) scores only the few trials that could win. A bitmap of the ground near each tree gives a ceiling on the matches of hundreds of shifts at once, and a closer look lowers the ceilings that are left.
- **Trials and refinements** are paired by src/pairing.stet, which follows the C scorer's rule on every core. The C scorer makes the two fits that are compared and reported.
- **Neighbors** come from a table of cells. Where two are equally near and it matters, a k-d tree decides.
- **Places are found in an outline** (src/ground.stet) by halving them again and again, and keeping for each half only the edges that pass by it. A sweep finds edges that touch.
- **A plainly written file** is read in pieces. Anything else goes to the CSV library.

src/main.counts is the compiler's profile. After a large change, take it again with `stet build --profile`.

## What's proved, checked and tested

The proofs are about runs that finish. None rules out a panic.

**It isn't proved that the alignment is right.** A *fit* is an alignment with the pairs that it makes, and every rule below on distance or ground is about the maps as the winning fit lays them. A poor fit can meet them all and still call standing trees fallen, even just outside the ground that both surveys really saw. "Other limits" has the known ways for that to happen.

**Proved,** of every table that's printed:
- It compares the two surveys in the order given, with the outlines and options as they were read.
- Every tree of both surveys is in exactly one row. It's called matched exactly when the winning fit pairs it, and that pair wasn't split.
- With `--max-drop`, the matched rows are exactly the winning fit's pairs that dropped no more than that, under the same alignment. A pair that didn't lose height is never split, and without the option none is.
- A tree is called fallen or appeared only if it meets both conditions under "Outlines": its own survey saw its place or has no outline, and the other survey covers it.
- A survey with no outline covers a place only if three of its trees within `--reach` surround it, and likewise each corner of a square that extends `--max-distance` each way. So it never covers ground beyond its outermost trees, but it may cover a gap between them that nobody surveyed.
- No tree is called fallen or appeared on ground that either outline says wasn't seen, to the millimeter.
- If the other survey has an outline, every unmatched tree that meets both conditions is called fallen or appeared.
- Standard output gets the header and the rows, once, and nothing else. Each row has its own trees' status, ids, position, distance and heights, and its change is the later height less the earlier. src/rows.stet gives the exact bytes.
- The grid's fit is used whenever it has more pairs than its rival, which is the pivots' fit if there is one and otherwise the triangles'. It's unchanged but for the pairs that are then split.
- The rule on heights never refuses a fit whose trees all changed by the same amount.
- No shift and turn of the grid beats the grid's fit, **provided that no ceiling was too low.** A *ceiling* is a quick estimate of the most trees that a trial could match, by which the search skips it.

**Checked on every call,** with a proof that no table skips the check:
- No tree is matched twice, or beyond the allowed distance. A wrong answer from the C scorer stops the program. This check is also proved to be right.
- The winning fit matches enough trees, isn't likely to be luck, and passes the rule on heights, all before any pair is split. Otherwise the surveys are refused. That these three checks follow their rules is only tested.

**Only tested,** where those proofs stop:
- **That the grid's fit is the old module's.** This needs the ceilings to be high enough, and the turns, the scores and the ties to be those of the C code. Tests compare each of those with the C module, and the whole search on the default grid with up to 8,193 trees, on its corners and on unrelated surveys. The whole command is run on plots of 50 hectares that the grid wins.
- **That changes are found.** The proofs would allow every unmatched tree to be called outside if the other survey has no outline, a close pair to be missed, or every comparison to be refused. Tests check that a missing tree inside the shared area is reported, that the C scorer is given both surveys and pairs them closest first, and that the triangles find the right alignment in made-up forests.
- **That awkward surveys line up.** Tests draw distant plots, strips, transects, the tallest trees and maps without heights, with either file first, and expect exactly their true pairs. Their trees stand at least 4 m apart, since closer ones can be swapped.
- **That the matches are the same trees.** The check for luck is a matter of odds, and it can pass a fit that's right in only part of the map. In trials on small, dense or narrow plots of unrelated forests, about one comparison in 1,000 still got a table. Planted rows can be mismatched too, within the limits of the rule on heights.
- **That the rule on heights is the one given above.** The whole command is compared with a plain version of it, around 30 pairs and around a tie.
- **That outlines leave the pairs alone,** though the searches are never given them, and that the check for too few matches counts the right trees.
- **Reading:** that the options, the surveys and the outlines hold what the command line and the files say, that a survey in degrees or kilometers is refused, and that an outline is refused exactly when it's bad.
- **The arithmetic that the claims share with the code:** moving a point, measuring a distance, and rounding to the centimeter, the millimeter or the micrometer.
- **That a drop is compared exactly.** The claims compare it with `--max-drop` in floating point, as the code does. Tests check that this agrees with the printed decimals, at the limit and on either side of it.
- The summary's words and numbers, the exit codes, and that each other fast method gives the answers of its plain version, which is in the tests.
