# Same Trees, New Survey

This command compares two surveys of the same forest. It tells you which trees are still standing and how much they grew, which seem to have fallen, and which are new.

It's for researchers at an Amazon canopy station, who map treetops every year. Each year's map comes out slightly shifted and turned, and its ids needn't agree with the last one's, so the two can't be compared directly. The command lines the maps up first, and then pairs each tree with itself. It replaces the station's old C module, which did that by a slow trial of shifts and turns.

Before you rely on a table, read the [limits](#limits) and [what's proved, checked and tested](#whats-proved-checked-and-tested).

## Comparing two surveys

Build the program with `stet build`, which needs a C compiler and writes tmp/main. If you move the program, keep the folder main.foreign beside it. Then give it the earlier survey and the later one:

    $ tmp/main example/2025.csv example/2026.csv
    status,earlier_id,later_id,x,y,distance,earlier_height,later_height,height_change
    matched,a1,b2,0.00,0.00,0.07,41.20,41.50,0.30
    matched,a2,b4,28.00,3.00,0.28,35.00,35.60,0.60
    matched,a3,b1,31.00,26.00,0.10,47.50,47.80,0.30
    matched,a4,b5,2.00,30.00,0.13,38.40,38.80,0.40
    matched,a5,b3,14.00,12.00,0.21,33.10,31.90,-1.20
    fallen,a6,,20.00,19.00,,29.80,,
    appeared,,b6,8.95,20.95,,,24.30,
    outside,a7,,-15.00,14.00,,36.60,,
    Used the triangles' fit: triangles matched 5, and the grid 5.
    Turned the later survey 2.777 degrees about (18.00, 13.06), and shifted it by (-4.01, 2.26).
    5 matched, 1 fallen, 1 appeared, 1 outside the shared area.

Every tree of both surveys is in one row, which has one of four statuses:

| Status | Meaning |
|-|-|
| `matched` | The tree is in both surveys. The row gives its two ids, how far apart its two tops are once the maps are aligned, and its change of height. |
| `fallen` | The tree is only in the earlier survey, though the later one covered its place. |
| `appeared` | The tree is only in the later survey, though the earlier one covered its place. |
| `outside` | The tree is in only one survey, and stands outside the area that both share, so nothing can be said of it. Here a7 is west of all the later trees. |

The table goes to standard output, with positions on the earlier map. The last three lines are a summary, and go to standard error. They say [which search](#how-the-maps-are-lined-up) lined the maps up, how the later map was moved, and how many trees have each status.

### Surveys

A survey is a CSV file with the columns `id`, `x`, `y` and `height`. The numbers are in meters, so convert latitude and longitude first. To catch that mistake, a survey is refused as a bad file if most of its trees have ten others within `--max-distance`, or all the others in a survey of two to ten.

### Options

| Option | Default | Meaning |
|-|-|-|
| `--max-distance` | 2 m | How far apart matched treetops may be, once aligned. Keep it well under the spacing of the trees, or the search gets slow and strangers are matched. |
| `--max-drop` | none | A pair whose top dropped more than this many meters is split, and counted as a fall. |
| `--earlier-outline`, `--later-outline` | none | A file with the ground that the survey saw. Either may be given alone. |
| `--reach` | 30 m | A survey with no outline covers a place if three of its trees within this distance surround it. |
| `--grid-shift` | 10 m | How far the old search shifts, each way. |
| `--grid-turn` | 5° | How far the old search turns, each way. |

An unmatched tree is `fallen` or `appeared` only if the other survey covers its place, with `--max-distance` to spare. Otherwise it's `outside`. Give an outline if you know what ground a survey saw, or change `--reach` if your trees are sparse.

### Exit codes

The command exits with 1 if the surveys don't line up, because the best fit matches too few trees, could be luck or fails the rule on heights, which are checked in that order. It exits with 2 for a bad file or option, and with 3 if the output can't be written.

### Tops that dropped far

When a canopy tree falls, the next survey often maps a smaller one that stood beneath it, and the two are matched. `--max-drop N` splits each pair whose later height is more than N meters below its earlier one, as the table prints them. The earlier tree is then `fallen`, and the later one `appeared`. A drop of exactly N stays matched, and so does any gain. N is from 0.001 to 1,000,000,000. In the example, a5 dropped 1.20 m:

    $ tmp/main example/2025.csv example/2026.csv --max-drop 1 2> /dev/null | grep -e a5 -e b3
    fallen,a5,,14.00,12.00,,33.10,,
    appeared,,b3,13.81,12.09,,,31.90,

Neither tree is paired with another. The alignment, the choice between the searches and whether the surveys line up are all decided before any pair is split. So the summary's first line still counts the split pairs, while its last counts the rows that are printed.

### Outlines

An outline says where a survey looked. In this one, the 2026 flight reached further west than its trees show, and a cloud hid the place of a6.

    $ cat example/2026-outline.csv
    shape,kind,x,y
    flight,area,-20,-10
    flight,area,45,-10
    flight,area,45,35
    flight,area,-20,35
    cloud,hole,20,13
    cloud,hole,29,14
    cloud,hole,24,21
    $ tmp/main example/2025.csv example/2026.csv --later-outline example/2026-outline.csv 2> /dev/null | tail -n 3
    fallen,a7,,-15.00,14.00,,36.60,,
    appeared,,b6,8.95,20.95,,,24.30,
    outside,a6,,20.00,19.00,,29.80,,

Its columns and numbers follow a survey's rules, and its positions are in that survey's own coordinates. Rows with the same `shape` are one polygon's corners, in order, going either way round, and needn't be adjacent. The last corner joins the first. A corner that repeats the one before it is ignored, as is a last one that repeats the first. Shapes may be concave, and may overlap each other. The survey *saw* every place that's in some `area` and in no `hole`. An area includes its edge, and a hole doesn't.

An unmatched tree is `fallen` or `appeared` exactly when both of these are true:
1. Its own survey saw its place, or has no outline.
2. The other survey covers its place. With an outline, that means that the place is inside a single area, at least `--max-distance` from that area's edge, and at least that far outside every hole. Those are straight lines, with positions taken to the millimeter. A survey with no trees covers nothing.

Outlines never change the alignment or the pairs, so a matched tree stays matched even in a hole. They do give the shared area in the check for too few matches.

The surveys are checked first, then the earlier outline, and then the later. An outline is a bad file if:
- it can't be read, lacks a column, or has a bad number, a blank name or an unknown kind
- it has no area, or a shape has both kinds or fewer than three corners
- a shape's edges cross or touch, other than neighbors at their common corner
- more than half of its own survey's trees stand where it didn't see

## Limits

The program can refuse good surveys, or print a wrong table with no warning, in these known ways.

### Falls and the shared area

- **Without an outline, a blowdown can't be told from a hole in the map.** By default, the trees of either are `fallen` if it's up to about 20 m wide, and mostly `outside` if it's a swath of 40 m or a round patch of 50 m.
- **Sparse trees need a `--reach` of about three times their spacing.** At 10 trees a hectare, the default found 13 of 122 falls, and 95 m found 119.
- **A survey of only the tallest trees is taken to have seen the others too.** So where it covers them, a full survey's short trees are `appeared`, or `fallen` if the full one came first.
- **A tree on the seam of two areas of an outline that only touch is `outside`.** So overlap neighboring areas by at least twice `--max-distance`.
- **With `--max-drop N`, a standing tree whose crown snapped by more than N can't be told from a fall.**
- **A split tree is `outside` if it isn't in the shared area,** like any other unmatched tree. That happens near a plot's edge, or in or beside a hole, and may happen to just one tree of a pair. Without outlines, it was about 3 split pairs in 100 on made-up plots of 50 hectares, and one in 4 on a single hectare.

### Lining the maps up

- **Tiles that are out with each other, or a wrong scale, give false falls with no warning.** No one turn and shift fits such a map.
- **Trees written at (0, 0) for want of a position can mislead the alignment,** so remove them first.
- **Strangers are matched if `--max-distance` isn't well under the spacing of the trees,** and the search gets slow.
- **Plots that have their own origins and share little may be refused.** Stacking them pairs more trees by luck, and the grid's fit is kept whenever it matches more.
- **Distant plots, strips, transects, the tallest trees and maps without heights need a slight movement,** of up to 10 m each way and 5°. Larger shifts may be found, but a survey of only a dozen trees may then be refused.
- **Unrelated surveys can line up by luck.** In trials on small, dense or narrow plots of unrelated forests, about one comparison in 1,000 still got a table.

### Planted rows and the rule on heights

- **Rows can be mismatched, with no warning, if the heights are all alike or the pairs are few.** Even 100 pairs can be too few. In made-up plantations with evenly spread heights, a fit that was a row off passed [the rule on heights](#the-rule-on-heights) about one time in 4 with 49 pairs, one in 6 with 100, and one in 300 with 400.
- **Planted rows that two surveys only partly share can fit best a row off.** The rule on heights usually refuses that, but it can miss one plot among several, and can't judge a map without heights.
- **A true fit may be refused if heights were measured more roughly than the trees differ.**
- **A blowdown that replaces about half of the tops can fail the rule on heights.**
- **A large plantation with all heights alike can be misaligned.**

### Time and memory

- Such a plantation can take a minute and 7 GB. A dense plot inside a sparse regional survey can take a minute too.
- With 50,000 trees, a `--max-distance` as wide as their spacing takes ten seconds and a gigabyte.

## How the maps are lined up

Three searches look for the turn and shift that lay the later map on the earlier. Each one's answer is scored by the old C module in legacy/, which stands for the station's, and which pairs the trees that are close enough.

- **The triangles** are the main search. Alignments are proposed from triangles of tall trees that have nearly the same sides in both maps, and the best are refined. Plots that are kilometers apart are lined up by swinging the map about one of them until the others fit.
- **The grid** finds the alignment that the old module's own search would. That one is kept whenever it matches more trees, so nobody gets fewer matches than they used to.
- **The pivots** are tried if the triangles miss. A narrow strip, a transect, a survey of only the tallest trees or a map with 0 for every height may have no tall triangles in common with the other survey. So one tree is laid on another as a *pivot*, and its neighbors are swung about it. Pivots start from the grid's pairs, and failing that they try shifts of up to 50 m and turns of up to 5°.

The summary's first line names the search that won, as in "Used the pivots' fit: pivots matched 151, triangles found none, and the grid 86."

### The rule on heights

Planted rows can fit best a row off, so the winning fit is judged by its heights, whichever search found it. The *spread* of some numbers is the largest less the smallest, once they're sorted and a quarter of them (rounded down) are dropped from each end. A fit of 30 pairs or more is refused if the spread of its height changes is greater than both the spread of its earlier heights and that of its later ones, all to the centimeter. A tie passes. The losing fit is never printed in its place, so try a smaller `--grid-shift` if your trees stand in rows.

## Speed

Two surveys of 50,000 trees take 25 to 35 ms on four cores, or about 70 ms on one. They need 16 MB, and a few more for the C code's process. Surveys that the grid can't line up take several times as long, and ones that are refused about ten times. `test/surveys.awk` writes a pair to time. With an outline of 20,000 corners for each, they take about 0.1 s, or under half a second if thousands of edges cross the whole forest.

The answers are those of the plain methods, to the last bit:
- **The grid search** (src/grid.stet) scores only the few trials that could win. A bitmap of the ground near each tree gives a ceiling on the matches of hundreds of shifts at once, and a closer look lowers the ceilings that are left.
- **Trials and refinements** are paired by src/pairing.stet, which follows the C scorer's rule on every core. The C scorer makes the two fits that are compared and reported.
- **Neighbors** come from a table of cells. Where two are equally near and it matters, a k-d tree decides.
- **Places are found in an outline** (src/ground.stet) by halving them again and again, and keeping for each half only the edges that pass by it. A sweep finds edges that touch.
- **A plainly written file** is read in pieces. Anything else goes to the CSV library.

src/main.counts is the compiler's profile. After a large change, take it again with `stet build --profile`.

## What's proved, checked and tested

A *proved* rule holds for every input, and `stet prove` confirms it. A *checked* rule is tested by the program each time that it runs. A *tested* rule has held on the inputs that `stet test --scripts` tries. The proofs are about runs that finish, and none rules out a panic.

**It isn't proved that the alignment is right.** A *fit* is an alignment with the pairs that it makes, and every rule below on distance or ground is about the maps as the winning fit lays them. A poor fit can meet them all and still call standing trees fallen, even just outside the ground that both surveys really saw. [Limits](#limits) has the known ways for that to happen.

### Proved

These hold for every table that's printed:
- It compares the two surveys in the order given, with the outlines and options as they were read.
- Every tree of both surveys is in exactly one row. It's called matched exactly when the winning fit pairs it, and that pair wasn't split.
- With `--max-drop`, the matched rows are exactly the winning fit's pairs that dropped no more than that, under the same alignment. A pair that didn't lose height is never split, and without the option none is.
- A tree is called fallen or appeared only if it meets both conditions under "Outlines": its own survey saw its place or has no outline, and the other survey covers it.
- A survey with no outline covers a place only if three of its trees within `--reach` surround it, and likewise each corner of a square that extends `--max-distance` each way. So it never covers ground beyond its outermost trees, but it may cover a gap between them that nobody surveyed.
- No tree is called fallen or appeared on ground that either outline says wasn't seen, to the millimeter.
- If the other survey has an outline, every unmatched tree that meets both conditions is called fallen or appeared.
- Standard output gets the header and the rows, once, and nothing else. Each row has its own trees' status, ids, position, distance and heights, and its change is the later height less the earlier. src/rows.stet gives the exact bytes.
- The winning fit never has fewer pairs than the grid's, so the grid's is used whenever it has more than the others. It's unchanged but for the pairs that are then split.
- The rule on heights never refuses a fit whose trees all changed by the same amount.
- No shift and turn of the grid beats the grid's fit, **provided that no ceiling was too low.** A *ceiling* is a quick estimate of the most trees that a trial could match, by which the search skips it.

### Checked on every call

It's proved that no table skips these checks:
- No tree is matched twice, or beyond the allowed distance. A wrong answer from the C scorer stops the program. This check is also proved to be right.
- The winning fit matches enough trees, isn't likely to be luck, and passes the rule on heights, all before any pair is split. Otherwise the surveys are refused. That these three checks follow their rules is only tested.

### Only tested

The proofs stop short of these:
- **That the grid's fit is the old module's.** This needs the ceilings to be high enough, and the turns, the scores and the ties to be those of the C code. Tests compare each of those with the C module, and the whole search on the default grid with up to 8,193 trees, on its corners and on unrelated surveys. The whole command is run on plots of 50 hectares that the grid wins.
- **That changes are found.** The proofs would allow every unmatched tree to be called outside if the other survey has no outline, a close pair to be missed, or every comparison to be refused. Tests check that a missing tree inside the shared area is reported, that the C scorer is given both surveys and pairs them closest first, and that the triangles find the right alignment in made-up forests.
- **That awkward surveys line up.** Tests draw distant plots, strips, transects, the tallest trees and maps without heights, with either file first, and expect exactly their true pairs. Their trees stand at least 4 m apart, since closer ones can be swapped.
- **That the matches are the same trees.** The check for luck is a matter of odds, and it can pass a fit that's right in only part of the map. Unrelated plots and planted rows can still be mismatched, as [Limits](#limits) says.
- **That the rule on heights is the one given above.** The whole command is compared with a plain version of it, around 30 pairs and around a tie.
- **That outlines leave the pairs alone,** though the searches are never given them, and that the check for too few matches counts the right trees.
- **Reading:** that the options, the surveys and the outlines hold what the command line and the files say, that a survey in degrees or kilometers is refused, and that an outline is refused exactly when it's bad.
- **The arithmetic that the claims share with the code:** moving a point, measuring a distance, and rounding to the centimeter, the millimeter or the micrometer.
- **That a drop is compared exactly.** The claims compare it with `--max-drop` in floating point, as the code does. Tests check that this agrees with the printed decimals, at the limit and on either side of it.
- **The rest:** the summary's words and numbers, the exit codes, when the pivots are tried and win a tie, and that each other fast method gives the answers of its plain version, which is in the tests.

## Finding your way in the code

Start at src/main.stet. It reads the files by src/input.stet, finds the winning fit by src/search.stet, decides what became of each tree by src/judgment.stet, and prints the table by src/report.stet. NOTES.md lists the rules that a change has to keep.

A module's tests are beside it, in a .tests file of the same name. The tests of the whole command are in src/command/, with a file for each rule, and their larger inputs are in cases/. The scripts in test/ run the built program, mostly at full size.
