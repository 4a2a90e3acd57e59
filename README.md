# Same Trees, New Survey

Aligns two maps of treetops, and lists the trees that match, how their heights changed, and the trees that seem to have fallen or appeared.

Alignments are proposed from triangles of tall trees that have nearly the same sides in both maps. The best are refined and scored by the old C module in legacy/. That module's grid search runs too, and its alignment is kept if it matches more trees.

## Running it

Build it with `stet build`, which needs a C compiler. Keep the folder main.foreign beside the program.

    $ tmp/main example/2025.csv example/2026.csv
    status,earlier_id,later_id,x,y,distance,earlier_height,later_height,height_change
    matched,a1,b2,0.00,0.00,0.07,41.20,41.50,0.30
    matched,a2,b4,28.00,3.00,0.28,35.00,35.60,0.60
    matched,a3,b1,31.00,26.00,0.10,47.50,47.80,0.30
    matched,a4,b5,2.00,30.00,0.13,38.40,38.80,0.40
    matched,a5,b3,14.00,12.00,0.21,33.10,31.90,-1.20
    fallen,a6,,20.00,19.00,,29.80,,
    appeared,,b6,8.95,20.95,,,24.30,
    outside,a7,,-15.00,14.00,,36.60,,
    Used the triangles' fit: triangles matched 5, and the grid 5.
    Turned the later survey 2.777 degrees about (18.00, 13.06), and shifted it by (-4.01, 2.26).
    5 matched, 1 fallen, 1 appeared, 1 outside the shared area.

A survey is a CSV file with the columns `id`, `x`, `y` and `height`, in meters, so convert latitude and longitude first. Ids needn't agree between surveys. The table goes to standard output, with positions on the earlier map, and the last three lines go to standard error.

| Option | Default | Meaning |
|-|-|-|
| `--max-distance` | 2 m | How far apart matched treetops may be, once aligned. Keep it well under the spacing of the trees, or any alignment will seem to fit. |
| `--reach` | 30 m | A survey covers a place if three of its trees within this distance surround it. |
| `--grid-shift` | 10 m | How far the old search shifts, each way. |
| `--grid-turn` | 5° | How far the old search turns, each way. |

An unmatched tree is `fallen` or `appeared` only if the other survey covers its place, with `--max-distance` to spare. Otherwise it's `outside`. So the middle of a blowdown that's over 60 m wide is `outside`, like a hole in the map, and a narrower hole counts as surveyed. Change `--reach` if you know better, or if your trees are sparse.

It exits with 1 if the surveys don't line up, with 2 for a bad file or option, and with 3 if the output can't be written.

5,000 trees take 2 seconds and 100,000 take 70, mostly in the old search. With `--grid-shift 0 --grid-turn 0` they take 0.2 and 6 seconds. The triangles aren't limited by those options.

## What's proved, checked and tested

**Proved,** of the comparison that's handed to the report:
- A tree that's fallen or appeared stands in a triangle of the other survey's aligned trees, to the millimeter. So it's never past all of them in any direction.
- The old search is run on both whole surveys, and its alignment is kept, unchanged, whenever the scorer pairs more trees with it.
- Each tree gets one status, and it's matched exactly when it's in a pair.

**Checked on every call** of the C scorer: no tree is matched twice, or beyond the allowed distance. A wrong answer stops the program. It's proved that the check is right, and that no reported fit skips it.

**Only tested:** that bays, holes and the margin at the edge are left out of the shared area; that a missing tree inside it is reported; that the triangles find the right alignment; that unrelated surveys are refused; the C code; and reading and printing.
