# Reviews

## 2027-01-08, at f7aa23a

There are three bugs. In each, the program prints a table for a poor alignment, with exit 0 and no warning, and calls dozens of standing trees fallen.

### Bugs

The script at the end writes each input. Run it as shown, and then `tmp/main earlier.csv later.csv`. No tree falls in these surveys. Each keeps its id and grows 0.30 m, and its top wanders under a meter. The later map is turned by at most 0.25° and shifted by (3.4, -2.7). The right answers are what the C scorer pairs when that movement is undone. They have far more pairs than the grid's fit, so the rule that keeps the old alignment doesn't call for these tables.

**1. Two flights that share a narrow strip get false falls, even outside the shared area.**
- Input: `python3 make.py strip 1`. Each flight is 1 km by 2 km, and they share a strip 20 m wide.
- Right: all 400 trees of the strip are matched, and none has fallen or appeared.
- Got: "triangles found none", and **299 matched, 81 fallen, 79 appeared.** 34 of the matches are between different trees. Seeds 1 to 20 gave such a table 18 times.
- Add the later flight's true outline, an area with the corners (983.40, -0.13), (1983.39, 2.48), (1978.16, 2002.48) and (978.16, 1999.86). Trees 24978 and 39495 are then called fallen too, though they stand just west of that flight's edge at x = 980. SPEC.md and rules 3 and 7 of NOTES.md forbid that.

**2. In a survey of two distant plots, only one is lined up.**
- Input: `python3 make.py plots 3`. Each file has two plots of a hectare, 5 km apart, which moved as one.
- Right: all 200 trees are matched, and none has fallen or appeared.
- Got: "triangles matched 111, and the grid 112", and **112 matched, 61 fallen, 57 appeared.** 12 of the matches are between different trees. Seeds 1 to 20 gave such a table 12 times.
- In similar trials, two plots of 25 trees that were 2 km apart went wrong 17 times in 20, and the triangles' fit was often the one printed. Three or four distant plots were often refused as not lining up. Plots 500 m apart were always right.

**3. A survey of only the tallest trees is poorly aligned with a full one.**
- Input: `python3 make.py tallest 1`. On 50 hectares, the earlier survey has the 460 trees over 47 m, and the later has all 5,000.
- Right: all 460 are matched, and none has fallen.
- Got: "triangles found none", and **391 matched, 63 fallen.** 36 of the matches are between different trees. Seeds 1 to 20 gave such a table 14 times.

### For the owner to decide

- **Should a fit that's right in only part of a map be refused?** In a 50-hectare survey made of two tiles that were 4.6 m out with each other, about 1,700 standing trees were called fallen, with no warning. No one turn and shift fits such a map, but matching half of the trees is enough to get a table.
- **Should a split pair near the edge count as a fall?** This is the open question in NOTES.md. On one hectare with 20 tops that dropped 15 m, `--max-drop 5` gave 14 falls, and called the other 6 outside.
- **Should a heavy blowdown be refused?** With half of the tops replaced by trees of 10 to 17 m beneath them, the rule on heights refused the surveys, even with `--max-drop 5`, and advised a smaller `--grid-shift`. With 40% it passed. That's as the tickets ask.

Two limits that you've already accepted still give wrong tables with no warning. Without an outline, an unflown strip 20 m wide gave 75 false falls among its 90 trees. Plantations that fit best a row off got a table 13 times in 50 with 49 trees, and 8 times in 50 with 100.

### What else was tried, with no bug found

- **Independent checks,** on 569 random comparisons with concave outlines and holes, several grids and distances, and coordinates near the limit. The grid's count of pairs was always the C module's. About 39,000 statuses agreed with a plain version of the outlines' rules, given the printed alignment. `--max-drop`, set to one of the table's own drops, kept exactly the right rows, and the summary counted them.
- **Forests with known answers:** 8 to 4,000,000 trees (32 s), up to 1,500 a hectare, turns up to 40°, heavy losses, long transects, a plot inside a larger one, shared corners, strips up to 300 m long, doubled trees, stray rows at (0, 0), and a survey against itself. Unrelated plots of clumped trees got a table 3 times in 1,000, which is within the odds that NOTES.md allows.
- **Files:** a byte-order mark, each kind of line ending, odd ids and numbers, pipes, a link, a folder, empty surveys, a file given twice over or cut short, the program's own table as input, and a full disk. A file that's cut inside its last number is read as it stands.
- **Options** at and past their limits. `--grid-shift 1000000000` is accepted, and was stopped after 20 s on the example, but no real survey needs it.

### make.py

```python
import math, random, sys

case, seed = sys.argv[1:]
random.seed(int(seed))

def stand(count, west, width, depth):
    return [(west + random.uniform(0, width), random.uniform(0, depth), random.uniform(18, 50))
            for _ in range(count)]

if case == "plots":
    trees, degrees = stand(100, 0, 100, 100) + stand(100, 5000, 100, 100), 0.2
    in_earlier = in_later = lambda x, height: True
if case == "strip":
    trees, degrees = stand(40000, 0, 1980, 2000), 0.15
    in_earlier, in_later = lambda x, height: x < 1000, lambda x, height: x > 980
if case == "tallest":
    trees, degrees = stand(5000, 0, 1000, 500), 0.25
    in_earlier, in_later = lambda x, height: height > 47, lambda x, height: True

cos, sin = math.cos(math.radians(degrees)), math.sin(math.radians(degrees))
with open("earlier.csv", "w") as earlier, open("later.csv", "w") as later:
    for file in earlier, later:
        print("id,x,y,height", file=file)
    for id, (x, y, height) in enumerate(trees):
        if in_earlier(x, height):
            print(f"{id},{x:.2f},{y:.2f},{height:.2f}", file=earlier)
        if in_later(x, height):
            x, y = x + random.uniform(-0.7, 0.7), y + random.uniform(-0.7, 0.7)
            x, y = cos * x - sin * y + 3.4, sin * x + cos * y - 2.7
            print(f"{id},{x:.2f},{y:.2f},{height + 0.3:.2f}", file=later)
```

## 2027-01-08, second review, at 41da682

There are four more bugs. Three give a wrong table with exit 0 and no warning, and one is only slow. The code hasn't changed since the review above, so its bugs and questions still stand.

### Bugs

Run make2.py, below, as shown, and then `tmp/main earlier.csv later.csv`. No tree falls in these surveys. Each keeps its id, and its top wanders under a meter. The later map is turned by 0.2° and shifted by (3.4, -2.7). In the first three, the right number of matches is what the C scorer pairs when that movement is undone, and it's more than either search found.

**1. Half of a transect's trees are called fallen when it's compared with a flight that covers all of it.**
- Input: `python3 make2.py transect 5`. The earlier survey has the 293 trees of a belt 10 m by 3 km. The later has the 30,000 of the 300 hectares around it.
- Right: all 293 are matched, and none has fallen.
- Got: "triangles found none", and **142 matched, 148 fallen.** 30 of the matches are between different trees. Seeds 1 to 20 gave such a table 3 times, and were wrongly refused 6 times.
- With only the first 149 trees of earlier.csv, all are matched. With the first 150, the surveys "don't line up".

**2. A plantation whose trees are all given one height has every tree matched with a stranger, and takes a minute and 7 GB.**
- Input: `python3 make2.py planted 1`. There are 50,176 trees, 5 m apart, all 20.00 m tall and later 20.30 m.
- Right: all 50,176 are matched with themselves. A like plantation with varied heights gets that in under a second.
- Got: "Used the triangles' fit", **shifted by (168.55, 105.76), with 38,570 matches, all between different trees.** Seed 3 is much the same, and seed 2 has **13,562 fallen.** Each took nearly a minute and over 7 GB.
- README.md warns that rows can be mismatched when they fit best a row off and their heights are alike. Here the true fit has 11,606 more pairs than the printed one, which is 200 m off.

**3. A survey that has 0 for every height gets hundreds of false falls.**
- Input: `python3 make2.py unmeasured 1`. Both surveys have the same 5,000 trees on 50 hectares. The earlier is a map of positions only, with 0 in the height column, which can't be left out or blank.
- Right: all 5,000 are matched, and none has fallen or appeared.
- Got: "triangles found none", and **4,594 matched, 367 fallen, 365 appeared.** Seeds 1 to 20 gave such a table 6 times.

**4. A dense plot inside a sparse regional survey takes a minute, though its parts take under 3 s together.**
- Input: `python3 make2.py nested 1`. Each file has 40,000 trees over 40 km by 40 km, and a plot of 30,000 on 50 hectares among them.
- Right: a few seconds at most. The sparse trees alone take 0.13 s, and the plot alone 2.4 s.
- Got: all 70,000 matched, after **65 s** on four cores. With 50,000 trees over 10 km by 10 km around the plot, it took 7 s.

### For the owner to decide

- **Should the program warn when the trees are too sparse for `--reach`?** Of 100 real falls, each at least 100 m inside both surveys, the defaults reported 88 at 40 trees a hectare, 47 at 20, 13 at 10, and 2 at 5. README.md says to change `--reach` for sparse trees, but not how sparse, and the summary only counts the rest as outside.
- **Should the grid win by a pair or two?** SPEC.md says so, but in a dense plot its coarse fit gains those pairs from strangers. On a hectare of 600 trees, where each survey missed a fifth, it won 22 times in 40, by one to four pairs. Those tables averaged 32 wrong matches and 2.7 false falls, where the triangles' fit had 13 and 0.3.
- **Should many trees at one position make a bad file?** A tree with no GPS fix is often written at (0, 0). With 2,500 of 50,000 trees there in both surveys, they "don't line up", though the other 47,500 all match alone. With 1,000 they did line up. Two unrelated plots of 20 trees, each with 10 more at (0, 0), got a table 6 times in 10.

The question above, on a fit that's right in only part of a map, also covers a map whose scale is off. On 50 hectares, 0.5% gave 1,290 false falls with no warning, and 1% was refused.

### What else was tried, with no bug found

- **Bad outlines:** 6,000 random polygons, many with corners that touch or line up, from millimeters across to near the limit. Each was refused exactly when a check of every pair of edges said so.
- **The two readers:** 4,000 small files with odd ids, numbers and columns gave the same table and exit code from a file as through a pipe. Lone CRs are refused, even in a file that ends in LF.
- **Running it:** a survey that was replaced again and again during 100 runs always gave one version's table. One core gives the same table as four. The program runs through a link, and says so if main.foreign is missing.
- **Forests with known answers:** `--max-distance` from 0.1 to 15, tops that wander by meters, heights that are off by 5 m or rounded to 10 m, positions in whole meters, surveys that each miss 40% of the trees, loop trails, and a slanting belt of 100,000 trees. Swapped x and y were always refused.
- **Time,** on 50,000 trees: the largest `--reach` took 3.5 s, and `--grid-turn 180 --grid-shift 100` took 5 s.

### make2.py

```python
import math, random, sys

case, seed = sys.argv[1:]
random.seed(int(seed))

def stand(count, corner, width, depth):
    return [(corner + random.uniform(0, width), corner + random.uniform(0, depth), random.uniform(18, 50))
            for _ in range(count)]

in_earlier = lambda y: True
if case == "transect":
    trees, in_earlier = stand(30000, 0, 3000, 1000), lambda y: 500 < y < 510
if case == "nested":
    trees = stand(40000, 0, 40000, 40000) + stand(30000, 20000, 1000, 500)
if case == "planted":
    trees = [(5 * i + random.uniform(-0.3, 0.3), 5 * j + random.uniform(-0.3, 0.3), 20)
             for i in range(224) for j in range(224)]
if case == "unmeasured":
    trees = stand(5000, 0, 1000, 500)

cos, sin = math.cos(math.radians(0.2)), math.sin(math.radians(0.2))
with open("earlier.csv", "w") as earlier, open("later.csv", "w") as later:
    for file in earlier, later:
        print("id,x,y,height", file=file)
    for id, (x, y, height) in enumerate(trees):
        if in_earlier(y):
            print(f"{id},{x:.2f},{y:.2f},{0 if case == 'unmeasured' else height:.2f}", file=earlier)
        x, y = x + random.uniform(-0.5, 0.5), y + random.uniform(-0.5, 0.5)
        x, y = cos * x - sin * y + 3.4, sin * x + cos * y - 2.7
        print(f"{id},{x:.2f},{y:.2f},{height + 0.3:.2f}", file=later)
```
