# Reviews

## 2027-01-07, of bc3a0b7
One bug was found.

### Bug: widening a corridor that has a bend makes people miss their gate
This script writes a corridor that runs 70 m, turns a right angle and runs 70 m more. Its argument is
the width, which grows on the outside of the bend. Run its plan with no options.

    import sys
    w = int(sys.argv[1])
    print("gate G at A closes 10:08\nwave W at a from 10:00 to 10:05 G=2000\nfloor")
    for y in range(w): print("a" + "." * (69 + w))
    for y in range(69): print("#" * 70 + "." * w)
    print("#" * 70 + "A" * w)

**The right answer** is that nobody misses at 20 or 30 m. The walk takes under two minutes, and 400
people come each minute. README.md says that a gap passes 80 a minute for each meter of its width,
and all of them make it when the corridor is just 5 m wide. There's one route and one stream, so
none of README.md's limits covers this.

**The program** reports a jam of 5 per m² on the inside of the bend, with the rest of the corridor
empty, and gives no warning. A corridor of 30 m does worse than one of 3 m:

| Width | 3 m | 5 m | 10 m | 20 m | 30 m |
|-|-|-|-|-|-|
| Missed, of 2,000 | 668.5 | 0 | 0 | 338.1 | 746.1 |
| Person-minutes in jams | | | 0 | 2362.4 | 4278.7 |

It spoils the advice on doors too. Take the 10 m corridor, and draw a door as a strip 10 m wide along
its outside, with the same entrance and gate. The table says that opening it costs `+815.3` misses.
A U-turn is worse: a gap of 16 m that people turn back through passes 271 a minute, and one of 4 m
passes 252. With `--detours`, nobody misses at 20 or 30 m.

### For the owner to decide
Each of these is a stated limit or follows from a stated rule, but could mislead a planner.
1. **With `--detours`, a distant way round is badly underused.** README.md only says that it comes
   into use late. The floor is `aaaaaa`, 15 rows of 210 cells, a wall with gaps at column 4 and
   columns 201 to 206, 15 more rows, and `AAAAAA`. 3,000 land from 10:00 to 10:04, and the gate
   closes at 10:15. 1102.0 miss it, though the way round is a five-minute walk. With the near gap
   walled up, nobody does.
2. **`--detours` can add many misses where there's no other route.** Two corridors of 100 by 8 m lie
   side by side, with a wall between them for the first 92 m. The entrance and the gate span their
   near ends. Of 2,000 who land from 10:00 to 10:05 for 10:08, 126.8 miss with detours and none
   without. At 6 m wide, with 94 m of wall, it's 459.1 against 3.0.
3. **A wave written as 00:18 for 24:18 gets no warning,** and its people are a day early. With a wave
   of 20 at 23:50, one of 200 from 00:18 to 00:30 and a gate that closes at 24:20, nobody misses.
   Written with 24, 167.7 do. The same slip in a gate's time is warned of.
4. **A queue at an entrance isn't a jam.** With 1,000 people in a minute on the floor `a.....A` and
   five minutes to go, 605.0 miss, and the report says "There are no jams".

Two limits that the owner has already accepted still hold. A slanting corridor of 339 m is walked in
the time for 320, and a later flight that joins a jam made 50 of an earlier one miss.

### Tried, with nothing found
- 80,000 random plans with scattered walls, blocks, gaps and narrow corridors, with and without
  `--detours`. None panicked, and everyone got to their gate.
- 3,000 with four doors, each shut, marked `open` or named by `--open`. Rules 10, 12 and 13 held, and
  `cut off` showed just when the plan with that door shut was refused.
- "Walk" against a separate shortest-path search, walking times against "Walk", flow through straight
  gaps and in opposing streams, and the same waves in another order.
- CR LF, a byte order mark, tabs, XML and Chinese characters in names and marks, a door named `open`,
  a plan given twice or cut short, and the edges of times, counts, `--at` and `--columns`.
- `--svg` naming the plan through a symbolic link, a hard link or standard input.
- Floors of 16 million cells as one row, one column (22 s and 2.9 GB) and a winding passage, a maze of
  a million cells, and a day of 200 flights.
