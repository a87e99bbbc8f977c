# Reviews

The three bugs below have since been fixed, as have the first review's items 3 and 4.

## 2027-01-07, of bc3a0b7
One bug was found.

### Bug: widening a corridor that has a bend makes people miss their gate
This script writes a corridor that runs 70 m, turns a right angle and runs 70 m more. Its argument is
the width, which grows on the outside of the bend. Run its plan with no options.

    import sys
    w = int(sys.argv[1])
    print("gate G at A closes 10:08\nwave W at a from 10:00 to 10:05 G=2000\nfloor")
    for y in range(w): print("a" + "." * (69 + w))
    for y in range(69): print("#" * 70 + "." * w)
    print("#" * 70 + "A" * w)

**The right answer** is that nobody misses at 20 or 30 m. The walk takes under two minutes, and 400
people come each minute. README.md says that a gap passes 80 a minute for each meter of its width,
and all of them make it when the corridor is just 5 m wide. There's one route and one stream, so
none of README.md's limits covers this.

**The program** reports a jam of 5 per m² on the inside of the bend, with the rest of the corridor
empty, and gives no warning. A corridor of 30 m does worse than one of 3 m:

| Width | 3 m | 5 m | 10 m | 20 m | 30 m |
|-|-|-|-|-|-|
| Missed, of 2,000 | 668.5 | 0 | 0 | 338.1 | 746.1 |
| Person-minutes in jams | | | 0 | 2362.4 | 4278.7 |

It spoils the advice on doors too. Take the 10 m corridor, and draw a door as a strip 10 m wide along
its outside, with the same entrance and gate. The table says that opening it costs `+815.3` misses.
A U-turn is worse: a gap of 16 m that people turn back through passes 271 a minute, and one of 4 m
passes 252. With `--detours`, nobody misses at 20 or 30 m.

### For the owner to decide
Each of these is a stated limit or follows from a stated rule, but could mislead a planner.
1. **With `--detours`, a distant way round is badly underused.** README.md only says that it comes
   into use late. The floor is `aaaaaa`, 15 rows of 210 cells, a wall with gaps at column 4 and
   columns 201 to 206, 15 more rows, and `AAAAAA`. 3,000 land from 10:00 to 10:04, and the gate
   closes at 10:15. 1102.0 miss it, though the way round is a five-minute walk. With the near gap
   walled up, nobody does.
2. **`--detours` can add many misses where there's no other route.** Two corridors of 100 by 8 m lie
   side by side, with a wall between them for the first 92 m. The entrance and the gate span their
   near ends. Of 2,000 who land from 10:00 to 10:05 for 10:08, 126.8 miss with detours and none
   without. At 6 m wide, with 94 m of wall, it's 459.1 against 3.0.
3. **A wave written as 00:18 for 24:18 gets no warning,** and its people are a day early. With a wave
   of 20 at 23:50, one of 200 from 00:18 to 00:30 and a gate that closes at 24:20, nobody misses.
   Written with 24, 167.7 do. The same slip in a gate's time is warned of.
4. **A queue at an entrance isn't a jam.** With 1,000 people in a minute on the floor `a.....A` and
   five minutes to go, 605.0 miss, and the report says "There are no jams".

Two limits that the owner has already accepted still hold. A slanting corridor of 339 m is walked in
the time for 320, and a later flight that joins a jam made 50 of an earlier one miss.

### Tried, with nothing found
- 80,000 random plans with scattered walls, blocks, gaps and narrow corridors, with and without
  `--detours`. None panicked, and everyone got to their gate.
- 3,000 with four doors, each shut, marked `open` or named by `--open`. Rules 10, 12 and 13 held, and
  `cut off` showed just when the plan with that door shut was refused.
- "Walk" against a separate shortest-path search, walking times against "Walk", flow through straight
  gaps and in opposing streams, and the same waves in another order.
- CR LF, a byte order mark, tabs, XML and Chinese characters in names and marks, a door named `open`,
  a plan given twice or cut short, and the edges of times, counts, `--at` and `--columns`.
- `--svg` naming the plan through a symbolic link, a hard link or standard input.
- Floors of 16 million cells as one row, one column (22 s and 2.9 GB) and a winding passage, a maze of
  a million cells, and a day of 200 flights.

## 2027-01-07, a second review, of 51df16e
Two more bugs were found. The code is the same as above, so that review's bug is still open.

### Bug: a crowd that walks straight across an empty hall jams, and misses its gate
This script writes a hall 30 m long, whose width is its argument. The entrance and the gate are each
5 m wide, and face each other. There's no bend, gap or obstacle. Run its plan with no options.

    import sys
    print("gate G at A closes 10:06\nwave W at a from 10:00 to 10:05 G=1500\nfloor\naaaaa")
    for y in range(30): print("." * int(sys.argv[1]))
    print("AAAAA")

**The right answer** is that nobody misses at any of these widths. The walk takes 24 seconds, 300
people come each minute, and by README.md 5 m passes 400. Empty floor beside the way shouldn't slow it.

**The program** squeezes the crowd against the wall, and reports a jam there with no warning. A hall
20 m wide does worse than a passage of 3 m, where 211.0 miss.

| Width | 5 m | 10 m | 15 m | 20 m | 40 m |
|-|-|-|-|-|-|
| Missed, of 1,500 | 0 | 0 | 0 | 248.7 | 462.9 |
| Person-minutes in jams | 0 | 0 | 449.1 | 1191.0 | 815.3 |
| Missed with `--detours` | 0 | 0 | 0 | 0 | 110.3 |

It happens away from walls too. With an entrance and a gate of 10 m in the middle of the 40 m hall,
497.4 of 3,000 miss. With walls along both sides of their way, none do.

### Bug: with `--detours`, people who are going against a queue walk 250 m to save a short wait
Wave V has 33 m to go, through a gap that wave W is queuing for from the other side. Door `far` leads
to a second place of V's gate, 250 m away. Run this script's plan with `--detours --open far`.

    print("gate G at A closes 10:40\ngate H at B closes 10:08\ndoor far at 1")
    print("wave W at a from 10:00 to 10:04 G=1500\nwave V at b from 10:06 to 10:06 H=20\nfloor")
    hall = ("." * 30 + "\n") * 15
    print("aaaaaaBB\n" + hall + "###.\n" + hall + "AAAAAAbb\n#######1\n#######" + "." * 250 + "B")

**The right answer** is that V takes the gap and makes its gate. NOTES.md says that everyone heads the
way that would get them there soonest, and that nobody goes a long way round to save a short wait.
The far way takes over three minutes. With the door shut, and still with `--detours`, 14.9 of the 20
are at the gate within one minute, and `<0.1` miss it.

**The program** sends them the far way, and all 20.0 miss. The table of doors says that opening `far`
costs `+20.0`. They also all miss if the way round is a second gap in the wall, 140 m along.

### For the owner to decide
1. **With `--detours`, the misses can depend on which way up the plan is drawn.** A corridor 10 m wide
   turns a right angle, with 30 m before and after the bend. Each end is a gate and the other gate's
   entrance. 3,000 go each way from 10:00 to 10:10, for 10:13. The plan's eight turns and mirror
   images give from 44.0 to 398.9 misses, and none without detours. So a door's `Change` of a few
   hundred could be chance there, and README.md doesn't say so.
2. **People who go against a packed queue hardly wait.** In the second bug's plan with no options, V
   gets through a one-meter gap and a jam of 5 per m² within a minute, while the last of W take about 15.
   That follows from opposing streams trading places, but it could hide real misses.
3. **An entrance that's drawn several cells deep holds up those who walk over it.** A corridor is 2 m
   wide and about 45 m long. 100 enter at its end from 10:00 to 10:02, for 10:05, and 1,000 land halfway
   along at 10:01. None of the 100 miss if the second entrance is one cell deep, and 44.5 if it's four.
4. **Jams in one place at different times are listed as one.** Waves at 06:00 and 22:00 that each
   clear in three minutes give one jam "From 06:00 Until 22:03", as NOTES.md's rule has it.

### Tried, with nothing found
- 2,973 random buildings with two to four crossing streams of up to 1,000 each, with and without
  `--detours`. None locked, and the slowest took about as long as everyone in single file.
- 8,961 with a light stream. The mean walk was from 2 m under "Walk" to 12 m over it.
- On 992, the picture's floor against the plan, and its jams against the printed map, the table's
  places and areas, and the picture for `--at`.
- The example in all eight turns and mirror images, which agree within half a person. Also equal
  lanes, crossings, a gate in two places and an entrance in two.
- `--svg` naming standard output, a pipe, a folder, nothing or another option. Options that are
  repeated or malformed. Plans in Latin-1 or UTF-16, with CR alone, or with invisible characters.
