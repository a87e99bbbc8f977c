# Notes

## Open question
May a short walk round a wide bend be over a fifth longer than with a 10 m swing? The swing that
keeps rule 17 adds up to a third, or 6 m, to a light crowd's mean walk of under 30 m from an entrance
of 10 cells or more. For now rule 17 decides. No other walk has been found to grow by over a fifth.

## Rules that must always hold
1. Nobody is lost or counted twice: everyone is waiting to enter, walking or at a gate.
2. No cell ever holds more people than its capacity.
3. Nobody passes through a wall or a shut door, or between two walls that meet at a corner.
4. If my passengers can't reach their gate, I'm told before the run starts.
5. A passenger makes a connection only by reaching their own gate by the time that it closes.
6. What I'm told about opening a door is what I'd get by running the plan with that door open.
7. I'm warned of every connection whose gate has closed by the time that its wave starts, and of no
   other.
8. Nobody goes in at an entrance ahead of someone from another wave who reached it in an earlier
   tick.
9. With `--detours`, everyone moves exactly as they do without it until the first jam forms.
10. Each figure that's given as "without detours" is what I'd get by running without the option.
11. Detours trap nobody. However jams come and go, everyone gets to their gate if the run is long
    enough.
12. Apart from the table and maps of doors shut, marking a door `open` gives the same report as
    opening it with `--open`.
13. The figures for shutting a door are what I'd get by deleting its `open` and running the plan
    with that door shut.
14. I'm warned of every connection whose gate closes more than 20 hours after its wave starts, and
    of no other wave as too early.
15. I'm told of the queue at an entrance exactly when, at the end of some tick of the main run, more
    than 80 for each of its cells had landed there and were still outside.
16. Empty floor beside a straight way never jams a stream of up to 60 a minute per meter. A
    way is straight if its gate faces all of its entrance, along a row or a column.
17. A right-angled corridor 10 to 30 m wide passes 400 a minute with no jam, whichever way up it's
    drawn.

## Other rules
- A run lasts from the first wave until the last gate that anyone needs has closed. Whoever isn't at
  their gate by then has missed it.
- People whose gate has closed keep walking to it, and keep taking up room until they get there.
- A gate takes its passengers off the floor as soon as they reach any of its cells, however early.
  To everyone else it's ordinary floor.
- A wave's passengers reach their entrance at an even pace. Each of its cells lets them in like a
  one-meter gap.
- All the waves at one mark form one queue, however many cells it has. Its order holds while a jam
  backs up to the entrance, and for people whose gate has closed.
- Waves whose people reached an entrance in the same tick share the room in proportion to those
  people, give or take the rounding of thousandths. A wave's own gates share its turn in proportion
  to all of theirs who are queuing, whenever they came.
- An unreachable gate stops the run if any passenger needs it. Otherwise it only gets a warning.
- The warnings about closed gates come before the run, after those about unreachable gates, and in
  the order of the report's connections. Each comes once, however many doors are tried. A run that's
  refused has none, and they change neither the report nor the exit code. The warnings about early
  waves come next, and follow the same rules.
- A wave is cut off from a gate if any one cell of its entrance is. The report then names each door
  that would, alone, connect everyone.
- Opposing streams share a gap's flow and trade places, and people in a packed cell give way a
  little, so that streams don't lock.
- Each shut door is tried alone, on top of those that are marked `open` or that `--open` names.
- Each door that's marked `open` is tried shut, alone, even if `--open` names it too. A door that
  only `--open` opens isn't. The rows and maps are in the plan's order, after those of doors opened.
- If shutting a door would cut passengers off, that one trial isn't run. Its row says `cut off`, it
  has no map, and the exit code is still 0. There's a warning for each of their connections.
  These count as warnings about unreachable gates, and a run that's refused has none. A door that
  only cuts off a gate that nobody needs is tried as usual, with no warning.
- "Walk" is the shortest way from the entrance's farthest cell. "All in by" is the minute by which
  less than half a person was still to come, or `-` if the run ended first.
- A jam is a patch of neighboring cells that were each jammed at some time. It's named by its worst
  cell, counting columns and rows from 1, and the ten worst jams are listed.
- Crowding is measured at the end of each tick of 0.75 s. A map that's shrunk shows the most crowded
  cell of each square. A mark is drawn over the crowd, but a jam is drawn over a mark.
- Tables round to a tenth of a person, and show a smaller amount or change as `<0.1`.
- `--at` has to be within the run, and `--svg` may not name the plan.
- If the report or the picture can't be written, the other still is. A reader that stops early, as
  `head` does, counts as output that couldn't be written.
- With `--detours`, everyone heads the way that would get them to their gate soonest, counting the
  wait in every jam on the floor, whoever is in it, and knowing nothing of waves to come. That goes
  for people who are queuing, and for those whose gate has closed. Any of a gate's places will do.
- Those who'd go against a queue count on trading places with it, so it's only a short wait for
  them, unless they're so many that they have a queue of their own.
- They take a change in the jams into account within 15 seconds, and nobody goes a long way round to
  save a short wait. Within 15 seconds of the last jam clearing, they head as without the option.
- Detours only change which way people head. Every figure and map is then of people who take them,
  apart from "Walk" and those marked "without detours". Messages and exit codes stay the same.
