# Notes

## Rules that must always hold
1. Nobody is lost or counted twice: everyone is waiting to enter, walking or at a gate.
2. No cell ever holds more people than its capacity.
3. Nobody passes through a wall or a shut door, or between two walls that meet at a corner.
4. If my passengers can't reach their gate, I'm told before the run starts.
5. A passenger makes a connection only by reaching their own gate by the time that it closes.
6. What I'm told about another run is what I'd get by making that run myself: with a door opened,
   with a door's `open` deleted so that it's shut, or without `--detours`.
7. I'm warned about a connection's times exactly when its gate has closed by the time that its wave
   starts, or closes more than 20 hours after that. The warning says which.
8. Nobody goes in at an entrance ahead of someone from another wave who reached it in an earlier
   tick.
9. With `--detours`, everyone moves exactly as they do without it until the first jam forms.
10. Detours trap nobody. However jams come and go, everyone gets to their gate if the run is long
    enough.
11. Apart from the table and maps of doors shut, marking a door `open` gives the same report as
    opening it with `--open`.
12. I'm told of the queue at an entrance exactly when, at the end of some tick of the main run, more
    than 80 for each of its cells had landed there and were still outside.
13. Spare floor doesn't jam a straight way or a wide bend, whichever way up it's drawn. A way whose
    gate faces all of its entrance, along a row or a column, passes 60 a minute per meter with any
    empty floor beside it. A right-angled corridor 10 to 30 m wide passes 400 a minute, even where
    that makes a short walk longer.

## Other rules

### The run
- A run lasts from the first wave until the last gate that anyone needs has closed. Whoever isn't at
  their gate by then has missed it.
- People whose gate has closed keep walking to it, and keep taking up room until they get there.
- A gate takes its passengers off the floor as soon as they reach any of its cells, however early.
  To everyone else it's ordinary floor.
- Opposing streams share a gap's flow and trade places, and people in a packed cell give way a
  little, so that streams don't lock.

### Entrances
- A wave's passengers reach their entrance at an even pace. Each of its cells lets them in like a
  one-meter gap.
- All the waves at one mark form one queue, however many cells it has. Its order holds while a jam
  backs up to the entrance, and for people whose gate has closed.
- Waves whose people reached an entrance in the same tick share the room in proportion to those
  people, give or take the rounding of thousandths. A wave's own gates share its turn in proportion
  to all of theirs who are queuing, whenever they came.

### Doors
- A door that `--open` names is open in the trials of the other doors. If it's also marked `open`,
  it's still tried shut.
- A door that only cuts off a gate that nobody needs is tried shut, with no warning.
- The doors opened come before the doors shut. The rows and maps of each are in the plan's order.

### Detours
- People count the wait in a jam whoever is in it, and know nothing of waves to come. Those who are
  queuing take detours too, and so do those whose gate has closed. Any of a gate's places will do.
- Nobody goes a long way round to save a short wait.
- Detours only change which way people head. Every figure and map is then of people who take them,
  apart from "Walk" and those marked "without detours".

### Messages
- A wave is cut off from a gate if any one cell of its entrance is. If it has passengers for that
  gate, the refusal names each door that would, alone, connect everyone. A gate that no wave can
  reach and nobody needs only gets a warning.
- Warnings come before the run, once each, and change neither the report nor the exit code. Their
  order is: gates that nobody needs, doors that would cut passengers off, closed gates, early waves.
  The last two follow the order of the report's connections. A run that's refused can have only the
  first kind.

### The output
- "Walk" is the shortest way from the entrance's farthest cell. "All in by" is the minute by which
  less than half a person was still to come, or `-` if the run ended first.
- A jam is a patch of neighboring cells that were each jammed at some time. It's named by its worst
  cell, counting columns and rows from 1, and the ten worst jams are listed.
- Crowding is measured at the end of each tick. A map that's shrunk shows the most crowded cell of
  each square. A mark is drawn over the crowd, but a jam is drawn over a mark.
- Tables round to a tenth of a person, and show a smaller amount or change as `<0.1`.
- `--at` has to be within the run, and `--svg` may not name the plan.
- If the report or the picture can't be written, the other still is. A reader that stops early, as
  `head` does, counts as output that couldn't be written.
