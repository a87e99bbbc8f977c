# Notes

## Open questions
- SPEC.md gives no walking speed, cell size or capacity. A cell is taken to be one square meter that
  holds 5 people, who walk at 1.33 m/s and pass a one-meter gap at 80 a minute. These are textbook
  figures for people without luggage. Should a planner be able to set them?
- SPEC.md says that an unreachable gate is reported, but not whether the run goes ahead. It doesn't
  if any passenger needs that gate. A gate that nobody needs only gets a warning.

## Rules that must always hold
1. Nobody is lost or counted twice: everyone is waiting to enter, walking or at a gate.
2. No cell ever holds more people than its capacity.
3. Nobody passes through a wall or a shut door, or between two walls that meet at a corner.
4. If my passengers can't reach their gate, I'm told before the run starts.
5. A passenger makes a connection only by reaching their own gate by the time that it closes.
6. What I'm told about opening a door is what I'd get by running the plan with that door open.
