// What a whole run comes to.
import ./clock { Tick }
import ./plan { Plan }
import ./route { Route }
import ./simulation { Simulation }
import ./tally { Tally }

pub data Outcome { start: Tick, end: Tick, tallies: List<Tally> }

pub fn of(hall: Plan, routes: [Route]) -> Outcome {
  var run = Simulation(hall, routes)
  while not run.is_over() { run.step() }
  Outcome { start: run.start, end: run.end, tallies: run.tallies }
}

pub fn Outcome.missed(self) -> Size { @tallies.sum(each => each.missed()) }
