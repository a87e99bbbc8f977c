// Starts and runs plans, for the tests of several modules.
import ./clock { Tick }
import ./detours { Routing }
import ./outcome { Outcome, Run }
import ./plan { Plan }
import ./route
import ./simulation { Simulation }

pub fn started(hall: Plan, routing: Routing = :short_way) -> Simulation {
  Simulation(hall, route.to_each_gate(hall), routing)
}

// This goes a tick at a time, so that a study's longer turns can be checked against it.
pub fn outcome_of(
  hall: Plan,
  routing: Routing = :short_way,
  snapshot_times: [Tick] = [],
) -> Outcome {
  var run = Run(hall, route.to_each_gate(hall), snapshot_times, routing)
  while not run.is_over() { run.advance(1) }
  run.finish(hall)
}
