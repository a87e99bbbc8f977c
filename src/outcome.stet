// What a whole run comes to.
import ./clock { Tick }
import ./crowding { Densities, History, Jam }
import ./plan { Plan }
import ./route { Route }
import ./simulation { Simulation }
import ./tally { Tally }

pub data Outcome {
  start: Tick,
  end: Tick,
  tallies: List<Tally>,
  peaks: Densities,
  jams: List<Jam>,  // The worst comes first.
}

pub fn of(hall: Plan, routes: [Route]) -> Outcome {
  var run = Simulation(hall, routes), history = History(run.crowd.tiling)
  while not run.is_over() {
    run.step()
    history.record(run.crowd, run.now)
  }

  Outcome {
    start: run.start,
    end: run.end,
    tallies: run.tallies,
    peaks: history.peaks,
    jams: history.jams(hall.floor),
  }
}

pub fn Outcome.missed(self) -> Size { @tallies.sum(each => each.missed()) }
