// What a whole run comes to.
import ./clock { Tick }
import ./crowding { Densities, History, Jam }
import ./plan { Plan }
import ./route { Route }
import ./simulation { Simulation }
import ./tally { Tally }

pub data Outcome {
  start: Tick,
  end: Tick,
  tallies: List<Tally>,
  peaks: Densities,
  snapshots: List<(Tick, Densities)>,
  jams: List<Jam>,  // The worst comes first.
}

pub fn of(hall: Plan, routes: [Route], snapshot_times: [Tick]) -> Outcome {
  var run = Simulation(hall, routes), history = History(run.crowd.tiling())
  var snapshots = List<(Tick, Densities)>()
  loop {
    if snapshot_times.has(run.now) { snapshots.push((run.now, Densities.of(run.crowd))) }
    if run.is_over() { break }
    run.step()
    history.record(run.crowd, run.now)
  }

  Outcome {
    start: run.start,
    end: run.end,
    tallies: run.tallies,
    peaks: history.peaks,
    snapshots,
    jams: history.jams(hall.floor),
  }
}

pub fn Outcome.missed(self) -> Size { @tallies.sum(each => each.missed()) }

pub fn Outcome.jam_load(self) -> Size { @jams.sum(jam => jam.load) }
