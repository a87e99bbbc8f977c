// What a whole run comes to.
import ./clock { Tick }
import ./crowding { Densities, History, Jam }
import ./detours { Routing }
import ./plan { Plan }
import ./route { Routes }
import ./simulation { Simulation }
import ./tally { Tally }

pub data Outcome {
  start: Tick,
  end: Tick,
  tallies: List<Tally>,
  peaks: Densities,
  snapshots: List<(Tick, Densities)>,
  jams: List<Jam>,                  // The worst comes first.
  longest_queues: Map<Char, Size>,  // By the mark of each entrance.
}

// A run that's under way, and what has been seen of it so far.
pub type Run {
  simulation: Simulation,
  history: History,
  snapshot_times: List<Tick>,
  snapshots: List<(Tick, Densities)> = [],
}

pub fn Run.new(hall: Plan, routes: Routes, snapshot_times: [Tick], routing: Routing) -> Run {
  simulation = Simulation(hall, routes, routing)
  var run = Run { history: History(simulation.crowd.tiling()), simulation, snapshot_times }
  run.take_snapshot()
  run
}

pub fn Run.now(self) -> Tick { @simulation.now }

pub fn Run.is_over(self) -> Bool { @simulation.is_over() }

// Goes on for this many ticks, or to the end if that's sooner.
pub fn Run.advance(edit self, ticks: Size) {
  for _ in 0..min(ticks, @simulation.end - @now()) {
    @simulation.step()
    @history.record(@simulation.crowd, @now())
    @take_snapshot()
  }
}

fn Run.take_snapshot(edit self) {
  if @snapshot_times.has(@now()) { @snapshots.push((@now(), Densities.of(@simulation.crowd))) }
}

pub fn Run.finish(take self, hall: Plan) -> Outcome {
  require @is_over()

  Outcome {
    start: @simulation.start,
    end: @simulation.end,
    jams: @history.jams(hall.floor),
    longest_queues: @simulation.longest_queues(),
    tallies: @simulation.tallies,
    peaks: @history.peaks,
    snapshots: @snapshots,
  }
}

pub fn Outcome.missed(self) -> Size { @tallies.sum(each => each.missed()) }

pub fn Outcome.jam_load(self) -> Size { @jams.sum(jam => jam.load) }
