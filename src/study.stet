// Runs a plan as it stands, and again with each of its doors switched in turn.
import parallel
import ./clock { Tick }
import ./crowding { Densities }
import ./detours { Routing }
import ./outcome { Outcome, Run }
import ./plan { Plan }
import ./route { Routes }

// What a trial does to its door. The tables and maps come in this order.
pub table Action | leaves_door: Str {
  opened         | "open"
  shut           | "shut"
}

// A trial isn't run if it would cut passengers off.
pub type Effect = ran(hall: Plan, result: Outcome) | cut_off

pub data Trial { door_name: Text, action: Action, effect: Effect }

// There's a trial for each of the plan's doors, in the same order.
pub data Study { base: Outcome, trials: List<Trial> }

// Runs take turns on the cores, so that five runs on four cores don't take as long as eight.
const ticks_in_a_turn = 160

// Run 0 is the plan as it stands, and run 1 is of the first door to try.
type Job { number: Size, run: Run?, ticks: Size }
type Progress = paused(Size, Run) | finished(Size, Outcome)

type Agenda {
  core_count: Size,
  started: Size = 0,
  unfinished: Size,
  paused: List<(Size, Run)> = [],
  outcomes: List<Outcome?>,
}

fn Agenda.new(run_count: Size, core_count: Size) -> Agenda {
  Agenda { core_count, unfinished: run_count, outcomes: List.filled_by(run_count, _ => none) }
}

// A run that's under way takes memory, so only the last few take turns. The one that's furthest
// behind goes next.
fn Agenda.next(edit self) -> Job? {
  takes_turns = @core_count < @unfinished < 2 * @core_count
  ticks = if takes_turns { ticks_in_a_turn } else { clock.last_tick }
  if @started < @outcomes.size {
    @started += 1
    return Job { number: @started - 1, run: none, ticks }
  }

  (number, run) = @paused.swap_remove(try @paused.find_min_by(each => each.1.now()))
  Job { number, run, ticks }
}

fn Agenda.note(edit self, take progress: Progress) {
  match take progress {
    :paused(number, run) => @paused.push((number, run))
    :finished(number, result) => {
      @outcomes[number] = result
      @unfinished -= 1
    }
  }
}

// `halls` has a plan for each door to try.
fn Job.work(
  take self,
  hall: Plan,
  halls: [Plan],
  routes: Routes,
  snapshot_times: [Tick],
  routing: Routing,
) -> Progress {
  Job { number, run: resumed, ticks } = take self
  own = if number == 0 { hall } else { halls[number - 1] }
  var run = take resumed
    else if number == 0 {
      Run(hall, routes, snapshot_times, routing)
    } else {
      Run(own, route.to_each_gate(own), [], routing)
    }

  run.advance(ticks)
  if run.is_over() { :finished(number, run.finish(own)) } else { :paused(number, run) }
}

// `doors_to_try` are positions in the plan's `doors`, and leave out just those that would cut
// passengers off. Each run is independent of the rest, so the result doesn't depend on
// `core_count`.
pub fn of(
  hall: Plan,
  doors_to_try: [Size],
  routes: Routes,
  snapshot_times: [Tick],
  routing: Routing,
  core_count: Size,
) -> Study {
  require core_count > 0

  halls = doors_to_try.map(door => hall.with_door_switched(door))
  var agenda = parallel.work_through(
    Agenda(halls.size + 1, core_count),
    at_once: core_count,
    next: (edit agenda) => agenda.next(),
    run: (take job) => job.work(hall, halls, routes, snapshot_times, routing),
    finish: (edit agenda, take progress) => agenda.note(progress),
  )

  var trials = hall.doors.map(door => {
    Trial {
      door_name: door.name,
      action: if door.is_open { :shut } else { :opened },
      effect: :cut_off,
    }
  })

  for at, changed in take halls {
    trials[doors_to_try[at]].effect = :ran(changed, agenda.take_outcome(at + 1))
  }

  Study { base: agenda.take_outcome(0), trials }
}

fn Agenda.take_outcome(edit self, number: Size) -> Outcome {
  @outcomes[number].take() else panic("every run has finished")
}

pub fn Study.trials_of(self, action: Action) -> List<read Trial> {
  var alike = List<read Trial>()
  for trial in @trials {
    if trial.action == action { alike.push(trial) }
  }

  alike
}

pub fn Trial.missed(self) -> Size? {
  if @effect is :ran(_, result) { result.missed() } else { none }
}

pub data CrowdingMap { title: Text, hall: read Plan, densities: read Densities }

// The maps to show: the peak, each snapshot, and then the peak of each trial.
pub fn Study.maps(self, hall: Plan) -> List<CrowdingMap> {
  var maps: List<CrowdingMap> = [
    CrowdingMap { title: "Peak crowding", hall, densities: @base.peaks },
  ]
  for (time, densities) in @base.snapshots {
    maps.push(CrowdingMap { title: "Crowding at {clock.text(time)}", hall, densities })
  }

  for action in Action.all {
    for trial in @trials_of(action) {
      :ran(changed, result) = trial.effect else continue
      title = "Peak crowding with door {trial.door_name} {action.leaves_door}"
      maps.push(CrowdingMap { title, hall: changed, densities: result.peaks })
    }
  }

  maps
}
