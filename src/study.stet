// Runs a plan as it stands, and again with each of its shut doors opened in turn, and with its
// normally open doors shut.
import parallel
import ./clock { Tick }
import ./crowding { Densities }
import ./detours { Routing }
import ./outcome { Outcome, Run }
import ./plan { Door, Plan }
import ./reach
import ./route { Routes }

pub data Trial { door_name: Text, hall: Plan, result: Outcome }
pub data Study { base: Outcome, opened: List<Trial>, shut: List<Trial> }

// Runs take turns on the cores, so that five runs on four cores don't take as long as eight.
const ticks_in_a_turn = 160

// Run 0 is the plan as it stands, and run 1 is the first trial.
type Job { number: Size, run: Run?, ticks: Size }
type Progress = paused(Size, Run) | finished(Size, Outcome)

type Agenda {
  core_count: Size,
  started: Size = 0,
  unfinished: Size,
  paused: List<(Size, Run)> = [],
  outcomes: List<Outcome?>,
}

fn Agenda.new(run_count: Size, core_count: Size) -> Agenda {
  Agenda { core_count, unfinished: run_count, outcomes: List.filled_by(run_count, _ => none) }
}

// A run that's under way takes memory, so only the last few take turns. The one that's furthest
// behind goes next.
fn Agenda.next(edit self) -> Job? {
  takes_turns = @core_count < @unfinished < 2 * @core_count
  ticks = if takes_turns { ticks_in_a_turn } else { clock.last_tick }
  if @started < @outcomes.size {
    @started += 1
    return Job { number: @started - 1, run: none, ticks }
  }

  (number, run) = @paused.swap_remove(try @paused.find_min_by(each => each.1.now()))
  Job { number, run, ticks }
}

fn Agenda.note(edit self, take progress: Progress) {
  match take progress {
    :paused(number, run) => @paused.push((number, run))
    :finished(number, result) => {
      @outcomes[number] = result
      @unfinished -= 1
    }
  }
}

// `halls` has the plan of each trial.
fn Job.work(
  take self,
  hall: Plan,
  halls: [Plan],
  routes: Routes,
  snapshot_times: [Tick],
  routing: Routing,
) -> Progress {
  Job { number, run: resumed, ticks } = take self
  own = if number == 0 { hall } else { halls[number - 1] }
  var run = take resumed
    else if number == 0 {
      Run(hall, routes, snapshot_times, routing)
    } else {
      Run(own, route.to_each_gate(own), [], routing)
    }

  run.advance(ticks)
  if run.is_over() { :finished(number, run.finish(own)) } else { :paused(number, run) }
}

// Each of `doors_to_shut` is a position in the plan's `normally_open`. Each run is independent of
// the rest, so the result doesn't depend on `core_count`.
pub fn of(
  hall: Plan,
  doors_to_shut: [Size],
  routes: Routes,
  snapshot_times: [Tick],
  routing: Routing,
  core_count: Size,
) -> Study {
  require core_count > 0

  var halls = List.filled_by(hall.doors.size, door => opened(hall, door))
  for door in doors_to_shut { halls.push(shut(hall, door)) }
  var agenda = parallel.work_through(
    Agenda(halls.size + 1, core_count),
    at_once: core_count,
    next: (edit agenda) => agenda.next(),
    run: (take job) => job.work(hall, halls, routes, snapshot_times, routing),
    finish: (edit agenda, take progress) => agenda.note(progress),
  )

  doors = hall.doors + doors_to_shut.map(door => hall.normally_open[door])
  var trials = List<Trial>()
  for at, changed in take halls {
    trials.push(Trial {
      door_name: doors[at].name,
      hall: changed,
      result: agenda.take_outcome(at + 1),
    })
  }

  shut_trials = trials.split_off(hall.doors.size)
  Study { base: agenda.take_outcome(0), opened: trials, shut: shut_trials }
}

fn Agenda.take_outcome(edit self, number: Size) -> Outcome {
  @outcomes[number].take() else panic("every run has finished")
}

pub fn Study.trial_of(self, door: Door) -> read Trial? {
  @opened.first_where(trial => trial.door_name == door.name)
    else @shut.first_where(trial => trial.door_name == door.name)
}

pub data CrowdingMap { title: Text, hall: read Plan, densities: read Densities }

// The maps to show: the peak, each snapshot, and then the peak of each trial.
pub fn Study.maps(self, hall: Plan) -> List<CrowdingMap> {
  var maps: List<CrowdingMap> = [
    CrowdingMap { title: "Peak crowding", hall, densities: @base.peaks },
  ]
  for (time, densities) in @base.snapshots {
    maps.push(CrowdingMap { title: "Crowding at {clock.text(time)}", hall, densities })
  }

  for trial in @opened { maps.push(trial.map("open")) }
  for trial in @shut { maps.push(trial.map("shut")) }
  maps
}

fn Trial.map(self, state: Str) -> CrowdingMap {
  title = "Peak crowding with door {@door_name} {state}"
  CrowdingMap { title, hall: @hall, densities: @result.peaks }
}

fn opened(hall: Plan, door: Size) -> Plan {
  var changed = copy hall
  changed.open_door(door)
  changed
}

pub fn shut(hall: Plan, door: Size) -> Plan {
  var changed = copy hall
  changed.shut_door(door)
  changed
}

// Returns the names of the doors that would each, alone, let every passenger reach their gate.
pub fn doors_that_connect(hall: Plan) -> List<Text> {
  var names = List<Text>()
  for index, door in hall.doors {
    changed = opened(hall, index)
    if reach.stranded(changed, route.to_each_gate(changed).walks).is_empty() {
      names.push(door.name)
    }
  }

  names
}
