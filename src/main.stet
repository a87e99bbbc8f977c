// hallflow PLAN [OPTIONS]
//
// Moves crowds across an airport floor, and reports where they jam and who misses a gate.
import cli
import cores
import io
import system
import ./clock { Tick }
import ./detours { Routing }
import ./picture
import ./plan { Plan }
import ./plan_file
import ./reach { Walks }
import ./report
import ./route
import ./simulation
import ./study { CrowdingMap, Study }
import ./text_map { Columns }

// Moves crowds across an airport floor, and reports where they jam and who misses a gate.
data Options {
  plan: cli.File,
  open: List<Text>,        // open this door before the run
  at: List<Text>,          // also map the crowd at this time
  detours: Bool,           // let people go round jams
  svg: cli.File?,          // also draw the maps, at full size, in this file
  columns: Columns = 100,  // shrink the printed maps to this width
}

Options is cli.Cli {
  plan as "PLAN", open as "--open DOOR", at as "--at HH:MM", svg as "--svg FILE"
}

// The ways that the command can fail. Each one holds the message for the user.
type Failure = unreachable(Text) | bad_input(Text) | write_failed(Text)

// No run starts unless every passenger has a way to their gate. Nor does a trial with a door shut,
// and none is left out for any other reason.
claim before study.of(hall, doors_to_try, _, _, _, _) {
  reach.can_all_reach(hall) and are_the_doors_to_try(hall, doors_to_try)
}

claim never uses simulation.Simulation.new except [study.of]

// Whether these are just the shut doors, and the open ones that everyone could do without.
spec fn are_the_doors_to_try(hall: Plan, doors: [Size]) -> Bool {
  doors.all(door => door < hall.doors.size) and every door in 0..hall.doors.size {
    doors.has(door)
      == (not hall.doors[door].is_open or reach.can_all_reach(hall.with_door_switched(door)))
  }
}

fn read_plan(file: Path) -> Plan {
  text = io.read_text(file) catch e { fail Failure.bad_input("{e}") }
  plan_file.parse(text) catch e { fail Failure.bad_input("line {e.line}: {e.message}") }
}

// A door that only --open opens becomes ordinary floor, so that it isn't tried shut.
fn open_doors(edit hall: Plan, names: [Text]) {
  for name in Set.of(names) {
    door = hall.doors.find_where(each => each.name == name)
      else fail Failure.bad_input("the plan has no door named {name}")
    if not hall.doors[door].is_open { hall.remove_door(door) }
  }
}

fn snapshot_time(hall: Plan, word: Str) -> Tick {
  time = clock.parse(word) else fail Failure.bad_input("--at {word} isn't a time such as 09:30")
  (start, end) = hall.period()
  if start <= time <= end { return time }
  fail Failure.bad_input(
    "--at {word} is outside the run, which is from {clock.text(start)} to {clock.text(end)}"
  )
}

fn check_access(hall: Plan, walks: Walks) {
  proved require reach.are_walks_of(hall, walks)
  claim succeeds == reach.can_all_reach(hall)
  claim if fails { fails :unreachable(_) }

  for message in reach.unused_and_unreachable(hall, walks) { complain("warning: {message}") }
  messages = reach.stranded(hall, walks)
  if messages.is_empty() { return }
  for message in messages { complain(message) }
  for index, door in hall.doors {
    if not door.is_open and stranded_if_switched(hall, index).is_empty() {
      complain("--open {door.name} would let everyone through")
    }
  }

  fail Failure.unreachable("the run was not started")
}

// Returns the doors that can be tried, and warns of those whose shutting would cut a connection
// off.
fn check_doors(hall: Plan) -> List<Size> {
  claim are_the_doors_to_try(hall, result)

  var doors = List<Size>()
  for index, door in hall.doors {
    messages = if door.is_open { stranded_if_switched(hall, index) } else { [] }
    for message in messages { complain("warning: with door {door.name} shut, {message}") }
    if messages.is_empty() { doors.push(index) }
  }

  doors
}

// Returns a message for each connection that would have no way to its gate with this door switched.
fn stranded_if_switched(hall: Plan, door: Size) -> List<Text> {
  claim result.is_empty() == reach.can_all_reach(hall.with_door_switched(door))

  changed = hall.with_door_switched(door)
  reach.stranded(changed, route.to_each_gate(changed).walks)
}

// A slip in the arguments mustn't replace the plan with its own picture.
fn check_picture_file(options: Options) {
  file = options.svg else return
  is_plan = io.is_same_file(file.path(), options.plan.path()) catch e {
    fail Failure.bad_input("{e}")
  }

  if is_plan { fail Failure.bad_input("--svg names the plan itself") }
}

// Prints the report and saves the picture. It tries both, even if one fails.
fn write_results(text: Str, maps: [CrowdingMap], options: Options) {
  var losses = List<Text>()
  io.write_stdout(text) catch e { losses.push("the output is incomplete: {e}") }
  if options.svg is some(file) {
    io.save(file.path(), picture.svg(maps)) catch e { losses.push("the picture wasn't saved: {e}") }
  }

  if not losses.is_empty() { fail Failure.write_failed(losses.join(", and ")) }
}

fn run(options: Options) {
  // Whatever happens to the report, it doesn't cost the picture. Any other way to print would end
  // the program if its reader went away.
  claim after study.of returned _ { options.svg is none or io.save called }
  claim never uses Stdout except [io.write_stdout]

  var hall = read_plan(options.plan.path())
  check_picture_file(options)
  open_doors(edit hall, options.open)
  snapshot_times = options.at.map(word => snapshot_time(hall, word))
  routes = route.to_each_gate(hall)
  check_access(hall, routes.walks)
  doors_to_try = check_doors(hall)
  for message in hall.closed_gates() + hall.early_waves() { complain("warning: {message}") }
  routing: Routing = if options.detours { :detours } else { :short_way }
  findings = study.of(hall, doors_to_try, routes, snapshot_times, routing, cores.count())
  without_detours: Study? = if options.detours {
    study.of(hall, doors_to_try, routes, [], :short_way, cores.count())
  } else {
    none
  }

  text = report.text(hall, routes, findings, without_detours, options.columns)
  write_results(text, findings.maps(hall), options)
}

// Prints the message on standard error, with any control characters escaped.
fn complain(message: Str) { io.print_error("hallflow: {system.unquoted_line(message)}") }

fn main() -> u8 {
  options = cli.read<Options>("hallflow") catch e { return cli.report(e) }
  run(options) catch failure {
    (exit_code, message) = match failure {
      :unreachable(message) => (u8(1), message)
      :bad_input(message) => (u8(2), message)
      :write_failed(message) => (u8(3), message)
    }

    complain(message)
    return exit_code
  }

  0
}
