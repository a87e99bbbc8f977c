import random
import ./plan_file
import ./runs { outcome_of }
import ./samples { any_plan, marked_open }

// The run lasts for several turns, and each door changes it in its own way.
const three_doors = """
  gate B1 at A closes 10:07
  wave UA12 at a from 10:00 to 10:03 B1=700
  door one at 1
  door two at 2
  door three at 3
  floor
  a..........
  a..........
  #1##2##3##.
  A..........
  A..........
  """

fn all_doors(count: Size) -> List<Size> { List.filled_by(count, door => Size(door)) }

// Expects that a trial was run on this plan's floor, and came to what a run of this plan does.
fn expect_run_of(trial: Trial, expected: Plan, routing: Routing) {
  :ran(hall, result) = trial.effect else panic("door {trial.door_name} wasn't tried")
  expect hall.floor == expected.floor and result == outcome_of(expected, routing)
}

test "taking turns on any number of cores gives what each run gives alone" {
  hall = plan_file.parse(three_doors)
  times: List<Tick> = [602 * 80, 605 * 80]
  findings =
    of(hall, all_doors(3), route.to_each_gate(hall), times, :short_way, core_count: each(1..=4))
  expect findings.base == outcome_of(hall, :short_way, times)
  expect findings.trials.map(trial => trial.door_name) == ["one", "two", "three"]
  for door, trial in findings.trials {
    expect_run_of(trial, hall.with_door_switched(door), :short_way)
  }
}

// What a planner would get by redrawing the plan, with floor in place of a door.
fn without_door(text: Str, door: Size) -> Plan {
  (header, some(grid)) = text.cut_text("floor\n") else panic("a plan has a floor")
  header_without = header.replace("door D{door} at {door}\n", "")
  plan_file.parse("{header_without}floor\n{grid.replace("{door}", ".")}")
}

type DoorCount = Int where 1 <= it <= 6
type CoreCount = Int where 1 <= it <= 4

test "on any plan, a door's trial is the run of a plan that has floor there" (
  doors: DoorCount,
  core_count: CoreCount,
  routing: Routing,
  seed: u64,
) {
  set_time_limit(120s)
  var rng = random.new(seed)
  text = any_plan(edit rng, doors)
  trace(text)
  hall = plan_file.parse(text)
  times: List<Tick> = [hall.period().0, hall.period().1]
  findings = of(hall, all_doors(doors), route.to_each_gate(hall), times, routing, core_count)
  expect findings.base == outcome_of(hall, routing, times)
  expect findings.trials.size == doors
  for door, trial in findings.trials {
    expect trial.door_name == "D{door}" and trial.action == :opened
    expect_run_of(trial, without_door(text, door), routing)
  }
}

test "on any plan, each trial is the run of a plan in which only that door is changed" (
  doors: DoorCount,
  core_count: CoreCount,
  routing: Routing,
  seed: u64,
) {
  set_time_limit(120s)
  var rng = random.new(seed)
  all_shut = any_plan(edit rng, doors)
  marked = all_doors(doors).filter(_ => rng.below(3) > 0)
  text = marked_open(all_shut, marked)
  trace(text)
  hall = plan_file.parse(text)
  to_try = all_doors(doors).filter(door => not marked.has(door) or rng.below(4) > 0)
  findings = of(hall, to_try, route.to_each_gate(hall), [], routing, core_count)
  expect findings.base == outcome_of(hall, routing) and findings.trials.size == doors
  for door, trial in findings.trials {
    expect trial.door_name == "D{door}" and (trial.action is :shut) == marked.has(door)
    if not to_try.has(door) {
      expect trial.effect is :cut_off
      continue
    }

    then_open = if marked.has(door) { marked.filter(each => each != door) } else { marked + [door] }
    expect_run_of(trial, plan_file.parse(marked_open(all_shut, then_open)), routing)
  }
}

// In a test, `work_through` ends each job before it takes the next. So this stands in for it, with
// a job under way on each core.
test "runs that take turns at the same time may end their turns in any order" (
  doors: DoorCount,
  core_count: CoreCount,
  routing: Routing,
  seed: u64,
) {
  set_time_limit(120s)
  var rng = random.new(seed)
  text = any_plan(edit rng, doors)
  trace(text)
  hall = plan_file.parse(text)
  halls = List.filled_by(doors, door => hall.with_door_switched(door))
  routes = route.to_each_gate(hall)
  times: List<Tick> = [hall.period().1]
  var agenda = Agenda(doors + 1, core_count), under_way = List<Job>()
  loop {
    while under_way.size < core_count and agenda.next() is some(job) { under_way.push(job) }
    if under_way.is_empty() { break }
    job = under_way.swap_remove(rng.below(under_way.size))
    agenda.note(job.work(hall, halls, routes, times, routing))
  }

  expect agenda.unfinished == 0 and agenda.take_outcome(0) == outcome_of(hall, routing, times)
  for door in 0..doors {
    expect agenda.take_outcome(door + 1) == outcome_of(without_door(text, door), routing)
  }
}
