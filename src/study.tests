import ./plan_file

// The run lasts for several turns, and each door changes it in its own way.
const three_doors = """
  gate B1 at A closes 10:07
  wave UA12 at a from 10:00 to 10:03 B1=700
  door one at 1
  door two at 2
  door three at 3
  floor
  a..........
  a..........
  #1##2##3##.
  A..........
  A..........
  """

test "taking turns on any number of cores gives what each run gives alone" {
  hall = plan_file.parse(three_doors)
  times: List<Tick> = [602 * 80, 605 * 80]
  findings = of(hall, route.to_each_gate(hall), times, core_count: each(1..=4))
  expect findings.base == run_alone(hall, times)
  expect findings.trials.map(trial => trial.door_name) == ["one", "two", "three"]
  for door, trial in findings.trials { expect trial.result == run_alone(opened(hall, door), []) }
}

fn run_alone(hall: Plan, snapshot_times: [Tick]) -> Outcome {
  var run = Run(hall, route.to_each_gate(hall), snapshot_times)
  while not run.is_over() { run.advance(1) }
  run.finish(hall)
}
