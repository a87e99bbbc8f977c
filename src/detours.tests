import ./plan_file
import ./simulation { Simulation }
import ./tally { Tally }

fn run_of(text: Str, routing: Routing) -> Simulation {
  hall = plan_file.parse(text)
  Simulation(hall, route.to_each_gate(hall), routing)
}

fn tallies_of(text: Str, routing: Routing) -> List<Tally> {
  var run = run_of(text, routing)
  while not run.is_over() { run.step() }
  run.tallies
}

// The ticket's hall, which a wall divides. Its gaps are by column, counting from 1.
fn divided_hall(gaps: [Int], width: Size = 30) -> Text {
  half = "{".".repeat(width)}\n".repeat(15)
  wall = List.filled_by(width, x => if gaps.has(x + 1) { "." } else { "#" }).join("")
  "floor\naaaaaa\n{half}{wall}\n{half}AAAAAA\n"
}

// How many of 900 miss their gate in that hall, in tenths of a person, without detours and with.
fn tenths_missed(gaps: [Int], wave_ends: Str, gate_closes: Str) -> (Int, Int) {
  text = "gate G at A closes {gate_closes}\nwave W at a from 10:00 to {wave_ends} G=900\n"
    + divided_hall(gaps)
  tenths = Routing.all.map(routing => (tallies_of(text, routing)[0].missed() + 50) / 100)
  (tenths[0], tenths[1])
}

test "with one gap, detours change little" {
  set_time_limit(120s)
  (today, with_detours) = tenths_missed([4], "10:04", "10:08")
  expect today == 2922 and (with_detours - today).abs() <= 150
}

test "a second gap 20 m away takes its share" {
  set_time_limit(120s)
  (today, with_detours) = tenths_missed([4, 24], "10:04", "10:08")
  expect today == 2920 and with_detours < 100
}

test "a wide gap that's farther takes most of the crowd" {
  set_time_limit(120s)
  (today, with_detours) = tenths_missed([4, 25, 26, 27, 28, 29, 30], "10:04", "10:06")
  expect today == 4520 and with_detours < 100
}

test "a crowd spreads over eight lanes" {
  set_time_limit(120s)
  (today, with_detours) = tenths_missed([3, 6, 9, 12, 15, 18, 21, 24], "10:00", "10:04")
  expect today == 3365 and with_detours < 100
}
