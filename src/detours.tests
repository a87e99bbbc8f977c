import random
import ./crowding { Densities }
import ./plan_file { parse }
import ./runs { outcome_of, started }
import ./samples { any_plan, any_way_up, repeated }
import ./simulation { Simulation }

// A hall with a wall across it, halfway from `a` to `A`. The gaps are by column, counting from 1.
fn divided_hall(gaps: [Int], width: Size = 30) -> Text {
  half = "{".".repeat(width)}\n".repeat(15)
  wall = List.filled_by(width, x => if gaps.has(x + 1) { "." } else { "#" }).join("")
  "floor\naaaaaa\n{half}{wall}\n{half}AAAAAA\n"
}

// How many of 900 miss their gate in that hall, in tenths of a person, without detours and with.
fn tenths_missed(gaps: [Int], wave_ends: Str, gate_closes: Str) -> (Int, Int) {
  text = "gate G at A closes {gate_closes}\nwave W at a from 10:00 to {wave_ends} G=900\n"
    + divided_hall(gaps)
  tenths = Routing.all.map(routing => (outcome_of(parse(text), routing).missed() + 50) / 100)
  (tenths[0], tenths[1])
}

test "with one gap, detours change little" {
  set_time_limit(120s)
  (without, with_detours) = tenths_missed([4], "10:04", "10:08")
  expect without == 2923 and (with_detours - without).abs() <= 150
}

test "a second gap 20 m away takes its share" {
  set_time_limit(120s)
  (without, with_detours) = tenths_missed([4, 24], "10:04", "10:08")
  expect without == 2920 and with_detours < 100
}

test "a wide gap that's farther takes most of the crowd" {
  set_time_limit(120s)
  (without, with_detours) = tenths_missed([4, 25, 26, 27, 28, 29, 30], "10:04", "10:06")
  expect without == 4520 and with_detours < 100
}

test "a crowd spreads over eight lanes" {
  set_time_limit(120s)
  (without, with_detours) = tenths_missed([3, 6, 9, 12, 15, 18, 21, 24], "10:00", "10:04")
  expect without == 3353 and with_detours < 100
}

// The most people who are ever in a cell of a way round, in a plan that has to have a jam to avoid.
fn peak_on_detour(text: Str, cell: Cell) -> Int {
  result = outcome_of(parse(text), :detours)
  expect not result.jams.is_empty()
  result.peaks.at(cell)
}

test "a gap 100 m away isn't used to save a short wait, but is to save a long one" {
  set_time_limit(120s)
  (gate, far_gap) = ("gate G at A closes 10:08", Cell { x: 103, y: 16 })
  hall = divided_hall([4, 104], width: 104)
  expect peak_on_detour("{gate}\nwave W at a from 10:00 to 10:01 G=150\n{hall}", far_gap) == 0
  expect peak_on_detour("{gate}\nwave W at a from 10:00 to 10:04 G=900\n{hall}", far_gap) >= 500
}

// The entrance is packed at once, but its 100 people are all through in 100 ticks.
test "a packed jam of a few people isn't taken for a long wait" {
  text = "gate G at A closes 0:05\nwave W at a from 0:00 to 0:00 G=100\nfloor\n"
    + "A{".".repeat(200)}{"a".repeat(20)}.A"
  expect peak_on_detour(text, Cell { x: 190, y: 0 }) == 0
}

// Wave `steady` enters at column 31, and its gate is 14 m to the right or 30 m to the left. From
// 0:01, two busloads for another gate jam the way to the right.
fn fork(gate_closes: Str, walkers: Int) -> Text {
  """
    gate G at A closes {gate_closes}
    gate H at B closes 0:08
    wave steady at t from 0:00 to 0:08 G={walkers}
    wave one at a from 0:01 to 0:01 H=100
    wave two at b from 0:01 to 0:01 H=100
    floor
    A{".".repeat(29)}t.......aa..bBA
    """
}

test "people turn within 15 seconds of a jam, and back once it has cleared, even if they're late" {
  var run = started(parse(fork(gate_closes: each("0:08", "0:00"), walkers: 64)), :detours)
  var jammed_at = List<Int>(), going_left_at = List<Int>()
  while not run.is_over() {
    run.step()
    if not crowding.jammed_cells(run.crowd).is_empty() { jammed_at.push(run.now) }
    if run.crowd.fill_at(Cell { x: 29, y: 0 }) > 0 { going_left_at.push(run.now) }
  }

  ([formed, .., cleared], [turned, .., turned_back]) =
    (jammed_at, going_left_at) else panic("there's a jam, and some go round it")
  expect formed < turned <= formed + 20
  expect turned_back <= cleared + 20
}

// They have all joined the queue for the near gate when the busloads land ahead of them.
test "people who are queuing leave for a quicker way" {
  text = """
    gate G at A closes 0:04
    gate H at B closes 0:04
    wave first at t from 0:00 to 0:00 G=130
    wave one at a from 0:01 to 0:01 H=400
    wave two at b from 0:01 to 0:01 H=400
    floor
    {"#".repeat(100)}tttt
    {"#".repeat(100)}tttt
    A{".".repeat(99)}tttt.aa.bBA
    """
  var run = started(parse(text), :detours)
  for _ in 0..80 { run.step() }
  expect run.tallies[0].waiting == 0 and run.crowd.fill_at(Cell { x: 90, y: 2 }) == 0
  expect outcome_of(parse(text), :short_way).tallies[0].missed() > 20_000
  expect outcome_of(parse(text), :detours).tallies[0].missed() < 10_000
}

fn are_alike(one: Simulation, other: Simulation) -> Bool {
  one.tallies == other.tallies and Densities.of(one.crowd) == Densities.of(other.crowd)
}

test "on any plan, everyone moves as without detours until the first jam forms" (seed: u64) {
  set_time_limit(120s)
  var rng = random.new(seed)
  text = any_plan(edit rng, door_count: 0)
  trace(text)
  var plain = started(parse(text), :short_way), run = started(parse(text), :detours)
  while not plain.is_over() and crowding.jammed_cells(plain.crowd).is_empty() {
    plain.step()
    run.step()
    expect are_alike(run, plain)
  }
}

test "on any timetable, a straight passage with no other way gives the same figures" (seed: u64) {
  set_time_limit(120s)
  var rng = random.new(seed)
  var cells = List.filled(rng.below(30), ".") + ["A", "B", "a", "a", "b", "c"], text = ""
  rng.shuffle(edit cells)
  for wave in ["a", "b", "c"] {
    from = rng.below(3)
    text.add("wave {wave} at {wave} from 0:0{from} to 0:0{from + rng.below(2)}")
    text.add(" A={1 + rng.below(100)} B={1 + rng.below(100)}\n")
  }

  text.add("gate A at A closes 0:03\ngate B at B closes 0:05\nfloor\n")
  text.add(cells.join(["", "\n"][rng.below(2)]))
  trace(text)
  var plain = started(parse(text), :short_way), run = started(parse(text), :detours)
  while not plain.is_over() {
    plain.step()
    run.step()
    expect are_alike(run, plain)
  }
}

// A ring of corridors with a few rooms, where waves for three gates come and go in both directions.
fn any_ring(edit rng: random.Rng) -> Text {
  (width, height) = (6 + rng.below(19), 3 + rng.below(6))
  var rows = List.filled_by(height, y => {
    List.filled_by(width, x => if 0 < x < width - 1 and 0 < y < height - 1 { "#" } else { "." })
  })

  for _ in 0..rng.below(4) {
    (left, across, down) = (rng.below(width - 4), 1 + rng.below(4), 1 + rng.below(height))
    for y in 0..down {
      for x in left..left + across { rows[y][x] = "." }
    }
  }

  var cells = List
    .filled_by(width * height, at => Cell { x: at % width, y: at / width })
    .filter(cell => rows[cell.y][cell.x] == ".")
  rng.shuffle(edit cells)
  for at, mark in ["A", "B", "C", "a", "b", "c", "A", "a", "b"] {
    rows[cells[at].y][cells[at].x] = mark
  }

  var text = ""
  for (gate, entrance) in [("A", "a"), ("B", "b"), ("C", "c")] {
    text.add("gate {gate} at {gate} closes 1:00\n")
    for wave in 0..2 {
      from = rng.below(4)
      text.add("wave {gate}{wave} at {entrance} from 0:0{from} to 0:0{from + rng.below(2)}")
      text.add(" {gate}={1 + rng.below(100)}\n")
    }
  }

  "{text}floor\n{rows.map(row => row.join("")).join("\n")}"
}

test "however jams come and go on a ring, everyone gets to their gate" (seed: u64) {
  set_time_limit(120s)
  var rng = random.new(seed)
  text = any_ring(edit rng)
  trace(text)
  var run = started(parse(text), :detours)
  while run.tallies.any(each => each.missed() > 0) {
    expect not run.is_over()
    run.step()
  }
}

// Those from `a` to `A` and those from `b` to `B` meet at a gap of one meter. `B` has a second
// place 250 m away.
fn hall_with_a_far_gate() -> List<Text> {
  half = repeated(".".repeat(30), 15)
  ["aaaaaaBB"] + half + ["###."] + half + ["AAAAAAbb", "#######.", "#######{".".repeat(250)}B"]
}

// Here the way round is a second gap.
fn hall_with_a_far_gap() -> List<Text> {
  half = repeated(".".repeat(144), 15)
  ["aaaaaaBB"] + half + ["###.{"#".repeat(135)}."] + half + ["AAAAAAbb"]
}

test "nobody walks 250 m, or to a gap 140 m along, to avoid a queue that they'd go against" {
  set_time_limit(120s)
  text = """
    gate G at A closes 10:08
    gate H at B closes 10:08
    wave W at a from 10:00 to 10:04 G=1500
    wave V at b from 10:06 to 10:06 H=20
    floor
    {each(hall_with_a_far_gate(), hall_with_a_far_gap()).join("\n")}
    """
  expect outcome_of(parse(text), :detours).tallies[1].missed() < 1000
  expect outcome_of(parse(text), :short_way).tallies[1].missed() < 100
}

test "in any hall, a few who go against a queue don't set off on a long way round" (seed: u64) {
  set_time_limit(120s)
  var rng = random.new(seed)
  (lands, half) = (2 + rng.below(3), repeated(".".repeat(8 + rng.below(23)), 4 + rng.below(12)))
  rows = ["aaaaaaBB"]
    + half
    + ["#".repeat(rng.below(6)) + ".".repeat(1 + rng.below(2))]
    + half
    + ["AAAAAAbb", "#######.", "#######{".".repeat(60)}F{".".repeat(139)}B"]
  text = """
    gate milestone at F closes 0:01
    gate G at A closes 0:01
    gate H at B closes 0:0{lands + 2}
    wave W at a from 0:00 to 0:0{rng.below(4)} G=1500
    wave V at b from 0:0{lands} to 0:0{lands} H={1 + rng.below(20)}
    {any_way_up(edit rng, rows)}
    """
  trace(text)
  hall = plan_file.parse(text)
  expect peak_on_detour(text, hall.places[hall.gates[0].place].cells[0]) == 0
}

// The queue is for A. Wave V has two minutes, which is enough for a way round of 100 m but not 200.
test "in any passage, people go through a queue that faces them, and round one that doesn't" (
  seed: u64,
  is_facing: Bool,
) {
  set_time_limit(120s)
  var rng = random.new(seed)
  queue = ["a", "c", "d"].map(mark => mark + ".".repeat(4 + rng.below(6))).join("")
  row = if is_facing {
    "B..{queue}A..b{".".repeat(200)}B"
  } else {
    "B{".".repeat(100)}b....{queue}A..B"
  }

  text = """
    gate G at A closes 0:01
    gate H at B closes 0:04
    wave V at b from 0:02 to 0:02 H={1 + rng.below(20)}
    wave one at a from 0:00 to 0:00 G={200 + rng.below(200)}
    wave two at c from 0:00 to 0:00 G={200 + rng.below(200)}
    wave three at d from 0:00 to 0:00 G={300 + rng.below(200)}
    {any_way_up(edit rng, [row])}
    """
  trace(text)
  expect outcome_of(parse(text), :detours).tallies[0].missed() == 0
  expect (outcome_of(parse(text), :short_way).tallies[0].missed() == 0) == is_facing
}

test "most who go against a packed queue are through it within a minute" {
  set_time_limit(120s)
  text = """
    gate G at A closes 10:07
    gate H at B closes 10:07
    wave W at a from 10:00 to 10:04 G=1500
    wave V at b from 10:06 to 10:06 H=20
    floor
    {hall_with_a_far_gate()[..33].join("\n")}
    """
  expect outcome_of(parse(text), :detours).tallies[1].on_time >= 14_900
  expect outcome_of(parse(text), :short_way).tallies[1].on_time >= 19_900
}

test "crowds that queue on both sides of a gap still go round" {
  set_time_limit(120s)
  text = """
    gate G at A closes 10:09
    gate H at a closes 10:09
    wave W at a from 10:00 to 10:04 G=900
    wave V at A from 10:00 to 10:04 H=900
    {divided_hall([4, 99, 100, 101, 102, 103, 104], width: 104)}
    """
  expect outcome_of(parse(text), :detours).missed() < 10_000
}
