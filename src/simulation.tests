import random
import ./plan_file
import ./runs { started }
import ./samples { any_plan, repeated }
import ./walking { capacity }

// Runs a plan to its end, and expects the spec's rules to hold in every cell after every tick.
fn checked_tallies(text: Str, routing: Routing = :short_way) -> List<Tally> {
  hall = plan_file.parse(text)
  var run = started(hall, routing)
  while not run.is_over() {
    run.step()
    var on_floor = 0
    for y in 0..hall.floor.height {
      for x in 0..hall.floor.width {
        if not hall.floor.is_open(x, y) { continue }
        fill = run.crowd.fill_at(Cell { x, y })
        if fill > capacity { panic("({x}, {y}) holds {fill}") }
        on_floor += fill
      }
    }

    elsewhere = run.tallies.sum(each => each.waiting + each.on_time + each.late)
    expect on_floor + elsewhere == 1000 * hall.connections.sum(each => each.passengers)
    expect run.crowd.census() == run.tallies.map(each => each.walking)
  }

  run.tallies
}

// The tick by which a wave that lands all at once at 0:00 has gone from `a` to `A`.
fn ticks_to_cross(passengers: Int, rows: [Text]) -> Int {
  header = "gate G at A closes 0:10\nwave W at a from 0:00 to 0:00 G={passengers}\nfloor\n"
  checked_tallies(header + rows.join("\n"))[0].all_in else panic("some never arrived")
}

test "one person walks a cell in each tick, and 80 meters in a minute" {
  expect ticks_to_cross(1, ["a{".".repeat(79)}A"]) == 80
  expect ticks_to_cross(1, ["A"] + repeated(".", 79) + ["a"]) == 80
}

test "a diagonal walk takes as long as its straight line, within 5%" {
  gap = ".".repeat(60)
  ticks = ticks_to_cross(1, ["a{gap}"] + repeated(".{gap}", 59) + ["{gap}A"])
  expect 81 <= ticks <= 89  // The line is 84.9 m.
}

// The ticks that one person takes along a corridor at 45 degrees, which goes 60 rows down.
fn ticks_on_a_slant(cells_in_a_row: Size) -> Int {
  var rows = List.filled_by(61, y => "#".repeat(y) + ".".repeat(cells_in_a_row))
  rows[0] = "a".repeat(cells_in_a_row)
  rows[60] = "#".repeat(60) + "A".repeat(cells_in_a_row)
  ticks_to_cross(1, rows)
}

// At walking speed, 85 m take 85 ticks. README.md gives this limit.
test "a narrow slanting corridor is walked too fast" {
  expect [2, 3, 4, 8].map(cells => ticks_on_a_slant(cells)) == [60, 71, 76, 80]
}

test "a gap passes one person a tick for each meter of its width" {
  (hall, wall) = ("a.........A", "a....#....A")
  narrow = ticks_to_cross(300, repeated(wall, 3) + [hall] + repeated(wall, 3))
  wide = ticks_to_cross(300, repeated(wall, 2) + repeated(hall, 3) + repeated(wall, 2))
  expect 300 <= narrow <= 320
  expect 100 <= wide <= 125
}

test "a crowd uses the width of a corridor at a corner" {
  rows = repeated("a...............", 6) + repeated("##########......", 10) + ["##########AAAAAA"]
  expect ticks_to_cross(600, rows) <= 200  // In single file they would take 600.
}

test "swinging wide at two corners costs a lone walker under a tenth of the shortest walk" {
  (hall, wall) = (".".repeat(40), "{"#".repeat(30)}..........")
  rows = repeated(hall, 9) + ["a{hall[1..]}", wall, "A{hall[1..]}"] + repeated(hall, 9)
  expect 61 <= ticks_to_cross(1, rows) <= 67  // The shortest is 60.8 m.
}

test "two streams get past each other in a corridor of one cell" {
  tallies = checked_tallies("""
    gate east at b closes 0:06
    gate west at a closes 0:06
    wave one at a from 0:00 to 0:00 east=200
    wave two at b from 0:00 to 0:00 west=200
    floor
    a..........b
    """)
  expect tallies.map(each => each.missed()) == [0, 0]
}

test "four streams get through a packed crossing" {
  width = each(1, 2, 5)
  (arm, side) = (".".repeat(width), "#".repeat(6))
  rows = ["{side}{"n".repeat(width)}"]
    + repeated(side + arm, 5)
    + repeated("w.....{arm}.....e", width)
    + repeated(side + arm, 5)
    + ["{side}{"s".repeat(width)}"]
  var text = ""
  for (from, to) in [("n", "s"), ("s", "n"), ("e", "w"), ("w", "e")] {
    text.add("gate {to} at {to} closes 0:10\n")
    text.add("wave {from} at {from} from 0:00 to 0:00 {to}={100 * width}\n")
  }

  expect checked_tallies("{text}floor\n{rows.join("\n")}").map(each => each.missed())
    == [0, 0, 0, 0]
}

// A random floor on which the streams once locked for good, each blocking the next around a pillar.
test "streams that pass a pillar on opposite sides don't lock" {
  set_time_limit(120s)
  tallies = checked_tallies("""
    gate a at a closes 0:40
    gate c at c closes 0:40
    gate d at d closes 0:40
    wave a at a from 0:00 to 0:00 c=245 d=322
    wave b at b from 0:00 to 0:00 a=379
    wave c at c from 0:00 to 0:00 c=377 a=382
    wave d at d from 0:00 to 0:00 c=225
    floor
    #.#.......#...#..#..#a.#.##
    ......#.#.#..##........#...
    ....#.#.b...#.d..#..#..#...
    ......#.#.#.#....#.#.......
    #..#.......#.#.........##..
    ...............#c.#.#######
    #.#.........#.......#######
    """)
  expect tallies.all(each => each.missed() == 0)
}

test "of two waves for one gate, only the late one misses it" {
  [early, late, other] = checked_tallies("""
    gate near at A closes 0:03
    gate far at B closes 0:06
    wave early at a from 0:00 to 0:01 near=10
    wave late at a from 0:02 to 0:04 near=16 far=5
    floor
    a.........A...B
    """)
    else panic("there are three connections")
  expect early.on_time == 10_000

  // Those who land in the first 71 of the wave's 160 ticks have time for the 10 cells.
  expect (late.on_time, late.late) == (7100, 8900)

  // They pass through the near gate's cell without leaving by it.
  expect other.on_time == 5000 and other.all_in == 4 * 80 - 15 + 13
}

test "a wave that lands after its gate has closed is left waiting" {
  tallies =
    checked_tallies("gate G at A closes 9:00\nwave W at a from 9:30 to 9:40 G=5\nfloor\na.A")
  expect tallies[0].waiting == 5000 and tallies[0].missed() == 5000
}

test "a wave may enter at its own gate" {
  tallies =
    checked_tallies("gate G at A closes 0:02\nwave W at A from 0:00 to 0:01 G=50\nfloor\n.A.")
  expect tallies[0].on_time == 50_000
}

type Side = Int where 2 <= it <= 12

test "on any floor, those who can reach their gate do, and the others never do" (
  width: Side,
  height: Side,
  seed: u64,
) {
  set_time_limit(120s)
  var rng = random.new(seed)
  var cells = List.filled_by(width * height, _ => if rng.below(4) == 0 { '#' } else { '.' })
  for at, mark in ['a', 'b', 'c', 'd'] { cells[at] = mark }
  rng.shuffle(edit cells)
  var text = ""
  for mark in ["a", "b", "c", "d"] {
    text.add(
      "gate {mark} at {mark} closes 0:12\nwave {mark} at {mark} from 0:00 to 0:0{rng.below(2)}"
    )
    for gate in ["a", "b", "c", "d"] { text.add(" {gate}={1 + rng.below(30)}") }
    text.add("\n")
  }

  text.add("floor")
  for at, symbol in cells {
    text.add(if at % width == 0 { "\n{symbol}" } else { "{symbol}" })
  }

  trace(text)
  hall = plan_file.parse(text)
  routes = route.to_each_gate(hall)
  can_reach = hall.connections.map(each => routes.walks[each.gate][each.wave] is :meters(_))
  for index, counts in checked_tallies(text, each(Routing.all)) {
    if can_reach.all(can => can) { expect counts.missed() == 0 }
    if not can_reach[index] { expect counts.on_time + counts.late == 0 }
  }
}

// Some corridors of one cell, which lead from one entrance to one gate. No two wings touch.
type Wing { corridors: Size, meters: Size }

// Wing 0 leads from a to gate A, wing 1 from b to gate B, and so on. The lines come in any order,
// and a wing may have several waves or none.
fn any_timetable(edit rng: random.Rng, wings: [Wing]) -> Text {
  var lines = List<Text>(), grid = ""
  for index, wing in wings {
    wave_count = rng.between(if index == 0 { 1 } else { 0 }, 3)
    entrance = if wave_count == 0 { '.' } else { Char(u8(97 + index)) }
    gate = Char(u8(65 + index))
    lines.push("gate {gate} at {gate} closes 0:0{rng.below(5)}")
    for wave in 0..wave_count {
      from = rng.below(4)
      times = "from 0:0{from} to 0:0{from + rng.below(3)}"
      lines.push("wave {gate}{wave} at {entrance} {times} {gate}={1 + rng.below(200)}")
    }

    grid.add("{entrance}{".".repeat(wing.meters - 1)}{gate}\n\n".repeat(wing.corridors))
  }

  rng.shuffle(edit lines)
  "{lines.join("\n")}\nfloor\n{grid}"
}

fn landed_by(wave: Wave, passengers: Int, now: Tick) -> Int {
  duration = max(wave.until - wave.from, 1)
  1000 * passengers * (now - wave.from).clamp(0, duration) / duration
}

type WingCount = Int where 1 <= it <= 12  // More than a batch of gates.

test "on any timetable, people queue at their own entrance and walk to their own gate" (
  wing_count: WingCount,
  seed: u64,
) {
  set_time_limit(120s)
  var rng = random.new(seed)
  wings = List.filled_by(wing_count, _ => {
    Wing { corridors: [1, 1, 2, 3, 9][rng.below(5)], meters: 1 + rng.below(20) }
  })

  text = any_timetable(edit rng, wings)
  trace(text)
  hall = plan_file.parse(text)
  wing_of = hall.connections.map(each => Int(hall.gates[each.gate].name[0]) - 65)
  var run = started(hall)
  expect hall.waves.all(wave => run.start <= wave.from)
  expect hall.connections.all(each => hall.gates[each.gate].closes <= run.end)

  var let_in = List.filled(wings.size, 0), in_time = List.filled(hall.connections.size, 0)
  while not run.is_over() {
    run.step()
    var have_landed = List.filled(wings.size, 0), have_entered = copy have_landed
    for index, each in hall.connections {
      due = landed_by(hall.waves[each.wave], each.passengers, run.now)
      entered = 1000 * each.passengers - run.tallies[index].waiting
      expect entered <= due
      have_landed[wing_of[index]] += due
      have_entered[wing_of[index]] += entered

      // People take their first step in the tick in which they enter.
      arrival = run.now + wings[wing_of[index]].meters - 1
      if arrival <= hall.gates[each.gate].closes { in_time[index] = entered }
    }

    for index, wing in wings {
      let_in[index] = min(have_landed[index], let_in[index] + 1000 * wing.corridors)
    }

    expect have_entered == let_in
  }

  expect run.tallies.map(each => Int(each.on_time)) == in_time
}

// The plain version of an entrance's queue. It has a batch for each tick, oldest first, with those
// of each wave who came in that tick and are still waiting.
type Line { cells: List<Cell>, batches: Deque<List<Int>> = Deque() }

// How many the entrance should let in, whoever they are.
fn Line.room(self, floor_before: Crowd) -> Int {
  var waiting = 0, room = 0
  for batch in @batches { waiting += batch.sum() }
  for done, cell in @cells {
    intake = min((5000 - Int(floor_before.fill_at(cell))) / 4, 1000)
    room += min(intake, (waiting - room).ceil_div(@cells.size - done))
  }

  room
}

// Expects that these many of each wave were the first in the line, and removes them.
fn Line.expect_first(edit self, take went_in: List<Int>) {
  while went_in.sum() > 0 {
    edit batch = @batches[0]
    if batch.sum() > went_in.sum() {
      expect_in_proportion(went_in, batch, @cells.size)
      for wave, count in went_in { batch[wave] -= count }
      return
    }

    for wave, count in batch {
      expect went_in[wave] >= count
      went_in[wave] -= count
    }

    @batches.pop_front()
  }
}

// Each of an entrance's cells may round a share by less than a thousandth of a person.
fn expect_in_proportion(shares: [Int], queues: [Int], cell_count: Size) {
  (amount, total) = (shares.sum(), queues.sum())
  for at, share in shares {
    expect 0 <= share <= queues[at]
    expect total == 0 or (share * total - amount * queues[at]).abs() < cell_count * total
  }
}

// Runs a plan, and checks who goes in at each entrance in each tick.
fn expect_first_come_first_served(text: Str, routing: Routing = :short_way) {
  trace(text)
  hall = plan_file.parse(text)
  var run = started(hall, routing)
  var lines = hall.places.map(place => Line { cells: place.cells })
  var queues = hall.waves.map(_ => List<Int>())
  for each in hall.connections { queues[each.wave].push(0) }
  while not run.is_over() {
    before = run
    run.step()
    var came = hall.waves.map(_ => List<Int>()), went_in = copy came
    for index, each in hall.connections {
      wave = hall.waves[each.wave]
      came[each.wave].push(
        landed_by(wave, each.passengers, run.now) - landed_by(wave, each.passengers, before.now)
      )
      went_in[each.wave].push(before.tallies[index].waiting - run.tallies[index].waiting)
    }

    for place, edit line in lines {
      if not hall.waves.any(wave => wave.place == place) { continue }
      line.batches.push_back(totals_at(hall, place, came))
      expect totals_at(hall, place, went_in).sum() == line.room(before.crowd)
      line.expect_first(totals_at(hall, place, went_in))
    }

    // A wave's gates share its turn by how many of each are queuing.
    for wave, edit queue in queues {
      for at, count in came[wave] { queue[at] += count }
      expect_in_proportion(went_in[wave], queue, lines[hall.waves[wave].place].cells.size)
      for at, count in went_in[wave] { queue[at] -= count }
    }
  }
}

// Adds up each wave's counts, or gives 0 if it enters somewhere else.
fn totals_at(hall: Plan, place: Size, counts: [List<Int>]) -> List<Int> {
  List.filled_by(counts.size, wave => {
    if hall.waves[wave].place == place { counts[wave].sum() } else { 0 }
  })
}

// Busloads, slow waves and trickles, for the entrances and gates of `any_plan`.
fn any_waves(edit rng: random.Rng, count: Size) -> Text {
  var text = ""
  for wave in 0..count {
    (from, most) = (rng.below(4), [2, 40, 300][rng.below(3)])
    text.add("wave W{wave} at {["a", "a", "b"][rng.below(3)]}")
    text.add(" from 0:0{from} to 0:0{from + rng.below(4)}")
    gates = ["A B", "B A", "A", "B"][rng.below(4)]
    for gate in gates.words() { text.add(" {gate}={1 + rng.below(most)}") }
    text.add("\n")
  }

  text
}

type WaveCount = Int where 1 <= it <= 6

// Jams often back up to these entrances, and gates close while their passengers are queuing.
test "on any floor, people go in in the order in which they came" (waves: WaveCount, seed: u64) {
  set_time_limit(120s)
  var rng = random.new(seed)
  expect_first_come_first_served(
    any_waves(edit rng, waves) + any_plan(edit rng, door_count: 0),
    each(Routing.all),
  )
}

type EntranceWidth = Int where 1 <= it <= 12

test "an entrance has one queue, however many cells it has" (
  width: EntranceWidth,
  waves: WaveCount,
  seed: u64,
) {
  set_time_limit(120s)
  var rng = random.new(seed)
  gates = "gate A at A closes 0:02\ngate B at B closes 0:08\n"
  timetable = any_waves(edit rng, waves).replace(" at b ", " at a ")
  expect_first_come_first_served("{gates}{timetable}floor\n{"a.AB\n".repeat(width)}")
}

// The smallest wave's share of a cell is a fraction of a thousandth, so it's all rounding.
test "waves that came in the same tick stay in proportion, at a wide entrance over a long time" {
  set_time_limit(120s)
  header = """
    gate G at A closes 0:05
    wave few at a from 0:00 to 0:00 G=7
    wave most at a from 0:00 to 0:00 G=20000
    wave some at a from 0:00 to 0:00 G=10001
    """
  hall = plan_file.parse("{header}\nfloor\n{"aA\n".repeat(60)}")
  var run = started(hall)
  while not run.is_over() {
    run.step()
    for counts in run.tallies {
      fair = 60 * run.now * counts.booked / 30_008
      expect (counts.booked - counts.waiting - fair).abs() <= 10  // A hundredth of a person.
    }
  }
}
