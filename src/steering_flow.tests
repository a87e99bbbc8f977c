// These tests run whole plans, to check that steering gets a crowd across a floor that has room for
// it.
import random
import ./plan_file { parse }
import ./runs { outcome_of }
import ./samples { any_way_up, repeated }

// A wave that lands at `a` for two minutes, and has until 0:10 to get to `A`.
fn steady_wave(each_minute: Int) -> Text {
  "gate G at A closes 0:10\nwave W at a from 0:00 to 0:02 G={2 * each_minute}\n"
}

fn expect_free_flow(text: Str) {
  result = outcome_of(parse(text))
  expect result.jams == [] and result.missed() == 0
}

type WayWidth = Int where 1 <= it <= 12
type Length = Int where 1 <= it <= 50

test "no empty floor beside a straight way jams 60 a minute for each meter" (
  width: WayWidth,
  length: Length,
  seed: u64,
) {
  set_time_limit(120s)
  var rng = random.new(seed)
  (left, right) = ([0, 1, 2, rng.below(20)][rng.below(4)], rng.below(30))
  floor = ".".repeat(left + width + right)

  // The entrance, a line halfway and the gate are each in a wall or in the open.
  lines = ["a", ".", "A"].map(mark => {
    beside = ["#", "."][rng.below(2)]
    beside.repeat(left) + mark.repeat(width) + beside.repeat(right)
  })

  rows = repeated(floor, rng.below(3))
    + repeated(lines[0], 1 + rng.below(2))
    + repeated(floor, length / 2)
    + [lines[1]]
    + repeated(floor, length / 2)
    + [lines[2]]
    + repeated(floor, rng.below(3))
  text = steady_wave(60 * width) + any_way_up(edit rng, rows)
  trace(text)
  expect_free_flow(text)
}

test "people who are jostled off a long straight way don't jam at the gate's edge" {
  set_time_limit(120s)
  hall = "{".".repeat(32)}\n".repeat(500)
  expect_free_flow("{steady_wave(600)}floor\n{"a".repeat(10)}\n{hall}{"A".repeat(10)}")
}

test "a straight way stays clear though its gate has passengers from the side too" {
  hall = "{".".repeat(39)}b\n".repeat(30)
  expect_free_flow(
    "{steady_wave(300)}wave V at b from 0:00 to 0:04 G=20\nfloor\naaaaa\n{hall}AAAAA"
  )
}

// A corridor from `a` to `A`. Its arms are measured along the inside of its right angle.
fn bend(width: Size, before: Size, after: Size) -> List<Text> {
  inside = "#".repeat(before)
  repeated("a" + ".".repeat(before + width - 1), width)
    + repeated(inside + ".".repeat(width), after - 1)
    + [inside + "A".repeat(width)]
}

type BendWidth = Int where 10 <= it <= 30
type Arm = Int where 1 <= it <= 80

test "any right-angled corridor of 10 to 30 m passes 400 a minute, whichever way up" (
  width: BendWidth,
  before: Arm,
  after: Arm,
  seed: u64,
) {
  set_time_limit(120s)
  var rng = random.new(seed)
  expect_free_flow(steady_wave(400) + any_way_up(edit rng, bend(width, before, after)))
}

fn u_turn(width: Size) -> List<Text> {
  arm = ".".repeat(40 + width)
  repeated("a{arm}", width) + ["#".repeat(41) + ".".repeat(width)] + repeated("A{arm}", width)
}

test "a wide corridor that turns back on itself passes 400 a minute" {
  set_time_limit(120s)
  expect_free_flow("{steady_wave(400)}floor\n{u_turn(each(16, 30)).join("\n")}")
}

test "a strip of floor along the outside of a bend doesn't jam it" {
  set_time_limit(120s)
  var rows = bend(20, 70, 70)
  for y in 0..10 { rows[y] = rows[y].replace("a", ".") }
  rows[89] = "{rows[89][..80]}.........."
  expect_free_flow("{steady_wave(400)}floor\n{rows.join("\n")}")
}

// In tenths of a meter. With a tenth of a person landing in each tick, as many are on each meter.
fn mean_walk(rows: [Text]) -> Int {
  header = "gate G at A closes 0:05\nwave W at a from 0:00 to 0:05 G=40\nfloor\n"
  outcome_of(parse(header + rows.join("\n"))).tallies[0].walking / 10
}

// The owner allows a fifth more than these figures, which a blur of 10 m gives.
test "swinging wide costs a light crowd little" {
  set_time_limit(120s)
  expect 5 * mean_walk(bend(10, 70, 70)) <= 6 * 1426
  expect 5 * mean_walk(bend(20, 70, 70)) <= 6 * 1411
  expect 5 * mean_walk(bend(30, 70, 70)) <= 6 * 1421
  expect 5 * mean_walk(bend(30, 20, 20)) <= 6 * 492
  expect 5 * mean_walk(u_turn(16)) <= 6 * 863
}
