import random
import ./samples {
  any_building, any_cells, any_of, any_slow_cells, flooded, open_cells, scattered_walls,
}

fn drawn(rows: [Str]) -> Floor {
  var grid = Floor(rows[0].size, rows.size)
  for y, row in rows {
    for x, symbol in row.bytes {
      if symbol == '.' { grid.open_cell(Cell { x, y }) }
    }
  }

  grid
}

fn field_of(grid: Floor, gate: [Cell]) -> Field { Field(Terrain(grid), gate) }

fn plain_step(straight: Int, diagonal: Int) -> Int {
  lean = straight - diagonal
  if lean <= 0 { return straight + 256 }
  if lean > 181 { return diagonal + 362 }
  straight + ((4 * (256 * 256 - lean * lean)).isqrt() + 1) / 2
}

// The same step, from a cell that counts as `pace` long, or beside one that's slow.
fn plain_slow_step(straight: Int, diagonal: Int, pace: Int) -> Int {
  gain = (straight - diagonal).clamp(0, pace)
  lean = min(gain, pace * 181 / 256)
  rise = (F32(pace * pace - lean * lean).sqrt() + 0.5).to_int() else panic("it's a number")
  straight - gain + lean + rise
}

// The plain version: tries every step from every cell, until none is shorter.
fn plain_field(grid: Floor, gate: [Cell], slow: [SlowCell]) -> Map<(Int, Int), Int> {
  paces = Map.of(slow, each => (each.cell, Int(each.pace)))
  var known = Map<(Int, Int), Int>(), has_changed = true
  for cell in gate { known[(cell.x, cell.y)] = 0 }
  while has_changed {
    has_changed = false
    for y in 0..grid.height {
      for x in 0..grid.width {
        if not grid.is_open(x, y) { continue }
        for (dx, dy) in [(1, 0), (-1, 0), (0, 1), (0, -1)] {
          straight = known.get((x + dx, y + dy)) else continue
          for side in [-1, 1] {
            diagonal = known.get((x + dx + side * dy, y + dy + side * dx)) else straight
            distance = if slow.is_empty() {
              plain_step(straight, diagonal)
            } else {
              plain_slow_step(straight, diagonal, paces.get(Cell { x, y }) else 256)
            }

            if known.get((x, y)) is some(best) and best <= distance { continue }
            known[(x, y)] = distance
            has_changed = true
          }
        }
      }
    }
  }

  known
}

type Side = Int where 1 <= it <= 36  // Up to three stretches.
type WallPercent = Int where 0 <= it <= 45

test "the sweeps agree with the plain version" (
  width: Side,
  height: Side,
  walls: WallPercent,
  seed: u64,
) {
  var rng = random.new(seed)
  gate_size = 1 + rng.below(3)
  gate = any_cells(edit rng, width, height, gate_size)
  check_field(scattered_walls(edit rng, width, height, walls, kept_open: gate), gate)
}

type LongSide = Int where 1 <= it <= 70  // Up to five stretches.

test "the sweeps agree with the plain version where whole stretches are wall" (
  width: LongSide,
  height: LongSide,
  seed: u64,
) {
  set_time_limit(120s)
  var rng = random.new(seed)
  grid = any_building(edit rng, width, height)
  cells = open_cells(grid)
  check_field(grid, List.filled_by(1 + rng.below(3), _ => any_of(edit rng, cells)))
}

test "the sweeps agree with the plain version where some cells are slow" (
  width: Side,
  height: Side,
  seed: u64,
) {
  set_time_limit(120s)
  var rng = random.new(seed)
  grid = any_building(edit rng, width, height)
  cells = open_cells(grid)
  gate = List.filled_by(1 + rng.below(3), _ => any_of(edit rng, cells))
  check_field(grid, gate, any_slow_cells(edit rng, grid))
}

fn check_field(grid: Floor, gate: [Cell], slow: [SlowCell] = []) {
  field = if slow.is_empty() {
    field_of(grid, gate)
  } else {
    Field(Terrain(grid).slowed(slow), gate)
  }

  expected = plain_field(grid, gate, slow)
  for y in -1..=grid.height {
    for x in -1..=grid.width {
      expect field.get(x, y).map(d => Int(d)) == expected.get((x, y))
    }
  }

  with_a_way = flooded(grid, gate)
  for cell in open_cells(grid) {
    expect (field.get(cell.x, cell.y) is not none) == with_a_way.has(cell)
  }
}

// It takes a round of sweeps for each turn, and each changes only a short span.
test "a distance follows a winding corridor to its end" {
  (hall, left, right) = (".".repeat(50), ".{"#".repeat(49)}", "{"#".repeat(49)}.")
  grid = drawn(List.filled_by(39, y => [hall[..], right[..], hall[..], left[..]][y % 4]))
  check_field(grid, [each(Cell { x: 0, y: 0 }, Cell { x: 32, y: 16 }, Cell { x: 0, y: 38 })])
}

// A step treats the curved front as straight, so it errs on the long side. That's worst a knight's
// move from the gate, where it gives 2.324 m for 2.236 m.
test "in an open hall, no distance is off the straight line by 4% or by half a meter" {
  row = ".".repeat(61)
  field = field_of(drawn(List.filled(61, row[..])), [Cell { x: 20, y: 35 }])
  for y in 0..61 {
    for x in 0..61 {
      straight = F64((x - 20).pow(2) + (y - 35).pow(2)).sqrt() * 256.0
      found = F64(field.get(x, y) else panic("the hall has no walls"))
      expect (found - straight).abs() <= min(straight * 0.04, 128.0)
    }
  }
}

test "a path goes around a wall, and cuts each corner by a diagonal" {
  field = field_of(drawn(["....", "###.", "...."]), [Cell { x: 0, y: 0 }])
  expect field.get(3, 0) == 3 * 256
  expect field.get(0, 1) is none
  expect field.get(0, 2) == 4 * 256 + 2 * 362
}

test "no path slips between two walls that meet at a corner" {
  field = field_of(drawn(["..#", ".#.", "#.."]), [Cell { x: 0, y: 0 }])
  expect field.get(2, 1) is none and field.get(1, 2) is none and field.get(2, 2) is none
}

test "a way crosses a slow cell or goes round it, whichever is quicker" {
  terrain = Terrain(drawn(["...", ".#.", "..."]))
  meters = [1, 2, 3, 4, 5, 6, 128].map(pace => {
    slow = SlowCell { cell: Cell { x: 1, y: 0 }, pace: u16(pace * meter) }
    Field(terrain.slowed([slow]), [Cell { x: 0, y: 0 }]).get(2, 0)
  })

  round = u32(2 * 256 + 2 * 362)
  expect meters == [2 * 256, 3 * 256, 4 * 256, round, round, round, round]
}

test "no path slips between two slow cells that meet at a corner" {
  slow = [Cell { x: 1, y: 0 }, Cell { x: 0, y: 1 }].map(cell => SlowCell { cell, pace: 10 * meter })
  field = Field(Terrain(drawn(["..", ".."])).slowed(slow), [Cell { x: 0, y: 0 }])
  expect field.get(1, 0) == 10 * 256 and field.get(1, 1) is some(beyond) and beyond > 10 * 256
}

// Uncut, these would come to more than 32 bits hold.
test "the delays of a vast jam are cut to fit" {
  set_time_limit(120s)
  grid = drawn([".".repeat(140_000)])
  slow = open_cells(grid).map(cell => SlowCell { cell, pace: slowest_pace })
  field = Field(Terrain(grid).slowed(slow), [Cell { x: 0, y: 0 }])
  expect field.get(139_999, 0) == 139_999 * 6 * 256
}
