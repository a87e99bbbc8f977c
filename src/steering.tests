import random
import ./distance { SlowCell, Terrain }
import ./floor { Cell, Floor, neighbors }
import ./samples { any_building, any_cells, any_of, any_slow_cells, open_cells, scattered_walls }

// The plain version, which works a cell at a time on the whole grid. If it's given entrances, the
// way from them is wide.
fn plain_headings(grid: Floor, field: Field, entrances: [Cell] = []) -> HeadingMap {
  (passes, least_progress) = if entrances.is_empty() { (13, 0.25) } else { (33, 0.125) }
  smooth = Blurred(grid, field, passes, entrances)
  tiling = Tiling(grid)
  var across = List.filled(tiling.count(), [i8(0); lanes]), down = copy across
  for y in 0..grid.height {
    for x in 0..grid.width {
      if not has_a_way(field, x, y) { continue }
      direction = choose(
        smooth: Slopes(field, x, y, (at_x, at_y) => smooth.get(at_x, at_y)),
        exact: Slopes(field, x, y, (at_x, at_y) => plain_meters(field, at_x, at_y)),
        least_progress: least_progress,
      )

      (tile, lane) = tiling.locate(Cell { x, y })
      across[tile][lane] = heading(direction.across)
      down[tile][lane] = heading(direction.down)
    }
  }

  [across, down]
}

fn has_a_way(field: Field, x: Int, y: Int) -> Bool { field.get(x, y) is some(d) and d > 0 }

fn plain_meters(field: Field, x: Int, y: Int) -> F64 {
  F64(field.get(x, y) else panic("the cell has a way to the gate")) / F64(meter)
}

fn heading(part: F64) -> i8 {
  i8(
    (part * F64(unit_length)).round().to_int(-unit_length, unit_length)
      else panic("a direction has unit length")
  )
}

type Direction { across: F64, down: F64 }

fn choose(smooth: Slopes, exact: Slopes, least_progress: F64) -> Direction {
  if smooth.steepest() is some(preferred) and exact.progress(preferred) >= least_progress {
    return preferred
  }

  exact.steepest() else panic("every cell on the way has a neighbor that's nearer the gate")
}

// How much a step each way along an axis lowers a field. A step into a wall lowers it by 0.
type PlainDrops { back: F64, forward: F64 }

// The steeper drop, which is negative if it's backward, or 0 if neither way leads down.
fn PlainDrops.descent(self) -> F64 {
  if @forward >= @back { max(@forward, 0.0) } else { -max(@back, 0.0) }
}

fn PlainDrops.progress(self, part: F64) -> F64 {
  if part >= 0.0 { part * @forward } else { -part * @back }
}

type Slopes { across: PlainDrops, down: PlainDrops }

fn Slopes.new(field: Field, x: Int, y: Int, level: fn(Int, Int) -> F64) -> Slopes {
  here = level(x, y)
  var drops = [0.0; 4]
  for side, (to_x, to_y) in neighbors(x, y) {
    if field.get(to_x, to_y) is not none { drops[side] = here - level(to_x, to_y) }
  }

  Slopes {
    across: PlainDrops { back: drops[0], forward: drops[1] },
    down: PlainDrops { back: drops[2], forward: drops[3] },
  }
}

fn Slopes.steepest(self) -> Direction? {
  (across, down) = (@across.descent(), @down.descent())
  length = (across * across + down * down).sqrt()
  if length > 0.0 { Direction { across: across / length, down: down / length } } else { none }
}

fn Slopes.progress(self, direction: Direction) -> F64 {
  @across.progress(direction.across) + @down.progress(direction.down)
}

// The field in meters, inside a border of one cell. Walls and the gate hold 0.
type Blurred { stride: Size, levels: List<F32> }

fn Blurred.get(self, x: Int, y: Int) -> F64 { F64(@levels[(y + 1) * @stride + x + 1]) }

// Each pass makes a cell the mean of itself and its four neighbors, where a wall counts as the cell
// itself again. So nothing leaks through a wall.
fn Blurred.new(grid: Floor, field: Field, passes: Size, entrances: [Cell]) -> Blurred {
  stride = grid.width + 2
  var levels = List.filled(stride * (grid.height + 2), F32(0))
  var own_weights = List.filled(levels.size, u8(0))
  for y in 0..grid.height {
    for x in 0..grid.width {
      if not has_a_way(field, x, y) { continue }
      at = (y + 1) * stride + x + 1
      levels[at] = F32(plain_meters(field, x, y))
      own_weights[at] =
        u8(1 + neighbors(x, y).count(((at_x, at_y)) => not grid.is_open(at_x, at_y)))
    }
  }

  var means = copy levels
  for _ in 0..blur_rounds {
    var next = copy levels
    for pass in 0..passes {
      reach = F32(4 * pass + 2) / F32(2 * pass + 3)
      plain_blur(levels, own_weights, stride, edit means)
      for at, mean in means { next[at] += reach * (mean - next[at]) }
      for cell in entrances {
        next[(cell.y + 1) * stride + cell.x + 1] += reach * rise_behind(grid, field, cell) * 0.2
      }

      swap(edit levels, edit next)
    }
  }

  Blurred { stride, levels }
}

// A wall beside an entrance is as much higher than it as the opposite cell is lower.
fn rise_behind(grid: Floor, field: Field, cell: Cell) -> F32 {
  var rise = 0.0
  for (x, y) in neighbors(cell.x, cell.y) {
    if field.get(x, y) is none or grid.is_open(2 * cell.x - x, 2 * cell.y - y) { continue }
    rise += max(plain_meters(field, cell.x, cell.y) - plain_meters(field, x, y), 0.0)
  }

  F32(rise)
}

// A cell whose own weight is 0 stays at 0.
fn plain_blur(levels: [F32], own_weights: [u8], stride: Size, edit out: [F32]) {
  require stride > 0, own_weights.size == levels.size, out.size == levels.size

  for at in stride..levels.size - stride {
    around = (levels[at - 1] + levels[at + 1]) + (levels[at - stride] + levels[at + stride])
    mean = (around + F32(i32(own_weights[at])) * levels[at]) * 0.2
    out[at] = if own_weights[at] == 0 { 0.0 } else { mean }
  }
}

// These don't depend on where people come in.
fn narrow_headings(grid: Floor, field: Field, gate: [Cell]) -> HeadingMap {
  headings(Tiling(grid), field, :narrow, [], gate)
}

// The heading at a cell, on a floor whose gate is drawn as A.
fn heading_on(rows: [Str], x: Size, y: Size) -> (Int, Int) {
  var grid = Floor(rows[0].size, rows.size), gate = List<Cell>()
  for row_y, row in rows {
    for row_x, symbol in row.bytes {
      if symbol != '#' { grid.open_cell(Cell { x: row_x, y: row_y }) }
      if symbol == 'A' { gate.push(Cell { x: row_x, y: row_y }) }
    }
  }

  (tile, lane) = Tiling(grid).locate(Cell { x, y })
  [across, down] = narrow_headings(grid, Field(Terrain(grid), gate), gate)
  (Int(across[tile][lane]), Int(down[tile][lane]))
}

test "headings point at the gate, and have unit length" {
  rows = [".....", ".....", "..A..", ".....", "....."]
  expect heading_on(rows, 0, 2) == (64, 0)
  expect heading_on(rows, 2, 4) == (0, -64)
  expect heading_on(rows, 4, 0) == (-45, 45)
  expect heading_on(rows, 2, 2) == (0, 0)
}

test "a heading leads around a wall, even if that's away from the gate" {
  expect heading_on(["...", "##.", "A.."], 0, 0) == (64, 0)
}

test "halfway between two equal ways, people take one and don't stand still" {
  expect heading_on([".....", ".###.", "..A.."], 2, 0) == (64, 0)
}

test "people with a straight way keep to it, but head as on a narrow one if a jam blocks it" {
  var grid = Floor(9, 9)
  for at in 0..81 { grid.open_cell(Cell { x: at % 9, y: at / 9 }) }
  (entrance, gate) = ([Cell { x: 1, y: 0 }], [Cell { x: 1, y: 8 }])
  is_blocked = each(false, true)
  jam = SlowCell { cell: Cell { x: if is_blocked { 1 } else { 7 }, y: 4 }, pace: 10 * meter }
  field = Field(Terrain(grid).slowed([jam]), gate)
  found = headings(Tiling(grid), field, :straight, entrance, gate)
  expect (found == plain_headings(grid, field)) == is_blocked
}

type Side = Int where 1 <= it <= 30
type WallPercent = Int where 0 <= it <= 40

test "every heading leads nearer the gate, and none leads into a wall" (
  width: Side,
  height: Side,
  walls: WallPercent,
  seed: u64,
) {
  var rng = random.new(seed)
  gate = any_cells(edit rng, width, height, count: 1)
  grid = scattered_walls(edit rng, width, height, walls, kept_open: gate)
  field = Field(Terrain(grid), gate)
  tiling = Tiling(grid)
  entrance = [any_of(edit rng, open_cells(grid))]

  // A quarter of a meter is 64, and an eighth is 32, less up to 4 for rounding.
  expect_progress(grid, field, headings(tiling, field, :narrow, entrance, gate), 60)
  expect_progress(grid, field, headings(tiling, field, :wide, entrance, gate), 28)

  // The aisles always serve the gate's own cell.
  expect_progress(grid, field, headings(tiling, field, :straight, gate, gate), 60)
}

fn expect_progress(grid: Floor, field: Field, found: HeadingMap, least: Int) {
  [across, down] = found
  (width, height) = (grid.width, grid.height)
  for y in 0..height {
    for x in 0..width {
      here = field.get(x, y) else continue
      if here == 0 { continue }
      (tile, lane) = Tiling(grid).locate(Cell { x, y })
      (dx, dy) = (Int(across[tile][lane]), Int(down[tile][lane]))
      beside = field.get(x + dx.sign(), y) else panic("({x}, {y}) heads across into a wall")
      below = field.get(x, y + dy.sign()) else panic("({x}, {y}) heads up or down into a wall")
      gain = dx.abs() * (Int(here) - Int(beside)) + dy.abs() * (Int(here) - Int(below))
      expect gain >= least * 64
    }
  }
}

test "the vector version agrees with the plain one in every cell" (
  width: Side,
  height: Side,
  walls: WallPercent,
  seed: u64,
) {
  set_time_limit(120s)
  var rng = random.new(seed)
  gate_size = 1 + rng.below(3)
  gate = any_cells(edit rng, width, height, gate_size)
  var grid = scattered_walls(edit rng, width, height, walls, kept_open: gate)
  (shop_x, shop_y) = (rng.below(width), rng.below(height))
  for cell in open_cells(grid) {
    // A shop can cover a whole tile.
    is_in_shop = 0 <= cell.x - shop_x < 16 and 0 <= cell.y - shop_y < 8
    if is_in_shop and not gate.has(cell) { grid.shut_cell(cell) }
  }

  field = Field(Terrain(grid), gate)
  expect narrow_headings(grid, field, gate) == plain_headings(grid, field)
}

test "the vector version agrees with the plain one where whole tiles are wall" (
  width: Side,
  height: Side,
  seed: u64,
) {
  set_time_limit(120s)
  var rng = random.new(seed)
  grid = any_building(edit rng, 2 * width, height)
  gate = [any_of(edit rng, open_cells(grid))]
  field = Field(Terrain(grid), gate)
  expect narrow_headings(grid, field, gate) == plain_headings(grid, field)
  entrances =
    open_cells(grid).filter(_ => rng.below(20) == 0) + [any_of(edit rng, open_cells(grid))]
  expect headings(Tiling(grid), field, :wide, entrances, gate)
    == plain_headings(grid, field, entrances)
}

test "where cells are slow, the two versions agree, and everyone with a way has a heading" (
  width: Side,
  height: Side,
  seed: u64,
) {
  set_time_limit(120s)
  var rng = random.new(seed)
  grid = any_building(edit rng, width, height)
  terrain = Terrain(grid).slowed(any_slow_cells(edit rng, grid))
  gate = [any_of(edit rng, open_cells(grid))]
  field = Field(terrain, gate)
  found = narrow_headings(grid, field, gate)
  expect found == plain_headings(grid, field)
  for cell in open_cells(grid) {
    (tile, lane) = Tiling(grid).locate(cell)
    expect found.any(axis => axis[tile][lane] != 0) == has_a_way(field, cell.x, cell.y)
  }
}
