import random

// The heading at a cell, on a floor whose gate is drawn as A.
fn heading_on(rows: [Str], x: Size, y: Size) -> (Int, Int) {
  var grid = Floor(rows[0].size, rows.size), gate = List<Cell>()
  for row_y, row in rows {
    for row_x, symbol in row.bytes {
      if symbol != '#' { grid.open_cell(Cell { x: row_x, y: row_y }) }
      if symbol == 'A' { gate.push(Cell { x: row_x, y: row_y }) }
    }
  }

  (tile, lane) = Tiling(grid).locate(Cell { x, y })
  [across, down] = headings(grid, Field(grid, gate))
  (Int(across[tile][lane]), Int(down[tile][lane]))
}

test "headings point at the gate, and have unit length" {
  rows = [".....", ".....", "..A..", ".....", "....."]
  expect heading_on(rows, 0, 2) == (64, 0)
  expect heading_on(rows, 2, 4) == (0, -64)
  expect heading_on(rows, 4, 0) == (-45, 45)
  expect heading_on(rows, 2, 2) == (0, 0)
}

test "a heading leads around a wall, even if that's away from the gate" {
  expect heading_on(["...", "##.", "A.."], 0, 0) == (64, 0)
}

test "halfway between two equal ways, people take one and don't stand still" {
  expect heading_on([".....", ".###.", "..A.."], 2, 0) == (64, 0)
}

type Side = Int where 1 <= it <= 30
type WallPercent = Int where 0 <= it <= 40

test "every heading leads nearer the gate, and none leads into a wall" (
  width: Side,
  height: Side,
  walls: WallPercent,
  seed: u64,
) {
  var rng = random.new(seed), grid = Floor(width, height)
  gate = Cell { x: rng.below(width), y: rng.below(height) }
  grid.open_cell(gate)
  for y in 0..height {
    for x in 0..width {
      if rng.below(100) >= walls { grid.open_cell(Cell { x, y }) }
    }
  }

  field = Field(grid, [gate])
  [across, down] = headings(grid, field)
  for y in 0..height {
    for x in 0..width {
      here = field.get(x, y) else continue
      if here == 0 { continue }
      (tile, lane) = Tiling(grid).locate(Cell { x, y })
      (dx, dy) = (Int(across[tile][lane]), Int(down[tile][lane]))
      beside = field.get(x + dx.sign(), y) else panic("({x}, {y}) heads across into a wall")
      below = field.get(x, y + dy.sign()) else panic("({x}, {y}) heads up or down into a wall")
      gain = dx.abs() * (Int(here) - Int(beside)) + dy.abs() * (Int(here) - Int(below))
      expect gain >= 60 * 64  // A quarter of a meter is 64, less up to 4 for rounding.
    }
  }
}
