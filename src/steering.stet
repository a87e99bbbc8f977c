// Turns a distance field into the direction that people walk in each cell.
//
// Every shortest path around a corner touches the corner. A crowd that followed them would pass in
// nearly single file however wide the corridor, and the maps would show jams that aren't real. So
// people follow a blurred copy of the field, whose paths stay side by side through a bend.
import ./distance { Field, meter }
import ./floor { Cell, Floor, neighbors }
import ./tiles { Tiling, lanes }

// This blurs over about 10 m, so corridors up to that wide keep most of their capacity at a corner.
const blur_passes = 256

// Blurring can leave a hollow that would trap people. So they only follow it where a meter's walk
// takes them at least this many meters nearer the gate, and elsewhere they take the shortest path.
const least_progress = 0.25

pub const straight = 64

// For each cell of a tile, the part of its direction that lies along one axis. It runs from
// `-straight`, which is straight back, to `straight`, which is straight forward.
pub type Headings = [i8; lanes]

// Returns a list of tiles for each axis. At the gate, and where there's no way to it, both are 0.
pub fn headings(grid: Floor, field: Field) -> [List<Headings>; 2] {
  blurred = Blurred(grid, field)
  tiling = Tiling(grid)
  var across = List.filled(tiling.count(), [i8(0); lanes]), down = copy across
  for y in 0..grid.height {
    for x in 0..grid.width {
      if not is_on_the_way(field, x, y) { continue }
      direction = choose(
        blurred: Slopes(field, x, y, (at_x, at_y) => blurred.get(at_x, at_y)),
        exact: Slopes(field, x, y, (at_x, at_y) => meters(field, at_x, at_y)),
      )

      (tile, lane) = tiling.locate(Cell { x, y })
      across[tile][lane] = heading(direction.across)
      down[tile][lane] = heading(direction.down)
    }
  }

  [across, down]
}

fn is_on_the_way(field: Field, x: Int, y: Int) -> Bool { field.get(x, y) is some(d) and d > 0 }

fn meters(field: Field, x: Int, y: Int) -> F64 {
  F64(field.get(x, y) else panic("the cell has a way to the gate")) / F64(meter)
}

fn heading(part: F64) -> i8 {
  i8(
    (part * F64(straight)).round().to_int(-straight, straight)
      else panic("a direction has unit length")
  )
}

type Direction { across: F64, down: F64 }

fn choose(blurred: Slopes, exact: Slopes) -> Direction {
  if blurred.steepest() is some(wide) and exact.progress(wide) >= least_progress { return wide }
  exact.steepest() else panic("every cell on the way has a neighbor that's nearer the gate")
}

// How much a step each way along an axis lowers a field. A step into a wall lowers it by 0.
type Drops { back: F64, forward: F64 }

// The steeper drop, which is negative if it's backward, or 0 if neither way leads down.
fn Drops.descent(self) -> F64 {
  if @forward >= @back { max(@forward, 0.0) } else { -max(@back, 0.0) }
}

fn Drops.progress(self, part: F64) -> F64 {
  if part >= 0.0 { part * @forward } else { -part * @back }
}

type Slopes { across: Drops, down: Drops }

inline fn Slopes.new(field: Field, x: Int, y: Int, level: fn(Int, Int) -> F64) -> Slopes {
  here = level(x, y)
  var drops = [0.0; 4]
  for side, (to_x, to_y) in neighbors(x, y) {
    if field.get(to_x, to_y) is not none { drops[side] = here - level(to_x, to_y) }
  }

  Slopes {
    across: Drops { back: drops[0], forward: drops[1] },
    down: Drops { back: drops[2], forward: drops[3] },
  }
}

fn Slopes.steepest(self) -> Direction? {
  (across, down) = (@across.descent(), @down.descent())
  length = (across * across + down * down).sqrt()
  if length > 0.0 { Direction { across: across / length, down: down / length } } else { none }
}

fn Slopes.progress(self, direction: Direction) -> F64 {
  @across.progress(direction.across) + @down.progress(direction.down)
}

// The field in meters, inside a border of one cell. Walls and the gate hold 0.
type Blurred { stride: Size, levels: List<F32> }

fn Blurred.get(self, x: Int, y: Int) -> F64 { F64(@levels[(y + 1) * @stride + x + 1]) }

// Each pass makes a cell the mean of itself and its four neighbors, where a wall counts as the cell
// itself again. So nothing leaks through a wall.
fn Blurred.new(grid: Floor, field: Field) -> Blurred {
  stride = grid.width + 2
  var levels = List.filled(stride * (grid.height + 2), F32(0))
  var own_weights = List.filled(levels.size, u8(0))
  for y in 0..grid.height {
    for x in 0..grid.width {
      if not is_on_the_way(field, x, y) { continue }
      at = (y + 1) * stride + x + 1
      levels[at] = F32(meters(field, x, y))
      own_weights[at] =
        u8(1 + neighbors(x, y).count(((at_x, at_y)) => not grid.is_open(at_x, at_y)))
    }
  }

  var next = copy levels
  for _ in 0..blur_passes {
    blur(levels, own_weights, stride, edit next)
    swap(edit levels, edit next)
  }

  Blurred { stride, levels }
}

// A cell whose own weight is 0 stays at 0.
simd fn blur(levels: [F32], own_weights: [u8], stride: Size, edit out: [F32]) {
  require stride > 0, own_weights.size == levels.size, out.size == levels.size

  for at in stride..levels.size - stride {
    around = (levels[at - 1] + levels[at + 1]) + (levels[at - stride] + levels[at + stride])
    mean = (around + F32(i32(own_weights[at])) * levels[at]) * 0.2
    out[at] = if own_weights[at] == 0 { 0.0 } else { mean }
  }
}
