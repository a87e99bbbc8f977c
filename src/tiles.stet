// The floor is cut into tiles of 8 by 4 cells. A tile's 32 lanes go row by row, and fill a vector
// or two. Only tiles with an open cell are kept, and they're numbered from 1, row by row. Tile 0 is
// all wall, and stands for the rest and for what's beyond the floor.
part proofs/tiles

import masks
import ./floor { Cell, Floor }

pub const tile_width = 8
pub const tile_height = 4
pub const lanes = tile_width * tile_height

pub type Lane = Int where 0 <= it < lanes
pub type Block = [u16; lanes]
pub const zeros: Block = [0; lanes]

// A number for each cell of a tile, in each direction along an axis.
pub data BothWays { forward: Block = zeros, back: Block = zeros }

// Forward is to the right or down.
pub type Axis = across | down

// The tiles beside one, by axis.
type Around { previous: [u32; 2] = [0, 0], next: [u32; 2] = [0, 0] }

pub type Tiling {
  columns: Size,
  numbers: List<u32>,  // The tile that covers each part of the floor, row by row.

  // These have an item for each tile.
  around: List<Around>,
  corners: List<(u32, u32)>,
}
  claim @is_sound()

pub fn Tiling.new(grid: Floor) -> Tiling {
  (columns, rows) = (grid.width.ceil_div(tile_width), grid.height.ceil_div(tile_height))
  var tiling = Tiling { columns, numbers: [], around: [Around {}], corners: [(0, 0)] }
  tiling.numbers.reserve_exact(columns * rows)
  for row in 0..rows {
    invariant tiling.is_sound()
      and tiling.columns == columns
      and tiling.numbers.size == row * columns

    for column in 0..columns {
      invariant tiling.is_sound() and tiling.columns == columns
      invariant tiling.numbers.size == row * columns + column

      corner = Cell { x: column * tile_width, y: row * tile_height }
      if grid.has_open_cell(corner, tile_width, tile_height) {
        tiling.add(column, row)
      } else {
        tiling.numbers.push(0)
      }
    }
  }

  tiling
}

// Adds a tile for the next part of the floor, and links it to those before it.
fn Tiling.add(edit self, column: Size, row: Size) {
  proved require column < @columns and @numbers.size == row * @columns + column
  claim @columns == old @columns and @numbers.size == old @numbers.size + 1

  (at, tile) = (@numbers.size, u32(@around.size))
  left = if column > 0 { @numbers[at - 1] } else { 0 }
  above = if row > 0 { @numbers[at - @columns] } else { 0 }
  prove left == 0 or (@left(left) == (column - 1) * tile_width and @top(left) == row * tile_height)
  prove above == 0
    or (@left(above) == column * tile_width and @top(above) == (row - 1) * tile_height)
  @numbers.push(tile)
  @around.push(Around { previous: [left, above] })
  @corners.push((u32(column * tile_width), u32(row * tile_height)))
  if left != 0 { @around[left].next[0] = tile }
  if above != 0 { @around[above].next[1] = tile }
}

pub fn Tiling.count(self) -> Size {
  claim result == @size() and result > 0

  @around.size
}

// Returns a cell's tile and its lane there.
pub fn Tiling.locate(self, cell: Cell) -> (Size, Size) {
  require cell.x / tile_width < @columns
  claim result.0 < @size() and result.1 < lanes
  claim result.0 == 0 or @position(result.0, result.1) == (cell.x, cell.y)

  tile = @numbers[cell.y / tile_height * @columns + cell.x / tile_width]
  (tile, cell.y % tile_height * tile_width + cell.x % tile_width)
}

// The cell in a lane of a tile, other than tile 0.
pub fn Tiling.cell_at(self, tile: Size, lane: Size) -> Cell {
  (left, top) = @corners[tile]
  Cell { x: Int(left) + lane % tile_width, y: Int(top) + lane / tile_width }
}

pub inline fn Tiling.next(self, axis: Axis, tile: Size) -> Size {
  claim result == @after(axis, tile)

  @around[tile].next[Int(axis)]
}

pub inline fn Tiling.previous(self, axis: Axis, tile: Size) -> Size {
  claim result == @before(axis, tile)

  @around[tile].previous[Int(axis)]
}

// Puts the tiles in an order in which each is followed by its next neighbor along the axis.
pub inline fn Tiling.rank(self, axis: Axis, tile: Size) -> Size {
  claim result == @rank_of(axis, tile)

  if axis is :across { tile } else { Int(@corners[tile].0) * @count() + tile }
}

// Returns a list of tiles, with `value(x, y)` in each lane. That's also called beyond the grid, and
// tile 0 has the value at (-1, -1).
pub inline fn Tiling.fill<T: Plain>(self, value: fn(Int, Int) -> T) -> List<[T; lanes]> {
  claim result.size == @size()
  claim every tile, block in result {
    every k in 0..lanes {
      identical(block[k], value(@position(tile, k).0, @position(tile, k).1))
    }
  }

  var blocks = List.filled(@count(), [value(-1, -1); lanes])
  for tile in 1..@count() {
    (left, top) = @corners[tile]
    edit block = blocks[tile]
    for k in 0..lanes {
      block[k] = value(Int(left) + k % tile_width, Int(top) + k / tile_width)
    }
  }

  blocks
}

pub inline fn any_lane(is_so: fn(masks.Lane32) -> Bool) -> Bool {
  claim result == any k in 0..lanes { is_so(k) }

  masks.bitmask_x32(is_so) != 0
}

pub inline fn has_anyone(people: Block) -> Bool {
  claim result == any k in 0..lanes { people[k] != 0 }

  any_lane(k => people[k] != 0)
}

// Sums of people within a cell can't wrap, since they're at most its capacity.
pub inline fn plus(some_people: Block, more: Block) -> Block {
  claim every k in 0..lanes { result[k] == some_people[k] +% more[k] }

  var sum = zeros
  for k in 0..lanes { sum[k] = some_people[k] +% more[k] }
  sum
}

pub inline fn minus(people: Block, leaving: Block) -> Block {
  claim every k in 0..lanes { result[k] == people[k] -% leaving[k] }

  var rest = zeros
  for k in 0..lanes { rest[k] = people[k] -% leaving[k] }
  rest
}

// Gives each lane the value of the cell one step forward, which at the edge is in the next tile.
pub inline fn ahead<T: Plain>(axis: Axis, own: [T; lanes], next: [T; lanes]) -> [T; lanes] {
  claim every k in 0..lanes {
    identical(
      result[k],
      if is_front(axis, k) { next[lane_ahead(axis, k)] } else { own[lane_ahead(axis, k)] },
    )
  }

  match axis {
    :across => shifted<T, 1, tile_width>(own, next)
    :down => shifted<T, tile_width, tile_height>(own, next)
  }
}

// Gives each lane the value of the cell one step back, which at the edge is in the previous tile.
pub inline fn behind<T: Plain>(axis: Axis, own: [T; lanes], previous: [T; lanes]) -> [T; lanes] {
  claim every k in 0..lanes {
    identical(
      result[k],
      if is_rear(axis, k) { previous[lane_behind(axis, k)] } else { own[lane_behind(axis, k)] },
    )
  }

  match axis {
    :across => unshifted<T, 1, tile_width>(own, previous)
    :down => unshifted<T, tile_width, tile_height>(own, previous)
  }
}

// With `step` a constant, each of these compiles to one shuffle for each vector.
inline fn shifted<T: Plain, step, side>(own: [T; lanes], next: [T; lanes]) -> [T; lanes] {
  var out = own
  for k in 0..lanes {
    is_edge = k / step % side == side - 1
    out[k] = if is_edge {
      next[(k + lanes - (side - 1) * step) % lanes]
    } else {
      own[(k + step) % lanes]
    }
  }

  out
}

inline fn unshifted<T: Plain, step, side>(own: [T; lanes], previous: [T; lanes]) -> [T; lanes] {
  var out = own
  for k in 0..lanes {
    is_edge = k / step % side == 0
    out[k] = if is_edge {
      previous[(k + (side - 1) * step) % lanes]
    } else {
      own[(k + lanes - step) % lanes]
    }
  }

  out
}
