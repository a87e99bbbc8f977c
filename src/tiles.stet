// The floor is cut into tiles of 8 by 4 cells. A tile's 32 lanes go row by row, and fill a vector
// or two. A ring of tiles that are all wall surrounds the floor, so every open tile has neighbors.
import masks
import ./floor { Cell, Floor }

pub const tile_width = 8
pub const tile_height = 4
pub const lanes = tile_width * tile_height

pub type Block = [u16; lanes]
pub const zeros: Block = [0; lanes]

// A number for each cell of a tile, in each direction along an axis.
pub data BothWays { forward: Block = zeros, back: Block = zeros }

// Forward is to the right or down.
pub type Axis = across | down

pub type Tiling { columns: Size, rows: Size, pub readonly count: Size }

pub fn Tiling.new(grid: Floor) -> Tiling {
  columns = grid.width.ceil_div(tile_width) + 2
  rows = grid.height.ceil_div(tile_height) + 2
  Tiling { columns, rows, count: columns * rows }
}

// Returns a cell's tile and its lane there.
pub fn Tiling.locate(self, cell: Cell) -> (Size, Size) {
  tile = (cell.y / tile_height + 1) * @columns + cell.x / tile_width + 1
  (tile, cell.y % tile_height * tile_width + cell.x % tile_width)
}

pub inline fn Tiling.next(self, axis: Axis, tile: Size) -> Size {
  tile + if axis is :across { 1 } else { @columns }
}

pub inline fn Tiling.previous(self, axis: Axis, tile: Size) -> Size {
  tile - if axis is :across { 1 } else { @columns }
}

// Puts the tiles in an order in which each is followed by its next neighbor along the axis.
pub inline fn Tiling.rank(self, axis: Axis, tile: Size) -> Size {
  if axis is :across { tile } else { tile % @columns * @rows + tile / @columns }
}

// Returns a list of tiles, with `value(x, y)` in each lane. That's also called beyond the grid.
pub inline fn Tiling.fill<T: Plain>(self, value: fn(Int, Int) -> T) -> List<[T; lanes]> {
  List.filled_by(@count, tile => {
    (left, top) = ((tile % @columns - 1) * tile_width, (tile / @columns - 1) * tile_height)
    var block = [value(left, top); lanes]
    for k in 1..lanes {
      block[k] = value(left + k % tile_width, top + k / tile_width)
    }

    block
  })
}

pub inline fn any_lane(is_so: fn(masks.Lane32) -> Bool) -> Bool { masks.bitmask_x32(is_so) != 0 }

pub inline fn has_anyone(people: Block) -> Bool { any_lane(k => people[k] != 0) }

// Sums of people within a cell can't wrap, since they're at most its capacity.
pub inline fn plus(some_people: Block, more: Block) -> Block {
  var sum = zeros
  for k in 0..lanes { sum[k] = some_people[k] +% more[k] }
  sum
}

pub inline fn minus(people: Block, leaving: Block) -> Block {
  var rest = zeros
  for k in 0..lanes { rest[k] = people[k] -% leaving[k] }
  rest
}

// Gives each lane the value of the cell one step forward, which at the edge is in the next tile.
pub inline fn ahead(axis: Axis, own: Block, next: Block) -> Block {
  match axis {
    :across => shifted<1, tile_width>(own, next)
    :down => shifted<tile_width, tile_height>(own, next)
  }
}

// Gives each lane the value of the cell one step back, which at the edge is in the previous tile.
pub inline fn behind(axis: Axis, own: Block, previous: Block) -> Block {
  match axis {
    :across => unshifted<1, tile_width>(own, previous)
    :down => unshifted<tile_width, tile_height>(own, previous)
  }
}

// With `step` a constant, each of these compiles to one shuffle for each vector.
inline fn shifted<step, side>(own: Block, next: Block) -> Block {
  var out = zeros
  for k in 0..lanes {
    is_edge = k / step % side == side - 1
    out[k] = if is_edge {
      next[(k + lanes - (side - 1) * step) % lanes]
    } else {
      own[(k + step) % lanes]
    }
  }

  out
}

inline fn unshifted<step, side>(own: Block, previous: Block) -> Block {
  var out = zeros
  for k in 0..lanes {
    is_edge = k / step % side == 0
    out[k] = if is_edge {
      previous[(k + (side - 1) * step) % lanes]
    } else {
      own[(k + lanes - step) % lanes]
    }
  }

  out
}

test "each cell is found where it was filled, beside its neighbors" {
  tiling = Tiling(Floor(19, 10))
  blocks = tiling.fill((x, y) => u16((x + 8) * 100 + y + 8))
  (axis, change) = each((Axis.across, u16(100)), (Axis.down, u16(1)))
  for y in 0..10 {
    for x in 0..19 {
      (tile, lane) = tiling.locate(Cell { x, y })
      own = blocks[tile]
      expect own[lane] == (x + 8) * 100 + y + 8
      expect ahead(axis, own, blocks[tiling.next(axis, tile)])[lane] == own[lane] + change
      expect behind(axis, own, blocks[tiling.previous(axis, tile)])[lane] == own[lane] - change
    }
  }
}
