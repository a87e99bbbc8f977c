// The floor is cut into tiles of 8 by 8 cells. A tile's 64 lanes go row by row, and fill a few
// vectors. A ring of tiles that are all wall surrounds the floor, so every open tile has neighbors.
import ./floor { Cell, Floor }

const side = 8
pub const lanes = side * side

pub type Block = [u16; lanes]
pub const zeros: Block = [0; lanes]

// Forward is to the right or down.
pub type Axis = across | down

pub type Tiling { columns: Size, pub readonly rows: Size, pub readonly count: Size }

pub fn Tiling.new(grid: Floor) -> Tiling {
  columns = grid.width.ceil_div(side) + 2
  rows = grid.height.ceil_div(side) + 2
  Tiling { columns, rows, count: columns * rows }
}

// Returns a cell's tile and its lane there.
pub fn Tiling.locate(self, cell: Cell) -> (Size, Size) {
  ((cell.y / side + 1) * @columns + cell.x / side + 1, cell.y % side * side + cell.x % side)
}

pub fn Tiling.row_of(self, tile: Size) -> Size { tile / @columns }

// How far it is to the next tile forward, in a list of tiles.
pub fn Tiling.stride(self, axis: Axis) -> Size {
  match axis {
    :across => 1
    :down => @columns
  }
}

// Returns a list of tiles, with `value(x, y)` in each lane. That's also called beyond the grid.
pub inline fn Tiling.fill<T: Plain>(self, value: fn(Int, Int) -> T) -> List<[T; lanes]> {
  List.filled_by(@count, tile => {
    (left, top) = ((tile % @columns - 1) * side, (tile / @columns - 1) * side)
    var block = [value(left, top); lanes]
    for k in 1..lanes { block[k] = value(left + k % side, top + k / side) }
    block
  })
}

// Gives each lane the value of the cell one step forward, which at the edge is in the next tile.
pub inline fn ahead(axis: Axis, own: Block, next: Block) -> Block {
  match axis {
    :across => shifted<1>(own, next)
    :down => shifted<side>(own, next)
  }
}

// Gives each lane the value of the cell one step back, which at the edge is in the previous tile.
pub inline fn behind(axis: Axis, own: Block, previous: Block) -> Block {
  match axis {
    :across => unshifted<1>(own, previous)
    :down => unshifted<side>(own, previous)
  }
}

// With `step` a constant, each of these compiles to one shuffle for each vector.
inline fn shifted<step>(own: Block, next: Block) -> Block {
  var out = zeros
  for k in 0..lanes {
    is_edge = k / step % side == side - 1
    out[k] = if is_edge {
      next[(k + lanes - (side - 1) * step) % lanes]
    } else {
      own[(k + step) % lanes]
    }
  }

  out
}

inline fn unshifted<step>(own: Block, previous: Block) -> Block {
  var out = zeros
  for k in 0..lanes {
    is_edge = k / step % side == 0
    out[k] = if is_edge {
      previous[(k + (side - 1) * step) % lanes]
    } else {
      own[(k + lanes - step) % lanes]
    }
  }

  out
}

test "each cell is found where it was filled, beside its neighbors" {
  tiling = Tiling(Floor(19, 10))
  blocks = tiling.fill((x, y) => u16((x + 8) * 100 + y + 8))
  (axis, change) = each((Axis.across, u16(100)), (Axis.down, u16(1)))
  stride = tiling.stride(axis)
  for y in 0..10 {
    for x in 0..19 {
      (tile, lane) = tiling.locate(Cell { x, y })
      own = blocks[tile]
      expect own[lane] == (x + 8) * 100 + y + 8
      expect ahead(axis, own, blocks[tile + stride])[lane] == own[lane] + change
      expect behind(axis, own, blocks[tile - stride])[lane] == own[lane] - change
    }
  }
}
