// Where each lane of each tile is on the floor, and which are neighbors.
part of tiles

// Whether a step forward from a lane leaves its tile.
pub spec fn is_front(axis: Axis, k: Int) -> Bool {
  opaque
  if axis is :across { k % tile_width == tile_width - 1 } else { k >= lanes - tile_width }
}

pub spec fn is_rear(axis: Axis, k: Int) -> Bool {
  opaque
  if axis is :across { k % tile_width == 0 } else { k < tile_width }
}

// The lane that a step forward leads to, in the same tile or the next.
pub spec fn lane_ahead(axis: Axis, k: Lane) -> Lane {
  opaque

  claim lane_behind(axis, result) == k and is_rear(axis, result) == is_front(axis, k)

  if axis is :down {
    (k + tile_width) % lanes
  } else if is_front(axis, k) {
    k + 1 - tile_width
  } else {
    k + 1
  }
}

pub spec fn lane_behind(axis: Axis, k: Lane) -> Lane {
  opaque
  if axis is :down {
    (k + lanes - tile_width) % lanes
  } else if is_rear(axis, k) {
    k + tile_width - 1
  } else {
    k - 1
  }
}

pub proof fn a_step_back_is_undone(axis: Axis, k: Lane) {
  about lane_behind(axis, k)
  claim lane_ahead(axis, lane_behind(axis, k)) == k
  claim is_front(axis, lane_behind(axis, k)) == is_rear(axis, k)
}

pub spec fn Tiling.size(self) -> Int { @around.size }

spec fn Tiling.left(self, tile: Int) -> Int {
  if 0 <= tile < @corners.size { @corners[tile].0 } else { 0 }
}

spec fn Tiling.top(self, tile: Int) -> Int {
  if 0 <= tile < @corners.size { @corners[tile].1 } else { 0 }
}

// A lane's column and row. Tile 0 is beyond the floor.
pub spec fn Tiling.position(self, tile: Int, k: Int) -> (Int, Int) {
  if tile == 0 { (-1, -1) } else { (@left(tile) + k % tile_width, @top(tile) + k / tile_width) }
}

pub spec fn Tiling.after(self, axis: Axis, tile: Int) -> Int {
  if 0 <= tile < @around.size { @around[tile].next[Int(axis)] } else { 0 }
}

pub spec fn Tiling.before(self, axis: Axis, tile: Int) -> Int {
  if 0 <= tile < @around.size { @around[tile].previous[Int(axis)] } else { 0 }
}

// The tile that a step from a lane leads to.
pub spec fn Tiling.tile_ahead(self, axis: Axis, tile: Int, k: Int) -> Int {
  if is_front(axis, k) { @after(axis, tile) } else { tile }
}

pub spec fn Tiling.tile_behind(self, axis: Axis, tile: Int, k: Int) -> Int {
  if is_rear(axis, k) { @before(axis, tile) } else { tile }
}

pub spec fn Tiling.rank_of(self, axis: Axis, tile: Int) -> Int {
  opaque
  if axis is :across { tile } else { @left(tile) * @size() + tile }
}

// Where a tile is in `numbers`.
spec fn Tiling.part_of(self, tile: Int) -> Int {
  @top(tile) / tile_height * @columns + @left(tile) / tile_width
}

spec fn Tiling.is_beside(self, axis: Axis, tile: Int, next: Int) -> Bool {
  0 < tile < next < @size()
    and @after(axis, tile) == next
    and @before(axis, next) == tile
    and @left(next) == @left(tile) + (if axis is :across { tile_width } else { 0 })
    and @top(next) == @top(tile) + (if axis is :down { tile_height } else { 0 })
}

spec fn Tiling.is_sound(self) -> Bool {
  opaque
  @corners.size == @around.size > 0
    and @size() <= 1 << 32
    and (every at, tile in @numbers { tile == 0 or (tile < @size() and @part_of(tile) == at) })
    and (every tile in 1..@size() {
      @left(tile) % tile_width == 0
        and @top(tile) % tile_height == 0
        and @left(tile) / tile_width < @columns
        and @part_of(tile) < @numbers.size
    })
    and (every tile in 1..@size() {
      every earlier in 1..tile {
        @top(earlier) < @top(tile) or (@top(earlier) == @top(tile) and @left(earlier) < @left(tile))
      }
    })
    and @is_linked(:across)
    and @is_linked(:down)
}

spec fn Tiling.is_linked(self, axis: Axis) -> Bool {
  every tile in 0..@size() {
    (@after(axis, tile) == 0 or @is_beside(axis, tile, @after(axis, tile)))
      and (@before(axis, tile) == 0 or @is_beside(axis, @before(axis, tile), tile))
  }
}

pub proof fn links_are_mutual(tiling: Tiling, axis: Axis, tile: Int) {
  spec next = tiling.after(axis, tile)
  spec previous = tiling.before(axis, tile)
  claim next == 0 or (0 < tile < next < tiling.size() and tiling.before(axis, next) == tile)
  claim previous == 0
    or (0 < previous < tile < tiling.size() and tiling.after(axis, previous) == tile)

  cases axis
  prove tiling.is_linked(axis)
  prove previous == 0 or tiling.is_beside(axis, previous, tile)
}

pub proof fn the_next_tile_is_next_in_rank(tiling: Tiling, axis: Axis, tile: Int, other: Int) {
  spec next = tiling.after(axis, tile)

  require next != 0, 0 < other < tiling.size()

  claim tiling.rank_of(axis, tile) < tiling.rank_of(axis, next)
  claim not (tiling.rank_of(axis, tile) < tiling.rank_of(axis, other) < tiling.rank_of(axis, next))
}

// So a step between lanes is a step between cells that share a side.
pub proof fn a_step_is_one_cell(tiling: Tiling, axis: Axis, tile: Int, k: Lane) {
  spec x = tiling.position(tile, k).0
  spec y = tiling.position(tile, k).1
  spec there = tiling.tile_ahead(axis, tile, k)
  claim there == 0
    or tiling.position(there, lane_ahead(axis, k))
      == if axis is :across { (x + 1, y) } else { (x, y + 1) }
}

// No proof needs this. It shows that what's proved of a lane's people is true of a whole cell's.
pub proof fn no_cell_has_two_lanes(tiling: Tiling, tile: Int, k: Lane, other: Int, j: Lane) {
  require 0 < tile < tiling.size(), 0 < other < tiling.size()
  claim if tiling.position(tile, k) == tiling.position(other, j) { tile == other and k == j }
}
