// Everyone who's walking, and the vector sweep that moves them along one axis.
//
// Each connection's passengers are kept apart, so that it's known exactly who reaches a gate. A
// tile only stores the connections that have people in it, and a sweep only visits tiles with
// people.
import ./floor { Cell, Floor }
import ./route { Route }
import ./steering { Headings }
import ./tiles { Axis, Block, Tiling, ahead, behind, lanes, zeros }
import ./walking {
  Dither, capacity, opposite, pass_rate, passage, passed_so_far, portion, pressure, urge,
}

// One connection's passengers within one tile.
type Patch { connection: u32, gate: u32, people: Block }

// A number for each cell of a tile, in each direction along the axis that's being swept.
type BothWays { forward: Block = zeros, back: Block = zeros }

// People who have stepped into another tile, and join it once every tile has moved.
type Spill { tile: Size, patch: Patch }

// The roundings of one sweep.
pub data Dithers { step: Dither, share: Dither }

pub type Crowd {
  pub readonly tiling: Tiling,
  pub readonly busy: List<Size> = [],  // The tiles that have any patches.
  pub readonly walking: Int = 0,

  // These have an item for each tile.
  walls: List<Block>,          // `capacity` for a wall, and 0 for an open cell.
  fills: List<Block>,          // The sum of the walls and the patches.
  patches: List<List<Patch>>,  // In order of connection.
  wants: List<BothWays>,       // Zeros unless the tile is busy.

  spills: List<Spill> = [],
}

pub fn Crowd.new(grid: Floor) -> Crowd {
  tiling = Tiling(grid)
  walls = tiling.fill((x, y) => u16(if grid.is_open(x, y) { 0 } else { capacity }))
  Crowd {
    tiling,
    fills: walls,
    walls,
    patches: List.filled(tiling.count, []),
    wants: List.filled(tiling.count, BothWays {}),
  }
}

// How many people are in an open cell.
pub fn Crowd.fill_at(self, cell: Cell) -> u16 {
  (tile, lane) = @tiling.locate(cell)
  @fills[tile][lane]
}

// How many people are in each cell of a tile.
pub inline fn Crowd.people_in(self, tile: Size) -> Block {
  var people = zeros
  for k in 0..lanes { people[k] = @fills[tile][k] -% @walls[tile][k] }
  people
}

// Puts some of a connection's passengers in a cell.
pub fn Crowd.add(edit self, cell: Cell, connection: Size, gate: Size, amount: u16) {
  require amount + @fill_at(cell) <= capacity

  (tile, lane) = @tiling.locate(cell)
  var patch = Patch { connection: u32(connection), gate: u32(gate), people: zeros }
  patch.people[lane] = amount
  merge(edit @patches[tile], edit @busy, tile, patch)
  @fills[tile][lane] += amount
  @walking += amount
}

// Moves everyone by at most one cell along an axis, and then takes those who are at their gate off
// the floor, by calling `arrive(connection, amount)`.
pub fn Crowd.sweep(
  edit self,
  routes: [Route],
  axis: Axis,
  dithers: Dithers,
  arrive: fn(Size, Int),
) {
  match axis {
    :across => @move_across(routes, dithers)
    :down => @move_down(routes, dithers)
  }

  for gate, way in routes {
    for cell in way.exits {
      (tile, lane) = @tiling.locate(cell)
      for edit patch in @patches[tile] {
        if patch.gate == gate {
          arrive(patch.connection, replace(edit patch.people[lane], 0))
        }
      }
    }
  }

  @recount()
}

// Each axis gets its own machine code, since its shuffles differ.
simd fn Crowd.move_across(edit self, routes: [Route], dithers: Dithers) {
  @move(routes, :across, dithers)
}

simd fn Crowd.move_down(edit self, routes: [Route], dithers: Dithers) {
  @move(routes, :down, dithers)
}

// Every decision is made from the state before the sweep, so the order of the tiles doesn't matter.
inline fn Crowd.move(edit self, routes: [Route], axis: Axis, dithers: Dithers) {
  for tile in @busy {
    @wants[tile] = @total_wants(routes, axis, dithers.step, tile)
  }

  for index in 0..@busy.size { @move_tile(routes, axis, dithers, @busy[index]) }
  for spill in @spills {
    merge(edit @patches[spill.tile], edit @busy, spill.tile, spill.patch)
  }

  @spills.clear()
}

inline fn Crowd.neighbor_fills(self, axis: Axis, tile: Size) -> BothWays {
  stride = @tiling.stride(axis)
  BothWays {
    forward: ahead(axis, @fills[tile], @fills[tile + stride]),
    back: behind(axis, @fills[tile], @fills[tile - stride]),
  }
}

inline fn pressures(fill: Block, neighbors: BothWays) -> BothWays {
  var out = BothWays {}
  for k in 0..lanes {
    out.forward[k] = pressure(fill[k], neighbors.forward[k])
    out.back[k] = pressure(fill[k], neighbors.back[k])
  }

  out
}

inline fn wants_of(people: Block, headings: Headings, push: BothWays, dither: Dither) -> BothWays {
  var out = BothWays {}
  for k in 0..lanes {
    out.forward[k] = portion(people[k], urge(headings[k], push.forward[k]), dither)
    out.back[k] = portion(people[k], urge(0 -% headings[k], push.back[k]), opposite(dither))
  }

  out
}

// Sums of people within a cell can't wrap, since they're at most its capacity.
inline fn add_to(edit total: Block, more: Block) {
  for k in 0..lanes { total[k] = total[k] +% more[k] }
}

inline fn is_empty(people: Block) -> Bool {
  var anyone: u16 = 0
  for k in 0..lanes { anyone |= people[k] }
  anyone == 0
}

inline fn Crowd.total_wants(
  self,
  routes: [Route],
  axis: Axis,
  dither: Dither,
  tile: Size,
) -> BothWays {
  push = pressures(@fills[tile], @neighbor_fills(axis, tile))
  var total = BothWays {}
  for patch in @patches[tile] {
    own = wants_of(patch.people, routes[patch.gate].headings[Int(axis)][tile], push, dither)
    add_to(edit total.forward, own.forward)
    add_to(edit total.back, own.back)
  }

  total
}

// Shares out the passages in one direction among a tile's patches, which take their turns in order.
type Passages { allowed: Block, rate: Block, wanted: Block = zeros, passed: Block = zeros }

inline fn Passages.new(wanting: Block, oncoming: Block, fill_there: Block) -> Passages {
  var allowed = zeros, rate = zeros
  for k in 0..lanes { allowed[k] = passage(wanting[k], oncoming[k], fill_there[k]) }
  for k in 0..lanes { rate[k] = pass_rate(allowed[k], wanting[k]) }
  Passages { allowed, rate }
}

// Returns how many of the next patch's people pass, of those who want to.
inline fn Passages.next(edit self, wanting: Block, dither: Dither) -> Block {
  add_to(edit @wanted, wanting)
  var passing = zeros
  for k in 0..lanes {
    passed = passed_so_far(@wanted[k], @rate[k], @allowed[k], dither)
    passing[k] = passed -% @passed[k]
    @passed[k] = passed
  }

  passing
}

inline fn Crowd.move_tile(edit self, routes: [Route], axis: Axis, dithers: Dithers, tile: Size) {
  (next, previous) = (tile + @tiling.stride(axis), tile - @tiling.stride(axis))
  neighbors = @neighbor_fills(axis, tile)
  push = pressures(@fills[tile], neighbors)
  wants = @wants[tile]
  var forward =
    Passages(wants.forward, ahead(axis, wants.back, @wants[next].back), neighbors.forward)
  var back =
    Passages(wants.back, behind(axis, wants.forward, @wants[previous].forward), neighbors.back)

  for edit patch in @patches[tile] {
    own = wants_of(patch.people, routes[patch.gate].headings[Int(axis)][tile], push, dithers.step)
    going_forward = forward.next(own.forward, dithers.share)
    going_back = back.next(own.back, dithers.share)
    (from_behind, from_ahead) = (behind(axis, going_forward, zeros), ahead(axis, going_back, zeros))
    for k in 0..lanes {
      staying = patch.people[k] -% going_forward[k] -% going_back[k]
      patch.people[k] = staying +% from_behind[k] +% from_ahead[k]
    }

    spill(edit @spills, next, patch, behind(axis, zeros, going_forward))
    spill(edit @spills, previous, patch, ahead(axis, zeros, going_back))
  }
}

inline fn spill(edit spills: List<Spill>, tile: Size, from: Patch, people: Block) {
  if not is_empty(people) { spills.push(Spill { tile, patch: Patch { ..from, people } }) }
}

inline fn merge(edit patches: List<Patch>, edit busy: List<Size>, tile: Size, patch: Patch) {
  if patches.is_empty() { busy.push(tile) }
  at = patches.partition_point(each => each.connection < patch.connection)
  if at < patches.size and patches[at].connection == patch.connection {
    add_to(edit patches[at].people, patch.people)
  } else {
    patches.insert(at, patch)
  }
}

// Adds up each tile afresh, and drops the patches and tiles that have emptied.
simd fn Crowd.recount(edit self) {
  var walking = 0
  for tile in @busy {
    var people = zeros
    @patches[tile].retain(patch => {
      add_to(edit people, patch.people)
      not is_empty(patch.people)
    })

    if @patches[tile].is_empty() { @wants[tile] = BothWays {} }
    var sum: u32 = 0, fullest: u16 = 0, fill = @walls[tile]
    add_to(edit fill, people)
    for k in 0..lanes {
      sum = sum +% u32(people[k])
      fullest = max(fullest, max(people[k], fill[k]))
    }

    if fullest > capacity {
      panic("a cell is over its capacity, or someone is in a wall")
    }

    @fills[tile] = fill
    walking += sum
  }

  @walking = walking
  @busy.retain(tile => not @patches[tile].is_empty())
}
