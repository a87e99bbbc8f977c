// Everyone who's walking, and the vector sweep that moves them along one axis.
//
// Each connection's passengers are kept apart, so that it's known exactly who reaches a gate. A
// tile only stores the connections that have people in it, and a sweep only visits tiles with
// people.
import ./floor { Cell, Floor }
import ./route { Route }
import ./steering { Headings, straight }
import ./tiles { Axis, Block, Tiling, ahead, behind, lanes, zeros }
import ./walking {
  Dither, capacity, giving_way, opposite, pass_rate, passage, passed_so_far, portion, pressure,
  urge, whole,
}

// A sweep works on three rows of tiles at a time, each at a different stage.
const rows_in_hand = 3

// One connection's passengers within one tile.
type Patch { connection: u32, gate: u32, people: Block }

// A number for each cell of a tile, in each direction along the axis that's being swept.
type BothWays { forward: Block = zeros, back: Block = zeros }

// People who have stepped into another tile, and join it once it has made its own move.
type Spill { tile: Size, patch: Patch }

// Only the first `count` items are in use. They rise by tile, and within a tile by connection.
type Spills { items: List<Spill> = [], count: Size = 0 }

// The spills into one row of tiles.
type Inbox { forward: Spills = Spills {}, back: Spills = Spills {} }

// A cell where a gate's passengers leave the floor.
type Exit { gate: Size, lane: Size }

pub data Arrival { connection: Size, amount: Size }

// The roundings of one sweep.
pub data Dithers { step: Dither, share: Dither }

pub type Crowd {
  pub readonly tiling: Tiling,
  pub readonly busy: List<List<Size>>,  // For each row of tiles, those that have any patches.
  pub readonly walking: Int = 0,
  pub readonly arrivals: List<Arrival> = [],  // Those who reached their gate in the last sweep.

  // These have an item for each tile.
  walls: List<Block>,          // `capacity` for a wall, and 0 for an open cell.
  fills: List<Block>,          // The sum of the walls and the patches.
  patches: List<List<Patch>>,  // In order of connection.
  wants: List<BothWays>,       // Zeros unless the tile is busy.
  exits: List<List<Exit>>,

  gate_count: Size,
  headings: List<Headings>,  // By axis, then tile, then gate, so that a sweep reads them in order.
  inboxes: List<Inbox>,      // Row r uses item r % rows_in_hand.
}

pub fn Crowd.new(grid: Floor, routes: [Route]) -> Crowd {
  tiling = Tiling(grid)
  walls = tiling.fill((x, y) => u16(if grid.is_open(x, y) { 0 } else { capacity }))
  var headings = List<Headings>()
  headings.reserve(2 * tiling.count * routes.size)
  for axis in Axis.all {
    for tile in 0..tiling.count {
      for way in routes { headings.push(way.headings[Int(axis)][tile]) }
    }
  }

  var exits = List.filled(tiling.count, List<Exit>())
  for gate, way in routes {
    for cell in way.exits {
      (tile, lane) = tiling.locate(cell)
      exits[tile].push(Exit { gate, lane })
    }
  }

  Crowd {
    tiling,
    busy: List.filled(tiling.rows, []),
    fills: walls,
    walls,
    patches: List.filled(tiling.count, []),
    wants: List.filled(tiling.count, BothWays {}),
    exits,
    gate_count: routes.size,
    headings,
    inboxes: List.filled(rows_in_hand, Inbox {}),
  }
}

// How many people are in an open cell.
pub fn Crowd.fill_at(self, cell: Cell) -> u16 {
  (tile, lane) = @tiling.locate(cell)
  @fills[tile][lane]
}

// How many people are in each cell of a tile.
pub inline fn Crowd.people_in(self, tile: Size) -> Block {
  var people = zeros
  for k in 0..lanes { people[k] = @fills[tile][k] -% @walls[tile][k] }
  people
}

// Puts some of a connection's passengers in a cell.
pub fn Crowd.add(edit self, cell: Cell, connection: Size, gate: Size, amount: u16) {
  require amount + @fill_at(cell) <= capacity

  (tile, lane) = @tiling.locate(cell)
  var patch = Patch { connection: u32(connection), gate: u32(gate), people: zeros }
  patch.people[lane] = amount
  at = @patches[tile].partition_point(each => each.connection < connection)
  merge(edit @patches[tile], edit @busy[@tiling.row_of(tile)], tile, at, patch)
  @fills[tile][lane] += amount
  @walking += amount
}

// Moves everyone by at most one cell along an axis, and takes those at their gate off the floor.
pub fn Crowd.sweep(edit self, axis: Axis, dithers: Dithers) {
  match axis {
    :across => @sweep_across(dithers)
    :down => @sweep_down(dithers)
  }
}

// Each axis gets its own machine code, since its shuffles differ.
simd fn Crowd.sweep_across(edit self, dithers: Dithers) { @sweep_rows(:across, dithers) }
simd fn Crowd.sweep_down(edit self, dithers: Dithers) { @sweep_rows(:down, dithers) }

// The three stages follow one another down the floor, a row apart, so that each finds its row still
// in the cache. A row moves once its neighbors' wants are known, and settles once they've moved
// too. So every decision is made from the state before the sweep.
inline fn Crowd.sweep_rows(edit self, axis: Axis, dithers: Dithers) {
  @walking = 0
  @arrivals.clear()
  for row in 0..@tiling.rows {
    if @busy.get(row + 1) is some(tiles_below) {
      for tile in tiles_below { @wants[tile] = @total_wants(axis, dithers.step, tile) }
    }

    for index in 0..@busy[row].size { @move_tile(axis, dithers, row, @busy[row][index]) }
    if row > 1 { @settle(row - 1) }
  }
}

inline fn Crowd.headings_start(self, axis: Axis, tile: Size) -> Size {
  (Int(axis) * @tiling.count + tile) * @gate_count
}

inline fn Crowd.neighbor_fills(self, axis: Axis, tile: Size) -> BothWays {
  stride = @tiling.stride(axis)
  BothWays {
    forward: ahead(axis, @fills[tile], @fills[tile + stride]),
    back: behind(axis, @fills[tile], @fills[tile - stride]),
  }
}

// What the crowding in a tile does to the wishes of everyone there.
type Jostle { forward: Block = zeros, back: Block = zeros, give_way: Block = zeros }

inline fn Jostle.new(fill: Block, neighbors: BothWays) -> Jostle {
  var out = Jostle {}
  for k in 0..lanes {
    out.forward[k] = pressure(fill[k], neighbors.forward[k])
    out.back[k] = pressure(fill[k], neighbors.back[k])
    out.give_way[k] = giving_way(fill[k])
  }

  out
}

inline fn wants_of(people: Block, headings: Headings, jostle: Jostle, dither: Dither) -> BothWays {
  var out = BothWays {}, parts = [i16(0); lanes]
  for k in 0..lanes { parts[k] = i16(headings[k]) * (whole / straight) }
  for k in 0..lanes {
    forward = urge(parts[k], jostle.forward[k], jostle.give_way[k])
    back = urge(0 -% parts[k], jostle.back[k], jostle.give_way[k])
    out.forward[k] = portion(people[k], forward, dither)
    out.back[k] = portion(people[k], back, opposite(dither))
  }

  out
}

// Sums of people within a cell can't wrap, since they're at most its capacity.
inline fn add_to(edit total: Block, more: Block) {
  for k in 0..lanes { total[k] = total[k] +% more[k] }
}

inline fn is_empty(people: Block) -> Bool {
  var anyone: u16 = 0
  for k in 0..lanes { anyone |= people[k] }
  anyone == 0
}

inline fn Crowd.total_wants(self, axis: Axis, dither: Dither, tile: Size) -> BothWays {
  jostle = Jostle(@fills[tile], @neighbor_fills(axis, tile))
  headings = @headings[@headings_start(axis, tile)..]
  var total = BothWays {}
  for patch in @patches[tile] {
    own = wants_of(patch.people, headings[patch.gate], jostle, dither)
    add_to(edit total.forward, own.forward)
    add_to(edit total.back, own.back)
  }

  total
}

// Shares out the passages in one direction among a tile's patches, which take their turns in order.
type Passages { allowed: Block, rate: Block, wanted: Block = zeros, passed: Block = zeros }

inline fn Passages.new(wanting: Block, oncoming: Block, fill_there: Block) -> Passages {
  var allowed = zeros, rate = zeros
  for k in 0..lanes { allowed[k] = passage(wanting[k], oncoming[k], fill_there[k]) }
  for k in 0..lanes { rate[k] = pass_rate(allowed[k], wanting[k]) }
  Passages { allowed, rate }
}

// Returns how many of the next patch's people pass, of those who want to.
inline fn Passages.next(edit self, wanting: Block, dither: Dither) -> Block {
  add_to(edit @wanted, wanting)
  var passing = zeros
  for k in 0..lanes {
    passed = passed_so_far(@wanted[k], @rate[k], @allowed[k], dither)
    passing[k] = passed -% @passed[k]
    @passed[k] = passed
  }

  passing
}

inline fn Crowd.move_tile(edit self, axis: Axis, dithers: Dithers, row: Size, tile: Size) {
  (next, previous) = (tile + @tiling.stride(axis), tile - @tiling.stride(axis))
  neighbors = @neighbor_fills(axis, tile)
  jostle = Jostle(@fills[tile], neighbors)
  wants = @wants[tile]
  var forward =
    Passages(wants.forward, ahead(axis, wants.back, @wants[next].back), neighbors.forward)
  var back =
    Passages(wants.back, behind(axis, wants.forward, @wants[previous].forward), neighbors.back)

  headings = @headings[@headings_start(axis, tile)..]
  rows_apart = if axis is :down { 1 } else { 0 }
  edit spills_forward = @inboxes[(row + rows_apart) % rows_in_hand].forward
  edit spills_back = @inboxes[(row - rows_apart) % rows_in_hand].back
  spills_forward.make_room(@patches[tile].size)
  spills_back.make_room(@patches[tile].size)
  for edit patch in @patches[tile] {
    own = wants_of(patch.people, headings[patch.gate], jostle, dithers.step)
    going_forward = forward.next(own.forward, dithers.share)
    going_back = back.next(own.back, dithers.share)
    (from_behind, from_ahead) = (behind(axis, going_forward, zeros), ahead(axis, going_back, zeros))
    for k in 0..lanes {
      staying = patch.people[k] -% going_forward[k] -% going_back[k]
      patch.people[k] = staying +% from_behind[k] +% from_ahead[k]
    }

    spills_forward.add(next, patch, behind(axis, zeros, going_forward))
    spills_back.add(previous, patch, ahead(axis, zeros, going_back))
  }
}

inline fn Spills.make_room(edit self, more: Size) {
  if @items.size >= @count + more { return }
  @items.grow_to(@count + more, Spill {
    tile: 0,
    patch: Patch { connection: 0, gate: 0, people: zeros },
  })
}

// Whether anyone spills is hard to predict, so this always writes, and only counts it if they do.
inline fn Spills.add(edit self, tile: Size, from: Patch, people: Block) {
  @items[@count] = Spill { tile, patch: Patch { ..from, people } }
  @count += Int(not is_empty(people))
}

// Adds a patch to a tile, where `at` is its place in the order of connections.
inline fn merge(
  edit patches: List<Patch>,
  edit busy: List<Size>,
  tile: Size,
  at: Size,
  patch: Patch,
) {
  if patches.is_empty() { busy.insert(busy.partition_point(each => each < tile), tile) }
  if at < patches.size and patches[at].connection == patch.connection {
    add_to(edit patches[at].people, patch.people)
  } else {
    patches.insert(at, patch)
  }
}

inline fn Spills.deliver(edit self, edit by_tile: [List<Patch>], edit busy: List<Size>) {
  var last_tile = -1, at: Size = 0
  for Spill { tile, patch } in @items[..@count] {
    if tile != last_tile { (last_tile, at) = (tile, 0) }
    edit patches = by_tile[tile]
    while at < patches.size and patches[at].connection < patch.connection { at += 1 }
    merge(edit patches, edit busy, tile, at, patch)
  }

  @count = 0
}

inline fn Crowd.settle(edit self, row: Size) {
  edit inbox = @inboxes[row % rows_in_hand]
  inbox.forward.deliver(edit @patches, edit @busy[row])
  inbox.back.deliver(edit @patches, edit @busy[row])
  for index in 0..@busy[row].size {
    tile = @busy[row][index]
    @board(tile)
    @recount(tile)
  }

  @busy[row].retain(tile => not @patches[tile].is_empty())
}

inline fn Crowd.board(edit self, tile: Size) {
  for Exit { gate, lane } in @exits[tile] {
    for edit patch in @patches[tile] {
      if patch.gate != gate or patch.people[lane] == 0 { continue }
      amount = replace(edit patch.people[lane], 0)
      @arrivals.push(Arrival { connection: patch.connection, amount })
    }
  }
}

// Adds up a tile afresh, and drops the patches that have emptied.
inline fn Crowd.recount(edit self, tile: Size) {
  var people = zeros
  @patches[tile].retain(patch => {
    add_to(edit people, patch.people)
    not is_empty(patch.people)
  })

  if @patches[tile].is_empty() { @wants[tile] = BothWays {} }
  var sum: u32 = 0, fullest: u16 = 0, fill = @walls[tile]
  add_to(edit fill, people)
  for k in 0..lanes {
    sum = sum +% u32(people[k])
    fullest = max(fullest, max(people[k], fill[k]))
  }

  if fullest > capacity {
    panic("a cell is over its capacity, or someone is in a wall")
  }

  @fills[tile] = fill
  @walking += sum
}
