// Everyone who's walking, and the vector sweep that moves them along one axis.
//
// Each connection's passengers are kept apart, so that it's known exactly who reaches a gate. A
// tile only stores the connections that have people in it, and a sweep only visits tiles with
// people.
import masks
import ./floor { Cell, Floor }
import ./patches { Address, Patch, Patches }
import ./route { Route }
import ./signs { Signs }
import ./tiles {
  Axis, Block, BothWays, Tiling, ahead, any_lane, behind, has_anyone, lanes, plus, zeros,
}
import ./walking {
  Dither, capacity, giving_way, heading_of, is_clear, opposite, pass_rate, passage, passed_so_far,
  portion, pressure, quick_limit, quick_portion, urge,
}

pub data Arrival { connection: Size, amount: Size }

// The roundings of one sweep.
pub data Dithers { step: Dither, share: Dither }

// People who have stepped into a tile where their connection had no patch.
type Stray { people: Block, tile: Size, connection: u32, gate: u32 }

// A sweep has four tiles in hand at a time, each at a different stage.
const hands = 4

pub type Crowd {
  pub readonly arrivals: List<Arrival> = [],  // Those who reached their gate in the last sweep.
  patches: Patches,
  signs: Signs,

  // These have an item for each tile.
  walls: List<Block>,  // `capacity` for a wall, and 0 for an open cell.
  fills: List<Block>,  // The sum of the walls and the patches.

  // For each hand, a row of zeros that a missing link leads to, and then each patch's steps.
  steps: List<BothWays> = [],

  // The sum of each hand's steps, and then zeros, for a tile that isn't in hand.
  totals: List<BothWays> = List.filled(2 * hands, BothWays {}),
  strays: List<Stray> = [],
}

pub fn Crowd.new(grid: Floor, routes: [Route]) -> Crowd {
  tiling = Tiling(grid)
  walls = tiling.fill((x, y) => u16(if grid.is_open(x, y) { 0 } else { capacity }))
  Crowd { signs: Signs(tiling, routes), patches: Patches(tiling), fills: walls, walls }
}

pub fn Crowd.tiling(self) -> read Tiling { @patches.tiling }

// The tiles that may have people in them.
pub fn Crowd.busy_tiles(self) -> [u32] { @patches.busy[0] }

// How many people are in an open cell.
pub fn Crowd.fill_at(self, cell: Cell) -> u16 {
  (tile, lane) = @tiling().locate(cell)
  @fills[tile][lane]
}

// How many people are in each cell of a tile.
pub inline fn Crowd.people_in(self, tile: Size) -> Block {
  var people = zeros
  for k in 0..lanes { people[k] = @fills[tile][k] -% @walls[tile][k] }
  people
}

// Adds up everyone on the floor, and checks each cell.
pub simd fn Crowd.head_count(self) -> Size {
  var count: Size = 0
  for tile in @busy_tiles() {
    (people, fill) = (@people_in(tile), @fills[tile])
    if any_lane(k => max(people[k], fill[k]) > capacity) {
      panic("a cell is over its capacity, or someone is in a wall")
    }

    var sum: u32 = 0
    for k in 0..lanes { sum = sum +% u32(people[k]) }
    count += sum
  }

  count
}

// Puts some of a connection's passengers in a cell.
pub simd fn Crowd.add(edit self, cell: Cell, connection: Size, gate: Size, amount: u16) {
  require amount + @fill_at(cell) <= capacity

  (tile, lane) = @tiling().locate(cell)
  slot = @slot_for(tile, u32(connection), u32(gate))
  @patches.piles[tile].people[slot][lane] += amount
  @fills[tile][lane] += amount
}

inline fn Crowd.slot_for(edit self, tile: Size, connection: u32, gate: u32) -> Size {
  @patches.find(tile, connection)
    else @patches.create(tile, connection, gate, @signs.at(tile, gate))
}

// Forgets the patches that have emptied. That changes nothing but the time that a sweep takes.
pub fn Crowd.tidy(edit self) { @patches.drop_empty() }

// Moves everyone by at most one cell along an axis, and takes those at their gate off the floor.
pub fn Crowd.sweep(edit self, axis: Axis, dithers: Dithers) {
  if @steps.size < hands * (@patches.tallest + 1) {
    @steps = List.filled(hands * (2 * @patches.tallest + 33), BothWays {})
  }

  match axis {
    :across => @sweep_across(dithers)
    :down => @sweep_down(dithers)
  }

  @settle_strays()
  @board()
}

// Each axis gets its own machine code, since its shuffles differ.
simd fn Crowd.sweep_across(edit self, dithers: Dithers) { @sweep_tiles(:across, dithers) }
simd fn Crowd.sweep_down(edit self, dithers: Dithers) { @sweep_tiles(:down, dithers) }

// A tile in hand, and the hands that hold its neighbors, which are `hands` if those aren't busy.
type Held {
  tile: Size = 0,
  hand: Size = hands,
  previous: Size = hands,
  next: Size = hands,
  is_clear: Bool = true,
}

// The three stages follow one another along the busy tiles, a tile apart. A tile's passages are
// shared out once its neighbors' wants are known, and it moves once theirs are shared out too. So
// every decision is made from the state before the sweep.
inline fn Crowd.sweep_tiles(edit self, axis: Axis, dithers: Dithers) {
  count = @patches.busy[Int(axis)].size
  room = @steps.size / hands
  var first = Held {}, second = Held {}
  for index in 0..count + 2 {
    var newest = Held {}
    if index < count {
      newest.tile = @patches.busy[Int(axis)][index]
      newest.hand = index % hands
      is_adjacent = @tiling().previous(axis, newest.tile) == second.tile
      newest.previous = if is_adjacent { second.hand } else { hands }
      second.next = if is_adjacent { newest.hand } else { hands }
      newest.is_clear = @find_wants(axis, dithers.step, newest, room)
    }

    if not second.is_clear { @share_passages(axis, dithers.share, second, room) }
    if index >= 2 { @move_tile(axis, first, room) }
    (first, second) = (second, newest)
  }
}

inline fn Crowd.neighbor_fills(self, axis: Axis, tile: Size) -> BothWays {
  BothWays {
    forward: ahead(axis, @fills[tile], @fills[@tiling().next(axis, tile)]),
    back: behind(axis, @fills[tile], @fills[@tiling().previous(axis, tile)]),
  }
}

// Works out how many of each patch want to step each way. Returns whether it's plain that all can.
inline fn Crowd.find_wants(edit self, axis: Axis, dither: Dither, held: Held, room: Size) -> Bool {
  there = @neighbor_fills(axis, held.tile)
  here = @people_in(held.tile)
  var push = BothWays {}
  for k in 0..lanes {
    push.forward[k] = pressure(here[k], there.forward[k])
    push.back[k] = pressure(here[k], there.back[k])
  }

  pile = @patches.piles[held.tile]
  people = pile.people[..]
  patches = pile.patches[..people.size]
  leans = @signs.leans[..]
  edit steps = @steps[held.hand * room + 1..][..people.size]
  var forward = zeros, back = zeros
  if any_lane(k => here[k] > quick_limit(dither)) {
    for slot in 0..people.size {
      own = wants_of(people[slot], leans[patches[slot].links[Int(axis)].leans], push, here, dither)
      steps[slot] = own
      (forward, back) = (plus(forward, own.forward), plus(back, own.back))
    }
  } else {
    for slot in 0..people.size {
      own = quick_wants_of(people[slot], leans[patches[slot].links[Int(axis)].leans], push, dither)
      steps[slot] = own
      (forward, back) = (plus(forward, own.forward), plus(back, own.back))
    }
  }

  @totals[held.hand] = BothWays { forward, back }
  not any_lane(k => not (is_clear(forward[k], there.forward[k]) & is_clear(back[k], there.back[k])))
}

inline fn wants_of(
  people: Block,
  leans: BothWays,
  push: BothWays,
  fill: Block,
  dither: Dither,
) -> BothWays {
  var out = BothWays {}
  for k in 0..lanes {
    heading = heading_of(leans.forward[k], leans.back[k])
    forward = urge(heading, push.forward[k], giving_way(fill[k]))
    back = urge(0 -% heading, push.back[k], giving_way(fill[k]))
    out.forward[k] = portion(people[k], forward, dither)
    out.back[k] = portion(people[k], back, opposite(dither))
  }

  out
}

inline fn quick_wants_of(
  people: Block,
  leans: BothWays,
  push: BothWays,
  dither: Dither,
) -> BothWays {
  var out = BothWays {}
  for k in 0..lanes {
    (forward, back) = (leans.forward[k], leans.back[k])
    out.forward[k] = quick_portion(people[k], forward, back, push.forward[k], dither)
    out.back[k] = quick_portion(people[k], back, forward, push.back[k], opposite(dither))
  }

  out
}

// Cuts a tile's wants down to what its passages allow. The tile before it has had its own cut
// already, but never below the number who trade places, which is all that they count for here.
inline fn Crowd.share_passages(edit self, axis: Axis, dither: Dither, held: Held, room: Size) {
  there = @neighbor_fills(axis, held.tile)
  wants = @totals[held.hand]
  oncoming = BothWays {
    forward: ahead(axis, wants.back, @totals[held.next].back),
    back: behind(axis, wants.forward, @totals[held.previous].forward),
  }

  var allowed = BothWays {}
  for k in 0..lanes {
    allowed.forward[k] = passage(wants.forward[k], oncoming.forward[k], there.forward[k])
    allowed.back[k] = passage(wants.back[k], oncoming.back[k], there.back[k])
  }

  edit pile = @patches.piles[held.tile]
  edit steps = @steps[held.hand * room + 1..][..pile.people.size]
  if any_lane(k => allowed.forward[k] != wants.forward[k]) {
    pile.line_up()
    var passages = Passages(allowed.forward, wants.forward)
    for slot in pile.turns {
      steps[slot].forward = passages.next(steps[slot].forward, dither)
    }
  }

  if any_lane(k => allowed.back[k] != wants.back[k]) {
    pile.line_up()
    var passages = Passages(allowed.back, wants.back)
    for slot in pile.turns { steps[slot].back = passages.next(steps[slot].back, dither) }
  }

  @totals[held.hand] = allowed
}

// Shares out the passages in one direction among a tile's patches, which take their turns in order.
type Passages { allowed: Block, rate: Block, wanted: Block = zeros, passed: Block = zeros }

inline fn Passages.new(allowed: Block, wanting: Block) -> Passages {
  var rate = zeros
  for k in 0..lanes { rate[k] = pass_rate(allowed[k], wanting[k]) }
  Passages { allowed, rate }
}

// Returns how many of the next patch's people pass, of those who want to.
inline fn Passages.next(edit self, wanting: Block, dither: Dither) -> Block {
  @wanted = plus(@wanted, wanting)
  var passing = zeros
  for k in 0..lanes {
    passed = passed_so_far(@wanted[k], @rate[k], @allowed[k], dither)
    passing[k] = passed -% @passed[k]
    @passed[k] = passed
  }

  passing
}

// Who is in a tile after its own steps, and those of the tiles before and after it.
inline fn moved(axis: Axis, people: Block, own: BothWays, forward: Block, back: Block) -> Block {
  (from_behind, from_ahead) = (behind(axis, own.forward, forward), ahead(axis, own.back, back))
  var out = zeros
  for k in 0..lanes {
    out[k] = people[k] -% own.forward[k] -% own.back[k] +% from_behind[k] +% from_ahead[k]
  }

  out
}

inline fn Crowd.move_tile(edit self, axis: Axis, held: Held, room: Size) {
  edit pile = @patches.piles[held.tile]
  edit people = pile.people[..]
  patches = pile.patches[..people.size]
  own = @steps[held.hand * room + 1..][..people.size]
  before = @steps[(held.hand + hands - 1) % hands * room..][..room]
  after = @steps[(held.hand + 1) % hands * room..][..room]
  var fill = @walls[held.tile]
  for slot in 0..people.size {
    links = patches[slot].links[Int(axis)]
    block =
      moved(axis, people[slot], own[slot], before[links.previous].forward, after[links.next].back)
    people[slot] = block
    fill = plus(fill, block)
  }

  // Anyone who took a step that no link carried shows up in the totals.
  total = @totals[held.hand]
  due = moved(
    axis,
    @fills[held.tile],
    total,
    @totals[held.previous].forward,
    @totals[held.next].back,
  )
  @fills[held.tile] = fill
  var missing = zeros
  for k in 0..lanes { missing[k] = due[k] -% fill[k] }
  if has_anyone(missing) {
    if has_anyone(ahead(axis, zeros, missing)) {
      @find_strays_forward(axis, @tiling().previous(axis, held.tile), held.previous, room)
    }

    if has_anyone(behind(axis, zeros, missing)) {
      @find_strays_back(axis, @tiling().next(axis, held.tile), held.next, room)
    }
  }

  if (held.next == hands) & has_anyone(behind(axis, zeros, total.forward)) {
    @find_strays_forward(axis, held.tile, held.hand, room)
  }

  if (held.previous == hands) & has_anyone(ahead(axis, zeros, total.back)) {
    @find_strays_back(axis, held.tile, held.hand, room)
  }
}

inline fn Crowd.find_strays_forward(edit self, axis: Axis, from: Size, hand: Size, room: Size) {
  pile = @patches.piles[from]
  steps = @steps[hand * room + 1..][..pile.patches.size]
  for slot, patch in pile.patches {
    people = behind(axis, zeros, steps[slot].forward)
    if (patch.links[Int(axis)].next == 0) & has_anyone(people) {
      tile = @patches.tiling.next(axis, from)
      @strays.push(Stray { people, tile, connection: pile.connections[slot], gate: patch.gate })
    }
  }
}

inline fn Crowd.find_strays_back(edit self, axis: Axis, from: Size, hand: Size, room: Size) {
  pile = @patches.piles[from]
  steps = @steps[hand * room + 1..][..pile.patches.size]
  for slot, patch in pile.patches {
    people = ahead(axis, zeros, steps[slot].back)
    if (patch.links[Int(axis)].previous == 0) & has_anyone(people) {
      tile = @patches.tiling.previous(axis, from)
      @strays.push(Stray { people, tile, connection: pile.connections[slot], gate: patch.gate })
    }
  }
}

simd fn Crowd.settle_strays(edit self) {
  for index in 0..@strays.size {
    Stray { people, tile, connection, gate } = @strays[index]
    slot = @slot_for(tile, connection, gate)
    edit block = @patches.piles[tile].people[slot]
    block = plus(block, people)
    @fills[tile] = plus(@fills[tile], people)
  }

  @strays.clear()
}

fn Crowd.board(edit self) {
  @arrivals.clear()
  for Address { tile, slot } in @patches.at_gates {
    edit pile = @patches.piles[tile]
    var exits = u64(pile.patches[slot].exits), amount: Size = 0
    while exits != 0 {
      lane = masks.first_set_bit(exits)
      leaving = replace(edit pile.people[slot][lane], 0)
      @fills[tile][lane] -= leaving
      amount += leaving
      exits = masks.clear_first_set_bit(exits)
    }

    if amount > 0 {
      @arrivals.push(Arrival { connection: pile.connections[slot], amount })
    }
  }
}
