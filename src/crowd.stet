// Everyone who's walking.
//
// Each connection's passengers are kept apart, so that it's known exactly who reaches a gate. A
// tile only stores the connections that have people in it, and a sweep only visits tiles with
// people.
part sweep, outlook, move, rationing
part proofs/steps, proofs/moves, proofs/sweep, proofs/rules

import masks
import ./floor { Cell, Floor }
import ./patches {
  AtGate, Course, Links, Patches, Pile, are_turns, block_at, lane_of, lane_sum, tile_of,
}
import ./plan { Plan }
import ./proofs/sums
import ./route { Routes }
import ./signs { Signs }
import ./tiles {
  Axis, Block, BothWays, Lane, Tiling, ahead, any_lane, behind, has_anyone, is_front, is_rear,
  lane_ahead, lane_behind, lanes, minus, plus, zeros,
}
import ./walking {
  Dither, capacity, giving_way, is_clear, max_flow, opposite, pass_rate, passage, passed_so_far,
  portion, pressure, urge, wall, whole,
}

pub data Arrival { connection: Size, amount: Size }

pub type Crowd {
  pub readonly arrivals: List<Arrival> = [],  // Those who reached their gate in the last sweep.
  patches: Patches,
  fills: List<Block>,  // For each tile, the sum of its patches, plus `wall` in each wall.
  signs: Frozen<Signs>,
  streams: List<Size>,  // For each connection.
  pub readonly grid: ProofOnly<Floor>,

  // A sweep's working space.
  urges: List<BothWays> = [],  // For each course of each tile in a batch.
  steps: List<Steps> = [],     // By slot. Slot 0 stays empty.
  strays: List<Stray> = [],
}

// No cell is over its capacity, and nobody is in a wall. The rest is what the sweep relies on.
pub spec fn Crowd.is_sound(self) -> Bool {
  @patches.is_sound()
    and is_counted(@patches, @fills)
    and @has_the_walls()
    and @strays == []
    and (@steps == [] or starts_empty(@steps))
}

spec fn Crowd.has_the_walls(self) -> Bool {
  every tile in 0..@fills.size {
    every k: Lane { (block_at(@fills, tile)[k] == wall) != @is_floor(tile, k) }
  }
}

spec fn Crowd.is_floor(self, tile: Int, k: Lane) -> Bool {
  (x, y) = @patches.tiling.position(tile, k)
  @grid.is_floor(x, y)
}

// How many of a connection are on the floor.
pub spec fn Crowd.count(self, connection: Int) -> Int { @patches.count(connection) }

// Each connection has as many people in each cell as before.
pub spec fn Crowd.has_the_people_of(self, before: Crowd) -> Bool {
  @patches.has_the_people_of(before.patches)
}

pub spec fn arrived(arrivals: [Arrival], connection: Int) -> Int {
  arrivals.sum(each => if each.connection == connection { each.amount } else { 0 })
}

pub fn Crowd.new(hall: Plan, routes: Routes) -> Crowd {
  claim result.is_sound() and result.grid == hall.floor
  claim every connection: Int { result.count(connection) == 0 }

  tiling = Tiling(hall.floor)
  Crowd {
    fills: tiling.fill((x, y) => if hall.floor.is_open(x, y) { 0 } else { wall }),
    signs: routes.signs,
    streams: routes.stream_of,
    grid: proof_only(hall.floor),
    patches: Patches(tiling),
  }
}

pub fn Crowd.tiling(self) -> read Tiling { @patches.tiling }

pub fn Crowd.stream_of(self, connection: Size) -> Size { @streams[connection] }

// The tiles that may have people in them.
pub fn Crowd.busy_tiles(self) -> [u32] { @patches.busy[0] }

// How many people are in an open cell.
pub fn Crowd.fill_at(self, cell: Cell) -> u16 {
  (tile, lane) = @tiling().locate(cell)
  @fills[tile][lane]
}

// How many people of each stream are in an open cell.
pub fn Crowd.streams_at(self, cell: Cell) -> Map<Size, Int> {
  (tile, lane) = @tiling().locate(cell)
  pile = @patches.piles[tile]
  var amounts = Map<Size, Int>()
  for slot in 1..pile.people.size {
    amount = pile.people[slot][lane]
    if amount > 0 {
      amounts.get_or_insert(@streams[pile.connections[slot]], 0) += amount
    }
  }

  amounts
}

// How many people are in each cell of a tile.
pub inline fn Crowd.people_in(self, tile: Size) -> Block {
  claim every k: Lane { result[k] == @fills[tile][k] % wall }

  var people = @fills[tile]
  for k in 0..lanes { people[k] &= wall - 1 }
  people
}

// Adds up everyone on the floor, and checks each cell.
pub simd fn Crowd.head_count(self) -> Size {
  var count: Size = 0

  // A group is small enough that its sums fit in the lanes.
  for group in @busy_tiles().chunks(u16.max_value() / capacity) {
    var people = zeros
    for tile in group {
      fill = @fills[tile]
      if any_lane(k => (fill[k] > capacity) & (fill[k] != wall)) {
        panic("a cell is over its capacity, or someone is in a wall")
      }

      people = plus(people, @people_in(tile))
    }

    var sum: u32 = 0
    for k in 0..lanes { sum = sum +% u32(people[k]) }
    count += sum
  }

  count
}

// Counts each connection's people from the patches themselves. That takes about as long as a sweep.
pub simd fn Crowd.census(self) -> List<Size> {
  var counts = List.filled(@streams.size, Size(0))
  for tile in @busy_tiles() {
    pile = @patches.piles[tile]
    for slot in 1..pile.people.size {
      people = pile.people[slot]
      var sum: u32 = 0
      for k in 0..lanes { sum = sum +% u32(people[k]) }
      counts[pile.connections[slot]] += sum
    }
  }

  counts
}

// Puts some of a connection's passengers in a cell.
pub simd fn Crowd.add(edit self, cell: Cell, connection: Size, amount: u16) {
  require amount + @fill_at(cell) <= capacity
  proved require @is_sound() and amount + @fill_at(cell) <= capacity
  claim @is_sound() and @fill_at(cell) == (old self).fill_at(cell) + amount
  claim @patches.adds_to(
    old @patches,
    @tiling().locate(cell).0,
    connection,
    @tiling().locate(cell).1,
    amount,
  )
  claim every each: Int {
    @count(each) == (old self).count(each) + if each == connection { amount } else { 0 }
  }

  (tile, lane) = @tiling().locate(cell)
  slot = @slot_for(tile, connection)
  @change(tile, slot, lane, Int(amount), proof_only(connection))
}

// Changes how many of one patch are in one open cell.
inline fn Crowd.change(
  edit self,
  tile: Size,
  slot: Size,
  lane: Lane,
  more: Int,
  connection: ProofOnly<Size>,
) {
  proved require @is_sound() and 0 < slot == @patches.slot(tile, connection)
  proved require more <= 0 or block_at(@fills, tile)[lane] + more <= capacity
  claim @is_sound() and @patches.adds_to(old @patches, tile, connection, lane, more)
  claim every each: Int {
    @count(each) == (old self).count(each) + if each == connection { more } else { 0 }
  }

  proof patches.a_patch_is_part_of_the_total(@patches, tile, connection, lane)
  edit people = @patches.piles[tile].people[slot][lane]
  people = u16(people + more)
  @fills[tile][lane] = u16(@fills[tile][lane] + more)
  proof patches.one_patch_changes(
    old @patches,
    @patches,
    tile,
    connection,
    @patches.piles[tile].people[slot],
  )
  proof patches.one_cell_changes_the_count(old @patches, @patches, tile, connection, lane, more)
}

inline fn Crowd.slot_for(edit self, tile: Size, connection: Size) -> Size {
  proved require @patches.is_sound()
  claim @patches.is_sound() and @patches.has_the_people_of(old @patches)
  claim 0 < result == @patches.slot(tile, connection)

  slot = @patches.piles[tile].slot_of(u32(connection))
  if slot != 0 {
    slot
  } else {
    @patches.create(tile, u32(connection), @streams[connection], @signs)
  }
}

// Forgets the patches that have emptied. That changes nothing but the time that a sweep takes.
pub fn Crowd.tidy(edit self) {
  proved require @is_sound()
  claim @is_sound() and @patches.has_the_people_of(old @patches)
  claim every connection: Int { @count(connection) == (old self).count(connection) }

  @patches.drop_empty()
  proof patches.the_same_people_count_the_same(old @patches, @patches)
}

// From now on, everyone heads as these signs say. Nobody moves. The signs needn't cover a stream
// while none of its passengers are on the floor.
pub fn Crowd.follow(edit self, signs: Frozen<Signs>) {
  proved require @is_sound()
  claim @is_sound() and @has_the_people_of(old self)
  claim every connection: Int { @count(connection) == (old self).count(connection) }

  @signs = signs
  @patches.drop_empty()
  @patches.steer(@streams, @signs)
  proof patches.the_same_people_count_the_same(old @patches, @patches)
}

// Moves everyone by at most one cell along an axis, and takes those at their gate off the floor.
pub fn Crowd.sweep(edit self, axis: Axis, dithers: Dithers) {
  proved require @is_sound()
  claim @is_sound()
  claim every connection: Int {
    @count(connection) + arrived(@arrivals, connection) == (old self).count(connection)
  }

  @walk(axis, dithers)
  @board()
}

// Each cell ends up with its own people, less those who stepped out, plus those of the same
// connection who stepped in. As many step as the rules in walking.stet allow.
fn Crowd.walk(edit self, axis: Axis, dithers: Dithers) {
  proved require @is_sound()
  claim @is_sound()
  claim every connection: Int { @count(connection) == (old self).count(connection) }
  claim any ledger: Ledger { (old self).start(axis, dithers).leads_to(ledger, @patches) }

  start: ProofOnly<Start> = proof_only(@start(axis, dithers))
  ledger = match axis {
    :across => @sweep_across(dithers, start)
    :down => @sweep_down(dithers, start)
  }

  spec swept = self
  proof there_is_room_for_strays(start, ledger, swept)
  @settle_strays()
  proof a_sweep_keeps_the_rules(start, ledger, swept, self)
}

simd fn Crowd.settle_strays(edit self) {
  proved require @patches.is_sound() and @has_room_for_strays()
  claim @has_settled(old self, old @strays) and @strays == []

  // Signs are seldom in the cache, so this asks for all of them before it waits for any.
  for each in @strays { @signs.prefetch(@streams[each.connection], each.tile) }
  for index in 0..@strays.size {
    invariant @has_settled(old self, @strays[..index])

    Stray { people, tile, connection } = @strays[index]
    @settle(people, tile, connection)
  }

  @strays.clear()
}

inline fn Crowd.settle(edit self, people: Block, tile: Size, connection: Size) {
  proved require @patches.is_sound()
  proved require tile == 0 or every k: Lane {
    @patches.amount(tile, connection, k) + people[k] <= 2 * capacity
  }

  claim @patches.is_sound() and @patches.tiling == old @patches.tiling and @fills_keep_up(old self)
  claim every each: Int, other: Int, k: Lane {
    @patches.amount(each, other, k)
      == (old @patches).amount(each, other, k)
        + if each == tile and other == connection { people[k] } else { 0 }
  }

  slot = @slot_for(tile, connection)
  spec before = @patches
  block = plus(@patches.piles[tile].people[slot], people)
  prove every k: Lane { block[k] == before.amount(tile, connection, k) + people[k] }
  @patches.piles[tile].people[slot] = block
  @fills[tile] = plus(@fills[tile], people)
  proof patches.one_patch_changes(before, @patches, tile, connection, block)
}

// Everyone is where they were, apart from those who were on an exit of their own connection.
spec fn Crowd.has_only_boarded(self, before: Crowd) -> Bool {
  @patches.at_gates == before.patches.at_gates and every tile: Int, connection: Int, k: Lane {
    @patches.amount(tile, connection, k) == before.patches.amount(tile, connection, k)
      or (@patches.amount(tile, connection, k) == 0 and any each in @patches.at_gates {
        each.tile == tile and each.connection == connection and has_bit(each.exits, k)
      })
  }
}

simd fn Crowd.board(edit self) {
  proved require @is_sound()
  claim @is_sound()
  claim @has_only_boarded(old self)
  claim every connection: Int {
    @count(connection) + arrived(@arrivals, connection) == (old self).count(connection)
  }

  @arrivals.clear()
  for index in 0..@patches.at_gates.size {
    at_gate = @patches.at_gates[index]
    amount = @empty_exits(at_gate)
    if amount > 0 {
      @arrivals.push(Arrival { connection: at_gate.connection, amount })
    }
  }
}

// Takes a patch's people off its gate's cells, and returns how many there were.
inline fn Crowd.empty_exits(edit self, at_gate: AtGate) -> Size {
  proved require @is_sound() and @patches.at_gates.has(at_gate)
  claim @is_sound() and @has_only_boarded(old self)
  claim every each: Int {
    @count(each) + (if each == at_gate.connection { result } else { 0 }) == (old self).count(each)
  }

  AtGate { tile, slot, connection, exits } = at_gate
  occupied = masks.bitmask_x32(k => @patches.piles[tile].people[slot][k] != 0)
  var lanes_left = u64(exits & occupied), amount: Size = 0
  while lanes_left != 0 {
    invariant @is_sound() and @has_only_boarded(old self)
    invariant every k in 0..64 { not has_bit(lanes_left, k) or has_bit(exits, k) }
    invariant every each: Int {
      @count(each) + (if each == connection { amount } else { 0 }) == (old self).count(each)
    }

    lane = masks.first_set_bit(lanes_left)
    leaving = Int(@patches.piles[tile].people[slot][lane])
    @change(tile, slot, lane, -leaving, proof_only(connection))
    amount += leaving
    lanes_left = masks.clear_first_set_bit(lanes_left)
  }

  amount
}

// Rules 2 and 3 of NOTES.md, for any cell, where a person is 1,000.
pub proof fn a_cell_holds_five_and_a_wall_none(crowd: Crowd, tile: Int, k: Lane) {
  require crowd.is_sound()
  claim crowd.patches.total(tile, k) <= if crowd.is_floor(tile, k) { 5000 } else { 0 }
}

// And for any of the steps that `Crowd.walk` claims: it's taken by people who were there, from one
// open cell to another that shares a side with it.
pub proof fn a_step_never_crosses_a_wall(
  crowd: Crowd,
  axis: Axis,
  dithers: Dithers,
  ledger: Ledger,
  way: Way,
  tile: Int,
  connection: Int,
  k: Lane,
) {
  spec start = crowd.start(axis, dithers)
  spec (there, lane) = (start.tile_toward(way, tile, k), start.lane_toward(way, k))
  spec (from, to) =
    (crowd.patches.tiling.position(tile, k), crowd.patches.tiling.position(there, lane))

  require crowd.is_sound(),
    start.is_all_fair(ledger),
    start.out(ledger, way, tile, connection, k) > 0

  claim start.out(ledger, :forward, tile, connection, k)
      + start.out(ledger, :back, tile, connection, k)
    <= crowd.patches.amount(tile, connection, k)
  claim crowd.grid.is_floor(from.0, from.1) and crowd.grid.is_floor(to.0, to.1)
  claim (to.0 - from.0).abs() + (to.1 - from.1).abs() == 1

  fair_steps_are_small(start, ledger.of(tile), tile, start.patches.slot(tile, connection), k)
  a_step_is_undone(start, way, tile, k)
  if start.there(way, tile, k) == wall { nobody_passes_into_a_wall(start, way, tile, k) }
  prove there != 0 and start.fill(there, lane) != wall and start.fill(tile, k) != wall
  tiles.a_step_is_one_cell(crowd.patches.tiling, axis, there, lane)
}
