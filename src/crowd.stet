// Everyone who's walking.
//
// Each connection's passengers are kept apart, so that it's known exactly who reaches a gate. A
// tile only stores the connections that have people in it, and a sweep only visits tiles with
// people.
part sweep, proofs/steps, proofs/moves, proofs/sweep

import masks
import ./floor { Cell }
import ./patches { AtGate, Course, Links, Patches, Pile, are_turns, block_at, lane_sum }
import ./plan { Plan }
import ./proofs/sums
import ./route { Routes }
import ./signs { Signs }
import ./tiles {
  Axis, Block, BothWays, Lane, Tiling, ahead, any_lane, behind, has_anyone, is_front, is_rear,
  lane_ahead, lane_behind, lanes, minus, plus, zeros,
}
import ./walking {
  Dither, capacity, giving_way, is_clear, max_flow, opposite, pass_rate, passage, passed_so_far,
  portion, pressure, urge, wall, whole,
}

pub data Arrival { connection: Size, amount: Size }

pub type Crowd {
  pub readonly arrivals: List<Arrival> = [],  // Those who reached their gate in the last sweep.
  patches: Patches,
  fills: List<Block>,  // For each tile, the sum of its patches, plus `wall` in each wall.
  signs: Frozen<Signs>,
  gates: List<Size>,  // For each connection.

  // A sweep's working space.
  urges: List<BothWays> = [],  // For each course of each tile in a batch.
  steps: List<Steps> = [],     // By slot. Slot 0 stays empty.
  strays: List<Stray> = [],
}

pub spec fn Crowd.is_sound(self) -> Bool {
  @patches.is_sound()
    and is_counted(@patches, @fills)
    and @strays == []
    and (@steps == [] or starts_empty(@steps))
}

pub fn Crowd.new(hall: Plan, routes: Routes) -> Crowd {
  tiling = Tiling(hall.floor)
  Crowd {
    fills: tiling.fill((x, y) => if hall.floor.is_open(x, y) { 0 } else { wall }),
    signs: routes.signs,
    gates: hall.connections.map(each => each.gate),
    patches: Patches(tiling),
  }
}

pub fn Crowd.tiling(self) -> read Tiling { @patches.tiling }

// The tiles that may have people in them.
pub fn Crowd.busy_tiles(self) -> [u32] { @patches.busy[0] }

// How many people are in an open cell.
pub fn Crowd.fill_at(self, cell: Cell) -> u16 {
  (tile, lane) = @tiling().locate(cell)
  @fills[tile][lane]
}

// How many people are in each cell of a tile.
pub inline fn Crowd.people_in(self, tile: Size) -> Block {
  claim every k: Lane { result[k] == @fills[tile][k] % wall }

  var people = @fills[tile]
  for k in 0..lanes { people[k] &= wall - 1 }
  people
}

// Adds up everyone on the floor, and checks each cell.
pub simd fn Crowd.head_count(self) -> Size {
  var count: Size = 0

  // A group is small enough that its sums fit in the lanes.
  for group in @busy_tiles().chunks(u16.max_value() / capacity) {
    var people = zeros
    for tile in group {
      fill = @fills[tile]
      if any_lane(k => (fill[k] > capacity) & (fill[k] != wall)) {
        panic("a cell is over its capacity, or someone is in a wall")
      }

      people = plus(people, @people_in(tile))
    }

    var sum: u32 = 0
    for k in 0..lanes { sum = sum +% u32(people[k]) }
    count += sum
  }

  count
}

// Counts each connection's people from the patches themselves. That takes about as long as a sweep.
pub simd fn Crowd.census(self) -> List<Size> {
  var counts = List.filled(@gates.size, Size(0))
  for tile in @busy_tiles() {
    pile = @patches.piles[tile]
    for slot in 1..pile.people.size {
      people = pile.people[slot]
      var sum: u32 = 0
      for k in 0..lanes { sum = sum +% u32(people[k]) }
      counts[pile.connections[slot]] += sum
    }
  }

  counts
}

// Puts some of a connection's passengers in a cell.
pub simd fn Crowd.add(edit self, cell: Cell, connection: Size, amount: u16) {
  require amount + @fill_at(cell) <= capacity

  (tile, lane) = @tiling().locate(cell)
  slot = @slot_for(tile, connection)
  @patches.piles[tile].people[slot][lane] += amount
  @fills[tile][lane] += amount
}

inline fn Crowd.slot_for(edit self, tile: Size, connection: Size) -> Size {
  slot = @patches.piles[tile].slot_of(u32(connection))
  if slot != 0 {
    slot
  } else {
    @patches.create(tile, u32(connection), @gates[connection], @signs)
  }
}

// Forgets the patches that have emptied. That changes nothing but the time that a sweep takes.
pub fn Crowd.tidy(edit self) { @patches.drop_empty() }

// Moves everyone by at most one cell along an axis, and takes those at their gate off the floor.
pub fn Crowd.sweep(edit self, axis: Axis, dithers: Dithers) {
  proved require @is_sound()

  start: ProofOnly<Start> = proof_only(@start(axis, dithers))
  _ = match axis {
    :across => @sweep_across(dithers, start)
    :down => @sweep_down(dithers, start)
  }

  @settle_strays()
  @board()
}

simd fn Crowd.settle_strays(edit self) {
  // Signs are seldom in the cache, so this asks for all of them before it waits for any.
  for each in @strays { @signs.prefetch(@gates[each.connection], each.tile) }
  for index in 0..@strays.size {
    Stray { people, tile, connection } = @strays[index]
    slot = @slot_for(tile, connection)
    edit block = @patches.piles[tile].people[slot]
    block = plus(block, people)
    @fills[tile] = plus(@fills[tile], people)
  }

  @strays.clear()
}

simd fn Crowd.board(edit self) {
  @arrivals.clear()
  for AtGate { tile, slot, connection, exits } in @patches.at_gates {
    edit people = @patches.piles[tile].people[slot]
    var lanes_left = u64(exits & masks.bitmask_x32(k => people[k] != 0)), amount: Size = 0
    while lanes_left != 0 {
      lane = masks.first_set_bit(lanes_left)
      leaving = replace(edit people[lane], 0)
      @fills[tile][lane] -= leaving
      amount += leaving
      lanes_left = masks.clear_first_set_bit(lanes_left)
    }

    if amount > 0 { @arrivals.push(Arrival { connection, amount }) }
  }
}
