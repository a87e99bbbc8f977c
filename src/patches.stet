// A patch is one connection's passengers within one tile. Each is linked to the same connection's
// patches in the four tiles around it, so that a sweep never has to search.
import ./signs { Sign }
import ./tiles { Axis, Block, Tiling, has_anyone, zeros }

// A patch's neighbors along one axis, each as its slot plus 1, or 0 if there's none.
pub data Links { leans: u32, previous: u32 = 0, next: u32 = 0 }

pub data Patch { gate: u32, exits: u32, links: [Links; 2] }

// The patches of one tile, in any order. A patch has the same slot in each list.
pub type Pile {
  pub people: List<Block> = [],
  pub readonly patches: List<Patch> = [],
  pub readonly connections: List<u32> = [],
  pub readonly turns: List<u32> = [],  // The first few slots, in order of connection.
}

// Makes `turns` cover every slot. Few tiles ever need it, so it isn't kept up to date.
pub fn Pile.line_up(edit self) {
  for slot in @turns.size..@connections.size {
    at = @turns.partition_point(other => @connections[other] < @connections[slot])
    @turns.insert(at, u32(slot))
  }
}

pub data Address { tile: u32, slot: u32 }

pub type Patches {
  pub readonly tiling: Tiling,
  pub piles: List<Pile>,
  pub readonly busy: [List<u32>; 2] = [[], []],  // For each axis, the tiles with patches, by rank.
  pub readonly at_gates: List<Address> = [],     // The patches that have exits.
  pub readonly tallest: Size = 0,                // No pile has more patches than this.
}

pub fn Patches.new(take tiling: Tiling) -> Patches {
  Patches { piles: List.filled(tiling.count, Pile {}), tiling }
}

pub inline fn Patches.find(self, tile: Size, connection: u32) -> Size? {
  @piles[tile].connections.find(connection)
}

// Adds an empty patch, and returns its slot.
pub simd fn Patches.create(edit self, tile: Size, connection: u32, gate: u32, sign: Sign) -> Size {
  slot = @piles[tile].people.size
  if slot == 0 { @mark_busy(tile) }
  var patch = Patch {
    gate,
    exits: sign.exits,
    links: [Links { leans: sign.leans[0] }, Links { leans: sign.leans[1] }],
  }

  for axis in Axis.all {
    edit links = patch.links[Int(axis)]
    if @find(@tiling.previous(axis, tile), connection) is some(at) { links.previous = u32(at + 1) }
    if @find(@tiling.next(axis, tile), connection) is some(at) { links.next = u32(at + 1) }
  }

  @relink(tile, patch, u32(slot + 1))
  edit pile = @piles[tile]

  // A list whose room is a power of two starts on a cache line, which vectors load much faster.
  if slot == 0 {
    pile.people.reserve_exact(4)
  } else if slot >= 4 and slot.is_power_of_two() {
    pile.people.reserve_exact(slot)
  }

  pile.people.push(zeros)
  pile.patches.push(patch)
  pile.connections.push(connection)
  if patch.exits != 0 { @at_gates.push(Address { tile: u32(tile), slot: u32(slot) }) }
  @tallest = max(@tallest, slot + 1)
  slot
}

fn Patches.mark_busy(edit self, tile: Size) {
  for axis in Axis.all {
    edit busy = @busy[Int(axis)]
    rank = @tiling.rank(axis, tile)
    busy.insert(busy.partition_point(other => @tiling.rank(axis, other) < rank), u32(tile))
  }
}

// Sets the links that lead to a patch from its neighbors.
inline fn Patches.relink(edit self, tile: Size, patch: Patch, link: u32) {
  for axis in Axis.all {
    Links { previous, next, .. } = patch.links[Int(axis)]
    if previous != 0 {
      @piles[@tiling.previous(axis, tile)].patches[previous - 1].links[Int(axis)].next = link
    }

    if next != 0 {
      @piles[@tiling.next(axis, tile)].patches[next - 1].links[Int(axis)].previous = link
    }
  }
}

pub simd fn Patches.drop_empty(edit self) {
  @at_gates.clear()
  for index in 0..@busy[0].size {
    tile = @busy[0][index]
    for slot in reverse 0..@piles[tile].people.size {
      if not has_anyone(@piles[tile].people[slot]) { @remove(tile, slot) }
    }

    for slot, patch in @piles[tile].patches {
      if patch.exits != 0 { @at_gates.push(Address { tile, slot: u32(slot) }) }
    }

    if @piles[tile].people.is_empty() { @piles[tile] = Pile {} }
  }

  for edit busy in @busy { busy.retain(tile => not @piles[tile].people.is_empty()) }
}

inline fn Patches.remove(edit self, tile: Size, slot: Size) {
  @relink(tile, @piles[tile].patches[slot], 0)
  edit pile = @piles[tile]
  pile.people.swap_remove(slot)
  pile.patches.swap_remove(slot)
  pile.connections.swap_remove(slot)
  pile.turns.clear()
  if slot < pile.patches.size { @relink(tile, @piles[tile].patches[slot], u32(slot + 1)) }
}
