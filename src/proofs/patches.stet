// What the links, the slots and the lists of tiles have to be, and who is where.
part of patches

pub spec fn are_distinct(items: [u32]) -> Bool {
  every i, one in items {
    every j, other in items { one != other or i == j }
  }
}

// The numbers from 1 up, in any order.
pub spec fn are_turns(turns: [u32]) -> Bool {
  are_distinct(turns)
    and (every turn in turns { 1 <= turn <= turns.size })
    and every slot in 1..=turns.size {
      any turn in turns { turn == slot }
    }
}

pub spec fn Side.fits(self, height: Int) -> Bool {
  @links.size == height
    and (every slot in 1..height { @links[slot].course < @courses.size })
    and are_courses(@courses)
}

pub spec fn are_courses(courses: [Course]) -> Bool {
  every course in courses {
    every k in 0..lanes { -whole <= course[k] <= whole }
  }
}

pub spec fn slot_in(connections: [u32], connection: Int) -> Int {
  opaque

  claim result == 0 or (0 < result < connections.size and connections[result] == connection)
  claim every slot, each in connections {
    if each == connection { result <= slot and connections[result] == connection }
  }

  connections.find_where(each => each == connection) else 0
}

pub spec fn block_at(blocks: [Block], slot: Int) -> Block {
  if 0 <= slot < blocks.size { blocks[slot] } else { zeros }
}

pub spec fn lane_sum(blocks: [Block], k: Lane) -> Int { blocks.sum(block => block[k]) }

pub spec fn Patches.connections_in(self, tile: Int) -> [u32] {
  if 0 <= tile < @piles.size { @piles[tile].connections } else { [] }
}

pub spec fn Patches.blocks_in(self, tile: Int) -> [Block] {
  if 0 <= tile < @piles.size { @piles[tile].people } else { [] }
}

pub spec fn Patches.height(self, tile: Int) -> Int { @connections_in(tile).size }

pub spec fn Patches.slot(self, tile: Int, connection: Int) -> Int {
  slot_in(@connections_in(tile), connection)
}

// How many of a connection are in a cell.
pub spec fn Patches.amount(self, tile: Int, connection: Int, k: Lane) -> Int {
  block_at(@blocks_in(tile), @slot(tile, connection))[k]
}

// How many of all connections are in a cell.
pub spec fn Patches.total(self, tile: Int, k: Lane) -> Int { lane_sum(@blocks_in(tile), k) }

// The tiles' cells can be numbered in one run.
pub spec fn tile_of(spot: Int) -> Int { spot.floor_div(lanes) }

pub spec fn lane_of(spot: Int) -> Lane { spot.floor_mod(lanes) }

pub spec fn Patches.amount_at(self, spot: Int, connection: Int) -> Int {
  @amount(tile_of(spot), connection, lane_of(spot))
}

pub spec fn Patches.count_in(self, spots: Int, connection: Int) -> Int {
  range_list(0, spots).sum(spot => @amount_at(spot, connection))
}

// How many of a connection are on the floor.
pub spec fn Patches.count(self, connection: Int) -> Int {
  @count_in(@tiling.size() * lanes, connection)
}

pub proof fn the_same_people_count_the_same(before: Patches, after: Patches) {
  require after.has_the_people_of(before)
  claim every connection: Int { after.count(connection) == before.count(connection) }
}

// Only one patch's people differ.
pub spec fn Patches.has_block(self, before: Patches, tile: Int, slot: Int, block: Block) -> Bool {
  0 < slot < before.blocks_in(tile).size
    and @differs_only_at(before, tile)
    and @busy == before.busy
    and @at_gates == before.at_gates
    and @piles[tile].sides == before.piles[tile].sides
    and @piles[tile].connections == before.piles[tile].connections
    and @piles[tile].people == before.piles[tile].people.with_item_at(slot, block)
}

pub proof fn one_patch_changes(
  before: Patches,
  after: Patches,
  tile: Int,
  connection: Int,
  block: Block,
) {
  spec slot = before.slot(tile, connection)

  require before.is_sound(), after.has_block(before, tile, slot, block)

  claim after.is_sound()
  claim every each: Int, other: Int, k: Lane {
    after.amount(each, other, k)
      == if each == tile and other == connection { block[k] } else { before.amount(each, other, k) }
  }

  claim every each: Int, k: Lane {
    after.total(each, k)
      == before.total(each, k)
        + if each == tile { block[k] - before.amount(tile, connection, k) } else { 0 }
  }

  only_people_differ(before, after)
}

// One connection's people in one cell have changed by this much.
pub spec fn Patches.adds_to(
  self,
  before: Patches,
  tile: Int,
  connection: Int,
  lane: Int,
  change: Int,
) -> Bool {
  @tiling == before.tiling
    and (every each: Int, other: Int, k: Lane {
      @amount(each, other, k)
        == before.amount(each, other, k)
          + if each == tile and other == connection and k == lane { change } else { 0 }
    })
    and every each: Int, k: Lane {
      @total(each, k) == before.total(each, k) + if each == tile and k == lane { change } else { 0 }
    }
}

pub proof fn one_cell_changes_the_count(
  before: Patches,
  after: Patches,
  tile: Int,
  connection: Int,
  lane: Lane,
  change: Int,
) {
  spec spots = before.tiling.size() * lanes

  require 0 <= tile < before.tiling.size(), after.adds_to(before, tile, connection, lane, change)

  claim every other: Int {
    after.count(other) == before.count(other) + if other == connection { change } else { 0 }
  } by {
    sum_differs_at(
      range_list(0, spots),
      tile * lanes + lane,
      spot => after.amount_at(spot, other),
      spot => before.amount_at(spot, other),
    )
  }
}

pub proof fn a_patch_is_part_of_the_total(piles: Patches, tile: Int, connection: Int, k: Lane) {
  claim piles.amount(tile, connection, k) <= piles.total(tile, k)
}

pub spec fn Patches.has_the_people_of(self, before: Patches) -> Bool {
  @tiling == before.tiling
    and (every tile: Int, connection: Int, k: Lane {
      @amount(tile, connection, k) == before.amount(tile, connection, k)
    })
    and every tile: Int, k: Lane { @total(tile, k) == before.total(tile, k) }
}

pub spec fn Patches.links_in(self, axis: Axis, tile: Int) -> [Links] {
  if 0 <= tile < @piles.size { @piles[tile].sides[Int(axis)].links } else { [] }
}

pub spec fn Patches.link(self, axis: Axis, tile: Int, slot: Int) -> Links {
  links = @links_in(axis, tile)
  if 0 <= slot < links.size { links[slot] } else { Links {} }
}

// A link leads to the same connection's patch, and is only missing if there's none.
pub spec fn Patches.are_links_of(
  self,
  axis: Axis,
  tile: Int,
  connection: Int,
  links: Links,
) -> Bool {
  links.previous == @slot(@tiling.before(axis, tile), connection)
    and links.next == @slot(@tiling.after(axis, tile), connection)
}

pub spec fn Patches.has_right_links(self, axis: Axis, tile: Int, slot: Int) -> Bool {
  if 0 < slot < @height(tile) {
    @are_links_of(axis, tile, @connections_in(tile)[slot], @link(axis, tile, slot))
  }
}

pub spec fn Patches.has_shape(self) -> Bool {
  @piles.size == @tiling.size() and @height(0) == 1 and every pile in @piles {
    pile.people.size == pile.connections.size and block_at(pile.people, 0) == zeros
  }
}

pub spec fn Patches.is_linked(self) -> Bool {
  @has_shape() and every axis: Axis, tile: Int, slot: Int { @has_right_links(axis, tile, slot) }
}

pub proof fn each_link_is_right(patches: Patches, axis: Axis, tile: Int, slot: Int) {
  require patches.is_linked()
  claim patches.has_right_links(axis, tile, slot)
}

pub spec fn is_by_rank(busy: [u32], tiling: Tiling, axis: Axis) -> Bool {
  (every tile in busy { 0 < tile < tiling.size() }) and every j in 0..busy.size {
    every i in 0..j {
      tiling.rank_of(axis, busy[i]) < tiling.rank_of(axis, busy[j])
    }
  }
}

pub spec fn Patches.lists_the_busy(self, axis: Axis) -> Bool {
  is_by_rank(@busy[Int(axis)], @tiling, axis) and every tile: u32 {
    @busy[Int(axis)].has(tile) == (tile > 0 and @height(tile) > 0)
  }
}

pub spec fn Patches.is_sound(self) -> Bool {
  @is_linked()
    and @lists_the_busy(:across)
    and @lists_the_busy(:down)
    and every each in @at_gates { 0 < each.slot == @slot(each.tile, each.connection) }
}

pub proof fn only_people_differ(before: Patches, after: Patches) {
  require before.is_sound(),
    after.tiling == before.tiling,
    after.busy == before.busy,
    after.at_gates == before.at_gates
  require after.piles.size == before.piles.size
  require every tile, pile in after.piles {
    pile.sides == before.piles[tile].sides
      and pile.connections == before.piles[tile].connections
      and pile.people.size == pile.connections.size
      and block_at(pile.people, 0) == zeros
  }

  claim after.is_sound()
  claim every tile: Int { after.connections_in(tile) == before.connections_in(tile) }

  prove every tile: Int { after.connections_in(tile) == before.connections_in(tile) }
  prove every axis: Axis, tile: Int, slot: Int { after.has_right_links(axis, tile, slot) }
}

spec fn Side.has_the_links_of(self, before: Side) -> Bool {
  @links.size == before.links.size and every slot, own in @links {
    own.previous == before.links[slot].previous and own.next == before.links[slot].next
  }
}

// Only the courses differ.
spec fn Pile.has_the_patches_of(self, before: Pile) -> Bool {
  @people == before.people
    and @connections == before.connections
    and @sides[0].has_the_links_of(before.sides[0])
    and @sides[1].has_the_links_of(before.sides[1])
}

spec fn Patches.has_the_patches_of(self, before: Patches) -> Bool {
  @tiling == before.tiling
    and @busy == before.busy
    and @at_gates == before.at_gates
    and @piles.size == before.piles.size
    and every tile, pile in @piles { pile.has_the_patches_of(before.piles[tile]) }
}

proof fn only_courses_differ(before: Patches, after: Patches) {
  require before.is_sound(), after.has_the_patches_of(before)
  claim after.is_sound() and after.has_the_people_of(before)

  prove every tile: Int {
    after.connections_in(tile) == before.connections_in(tile)
      and after.blocks_in(tile) == before.blocks_in(tile)
  }

  prove every axis: Axis, tile: Int, slot: Int { after.has_right_links(axis, tile, slot) } by {
    each_link_is_right(before, axis, tile, slot)
  }
}

// Only links differ.
spec fn Patches.has_the_piles_of(self, before: Patches) -> Bool {
  @tiling == before.tiling and @piles.size == before.piles.size and every tile, pile in @piles {
    pile.people == before.piles[tile].people and pile.connections == before.piles[tile].connections
  }
}

spec fn Patches.is_relinked(
  self,
  before: Patches,
  axis: Axis,
  tile: Int,
  slot: Int,
  to: Int,
) -> Bool {
  own = before.link(axis, tile, slot)
  every each: Int, at: Int {
    @link(axis, each, at).next
        == (if each == before.tiling.before(axis, tile) and 0 < at == own.previous {
          to
        } else {
          before.link(axis, each, at).next
        })
      and @link(axis, each, at).previous
        == (if each == before.tiling.after(axis, tile) and 0 < at == own.next {
          to
        } else {
          before.link(axis, each, at).previous
        })
  }
}

spec fn Patches.differs_only_at(self, before: Patches, tile: Int) -> Bool {
  @tiling == before.tiling
    and @piles.size == before.piles.size
    and every each, pile in @piles { each == tile or pile == before.piles[each] }
}

proof fn a_new_patch_is_linked(
  before: Patches,
  pushed: Patches,
  after: Patches,
  tile: Size,
  connection: u32,
  links: [Links; 2],
) {
  spec slot = before.height(tile)

  require before.is_linked(), 0 < tile < before.piles.size, slot > 0
  require connection != nobody, before.slot(tile, connection) == 0
  require pushed.differs_only_at(before, tile)
  require pushed.connections_in(tile) == before.connections_in(tile) + [connection]
  require pushed.blocks_in(tile) == before.blocks_in(tile) + [zeros]
  require every axis in 0..2 {
    pushed.piles[tile].sides[axis].links == before.piles[tile].sides[axis].links + [links[axis]]
  }

  require before.are_links_of(:across, tile, connection, links[0]),
    before.are_links_of(:down, tile, connection, links[1])
  require after.has_the_piles_of(pushed)
  require after.is_relinked(pushed, :across, tile, slot, slot),
    after.is_relinked(pushed, :down, tile, slot, slot)

  claim after.is_linked() and after.has_the_people_of(before)
  claim every each: Int, other: Int {
    after.slot(each, other)
      == if each == tile and other == connection { slot } else { before.slot(each, other) }
  }

  prove every each: Int, other: Int {
    after.slot(each, other)
      == if each == tile and other == connection { slot } else { before.slot(each, other) }
  }

  prove every axis: Axis, each: Int, at: Int {
    pushed.link(axis, each, at)
      == if each == tile and at == slot { links[Int(axis)] } else { before.link(axis, each, at) }
  }

  prove every axis: Axis, each: Int, at: Int { after.has_right_links(axis, each, at) } by {
    tiles.links_are_mutual(before.tiling, axis, tile)
    tiles.links_are_mutual(before.tiling, axis, each)
    prove after.is_relinked(pushed, axis, tile, slot, slot)
    prove before.are_links_of(axis, tile, connection, links[Int(axis)])
    each_link_is_right(before, axis, each, at)
  }
}

spec fn Pile.is_without(self, before: Pile, slot: Int) -> Bool {
  0 <= slot < before.connections.size == before.people.size
    and @people == before.people.swap_removed(slot)
    and @connections == before.connections.swap_removed(slot)
    and every axis in 0..2 {
      @sides[axis].links == before.sides[axis].links.swap_removed(slot)
    }
}

proof fn a_dropped_patch_is_unlinked(
  before: Patches,
  unlinked: Patches,
  removed: Patches,
  after: Patches,
  tile: Size,
  slot: Size,
) {
  spec last = before.height(tile) - 1

  require before.is_linked(), 0 < tile < before.piles.size, 0 < slot <= last
  require every k in 0..lanes { block_at(before.piles[tile].people, slot)[k] == 0 }
  require unlinked.has_the_piles_of(before)
  require unlinked.is_relinked(before, :across, tile, slot, 0),
    unlinked.is_relinked(before, :down, tile, slot, 0)
  require removed.differs_only_at(unlinked, tile),
    removed.piles[tile].is_without(unlinked.piles[tile], slot)
  require after.has_the_piles_of(removed)
  require if slot == last {
    after == removed
  } else {
    after.is_relinked(removed, :across, tile, slot, slot)
      and after.is_relinked(removed, :down, tile, slot, slot)
  }

  claim after.is_linked() and after.has_the_people_of(before)

  prove every each: Int, other: Int {
    after.slot(each, other)
      == if each != tile {
        before.slot(each, other)
      } else if before.slot(each, other) == slot {
        0
      } else if before.slot(each, other) == last {
        slot
      } else {
        before.slot(each, other)
      }
  }

  prove every k: Lane { after.total(tile, k) == before.total(tile, k) } by {
    sum_swapped_out(before.blocks_in(tile), slot, block => block[k])
  }

  prove after.has_the_people_of(before)
  prove after.has_shape()
  prove every axis: Axis, each: Int, at: Int { after.has_right_links(axis, each, at) } by {
    if 0 < at < after.height(each) {
      was = if each == tile and at == slot { last } else { at }
      swap_moves_one_patch(unlinked, removed, axis, tile, slot, each, at)
      each_link_is_right(before, axis, each, was)
      each_link_is_right(before, axis, tile, slot)
      prove each > 0 and 0 < was < before.height(each)
      prove unlinked.is_relinked(before, axis, tile, slot, 0) by { cases axis }
      relinks_its_own(before, unlinked, axis, tile, slot, 0, each, was)
      if slot < last {
        tiles.links_are_mutual(before.tiling, axis, tile)
        each_link_is_right(before, axis, tile, last)
        swap_moves_one_patch(unlinked, removed, axis, tile, slot, tile, slot)
        relinks_its_own(before, unlinked, axis, tile, slot, 0, tile, last)
        prove after.is_relinked(removed, axis, tile, slot, slot) by { cases axis }
        prove removed.has_right_links(axis, tile, slot)
        relinks_its_own(removed, after, axis, tile, slot, slot, each, at)
      }

      connection = before.connections_in(each)[was]
      (previous, next) = (before.tiling.before(axis, each), before.tiling.after(axis, each))
      prove after.connections_in(each)[at] == connection
      prove (connection == before.connections_in(tile)[slot])
        == (before.slot(tile, connection) == slot)
      prove (connection == before.connections_in(tile)[last])
        == (before.slot(tile, connection) == last)
      prove before.are_links_of(axis, each, connection, before.link(axis, each, was))
      prove after.link(axis, each, at).previous == after.slot(previous, connection) by {
        cases previous == tile, slot < last
      }

      prove after.link(axis, each, at).next == after.slot(next, connection) by {
        cases next == tile, slot < last
      }
    }
  }
}

proof fn swap_moves_one_patch(
  before: Patches,
  after: Patches,
  axis: Axis,
  tile: Size,
  slot: Size,
  each: Int,
  at: Int,
) {
  spec was = if each == tile and at == slot { before.height(tile) - 1 } else { at }

  require tile < before.piles.size, after.differs_only_at(before, tile)
  require after.piles[tile].is_without(before.piles[tile], slot), 0 < at < after.height(each)

  claim was < before.height(each)
    and after.connections_in(each)[at] == before.connections_in(each)[was]
  claim after.link(axis, each, at) == before.link(axis, each, was)

  if each == tile {
    links = before.piles[tile].sides[Int(axis)].links
    prove links.size == before.height(tile)
  }
}

// If a patch's own links are right, relinking it changes just the links that should lead to it.
proof fn relinks_its_own(
  before: Patches,
  after: Patches,
  axis: Axis,
  tile: Int,
  slot: Int,
  to: Int,
  each: Int,
  at: Int,
) {
  spec is_own = before.connections_in(each)[at] == before.connections_in(tile)[slot]
  spec (was, now) = (before.link(axis, each, at), after.link(axis, each, at))

  require 0 < slot < before.height(tile), 0 < at < before.height(each), tile > 0, each > 0
  require before.has_right_links(axis, tile, slot), after.is_relinked(before, axis, tile, slot, to)

  claim now.next == if is_own and before.tiling.after(axis, each) == tile { to } else { was.next }
  claim now.previous
    == if is_own and before.tiling.before(axis, each) == tile { to } else { was.previous }

  tiles.links_are_mutual(before.tiling, axis, tile)
  tiles.links_are_mutual(before.tiling, axis, each)
}
