// Who steps out of each cell in a sweep, by the rules in walking.stet.
part of crowd

// Each cell's fill is the sum of its patches and within its capacity, or it's an empty wall.
spec fn is_counted(piles: Patches, fills: [Block]) -> Bool {
  fills.size == piles.piles.size
    and (every k: Lane { block_at(fills, 0)[k] == wall })
    and every tile: Int, k: Lane {
      if block_at(fills, tile)[k] == wall {
        piles.total(tile, k) == 0
      } else {
        block_at(fills, tile)[k] == piles.total(tile, k) <= capacity
      }
    }
}

// The state before a sweep, from which all its decisions are made.
spec data Start { patches: Patches, fills: List<Block>, axis: Axis, dither: Dither }

spec fn Start.is_sound(self) -> Bool {
  opaque
  @patches.is_sound() and is_counted(@patches, @fills)
}

spec fn Way.reversed(self) -> Way {
  if self is :forward { :back } else { :forward }
}

spec fn going(both: BothWays, way: Way) -> Block {
  if way is :forward { both.forward } else { both.back }
}

spec fn Start.has(self, tile: Int) -> Bool { 0 <= tile < @patches.piles.size }

spec fn Start.next(self, tile: Int) -> Int { @patches.tiling.after(@axis, tile) }

spec fn Start.previous(self, tile: Int) -> Int { @patches.tiling.before(@axis, tile) }

// The tile and the lane that a step leads to.
spec fn Start.tile_toward(self, way: Way, tile: Int, k: Lane) -> Int {
  if way is :forward {
    @patches.tiling.tile_ahead(@axis, tile, k)
  } else {
    @patches.tiling.tile_behind(@axis, tile, k)
  }
}

spec fn Start.lane_toward(self, way: Way, k: Lane) -> Lane {
  if way is :forward { lane_ahead(@axis, k) } else { lane_behind(@axis, k) }
}

spec fn Start.fill(self, tile: Int, k: Lane) -> u16 { block_at(@fills, tile)[k] }

spec fn Start.here(self, tile: Int, k: Lane) -> u16 {
  opaque

  claim if @is_sound() { result == @patches.total(tile, k) <= capacity }
  claim @fill(tile, k) == result or (@fill(tile, k) == wall and result == 0)

  if @fill(tile, k) == wall { 0 } else { @fill(tile, k) }
}

spec fn Start.there(self, way: Way, tile: Int, k: Lane) -> u16 {
  @fill(@tile_toward(way, tile, k), @lane_toward(way, k))
}

spec fn Start.people(self, tile: Int, slot: Int, k: Lane) -> u16 {
  block_at(@patches.blocks_in(tile), slot)[k]
}

spec fn Start.courses(self, tile: Int) -> [Course] {
  if @has(tile) { @patches.piles[tile].sides[Int(@axis)].courses } else { [] }
}

spec fn Start.heading(self, tile: Int, course: Int, k: Lane) -> i16 {
  if 0 <= course < @courses(tile).size { @courses(tile)[course][k] } else { 0 }
}

spec fn Start.link(self, tile: Int, slot: Int) -> Links { @patches.link(@axis, tile, slot) }

spec fn urge_toward(way: Way, heading: i16, here: u16, there: u16) -> u16 {
  opaque
  urge(
    if way is :forward { heading } else { 0 -% heading },
    pressure(here, there),
    giving_way(here),
  )
}

spec fn Start.urge(self, way: Way, tile: Int, course: Int, k: Lane) -> u16 {
  urge_toward(way, @heading(tile, course, k), @here(tile, k), @there(way, tile, k))
}

spec fn wish_of(way: Way, people: u16, share: u16, dither: Dither) -> u16 {
  opaque
  portion(people, share, if way is :forward { dither } else { opposite(dither) })
}

// How many of a patch want to step out of a cell.
spec fn Start.wish(self, way: Way, tile: Int, slot: Int, k: Lane) -> Int {
  wish_of(way, @people(tile, slot, k), @urge(way, tile, @link(tile, slot).course, k), @dither)
}

// The same, for the first few patches together.
spec fn Start.wishes(self, way: Way, tile: Int, slots: Int, k: Lane) -> Int {
  range_list(0, slots).sum(slot => @wish(way, tile, slot, k))
}

spec fn Start.wanting(self, way: Way, tile: Int, k: Lane) -> u16 {
  opaque
  u16(@wishes(way, tile, @patches.height(tile), k).clamp(0, capacity))
}

spec fn Start.oncoming(self, way: Way, tile: Int, k: Lane) -> u16 {
  @wanting(way.reversed(), @tile_toward(way, tile, k), @lane_toward(way, k))
}

// How many get through, of all connections together.
spec fn Start.passing(self, way: Way, tile: Int, k: Lane) -> u16 {
  opaque

  claim result <= min(@wanting(way, tile, k), max_flow)

  passage(@wanting(way, tile, k), @oncoming(way, tile, k), @there(way, tile, k))
}

// Who is coming the other way only matters if someone wants a passage that isn't clear.
proof fn what_passing_is(start: Start, way: Way, tile: Int, k: Lane, oncoming: u16) {
  spec (wanting, there) = (start.wanting(way, tile, k), start.there(way, tile, k))

  require oncoming == start.oncoming(way, tile, k) or wanting == 0 or is_clear(wanting, there)

  claim start.passing(way, tile, k) == passage(wanting, oncoming, there)
}

proof fn it_starts_sound(start: Start) {
  require start.is_sound()
  claim start.patches.is_sound() and is_counted(start.patches, start.fills)
}

proof fn patches_add_up(start: Start, tile: Int, k: Lane) {
  require start.is_sound()
  claim range_list(0, start.patches.height(tile)).sum(slot => start.people(tile, slot, k))
    == start.here(tile, k)
  claim every slot: Int { start.people(tile, slot, k) <= start.here(tile, k) }
  claim every slot: Int {
    0 < slot < start.patches.height(tile) or start.people(tile, slot, k) == 0
  }

  it_starts_sound(start)
  sums.by_index(
    start.patches.blocks_in(tile),
    block => block[k],
    slot => start.people(tile, slot, k),
  )
}

proof fn wishes_fit(people: u16, heading: i16, fills: [u16; 3], dither: Dither) {
  require people <= capacity, -whole <= heading <= whole
  claim wish_of(:forward, people, urge_toward(:forward, heading, fills[1], fills[2]), dither)
      + wish_of(:back, people, urge_toward(:back, heading, fills[1], fills[0]), dither)
    <= people

  walking.nobody_steps_both_ways(people, heading, fills, dither)
}

proof fn a_patch_wishes_within_its_size(start: Start, tile: Int, slot: Int, k: Lane) {
  require start.is_sound()
  claim start.wish(:forward, tile, slot, k) + start.wish(:back, tile, slot, k)
    <= start.people(tile, slot, k)
    <= start.here(tile, k)

  heading = start.heading(tile, start.link(tile, slot).course, k)
  fills = [start.there(:back, tile, k), start.here(tile, k), start.there(:forward, tile, k)]
  wishes_fit(start.people(tile, slot, k), heading, fills, start.dither)
}

proof fn wishes_add_up(start: Start, way: Way, tile: Int, k: Lane) {
  spec height = start.patches.height(tile)

  require start.is_sound()

  claim start.wanting(way, tile, k) == start.wishes(way, tile, height, k) <= start.here(tile, k)
  claim every slots in 0..=height {
    0 <= start.wishes(way, tile, slots, k) <= start.wanting(way, tile, k)
  }

  claim start.wish(way, tile, 0, k) == 0

  patches_add_up(start, tile, k)
  prove every slot in 0..height {
    start.wish(way, tile, slot, k) <= start.people(tile, slot, k)
  }

  sums.parts_are_smaller(height, slot => start.wish(way, tile, slot, k))
}

// These are the urges of each of a tile's courses, from a position on.
spec fn Start.has_urges(self, tile: Int, urges: [BothWays], from: Size) -> Bool {
  from + @courses(tile).size <= urges.size and every course in 0..@courses(tile).size {
    every k: Lane {
      urges[from + course].forward[k] == @urge(:forward, tile, course, k)
        and urges[from + course].back[k] == @urge(:back, tile, course, k)
    }
  }
}

spec fn Start.is_still(self, way: Way, tile: Int, k: Lane) -> Bool {
  @here(tile, k) == 0 or every course in 0..@courses(tile).size { @urge(way, tile, course, k) == 0 }
}

// An outlook only leaves out a direction that nobody takes, or rationing that holds nobody back.
spec fn Start.is_outlook(self, tile: Int, outlook: Outlook) -> Bool {
  opaque
  (outlook.goes_forward or every k: Lane { @wanting(:forward, tile, k) == 0 })
    and (outlook.goes_back or every k: Lane { @wanting(:back, tile, k) == 0 })
    and (outlook.is_tight
      or every way: Way, k: Lane { @passing(way, tile, k) == @wanting(way, tile, k) })
}

proof fn what_an_outlook_tells(start: Start, way: Way, tile: Int, k: Lane) {
  require start.is_sound()
  claim if start.is_still(way, tile, k) { start.wanting(way, tile, k) == 0 }
  claim if is_clear(start.here(tile, k), start.there(way, tile, k)) {
    start.passing(way, tile, k) == start.wanting(way, tile, k)
  }

  wishes_add_up(start, way, tile, k)
  if start.is_still(way, tile, k) {
    prove every slot in 0..start.patches.height(tile) { start.wish(way, tile, slot, k) == 0 } by {
      prove slot == 0 or start.link(tile, slot).course < start.courses(tile).size
    }
  }
}

// Only the people in the piles have changed.
spec fn Start.has_layout(self, now: Patches) -> Bool {
  @is_sound()
    and now.tiling == @patches.tiling
    and now.busy == @patches.busy
    and now.at_gates == @patches.at_gates
    and now.piles.size == @patches.piles.size
    and every tile, pile in now.piles {
      pile.sides == @patches.piles[tile].sides
        and pile.connections == @patches.piles[tile].connections
        and pile.people.size == pile.connections.size
    }
}

// The fills of a tile and its neighbors are still as they were.
spec fn Start.is_seen_from(self, tile: Int, fills: [Block]) -> Bool {
  block_at(fills, tile) == block_at(@fills, tile)
    and block_at(fills, @previous(tile)) == block_at(@fills, @previous(tile))
    and block_at(fills, @next(tile)) == block_at(@fills, @next(tile))
}

spec fn Steps.going(self, way: Way, turn: Turn) -> Block {
  if way is :forward { @forward[turn] } else { @back }
}

spec fn step_at(steps: [Steps], way: Way, turn: Turn, slot: Int, k: Lane) -> Int {
  if 0 < slot < steps.size { steps[slot].going(way, turn)[k] } else { 0 }
}

spec fn step_sum(steps: [Steps], way: Way, turn: Turn, slots: Int, k: Lane) -> Int {
  range_list(0, slots).sum(slot => step_at(steps, way, turn, slot, k))
}

// Slot 0 and the steps of the tile before are as they were.
spec fn keeps_earlier_steps(steps: [Steps], before: [Steps], turn: Turn) -> Bool {
  steps.size == before.size
    and (steps.size == 0 or steps[0] == before[0])
    and every slot, each in steps { each.forward[1 - turn] == before[slot].forward[1 - turn] }
}

// No patch sends more than want to go, and together they fill each passage exactly.
spec fn Start.is_rationed(self, way: Way, tile: Int, steps: [Steps], turn: Turn) -> Bool {
  @patches.height(tile) <= steps.size
    and (every slot in 1..@patches.height(tile) {
      every k: Lane {
        step_at(steps, way, turn, slot, k) <= @wish(way, tile, slot, k)
      }
    })
    and every k: Lane {
      step_sum(steps, way, turn, @patches.height(tile), k) == @passing(way, tile, k)
    }
}

spec fn Start.is_wished(self, way: Way, tile: Int, steps: [Steps], turn: Turn, slots: Int) -> Bool {
  slots <= steps.size and every slot in 1..slots {
    every k: Lane {
      step_at(steps, way, turn, slot, k) == @wish(way, tile, slot, k)
    }
  }
}

proof fn wished_steps_add_up(
  start: Start,
  way: Way,
  tile: Int,
  steps: [Steps],
  turn: Turn,
  k: Lane,
) {
  require start.is_sound(), start.is_wished(way, tile, steps, turn, start.patches.height(tile))
  claim step_sum(steps, way, turn, start.patches.height(tile), k)
    == start.wanting(way, tile, k)
    <= capacity

  wishes_add_up(start, way, tile, k)
}

spec fn turn_sum(steps: [Steps], way: Way, turn: Turn, turns: [u32], k: Lane) -> Int {
  turns.sum(slot => step_at(steps, way, turn, slot, k))
}

// The order of the turns doesn't change a sum.
proof fn turns_add_up(steps: [Steps], way: Way, turn: Turn, turns: [u32], k: Lane) {
  require are_turns(turns)
  claim turn_sum(steps, way, turn, turns, k) == step_sum(steps, way, turn, turns.size + 1, k)

  sums.paired(
    turns.size,
    turns.size + 1,
    i => step_at(steps, way, turn, turns.get(i) else 0, k),
    slot => step_at(steps, way, turn, slot, k),
    i => turns.get(i) else 0,
    slot => turns.find_where(each => each == slot) else 0,
  )
}

// Those who stepped out of the tile before can stand for those who wanted to.
proof fn only_trades_count(wanting: u16, oncoming: u16, fill_here: u16, fill_there: u16) {
  claim passage(wanting, passage(oncoming, wanting, fill_here), fill_there)
    == passage(wanting, oncoming, fill_there)
}

// A step one way is undone by a step the other, unless it leads beyond the tiles.
proof fn a_step_is_undone(start: Start, way: Way, tile: Int, k: Lane) {
  spec there = start.tile_toward(way, tile, k)
  spec lane = start.lane_toward(way, k)

  require start.is_sound(), start.has(tile)

  claim start.has(there) and start.lane_toward(way.reversed(), lane) == k
  claim there == 0 or (tile > 0 and start.tile_toward(way.reversed(), there, lane) == tile)
}

proof fn nobody_is_beyond_the_tiles(start: Start, way: Way, k: Lane) {
  require start.is_sound()
  claim start.fill(0, k) == wall and start.wanting(way, 0, k) == 0 and start.patches.height(0) == 1

  wishes_add_up(start, way, 0, k)
}

proof fn passing_from_those_who_came(start: Start, tile: Int, k: Lane) {
  spec came =
    start.passing(:forward, start.tile_toward(:back, tile, k), start.lane_toward(:back, k))

  require start.is_sound(), start.has(tile)

  claim start.passing(:back, tile, k)
    == passage(start.wanting(:back, tile, k), came, start.there(:back, tile, k))

  a_step_is_undone(start, :back, tile, k)
  nobody_is_beyond_the_tiles(start, :forward, start.lane_toward(:back, k))
  oncoming = start.wanting(:forward, start.tile_toward(:back, tile, k), start.lane_toward(:back, k))
  only_trades_count(
    start.wanting(:back, tile, k),
    oncoming,
    start.fill(tile, k),
    start.there(:back, tile, k),
  )
}

// These are a course's urges, and `urged` is only 0 where they are.
spec fn are_urges(
  urges: BothWays,
  course: Course,
  here: Block,
  there: BothWays,
  urged: BothWays,
) -> Bool {
  every k: Lane {
    urges.forward[k] == urge_toward(:forward, course[k], here[k], there.forward[k])
      and urges.back[k] == urge_toward(:back, course[k], here[k], there.back[k])
      and (urged.forward[k] != 0 or urges.forward[k] == 0)
      and (urged.back[k] != 0 or urges.back[k] == 0)
  }
}

spec fn Crowd.is_unmoved(self, tile: Int, start: Start) -> Bool {
  @patches.blocks_in(tile) == start.patches.blocks_in(tile) and start.is_seen_from(tile, @fills)
}

// `last` has those who stepped forward out of the tile before, unless there were none.
spec fn Start.is_after(self, tile: Int, last: Last) -> Bool {
  every k: Lane {
    @passing(:forward, @previous(tile), k)
      == if @previous(tile) == last.tile { last.forward[k] } else { 0 }
  }
}

spec fn Start.are_wants(self, tile: Int, wants: BothWays) -> Bool {
  every k: Lane {
    wants.forward[k] == @wanting(:forward, tile, k) and wants.back[k] == @wanting(:back, tile, k)
  }
}

spec fn Start.are_wishes(self, way: Way, tile: Int, slots: Int, total: Block) -> Bool {
  every k: Lane { total[k] == @wishes(way, tile, slots, k) }
}

proof fn tile_wishes_add_up(start: Start, tile: Int) {
  require start.is_sound()
  claim every way: Way, k: Lane {
    start.wanting(way, tile, k) == start.wishes(way, tile, start.patches.height(tile), k)
  } by {
    wishes_add_up(start, way, tile, k)
  }

  claim every way: Way, k: Lane {
    start.wishes(way, tile, 0, k) == 0 and start.wishes(way, tile, 1, k) == 0
  } by {
    wishes_add_up(start, way, tile, k)
  }
}

proof fn one_more_wish(start: Start, way: Way, tile: Int, slot: Int) {
  require start.is_sound(), 0 <= slot < start.patches.height(tile)
  claim every k: Lane {
    start.wishes(way, tile, slot + 1, k)
      == start.wishes(way, tile, slot, k) + start.wish(way, tile, slot, k)
      <= capacity
  } by {
    wishes_add_up(start, way, tile, k)
  }
}

spec fn keeps_other_steps(steps: [Steps], before: [Steps], way: Way, turn: Turn) -> Bool {
  keeps_earlier_steps(steps, before, turn) and every slot, each in steps {
    each.going(way.reversed(), turn) == before[slot].going(way.reversed(), turn)
  }
}

proof fn one_more_turn(steps: [Steps], way: Way, turn: Turn, turns: [u32], done: Int, k: Lane) {
  require 0 <= done < turns.size
  claim turn_sum(steps, way, turn, turns[..done + 1], k)
    == turn_sum(steps, way, turn, turns[..done], k) + step_at(steps, way, turn, turns[done], k)
    <= turn_sum(steps, way, turn, turns, k)
}

spec fn Passages.is_under_way(self, allowed: Block, wanting: Block, dither: Dither) -> Bool {
  @allowed == allowed and every k: Lane {
    @rate[k] == pass_rate(allowed[k], wanting[k])
      and @passed[k] == passed_so_far(@wanted[k], @rate[k], allowed[k], dither)
  }
}
