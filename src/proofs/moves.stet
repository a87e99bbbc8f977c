// Where the people who step out of one tile's patches end up.
part of crowd

// The steps out of a tile: none yet, all that were wished for, or those in a list.
spec type Taken = waiting | free | rationed(List<Steps>, Turn)

// How many of a patch step out of a cell.
spec fn Start.step(self, taken: Taken, way: Way, tile: Int, slot: Int, k: Lane) -> Int {
  opaque

  claim result >= 0
  claim result == 0 or (0 < slot < @patches.height(tile) and taken is not :waiting)

  if not (0 < slot < @patches.height(tile)) { return 0 }
  match taken {
    :waiting => 0
    :free => @wish(way, tile, slot, k)
    :rationed(steps, turn) => step_at(steps, way, turn, slot, k)
  }
}

// The same, for the first few patches together.
spec fn Start.steps(self, taken: Taken, way: Way, tile: Int, slots: Int, k: Lane) -> Int {
  range_list(0, slots).sum(slot => @step(taken, way, tile, slot, k))
}

// Nobody steps who didn't want to, and as many step as the passages allow.
spec fn Start.is_fair(self, taken: Taken, tile: Int) -> Bool {
  opaque
  (every way: Way, slot: Int, k: Lane {
    @step(taken, way, tile, slot, k) <= @wish(way, tile, slot, k)
  })
    and every way: Way, k: Lane {
      @steps(taken, way, tile, @patches.height(tile), k) == @passing(way, tile, k)
    }
}

proof fn free_steps_are_fair(start: Start, tile: Int) {
  require start.is_sound(),
    every way: Way, k: Lane { start.passing(way, tile, k) == start.wanting(way, tile, k) }
  claim start.is_fair(:free, tile)

  prove every way: Way, k: Lane {
    start.steps(:free, way, tile, start.patches.height(tile), k) == start.passing(way, tile, k)
  } by {
    wishes_add_up(start, way, tile, k)
    sum_same(
      range_list(0, start.patches.height(tile)),
      slot => start.step(:free, way, tile, slot, k),
      slot => start.wish(way, tile, slot, k),
    )
  }
}

proof fn rationed_steps_are_fair(start: Start, tile: Int, steps: List<Steps>, turn: Turn) {
  spec taken = Taken.rationed(steps, turn)

  require start.is_rationed(:forward, tile, steps, turn),
    start.is_rationed(:back, tile, steps, turn)

  claim start.is_fair(taken, tile)

  prove every way: Way, k: Lane {
    start.steps(taken, way, tile, start.patches.height(tile), k) == start.passing(way, tile, k)
  } by {
    sum_same(
      range_list(0, start.patches.height(tile)),
      slot => start.step(taken, way, tile, slot, k),
      slot => step_at(steps, way, turn, slot, k),
    )
  }
}

proof fn an_empty_tile_is_fair(start: Start, tile: Int) {
  require start.is_sound(), start.patches.height(tile) <= 1
  claim start.is_fair(:waiting, tile)
  claim every way: Way, k: Lane { start.passing(way, tile, k) == 0 }

  tile_wishes_add_up(start, tile)
}

proof fn fair_steps_are_small(start: Start, taken: Taken, tile: Int, slot: Int, k: Lane) {
  require start.is_sound(), start.is_fair(taken, tile)
  claim start.step(taken, :forward, tile, slot, k) + start.step(taken, :back, tile, slot, k)
    <= start.people(tile, slot, k)
    <= capacity
  claim every way: Way {
    start.step(taken, way, tile, slot, k) <= start.passing(way, tile, k) <= max_flow
  }

  a_patch_wishes_within_its_size(start, tile, slot, k)
  sums.parts_are_smaller(
    start.patches.height(tile),
    each => start.step(taken, :forward, tile, each, k),
  )
  sums.parts_are_smaller(
    start.patches.height(tile),
    each => start.step(taken, :back, tile, each, k),
  )
}

// One tile's move, which follows that of `last`.
spec data Move { start: Start, tile: Int, taken: Taken, last: Int, earlier: Taken }

spec fn Move.height(self) -> Int { @start.patches.height(@tile) }

spec fn Move.last_height(self) -> Int { @start.patches.height(@last) }

spec fn Move.own(self, way: Way, slot: Int, k: Lane) -> Int {
  @start.step(@taken, way, @tile, slot, k)
}

// The steps forward of one of the last tile's patches.
spec fn Move.came(self, slot: Int, k: Lane) -> Int {
  @start.step(@earlier, :forward, @last, slot, k)
}

spec fn Move.previous(self, slot: Int) -> Int {
  if 0 < slot < @height() { @start.link(@tile, slot).previous } else { 0 }
}

spec fn Move.next(self, slot: Int) -> Int {
  if 0 < slot < @last_height() { @start.link(@last, slot).next } else { 0 }
}

// Each link between the two tiles has one that leads back.
spec fn Move.is_joined(self) -> Bool {
  (every slot: Int { @previous(slot) == 0 or @next(@previous(slot)) == slot })
    and every slot: Int { @next(slot) == 0 or @previous(@next(slot)) == slot }
}

spec fn Move.is_valid(self) -> Bool {
  @start.is_sound()
    and @height() > 0
    and @last_height() > 0
    and @tile != @last
    and @is_joined()
    and @start.is_fair(@taken, @tile)
    and @start.is_fair(@earlier, @last)
}

// Who is in a patch after its move. Those who step back out of the next tile come later.
spec fn Move.after(self, slot: Int, k: Lane) -> Int {
  opaque
  axis = @start.axis
  @start.people(@tile, slot, k)
    - @own(:forward, slot, k)
    - @own(:back, slot, k)
    + (if is_rear(axis, k) {
      @came(@previous(slot), lane_behind(axis, k))
    } else {
      @own(:forward, slot, lane_behind(axis, k))
    })
    + (if is_front(axis, k) { 0 } else { @own(:back, slot, lane_ahead(axis, k)) })
}

spec fn Move.all_after(self, slots: Int, k: Lane) -> Int {
  range_list(0, slots).sum(slot => @after(slot, k))
}

// Those who step forward by a link into the first few patches.
spec fn Move.all_came(self, slots: Int, k: Lane) -> Int {
  range_list(0, slots).sum(slot => @came(@previous(slot), k))
}

// Those of a patch who step back into a lane of the tile before.
spec fn Move.handed(self, slot: Int, k: Lane) -> Int {
  if is_front(@start.axis, k) { @own(:back, slot, lane_ahead(@start.axis, k)) } else { 0 }
}

spec fn Move.all_handed(self, total: Block, k: Lane) -> Int {
  if is_front(@start.axis, k) { total[lane_ahead(@start.axis, k)] } else { 0 }
}

// A kind of move only leaves out a direction in which nobody steps.
spec fn Move.suits(self, kind: Kind) -> Bool {
  (kind.goes_back or every slot: Int, k: Lane { @own(:back, slot, k) == 0 })
    and (kind.goes_forward or every slot: Int, k: Lane { @own(:forward, slot, k) == 0 })
    and (kind.goes_forward
      or every slot: Int, k: Lane { not is_front(@start.axis, k) or @came(slot, k) == 0 })
}

spec fn Move.are_own(self, slot: Int, own: BothWays) -> Bool {
  every k: Lane {
    own.forward[k] == @own(:forward, slot, k) and own.back[k] == @own(:back, slot, k)
  }
}

// The first few items of a list have the steps of a tile's patches.
spec fn Start.is_listed(
  self,
  taken: Taken,
  way: Way,
  tile: Int,
  slots: Int,
  steps: [Steps],
  turn: Turn,
) -> Bool {
  every slot in 0..slots {
    every k: Lane {
      slot < steps.size and steps[slot].going(way, turn)[k] == @step(taken, way, tile, slot, k)
    }
  }
}

// The first few patches have moved, and the rest haven't.
spec fn Move.has_moved(self, people: [Block], slots: Int) -> Bool {
  people.size == @height() and every slot, block in people {
    every k: Lane {
      block[k] == if 0 < slot < slots { @after(slot, k) } else { @start.people(@tile, slot, k) }
    }
  }
}

spec fn Move.are_totals(self, moved: Moved, slots: Int) -> Bool {
  every k: Lane {
    moved.forward[k] == @start.steps(@taken, :forward, @tile, slots, k)
      and moved.back[k] == @start.steps(@taken, :back, @tile, slots, k)
      and moved.people[k] == @all_after(slots, k)
  }
}

// Those of the first few patches who step back are in the last tile: in their own connection's
// patch if it has one, and otherwise in slot 0.
spec fn Move.has_handed(self, now: [Block], was: [Block], slots: Int, total: Block) -> Bool {
  now.size == was.size == @last_height()
    and now.size > 0
    and (every slot in 1..now.size {
      every k: Lane {
        now[slot][k] == was[slot][k] + if @next(slot) < slots { @handed(@next(slot), k) } else { 0 }
      }
    })
    and (every slot in 1..slots {
      every k: Lane { @previous(slot) != 0 or @handed(slot, k) <= now[0][k] }
    })
    and (every k: Lane { now[0][k] <= @all_handed(total, k) })
    and every k: Lane { lane_sum(now, k) == lane_sum(was, k) + @all_handed(total, k) }
}

// A pile that has moved has room in its lanes for those who'll step back into it.
spec fn has_room(people: [Block]) -> Bool {
  (every k: Lane { block_at(people, 0)[k] == 0 }) and every block in people {
    every k: Lane { block[k] <= 2 * capacity }
  }
}

proof fn a_patch_stays_small(move: Move, slot: Int, k: Lane) {
  require move.is_valid()
  claim 0 <= move.after(slot, k) <= capacity + 2 * max_flow and move.after(0, k) == 0
  claim move.own(:forward, slot, k) + move.own(:back, slot, k)
    <= move.start.people(move.tile, slot, k)
    <= capacity

  (start, axis) = (move.start, move.start.axis)
  fair_steps_are_small(start, move.taken, move.tile, slot, lane_behind(axis, k))
  fair_steps_are_small(start, move.taken, move.tile, slot, lane_ahead(axis, k))
  fair_steps_are_small(start, move.earlier, move.last, move.previous(slot), lane_behind(axis, k))
}

// Everyone who left the last tile came by a link, unless the sums differ.
proof fn who_came_by_a_link(move: Move, k: Lane) {
  spec all = move.start.passing(:forward, move.last, k)

  require move.is_valid()

  claim 0 <= move.all_came(move.height(), k) <= all
  claim if move.all_came(move.height(), k) == all {
    every slot: Int { move.next(slot) != 0 or move.came(slot, k) == 0 }
  }

  sums.paired(
    move.height(),
    move.last_height(),
    slot => move.came(move.previous(slot), k),
    slot => if move.next(slot) != 0 { move.came(slot, k) } else { 0 },
    slot => move.previous(slot),
    slot => move.next(slot),
  )

  prove all == range_list(0, move.last_height()).sum(slot => move.came(slot, k))
  sums.in_two(
    move.last_height(),
    slot => move.came(slot, k),
    slot => if move.next(slot) != 0 { move.came(slot, k) } else { 0 },
    slot => if move.next(slot) == 0 { move.came(slot, k) } else { 0 },
  )
  sums.parts_are_smaller(move.last_height(), slot => if move.next(slot) == 0 {
    move.came(slot, k)
  } else {
    0
  })
}

proof fn patches_move_as_one(move: Move, slots: Int, k: Lane) {
  spec (start, taken, tile, axis) = (move.start, move.taken, move.tile, move.start.axis)

  require slots >= 0

  claim move.all_after(slots, k)
    == range_list(0, slots).sum(slot => start.people(tile, slot, k))
      - start.steps(taken, :forward, tile, slots, k)
      - start.steps(taken, :back, tile, slots, k)
      + (if is_rear(axis, k) {
        move.all_came(slots, lane_behind(axis, k))
      } else {
        start.steps(taken, :forward, tile, slots, lane_behind(axis, k))
      })
      + (if is_front(axis, k) {
        0
      } else {
        start.steps(taken, :back, tile, slots, lane_ahead(axis, k))
      })

  if slots > 0 {
    patches_move_as_one(move, slots - 1, k)
    unfold move.after(slots - 1, k)
  }
}

// What a tile holds after its move, if `came` step forward into it.
spec fn Start.after_move(self, tile: Int, came: Int, k: Lane) -> Int {
  @here(tile, k)
    - @passing(:forward, tile, k)
    - @passing(:back, tile, k)
    + (if is_rear(@axis, k) { came } else { @passing(:forward, tile, lane_behind(@axis, k)) })
    + (if is_front(@axis, k) { 0 } else { @passing(:back, tile, lane_ahead(@axis, k)) })
}

proof fn a_tile_stays_small(move: Move, k: Lane) {
  spec came = move.all_came(move.height(), lane_behind(move.start.axis, k))

  require move.is_valid()

  claim move.all_after(move.height(), k)
    == move.start.after_move(move.tile, came, k)
    <= capacity + 2 * max_flow

  patches_move_as_one(move, move.height(), k)
  patches_add_up(move.start, move.tile, k)
  who_came_by_a_link(move, lane_behind(move.start.axis, k))
}

proof fn one_more_patch(move: Move, slot: Int, k: Lane) {
  spec (start, taken, tile) = (move.start, move.taken, move.tile)

  require move.is_valid(), 0 <= slot < move.height()

  claim every way: Way {
    start.steps(taken, way, tile, slot + 1, k)
      == start.steps(taken, way, tile, slot, k) + move.own(way, slot, k)
      <= max_flow
  } by {
    sums.parts_are_smaller(move.height(), each => start.step(taken, way, tile, each, k))
  }

  claim move.all_after(slot + 1, k)
      == move.all_after(slot, k) + move.after(slot, k)
      <= 2 * capacity by {
    a_tile_stays_small(move, k)
    prove every each in 0..move.height() { move.after(each, k) >= 0 } by {
      a_patch_stays_small(move, each, k)
    }

    sums.parts_are_smaller(move.height(), each => move.after(each, k))
  }
}

proof fn free_steps_are_wishes(
  move: Move,
  slot: Int,
  people: Block,
  urges: [BothWays],
  own: BothWays,
) {
  spec (start, course) = (move.start, move.start.link(move.tile, slot).course)

  require move.taken is :free,
    0 < slot < move.height(),
    start.has_urges(move.tile, urges, 0),
    course < urges.size
  require every k: Lane { people[k] == start.people(move.tile, slot, k) }
  require every k: Lane {
    own.forward[k] == wish_of(:forward, people[k], urges[course].forward[k], start.dither)
      and own.back[k] == wish_of(:back, people[k], urges[course].back[k], start.dither)
  }

  claim move.are_own(slot, own)
}

proof fn no_patch_has_moved(move: Move) {
  require move.is_valid()
  claim every way: Way, k: Lane { move.start.steps(move.taken, way, move.tile, 1, k) == 0 }
  claim every k: Lane { move.all_after(1, k) == 0 }
}

proof fn no_steps_without_a_passage(move: Move) {
  require move.is_valid()
  claim every way: Way, slot: Int, k: Lane {
    move.own(way, slot, k) <= move.start.passing(way, move.tile, k)
  } by {
    fair_steps_are_small(move.start, move.taken, move.tile, slot, k)
  }

  claim every slot: Int, k: Lane {
    move.came(slot, k) <= move.start.passing(:forward, move.last, k)
  } by {
    fair_steps_are_small(move.start, move.earlier, move.last, slot, k)
  }
}

// The steps of the first few patches are listed. Those back may be left out if there are none.
spec fn Move.has_listed(self, goes_back: Bool, slots: Int, steps: [Steps], turn: Turn) -> Bool {
  @start.is_listed(@taken, :forward, @tile, slots, steps, turn)
    and if goes_back {
      @start.is_listed(@taken, :back, @tile, slots, steps, turn)
    } else {
      every slot: Int, k: Lane { @own(:back, slot, k) == 0 }
    }
}

spec fn starts_empty(steps: [Steps]) -> Bool { steps.size > 0 and steps[0] == Steps {} }

// What the hot loop needs to make this move.
spec fn Move.is_for(
  self,
  axis: Axis,
  kind: Kind,
  dither: Dither,
  steps: [Steps],
  last_turn: Turn,
) -> Bool {
  @is_valid()
    and @suits(kind)
    and @start.axis == axis
    and @start.dither == dither
    and starts_empty(steps)
    and @start.is_listed(@earlier, :forward, @last, @last_height(), steps, last_turn)
    and if kind is :rationed {
      @has_listed(true, @height(), steps, 1 - last_turn)
    } else {
      @taken is :free
    }
}

// The steps of the tile that moved last were fair, and those forward are still at hand.
spec fn Start.is_last(self, last: Last, steps: [Steps]) -> Bool {
  @is_fair(last.taken(), last.tile)
    and starts_empty(steps)
    and @is_listed(last.taken(), :forward, last.tile, @patches.height(last.tile), steps, last.turn)
    and every k: Lane { last.forward[k] == @passing(:forward, last.tile, k) }
}

spec fn Crowd.has_made(self, move: Move, before: Crowd, moved: Moved, turn: Turn) -> Bool {
  move.start.has_layout(@patches)
    and (every tile: Int {
      tile == move.tile
        or tile == move.last
        or @patches.blocks_in(tile) == before.patches.blocks_in(tile)
    })
    and move.has_moved(@patches.blocks_in(move.tile), move.height())
    and move.are_totals(moved, move.height())
    and move.has_handed(
      @patches.blocks_in(move.last),
      before.patches.blocks_in(move.last),
      move.height(),
      moved.back,
    )
    and keeps_earlier_steps(@steps, before.steps, turn)
    and (move.has_listed(true, move.height(), @steps, turn)
      or move.has_listed(false, move.height(), @steps, turn))
}

// One patch's part of a move: what the last tile held, and the steps back before and with its own.
spec data Handing { move: Move, slot: Int, was: List<Block>, total: Block, new_total: Block }

// How many of a connection are waiting to be put in a cell.
spec fn strayed(strays: [Stray], tile: Int, connection: Int, k: Lane) -> Int {
  strays.sum(each => if each.tile == tile and each.connection == connection {
    Int(each.people[k])
  } else {
    0
  })
}

// Those of a connection who step out of a tile, and into a lane of its neighbor.
spec fn Start.crossing(self, taken: Taken, way: Way, from: Int, connection: Int, k: Lane) -> Int {
  is_edge = if way is :forward { is_rear(@axis, k) } else { is_front(@axis, k) }
  if is_edge {
    @step(taken, way, from, @patches.slot(from, connection), @lane_toward(way.reversed(), k))
  } else {
    0
  }
}

spec fn Start.neighbor(self, way: Way, tile: Int) -> Int {
  if way is :forward { @next(tile) } else { @previous(tile) }
}

// Those of the first few patches who step to where they have no patch have been added as strays.
spec fn Start.adds_strays(
  self,
  taken: Taken,
  way: Way,
  from: Int,
  slots: Int,
  now: [Stray],
  was: [Stray],
) -> Bool {
  every tile: Int, connection: Int, k: Lane {
    strayed(now, tile, connection, k)
      == strayed(was, tile, connection, k)
        + if tile == @neighbor(way, from)
            and @patches.slot(tile, connection) == 0
            and @patches.slot(from, connection) < slots {
              @crossing(taken, way, from, connection, k)
            } else {
              0
            }
  }
}

spec fn Start.link_toward(self, way: Way, tile: Int, slot: Int) -> Int {
  if way is :forward { @link(tile, slot).next } else { @link(tile, slot).previous }
}

proof fn where_a_link_leads(start: Start, way: Way, tile: Int, slot: Int) {
  spec connection = start.patches.connections_in(tile)[slot]

  require start.is_sound(), 0 < slot < start.patches.height(tile)

  claim start.link_toward(way, tile, slot)
    == start.patches.slot(start.neighbor(way, tile), connection)
  claim every each: Int {
    (start.patches.slot(tile, each) == slot) == (each == connection)
  }
}

// There are no strays if everyone who steps out of a tile has a link to follow.
proof fn nobody_strays(start: Start, taken: Taken, way: Way, from: Int, strays: [Stray]) {
  require start.is_sound()
  require every slot in 1..start.patches.height(from) {
    every k: Lane {
      start.link_toward(way, from, slot) != 0
        or not (if way is :forward { is_front(start.axis, k) } else { is_rear(start.axis, k) })
        or start.step(taken, way, from, slot, k) == 0
    }
  }

  claim start.adds_strays(taken, way, from, start.patches.height(from), strays, strays)

  prove every connection: Int, k: Lane {
    start.patches.slot(start.neighbor(way, from), connection) != 0
      or start.crossing(taken, way, from, connection, k) == 0
  } by {
    slot = start.patches.slot(from, connection)
    if slot != 0 { where_a_link_leads(start, way, from, slot) }
  }
}
