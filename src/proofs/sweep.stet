// How the tiles' moves add up to a sweep.
part of crowd

// The steps out of each tile.
pub spec data Ledger { tiles: List<Taken> = [] }

spec fn Ledger.of(self, tile: Int) -> Taken {
  if 0 <= tile < @tiles.size { @tiles[tile] } else { :waiting }
}

spec fn Ledger.noting(self, tile: Size, taken: Taken) -> Ledger {
  opaque

  claim every each: Int {
    result.of(each) == if each == tile { taken } else { @of(each) }
  }

  Ledger {
    tiles: range_list(0, max(@tiles.size, tile + 1))
      .map(each => if each == tile { taken } else { @of(each) }),
  }
}

spec fn Crowd.start(self, axis: Axis, dithers: Dithers) -> Start {
  Start { patches: @patches, fills: @fills, axis, dither: dithers.step }
}

spec fn Start.is_ready_for(self, tile: Int, outlook: Outlook, urges: [BothWays]) -> Bool {
  @is_outlook(tile, outlook) and @has_urges(tile, urges, outlook.urges_start)
}

spec fn Last.taken(self) -> Taken { @ledger.of(@tile) }

// How many of a connection step out of a cell.
spec fn Start.out(self, ledger: Ledger, way: Way, tile: Int, connection: Int, k: Lane) -> Int {
  @step(ledger.of(tile), way, tile, @patches.slot(tile, connection), k)
}

// How many step into it, from the cell beside it.
spec fn Start.into(self, ledger: Ledger, way: Way, tile: Int, connection: Int, k: Lane) -> Int {
  @out(
    ledger,
    way,
    @tile_toward(way.reversed(), tile, k),
    connection,
    @lane_toward(way.reversed(), k),
  )
}

// How many are in it after those steps.
spec fn Start.due(self, ledger: Ledger, tile: Int, connection: Int, k: Lane) -> Int {
  opaque
  @patches.amount(tile, connection, k)
    - @out(ledger, :forward, tile, connection, k)
    - @out(ledger, :back, tile, connection, k)
    + @into(ledger, :forward, tile, connection, k)
    + @into(ledger, :back, tile, connection, k)
}

spec fn Start.rank(self, tile: Int) -> Int {
  if tile == 0 { -1 } else { @patches.tiling.rank_of(@axis, tile) }
}

spec fn Start.is_busy(self, tile: Int) -> Bool { tile > 0 and @patches.height(tile) > 0 }

// No busy tile comes between these two.
spec fn Start.follows(self, last: Int, tile: Int) -> Bool {
  @is_busy(tile) and @rank(last) < @rank(tile) and every other: Int {
    not (@is_busy(other) and @rank(last) < @rank(other) < @rank(tile))
  }
}

// Either the two are neighbors, or each has nobody on the side that faces the other.
spec fn Start.are_in_order(self, last: Int, tile: Int) -> Bool {
  (@previous(tile) == last or @patches.height(@previous(tile)) <= 1)
    and (@next(last) == tile or @patches.height(@next(last)) <= 1)
}

// A fill is its tile's people, plus `wall` in a wall, as far as 16 bits show.
spec fn Start.is_fill(self, now: Patches, tile: Int, fill: Block) -> Bool {
  every k: Lane {
    (fill[k] - @fill(tile, k) + @here(tile, k) - now.total(tile, k)) % 65_536 == 0
  }
}

// The tiles up to the last have moved, and the rest are as they were.
spec fn Start.has_moved_to(self, now: Patches, fills: [Block], ledger: Ledger, last: Int) -> Bool {
  (every tile: Int {
    (ledger.of(tile) is not :waiting) == (@is_busy(tile) and @rank(tile) <= @rank(last))
  })
    and (every tile: Int {
      ledger.of(tile) is :waiting or @is_fair(ledger.of(tile), tile)
    })
    and (every tile: Int {
      ledger.of(tile) is not :waiting or now.blocks_in(tile) == @patches.blocks_in(tile)
    })
    and every tile: Int {
      if ledger.of(tile) is :waiting or tile == last {
        block_at(fills, tile) == block_at(@fills, tile)
      }
    }
}

// Those who have stepped forward out of the last tile are yet to land.
spec fn Start.pending(self, ledger: Ledger, last: Int, tile: Int, connection: Int, k: Lane) -> Int {
  if tile == @next(last) { @crossing(ledger.of(last), :forward, last, connection, k) } else { 0 }
}

spec fn Start.is_accounted_for(
  self,
  now: Patches,
  strays: [Stray],
  ledger: Ledger,
  last: Int,
) -> Bool {
  opaque
  every tile: Int, connection: Int, k: Lane {
    tile <= 0
      or now.amount(tile, connection, k)
          + strayed(strays, tile, connection, k)
          + @pending(ledger, last, tile, connection, k)
        == @due(ledger, tile, connection, k)
  }
}

spec fn Start.are_fills(self, now: Patches, fills: [Block], last: Int, last_fill: Block) -> Bool {
  opaque
  fills.size == @fills.size and every tile: Int {
    @is_fill(now, tile, if tile == last { last_fill } else { block_at(fills, tile) })
  }
}

spec fn Start.is_under_way(
  self,
  now: Patches,
  fills: [Block],
  steps: [Steps],
  strays: [Stray],
  last: Last,
) -> Bool {
  opaque
  @has_layout(now)
    and @patches.height(last.tile) > 0
    and @is_last(last, steps)
    and has_room(now.blocks_in(last.tile))
    and (every tile: Int, k: Lane { block_at(now.blocks_in(tile), 0)[k] == 0 })
    and @has_moved_to(now, fills, last.ledger, last.tile)
    and @are_fills(now, fills, last.tile, last.fill)
    and @is_accounted_for(now, strays, last.ledger, last.tile)
}

proof fn how_tiles_rank(start: Start, tile: Int, other: Int) {
  spec (next, previous) = (start.next(tile), start.previous(tile))

  require start.is_sound(), start.has(tile), start.has(other)

  claim start.has(next)
    and start.has(previous)
    and (tile == other) == (start.rank(tile) == start.rank(other))
  claim tile == 0 or start.rank(tile) >= 0
  claim next == 0
    or (tile > 0 and start.previous(next) == tile and start.rank(tile) < start.rank(next))
  claim next == 0 or not (start.rank(tile) < start.rank(other) < start.rank(next))
  claim previous == 0
    or (tile > 0 and start.next(previous) == tile and start.rank(previous) < start.rank(tile))
  claim previous == 0 or not (start.rank(previous) < start.rank(other) < start.rank(tile))

  tiling = start.patches.tiling
  tiles.links_are_mutual(tiling, start.axis, tile)

  if previous != 0 {
    tiles.the_next_tile_is_next_in_rank(tiling, start.axis, previous, max(other, 1))
  }
}

proof fn a_sweep_begins(start: Start, steps: [Steps], last: Last) {
  require start.is_sound(), starts_empty(steps)
  require last.tile == 0,
    last.fill == block_at(start.fills, 0),
    last.forward == zeros,
    last.ledger == Ledger {}
  claim start.is_under_way(start.patches, start.fills, steps, [], last)
    and start.has_layout(start.patches)

  an_empty_tile_is_fair(start, 0)

  prove every tile: Int, connection: Int, k: Lane {
    start.due(last.ledger, tile, connection, k) == start.patches.amount(tile, connection, k)
  }
}

// The busy tile at a position, or tile 0 before the first.
spec fn Start.busy_at(self, position: Int) -> Int { @patches.busy[Int(@axis)].get(position) else 0 }

spec fn Start.busy_count(self) -> Int { @patches.busy[Int(@axis)].size }

proof fn the_busy_are_in_order(start: Start, position: Int, later: Int) {
  spec last = start.busy_at(position - 1)

  require start.is_sound(), 0 <= position <= start.busy_count()

  claim if position <= later < start.busy_count() {
    start.is_busy(start.busy_at(later)) and start.rank(last) < start.rank(start.busy_at(later))
  }

  claim position == start.busy_count() or start.follows(last, start.busy_at(position))
  claim position < start.busy_count() or every tile: Int {
    not start.is_busy(tile) or start.rank(tile) <= start.rank(last)
  }

  prove start.patches.lists_the_busy(start.axis)
}

// A tile that's yet to move sees what it would have seen at the start.
proof fn it_is_unmoved(start: Start, crowd: Crowd, last: Last, tile: Int) {
  require start.is_under_way(crowd.patches, crowd.fills, crowd.steps, crowd.strays, last)
  require start.has(tile), tile == 0 or start.rank(last.tile) < start.rank(tile)
  claim crowd.is_unmoved(tile, start)
    and start.has_layout(crowd.patches)
    and last.ledger.of(tile) is :waiting

  how_tiles_rank(start, tile, last.tile)
  how_tiles_rank(start, start.previous(tile), last.tile)
}

proof fn tiles_in_turn_are_in_order(start: Start, last: Int, tile: Int) {
  require start.is_sound(), start.patches.height(last) > 0, start.follows(last, tile)
  claim start.are_in_order(last, tile)

  how_tiles_rank(start, tile, last)
  how_tiles_rank(start, last, tile)
  how_tiles_rank(start, start.next(last), tile)
}

// The links between two tiles in turn are those between a connection's own patches.
proof fn links_follow_connections(move: Move, connection: Int) {
  spec (start, tile, last) = (move.start, move.tile, move.last)
  spec (own, before) = (start.patches.slot(tile, connection), start.patches.slot(last, connection))

  require start.is_sound(), start.is_busy(tile), start.has(last), start.are_in_order(last, tile)

  claim move.previous(own) == if own != 0 and start.previous(tile) == last { before } else { 0 }
  claim move.next(before) == if before != 0 and start.next(last) == tile { own } else { 0 }
  claim last == 0 or (start.next(last) == tile) == (start.previous(tile) == last)

  how_tiles_rank(start, tile, last)
  if own != 0 { where_a_link_leads(start, :back, tile, own) }
  if before != 0 { where_a_link_leads(start, :forward, last, before) }
}

proof fn tiles_in_order_are_joined(move: Move) {
  spec (start, tile, last) = (move.start, move.tile, move.last)

  require start.is_sound(), start.is_busy(tile), start.has(last), start.are_in_order(last, tile)

  claim move.is_joined()

  prove every slot in 1..move.height() {
    move.previous(slot) == 0 or move.next(move.previous(slot)) == slot
  } by {
    links_follow_connections(move, start.patches.connections_in(tile)[slot])
  }

  prove every slot in 1..move.last_height() {
    move.next(slot) == 0 or move.previous(move.next(slot)) == slot
  } by {
    links_follow_connections(move, start.patches.connections_in(last)[slot])
  }
}

proof fn a_tile_is_ready(start: Start, crowd: Crowd, last: Last, tile: Int) {
  spec free = Move { start, tile, taken: :free, last: last.tile, earlier: last.taken() }

  require start.is_under_way(crowd.patches, crowd.fills, crowd.steps, crowd.strays, last),
    start.follows(last.tile, tile)

  claim start.has_layout(crowd.patches)
    and free.last_height() > 0
    and free.is_joined()
    and start.are_in_order(last.tile, tile)
  claim crowd.is_unmoved(tile, start) and crowd.is_unmoved(start.next(tile), start)
  claim start.is_after(tile, last)
    and start.is_last(last, crowd.steps)
    and has_room(crowd.patches.blocks_in(last.tile))

  it_is_unmoved(start, crowd, last, tile)

  how_tiles_rank(start, tile, tile)
  tiles_in_turn_are_in_order(start, last.tile, tile)
  tiles_in_order_are_joined(free)
  if start.previous(tile) != last.tile { an_empty_tile_is_fair(start, start.previous(tile)) }
}

// The patches after a move, once slot 0 of the last tile has been emptied.
spec fn Move.leads_to(self, now: Patches, was: Patches) -> Bool {
  (every tile: Int {
    tile == @tile or tile == @last or now.blocks_in(tile) == was.blocks_in(tile)
  })
    and @has_moved(now.blocks_in(@tile), @height())
    and every slot: Int, k: Lane {
      block_at(now.blocks_in(@last), slot)[k]
        == if slot == 0 {
          0
        } else {
          block_at(was.blocks_in(@last), slot)[k] + @handed(@next(slot), k)
        }
    }
}

proof fn layouts_share_slots(start: Start, now: Patches, tile: Int, connection: Int) {
  require start.has_layout(now)
  claim now.slot(tile, connection) == start.patches.slot(tile, connection)
}

// What a tile's steps change in a cell, whether the people land in a patch or as strays.
proof fn what_a_move_adds(move: Move, ledger: Ledger, tile: Int, connection: Int, k: Lane) {
  spec (start, axis) = (move.start, move.start.axis)
  spec own = start.patches.slot(move.tile, connection)

  require start.is_sound(),
    0 < move.tile < start.patches.piles.size,
    ledger.of(move.tile) is :waiting,
    tile > 0

  claim start.due(ledger.noting(move.tile, move.taken), tile, connection, k)
    == start.due(ledger, tile, connection, k)
      + (if tile == start.next(move.tile) {
        start.crossing(move.taken, :forward, move.tile, connection, k)
      } else {
        0
      })
      + (if tile == start.previous(move.tile) {
        start.crossing(move.taken, :back, move.tile, connection, k)
      } else {
        0
      })
      + if tile != move.tile {
        0
      } else {
        (if is_rear(axis, k) { 0 } else { move.own(:forward, own, lane_behind(axis, k)) })
          + (if is_front(axis, k) { 0 } else { move.own(:back, own, lane_ahead(axis, k)) })
          - move.own(:forward, own, k)
          - move.own(:back, own, k)
      }

  tiles.links_are_mutual(start.patches.tiling, axis, tile)
  tiles.links_are_mutual(start.patches.tiling, axis, move.tile)
}

proof fn a_move_loses_nobody(
  move: Move,
  ledger: Ledger,
  was: Patches,
  now: Patches,
  strays: [Stray],
  with_back: [Stray],
  with_both: [Stray],
) {
  spec start = move.start

  require move.tile > 0,
    move.tile != move.last,
    move.height() > 0,
    move.last_height() > 0,
    start.are_in_order(move.last, move.tile)
  require start.has_layout(was), start.has_layout(now), move.leads_to(now, was)
  require ledger.of(move.tile) is :waiting, ledger.of(move.last) == move.earlier
  require was.blocks_in(move.tile) == start.patches.blocks_in(move.tile),
    has_room(was.blocks_in(move.last))
  require start.is_accounted_for(was, strays, ledger, move.last)
  require start.adds_strays(move.taken, :back, move.tile, move.height(), with_back, strays)
  require start.adds_strays(
    move.earlier,
    :forward,
    move.last,
    move.last_height(),
    with_both,
    with_back,
  )

  claim start.is_accounted_for(now, with_both, ledger.noting(move.tile, move.taken), move.tile)

  after = ledger.noting(move.tile, move.taken)
  unfold start.is_accounted_for(was, strays, ledger, move.last)
  prove every tile: Int, connection: Int, k: Lane {
    tile <= 0
      or now.amount(tile, connection, k)
          + strayed(with_both, tile, connection, k)
          + start.pending(after, move.tile, tile, connection, k)
        == start.due(after, tile, connection, k)
  } by {
    if tile > 0 {
      what_a_move_adds(move, ledger, tile, connection, k)
      what_a_patch_gains(move, was, now, tile, connection, k)
    }
  }
}

// A patch gets its own tile's steps, and those from each side if it exists.
proof fn what_a_patch_gains(
  move: Move,
  was: Patches,
  now: Patches,
  tile: Int,
  connection: Int,
  k: Lane,
) {
  spec (start, axis) = (move.start, move.start.axis)
  spec (own, slot) =
    (start.patches.slot(move.tile, connection), start.patches.slot(tile, connection))

  require move.tile > 0,
    move.tile != move.last,
    move.height() > 0,
    move.last_height() > 0,
    start.are_in_order(move.last, move.tile)
  require start.has_layout(was), start.has_layout(now), move.leads_to(now, was), tile > 0
  require was.blocks_in(move.tile) == start.patches.blocks_in(move.tile),
    has_room(was.blocks_in(move.last))

  claim now.amount(tile, connection, k)
    == was.amount(tile, connection, k)
      + (if tile == start.next(move.last) and slot != 0 {
        start.crossing(move.earlier, :forward, move.last, connection, k)
      } else {
        0
      })
      + (if tile == start.previous(move.tile) and slot != 0 {
        start.crossing(move.taken, :back, move.tile, connection, k)
      } else {
        0
      })
      + if tile != move.tile {
        0
      } else {
        (if is_rear(axis, k) { 0 } else { move.own(:forward, own, lane_behind(axis, k)) })
          + (if is_front(axis, k) { 0 } else { move.own(:back, own, lane_ahead(axis, k)) })
          - move.own(:forward, own, k)
          - move.own(:back, own, k)
      }

  layouts_share_slots(start, was, tile, connection)
  layouts_share_slots(start, now, tile, connection)
  links_follow_connections(move, connection)
  how_tiles_rank(start, move.tile, move.tile)
  how_tiles_rank(start, move.last, move.last)
  if tile == move.tile {
    prove now.amount(tile, connection, k)
      == if own == 0 { was.amount(tile, connection, k) } else { move.after(own, k) }

    return
  }

  if tile == move.last {
    prove now.amount(tile, connection, k)
      == was.amount(tile, connection, k) + move.handed(move.next(slot), k)
    return
  }
}

// `Crowd.close_last` has turned slot 0 of the last tile into strays, and stored that tile's fill.
spec fn Crowd.has_closed(self, before: Crowd, move: Move, last_fill: Block, back: Block) -> Bool {
  was = before.patches.blocks_in(move.last)
  move.start.has_layout(@patches)
    and was.size > 0
    and @fills.size == before.fills.size
    and (every tile: Int {
      tile == move.last
        or (@patches.blocks_in(tile) == before.patches.blocks_in(tile)
          and block_at(@fills, tile) == block_at(before.fills, tile))
    })
    and @patches.blocks_in(move.last) == was.with_item_at(0, zeros)
    and (every k: Lane {
      (block_at(@fills, move.last)[k] - last_fill[k] - move.all_handed(back, k) + was[0][k])
          % 65_536
        == 0
    })
    and move.start.adds_strays(move.taken, :back, move.tile, move.height(), @strays, before.strays)
}

proof fn nobody_strays_back(move: Move, now: [Block], was: [Block], back: Block, strays: [Stray]) {
  require move.start.is_sound(), move.has_handed(now, was, move.height(), back), now[0] == zeros
  claim move.start.adds_strays(move.taken, :back, move.tile, move.height(), strays, strays)

  prove every slot in 1..move.height() {
    every k: Lane {
      move.previous(slot) != 0 or not is_rear(move.start.axis, k) or move.own(:back, slot, k) == 0
    }
  } by {
    prove move.previous(slot) != 0 or move.handed(slot, lane_behind(move.start.axis, k)) == 0
  }

  nobody_strays(move.start, move.taken, :back, move.tile, strays)
}

proof fn steps_back_are_listed(move: Move, moved: Moved, steps: [Steps], turn: Turn) {
  require move.are_totals(moved, move.height())
  require move.has_listed(true, move.height(), steps, turn)
    or move.has_listed(false, move.height(), steps, turn)
  claim move.start.is_listed(move.taken, :back, move.tile, move.height(), steps, turn)
    or every k: Lane { moved.back[k] == 0 }
}

proof fn moved_people_add_up(move: Move, people: [Block], k: Lane) {
  require move.is_valid(), move.has_moved(people, move.height())
  claim lane_sum(people, k) == move.all_after(move.height(), k)
  claim block_at(people, 0)[k] == 0 and every block in people { block[k] <= 2 * capacity }

  prove every slot, block in people { block[k] == move.after(slot, k) <= 2 * capacity } by {
    a_patch_stays_small(move, slot, k)
  }
}

proof fn fills_follow_a_move(
  move: Move,
  moved: Moved,
  last_fill: Block,
  fill: Block,
  before: Crowd,
  made: Crowd,
  closed: Crowd,
  turn: Turn,
) {
  spec start = move.start

  require move.is_valid(), start.are_fills(before.patches, before.fills, move.last, last_fill)
  require made.has_made(move, before, moved, turn), made.fills == before.fills
  require closed.has_closed(made, move, last_fill, moved.back)
  require every k: Lane {
    fill[k] == (start.fill(move.tile, k) -% start.here(move.tile, k)) +% moved.people[k]
  }

  claim start.are_fills(closed.patches, closed.fills, move.tile, fill)
  claim start.is_fill(closed.patches, move.last, block_at(closed.fills, move.last))

  unfold start.are_fills(before.patches, before.fills, move.last, last_fill)
  prove every k: Lane { closed.patches.total(move.tile, k) == moved.people[k] } by {
    moved_people_add_up(move, made.patches.blocks_in(move.tile), k)
  }

  prove start.is_fill(before.patches, move.last, last_fill)
  prove start.is_fill(closed.patches, move.last, block_at(closed.fills, move.last))
}

proof fn one_more_tile(
  move: Move,
  moved: Moved,
  last: Last,
  next: Last,
  before: Crowd,
  made: Crowd,
  closed: Crowd,
  strays: List<Stray>,
) {
  spec start = move.start

  require start.is_under_way(before.patches, before.fills, before.steps, before.strays, last)
  require move.is_valid(),
    move.last == last.tile,
    move.earlier == last.taken(),
    move.taken is not :waiting
  require start.follows(last.tile, move.tile)
  require made.has_made(move, before, moved, next.turn),
    made.fills == before.fills,
    made.strays == before.strays
  require closed.has_closed(made, move, last.fill, moved.back)
  require start.adds_strays(
    move.earlier,
    :forward,
    move.last,
    move.last_height(),
    strays,
    closed.strays,
  )
  require next.tile == move.tile,
    next.forward == moved.forward,
    next.ledger == last.ledger.noting(next.tile, move.taken)
  require every k: Lane {
    next.fill[k] == (start.fill(move.tile, k) -% start.here(move.tile, k)) +% moved.people[k]
  }

  claim start.is_under_way(closed.patches, closed.fills, made.steps, strays, next)

  a_tile_is_ready(start, before, last, move.tile)

  // The tile hadn't moved before, and nothing but it and the last has changed.
  it_is_unmoved(start, before, last, move.tile)

  // This opens up what was known of the other tiles.
  unfold start.is_under_way(before.patches, before.fills, before.steps, before.strays, last)

  // The two piles are as the move says.
  prove move.leads_to(closed.patches, before.patches)
  a_move_loses_nobody(
    move, last.ledger, before.patches, closed.patches, before.strays, closed.strays, strays,
  )
  fills_follow_a_move(move, moved, last.fill, next.fill, before, made, closed, next.turn)
  prove has_room(closed.patches.blocks_in(move.tile)) by {
    a_moved_pile_has_room(move, closed.patches.blocks_in(move.tile))
  }

  prove start.is_last(next, made.steps)
  if last.tile == 0 { tile_0_is_restored(start, closed.patches, closed.fills) }
  the_rest_are_as_they_were(move, last.ledger, before, closed)
}

proof fn a_moved_pile_has_room(move: Move, people: [Block]) {
  require move.is_valid(), move.has_moved(people, move.height())
  claim has_room(people)

  prove every k: Lane {
    block_at(people, 0)[k] == 0 and every block in people { block[k] <= 2 * capacity }
  } by {
    moved_people_add_up(move, people, k)
  }
}

proof fn tile_0_is_restored(start: Start, now: Patches, fills: [Block]) {
  require start.has_layout(now), start.is_fill(now, 0, block_at(fills, 0))
  require every k: Lane { block_at(now.blocks_in(0), 0)[k] == 0 }
  claim now.blocks_in(0) == start.patches.blocks_in(0)
    and block_at(fills, 0) == block_at(start.fills, 0)

  it_starts_sound(start)
  prove now.blocks_in(0).size == 1 and now.blocks_in(0)[0] == zeros
}

proof fn the_rest_are_as_they_were(move: Move, ledger: Ledger, before: Crowd, after: Crowd) {
  spec start = move.start

  require move.is_valid(), move.taken is not :waiting, start.follows(move.last, move.tile)
  require start.has_moved_to(before.patches, before.fills, ledger, move.last)
  require every tile: Int {
    tile == move.tile
      or tile == move.last
      or after.patches.blocks_in(tile) == before.patches.blocks_in(tile)
  }

  require every tile: Int {
    tile == move.last or block_at(after.fills, tile) == block_at(before.fills, tile)
  }

  require move.last != 0
    or (after.patches.blocks_in(0) == start.patches.blocks_in(0)
      and block_at(after.fills, 0) == block_at(start.fills, 0))

  claim start.has_moved_to(
    after.patches,
    after.fills,
    ledger.noting(move.tile, move.taken),
    move.tile,
  )

  prove every tile: Int {
    not start.is_busy(tile) or tile == move.tile or start.rank(tile) != start.rank(move.tile)
  } by {
    if start.is_busy(tile) { how_tiles_rank(start, tile, move.tile) }
  }
}

// Every tile has moved, and everyone is in a patch or among the strays.
spec fn Start.is_swept(
  self,
  now: Patches,
  fills: [Block],
  strays: [Stray],
  ledger: Ledger,
) -> Bool {
  opaque
  now.is_sound()
    and now.tiling == @patches.tiling
    and fills.size == @fills.size
    and (every tile: Int { @is_fair(ledger.of(tile), tile) })
    and (every tile: Int { @is_fill(now, tile, block_at(fills, tile)) })
    and every tile: Int, connection: Int, k: Lane {
      tile <= 0
        or now.amount(tile, connection, k) + strayed(strays, tile, connection, k)
          == @due(ledger, tile, connection, k)
    }
}

proof fn the_layout_is_still_sound(start: Start, now: Patches) {
  require start.has_layout(now),
    every tile: Int, k: Lane { block_at(now.blocks_in(tile), 0)[k] == 0 }
  claim now.is_sound()

  patches.only_people_differ(start.patches, now)
}

proof fn a_sweep_ends(start: Start, last: Last, before: Crowd, fills: [Block], strays: [Stray]) {
  require start.is_under_way(before.patches, before.fills, before.steps, before.strays, last)
  require every tile: Int {
    not start.is_busy(tile) or start.rank(tile) <= start.rank(last.tile)
  }

  require last.tile < before.fills.size, fills == before.fills.with_item_at(last.tile, last.fill)
  require start.adds_strays(
    last.taken(),
    :forward,
    last.tile,
    start.patches.height(last.tile),
    strays,
    before.strays,
  )
  claim start.is_swept(before.patches, fills, strays, last.ledger)

  the_layout_is_still_sound(start, before.patches)
  prove every tile: Int { start.is_fair(last.ledger.of(tile), tile) } by {
    if not start.is_busy(tile) { an_empty_tile_is_fair(start, tile) }
  }

  how_tiles_rank(start, last.tile, last.tile)
  prove every tile: Int, connection: Int, k: Lane {
    tile <= 0
      or before.patches.amount(tile, connection, k) + strayed(strays, tile, connection, k)
        == start.due(last.ledger, tile, connection, k)
  } by {
    unfold start.is_accounted_for(before.patches, before.strays, last.ledger, last.tile)
  }
}

proof fn the_last_tile_is_at_hand(start: Start, crowd: Crowd, last: Last) {
  require start.is_under_way(crowd.patches, crowd.fills, crowd.steps, crowd.strays, last)
  claim start.has_layout(crowd.patches)
    and start.patches.height(last.tile) > 0
    and start.is_last(last, crowd.steps)
  claim every slot: Int, k: Lane {
    start.step(last.taken(), :forward, last.tile, slot, k) <= last.forward[k]
  } by {
    fair_steps_are_small(start, last.taken(), last.tile, slot, k)
  }
}
