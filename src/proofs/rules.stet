// Why a sweep loses nobody, overfills no cell and puts nobody in a wall.
part of crowd

spec fn Start.is_all_fair(self, ledger: Ledger) -> Bool {
  @is_sound() and every tile: Int { @is_fair(ledger.of(tile), tile) }
}

// What comes into a cell from one side depends on the same three numbers as what goes out there.
proof fn what_comes_in(start: Start, way: Way, tile: Int, k: Lane) {
  spec (there, lane) = (start.tile_toward(way, tile, k), start.lane_toward(way, k))

  require start.is_sound(), start.has(tile)

  claim start.passing(way.reversed(), there, lane)
    == passage(start.oncoming(way, tile, k), start.wanting(way, tile, k), start.fill(tile, k))

  a_step_is_undone(start, way, tile, k)
  nobody_is_beyond_the_tiles(start, way.reversed(), lane)
}

proof fn nobody_passes_into_a_wall(start: Start, way: Way, tile: Int, k: Lane) {
  require start.is_sound(), start.there(way, tile, k) == wall
  claim start.passing(way, tile, k) == 0

  wishes_add_up(start, way.reversed(), start.tile_toward(way, tile, k), start.lane_toward(way, k))
}

spec fn Start.passing_in(self, way: Way, tile: Int, k: Lane) -> Int {
  @passing(way, @tile_toward(way.reversed(), tile, k), @lane_toward(way.reversed(), k))
}

// How many of all connections are in a cell after a sweep.
spec fn Start.all_due(self, tile: Int, k: Lane) -> Int {
  @here(tile, k)
    - @passing(:forward, tile, k)
    - @passing(:back, tile, k)
    + @passing_in(:forward, tile, k)
    + @passing_in(:back, tile, k)
}

proof fn a_cell_stays_within_capacity(start: Start, tile: Int, k: Lane) {
  require start.is_sound(), start.has(tile)
  claim start.all_due(tile, k) <= if start.fill(tile, k) == wall { 0 } else { capacity }

  what_comes_in(start, :forward, tile, k)
  what_comes_in(start, :back, tile, k)
  what_passing_is(start, :forward, tile, k, start.oncoming(:forward, tile, k))
  if start.fill(tile, k) == wall {
    wishes_add_up(start, :back, tile, k)
  } else {
    walking.no_cell_overfills(
      [start.there(:back, tile, k), start.fill(tile, k), start.there(:forward, tile, k)],
      [start.oncoming(:back, tile, k), start.wanting(:forward, tile, k), 0],
      [0, start.wanting(:back, tile, k), start.oncoming(:forward, tile, k)],
    )
  }
}

// Connections are numbered in 32 bits.
const connection_limit = 1 << 32

// A sum over a tile's patches is a sum over all the connections.
proof fn by_connection(piles: Patches, tile: Int, f: fn(Int) -> Int) {
  spec connections = piles.connections_in(tile)

  require f(0) == 0

  claim range_list(0, connections.size).sum(f)
    == range_list(0, connection_limit).sum(connection => f(piles.slot(tile, connection)))

  sums.paired(
    connections.size,
    connection_limit,
    f,
    connection => f(piles.slot(tile, connection)),
    slot => connections.get(slot) else 0,
    connection => piles.slot(tile, connection),
  )
}

proof fn connections_add_up(piles: Patches, tile: Int, k: Lane) {
  require piles.has_shape()
  claim piles.total(tile, k)
    == range_list(0, connection_limit).sum(connection => piles.amount(tile, connection, k))

  by_connection(piles, tile, slot => block_at(piles.blocks_in(tile), slot)[k])
}

spec fn Start.all_out(self, ledger: Ledger, way: Way, tile: Int, connections: Int, k: Lane) -> Int {
  range_list(0, connections).sum(connection => @out(ledger, way, tile, connection, k))
}

proof fn steps_out_add_up(start: Start, ledger: Ledger, way: Way, tile: Int, k: Lane) {
  require start.is_fair(ledger.of(tile), tile)
  claim start.all_out(ledger, way, tile, connection_limit, k) == start.passing(way, tile, k)

  by_connection(start.patches, tile, slot => start.step(ledger.of(tile), way, tile, slot, k))
}

proof fn dues_add_up(start: Start, ledger: Ledger, tile: Int, n: Int, k: Lane) {
  require n >= 0
  claim range_list(0, n).sum(connection => start.due(ledger, tile, connection, k))
    == range_list(0, n).sum(connection => start.patches.amount(tile, connection, k))
      - start.all_out(ledger, :forward, tile, n, k)
      - start.all_out(ledger, :back, tile, n, k)
      + start.all_out(
        ledger,
        :forward,
        start.tile_toward(:back, tile, k),
        n,
        start.lane_toward(:back, k),
      )
      + start.all_out(
        ledger,
        :back,
        start.tile_toward(:forward, tile, k),
        n,
        start.lane_toward(:forward, k),
      )

  if n > 0 {
    dues_add_up(start, ledger, tile, n - 1, k)
    unfold start.due(ledger, tile, n - 1, k)
  }
}

proof fn a_cell_holds_its_due(start: Start, ledger: Ledger, now: Patches, tile: Int, k: Lane) {
  require start.is_all_fair(ledger), now.has_shape()
  require every connection: Int {
    now.amount(tile, connection, k) == start.due(ledger, tile, connection, k)
  }

  claim now.total(tile, k) == start.all_due(tile, k)

  connections_add_up(start.patches, tile, k)
  sum_same(
    range_list(0, connection_limit),
    connection => now.amount(tile, connection, k),
    connection => start.due(ledger, tile, connection, k),
  )
  dues_add_up(start, ledger, tile, connection_limit, k)
  steps_out_add_up(start, ledger, :forward, tile, k)
  steps_out_add_up(
    start,
    ledger,
    :forward,
    start.tile_toward(:back, tile, k),
    start.lane_toward(:back, k),
  )
  steps_out_add_up(
    start,
    ledger,
    :back,
    start.tile_toward(:forward, tile, k),
    start.lane_toward(:forward, k),
  )
}

proof fn a_due_is_small(start: Start, ledger: Ledger, tile: Int, connection: Int, k: Lane) {
  require start.is_all_fair(ledger)
  claim start.due(ledger, tile, connection, k) <= 2 * capacity
  claim tile > 0 or start.due(ledger, tile, connection, k) == 0

  (behind, ahead) = (start.tile_toward(:back, tile, k), start.tile_toward(:forward, tile, k))
  fair_steps_are_small(start, ledger.of(tile), tile, start.patches.slot(tile, connection), k)
  fair_steps_are_small(
    start,
    ledger.of(behind),
    behind,
    start.patches.slot(behind, connection),
    start.lane_toward(:back, k),
  )
  fair_steps_are_small(
    start,
    ledger.of(ahead),
    ahead,
    start.patches.slot(ahead, connection),
    start.lane_toward(:forward, k),
  )
  if tile <= 0 {
    it_starts_sound(start)
    tiles.links_are_mutual(start.patches.tiling, start.axis, tile)
  }
}

// The cell that a step leads to, with cells numbered as `Patches.amount_at` has them.
spec fn Start.spot_toward(self, way: Way, spot: Int) -> Int {
  @tile_toward(way, tile_of(spot), lane_of(spot)) * lanes + @lane_toward(way, lane_of(spot))
}

spec fn Start.out_at(self, ledger: Ledger, way: Way, spot: Int, connection: Int) -> Int {
  @out(ledger, way, tile_of(spot), connection, lane_of(spot))
}

spec fn Start.total_out(self, ledger: Ledger, way: Way, spots: Int, connection: Int) -> Int {
  range_list(0, spots).sum(spot => @out_at(ledger, way, spot, connection))
}

spec fn Start.total_in(self, ledger: Ledger, way: Way, spots: Int, connection: Int) -> Int {
  range_list(0, spots)
    .sum(spot => @out_at(ledger, way, @spot_toward(way.reversed(), spot), connection))
}

proof fn where_a_spot_leads(start: Start, way: Way, spot: Int) {
  spec there = start.spot_toward(way, spot)
  claim tile_of(there) == start.tile_toward(way, tile_of(spot), lane_of(spot))
  claim lane_of(there) == start.lane_toward(way, lane_of(spot))
}

// A step that somebody takes is between two cells of the tiles, and each knows the other.
proof fn a_step_has_two_ends(start: Start, ledger: Ledger, way: Way, spot: Int, connection: Int) {
  spec spots = start.patches.piles.size * lanes
  spec (to, from) = (start.spot_toward(way, spot), start.spot_toward(way.reversed(), spot))

  require start.is_all_fair(ledger), 0 <= spot < spots

  claim start.out_at(ledger, way, spot, connection) == 0
    or (0 <= to < spots and start.spot_toward(way.reversed(), to) == spot)
  claim start.out_at(ledger, way, from, connection) == 0
    or (0 <= from < spots and start.spot_toward(way, from) == spot)

  (tile, k) = (tile_of(spot), lane_of(spot))
  a_step_is_undone(start, way, tile, k)
  a_step_is_undone(start, way.reversed(), tile, k)
  if tile_of(to) == 0 {
    nobody_passes_into_a_wall(start, way, tile, k)
    fair_steps_are_small(start, ledger.of(tile), tile, start.patches.slot(tile, connection), k)
  }
}

proof fn whoever_steps_out_steps_in(start: Start, ledger: Ledger, way: Way, connection: Int) {
  spec spots = start.patches.piles.size * lanes

  require start.is_all_fair(ledger)

  claim start.total_out(ledger, way, spots, connection)
    == start.total_in(ledger, way, spots, connection)

  prove every spot in 0..spots {
    (to, from) = (start.spot_toward(way, spot), start.spot_toward(way.reversed(), spot))
    (start.out_at(ledger, way, spot, connection) == 0
        or (0 <= to < spots and start.spot_toward(way.reversed(), to) == spot))
      and (start.out_at(ledger, way, from, connection) == 0
        or (0 <= from < spots and start.spot_toward(way, from) == spot))
  } by {
    a_step_has_two_ends(start, ledger, way, spot, connection)
  }

  sums.paired(
    spots,
    spots,
    spot => start.out_at(ledger, way, spot, connection),
    spot => start.out_at(ledger, way, start.spot_toward(way.reversed(), spot), connection),
    spot => start.spot_toward(way, spot),
    spot => start.spot_toward(way.reversed(), spot),
  )
}

proof fn cells_add_up(start: Start, ledger: Ledger, now: Patches, spots: Int, connection: Int) {
  require 0 <= spots <= start.patches.piles.size * lanes
  require every tile: Int, k: Lane {
    now.amount(tile, connection, k) == start.due(ledger, tile, connection, k)
  }

  claim now.count_in(spots, connection)
    == start.patches.count_in(spots, connection)
      - start.total_out(ledger, :forward, spots, connection)
      - start.total_out(ledger, :back, spots, connection)
      + start.total_in(ledger, :forward, spots, connection)
      + start.total_in(ledger, :back, spots, connection)

  if spots > 0 {
    cells_add_up(start, ledger, now, spots - 1, connection)
    where_a_spot_leads(start, :forward, spots - 1)
    where_a_spot_leads(start, :back, spots - 1)
    unfold start.due(ledger, tile_of(spots - 1), connection, lane_of(spots - 1))
  }
}

proof fn a_sweep_loses_nobody(start: Start, ledger: Ledger, now: Patches, connection: Int) {
  require start.is_all_fair(ledger), now.tiling == start.patches.tiling
  require every tile: Int, k: Lane {
    now.amount(tile, connection, k) == start.due(ledger, tile, connection, k)
  }

  claim now.count(connection) == start.patches.count(connection)

  it_starts_sound(start)
  cells_add_up(start, ledger, now, start.patches.piles.size * lanes, connection)
  whoever_steps_out_steps_in(start, ledger, :forward, connection)
  whoever_steps_out_steps_in(start, ledger, :back, connection)
}

// Each fill has gained what its tile's patches have, as far as 16 bits show.
spec fn Crowd.fills_keep_up(self, before: Crowd) -> Bool {
  @fills.size == before.fills.size and every tile: Int, k: Lane {
    (
      block_at(@fills, tile)[k] - @patches.total(tile, k) - block_at(before.fills, tile)[k]
        + before.patches.total(tile, k)
    ) % 65_536 == 0
  }
}

// The strays have been put in their patches.
spec fn Crowd.has_settled(self, before: Crowd, strays: [Stray]) -> Bool {
  @patches.is_sound()
    and @patches.tiling == before.patches.tiling
    and @fills_keep_up(before)
    and every tile: Int, connection: Int, k: Lane {
      tile <= 0
        or @patches.amount(tile, connection, k)
          == before.patches.amount(tile, connection, k) + strayed(strays, tile, connection, k)
    }
}

spec fn Crowd.has_room_for_strays(self) -> Bool {
  every tile: Int, connection: Int, k: Lane {
    tile <= 0
      or @patches.amount(tile, connection, k) + strayed(@strays, tile, connection, k)
        <= 2 * capacity
  }
}

proof fn there_is_room_for_strays(start: Start, ledger: Ledger, swept: Crowd) {
  require start.is_sound(), start.is_swept(swept.patches, swept.fills, swept.strays, ledger)
  claim swept.patches.is_sound() and swept.has_room_for_strays() and start.is_all_fair(ledger)

  prove every tile: Int, connection: Int, k: Lane {
    start.due(ledger, tile, connection, k) <= 2 * capacity
  } by {
    a_due_is_small(start, ledger, tile, connection, k)
  }
}

proof fn a_sweep_keeps_the_rules(start: Start, ledger: Ledger, swept: Crowd, after: Crowd) {
  require start.is_all_fair(ledger),
    start.is_swept(swept.patches, swept.fills, swept.strays, ledger)
  require after.has_settled(swept, swept.strays)
  claim is_counted(after.patches, after.fills) and after.patches.tiling == start.patches.tiling
  claim every tile: Int, k: Lane {
    (block_at(after.fills, tile)[k] == wall) == (start.fill(tile, k) == wall)
  }

  claim every connection: Int {
    after.patches.count(connection) == start.patches.count(connection)
  }

  claim start.leads_to(ledger, after.patches)

  prove start.leads_to(ledger, after.patches) by {
    everyone_is_where_due(start, ledger, after.patches)
  }

  prove every connection: Int {
    after.patches.count(connection) == start.patches.count(connection)
  } by {
    a_sweep_loses_nobody(start, ledger, after.patches, connection)
  }

  the_fills_are_exact(start, ledger, after.patches, after.fills)
}

proof fn everyone_is_where_due(start: Start, ledger: Ledger, now: Patches) {
  require start.is_all_fair(ledger), now.has_shape()
  require every tile: Int, connection: Int, k: Lane {
    tile <= 0 or now.amount(tile, connection, k) == start.due(ledger, tile, connection, k)
  }

  claim start.leads_to(ledger, now)
}

proof fn the_fills_are_exact(start: Start, ledger: Ledger, now: Patches, fills: [Block]) {
  require start.leads_to(ledger, now),
    now.has_shape(),
    now.tiling == start.patches.tiling,
    fills.size == start.fills.size
  require every tile: Int { start.is_fill(now, tile, block_at(fills, tile)) }
  claim is_counted(now, fills)
  claim every tile: Int, k: Lane {
    (block_at(fills, tile)[k] == wall) == (start.fill(tile, k) == wall)
  }

  it_starts_sound(start)
  prove every tile: Int, k: Lane {
    0 <= now.total(tile, k) <= if start.fill(tile, k) == wall { 0 } else { capacity }
  } by {
    if start.has(tile) {
      a_cell_holds_its_due(start, ledger, now, tile, k)
      a_cell_stays_within_capacity(start, tile, k)
    }
  }
}

// The steps are fair, and each cell holds what it did, less those who left, plus those who came.
spec fn Start.leads_to(self, ledger: Ledger, now: Patches) -> Bool {
  @is_all_fair(ledger) and every tile: Int, connection: Int, k: Lane {
    now.amount(tile, connection, k) == @due(ledger, tile, connection, k)
  }
}
