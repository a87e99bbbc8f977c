// One tile's move in a sweep.
part of crowd

// Most tiles have steps in just one direction, so there's a copy of the hot loop for each case.
table Kind | goes_forward: Bool | goes_back: Bool {
  forward  | true               | false
  back     | false              | true
  both     | true               | true
  rationed | true               | true
}

// A tile's totals: those who stepped each way, and those who are in it afterward.
type Moved { forward: Block = zeros, back: Block = zeros, people: Block = zeros }

inline fn Crowd.move_tile(
  edit self,
  axis: Axis,
  tile: Size,
  outlook: Outlook,
  last: Last,
  dithers: Dithers,
  start: ProofOnly<Start>,
) -> Last {
  proved require start.axis == axis
    and start.dither == dithers.step
    and start.follows(last.tile, tile)
  proved require start.is_under_way(@patches, @fills, @steps, @strays, last)
    and start.is_ready_for(tile, outlook, @urges)
  claim start.is_under_way(@patches, @fills, @steps, @strays, result) and result.tile == tile

  proof a_tile_is_ready(start, self, last, tile)
  (moved, move) = @move_people(axis, tile, outlook, last, dithers, start)
  spec made = self
  @close_last(axis, tile, outlook.goes_back, moved, last, move, proof_only(old self))
  spec closed = self

  // Those who stepped forward where there's no link are missing from the total.
  here = @people_in(tile)
  prove every k: Lane {
    @fills[tile][k] == start.fill(tile, k) and here[k] == start.here(tile, k)
  }

  if are_some_missing(axis, here, moved, last.forward, move) {
    @find_strays(axis, :forward, last.tile, last.turn, proof_only(last.taken()), start)
  } else {
    proof nobody_strays(start, last.taken(), :forward, last.tile, @strays)
  }

  next = Last {
    tile,
    turn: 1 - last.turn,
    fill: plus(minus(@fills[tile], here), moved.people),
    forward: moved.forward,
    ledger: proof_only(last.ledger.noting(tile, move.taken)),
  }

  proof one_more_tile(move, moved, last, next, old self, made, closed, @strays)
  next
}

// Stores the last tile's fill, now that people have stepped back into it.
inline fn Crowd.close_last(
  edit self,
  axis: Axis,
  tile: Size,
  goes_back: Bool,
  moved: Moved,
  last: Last,
  move: ProofOnly<Move>,
  before: ProofOnly<Crowd>,
) {
  proved require move.start.axis == axis
    and move.tile == tile
    and move.last == last.tile
    and move.height() > 0
  proved require @has_made(move, before, moved, 1 - last.turn)
  proved require goes_back or every k: Lane { moved.back[k] == 0 }
  claim @has_closed(old self, move, last.fill, moved.back)

  // Those who stepped back where there's no link have landed in slot 0.
  @fills[last.tile] = plus(last.fill, ahead(axis, zeros, moved.back))
  if goes_back and has_anyone(@patches.piles[last.tile].people[0]) {
    proof steps_back_are_listed(move, moved, @steps, 1 - last.turn)
    unlinked = replace(edit @patches.piles[last.tile].people[0], zeros)
    @fills[last.tile] = minus(@fills[last.tile], unlinked)
    @find_strays(axis, :back, tile, 1 - last.turn, proof_only(move.taken), proof_only(move.start))
  } else {
    proof nobody_strays_back(
      move,
      @patches.blocks_in(last.tile),
      before.patches.blocks_in(last.tile),
      moved.back,
      @strays,
    )
  }
}

inline fn are_some_missing(
  axis: Axis,
  here: Block,
  moved: Moved,
  came: Block,
  move: ProofOnly<Move>,
) -> Bool {
  proved require move.is_valid()
    and move.start.axis == axis
    and move.are_totals(moved, move.height())
  proved require every k: Lane {
    here[k] == move.start.here(move.tile, k)
      and came[k] == move.start.passing(:forward, move.last, k)
  }

  claim result or every slot: Int, k: Lane {
    move.next(slot) != 0 or not is_front(axis, k) or move.came(slot, k) == 0
  }

  due = stepped_back(axis, stepped_forward(axis, here, moved.forward, came), moved.back)

  prove every k: Lane {
    (due[k] - move.start.after_move(move.tile, came[lane_behind(axis, k)], k)) % 65_536 == 0
  }

  prove every slot: Int, k: Lane {
    if is_front(axis, k) and due[lane_ahead(axis, k)] == moved.people[lane_ahead(axis, k)] {
      move.next(slot) != 0 or move.came(slot, k) == 0
    }
  } by {
    a_tile_stays_small(move, lane_ahead(axis, k))
    who_came_by_a_link(move, k)
  }

  any_lane(k => due[k] != moved.people[k])
}

// Picks the cheapest kind of move that leaves nobody out, and makes it.
inline fn Crowd.move_people(
  edit self,
  axis: Axis,
  tile: Size,
  outlook: Outlook,
  last: Last,
  dithers: Dithers,
  start: ProofOnly<Start>,
) -> (Moved, ProofOnly<Move>) {
  spec free = Move { start, tile, taken: :free, last: last.tile, earlier: last.taken() }
  proved require start.axis == axis and start.dither == dithers.step and start.has_layout(@patches)
  proved require free.height() > 0
    and free.last_height() > 0
    and tile != last.tile
    and free.is_joined()
  proved require start.is_outlook(tile, outlook)
    and start.has_urges(tile, @urges, outlook.urges_start)
  proved require @is_unmoved(tile, start)
    and @is_unmoved(start.next(tile), start)
    and start.is_after(tile, last)
  proved require start.is_last(last, @steps) and has_room(@patches.blocks_in(last.tile))
  claim result.1 == Move { ..free, taken: result.1.taken } and result.1.is_valid()
  claim result.1.taken is not :waiting and @has_made(result.1, old self, result.0, 1 - last.turn)
  claim outlook.goes_back or every k: Lane { result.0.back[k] == 0 }

  if outlook.is_tight {
    @share_passages(axis, tile, outlook.urges_start, last, dithers, start)
    proof rationed_steps_are_fair(start, tile, @steps, 1 - last.turn)
    move: ProofOnly<Move> = proof_only(Move { ..free, taken: :rationed(@steps, 1 - last.turn) })
    return (
      @move_patches(axis, :rationed, tile, outlook.urges_start, last, dithers.step, move),
      move,
    )
  }

  proof free_steps_are_fair(start, tile)
  move: ProofOnly<Move> = proof_only(free)
  proof no_steps_without_a_passage(free)
  moved = if not outlook.goes_back {
    @move_patches(axis, :forward, tile, outlook.urges_start, last, dithers.step, move)
  } else if outlook.goes_forward | has_left(axis, last.forward) {
    @move_patches(axis, :both, tile, outlook.urges_start, last, dithers.step, move)
  } else {
    @move_patches(axis, :back, tile, outlook.urges_start, last, dithers.step, move)
  }

  (moved, move)
}

// Whether any of these steps forward leaves its tile.
inline fn has_left(axis: Axis, forward: Block) -> Bool {
  claim result or every k: Lane { not is_front(axis, k) or forward[k] == 0 }

  leaving = behind(axis, zeros, forward)

  has_anyone(leaving)
}

// Who is in a tile after its own steps forward, and those of the tile before it.
inline fn stepped_forward(axis: Axis, people: Block, own: Block, before: Block) -> Block {
  claim every k: Lane {
    result[k]
      == (people[k] -% own[k])
        +% if is_rear(axis, k) { before[lane_behind(axis, k)] } else { own[lane_behind(axis, k)] }
  }

  plus(minus(people, own), behind(axis, own, before))
}

inline fn stepped_back(axis: Axis, people: Block, own: Block) -> Block {
  claim every k: Lane {
    result[k]
      == (people[k] -% own[k]) +% if is_front(axis, k) { 0 } else { own[lane_ahead(axis, k)] }
  }

  plus(minus(people, own), ahead(axis, own, zeros))
}

inline fn Crowd.move_patches(
  edit self,
  axis: Axis,
  kind: Kind,
  tile: Size,
  urges_start: Size,
  last: Last,
  dither: Dither,
  move: ProofOnly<Move>,
) -> Moved {
  proved require move.is_for(axis, kind, dither, @steps, last.turn)
    and move.start.has_layout(@patches)
  proved require move.tile == tile
    and move.last == last.tile
    and move.start.has_urges(tile, @urges, urges_start)
  proved require @patches.blocks_in(tile) == move.start.patches.blocks_in(tile)
    and has_room(@patches.blocks_in(last.tile))
  claim @has_made(move, old self, result, 1 - last.turn)

  // One pile's people are taken out, so that both can be edited.
  var people = replace(edit @patches.piles[tile].people, [])
  links = @patches.piles[tile].sides[Int(axis)].links[..people.size]
  moved = move_pile(
    axis,
    kind,
    edit people,
    edit @patches.piles[last.tile].people,
    edit @steps,
    links,
    @urges[urges_start..],
    last.turn,
    dither,
    move,
  )
  @patches.piles[tile].people = people
  moved
}

// The hot loop.
inline fn move_pile(
  axis: Axis,
  kind: Kind,
  edit people: [Block],
  edit before: [Block],
  edit steps: [Steps],
  links: [Links],
  urges: [BothWays],
  last_turn: Turn,
  dither: Dither,
  move: ProofOnly<Move>,
) -> Moved {
  proved require move.is_for(axis, kind, dither, steps, last_turn)
    and move.start.has_urges(move.tile, urges, 0)
  proved require links == move.start.patches.links_in(axis, move.tile)
    and people == move.start.patches.blocks_in(move.tile)
  proved require people.size == move.height()
    and before.size == move.last_height()
    and has_room(before)
  claim move.has_moved(people, move.height()) and move.are_totals(result, move.height())
  claim move.has_handed(before, old before, move.height(), result.back)
  claim keeps_earlier_steps(steps, old steps, 1 - last_turn)
  claim move.has_listed(kind.goes_back, move.height(), steps, 1 - last_turn)

  if steps.size < people.size { panic("there's room for every patch's steps") }
  var moved = Moved {}
  prove move.are_totals(moved, 1) by { no_patch_has_moved(move) }
  for slot in 1..people.size {
    invariant move.has_moved(people, slot) and move.are_totals(moved, slot)
    invariant move.has_handed(before, old before, slot, moved.back)
    invariant keeps_earlier_steps(steps, old steps, 1 - last_turn)
    invariant if kind is :rationed {
      steps == old steps
    } else {
      move.has_listed(kind.goes_back, slot, steps, 1 - last_turn)
    }

    Links { course, previous, .. } = links[slot]
    own = if kind is :rationed {
      BothWays { forward: steps[slot].forward[1 - last_turn], back: steps[slot].back }
    } else {
      wants_of(people[slot], urges[course], dither)
    }

    prove links[slot] == move.start.link(move.tile, slot) and previous == move.previous(slot)
    proof if kind is not :rationed { free_steps_are_wishes(move, slot, people[slot], urges, own) }
    prove move.are_own(slot, own)
    came = if kind.goes_forward { steps[previous].forward[last_turn] } else { zeros }
    block = stepped(axis, kind, people[slot], own, came, proof_only(slot), move)
    spec was = moved
    moved.add(kind, own, block, proof_only(slot), move)
    hand_back(
      axis,
      kind,
      edit before,
      previous,
      own.back,
      proof_only(Handing { move, slot, was: old before, total: was.back, new_total: moved.back }),
    )
    if kind is not :rationed {
      steps[slot].forward[1 - last_turn] = if kind.goes_forward { own.forward } else { zeros }
      if kind.goes_back { steps[slot].back = own.back }
    }

    people[slot] = block
    people.prefetch(slot + patches_ahead)
  }

  moved
}

// Who is in a patch after its own steps, and those who came forward into it.
inline fn stepped(
  axis: Axis,
  kind: Kind,
  people: Block,
  own: BothWays,
  came: Block,
  slot: ProofOnly<Size>,
  move: ProofOnly<Move>,
) -> Block {
  proved require move.is_valid()
    and move.start.axis == axis
    and move.suits(kind)
    and move.are_own(slot, own)
  proved require every k: Lane { people[k] == move.start.people(move.tile, slot, k) }
  proved require not kind.goes_forward
    or every k: Lane { came[k] == move.came(move.previous(slot), k) }
  claim every k: Lane { result[k] == move.after(slot, k) }

  var block = people
  if kind.goes_forward { block = stepped_forward(axis, block, own.forward, came) }
  if kind.goes_back { block = stepped_back(axis, block, own.back) }
  prove every k: Lane { block[k] == move.after(slot, k) } by { a_patch_stays_small(move, slot, k) }

  block
}

inline fn Moved.add(
  edit self,
  kind: Kind,
  own: BothWays,
  people: Block,
  slot: ProofOnly<Size>,
  move: ProofOnly<Move>,
) {
  proved require move.is_valid()
    and move.suits(kind)
    and slot < move.height()
    and move.are_own(slot, own)
  proved require move.are_totals(self, slot) and every k: Lane { people[k] == move.after(slot, k) }
  claim move.are_totals(self, slot + 1)
  claim every k: Lane { @back[k] == (old @back)[k] + own.back[k] <= max_flow }

  if kind.goes_forward { @forward = plus(@forward, own.forward) }
  if kind.goes_back { @back = plus(@back, own.back) }
  @people = plus(@people, people)
  prove every k: Lane {
    @forward[k] == move.start.steps(move.taken, :forward, move.tile, slot + 1, k)
      and @back[k] == move.start.steps(move.taken, :back, move.tile, slot + 1, k)
      and @back[k] == (old @back)[k] + own.back[k] <= max_flow
      and @people[k] == move.all_after(slot + 1, k)
  } by {
    one_more_patch(move, slot, k)
  }
}

// Adds those of a patch who step back out of its tile to a patch of the tile before.
inline fn hand_back(
  axis: Axis,
  kind: Kind,
  edit before: [Block],
  previous: Size,
  back: Block,
  handing: ProofOnly<Handing>,
) {
  spec move = handing.move
  spec slot = handing.slot
  proved require move.start.axis == axis
    and move.is_joined()
    and move.suits(kind)
    and 0 < slot < move.height()
  proved require previous == move.previous(slot) and has_room(handing.was)
  proved require move.has_handed(before, handing.was, slot, handing.total)
  proved require every k: Lane {
    back[k] == move.own(:back, slot, k)
      and handing.new_total[k] == handing.total[k] + back[k] <= max_flow
  }

  claim move.has_handed(before, handing.was, slot + 1, handing.new_total)

  prove previous < before.size and every k: Lane { before[previous][k] <= 2 * capacity }
  if kind.goes_back {
    before[previous] = plus(before[previous], ahead(axis, zeros, back))
  }
}

// Lists those who stepped out of a tile where their patch has no link.
inline fn Crowd.find_strays(
  edit self,
  axis: Axis,
  way: Way,
  from: Size,
  turn: Turn,
  taken: ProofOnly<Taken>,
  start: ProofOnly<Start>,
) {
  spec height = start.patches.height(from)
  proved require start.axis == axis and start.has_layout(@patches) and height > 0
  proved require start.is_listed(taken, way, from, height, @steps, turn)
  claim start.adds_strays(taken, way, from, height, @strays, old @strays)

  pile = @patches.piles[from]
  links = pile.sides[Int(axis)].links[..]
  steps = @steps[..links.size]
  for slot in 1..links.size {
    invariant start.adds_strays(taken, way, from, slot, @strays, old @strays)

    (people, link) = match way {
      :forward => (behind(axis, zeros, steps[slot].forward[turn]), links[slot].next)
      :back => (ahead(axis, zeros, steps[slot].back), links[slot].previous)
    }

    proof where_a_link_leads(start, way, from, slot)
    prove link == start.link_toward(way, from, slot)
      and pile.connections[slot] == start.patches.connections_in(from)[slot]

    if (link == 0) & has_anyone(people) {
      tile = if way is :forward {
        @patches.tiling.next(axis, from)
      } else {
        @patches.tiling.previous(axis, from)
      }

      @strays.push(Stray { people, tile, connection: pile.connections[slot] })
    }
  }
}
