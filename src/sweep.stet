// The vector sweep, which moves everyone by at most one cell along an axis.
//
// It visits the busy tiles in order, and reads and writes each patch once. A patch takes in those
// who stepped forward out of the tile before, and hands that tile those who step back. Every
// decision is still made from the state before the sweep.
part of crowd

// The roundings of one sweep.
pub data Dithers { step: Dither, share: Dither }

type Way = forward | back

// People who have stepped into a tile where their connection has no patch.
type Stray { people: Block, tile: Size, connection: Size }

// A tile is tight if some who want to step may not get through.
type Outlook {
  urges_start: Size = 0,
  is_tight: Bool = false,
  goes_forward: Bool = false,
  goes_back: Bool = false,
}

// Outlooks are worked out this many at a time, so that the processor can overlap their loads.
const batch_size = 16

// Patches are prefetched this many slots ahead.
const patches_ahead = 6

// Those of one patch who step each way. Tiles take turns to use the two items of `forward`, so the
// other has the steps of the tile before.
type Steps { forward: [Block; 2] = [zeros, zeros], back: Block = zeros }
type Turn = Int where 0 <= it <= 1

// The tile that moved last. Its fill isn't stored until the next has moved, which needs the old
// one. If the two aren't neighbors, no link joins them, so whoever steps out on that side is a
// stray.
type Last { tile: Size, turn: Turn, fill: Block, forward: Block, ledger: ProofOnly<Ledger> }

// Each axis gets its own machine code, since its shuffles differ.
simd fn Crowd.sweep_across(
  edit self,
  dithers: Dithers,
  start: ProofOnly<Start>,
) -> ProofOnly<Ledger> {
  proved require @is_sound() and start == @start(:across, dithers)
  claim start.is_swept(@patches, @fills, @strays, result) and starts_empty(@steps)

  @sweep_tiles(:across, dithers, start)
}

simd fn Crowd.sweep_down(
  edit self,
  dithers: Dithers,
  start: ProofOnly<Start>,
) -> ProofOnly<Ledger> {
  proved require @is_sound() and start == @start(:down, dithers)
  claim start.is_swept(@patches, @fills, @strays, result) and starts_empty(@steps)

  @sweep_tiles(:down, dithers, start)
}

inline fn Crowd.sweep_tiles(
  edit self,
  axis: Axis,
  dithers: Dithers,
  start: ProofOnly<Start>,
) -> ProofOnly<Ledger> {
  proved require @is_sound() and start == @start(axis, dithers)
  claim start.is_swept(@patches, @fills, @strays, result) and starts_empty(@steps)

  if @steps.size < max(@patches.tallest, 1) {
    @steps = List.filled(max(2 * @patches.tallest, 32), Steps {})
  }

  if @urges.size < batch_size * @patches.most_courses {
    @urges = List.filled(batch_size * max(2 * @patches.most_courses, 4), BothWays {})
  }

  var last = Last {
    tile: 0,
    turn: 0,
    fill: @fills[0],
    forward: zeros,
    ledger: proof_only(Ledger {}),
  }

  var outlooks = [Outlook {}; batch_size], first: Size = 0
  count = @patches.busy[Int(axis)].size
  proof a_sweep_begins(start, @steps, last)
  while first < count {
    // The tiles up to the last have moved, and the rest are as they were at the start.
    invariant start.is_under_way(@patches, @fills, @steps, @strays, last)
    invariant first <= count and last.tile == start.busy_at(first - 1)

    size = min(batch_size, count - first)
    @look_ahead(axis, first, size, edit outlooks, proof_only(last), start)
    for index in 0..size {
      invariant start.is_under_way(@patches, @fills, @steps, @strays, last)
      invariant last.tile == start.busy_at(first + index - 1)

      @prefetch_courses(axis, first + index + batch_size)
      @prefetch_patches(axis, first + index + 1)
      proof the_busy_are_in_order(start, first + index, first + index)
      last = @move_tile(
        axis,
        @patches.busy[Int(axis)][first + index],
        outlooks[index],
        last,
        dithers,
        start,
      )
    }

    first += size
  }

  proof the_busy_are_in_order(start, count, count)
  @finish_sweep(axis, last, start)
  last.ledger
}

// Works out the outlooks of the next few busy tiles.
inline fn Crowd.look_ahead(
  edit self,
  axis: Axis,
  first: Size,
  size: Size,
  edit outlooks: [Outlook; batch_size],
  last: ProofOnly<Last>,
  start: ProofOnly<Start>,
) {
  proved require start.axis == axis and start.is_under_way(@patches, @fills, @steps, @strays, last)
  proved require last.tile == start.busy_at(first - 1)
    and first + size <= start.busy_count()
    and size <= batch_size
  claim every index in 0..size {
    start.is_ready_for(start.busy_at(first + index), outlooks[index], @urges)
  }

  var urges_start: Size = 0
  for index in 0..size {
    invariant every done in 0..index {
      start.is_ready_for(start.busy_at(first + done), outlooks[done], @urges)
        and outlooks[done].urges_start + start.courses(start.busy_at(first + done)).size
          <= urges_start
    }

    tile = @patches.busy[Int(axis)][first + index]
    proof the_busy_are_in_order(start, first, first + index)
    proof it_is_unmoved(start, self, last, tile)
    outlooks[index] = @look_out(axis, tile, urges_start, start)
    urges_start += @patches.piles[tile].sides[Int(axis)].courses.size
    @prefetch_pile(axis, first + index + batch_size)
  }
}

// No tile follows the last, so whoever steps forward out of it is a stray.
inline fn Crowd.finish_sweep(edit self, axis: Axis, last: Last, start: ProofOnly<Start>) {
  proved require start.axis == axis and start.is_under_way(@patches, @fills, @steps, @strays, last)
  proved require every tile: Int {
    not start.is_busy(tile) or start.rank(tile) <= start.rank(last.tile)
  }

  claim start.is_swept(@patches, @fills, @strays, last.ledger) and starts_empty(@steps)

  proof the_last_tile_is_at_hand(start, self, last)
  @fills[last.tile] = last.fill
  if has_left(axis, last.forward) {
    @find_strays(axis, :forward, last.tile, last.turn, proof_only(last.taken()), start)
  }

  proof a_sweep_ends(start, last, old self, @fills, @strays)
}

// A tile's lists are short and scattered, so the processor can't foresee them. Each of these asks
// for a part of the tile at some position among the busy ones.
inline fn Crowd.prefetch_pile(self, axis: Axis, position: Size) {
  tile = @patches.busy[Int(axis)].get(position) else return
  @patches.piles.prefetch(tile)
  @fills.prefetch(tile)
}

inline fn Crowd.prefetch_courses(self, axis: Axis, position: Size) {
  tile = @patches.busy[Int(axis)].get(position) else return
  for course in 0..2 {
    @patches.piles[tile].sides[Int(axis)].courses.prefetch(course)
  }
}

inline fn Crowd.prefetch_patches(self, axis: Axis, position: Size) {
  tile = @patches.busy[Int(axis)].get(position) else return
  pile = @patches.piles[tile]
  for slot in 0..patches_ahead { pile.people.prefetch(slot) }
  pile.sides[Int(axis)].links.prefetch(0)
  pile.sides[Int(axis)].links.prefetch(6)
}

inline fn Crowd.neighbor_fills(self, axis: Axis, tile: Size, start: ProofOnly<Start>) -> BothWays {
  proved require start.axis == axis and start.has_layout(@patches)
  claim if start.is_seen_from(tile, @fills) {
    every k: Lane {
      result.forward[k] == start.there(:forward, tile, k)
        and result.back[k] == start.there(:back, tile, k)
    }
  }

  BothWays {
    forward: ahead(axis, @fills[tile], @fills[@patches.tiling.next(axis, tile)]),
    back: behind(axis, @fills[tile], @fills[@patches.tiling.previous(axis, tile)]),
  }
}

// What the crowding in a tile does to the wishes of everyone there.
type Jostle { forward: Block = zeros, back: Block = zeros, give_way: Block = zeros }

inline fn Jostle.new(here: Block, there: BothWays) -> Jostle {
  claim every k: Lane {
    result.forward[k] == pressure(here[k], there.forward[k])
      and result.back[k] == pressure(here[k], there.back[k])
      and result.give_way[k] == giving_way(here[k])
  }

  var out = Jostle {}
  for k in 0..lanes {
    out.forward[k] = pressure(here[k], there.forward[k])
    out.back[k] = pressure(here[k], there.back[k])
    out.give_way[k] = giving_way(here[k])
  }

  out
}

inline fn urges_of(course: Course, jostle: Jostle) -> BothWays {
  claim every k: Lane {
    result.forward[k] == urge(course[k], jostle.forward[k], jostle.give_way[k])
      and result.back[k] == urge(0 -% course[k], jostle.back[k], jostle.give_way[k])
  }

  var out = BothWays {}
  for k in 0..lanes {
    out.forward[k] = urge(course[k], jostle.forward[k], jostle.give_way[k])
    out.back[k] = urge(0 -% course[k], jostle.back[k], jostle.give_way[k])
  }

  out
}

// Works out each course's urges, and from those what kind of move a tile needs.
inline fn Crowd.look_out(
  edit self,
  axis: Axis,
  tile: Size,
  urges_start: Size,
  start: ProofOnly<Start>,
) -> Outlook {
  proved require start.axis == axis
    and start.has_layout(@patches)
    and start.is_seen_from(tile, @fills)
  claim result.urges_start == urges_start and start.is_outlook(tile, result)
  claim start.has_urges(tile, @urges, urges_start)
  claim @urges.size == old @urges.size
    and every at in 0..urges_start { @urges[at] == (old @urges)[at] }

  courses = @patches.piles[tile].sides[Int(axis)].courses[..]
  (here, there) = (@people_in(tile), @neighbor_fills(axis, tile, start))
  urged = list_urges(courses, here, there, edit @urges, urges_start)
  prove courses == start.courses(tile) and start.has_urges(tile, @urges, urges_start)
  prove every way: Way, k: Lane {
    if going(urged, way)[k] == 0 or here[k] == 0 { start.wanting(way, tile, k) == 0 }
  } by {
    what_an_outlook_tells(start, way, tile, k)
  }

  prove every way: Way, k: Lane {
    if is_clear(here[k], going(there, way)[k]) {
      start.passing(way, tile, k) == start.wanting(way, tile, k)
    }
  } by {
    what_an_outlook_tells(start, way, tile, k)
  }

  Outlook(urges_start, urged, here, there)
}

// Returns 0 for each cell and direction in which no course has an urge.
inline fn list_urges(
  courses: [Course],
  here: Block,
  there: BothWays,
  edit all_urges: [BothWays],
  urges_start: Size,
) -> BothWays {
  claim urges_start + courses.size <= all_urges.size
  claim every at in 0..urges_start { all_urges[at] == (old all_urges)[at] }
  claim every at, course in courses {
    are_urges(all_urges[urges_start + at], course, here, there, result)
  }

  jostle = Jostle(here, there)
  edit urges = all_urges[urges_start..][..courses.size]
  var urged = BothWays {}
  for at, course in courses {
    invariant every done in 0..at { are_urges(urges[done], courses[done], here, there, urged) }

    own = urges_of(course, jostle)
    urges[at] = own
    urged = BothWays {
      forward: either(urged.forward, own.forward),
      back: either(urged.back, own.back),
    }
  }

  urged
}

inline fn either(some_bits: Block, more: Block) -> Block {
  claim every k: Lane { (result[k] == 0) == (some_bits[k] == 0 and more[k] == 0) }

  var out = zeros
  for k in 0..lanes { out[k] = some_bits[k] | more[k] }
  out
}

inline fn Outlook.new(urges_start: Size, urged: BothWays, here: Block, there: BothWays) -> Outlook {
  claim result.urges_start == urges_start
  claim result.goes_forward or every k: Lane { urged.forward[k] == 0 or here[k] == 0 }
  claim result.goes_back or every k: Lane { urged.back[k] == 0 or here[k] == 0 }
  claim result.is_tight or every way: Way, k: Lane {
    going(urged, way)[k] == 0 or here[k] == 0 or is_clear(here[k], going(there, way)[k])
  }

  stepping_forward = masks.bitmask_x32(k => (urged.forward[k] != 0) & (here[k] != 0))
  stepping_back = masks.bitmask_x32(k => (urged.back[k] != 0) & (here[k] != 0))
  tight_forward = masks.bitmask_x32(k => not is_clear(here[k], there.forward[k]))
  tight_back = masks.bitmask_x32(k => not is_clear(here[k], there.back[k]))
  Outlook {
    urges_start,
    is_tight: (stepping_forward & tight_forward) | (stepping_back & tight_back) != 0,
    goes_forward: stepping_forward != 0,
    goes_back: stepping_back != 0,
  }
}

inline fn wants_of(people: Block, urges: BothWays, dither: Dither) -> BothWays {
  claim every k: Lane {
    result.forward[k] == wish_of(:forward, people[k], urges.forward[k], dither)
      and result.back[k] == wish_of(:back, people[k], urges.back[k], dither)
  }

  var out = BothWays {}
  for k in 0..lanes {
    out.forward[k] = portion(people[k], urges.forward[k], dither)
    out.back[k] = portion(people[k], urges.back[k], opposite(dither))
  }

  out
}

// Most tiles have steps in just one direction, so there's a copy of the hot loop for each case.
table Kind | goes_forward: Bool | goes_back: Bool {
  forward  | true               | false
  back     | false              | true
  both     | true               | true
  rationed | true               | true
}

// A tile's totals: those who stepped each way, and those who are in it afterward.
type Moved { forward: Block = zeros, back: Block = zeros, people: Block = zeros }

inline fn Crowd.move_tile(
  edit self,
  axis: Axis,
  tile: Size,
  outlook: Outlook,
  last: Last,
  dithers: Dithers,
  start: ProofOnly<Start>,
) -> Last {
  proved require start.axis == axis
    and start.dither == dithers.step
    and start.follows(last.tile, tile)
  proved require start.is_under_way(@patches, @fills, @steps, @strays, last)
    and start.is_ready_for(tile, outlook, @urges)
  claim start.is_under_way(@patches, @fills, @steps, @strays, result) and result.tile == tile

  proof a_tile_is_ready(start, self, last, tile)
  (moved, move) = @move_people(axis, tile, outlook, last, dithers, start)
  spec made = self
  @close_last(axis, tile, outlook.goes_back, moved, last, move, proof_only(old self))
  spec closed = self

  // Those who stepped forward where there's no link are missing from the total.
  here = @people_in(tile)
  prove every k: Lane {
    @fills[tile][k] == start.fill(tile, k) and here[k] == start.here(tile, k)
  }

  if are_some_missing(axis, here, moved, last.forward, move) {
    @find_strays(axis, :forward, last.tile, last.turn, proof_only(last.taken()), start)
  } else {
    proof nobody_strays(start, last.taken(), :forward, last.tile, @strays)
  }

  next = Last {
    tile,
    turn: 1 - last.turn,
    fill: plus(minus(@fills[tile], here), moved.people),
    forward: moved.forward,
    ledger: proof_only(last.ledger.noting(tile, move.taken)),
  }

  proof one_more_tile(move, moved, last, next, old self, made, closed, @strays)
  next
}

// Stores the last tile's fill, now that people have stepped back into it.
inline fn Crowd.close_last(
  edit self,
  axis: Axis,
  tile: Size,
  goes_back: Bool,
  moved: Moved,
  last: Last,
  move: ProofOnly<Move>,
  before: ProofOnly<Crowd>,
) {
  proved require move.start.axis == axis
    and move.tile == tile
    and move.last == last.tile
    and move.height() > 0
  proved require @has_made(move, before, moved, 1 - last.turn)
  proved require goes_back or every k: Lane { moved.back[k] == 0 }
  claim @has_closed(old self, move, last.fill, moved.back)

  // Those who stepped back where there's no link have landed in slot 0.
  @fills[last.tile] = plus(last.fill, ahead(axis, zeros, moved.back))
  if goes_back and has_anyone(@patches.piles[last.tile].people[0]) {
    proof steps_back_are_listed(move, moved, @steps, 1 - last.turn)
    unlinked = replace(edit @patches.piles[last.tile].people[0], zeros)
    @fills[last.tile] = minus(@fills[last.tile], unlinked)
    @find_strays(axis, :back, tile, 1 - last.turn, proof_only(move.taken), proof_only(move.start))
  } else {
    proof nobody_strays_back(
      move,
      @patches.blocks_in(last.tile),
      before.patches.blocks_in(last.tile),
      moved.back,
      @strays,
    )
  }
}

inline fn are_some_missing(
  axis: Axis,
  here: Block,
  moved: Moved,
  came: Block,
  move: ProofOnly<Move>,
) -> Bool {
  proved require move.is_valid()
    and move.start.axis == axis
    and move.are_totals(moved, move.height())
  proved require every k: Lane {
    here[k] == move.start.here(move.tile, k)
      and came[k] == move.start.passing(:forward, move.last, k)
  }

  claim result or every slot: Int, k: Lane {
    move.next(slot) != 0 or not is_front(axis, k) or move.came(slot, k) == 0
  }

  due = stepped_back(axis, stepped_forward(axis, here, moved.forward, came), moved.back)

  prove every k: Lane {
    (due[k] - move.start.after_move(move.tile, came[lane_behind(axis, k)], k)) % 65_536 == 0
  }

  prove every slot: Int, k: Lane {
    if is_front(axis, k) and due[lane_ahead(axis, k)] == moved.people[lane_ahead(axis, k)] {
      move.next(slot) != 0 or move.came(slot, k) == 0
    }
  } by {
    a_tile_stays_small(move, lane_ahead(axis, k))
    who_came_by_a_link(move, k)
  }

  any_lane(k => due[k] != moved.people[k])
}

// Picks the cheapest kind of move that leaves nobody out, and makes it.
inline fn Crowd.move_people(
  edit self,
  axis: Axis,
  tile: Size,
  outlook: Outlook,
  last: Last,
  dithers: Dithers,
  start: ProofOnly<Start>,
) -> (Moved, ProofOnly<Move>) {
  spec free = Move { start, tile, taken: :free, last: last.tile, earlier: last.taken() }
  proved require start.axis == axis and start.dither == dithers.step and start.has_layout(@patches)
  proved require free.height() > 0
    and free.last_height() > 0
    and tile != last.tile
    and free.is_joined()
  proved require start.is_outlook(tile, outlook)
    and start.has_urges(tile, @urges, outlook.urges_start)
  proved require @is_unmoved(tile, start)
    and @is_unmoved(start.next(tile), start)
    and start.is_after(tile, last)
  proved require start.is_last(last, @steps) and has_room(@patches.blocks_in(last.tile))
  claim result.1 == Move { ..free, taken: result.1.taken } and result.1.is_valid()
  claim result.1.taken is not :waiting and @has_made(result.1, old self, result.0, 1 - last.turn)
  claim outlook.goes_back or every k: Lane { result.0.back[k] == 0 }

  if outlook.is_tight {
    @share_passages(axis, tile, outlook.urges_start, last, dithers, start)
    proof rationed_steps_are_fair(start, tile, @steps, 1 - last.turn)
    move: ProofOnly<Move> = proof_only(Move { ..free, taken: :rationed(@steps, 1 - last.turn) })
    return (
      @move_patches(axis, :rationed, tile, outlook.urges_start, last, dithers.step, move),
      move,
    )
  }

  proof free_steps_are_fair(start, tile)
  move: ProofOnly<Move> = proof_only(free)
  proof no_steps_without_a_passage(free)
  moved = if not outlook.goes_back {
    @move_patches(axis, :forward, tile, outlook.urges_start, last, dithers.step, move)
  } else if outlook.goes_forward | has_left(axis, last.forward) {
    @move_patches(axis, :both, tile, outlook.urges_start, last, dithers.step, move)
  } else {
    @move_patches(axis, :back, tile, outlook.urges_start, last, dithers.step, move)
  }

  (moved, move)
}

// Whether any of these steps forward leaves its tile.
inline fn has_left(axis: Axis, forward: Block) -> Bool {
  claim result or every k: Lane { not is_front(axis, k) or forward[k] == 0 }

  leaving = behind(axis, zeros, forward)

  has_anyone(leaving)
}

// Who is in a tile after its own steps forward, and those of the tile before it.
inline fn stepped_forward(axis: Axis, people: Block, own: Block, before: Block) -> Block {
  claim every k: Lane {
    result[k]
      == (people[k] -% own[k])
        +% if is_rear(axis, k) { before[lane_behind(axis, k)] } else { own[lane_behind(axis, k)] }
  }

  plus(minus(people, own), behind(axis, own, before))
}

inline fn stepped_back(axis: Axis, people: Block, own: Block) -> Block {
  claim every k: Lane {
    result[k]
      == (people[k] -% own[k]) +% if is_front(axis, k) { 0 } else { own[lane_ahead(axis, k)] }
  }

  plus(minus(people, own), ahead(axis, own, zeros))
}

inline fn Crowd.move_patches(
  edit self,
  axis: Axis,
  kind: Kind,
  tile: Size,
  urges_start: Size,
  last: Last,
  dither: Dither,
  move: ProofOnly<Move>,
) -> Moved {
  proved require move.is_for(axis, kind, dither, @steps, last.turn)
    and move.start.has_layout(@patches)
  proved require move.tile == tile
    and move.last == last.tile
    and move.start.has_urges(tile, @urges, urges_start)
  proved require @patches.blocks_in(tile) == move.start.patches.blocks_in(tile)
    and has_room(@patches.blocks_in(last.tile))
  claim @has_made(move, old self, result, 1 - last.turn)

  // One pile's people are taken out, so that both can be edited.
  var people = replace(edit @patches.piles[tile].people, [])
  links = @patches.piles[tile].sides[Int(axis)].links[..people.size]
  moved = move_pile(
    axis,
    kind,
    edit people,
    edit @patches.piles[last.tile].people,
    edit @steps,
    links,
    @urges[urges_start..],
    last.turn,
    dither,
    move,
  )
  @patches.piles[tile].people = people
  moved
}

// The hot loop.
inline fn move_pile(
  axis: Axis,
  kind: Kind,
  edit people: [Block],
  edit before: [Block],
  edit steps: [Steps],
  links: [Links],
  urges: [BothWays],
  last_turn: Turn,
  dither: Dither,
  move: ProofOnly<Move>,
) -> Moved {
  proved require move.is_for(axis, kind, dither, steps, last_turn)
    and move.start.has_urges(move.tile, urges, 0)
  proved require links == move.start.patches.links_in(axis, move.tile)
    and people == move.start.patches.blocks_in(move.tile)
  proved require people.size == move.height()
    and before.size == move.last_height()
    and has_room(before)
  claim move.has_moved(people, move.height()) and move.are_totals(result, move.height())
  claim move.has_handed(before, old before, move.height(), result.back)
  claim keeps_earlier_steps(steps, old steps, 1 - last_turn)
  claim move.has_listed(kind.goes_back, move.height(), steps, 1 - last_turn)

  if steps.size < people.size { panic("there's room for every patch's steps") }
  var moved = Moved {}
  prove move.are_totals(moved, 1) by { no_patch_has_moved(move) }
  for slot in 1..people.size {
    invariant move.has_moved(people, slot) and move.are_totals(moved, slot)
    invariant move.has_handed(before, old before, slot, moved.back)
    invariant keeps_earlier_steps(steps, old steps, 1 - last_turn)
    invariant if kind is :rationed {
      steps == old steps
    } else {
      move.has_listed(kind.goes_back, slot, steps, 1 - last_turn)
    }

    Links { course, previous, .. } = links[slot]
    own = if kind is :rationed {
      BothWays { forward: steps[slot].forward[1 - last_turn], back: steps[slot].back }
    } else {
      wants_of(people[slot], urges[course], dither)
    }

    prove links[slot] == move.start.link(move.tile, slot) and previous == move.previous(slot)
    proof if kind is not :rationed { free_steps_are_wishes(move, slot, people[slot], urges, own) }
    prove move.are_own(slot, own)
    came = if kind.goes_forward { steps[previous].forward[last_turn] } else { zeros }
    block = stepped(axis, kind, people[slot], own, came, proof_only(slot), move)
    spec was = moved
    moved.add(kind, own, block, proof_only(slot), move)
    hand_back(
      axis,
      kind,
      edit before,
      previous,
      own.back,
      proof_only(Handing { move, slot, was: old before, total: was.back, new_total: moved.back }),
    )
    if kind is not :rationed {
      steps[slot].forward[1 - last_turn] = if kind.goes_forward { own.forward } else { zeros }
      if kind.goes_back { steps[slot].back = own.back }
    }

    people[slot] = block
    people.prefetch(slot + patches_ahead)
  }

  moved
}

// Who is in a patch after its own steps, and those who came forward into it.
inline fn stepped(
  axis: Axis,
  kind: Kind,
  people: Block,
  own: BothWays,
  came: Block,
  slot: ProofOnly<Size>,
  move: ProofOnly<Move>,
) -> Block {
  proved require move.is_valid()
    and move.start.axis == axis
    and move.suits(kind)
    and move.are_own(slot, own)
  proved require every k: Lane { people[k] == move.start.people(move.tile, slot, k) }
  proved require not kind.goes_forward
    or every k: Lane { came[k] == move.came(move.previous(slot), k) }
  claim every k: Lane { result[k] == move.after(slot, k) }

  var block = people
  if kind.goes_forward { block = stepped_forward(axis, block, own.forward, came) }
  if kind.goes_back { block = stepped_back(axis, block, own.back) }
  prove every k: Lane { block[k] == move.after(slot, k) } by { a_patch_stays_small(move, slot, k) }

  block
}

inline fn Moved.add(
  edit self,
  kind: Kind,
  own: BothWays,
  people: Block,
  slot: ProofOnly<Size>,
  move: ProofOnly<Move>,
) {
  proved require move.is_valid()
    and move.suits(kind)
    and slot < move.height()
    and move.are_own(slot, own)
  proved require move.are_totals(self, slot) and every k: Lane { people[k] == move.after(slot, k) }
  claim move.are_totals(self, slot + 1)
  claim every k: Lane { @back[k] == (old @back)[k] + own.back[k] <= max_flow }

  if kind.goes_forward { @forward = plus(@forward, own.forward) }
  if kind.goes_back { @back = plus(@back, own.back) }
  @people = plus(@people, people)
  prove every k: Lane {
    @forward[k] == move.start.steps(move.taken, :forward, move.tile, slot + 1, k)
      and @back[k] == move.start.steps(move.taken, :back, move.tile, slot + 1, k)
      and @back[k] == (old @back)[k] + own.back[k] <= max_flow
      and @people[k] == move.all_after(slot + 1, k)
  } by {
    one_more_patch(move, slot, k)
  }
}

// Adds those of a patch who step back out of its tile to a patch of the tile before.
inline fn hand_back(
  axis: Axis,
  kind: Kind,
  edit before: [Block],
  previous: Size,
  back: Block,
  handing: ProofOnly<Handing>,
) {
  spec move = handing.move
  spec slot = handing.slot
  proved require move.start.axis == axis
    and move.is_joined()
    and move.suits(kind)
    and 0 < slot < move.height()
  proved require previous == move.previous(slot) and has_room(handing.was)
  proved require move.has_handed(before, handing.was, slot, handing.total)
  proved require every k: Lane {
    back[k] == move.own(:back, slot, k)
      and handing.new_total[k] == handing.total[k] + back[k] <= max_flow
  }

  claim move.has_handed(before, handing.was, slot + 1, handing.new_total)

  prove previous < before.size and every k: Lane { before[previous][k] <= 2 * capacity }
  if kind.goes_back {
    before[previous] = plus(before[previous], ahead(axis, zeros, back))
  }
}

// Lists those who stepped out of a tile where their patch has no link.
inline fn Crowd.find_strays(
  edit self,
  axis: Axis,
  way: Way,
  from: Size,
  turn: Turn,
  taken: ProofOnly<Taken>,
  start: ProofOnly<Start>,
) {
  spec height = start.patches.height(from)
  proved require start.axis == axis and start.has_layout(@patches) and height > 0
  proved require start.is_listed(taken, way, from, height, @steps, turn)
  claim start.adds_strays(taken, way, from, height, @strays, old @strays)

  pile = @patches.piles[from]
  links = pile.sides[Int(axis)].links[..]
  steps = @steps[..links.size]
  for slot in 1..links.size {
    invariant start.adds_strays(taken, way, from, slot, @strays, old @strays)

    (people, link) = match way {
      :forward => (behind(axis, zeros, steps[slot].forward[turn]), links[slot].next)
      :back => (ahead(axis, zeros, steps[slot].back), links[slot].previous)
    }

    proof where_a_link_leads(start, way, from, slot)
    prove link == start.link_toward(way, from, slot)
      and pile.connections[slot] == start.patches.connections_in(from)[slot]

    if (link == 0) & has_anyone(people) {
      tile = if way is :forward {
        @patches.tiling.next(axis, from)
      } else {
        @patches.tiling.previous(axis, from)
      }

      @strays.push(Stray { people, tile, connection: pile.connections[slot] })
    }
  }
}

// Sets the steps of each patch in a tight tile: its wants, cut down to what the passages allow.
inline fn Crowd.share_passages(
  edit self,
  axis: Axis,
  tile: Size,
  urges_start: Size,
  last: Last,
  dithers: Dithers,
  start: ProofOnly<Start>,
) {
  proved require start.axis == axis and start.dither == dithers.step and start.has_layout(@patches)
  proved require start.patches.height(tile) > 0 and start.has_urges(tile, @urges, urges_start)
  proved require @is_unmoved(tile, start)
    and @is_unmoved(start.next(tile), start)
    and start.is_after(tile, last)
  claim start.is_rationed(:forward, tile, @steps, 1 - last.turn)
    and start.is_rationed(:back, tile, @steps, 1 - last.turn)
  claim keeps_earlier_steps(@steps, old @steps, 1 - last.turn) and start.has_layout(@patches)
  claim every each: Int { @patches.blocks_in(each) == (old @patches).blocks_in(each) }

  turn = 1 - last.turn
  wants = @list_wants(axis, tile, urges_start, turn, dithers.step, start)
  allowed = @allowed_out(axis, tile, wants, last, dithers.step, start)
  edit pile = @patches.piles[tile]
  ration(
    edit pile,
    edit @steps,
    :forward,
    turn,
    allowed.forward,
    wants.forward,
    dithers.share,
    proof_only(tile),
    start,
  )
  spec halfway = @steps
  ration(
    edit pile,
    edit @steps,
    :back,
    turn,
    allowed.back,
    wants.back,
    dithers.share,
    proof_only(tile),
    start,
  )
  prove every k: Lane {
    step_sum(@steps, :forward, turn, start.patches.height(tile), k)
      == step_sum(halfway, :forward, turn, start.patches.height(tile), k)
  } by {
    sum_same(
      range_list(0, start.patches.height(tile)),
      slot => step_at(@steps, :forward, turn, slot, k),
      slot => step_at(halfway, :forward, turn, slot, k),
    )
  }
}

// How many may step out of each cell of a tile.
inline fn Crowd.allowed_out(
  self,
  axis: Axis,
  tile: Size,
  wants: BothWays,
  last: Last,
  dither: Dither,
  start: ProofOnly<Start>,
) -> BothWays {
  proved require start.axis == axis
    and start.dither == dither
    and start.has_layout(@patches)
    and start.has(tile)
  proved require @is_unmoved(tile, start)
    and @is_unmoved(start.next(tile), start)
    and start.is_after(tile, last)
  proved require start.are_wants(tile, wants)
  claim every k: Lane { result.forward[k] == start.passing(:forward, tile, k) }
  claim every k: Lane { result.back[k] == start.passing(:back, tile, k) }

  there = @neighbor_fills(axis, tile, start)

  // Fewer stepped out of the last tile than wanted to, but never fewer than trade places, which is
  // all that they count for here. Those in the next tile only count if a passage to it isn't clear.
  before = if @patches.tiling.previous(axis, tile) == last.tile { last.forward } else { zeros }
  var after = zeros
  if is_tight_ahead(axis, wants.forward, there.forward) {
    after = @total_back(axis, @patches.tiling.next(axis, tile), dither, start)
  }

  (ahead_of, behind_of) = (ahead(axis, wants.back, after), behind(axis, wants.forward, before))
  prove every k: Lane {
    passage(wants.forward[k], ahead_of[k], there.forward[k]) == start.passing(:forward, tile, k)
  } by {
    what_passing_is(start, :forward, tile, k, ahead_of[k])
  }

  prove every k: Lane {
    passage(wants.back[k], behind_of[k], there.back[k]) == start.passing(:back, tile, k)
  } by {
    if is_rear(axis, k) { passing_from_those_who_came(start, tile, k) }
  }

  BothWays {
    forward: passages(wants.forward, ahead_of, there.forward),
    back: passages(wants.back, behind_of, there.back),
  }
}

inline fn is_tight_ahead(axis: Axis, wanting: Block, there: Block) -> Bool {
  claim result or every k: Lane {
    if is_front(axis, k) { wanting[k] == 0 or is_clear(wanting[k], there[k]) }
  }

  (leaving, beyond) = (behind(axis, zeros, wanting), behind(axis, zeros, there))

  any_lane(k => (leaving[k] != 0) & (not is_clear(leaving[k], beyond[k])))
}

inline fn passages(wanting: Block, oncoming: Block, there: Block) -> Block {
  claim every k: Lane { result[k] == passage(wanting[k], oncoming[k], there[k]) }

  var out = zeros
  for k in 0..lanes { out[k] = passage(wanting[k], oncoming[k], there[k]) }
  out
}

// Sets each patch's steps to what it wants, and returns their totals.
inline fn Crowd.list_wants(
  edit self,
  axis: Axis,
  tile: Size,
  urges_start: Size,
  turn: Turn,
  dither: Dither,
  start: ProofOnly<Start>,
) -> BothWays {
  spec height = start.patches.height(tile)
  proved require start.axis == axis and start.dither == dither and start.has_layout(@patches)
  proved require height > 0
    and @is_unmoved(tile, start)
    and start.has_urges(tile, @urges, urges_start)
  claim start.are_wants(tile, result) and keeps_earlier_steps(@steps, old @steps, turn)
  claim start.is_wished(:forward, tile, @steps, turn, height)
    and start.is_wished(:back, tile, @steps, turn, height)

  people = @patches.piles[tile].people[..]
  links = @patches.piles[tile].sides[Int(axis)].links[..people.size]
  urges = @urges[urges_start..]
  edit steps = @steps[..]
  if steps.size < people.size { panic("there's room for every patch's steps") }
  var forward = zeros, back = zeros
  proof tile_wishes_add_up(start, tile)
  for slot in 1..people.size {
    invariant start.are_wishes(:forward, tile, slot, forward)
      and start.are_wishes(:back, tile, slot, back)
    invariant start.is_wished(:forward, tile, steps, turn, slot)
      and start.is_wished(:back, tile, steps, turn, slot)

    own = wants_of(people[slot], urges[links[slot].course], dither)
    prove every k: Lane {
      own.forward[k] == start.wish(:forward, tile, slot, k)
        and own.back[k] == start.wish(:back, tile, slot, k)
    }

    steps[slot].forward[turn] = own.forward
    steps[slot].back = own.back
    proof one_more_wish(start, :forward, tile, slot)
    proof one_more_wish(start, :back, tile, slot)
    (forward, back) = (plus(forward, own.forward), plus(back, own.back))
  }

  BothWays { forward, back }
}

// How many want to step back, in a tile that hasn't moved yet.
inline fn Crowd.total_back(
  self,
  axis: Axis,
  tile: Size,
  dither: Dither,
  start: ProofOnly<Start>,
) -> Block {
  proved require start.axis == axis and start.dither == dither and start.has_layout(@patches)
  proved require @is_unmoved(tile, start)
  claim every k: Lane { result[k] == start.wanting(:back, tile, k) }

  people = @patches.piles[tile].people[..]
  proof tile_wishes_add_up(start, tile)
  if people.is_empty() { return zeros }
  side = @patches.piles[tile].sides[Int(axis)]
  (here, there) = (@people_in(tile), @neighbor_fills(axis, tile, start))
  prove every k: Lane { here[k] == start.here(tile, k) }
  jostle = Jostle(here, there)
  var total = zeros
  for slot in 1..people.size {
    invariant start.are_wishes(:back, tile, slot, total)

    urges = urges_of(side.courses[side.links[slot].course], jostle)
    prove every k: Lane {
      urges.back[k] == start.urge(:back, tile, start.link(tile, slot).course, k)
    }

    own = wants_of(people[slot], urges, dither).back
    prove every k: Lane { own[k] == start.wish(:back, tile, slot, k) }
    proof one_more_wish(start, :back, tile, slot)
    total = plus(total, own)
  }

  total
}

// Cuts the steps in one direction from those who want to pass, to those who do.
inline fn ration(
  edit pile: Pile,
  edit steps: [Steps],
  way: Way,
  turn: Turn,
  allowed: Block,
  wanting: Block,
  dither: Dither,
  tile: ProofOnly<Size>,
  start: ProofOnly<Start>,
) {
  proved require start.is_sound() and pile.connections.size == start.patches.height(tile) > 0
  proved require start.is_wished(way, tile, steps, turn, pile.connections.size)
  proved require every k: Lane {
    allowed[k] == start.passing(way, tile, k) and wanting[k] == start.wanting(way, tile, k)
  }

  claim start.is_rationed(way, tile, steps, turn) and keeps_other_steps(steps, old steps, way, turn)
  claim pile.people == old pile.people
    and pile.sides == old pile.sides
    and pile.connections == old pile.connections

  prove every k: Lane {
    step_sum(steps, way, turn, pile.connections.size, k) == wanting[k] <= capacity
  } by {
    wished_steps_add_up(start, way, tile, steps, turn, k)
  }

  if not any_lane(k => allowed[k] != wanting[k]) { return }
  pile.line_up()
  take_turns(edit steps, pile.turns, way, turn, allowed, wanting, dither)
}

// Shares out the passages among a tile's patches, which take their turns in order.
inline fn take_turns(
  edit steps: [Steps],
  turns: [u32],
  way: Way,
  turn: Turn,
  allowed: Block,
  wanting: Block,
  dither: Dither,
) {
  proved require are_turns(turns) and turns.size < steps.size
  proved require every k: Lane {
    step_sum(steps, way, turn, turns.size + 1, k) == wanting[k] <= capacity
      and allowed[k] <= min(wanting[k], max_flow)
  }

  claim every k: Lane { step_sum(steps, way, turn, turns.size + 1, k) == allowed[k] }
  claim every slot: Int, k: Lane {
    step_at(steps, way, turn, slot, k) <= step_at(old steps, way, turn, slot, k)
  }

  claim keeps_other_steps(steps, old steps, way, turn)

  var shared = Passages(allowed, wanting)
  prove every k: Lane { turn_sum(steps, way, turn, turns, k) == wanting[k] } by {
    turns_add_up(steps, way, turn, turns, k)
  }

  for done, slot in turns {
    invariant every later in done..turns.size { steps[turns[later]] == (old steps)[turns[later]] }
    invariant every k: Lane {
      shared.wanted[k] == turn_sum(old steps, way, turn, turns[..done], k)
    }

    invariant every k: Lane {
      step_sum(steps, way, turn, turns.size + 1, k)
        == wanting[k] - shared.wanted[k] + shared.passed[k]
    }

    prove every k: Lane {
      turn_sum(old steps, way, turn, turns[..done + 1], k)
        == shared.wanted[k] + step_at(steps, way, turn, slot, k)
        <= wanting[k]
    } by {
      one_more_turn(old steps, way, turn, turns, done, k)
    }

    spec before = steps
    edit own = if way is :forward { steps[slot].forward[turn] } else { steps[slot].back }
    shared.next(edit own, dither, proof_only(wanting))
    prove every k: Lane {
      step_sum(steps, way, turn, turns.size + 1, k) - step_at(steps, way, turn, slot, k)
        == step_sum(before, way, turn, turns.size + 1, k) - step_at(before, way, turn, slot, k)
    } by {
      sum_differs_at(
        range_list(0, turns.size + 1),
        slot,
        each => step_at(steps, way, turn, each, k),
        each => step_at(before, way, turn, each, k),
      )
    }
  }

  prove every k: Lane { shared.passed[k] == allowed[k] } by {
    walking.the_pass_rate_fills_the_passage(wanting[k], allowed[k], dither)
  }
}

// The running totals of the patches that have had their turns.
type Passages { allowed: Block, rate: Block, wanted: Block = zeros, passed: Block = zeros }

inline fn Passages.new(allowed: Block, wanting: Block) -> Passages {
  claim every dither: Dither { result.is_under_way(allowed, wanting, dither) }
  claim result.wanted == zeros and result.passed == zeros

  var rate = zeros
  for k in 0..lanes { rate[k] = pass_rate(allowed[k], wanting[k]) }
  Passages { allowed, rate }
}

// Cuts the next patch's steps from those who want to pass, to those who do.
inline fn Passages.next(edit self, edit steps: Block, dither: Dither, wanting: ProofOnly<Block>) {
  proved require @is_under_way(@allowed, wanting, dither)
  proved require every k: Lane {
    @wanted[k] + steps[k] <= wanting[k] <= capacity and @allowed[k] <= min(wanting[k], max_flow)
  }

  claim @is_under_way(old @allowed, wanting, dither)
  claim every k: Lane {
    @wanted[k] == (old @wanted)[k] + (old steps)[k]
      and @passed[k] == (old @passed)[k] + steps[k]
      and steps[k] <= (old steps)[k]
  }

  wanted = plus(@wanted, steps)
  var passed = zeros
  for k in 0..lanes {
    passed[k] = passed_so_far(wanted[k], @rate[k], @allowed[k], dither)
  }

  // The running total never falls, and never rises by more than this patch wanted.
  prove every k: Lane { @passed[k] <= passed[k] <= @passed[k] + steps[k] }

  steps = minus(passed, @passed)
  (@wanted, @passed) = (wanted, passed)
}
