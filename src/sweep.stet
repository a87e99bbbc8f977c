// The vector sweep, which moves everyone by at most one cell along an axis.
//
// It visits the busy tiles in order, and reads and writes each patch once. A patch takes in those
// who stepped forward out of the tile before, and hands that tile those who step back. Every
// decision is still made from the state before the sweep.
//
// A ProofOnly value is never built. `start` is that state, and a ledger has each tile's steps.
part of crowd

// The roundings of one sweep.
pub data Dithers { step: Dither, share: Dither }

type Way = forward | back

// People who have stepped into a tile where their connection has no patch.
type Stray { people: Block, tile: Size, connection: Size }

// Outlooks are worked out this many at a time, so that the processor can overlap their loads.
const batch_size = 16

// Patches are prefetched this many slots ahead.
const patches_ahead = 6

// A patch's links take 12 bytes, so this is the first slot whose links begin in their list's second
// cache line of 64.
const slot_in_second_line = 6

// Those of one patch who step each way. Tiles take turns to use the two items of `forward`, so the
// other has the steps of the tile before.
type Steps { forward: [Block; 2] = [zeros, zeros], back: Block = zeros }
type Turn = Int where 0 <= it <= 1

// The tile that moved last. Its fill isn't stored until the next has moved, which needs the old
// one. If the two aren't neighbors, no link joins them, so whoever steps out on that side is a
// stray.
type Last { tile: Size, turn: Turn, fill: Block, forward: Block, ledger: ProofOnly<Ledger> }

// Each axis gets its own machine code, since its shuffles differ.
simd fn Crowd.sweep_across(
  edit self,
  dithers: Dithers,
  start: ProofOnly<Start>,
) -> ProofOnly<Ledger> {
  proved require @is_sound() and start == @start(:across, dithers)
  claim start.is_swept(@patches, @fills, @strays, result) and starts_empty(@steps)

  @sweep_tiles(:across, dithers, start)
}

simd fn Crowd.sweep_down(
  edit self,
  dithers: Dithers,
  start: ProofOnly<Start>,
) -> ProofOnly<Ledger> {
  proved require @is_sound() and start == @start(:down, dithers)
  claim start.is_swept(@patches, @fills, @strays, result) and starts_empty(@steps)

  @sweep_tiles(:down, dithers, start)
}

inline fn Crowd.sweep_tiles(
  edit self,
  axis: Axis,
  dithers: Dithers,
  start: ProofOnly<Start>,
) -> ProofOnly<Ledger> {
  proved require @is_sound() and start == @start(axis, dithers)
  claim start.is_swept(@patches, @fills, @strays, result) and starts_empty(@steps)

  if @steps.size < max(@patches.tallest, 1) {
    @steps = List.filled(max(2 * @patches.tallest, 32), Steps {})
  }

  if @urges.size < batch_size * @patches.most_courses {
    @urges = List.filled(batch_size * max(2 * @patches.most_courses, 4), BothWays {})
  }

  var last = Last {
    tile: 0,
    turn: 0,
    fill: @fills[0],
    forward: zeros,
    ledger: proof_only(Ledger {}),
  }

  var outlooks = [Outlook {}; batch_size], first: Size = 0
  count = @patches.busy[Int(axis)].size
  proof a_sweep_begins(start, @steps, last)
  while first < count {
    // The tiles up to the last have moved, and the rest are as they were at the start.
    invariant start.is_under_way(@patches, @fills, @steps, @strays, last)

    size = min(batch_size, count - first)
    @look_ahead(axis, first, size, edit outlooks, proof_only(last), start)
    for index in 0..size {
      invariant last.tile == start.busy_at(first + index - 1)

      @prefetch_courses(axis, first + index + batch_size)
      @prefetch_patches(axis, first + index + 1)
      proof the_busy_are_in_order(start, first + index, first + index)
      last = @move_tile(
        axis,
        @patches.busy[Int(axis)][first + index],
        outlooks[index],
        last,
        dithers,
        start,
      )
    }

    first += size
  }

  proof the_busy_are_in_order(start, count, count)
  @finish_sweep(axis, last, start)
  last.ledger
}

// Works out the outlooks of the next few busy tiles.
inline fn Crowd.look_ahead(
  edit self,
  axis: Axis,
  first: Size,
  size: Size,
  edit outlooks: [Outlook; batch_size],
  last: ProofOnly<Last>,
  start: ProofOnly<Start>,
) {
  proved require start.axis == axis and start.is_under_way(@patches, @fills, @steps, @strays, last)
  proved require last.tile == start.busy_at(first - 1)
    and first + size <= start.busy_count()
    and size <= batch_size
  claim every index in 0..size {
    start.is_ready_for(start.busy_at(first + index), outlooks[index], @urges)
  }

  var urges_start: Size = 0
  for index in 0..size {
    invariant every done in 0..index {
      start.is_ready_for(start.busy_at(first + done), outlooks[done], @urges)
        and outlooks[done].urges_start + start.courses(start.busy_at(first + done)).size
          <= urges_start
    }

    tile = @patches.busy[Int(axis)][first + index]
    proof the_busy_are_in_order(start, first, first + index)
    proof it_is_unmoved(start, self, last, tile)
    outlooks[index] = @look_out(axis, tile, urges_start, start)
    urges_start += @patches.piles[tile].sides[Int(axis)].courses.size
    @prefetch_pile(axis, first + index + batch_size)
  }
}

// No tile follows the last, so whoever steps forward out of it is a stray.
inline fn Crowd.finish_sweep(edit self, axis: Axis, last: Last, start: ProofOnly<Start>) {
  proved require start.axis == axis and start.is_under_way(@patches, @fills, @steps, @strays, last)
  proved require every tile: Int {
    not start.is_busy(tile) or start.rank(tile) <= start.rank(last.tile)
  }

  claim start.is_swept(@patches, @fills, @strays, last.ledger) and starts_empty(@steps)

  proof the_last_tile_is_at_hand(start, self, last)
  @fills[last.tile] = last.fill
  if has_left(axis, last.forward) {
    @find_strays(axis, :forward, last.tile, last.turn, proof_only(last.taken()), start)
  }

  proof a_sweep_ends(start, last, old self, @fills, @strays)
}

// A tile's lists are short and scattered, so the processor can't foresee them. Each of these asks
// for a part of the tile at some position among the busy ones.
inline fn Crowd.prefetch_pile(self, axis: Axis, position: Size) {
  tile = @patches.busy[Int(axis)].get(position) else return
  @patches.piles.prefetch(tile)
  @fills.prefetch(tile)
}

inline fn Crowd.prefetch_courses(self, axis: Axis, position: Size) {
  tile = @patches.busy[Int(axis)].get(position) else return
  for course in 0..2 {
    @patches.piles[tile].sides[Int(axis)].courses.prefetch(course)
  }
}

inline fn Crowd.prefetch_patches(self, axis: Axis, position: Size) {
  tile = @patches.busy[Int(axis)].get(position) else return
  pile = @patches.piles[tile]
  for slot in 0..patches_ahead { pile.people.prefetch(slot) }
  pile.sides[Int(axis)].links.prefetch(0)
  pile.sides[Int(axis)].links.prefetch(slot_in_second_line)
}
