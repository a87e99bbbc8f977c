// The vector sweep, which moves everyone by at most one cell along an axis.
//
// It visits the busy tiles in order, and reads and writes each patch once. A patch takes in those
// who stepped forward out of the tile before, and hands that tile those who step back. Every
// decision is still made from the state before the sweep.
part of crowd

// The roundings of one sweep.
pub data Dithers { step: Dither, share: Dither }

// People who have stepped into a tile where their connection has no patch.
type Stray { people: Block, tile: Size, connection: Size }

// A tile is tight if some who want to step may not get through.
type Outlook {
  urges_start: Size = 0,
  is_tight: Bool = false,
  goes_forward: Bool = false,
  goes_back: Bool = false,
}

// Outlooks are worked out this many at a time, so that the processor can overlap their loads.
const batch_size = 16

// Patches are prefetched this many slots ahead.
const patches_ahead = 6

// Those of one patch who step each way. Tiles take turns to use the two items of `forward`, so the
// other has the steps of the tile before.
type Steps { forward: [Block; 2] = [zeros, zeros], back: Block = zeros }
type Turn = Int where 0 <= it <= 1

// The tile that moved last. Its fill isn't stored until the next has moved, which needs the old
// one. If the two aren't neighbors, no link joins them, so whoever steps out on that side is a
// stray.
type Last { tile: Size, turn: Turn, fill: Block, forward: Block }

// Each axis gets its own machine code, since its shuffles differ.
simd fn Crowd.sweep_across(edit self, dithers: Dithers) { @sweep_tiles(:across, dithers) }
simd fn Crowd.sweep_down(edit self, dithers: Dithers) { @sweep_tiles(:down, dithers) }

inline fn Crowd.sweep_tiles(edit self, axis: Axis, dithers: Dithers) {
  if @steps.size < @patches.tallest {
    @steps = List.filled(max(2 * @patches.tallest, 32), Steps {})
  }

  if @urges.size < batch_size * @patches.most_courses {
    @urges = List.filled(batch_size * max(2 * @patches.most_courses, 4), BothWays {})
  }

  var last = Last { tile: 0, turn: 0, fill: @fills[0], forward: zeros }
  var outlooks = [Outlook {}; batch_size]
  count = @patches.busy[Int(axis)].size
  for start in 0..count by batch_size {
    size = min(batch_size, count - start)
    var urges_start: Size = 0
    for index, tile in @patches.busy[Int(axis)][start..][..size] {
      pile = @patches.piles[tile]
      courses = pile.sides[Int(axis)].courses[..]
      there = neighbor_fills(axis, @patches.tiling, @fills, tile)
      outlooks[index] = look_out(courses, @people_in(tile), there, edit @urges, urges_start)
      urges_start += courses.size
      @prefetch_pile(axis, start + index + batch_size)
    }

    for index in 0..size {
      @prefetch_courses(axis, start + index + batch_size)
      @prefetch_patches(axis, start + index + 1)
      last =
        @move_tile(axis, @patches.busy[Int(axis)][start + index], outlooks[index], last, dithers)
    }
  }

  @fills[last.tile] = last.fill
  if has_anyone(behind(axis, zeros, last.forward)) {
    @find_strays_forward(axis, last.tile, last.turn)
  }
}

// A tile's lists are short and scattered, so the processor can't foresee them. Each of these asks
// for a part of the tile at some position among the busy ones.
inline fn Crowd.prefetch_pile(self, axis: Axis, position: Size) {
  tile = @patches.busy[Int(axis)].get(position) else return
  @patches.piles.prefetch(tile)
  @fills.prefetch(tile)
}

inline fn Crowd.prefetch_courses(self, axis: Axis, position: Size) {
  tile = @patches.busy[Int(axis)].get(position) else return
  for course in 0..2 {
    @patches.piles[tile].sides[Int(axis)].courses.prefetch(course)
  }
}

inline fn Crowd.prefetch_patches(self, axis: Axis, position: Size) {
  tile = @patches.busy[Int(axis)].get(position) else return
  pile = @patches.piles[tile]
  for slot in 0..patches_ahead { pile.people.prefetch(slot) }
  pile.sides[Int(axis)].links.prefetch(0)
  pile.sides[Int(axis)].links.prefetch(6)
}

inline fn neighbor_fills(axis: Axis, tiling: Tiling, fills: [Block], tile: Size) -> BothWays {
  BothWays {
    forward: ahead(axis, fills[tile], fills[tiling.next(axis, tile)]),
    back: behind(axis, fills[tile], fills[tiling.previous(axis, tile)]),
  }
}

// What the crowding in a tile does to the wishes of everyone there.
type Jostle { forward: Block = zeros, back: Block = zeros, give_way: Block = zeros }

inline fn Jostle.new(here: Block, there: BothWays) -> Jostle {
  var out = Jostle {}
  for k in 0..lanes {
    out.forward[k] = pressure(here[k], there.forward[k])
    out.back[k] = pressure(here[k], there.back[k])
    out.give_way[k] = giving_way(here[k])
  }

  out
}

inline fn urges_of(course: Course, jostle: Jostle) -> BothWays {
  var out = BothWays {}
  for k in 0..lanes {
    out.forward[k] = urge(course[k], jostle.forward[k], jostle.give_way[k])
    out.back[k] = urge(0 -% course[k], jostle.back[k], jostle.give_way[k])
  }

  out
}

// Works out each course's urges, and from those what kind of move a tile needs.
inline fn look_out(
  courses: [Course],
  here: Block,
  there: BothWays,
  edit all_urges: [BothWays],
  urges_start: Size,
) -> Outlook {
  jostle = Jostle(here, there)
  edit urges = all_urges[urges_start..][..courses.size]
  var forward = zeros, back = zeros
  for at, course in courses {
    own = urges_of(course, jostle)
    urges[at] = own
    for k in 0..lanes {
      (forward[k], back[k]) = (forward[k] | own.forward[k], back[k] | own.back[k])
    }
  }

  stepping_forward = masks.bitmask_x32(k => (forward[k] != 0) & (here[k] != 0))
  stepping_back = masks.bitmask_x32(k => (back[k] != 0) & (here[k] != 0))
  tight_forward = masks.bitmask_x32(k => not is_clear(here[k], there.forward[k]))
  tight_back = masks.bitmask_x32(k => not is_clear(here[k], there.back[k]))
  Outlook {
    urges_start,
    is_tight: (stepping_forward & tight_forward) | (stepping_back & tight_back) != 0,
    goes_forward: stepping_forward != 0,
    goes_back: stepping_back != 0,
  }
}

inline fn wants_of(people: Block, urges: BothWays, dither: Dither) -> BothWays {
  var out = BothWays {}
  for k in 0..lanes {
    out.forward[k] = portion(people[k], urges.forward[k], dither)
    out.back[k] = portion(people[k], urges.back[k], opposite(dither))
  }

  out
}

// Most tiles have steps in just one direction, so there's a copy of the hot loop for each case.
table Kind | goes_forward: Bool | goes_back: Bool {
  forward  | true               | false
  back     | false              | true
  both     | true               | true
  rationed | true               | true
}

// A tile's totals: those who stepped each way, and those who are in it afterward.
type Moved { forward: Block, back: Block, people: Block }

inline fn Crowd.move_tile(
  edit self,
  axis: Axis,
  tile: Size,
  outlook: Outlook,
  last: Last,
  dithers: Dithers,
) -> Last {
  turn = 1 - last.turn
  moved = if outlook.is_tight {
    @share_passages(axis, tile, outlook.urges_start, last, dithers)
    @move_patches(axis, :rationed, tile, outlook.urges_start, last, dithers.step)
  } else if not outlook.goes_back {
    @move_patches(axis, :forward, tile, outlook.urges_start, last, dithers.step)
  } else if outlook.goes_forward | has_anyone(behind(axis, zeros, last.forward)) {
    @move_patches(axis, :both, tile, outlook.urges_start, last, dithers.step)
  } else {
    @move_patches(axis, :back, tile, outlook.urges_start, last, dithers.step)
  }

  // Those who stepped back where there's no link have landed in slot 0.
  @fills[last.tile] = plus(last.fill, ahead(axis, zeros, moved.back))
  if outlook.goes_back and has_anyone(@patches.piles[last.tile].people[0]) {
    unlinked = replace(edit @patches.piles[last.tile].people[0], zeros)
    @fills[last.tile] = minus(@fills[last.tile], unlinked)
    @find_strays_back(axis, tile)
  }

  // Those who stepped forward where there's no link are missing from the total.
  here = @people_in(tile)
  due = stepped_back(axis, stepped_forward(axis, here, moved.forward, last.forward), moved.back)
  if any_lane(k => due[k] != moved.people[k]) { @find_strays_forward(axis, last.tile, last.turn) }
  Last { tile, turn, fill: plus(minus(@fills[tile], here), moved.people), forward: moved.forward }
}

// Who is in a tile after its own steps forward, and those of the tile before it.
inline fn stepped_forward(axis: Axis, people: Block, own: Block, before: Block) -> Block {
  plus(minus(people, own), behind(axis, own, before))
}

inline fn stepped_back(axis: Axis, people: Block, own: Block) -> Block {
  plus(minus(people, own), ahead(axis, own, zeros))
}

// The hot loop.
inline fn Crowd.move_patches(
  edit self,
  axis: Axis,
  kind: Kind,
  tile: Size,
  urges_start: Size,
  last: Last,
  dither: Dither,
) -> Moved {
  var forward = zeros, back = zeros, total = zeros
  urges = @urges[urges_start..]
  edit steps = @steps[..]
  @patches.piles.edit_two(tile, last.tile, (edit pile, edit pile_before) => {
    edit people = pile.people[..]
    edit before = pile_before.people[..]
    links = pile.sides[Int(axis)].links[..people.size]
    if steps.size < people.size { panic("there's room for every patch's steps") }
    for slot in 1..people.size {
      Links { course, previous, .. } = links[slot]
      var block = people[slot]
      own = if kind is :rationed {
        BothWays { forward: steps[slot].forward[1 - last.turn], back: steps[slot].back }
      } else {
        wants_of(block, urges[course], dither)
      }

      if kind.goes_forward {
        block = stepped_forward(axis, block, own.forward, steps[previous].forward[last.turn])
        forward = plus(forward, own.forward)
      }

      if kind.goes_back {
        block = stepped_back(axis, block, own.back)
        before[previous] = plus(before[previous], ahead(axis, zeros, own.back))
        back = plus(back, own.back)
      }

      if kind is not :rationed {
        steps[slot].forward[1 - last.turn] = if kind.goes_forward { own.forward } else { zeros }
        if kind.goes_back { steps[slot].back = own.back }
      }

      people[slot] = block
      people.prefetch(slot + patches_ahead)
      total = plus(total, block)
    }
  })

  Moved { forward, back, people: total }
}

inline fn Crowd.find_strays_forward(edit self, axis: Axis, from: Size, turn: Turn) {
  pile = @patches.piles[from]
  links = pile.sides[Int(axis)].links[..]
  steps = @steps[..links.size]
  for slot in 1..links.size {
    people = behind(axis, zeros, steps[slot].forward[turn])
    if (links[slot].next == 0) & has_anyone(people) {
      tile = @patches.tiling.next(axis, from)
      @strays.push(Stray { people, tile, connection: pile.connections[slot] })
    }
  }
}

inline fn Crowd.find_strays_back(edit self, axis: Axis, from: Size) {
  pile = @patches.piles[from]
  links = pile.sides[Int(axis)].links[..]
  steps = @steps[..links.size]
  for slot in 1..links.size {
    people = ahead(axis, zeros, steps[slot].back)
    if (links[slot].previous == 0) & has_anyone(people) {
      tile = @patches.tiling.previous(axis, from)
      @strays.push(Stray { people, tile, connection: pile.connections[slot] })
    }
  }
}

// Sets the steps of each patch in a tight tile: its wants, cut down to what the passages allow.
inline fn Crowd.share_passages(
  edit self,
  axis: Axis,
  tile: Size,
  urges_start: Size,
  last: Last,
  dithers: Dithers,
) {
  turn = 1 - last.turn
  wants = @list_wants(axis, tile, urges_start, turn, dithers.step)
  there = neighbor_fills(axis, @patches.tiling, @fills, tile)

  // Fewer stepped out of the last tile than wanted to, but never fewer than trade places, which is
  // all that they count for here. Those in the next tile only count if a passage to it isn't clear.
  before = if @patches.tiling.previous(axis, tile) == last.tile { last.forward } else { zeros }
  (leaving, beyond) = (behind(axis, zeros, wants.forward), behind(axis, zeros, there.forward))
  var after = zeros
  if any_lane(k => (leaving[k] != 0) & (not is_clear(leaving[k], beyond[k]))) {
    after = @total_back(axis, @patches.tiling.next(axis, tile), dithers.step)
  }

  oncoming = BothWays {
    forward: ahead(axis, wants.back, after),
    back: behind(axis, wants.forward, before),
  }

  var allowed = BothWays {}
  for k in 0..lanes {
    allowed.forward[k] = passage(wants.forward[k], oncoming.forward[k], there.forward[k])
    allowed.back[k] = passage(wants.back[k], oncoming.back[k], there.back[k])
  }

  edit pile = @patches.piles[tile]
  edit steps = @steps[..]
  if any_lane(k => allowed.forward[k] != wants.forward[k]) {
    pile.line_up()
    var passages = Passages(allowed.forward, wants.forward)
    for slot in pile.turns { passages.next(edit steps[slot].forward[turn], dithers.share) }
  }

  if any_lane(k => allowed.back[k] != wants.back[k]) {
    pile.line_up()
    var passages = Passages(allowed.back, wants.back)
    for slot in pile.turns { passages.next(edit steps[slot].back, dithers.share) }
  }
}

// Sets each patch's steps to what it wants, and returns their totals.
inline fn Crowd.list_wants(
  edit self,
  axis: Axis,
  tile: Size,
  urges_start: Size,
  turn: Turn,
  dither: Dither,
) -> BothWays {
  people = @patches.piles[tile].people[..]
  links = @patches.piles[tile].sides[Int(axis)].links[..people.size]
  urges = @urges[urges_start..]
  edit steps = @steps[..people.size]
  var forward = zeros, back = zeros
  for slot in 1..people.size {
    own = wants_of(people[slot], urges[links[slot].course], dither)
    steps[slot].forward[turn] = own.forward
    steps[slot].back = own.back
    (forward, back) = (plus(forward, own.forward), plus(back, own.back))
  }

  BothWays { forward, back }
}

// How many want to step back, in a tile that hasn't moved yet.
inline fn Crowd.total_back(self, axis: Axis, tile: Size, dither: Dither) -> Block {
  people = @patches.piles[tile].people[..]
  if people.is_empty() { return zeros }
  side = @patches.piles[tile].sides[Int(axis)]
  jostle = Jostle(@people_in(tile), neighbor_fills(axis, @patches.tiling, @fills, tile))
  var total = zeros
  for slot in 1..people.size {
    urges = urges_of(side.courses[side.links[slot].course], jostle)
    total = plus(total, wants_of(people[slot], urges, dither).back)
  }

  total
}

// Shares out the passages in one direction among a tile's patches, which take their turns in order.
type Passages { allowed: Block, rate: Block, wanted: Block = zeros, passed: Block = zeros }

inline fn Passages.new(allowed: Block, wanting: Block) -> Passages {
  var rate = zeros
  for k in 0..lanes { rate[k] = pass_rate(allowed[k], wanting[k]) }
  Passages { allowed, rate }
}

// Cuts the next patch's steps from those who want to pass, to those who do.
inline fn Passages.next(edit self, edit steps: Block, dither: Dither) {
  @wanted = plus(@wanted, steps)
  var passed = zeros
  for k in 0..lanes {
    passed[k] = passed_so_far(@wanted[k], @rate[k], @allowed[k], dither)
  }

  steps = minus(passed, @passed)
  @passed = passed
}
