// Who gets to step out of a tight tile.
part of crowd

// Sets the steps of each patch in a tight tile: its wants, cut down to what the passages allow.
inline fn Crowd.share_passages(
  edit self,
  axis: Axis,
  tile: Size,
  urges_start: Size,
  last: Last,
  dithers: Dithers,
  start: ProofOnly<Start>,
) {
  proved require start.axis == axis and start.dither == dithers.step and start.has_layout(@patches)
  proved require start.patches.height(tile) > 0 and start.has_urges(tile, @urges, urges_start)
  proved require @is_unmoved(tile, start)
    and @is_unmoved(start.next(tile), start)
    and start.is_after(tile, last)
  claim start.is_rationed(:forward, tile, @steps, 1 - last.turn)
    and start.is_rationed(:back, tile, @steps, 1 - last.turn)
  claim keeps_earlier_steps(@steps, old @steps, 1 - last.turn) and start.has_layout(@patches)
  claim every each: Int { @patches.blocks_in(each) == (old @patches).blocks_in(each) }

  turn = 1 - last.turn
  wants = @list_wants(axis, tile, urges_start, turn, dithers.step, start)
  allowed = @allowed_out(axis, tile, wants, last, dithers.step, start)
  edit pile = @patches.piles[tile]
  ration(
    edit pile,
    edit @steps,
    :forward,
    turn,
    allowed.forward,
    wants.forward,
    dithers.share,
    proof_only(tile),
    start,
  )
  spec halfway = @steps
  ration(
    edit pile,
    edit @steps,
    :back,
    turn,
    allowed.back,
    wants.back,
    dithers.share,
    proof_only(tile),
    start,
  )
  prove every k: Lane {
    step_sum(@steps, :forward, turn, start.patches.height(tile), k)
      == step_sum(halfway, :forward, turn, start.patches.height(tile), k)
  } by {
    sum_same(
      range_list(0, start.patches.height(tile)),
      slot => step_at(@steps, :forward, turn, slot, k),
      slot => step_at(halfway, :forward, turn, slot, k),
    )
  }
}

// How many may step out of each cell of a tile.
inline fn Crowd.allowed_out(
  self,
  axis: Axis,
  tile: Size,
  wants: BothWays,
  last: Last,
  dither: Dither,
  start: ProofOnly<Start>,
) -> BothWays {
  proved require start.axis == axis
    and start.dither == dither
    and start.has_layout(@patches)
    and start.has(tile)
  proved require @is_unmoved(tile, start)
    and @is_unmoved(start.next(tile), start)
    and start.is_after(tile, last)
  proved require start.are_wants(tile, wants)
  claim every k: Lane { result.forward[k] == start.passing(:forward, tile, k) }
  claim every k: Lane { result.back[k] == start.passing(:back, tile, k) }

  there = @neighbor_fills(axis, tile, start)

  // Fewer stepped out of the last tile than wanted to, but never fewer than trade places, which is
  // all that they count for here. Those in the next tile only count if a passage to it isn't clear.
  before = if @patches.tiling.previous(axis, tile) == last.tile { last.forward } else { zeros }
  var after = zeros
  if is_tight_ahead(axis, wants.forward, there.forward) {
    after = @total_back(axis, @patches.tiling.next(axis, tile), dither, start)
  }

  (ahead_of, behind_of) = (ahead(axis, wants.back, after), behind(axis, wants.forward, before))
  prove every k: Lane {
    passage(wants.forward[k], ahead_of[k], there.forward[k]) == start.passing(:forward, tile, k)
  } by {
    what_passing_is(start, :forward, tile, k, ahead_of[k])
  }

  prove every k: Lane {
    passage(wants.back[k], behind_of[k], there.back[k]) == start.passing(:back, tile, k)
  } by {
    if is_rear(axis, k) { passing_from_those_who_came(start, tile, k) }
  }

  BothWays {
    forward: passages(wants.forward, ahead_of, there.forward),
    back: passages(wants.back, behind_of, there.back),
  }
}

inline fn is_tight_ahead(axis: Axis, wanting: Block, there: Block) -> Bool {
  claim result or every k: Lane {
    if is_front(axis, k) { wanting[k] == 0 or is_clear(wanting[k], there[k]) }
  }

  (leaving, beyond) = (behind(axis, zeros, wanting), behind(axis, zeros, there))

  any_lane(k => (leaving[k] != 0) & (not is_clear(leaving[k], beyond[k])))
}

inline fn passages(wanting: Block, oncoming: Block, there: Block) -> Block {
  claim every k: Lane { result[k] == passage(wanting[k], oncoming[k], there[k]) }

  var out = zeros
  for k in 0..lanes { out[k] = passage(wanting[k], oncoming[k], there[k]) }
  out
}

// Sets each patch's steps to what it wants, and returns their totals.
inline fn Crowd.list_wants(
  edit self,
  axis: Axis,
  tile: Size,
  urges_start: Size,
  turn: Turn,
  dither: Dither,
  start: ProofOnly<Start>,
) -> BothWays {
  spec height = start.patches.height(tile)
  proved require start.axis == axis and start.dither == dither and start.has_layout(@patches)
  proved require height > 0
    and @is_unmoved(tile, start)
    and start.has_urges(tile, @urges, urges_start)
  claim start.are_wants(tile, result) and keeps_earlier_steps(@steps, old @steps, turn)
  claim start.is_wished(:forward, tile, @steps, turn, height)
    and start.is_wished(:back, tile, @steps, turn, height)

  people = @patches.piles[tile].people[..]
  links = @patches.piles[tile].sides[Int(axis)].links[..people.size]
  urges = @urges[urges_start..]
  edit steps = @steps[..]
  if steps.size < people.size { panic("there's room for every patch's steps") }
  var forward = zeros, back = zeros
  proof tile_wishes_add_up(start, tile)
  for slot in 1..people.size {
    invariant start.are_wishes(:forward, tile, slot, forward)
      and start.are_wishes(:back, tile, slot, back)
    invariant start.is_wished(:forward, tile, steps, turn, slot)
      and start.is_wished(:back, tile, steps, turn, slot)

    own = wants_of(people[slot], urges[links[slot].course], dither)
    prove every k: Lane {
      own.forward[k] == start.wish(:forward, tile, slot, k)
        and own.back[k] == start.wish(:back, tile, slot, k)
    }

    steps[slot].forward[turn] = own.forward
    steps[slot].back = own.back
    proof one_more_wish(start, :forward, tile, slot)
    proof one_more_wish(start, :back, tile, slot)
    (forward, back) = (plus(forward, own.forward), plus(back, own.back))
  }

  BothWays { forward, back }
}

// How many want to step back, in a tile that hasn't moved yet.
inline fn Crowd.total_back(
  self,
  axis: Axis,
  tile: Size,
  dither: Dither,
  start: ProofOnly<Start>,
) -> Block {
  proved require start.axis == axis and start.dither == dither and start.has_layout(@patches)
  proved require @is_unmoved(tile, start)
  claim every k: Lane { result[k] == start.wanting(:back, tile, k) }

  people = @patches.piles[tile].people[..]
  proof tile_wishes_add_up(start, tile)
  if people.is_empty() { return zeros }
  side = @patches.piles[tile].sides[Int(axis)]
  (here, there) = (@people_in(tile), @neighbor_fills(axis, tile, start))
  prove every k: Lane { here[k] == start.here(tile, k) }
  jostle = Jostle(here, there)
  var total = zeros
  for slot in 1..people.size {
    invariant start.are_wishes(:back, tile, slot, total)

    urges = urges_of(side.courses[side.links[slot].course], jostle)
    prove every k: Lane {
      urges.back[k] == start.urge(:back, tile, start.link(tile, slot).course, k)
    }

    own = wants_of(people[slot], urges, dither).back
    prove every k: Lane { own[k] == start.wish(:back, tile, slot, k) }
    proof one_more_wish(start, :back, tile, slot)
    total = plus(total, own)
  }

  total
}

// Cuts the steps in one direction from those who want to pass, to those who do.
inline fn ration(
  edit pile: Pile,
  edit steps: [Steps],
  way: Way,
  turn: Turn,
  allowed: Block,
  wanting: Block,
  dither: Dither,
  tile: ProofOnly<Size>,
  start: ProofOnly<Start>,
) {
  proved require start.is_sound() and pile.connections.size == start.patches.height(tile) > 0
  proved require start.is_wished(way, tile, steps, turn, pile.connections.size)
  proved require every k: Lane {
    allowed[k] == start.passing(way, tile, k) and wanting[k] == start.wanting(way, tile, k)
  }

  claim start.is_rationed(way, tile, steps, turn) and keeps_other_steps(steps, old steps, way, turn)
  claim pile.people == old pile.people
    and pile.sides == old pile.sides
    and pile.connections == old pile.connections

  prove every k: Lane {
    step_sum(steps, way, turn, pile.connections.size, k) == wanting[k] <= capacity
  } by {
    wished_steps_add_up(start, way, tile, steps, turn, k)
  }

  if not any_lane(k => allowed[k] != wanting[k]) { return }
  pile.line_up()
  take_turns(edit steps, pile.turns, way, turn, allowed, wanting, dither)
}

// Shares out the passages among a tile's patches, which take their turns in order.
inline fn take_turns(
  edit steps: [Steps],
  turns: [u32],
  way: Way,
  turn: Turn,
  allowed: Block,
  wanting: Block,
  dither: Dither,
) {
  proved require are_turns(turns) and turns.size < steps.size
  proved require every k: Lane {
    step_sum(steps, way, turn, turns.size + 1, k) == wanting[k] <= capacity
      and allowed[k] <= min(wanting[k], max_flow)
  }

  claim every k: Lane { step_sum(steps, way, turn, turns.size + 1, k) == allowed[k] }
  claim every slot: Int, k: Lane {
    step_at(steps, way, turn, slot, k) <= step_at(old steps, way, turn, slot, k)
  }

  claim keeps_other_steps(steps, old steps, way, turn)

  var shared = Passages(allowed, wanting)
  prove every k: Lane { turn_sum(steps, way, turn, turns, k) == wanting[k] } by {
    turns_add_up(steps, way, turn, turns, k)
  }

  for done, slot in turns {
    invariant every later in done..turns.size { steps[turns[later]] == (old steps)[turns[later]] }
    invariant every k: Lane {
      shared.wanted[k] == turn_sum(old steps, way, turn, turns[..done], k)
    }

    invariant every k: Lane {
      step_sum(steps, way, turn, turns.size + 1, k)
        == wanting[k] - shared.wanted[k] + shared.passed[k]
    }

    prove every k: Lane {
      turn_sum(old steps, way, turn, turns[..done + 1], k)
        == shared.wanted[k] + step_at(steps, way, turn, slot, k)
        <= wanting[k]
    } by {
      one_more_turn(old steps, way, turn, turns, done, k)
    }

    spec before = steps
    edit own = if way is :forward { steps[slot].forward[turn] } else { steps[slot].back }
    shared.next(edit own, dither, proof_only(wanting))
    prove every k: Lane {
      step_sum(steps, way, turn, turns.size + 1, k) - step_at(steps, way, turn, slot, k)
        == step_sum(before, way, turn, turns.size + 1, k) - step_at(before, way, turn, slot, k)
    } by {
      sum_differs_at(
        range_list(0, turns.size + 1),
        slot,
        each => step_at(steps, way, turn, each, k),
        each => step_at(before, way, turn, each, k),
      )
    }
  }

  prove every k: Lane { shared.passed[k] == allowed[k] } by {
    walking.the_pass_rate_fills_the_passage(wanting[k], allowed[k], dither)
  }
}

// The running totals of the patches that have had their turns.
type Passages { allowed: Block, rate: Block, wanted: Block = zeros, passed: Block = zeros }

inline fn Passages.new(allowed: Block, wanting: Block) -> Passages {
  claim every dither: Dither { result.is_under_way(allowed, wanting, dither) }
  claim result.wanted == zeros and result.passed == zeros

  var rate = zeros
  for k in 0..lanes { rate[k] = pass_rate(allowed[k], wanting[k]) }
  Passages { allowed, rate }
}

// Cuts the next patch's steps from those who want to pass, to those who do.
inline fn Passages.next(edit self, edit steps: Block, dither: Dither, wanting: ProofOnly<Block>) {
  proved require @is_under_way(@allowed, wanting, dither)
  proved require every k: Lane {
    @wanted[k] + steps[k] <= wanting[k] <= capacity and @allowed[k] <= min(wanting[k], max_flow)
  }

  claim @is_under_way(old @allowed, wanting, dither)
  claim every k: Lane {
    @wanted[k] == (old @wanted)[k] + (old steps)[k]
      and @passed[k] == (old @passed)[k] + steps[k]
      and steps[k] <= (old steps)[k]
  }

  wanted = plus(@wanted, steps)
  var passed = zeros
  for k in 0..lanes {
    passed[k] = passed_so_far(wanted[k], @rate[k], @allowed[k], dither)
  }

  // The running total never falls, and never rises by more than this patch wanted.
  prove every k: Lane { @passed[k] <= passed[k] <= @passed[k] + steps[k] }

  steps = minus(passed, @passed)
  (@wanted, @passed) = (wanted, passed)
}
