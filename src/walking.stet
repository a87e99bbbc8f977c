// The rules for passing people from one cell to the next, written for one lane of a vector.
//
// Amounts of people are in thousandths of a person. A wall is treated as a full cell that nobody
// wants to leave. The wrapping operators keep guards out of the vector loops, and the claims show
// that they don't wrap while cells are within their capacity.

pub const person = 1000
pub const capacity = 5 * person

// What a wall counts as holding. It's a bit of its own, so it can be masked off a cell's people.
pub const wall: u16 = 1 << 15

// The most that crosses between two cells in a tick, counting both directions.
pub const max_flow = person

// A share of a cell's people runs from 0 to `whole`.
pub const whole = 1 << 14

// Added before a share is rounded down. It varies from tick to tick, so that a group that's too
// thin to divide still moves at the right speed on average.
pub type Dither = u16 where it < whole

// Returns `share` of `amount`.
pub inline fn portion(amount: u16, share: u16, dither: Dither) -> u16 {
  claim if amount <= capacity and share <= whole { result == (amount * share + dither) / whole }

  // The two halves of a 16-bit product take a quarter of the instructions that a 32-bit one does.
  scaled = amount <<% 2
  high = u16((u32(scaled) * u32(share)) >> 16)
  high + if scaled *% share > 0xffff - dither * 4 { 1 } else { 0 }
}

// The share of people who step aside into a neighbor because it's less crowded. This is what
// spreads a queue sideways.
pub inline fn pressure(here: u16, there: u16) -> u16 {
  claim result <= whole / 2

  min(here.saturating_sub(there), whole / 4) * 2
}

// The share of people in a packed cell who'll step either way to let others by. Without this, two
// streams that pass a pillar on opposite sides can block each other's way out for good.
pub inline fn giving_way(fill: u16) -> u16 {
  claim result <= whole / 16
  claim if fill <= capacity - 128 { result == 0 } else { result > 0 }

  min(fill.saturating_sub(capacity - 128), 128) * 8
}

// The share of a group that wants to step into a neighbor. `heading` is the part of its direction
// that points at that neighbor, and is negative if it points away.
pub inline fn urge(heading: i16, push: u16, give_way: u16) -> u16 {
  claim if -whole <= heading <= whole and push <= whole / 2 and give_way <= whole / 16 {
    result == (heading + push).clamp(give_way, whole - give_way)
  }

  least = i16.wrap(give_way)
  u16.wrap(min(max(heading +% i16.wrap(push), least), whole -% least))
}

// How many more a cell takes in from one side in a tick. It slows as the cell fills, so that a jam
// spreads backward at a quarter of walking speed.
pub inline fn intake(fill: u16) -> u16 {
  claim result <= max_flow
  claim if fill <= capacity { result * 4 <= capacity - fill }

  min(u16(capacity).saturating_sub(fill) / 4, max_flow)
}

// How many get through to a neighbor, of those who want to, while `oncoming` want to come the other
// way. People who meet head on trade places, which takes no room.
pub inline fn passage(wanting: u16, oncoming: u16, fill_there: u16) -> u16 {
  claim result <= wanting
  claim if wanting > 0 and (oncoming > 0 or fill_there <= capacity - 4) { result > 0 }
  claim if oncoming == 0 and fill_there <= person { result == min(wanting, max_flow) }

  traded = min(min(wanting, oncoming), max_flow / 2)
  traded + min(min(wanting - traded, max_flow - 2 * traded), intake(fill_there))
}

// Whether up to `most` can all pass, however many are coming the other way.
pub inline fn is_clear(most: u16, fill_there: u16) -> Bool {
  (most <= max_flow / 2) & (fill_there <= capacity - 2 * max_flow)
}

// The share of those who want to pass that may, rounded up.
pub inline fn pass_rate(allowed: u16, wanting: u16) -> u16 {
  claim if 0 < wanting <= capacity and allowed <= min(wanting, max_flow) {
    (result - 1) * wanting < allowed * whole <= result * wanting
  }

  claim if wanting == 0 and allowed == 0 { result == 0 }

  // Vectors can only divide floats. The error is far below a half, so the quotient is rounded to
  // the whole number just below the true one or just above it.
  (scaled, divisor) = (i32(allowed) * whole, i32(max(wanting, 1)))
  quotient = i32((F32(scaled) / F32(divisor) + 0.5).to_int_clamped(0, whole))
  u16(if quotient * divisor < scaled { quotient + 1 } else { quotient })
}

// The groups in a cell share a passage in proportion. Returns how many pass from the first few
// groups together, of whom `wanting` want to. Each group gets the rise in this running total, so
// rounding never makes the groups' sum differ from `allowed`.
pub inline fn passed_so_far(wanting: u16, rate: u16, allowed: u16, dither: Dither) -> u16 {
  min(portion(wanting, rate, dither), allowed)
}

// The dither for stepping backward. Its rounding is opposite to that for stepping forward.
pub inline fn opposite(dither: Dither) -> Dither { whole - 1 - dither }

// Whoever wants to cross its two sides, a cell ends a sweep within its capacity.
pub proof fn no_cell_overfills(fills: [u16; 3], forward: [u16; 3], backward: [u16; 3]) {
  require fills[1] <= capacity
  claim fills[1]
      + passage(forward[0], backward[1], fills[1])
      - passage(backward[1], forward[0], fills[0])
      + passage(backward[2], forward[1], fills[1])
      - passage(forward[1], backward[2], fills[2])
    <= capacity
}

// No proof needs this or the next. They check `passage` itself, which the sweep's claims rely on.
pub proof fn nobody_enters_a_wall(wanting: u16) {
  claim passage(wanting, 0, capacity) == 0 and passage(wanting, 0, wall) == 0
}

pub proof fn two_streams_share_one_passage(wants: [u16; 2], fills: [u16; 2]) {
  claim passage(wants[0], wants[1], fills[1]) + passage(wants[1], wants[0], fills[0]) <= max_flow
}

// Those of a group who want to step forward and those who want to step back are different people.
pub proof fn nobody_steps_both_ways(amount: u16, heading: i16, fills: [u16; 3], dither: Dither) {
  require amount <= capacity, -whole <= heading <= whole
  claim portion(amount, urge(heading, pressure(fills[1], fills[2]), giving_way(fills[1])), dither)
      + portion(
        amount,
        urge(-heading, pressure(fills[1], fills[0]), giving_way(fills[1])),
        opposite(dither),
      )
    <= amount
}

// At the rate that the sweep works out, a cell's groups together pass exactly what's allowed.
pub proof fn the_pass_rate_fills_the_passage(wanting: u16, allowed: u16, dither: Dither) {
  require wanting <= capacity, allowed <= min(wanting, max_flow)
  claim pass_rate(allowed, wanting) <= whole
  claim passed_so_far(wanting, pass_rate(allowed, wanting), allowed, dither) == allowed
}
