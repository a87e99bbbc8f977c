// Whose turn it is at an entrance, which is first come, first served.
//
// Who came in which tick follows from the waves' times, so a long queue takes no more memory than a
// short one.
import ./clock { Tick }
import ./walking { Dither, whole }

// When a wave lands, and with how many for each of its gates.
pub data Landing { from: Tick, until: Tick, booked: List<Size> }

// A wave's passengers reach their entrance at an even pace. Returns how many of `booked` have.
pub fn Landing.part_by(self, now: Tick, booked: Size) -> Int {
  claim 0 <= result <= booked
  claim if now <= @from { result == 0 } else if now >= @until { result == booked }
  claim result == @even_part(now, booked)

  if now <= @from { return 0 }
  if now >= @until { return booked }
  booked * (now - @from) / (@until - @from)
}

spec fn Landing.even_part(self, tick: Int, booked: Int) -> Int {
  duration = max(@until - @from, 1)
  booked * (tick - @from).clamp(0, duration) / duration
}

// How many of the whole wave have reached the entrance by a tick.
spec fn Landing.came_by(self, tick: Int) -> Int { @booked.sum(booked => @even_part(tick, booked)) }

proof fn later_means_more(landing: Landing, earlier: Int, later: Int) {
  require earlier <= later
  claim landing.came_by(earlier) <= landing.came_by(later)
}

// A wave that has begun to land and isn't all in yet.
pub data Party {
  wave: Size,
  landing: Landing,
  size: Size,  // For all of its gates.
  entered: Size = 0,
  turn: Size = 0,  // Those of `entered` whom the last `take_turns` let in.
}

// How many had reached the entrance by a tick, and still haven't gone in.
fn Party.waiting_since(self, tick: Tick) -> Size {
  claim result == max(@landing.came_by(tick) - @entered, 0)

  max(@landing.booked.sum(booked => @landing.part_by(tick, booked)) - @entered, 0)
}

pub type Queue {
  pub readonly parties: List<Party> = [],  // In the order in which they began to land.
  cleared: Tick = 0,                       // Everyone who came by this tick has gone in.
}
  claim every a in 0..@parties.size {
    every b in a..@parties.size { @parties[a].landing.from <= @parties[b].landing.from }
  }
  claim every party in @parties { party.entered >= party.landing.came_by(@cleared) }
  claim every party in @parties { party.size == party.landing.booked.sum() }

pub fn Queue.new() -> Queue { Queue {} }

pub fn Queue.join(edit self, wave: Size, take landing: Landing) {
  require if @parties.last() is some(last) { max(last.landing.from, @cleared) <= landing.from }

  if @parties.is_empty() { @cleared = landing.from }
  @parties.push(Party { wave, size: landing.booked.sum(), landing })
}

// Lets in the next `amount`, who must have landed, and sets each party's `turn`.
pub fn Queue.take_turns(edit self, amount: Size, rounding: Dither) {
  claim @parties.sum(party => party.turn) == amount
  claim has_had_turns(@parties, old @parties)

  // If someone goes in who came after some tick, nobody of another wave who came by then is left.
  claim every at, party in @parties {
    every tick: Int {
      if party.turn > 0 and party.entered > party.landing.came_by(tick) {
        every other, rival in @parties {
          other == at or rival.entered >= rival.landing.came_by(tick)
        }
      }
    }
  }

  // A wave that's alone has nobody to get ahead of. `cleared` catches up if another joins it.
  if @parties.size == 1 {
    @parties[0].turn = amount
    @parties[0].entered += amount
    return
  }

  for edit party in @parties { party.turn = 0 }
  var room = amount
  while room > 0 {
    invariant @parties.sum(party => party.turn) + room == amount

    // With everyone in up to `cleared`, this is what keeps the order.
    invariant has_had_turns(@parties, old @parties) and @has_only_served_the_front()

    room -= @serve_front(room, rounding)
  }

  prove every party in @parties {
    every tick: Int {
      (tick > @cleared or party.landing.came_by(tick) <= party.landing.came_by(@cleared))
        and (tick <= @cleared or party.landing.came_by(@cleared + 1) <= party.landing.came_by(tick))
    }
  } by {
    if tick <= @cleared {
      later_means_more(party.landing, tick, @cleared)
    } else {
      later_means_more(party.landing, @cleared + 1, tick)
    }
  }
}

// These are the same parties, and just their turns have gone in.
spec fn has_had_turns(now: [Party], before: [Party]) -> Bool {
  now.size == before.size and every at, party in now {
    party.wave == before[at].wave
      and party.landing == before[at].landing
      and party.size == before[at].size
      and party.entered == before[at].entered + party.turn
  }
}

spec fn Queue.has_only_served_the_front(self) -> Bool {
  every party in @parties {
    party.turn == 0 or party.entered <= party.landing.came_by(@cleared + 1)
  }
}

// Lets in those who came in the tick after `cleared`, as far as there's room. Returns how many.
fn Queue.serve_front(edit self, room: Size, rounding: Dither) -> Size {
  proved require @has_only_served_the_front()
  claim @has_only_served_the_front()
  claim @parties.sum(party => party.turn) == (old @parties).sum(party => party.turn) + result
  claim @parties.size == old @parties.size and every at, party in @parties {
    party.wave == (old @parties)[at].wave
      and party.landing == (old @parties)[at].landing
      and party.size == (old @parties)[at].size
      and party.entered - party.turn == (old @parties)[at].entered - (old @parties)[at].turn
  }

  begun = @parties.partition_point(party => party.landing.from <= @cleared)
  front = @parties[..begun].map(party => party.waiting_since(@cleared + 1))
  front_size = front.sum()
  var shares = List<Size>()
  if front_size <= room { shares = front } else { share_out(room, front, rounding, edit shares) }
  for at, share in shares {
    @parties[at].turn += share
    @parties[at].entered += share
  }

  if front_size <= room { @cleared += 1 }
  min(front_size, room)
}

// Forgets the waves that are all in.
pub fn Queue.tidy(edit self) {
  claim @parties == (old @parties).filter(party => party.entered < party.landing.booked.sum())

  @parties.retain(party => party.entered < party.size)
}

// Divides `amount` among queues in proportion to their sizes, and replaces `shares` with that.
pub fn share_out(amount: Size, queues: [Size], rounding: Dither, edit shares: List<Size>) {
  require 0 < amount <= queues.sum()
  claim shares.size == queues.size and shares.sum() == amount
  claim every at in 0..queues.size { 0 <= shares[at] <= queues[at] }

  // Each share is less than one away from its exact value.
  claim every at, queue in queues {
    (shares[at] * queues.sum() - amount * queue).abs() < queues.sum()
  }

  total = queues.sum()
  shares.clear()
  var carry = Int(i128(total) * i128(rounding) / whole)
  spec first_carry = carry
  for at, queue in queues {
    invariant 0 <= carry < total and shares.size == at
    invariant every done in 0..at { 0 <= shares[done] <= queues[done] }
    invariant every done in 0..at { (shares[done] * total - amount * queues[done]).abs() < total }
    invariant shares.sum() * total + carry == first_carry + amount * queues[..at].sum()

    due = amount * queue + carry
    shares.push(due / total)
    carry = due % total
  }
}
