// Whose turn it is at an entrance, which is first come, first served.
//
// Who came in which tick follows from the waves' times, so a long queue takes no more memory than a
// short one.
import ./clock { Tick }
import ./walking { Dither, whole }

// When a wave lands, and with how many for each of its gates.
pub data Landing { from: Tick, until: Tick, booked: List<Size> }

// A wave's passengers reach their entrance at an even pace. Returns how many of `booked` have.
pub fn Landing.part_by(self, now: Tick, booked: Size) -> Int {
  claim 0 <= result <= booked
  claim if now <= @from { result == 0 } else if now >= @until { result == booked }

  if now <= @from { return 0 }
  if now >= @until { return booked }
  booked * (now - @from) / (@until - @from)
}

// A wave that has begun to land and isn't all in yet.
pub data Party {
  wave: Size,
  landing: Landing,
  size: Size,
  entered: Size = 0,
  turn: Size = 0,  // How many of those the last `take_turns` let in.
}

// How many had reached the entrance by a tick, and still haven't gone in.
fn Party.waiting_since(self, tick: Tick) -> Size {
  max(@landing.booked.sum(booked => @landing.part_by(tick, booked)) - @entered, 0)
}

pub type Queue {
  pub readonly parties: List<Party> = [],  // In the order in which they began to land.
  cleared: Tick = 0,                       // Everyone who came by this tick has gone in.
}

pub fn Queue.new() -> Queue { Queue {} }

pub fn Queue.join(edit self, wave: Size, take landing: Landing) {
  if @parties.is_empty() { @cleared = landing.from }
  @parties.push(Party { wave, size: landing.booked.sum(), landing })
}

// Lets in the next `amount`, who must have landed, and sets each party's `turn`.
pub fn Queue.take_turns(edit self, amount: Size, rounding: Dither) {
  // A wave that's alone has nobody to get ahead of. `cleared` catches up if another joins it.
  if @parties.size == 1 {
    @parties[0].turn = amount
    @parties[0].entered += amount
    return
  }

  for edit party in @parties { party.turn = 0 }
  var room = amount
  while room > 0 { room -= @serve_front(room, rounding) }
}

// Lets in those who came in the tick after `cleared`, as far as there's room. Returns how many.
fn Queue.serve_front(edit self, room: Size, rounding: Dither) -> Size {
  begun = @parties.partition_point(party => party.landing.from <= @cleared)
  front = @parties[..begun].map(party => party.waiting_since(@cleared + 1))
  front_size = front.sum()
  var shares = List<Size>()
  if front_size <= room { shares = front } else { share_out(room, front, rounding, edit shares) }
  for at, share in shares {
    @parties[at].turn += share
    @parties[at].entered += share
  }

  if front_size <= room { @cleared += 1 }
  min(front_size, room)
}

// Forgets the waves that are all in.
pub fn Queue.tidy(edit self) { @parties.retain(party => party.entered < party.size) }

// Divides `amount` among queues in proportion to their sizes, and replaces `shares` with that.
pub fn share_out(amount: Size, queues: [Size], rounding: Dither, edit shares: List<Size>) {
  require 0 < amount <= queues.sum()
  claim shares.size == queues.size and shares.sum() == amount
  claim every at in 0..queues.size { 0 <= shares[at] <= queues[at] }

  total = queues.sum()
  shares.clear()
  var carry = Int(i128(total) * i128(rounding) / whole)
  spec first_carry = carry
  for at, queue in queues {
    invariant 0 <= carry < total and shares.size == at
    invariant every done in 0..at { 0 <= shares[done] <= queues[done] }
    invariant shares.sum() * total + carry == first_carry + amount * queues[..at].sum()

    due = amount * queue + carry
    shares.push(due / total)
    carry = due % total
  }
}
