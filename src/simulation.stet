// Runs a plan a tick at a time.
import ./clock { Tick }
import ./crowd { Crowd, Dithers }
import ./floor { Cell }
import ./plan { Plan, Wave }
import ./route { Routes }
import ./tally { Tally }
import ./tiles { Axis }
import ./walking { Dither, intake, whole }

// An empty patch costs as much to sweep as a full one, but it's often needed again soon.
const ticks_between_tidying = 48

// A place where waves come in. Its connections are those that have begun to land and aren't all in
// yet, in order.
type Entrance { cells: List<Cell>, connections: List<Size> = [] }

// When a connection's passengers land, and at which of the entrances.
type Landing { from: Tick, until: Tick, entrance: Size }

pub type Simulation {
  entrances: List<Entrance>,
  landings: List<Landing>,  // One for each connection.
  upcoming: List<Size>,     // The connections that haven't begun to land, with the earliest last.
  pub readonly start: Tick,
  pub readonly end: Tick,
  pub readonly now: Tick,
  pub readonly crowd: Crowd,
  pub readonly tallies: List<Tally>,  // One for each connection.
}
  claim @crowd.is_sound()
  // Those whom a connection's tally counts as walking are its people on the floor.
  claim every connection, counts in @tallies { counts.walking == @crowd.count(connection) }
  claim every method {
    @crowd.grid == old @crowd.grid and has_same_bookings(@tallies, old @tallies)
  }

spec fn has_same_bookings(now: [Tally], before: [Tally]) -> Bool {
  now.size == before.size and every at, counts in now {
    counts.booked == before[at].booked and counts.closes == before[at].closes
  }
}

pub fn Simulation.new(hall: Plan, routes: Routes) -> Simulation {
  claim result.crowd.grid == hall.floor and result.tallies.size == hall.connections.size
  claim every at, each in hall.connections {
    result.tallies[at].waiting == result.tallies[at].booked == each.passengers * 1000
      and result.tallies[at].closes == hall.gates[each.gate].closes
  }

  var places = hall.waves.map(wave => wave.place).sorted()
  places.dedup()
  landings = hall.connections.map(each => {
    Wave { from, until, place, .. } = hall.waves[each.wave]
    Landing { from, until, entrance: places.partition_point(other => other < place) }
  })

  (start, end) = hall.period()
  Simulation {
    entrances: places.map(place => Entrance { cells: hall.places[place].cells }),
    upcoming: List
      .filled_by(landings.size, index => Size(index))
      .sorted_by(index => -landings[index].from),
    landings,
    start,
    end,
    now: start,
    crowd: Crowd(hall, routes),
    tallies: hall.connections.map(each => Tally(each.passengers, hall.gates[each.gate].closes)),
  }
}

pub fn Simulation.is_over(self) -> Bool { @now >= @end }

// Lets people in, and then moves everyone across and down.
pub fn Simulation.step(edit self) {
  require not @is_over()
  claim @now == old @now + 1

  // Nobody makes a connection once its gate has closed.
  claim every connection, counts in @tallies {
    @now <= counts.closes or counts.on_time == (old @tallies)[connection].on_time
  }

  @now += 1
  while @upcoming.last() is some(index) and @landings[index].from < @now {
    edit connections = @entrances[@landings[index].entrance].connections
    connections.insert(connections.partition_point(other => other < index), index)
    @upcoming.pop()
  }

  for index in 0..@entrances.size { @admit(index) }

  elapsed = @now - @start
  across = Dithers { step: dither(elapsed, root_2), share: dither(elapsed, root_3) }
  down = Dithers { step: dither(elapsed, root_5), share: dither(elapsed, root_7) }
  _ = @sweep(:across, across)
  on_floor = @sweep(:down, down)
  if elapsed % ticks_between_tidying == 0 or @is_over() {
    @crowd.tidy()

    // Anyone who had slipped into another connection would still be there, so this can be seldom.
    if @crowd.census() != @tallies.map(each => each.walking) {
      panic("a connection's people on the floor differ from its tally")
    }
  }

  // The crowd counts its cells afresh after each sweep, so this doesn't depend on the tallies.
  if on_floor != @tallies.sum(each => each.walking) { panic("the floor and the tallies differ") }
}

// Returns how many are still on the floor.
fn Simulation.sweep(edit self, axis: Axis, dithers: Dithers) -> Size {
  claim every connection, counts in @tallies {
    counts.on_time
      == (old @tallies)[connection].on_time
        + if @now <= counts.closes { crowd.arrived(@crowd.arrivals, connection) } else { 0 }
  }

  @crowd.sweep(axis, dithers)
  for done, each in @crowd.arrivals {
    invariant every connection, counts in @tallies {
      counts.walking + crowd.arrived(@crowd.arrivals[..done], connection)
          == (old @tallies)[connection].walking
        and counts.on_time
          == (old @tallies)[connection].on_time
            + if @now <= counts.closes {
              crowd.arrived(@crowd.arrivals[..done], connection)
            } else {
              0
            }
    }

    @tallies[each.connection].arrive(each.amount, @now)
  }

  @crowd.head_count()  // This also checks every cell.
}

// The fractional parts of square roots, in 32 bits. The multiples of each cover 0 to 1 evenly, and
// don't keep step with those of another.
const root_2 = 0x6a09_e667
const root_3 = 0xbb67_ae85
const root_5 = 0x3c6e_f372
const root_7 = 0xa54f_f53a
const root_11 = 0x510e_527f

fn dither(elapsed: Tick, root: u32) -> Dither { u16(u32.wrap(elapsed * root) >> 18) }

// A wave's passengers reach their entrance at an even pace. Returns how many have by now.
fn landed(booked: Size, wave: Landing, now: Tick) -> Int {
  claim 0 <= result <= booked
  claim if now <= wave.from { result == 0 } else if now >= wave.until { result == booked }

  if now <= wave.from { return 0 }
  if now >= wave.until { return booked }
  booked * (now - wave.from) / (wave.until - wave.from)
}

// How many of a connection have landed but not yet entered.
fn Simulation.queuing(self, index: Size) -> Size {
  counts = @tallies[index]
  landed(counts.booked, @landings[index], @now) - (counts.booked - counts.waiting)
}

// Spreads an entrance's queue over its cells, as far as they have room.
fn Simulation.admit(edit self, entrance_index: Size) {
  claim every connection, counts in @tallies {
    counts.on_time == (old @tallies)[connection].on_time
  }

  Entrance { cells, connections } = @entrances[entrance_index]
  if connections.is_empty() { return }

  var queues = connections.map(index => @queuing(index))
  var queue_size = queues.sum()
  for cells_done, cell in cells {
    if queue_size == 0 { break }
    room = Int(intake(@crowd.fill_at(cell)))
    amount = min(room, queue_size.ceil_div(cells.size - cells_done))
    if amount == 0 { continue }
    shares = shares_of(amount, queues, dither(@now - @start, root_11))
    for at, share in shares {
      invariant @crowd.fill_at(cell) + shares[at..].sum() <= walking.capacity

      if share == 0 { continue }
      index = connections[at]
      @tallies[index].enter(share)
      @crowd.add(cell, index, u16(share))
      queues[at] -= share
    }

    queue_size -= amount
  }

  @entrances[entrance_index].connections.retain(index => @tallies[index].waiting > 0)
}

// Divides `amount` among queues in proportion to their sizes.
fn shares_of(amount: Size, queues: [Size], rounding: Dither) -> List<Int> {
  require 0 < amount <= queues.sum()
  claim result.size == queues.size and result.sum() == amount
  claim every at in 0..queues.size { 0 <= result[at] <= queues[at] }

  total = queues.sum()
  var shares = List<Int>(), carry = Int(i128(total) * i128(rounding) / whole)
  spec first_carry = carry
  for at, queue in queues {
    invariant 0 <= carry < total and shares.size == at
    invariant every done in 0..at { 0 <= shares[done] <= queues[done] }
    invariant shares.sum() * total + carry == first_carry + amount * queues[..at].sum()

    due = amount * queue + carry
    shares.push(due / total)
    carry = due % total
  }

  shares
}
