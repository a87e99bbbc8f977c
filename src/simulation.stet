// Runs a plan a tick at a time.
import ./clock { Tick }
import ./crowd { Crowd, Dithers }
import ./crowding
import ./detours { Navigator, Routing, ticks_between_looks }
import ./floor { Cell }
import ./plan { Plan, Wave }
import ./queue { Landing, Queue, share_out }
import ./route { Routes }
import ./tally { Tally }
import ./tiles { Axis }
import ./waits
import ./walking { Dither, intake }

// An empty patch costs as much to sweep as a full one, but it's often needed again soon.
const ticks_between_tidying = 48

// A place where waves come in.
type Entrance {
  mark: Char,
  cells: List<Cell>,
  queue: Queue,
  longest: Size = 0,  // The most who have been left outside at the end of a tick.
}

// A wave, and which of the entrances it uses. Its lists have an item for each of its gates.
type Flight {
  landing: Landing,
  entrance: Size,
  connections: List<Size> = [],
  queuing: List<Size> = [],  // Those who have landed but not yet entered.
}

pub type Simulation {
  entrances: List<Entrance>,
  flights: List<Flight>,  // One for each wave.
  upcoming: List<Size>,   // The waves that haven't begun to land, with the earliest last.
  pub readonly start: Tick,
  pub readonly end: Tick,
  pub readonly now: Tick,
  pub readonly crowd: Crowd,
  pub readonly tallies: List<Tally>,  // One for each connection.
  navigator: Navigator?,              // If people take detours.
  shares: List<Size> = [],            // Working space for `admit`.
}
  claim @crowd.is_sound()
  // Those whom a connection's tally counts as walking are its people on the floor.
  claim every connection, counts in @tallies { counts.walking == @crowd.count(connection) }
  claim every method {
    @crowd.grid == old @crowd.grid and has_same_bookings(@tallies, old @tallies)
  }

spec fn has_same_bookings(now: [Tally], before: [Tally]) -> Bool {
  now.size == before.size and every at, counts in now {
    counts.booked == before[at].booked and counts.closes == before[at].closes
  }
}

pub fn Simulation.new(hall: Plan, routes: Routes, routing: Routing = :short_way) -> Simulation {
  claim result.crowd.grid == hall.floor and result.tallies.size == hall.connections.size
  claim every at, each in hall.connections {
    result.tallies[at].waiting == result.tallies[at].booked == each.passengers * 1000
      and result.tallies[at].closes == hall.gates[each.gate].closes
  }

  var places = hall.waves.map(wave => wave.place).sorted()
  places.dedup()
  var flights = hall.waves.map(wave => {
    Wave { from, until, place, .. } = wave
    entrance = places.partition_point(other => other < place)
    Flight { landing: Landing { from, until, booked: [] }, entrance }
  })

  tallies = hall.connections.map(each => Tally(each.passengers, hall.gates[each.gate].closes))
  for index, each in hall.connections {
    edit flight = flights[each.wave]
    flight.landing.booked.push(tallies[index].booked)
    flight.connections.push(index)
    flight.queuing.push(0)
  }

  (start, end) = hall.period()
  Simulation {
    entrances: places.map(place => Entrance {
      mark: hall.places[place].mark,
      cells: hall.places[place].cells,
      queue: Queue(),
    }),
    upcoming: List
      .filled_by(flights.size, index => Size(index))
      .sorted_by(index => -flights[index].landing.from),
    flights,
    start,
    end,
    now: start,
    crowd: Crowd(hall, routes),
    tallies,
    navigator: if routing is :detours { Navigator(hall, routes) } else { none },
  }
}

pub fn Simulation.is_over(self) -> Bool { @now >= @end }

// The longest queue so far at each mark where waves come in.
pub fn Simulation.longest_queues(self) -> Map<Char, Size> {
  Map.of(@entrances, entrance => (entrance.mark, entrance.longest))
}

// Lets people in, and then moves everyone across and down.
pub fn Simulation.step(edit self) {
  require not @is_over()
  claim @now == old @now + 1

  // Nobody makes a connection once its gate has closed.
  claim every connection, counts in @tallies {
    @now <= counts.closes or counts.on_time == (old @tallies)[connection].on_time
  }

  if @navigator is not none and (@now - @start) % ticks_between_looks == 0 { @look_at_jams() }

  @now += 1
  while @upcoming.last() is some(wave) and @flights[wave].landing.from < @now {
    @entrances[@flights[wave].entrance].queue.join(wave, @flights[wave].landing)
    @upcoming.pop()
  }

  for index in 0..@entrances.size { @admit(index) }

  elapsed = @now - @start
  across = Dithers { step: dither(elapsed, root_2), share: dither(elapsed, root_3) }
  down = Dithers { step: dither(elapsed, root_5), share: dither(elapsed, root_7) }
  _ = @sweep(:across, across)
  on_floor = @sweep(:down, down)
  if elapsed % ticks_between_tidying == 0 or @is_over() {
    @crowd.tidy()

    // Anyone who had slipped into another connection would still be there, so this can be seldom.
    if @crowd.census() != @tallies.map(each => each.walking) {
      panic("a connection's people on the floor differ from its tally")
    }
  }

  // The crowd counts its cells afresh after each sweep, so this doesn't depend on the tallies.
  if on_floor != @tallies.sum(each => each.walking) { panic("the floor and the tallies differ") }
}

// Changes which way people head, and nothing else.
fn Simulation.look_at_jams(edit self) {
  claim @tallies == old @tallies and @crowd.has_the_people_of(old @crowd)

  paces = waits.paces(crowding.jammed_cells(@crowd), @queuing_by_cell())
  needed_streams = @streams_needed_by(@now + ticks_between_looks)
  edit navigator = @navigator else return
  if navigator.look(@crowd, paces, needed_streams) is some(signs) { @crowd.follow(signs) }
}

// Each entrance's queue, divided evenly among its cells.
fn Simulation.queuing_by_cell(self) -> Map<Cell, Size> {
  var queuing = Map<Cell, Size>()
  for Entrance { cells, queue, .. } in @entrances {
    people = queue.parties.sum(party => @flights[party.wave].queuing.sum())
    if people == 0 { continue }
    for cell in cells { queuing[cell] = people / cells.size }
  }

  queuing
}

// The streams of those who are on the floor, or may be by a time.
fn Simulation.streams_needed_by(self, time: Int) -> List<Size> {
  var streams = Set<Size>()
  for flight in @flights {
    if flight.landing.from >= time { continue }
    for index in flight.connections {
      if @tallies[index].waiting + @tallies[index].walking > 0 {
        streams.add(@crowd.stream_of(index))
      }
    }
  }

  streams.keys()
}

// Returns how many are still on the floor.
fn Simulation.sweep(edit self, axis: Axis, dithers: Dithers) -> Size {
  claim every connection, counts in @tallies {
    counts.on_time
      == (old @tallies)[connection].on_time
        + if @now <= counts.closes { crowd.arrived(@crowd.arrivals, connection) } else { 0 }
  }

  @crowd.sweep(axis, dithers)
  for done, each in @crowd.arrivals {
    invariant every connection, counts in @tallies {
      counts.walking + crowd.arrived(@crowd.arrivals[..done], connection)
          == (old @tallies)[connection].walking
        and counts.on_time
          == (old @tallies)[connection].on_time
            + if @now <= counts.closes {
              crowd.arrived(@crowd.arrivals[..done], connection)
            } else {
              0
            }
    }

    @tallies[each.connection].arrive(each.amount, @now)
  }

  @crowd.head_count()  // This also checks every cell.
}

// The fractional parts of square roots, in 32 bits. The multiples of each cover 0 to 1 evenly, and
// don't keep step with those of another.
const root_2 = 0x6a09_e667
const root_3 = 0xbb67_ae85
const root_5 = 0x3c6e_f372
const root_7 = 0xa54f_f53a
const root_11 = 0x510e_527f
const root_13 = 0x9b05_688c

fn dither(count: Size, root: u32) -> Dither { u16((u32.wrap(count) *% root) >> 18) }

// Brings `queuing` up to date, and returns its sum.
fn Flight.count_queue(edit self, tallies: [Tally], now: Tick) -> Size {
  for at, index in @connections {
    counts = tallies[index]
    @queuing[at] = @landing.part_by(now, counts.booked) - (counts.booked - counts.waiting)
  }

  @queuing.sum()
}

// Spreads an entrance's queue over its cells, as far as they have room.
fn Simulation.admit(edit self, entrance_index: Size) {
  claim every connection, counts in @tallies {
    counts.on_time == (old @tallies)[connection].on_time
  }

  edit entrance = @entrances[entrance_index]
  if entrance.queue.parties.is_empty() { return }

  var queue_size = 0
  for party in entrance.queue.parties {
    queue_size += @flights[party.wave].count_queue(@tallies, @now)
  }

  elapsed = @now - @start
  for cells_done, cell in entrance.cells {
    if queue_size == 0 { break }
    room = Int(intake(@crowd.fill_at(cell)))
    amount = min(room, queue_size.ceil_div(entrance.cells.size - cells_done))
    if amount == 0 { continue }

    // Each cell rounds differently, so that a wide entrance doesn't favor one wave many times over.
    rounding = dither(elapsed * entrance.cells.size + cells_done, root_13)
    entrance.queue.take_turns(amount, rounding)
    for done, party in entrance.queue.parties {
      invariant @crowd.fill_at(cell) + entrance.queue.parties[done..].sum(each => each.turn)
        <= walking.capacity

      if party.turn == 0 { continue }
      edit flight = @flights[party.wave]
      share_out(party.turn, flight.queuing, dither(elapsed, root_11), edit @shares)
      for at, share in @shares {
        invariant @crowd.fill_at(cell)
            + @shares[at..].sum()
            + entrance.queue.parties[done + 1..].sum(each => each.turn)
          <= walking.capacity

        if share == 0 { continue }
        index = flight.connections[at]
        @tallies[index].enter(share)
        @crowd.add(cell, index, u16(share))
        flight.queuing[at] -= share
      }
    }

    queue_size -= amount
  }

  entrance.longest = max(entrance.longest, queue_size)
  entrance.queue.tidy()
}
