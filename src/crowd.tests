import random
import ./distance { Field, SlowCell, Terrain }
import ./plan { Connection, Gate, Place, Wave }
import ./samples { any_building, any_cells, any_of, any_slow_cells, open_cells, scattered_walls }
import ./signs { Signwriter }
import ./steering { HeadingMap }
import ./stream { Stream }

// The plain version: one number for each cell and connection, in ordinary integer arithmetic.
type Model {
  hall: Plan,
  tiling: Tiling,
  streams: List<Stream>,
  stream_of: List<Size>,            // For each connection.
  headings: List<HeadingMap> = [],  // For each stream.
  people: Map<(Int, Int), List<Int>>,
}

fn Model.new(hall: Plan, streams: [Stream]) -> Model {
  nobody = List.filled(hall.connections.size, 0)
  people = Map.of(open_cells(hall.floor), cell => ((Int(cell.x), Int(cell.y)), nobody))
  stream_of: List<Size> = hall.connections.map(each => {
    (from, to) = (hall.waves[each.wave].place, hall.gates[each.gate].place)
    streams.find_where(stream => stream.gate_place == to and stream.entrance_places.has(from))
      else panic("every connection has a stream")
  })

  var model = Model { hall, tiling: Tiling(hall.floor), streams, stream_of, people }
  model.steer(Terrain(hall.floor))
  model
}

fn Model.steer(edit self, terrain: Terrain) {
  @headings = @streams.map(stream => {
    stream.headings(@hall.places, @tiling, Field(terrain, @hall.places[stream.gate_place].cells))
  })
}

fn Model.total(self, cell: (Int, Int)) -> Int { @people.get(cell)?.sum() else 5000 }

// How many of each connection want to step from a cell, where `sign` is 1 for forward.
fn Model.wants(
  self,
  from: (Int, Int),
  to: (Int, Int),
  axis: Axis,
  sign: Int,
  dither: Int,
) -> List<Int> {
  (tile, lane) = @tiling.locate(Cell { x: from.0, y: from.1 })
  push = (2 * (@total(from) - @total(to))).clamp(0, 8192)
  give_way = max(8 * (@total(from) - 4872), 0)
  List.filled_by(@hall.connections.size, index => {
    heading = @headings[@stream_of[index]][Int(axis)][tile][lane]
    share = (sign * 256 * Int(heading) + push).clamp(give_way, 16384 - give_way)
    (@people[from][index] * share + if sign > 0 { dither } else { 16383 - dither }) / 16384
  })
}

// Returns how many of each connection arrived.
fn Model.sweep(edit self, axis: Axis, dithers: Dithers) -> List<Int> {
  var after = @people
  for from, _ in @people {
    if @total(from) == 0 { continue }
    for sign in [1, -1] {
      to = if axis is :across { (from.0 + sign, from.1) } else { (from.0, from.1 + sign) }
      if not @people.has(to) { continue }
      wants = @wants(from, to, axis, sign, dithers.step)
      wanting = wants.sum()
      if wanting == 0 { continue }
      traded = min(min(wanting, @wants(to, from, axis, -sign, dithers.step).sum()), 500)
      allowed = min(min(wanting, 1000 - traded), traded + (5000 - @total(to)) / 4)
      rate = (allowed * 16384).ceil_div(wanting)
      var passed = 0
      for index in 0..wants.size {
        amount = min((wants[..index + 1].sum() * rate + dithers.share) / 16384, allowed) - passed
        after[from][index] -= amount
        after[to][index] += amount
        passed += amount
      }
    }
  }

  var arrived = List.filled(@hall.connections.size, 0)
  for index, connection in @hall.connections {
    for cell in @hall.places[@hall.gates[connection.gate].place].cells {
      arrived[index] += replace(edit after[(cell.x, cell.y)][index], 0)
    }
  }

  @people = after
  arrived
}

fn Crowd.people_at(self, cell: Cell, connection_count: Size) -> List<Int> {
  (tile, lane) = @tiling().locate(cell)
  var people = List.filled(connection_count, 0)
  pile = @patches.piles[tile]
  for slot in 1..pile.people.size { people[pile.connections[slot]] += pile.people[slot][lane] }
  people
}

// A plan with no connections yet. It has a gate at each of these places, and a wave at the first
// two. No gate has the number of its own place, so a mix-up of the two would show.
fn hall_with(grid: Floor, places: [List<Cell>]) -> Plan {
  Plan {
    floor: grid,
    places: places.map(cells => Place { mark: 'A', cells }),
    gates: List.filled_by(places.size, gate => {
      Gate { name: "", place: (gate + 1) % places.size, closes: 0 }
    }),
    waves: List.filled_by(2, place => Wave { name: "", place, from: 0, until: 0 }),
  }
}

// A floor with scattered walls, three gates and five connections.
fn random_hall(edit rng: random.Rng, width: Size, height: Size, wall_percent: Int) -> Plan {
  cells = any_cells(edit rng, width, height, count: 3)
  grid = scattered_walls(edit rng, width, height, wall_percent, kept_open: cells)
  var hall = hall_with(grid, cells.map(cell => List.filled(1, cell)))
  for (wave, gate) in [(0, 0), (0, 1), (0, 2), (1, 0), (1, 1)] {
    hall.connections.push(Connection { wave, gate, passengers: 1 })
  }

  hall
}

table Density | percent_occupied: Int | most_of_each: Int {
  crumbs      | 5                     | 3
  scattered   | 5                     | 5000
  thin        | 70                    | 30
  flowing     | 70                    | 400
  packed      | 100                   | 5000
}

type Side = Int where 1 <= it <= 34  // Up to five columns of tiles, and nine rows.
type WallPercent = Int where 0 <= it <= 30

test "the vector sweep agrees with the plain version in every cell" (
  width: Side,
  height: Side,
  walls: WallPercent,
  density: Density,
  seed: u64,
) {
  set_time_limit(120s)
  var rng = random.new(seed)
  hall = random_hall(edit rng, width, height, walls)
  var both = Both(hall)
  for cell in open_cells(hall.floor) {
    if rng.below(100) >= density.percent_occupied { continue }
    for _ in 0..5 {
      both.add(cell, rng.below(5), rng.between(0, density.most_of_each))
    }
  }

  for sweep in 0..16 { both.sweep(edit rng, Axis.all[sweep % 2]) }
}

// A building with this many connections, to eight gates that each have a few cells.
fn busy_hall(edit rng: random.Rng, width: Size, height: Size, connection_count: Size) -> Plan {
  grid = any_building(edit rng, width, height)
  cells = open_cells(grid)
  places = List.filled_by(8, _ => List.filled_by(1 + rng.below(3), _ => any_of(edit rng, cells)))
  var hall = hall_with(grid, places)
  for index in 0..connection_count {
    hall.connections.push(Connection { wave: index % 2, gate: rng.below(8), passengers: 1 })
  }

  hall
}

// People keep coming in at a few spots, so piles grow, thin out and are dropped while others move.
fn check_busy_hall(edit rng: random.Rng, hall: Plan, most_of_each: Int, sweeps: Size) -> Both {
  cells = open_cells(hall.floor)
  var both = Both(hall)
  for sweep in 0..sweeps {
    if sweep % 8 == 0 {
      spot = any_of(edit rng, cells)
      near = cells.filter(cell => (cell.x - spot.x).abs() <= 5 and (cell.y - spot.y).abs() <= 3)
      for _ in 0..6 * hall.connections.size {
        amount = rng.between(0, most_of_each)
        both.add(any_of(edit rng, near), rng.below(hall.connections.size), amount)
      }
    }

    both.sweep(edit rng, Axis.all[sweep % 2])
  }

  both
}

test "the two sweeps agree for dozens of connections, where whole tiles are wall" (
  width: Side,
  height: Side,
  density: Density,
  seed: u64,
) {
  set_time_limit(120s)
  var rng = random.new(seed)
  hall = busy_hall(edit rng, width + 8, height, connection_count: 1 + rng.below(70))
  _ = check_busy_hall(edit rng, hall, density.most_of_each, sweeps: 20)
}

// These are past the sizes at which the sweep's working space grows, or its batches end.
test "the two sweeps agree on tall piles, with many courses, in several batches of tiles" {
  set_time_limit(120s)
  var rng = random.new(7), hall = busy_hall(edit rng, 48, 28, connection_count: 90)
  for y in 0..28 {
    for x in 0..48 {
      if x / 8 != 2 or y / 4 != 3 { hall.floor.open_cell(Cell { x, y }) }
    }
  }

  walkers = check_busy_hall(edit rng, hall, most_of_each: each(3, 150, 2000), sweeps: 44).walkers
  expect walkers.patches.tallest > 64 and walkers.patches.most_courses > 4
  expect walkers.busy_tiles().size > batch_size
}

test "the two sweeps agree when the signs keep changing under a crowd" (
  width: Side,
  height: Side,
  density: Density,
  seed: u64,
) {
  set_time_limit(120s)
  var rng = random.new(seed)
  hall = busy_hall(edit rng, width + 8, height, connection_count: 1 + rng.below(20))
  var both = check_busy_hall(edit rng, hall, density.most_of_each, sweeps: 3)
  for _ in 0..3 {
    both.follow(any_slow_cells(edit rng, hall.floor))
    for sweep in 0..5 { both.sweep(edit rng, Axis.all[sweep % 2]) }
  }
}

// The real crowd and the plain version, which are given the same people.
type Both { walkers: Crowd, model: Model }

fn Both.new(hall: Plan) -> Both {
  routes = route.to_each_gate(hall)
  Both { walkers: Crowd(hall, routes), model: Model(hall, routes.streams) }
}

fn Both.add(edit self, cell: Cell, connection: Size, most: Int) {
  amount = min(most, 5000 - @model.total((cell.x, cell.y)))
  @model.people[(cell.x, cell.y)][connection] += amount
  @walkers.add(cell, connection, u16(amount))
}

fn Both.follow(edit self, slow: [SlowCell]) {
  @model.steer(Terrain(@model.hall.floor).slowed(slow))
  var writer = Signwriter()
  for number, stream in @model.streams {
    gate = @model.hall.places[stream.gate_place].cells
    writer.add(@model.tiling, number, gate, @model.headings[number])
  }

  @walkers.follow(Frozen.of(writer.finish()))
}

fn Both.sweep(edit self, edit rng: random.Rng, axis: Axis) {
  (count, on_floor) = (@model.hall.connections.size, @walkers.head_count())
  dithers = Dithers { step: u16(rng.below(16384)), share: u16(rng.below(16384)) }
  var arrived = List.filled(count, 0)
  @walkers.sweep(axis, dithers)
  if rng.below(3) == 0 { @walkers.tidy() }
  for each in @walkers.arrivals { arrived[each.connection] += each.amount }
  expect arrived == @model.sweep(axis, dithers)
  expect @walkers.head_count() == on_floor - arrived.sum()
  expect @walkers.census().map(amount => Int(amount))
    == List.filled_by(count, index => @model.people.map((_, people) => people[index]).sum())
  for (x, y), people in @model.people {
    expect @walkers.people_at(Cell { x, y }, count) == people
    expect @walkers.fill_at(Cell { x, y }) == people.sum()
    expect people.sum() <= 5000 and people.all(amount => amount >= 0)
  }
}
