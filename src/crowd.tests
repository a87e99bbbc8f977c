import random
import ./distance { Field, Terrain }
import ./floor { Floor }
import ./plan { Connection, Gate, Place }
import ./steering { Headings }

// The plain version: one number for each cell and connection, in ordinary integer arithmetic.
type Model { hall: Plan, headings: List<[List<Headings>; 2]>, people: Map<(Int, Int), List<Int>> }

fn Model.total(self, cell: (Int, Int)) -> Int { @people.get(cell)?.sum() else 5000 }

// How many of each connection want to step from a cell, where `sign` is 1 for forward.
fn Model.wants(
  self,
  from: (Int, Int),
  to: (Int, Int),
  axis: Axis,
  sign: Int,
  dither: Int,
) -> List<Int> {
  (tile, lane) = Tiling(@hall.floor).locate(Cell { x: from.0, y: from.1 })
  push = (2 * (@total(from) - @total(to))).clamp(0, 8192)
  give_way = max(8 * (@total(from) - 4872), 0)
  List.filled_by(@hall.connections.size, index => {
    heading = @headings[@hall.connections[index].gate][Int(axis)][tile][lane]
    share = (sign * 256 * Int(heading) + push).clamp(give_way, 16384 - give_way)
    (@people[from][index] * share + if sign > 0 { dither } else { 16383 - dither }) / 16384
  })
}

// Returns how many of each connection arrived.
fn Model.sweep(edit self, axis: Axis, dithers: Dithers) -> List<Int> {
  var after = @people
  for from, _ in @people {
    for sign in [1, -1] {
      to = if axis is :across { (from.0 + sign, from.1) } else { (from.0, from.1 + sign) }
      if not @people.has(to) { continue }
      wants = @wants(from, to, axis, sign, dithers.step)
      wanting = wants.sum()
      if wanting == 0 { continue }
      traded = min(min(wanting, @wants(to, from, axis, -sign, dithers.step).sum()), 500)
      allowed = min(min(wanting, 1000 - traded), traded + (5000 - @total(to)) / 4)
      rate = (allowed * 16384).ceil_div(wanting)
      var passed = 0
      for index in 0..wants.size {
        amount = min((wants[..index + 1].sum() * rate + dithers.share) / 16384, allowed) - passed
        after[from][index] -= amount
        after[to][index] += amount
        passed += amount
      }
    }
  }

  var arrived = List.filled(@hall.connections.size, 0)
  for index, connection in @hall.connections {
    for cell in @hall.places[@hall.gates[connection.gate].place].cells {
      arrived[index] += replace(edit after[(cell.x, cell.y)][index], 0)
    }
  }

  @people = after
  arrived
}

fn Crowd.people_at(self, cell: Cell, connection_count: Size) -> List<Int> {
  (tile, lane) = @tiling().locate(cell)
  var people = List.filled(connection_count, 0)
  pile = @patches.piles[tile]
  for slot in 1..pile.people.size { people[pile.connections[slot]] += pile.people[slot][lane] }
  people
}

// A floor with scattered walls, three gates and five connections.
fn random_hall(edit rng: random.Rng, width: Size, height: Size, wall_percent: Int) -> Plan {
  var hall = Plan { floor: Floor(width, height) }
  for y in 0..height {
    for x in 0..width {
      if rng.below(100) >= wall_percent { hall.floor.open_cell(Cell { x, y }) }
    }
  }

  for place in 0..3 {
    cell = Cell { x: rng.below(width), y: rng.below(height) }
    hall.floor.open_cell(cell)
    hall.places.push(Place { mark: 'A', cells: [cell] })
    hall.gates.push(Gate { name: "", place, closes: 0 })
  }

  for gate in [0, 1, 2, 0, 1] {
    hall.connections.push(Connection { wave: 0, gate, passengers: 1 })
  }

  hall
}

table Density | percent_occupied: Int | most_of_each: Int {
  crumbs      | 5                     | 3
  scattered   | 5                     | 5000
  thin        | 70                    | 30
  flowing     | 70                    | 400
  packed      | 100                   | 5000
}

type Side = Int where 1 <= it <= 34  // Up to five columns of tiles, and nine rows.
type WallPercent = Int where 0 <= it <= 30

test "the vector sweep agrees with the plain version in every cell" (
  width: Side,
  height: Side,
  walls: WallPercent,
  density: Density,
  seed: u64,
) {
  set_time_limit(120s)
  var rng = random.new(seed)
  hall = random_hall(edit rng, width, height, walls)
  routes = route.to_each_gate(hall)
  headings = hall.places.map(gate => {
    steering.headings(Tiling(hall.floor), Field(Terrain(hall.floor), gate.cells))
  })

  var crowd = Crowd(hall, routes), model = Model { hall, headings, people: Map() }
  for y in 0..height {
    for x in 0..width {
      if not hall.floor.is_open(x, y) { continue }
      model.people[(x, y)] = List.filled(5, 0)
      if rng.below(100) >= density.percent_occupied { continue }
      for _ in 0..5 {
        index = rng.below(5)
        amount = min(rng.between(0, density.most_of_each), 5000 - model.total((x, y)))
        model.people[(x, y)][index] += amount
        crowd.add(Cell { x, y }, index, u16(amount))
      }
    }
  }

  var unaccounted = crowd.head_count()
  for sweep in 0..16 {
    axis = Axis.all[sweep % 2]
    dithers = Dithers { step: u16(rng.below(16384)), share: u16(rng.below(16384)) }
    var arrived = List.filled(5, 0)
    crowd.sweep(axis, dithers)
    if rng.below(3) == 0 { crowd.tidy() }
    for each in crowd.arrivals { arrived[each.connection] += each.amount }
    expect arrived == model.sweep(axis, dithers)
    unaccounted -= arrived.sum()
    expect crowd.head_count() == unaccounted
    for (x, y), people in model.people {
      expect crowd.people_at(Cell { x, y }, 5) == people
      expect crowd.fill_at(Cell { x, y }) == people.sum()
      expect people.sum() <= 5000 and people.all(amount => amount >= 0)
    }
  }
}
