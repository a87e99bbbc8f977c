// The way to each gate, and which waves can take it.
import parallel
import ./distance { Field, Terrain, meter }
import ./floor { Cell }
import ./plan { Connection, Gate, Plan, Wave }
import ./signs { Signs, Signwriter }
import ./steering { HeadingMap }
import ./stream { Stream }
import ./tiles { Tiling }

// The walk from a place to a gate: from its farthest cell, or else a cell that has no way there.
pub type Walk = meters(Int) | cut_off(Cell)

pub data Routes {
  walks: List<List<Walk>>,  // By gate, and then by wave.
  streams: List<Stream>,
  stream_of: List<Size>,  // For each connection.
  signs: Frozen<Signs>,
}

// Distance fields are worked out side by side, this many at a time.
pub const fields_at_once = 8

// Whether every cell of a wave's entrance has a way to a gate.
pub spec fn can_reach(hall: Plan, wave: Wave, gate: Gate) -> Bool {
  every cell in cells_of(hall, wave.place) {
    hall.floor.has_way(cells_of(hall, gate.place), cell.x, cell.y)
  }
}

spec fn cells_of(hall: Plan, place: Size) -> [Cell] {
  if place < hall.places.size { hall.places[place].cells } else { [] }
}

// Whether these are the walks to a gate, with `cut_off` for just the waves that can't reach it.
spec fn are_walks_to(hall: Plan, gate: Gate, walks: [Walk]) -> Bool {
  walks.size == hall.waves.size
    and every at, wave in hall.waves { (walks[at] is :meters(_)) == can_reach(hall, wave, gate) }
}

pub spec fn Routes.are_for(self, hall: Plan) -> Bool {
  @walks.size == hall.gates.size
    and every at, gate in hall.gates { are_walks_to(hall, gate, @walks[at]) }
}

pub spec fn can_all_reach(hall: Plan) -> Bool {
  every each in hall.connections {
    each.wave < hall.waves.size
      and each.gate < hall.gates.size
      and can_reach(hall, hall.waves[each.wave], hall.gates[each.gate])
  }
}

pub fn to_each_gate(hall: Plan) -> Routes {
  claim result.are_for(hall)

  (tiling, terrain) = (Tiling(hall.floor), Terrain(hall.floor))
  var entrances = hall.gates.map(_ => Set<Size>())
  for each in hall.connections { entrances[each.gate].add(hall.waves[each.wave].place) }
  var walks = List<List<Walk>>(), streams = List<Stream>(), writer = Signwriter()
  var numbers = Map<(Size, Size), Size>()  // The stream for each gate and entrance.
  while walks.size < hall.gates.size {
    first = walks.size
    gates = hall.gates[first..].first_items(fields_at_once)
    found = parallel.filled_by(gates.size, at => {
      Route(hall, tiling, terrain, gates[at], entrances[first + at].keys())
    })

    for at, way in found {
      invariant walks.size == first + at
      invariant every done, own in walks { are_walks_to(hall, hall.gates[done], own) }

      walks.push(way.walks)
      for (stream, headings) in way.streams {
        for place in stream.entrance_places { numbers[(first + at, place)] = streams.size }
        writer.add(tiling, streams.size, hall.places[stream.gate_place].cells, headings)
        streams.push(stream)
      }
    }
  }

  stream_of = hall.connections.map(each => numbers[(each.gate, hall.waves[each.wave].place)])
  Routes { walks, streams, stream_of, signs: Frozen.of(writer.finish()) }
}

// The way to one gate, with a walk for each wave.
type Route { walks: List<Walk>, streams: List<(Stream, HeadingMap)> }

fn Route.new(hall: Plan, tiling: Tiling, terrain: Terrain, gate: Gate, entrances: [Size]) -> Route {
  claim if terrain.grid == hall.floor { are_walks_to(hall, gate, result.walks) }

  field = Field(terrain, hall.places[gate.place].cells)
  streams = stream.all_to(gate.place, entrances, hall.places, tiling, field)
  Route {
    walks: hall.waves.map(wave => walk_from(hall.places[wave.place].cells, field)),
    streams: streams.map(each => (each, each.headings(hall.places, tiling, field))),
  }
}

// People may enter by any of an entrance's cells, so all of them need a way to the gate.
fn walk_from(cells: [Cell], field: Field) -> Walk {
  claim (result is :meters(_)) == every cell in cells { field.reaches(cell.x, cell.y) }

  var longest = 0
  for cell in cells {
    distance = field.get(cell.x, cell.y) else return :cut_off(cell)
    longest = max(longest, distance)
  }

  :meters((longest + meter / 2) / meter)
}

// Returns a message for each connection whose passengers can't reach their gate.
pub fn stranded(hall: Plan, routes: Routes) -> List<Text> {
  claim result.size
    == hall.connections.count(each => routes.walks[each.gate][each.wave] is :cut_off(_))
  claim if routes.are_for(hall) { result.is_empty() == can_all_reach(hall) }

  var messages = List<Text>()
  for Connection { wave, gate, .. } in hall.connections {
    if routes.walks[gate][wave] is :cut_off(cell) {
      messages.push(
        "gate {hall.gates[gate].name} can't be reached by wave {hall.waves[wave].name}, "
          + "which enters at {cell.label()}"
      )
    }
  }

  messages
}

// Returns a message for each gate that no wave can reach, and that no passenger is bound for.
pub fn unused_and_unreachable(hall: Plan, routes: Routes) -> List<Text> {
  var messages = List<Text>()
  for gate, walks in routes.walks {
    if hall.connections.any(each => each.gate == gate) { continue }
    if walks.any(walk => walk is :meters(_)) { continue }
    messages.push("gate {hall.gates[gate].name} can't be reached by any wave, but nobody needs it")
  }

  messages
}
