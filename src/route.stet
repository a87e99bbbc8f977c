// Works out each gate's distance field once, and from it the waves' walks and the streams' signs.
import parallel
import ./distance { Field, Terrain }
import ./plan { Gate, Plan }
import ./reach { Walk, Walks, are_walks_to, walk_from }
import ./signs { Signs, Signwriter }
import ./steering { HeadingMap }
import ./stream { Stream }
import ./tiles { Tiling }

pub data Routes {
  walks: Walks,
  streams: List<Stream>,
  stream_of: List<Size>,  // For each connection.
  signs: Frozen<Signs>,
}

// Distance fields are worked out side by side, this many at a time.
pub const fields_at_once = 8

pub fn to_each_gate(hall: Plan) -> Routes {
  claim reach.are_walks_of(hall, result.walks)

  (tiling, terrain) = (Tiling(hall.floor), Terrain(hall.floor))
  var entrances = hall.gates.map(_ => Set<Size>())
  for each in hall.connections { entrances[each.gate].add(hall.waves[each.wave].place) }
  var walks = List<List<Walk>>(), streams = List<Stream>(), writer = Signwriter()
  var numbers = Map<(Size, Size), Size>()  // The stream for each gate and entrance.
  while walks.size < hall.gates.size {
    first = walks.size
    gates = hall.gates[first..].first_items(fields_at_once)
    found = parallel.filled_by(gates.size, at => {
      Route(hall, tiling, terrain, gates[at], entrances[first + at].keys())
    })

    for at, way in found {
      invariant walks.size == first + at
      invariant every done, own in walks { are_walks_to(hall, hall.gates[done], own) }

      walks.push(way.walks)
      for (stream, headings) in way.streams {
        for place in stream.entrance_places { numbers[(first + at, place)] = streams.size }
        writer.add(tiling, streams.size, hall.places[stream.gate_place].cells, headings)
        streams.push(stream)
      }
    }
  }

  stream_of = hall.connections.map(each => numbers[(each.gate, hall.waves[each.wave].place)])
  Routes { walks, streams, stream_of, signs: Frozen.of(writer.finish()) }
}

// The way to one gate, with a walk for each wave.
type Route { walks: List<Walk>, streams: List<(Stream, HeadingMap)> }

fn Route.new(hall: Plan, tiling: Tiling, terrain: Terrain, gate: Gate, entrances: [Size]) -> Route {
  claim if terrain.grid == hall.floor { are_walks_to(hall, gate, result.walks) }

  field = Field(terrain, hall.places[gate.place].cells)
  streams = stream.all_to(gate.place, entrances, hall.places, tiling, field)
  Route {
    walks: hall.waves.map(wave => walk_from(hall.places[wave.place].cells, field)),
    streams: streams.map(each => (each, each.headings(hall.places, tiling, field))),
  }
}
