// The way to one gate, and which waves can take it.
import parallel
import ./distance { Field, meter }
import ./floor { Cell, Floor }
import ./plan { Connection, Gate, Plan }
import ./steering { Headings }
import ./tiles { Tiling }

// The walk from a place to a gate: from its farthest cell, or else a cell that has no way there.
pub type Walk = meters(Int) | cut_off(Cell)

pub data Route {
  exits: List<Cell>,              // The gate's own cells.
  walks: List<Walk>,              // One for each wave.
  headings: [List<Headings>; 2],  // By axis, and then by tile.
}

// Returns a route for each of the plan's gates.
pub fn to_each_gate(hall: Plan) -> List<Route> {
  (tiling, turned) = (Tiling(hall.floor), hall.floor.transposed())
  parallel.map(hall.gates, gate => Route(hall, tiling, turned, gate))
}

fn Route.new(hall: Plan, tiling: Tiling, turned: Floor, gate: Gate) -> Route {
  exits = hall.places[gate.place].cells
  field = Field(hall.floor, turned, exits)
  Route {
    exits,
    walks: hall.waves.map(wave => walk_from(hall.places[wave.place].cells, field)),
    headings: steering.headings(tiling, field),
  }
}

// People may enter by any of an entrance's cells, so all of them need a way to the gate.
fn walk_from(cells: [Cell], field: Field) -> Walk {
  claim (result is :meters(_)) == every cell in cells { field.get(cell.x, cell.y) is not none }

  var longest = 0
  for cell in cells {
    distance = field.get(cell.x, cell.y) else return :cut_off(cell)
    longest = max(longest, distance)
  }

  :meters((longest + meter / 2) / meter)
}

// Returns a message for each connection whose passengers can't reach their gate.
pub fn stranded(hall: Plan, routes: [Route]) -> List<Text> {
  claim result.size
    == hall.connections.count(each => routes[each.gate].walks[each.wave] is :cut_off(_))

  var messages = List<Text>()
  for Connection { wave, gate, .. } in hall.connections {
    if routes[gate].walks[wave] is :cut_off(cell) {
      messages.push(
        "gate {hall.gates[gate].name} can't be reached by wave {hall.waves[wave].name}, "
          + "which enters at {cell.label()}"
      )
    }
  }

  messages
}

// Returns a message for each gate that no wave can reach, and that no passenger is bound for.
pub fn unused_and_unreachable(hall: Plan, routes: [Route]) -> List<Text> {
  var messages = List<Text>()
  for gate, way in routes {
    if hall.connections.any(each => each.gate == gate) { continue }
    if way.walks.any(walk => walk is :meters(_)) { continue }
    messages.push("gate {hall.gates[gate].name} can't be reached by any wave, but nobody needs it")
  }

  messages
}
