// Which waves can reach which gates, and the messages about those that can't.
import ./distance { Field, meter }
import ./floor { Cell }
import ./plan { Connection, Gate, Plan, Wave }

// The walk from a place to a gate: from its farthest cell, or else a cell that has no way there.
pub type Walk = meters(Int) | cut_off(Cell)

// By gate, and then by wave.
pub type Walks = List<List<Walk>>

// Whether every cell of a wave's entrance has a way to a gate.
pub spec fn can_reach(hall: Plan, wave: Wave, gate: Gate) -> Bool {
  every cell in cells_of(hall, wave.place) {
    hall.floor.has_way(cells_of(hall, gate.place), cell.x, cell.y)
  }
}

spec fn cells_of(hall: Plan, place: Size) -> [Cell] {
  if place < hall.places.size { hall.places[place].cells } else { [] }
}

// Whether these are the walks to a gate, with `cut_off` for just the waves that can't reach it.
pub spec fn are_walks_to(hall: Plan, gate: Gate, walks: [Walk]) -> Bool {
  walks.size == hall.waves.size
    and every at, wave in hall.waves { (walks[at] is :meters(_)) == can_reach(hall, wave, gate) }
}

pub spec fn are_walks_of(hall: Plan, walks: Walks) -> Bool {
  walks.size == hall.gates.size
    and every at, gate in hall.gates { are_walks_to(hall, gate, walks[at]) }
}

pub spec fn can_all_reach(hall: Plan) -> Bool {
  every each in hall.connections {
    each.wave < hall.waves.size
      and each.gate < hall.gates.size
      and can_reach(hall, hall.waves[each.wave], hall.gates[each.gate])
  }
}

// People may enter by any of an entrance's cells, so all of them need a way to the gate.
pub fn walk_from(cells: [Cell], field: Field) -> Walk {
  claim (result is :meters(_)) == every cell in cells { field.reaches(cell.x, cell.y) }

  var longest = 0
  for cell in cells {
    distance = field.get(cell.x, cell.y) else return :cut_off(cell)
    longest = max(longest, distance)
  }

  :meters((longest + meter / 2) / meter)
}

// Returns a message for each connection whose passengers can't reach their gate.
pub fn stranded(hall: Plan, walks: Walks) -> List<Text> {
  claim result.size == hall.connections.count(each => walks[each.gate][each.wave] is :cut_off(_))
  claim if are_walks_of(hall, walks) { result.is_empty() == can_all_reach(hall) }

  var messages = List<Text>()
  for Connection { wave, gate, .. } in hall.connections {
    if walks[gate][wave] is :cut_off(cell) {
      messages.push(
        "gate {hall.gates[gate].name} can't be reached by wave {hall.waves[wave].name}, "
          + "which enters at {cell.label()}"
      )
    }
  }

  messages
}

// Returns a message for each gate that no wave can reach, and that no passenger is bound for.
pub fn unused_and_unreachable(hall: Plan, walks: Walks) -> List<Text> {
  var messages = List<Text>()
  for gate, to_gate in walks {
    if hall.connections.any(each => each.gate == gate) { continue }
    if to_gate.any(walk => walk is :meters(_)) { continue }
    messages.push("gate {hall.gates[gate].name} can't be reached by any wave, but nobody needs it")
  }

  messages
}
