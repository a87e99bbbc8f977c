// Sorts a gate's passengers into streams, by the kind of way that they have to it.
import ./aisles { Aisles }
import ./distance { Field, meter }
import ./floor { Cell, neighbors }
import ./plan { Place }
import ./steering { Approach, HeadingMap }
import ./tiles { Tiling }

// A wide way has at least this many meters between its walls, all along.
const wide_way = 10

// On a shorter walk than this, people from a narrow entrance would lose too much by swinging wide.
const long_walk = 25 * meter

// The passengers who follow the same signs, because they have one kind of way to one gate. A gate
// has up to three streams. Each place is a position in the plan's `places`.
pub data Stream { gate_place: Size, entrance_places: List<Size>, approach: Approach }

// `field` has the distances to the stream's gate.
pub fn Stream.headings(self, places: [Place], tiling: Tiling, field: Field) -> HeadingMap {
  entrances = @entrance_places.flat_map(place => places[place].cells)
  steering.headings(tiling, field, @approach, entrances, places[@gate_place].cells)
}

// Returns the streams from these entrances to a gate. `field` has the distances to it.
pub fn all_to(
  gate_place: Size,
  entrance_places: [Size],
  places: [Place],
  tiling: Tiling,
  field: Field,
) -> List<Stream> {
  ahead = Aisles(tiling, field, places[gate_place].cells)
  entrance_places
    .group_by(place => approach_from(places[place].cells, field, ahead))
    .map((approach, alike) => Stream { gate_place, entrance_places: alike, approach })
}

fn approach_from(entrance: [Cell], field: Field, ahead: Aisles) -> Approach {
  if ahead.serve(entrance) { :straight } else if is_wide(entrance, field) { :wide } else { :narrow }
}

// Follows the way from an entrance's farthest cell. The entrance and the gate may be narrow.
fn is_wide(entrance: [Cell], field: Field) -> Bool {
  start = entrance.max_by(cell => field.get(cell.x, cell.y) else u32.max_value())
    else panic("an entrance has a cell")
  length = field.get(start.x, start.y) else return false
  if entrance.size < wide_way and length < long_walk { return false }

  own = Set.of(entrance)
  var x = Int(start.x), y = Int(start.y)
  while field.get(x, y) is some(distance) and distance > 0 {
    if not own.has(Cell { x, y }) and not has_room(field, x, y) { return false }
    around = neighbors(x, y)
    (x, y) = around.min_by(next => field.get(next.0, next.1) else distance)
      else panic("a cell has neighbors")
  }

  true
}

// Whether a cell's row and its column both have a wide way's width of floor around it.
fn has_room(field: Field, x: Int, y: Int) -> Bool {
  across = open_run(field, x, y, -1, 0) + 1 + open_run(field, x, y, 1, 0)
  down = open_run(field, x, y, 0, -1) + 1 + open_run(field, x, y, 0, 1)
  min(across, down) >= wide_way
}

// How many open cells follow a cell in one direction, counting no farther than `wide_way`.
fn open_run(field: Field, x: Int, y: Int, across: Int, down: Int) -> Int {
  for steps in 1..=wide_way {
    if field.get(x + steps * across, y + steps * down) is none { return steps - 1 }
  }

  wide_way
}
