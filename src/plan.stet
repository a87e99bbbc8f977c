// What a planner supplies: a floor, and the gates, arrival waves and doors on it.
import ./clock { Tick, ticks_per_minute }
import ./floor { Cell, Floor }

// The upper limit keeps every count of fractions of a person far from overflow.
pub type Passengers = Int where 1 <= it <= 1_000_000

// All the cells that are drawn with one character.
pub data Place { mark: Char, cells: List<Cell> }

// Each `place`, `wave` and `gate` is a position in the Plan's list of those.
pub data Gate { name: Text, place: Size, closes: Tick }
pub data Wave { name: Text, place: Size, from: Tick, until: Tick } where from <= until

// A door's cells are floor while it's open, and otherwise wall.
pub data Door { name: Text, place: Size, is_open: Bool }

// The passengers of one wave who are bound for one gate.
pub data Connection { wave: Size, gate: Size, passengers: Passengers }

pub data Plan {
  floor: Floor,
  places: List<Place> = [],
  gates: List<Gate> = [],
  waves: List<Wave> = [],
  connections: List<Connection> = [],
  doors: List<Door> = [],
}

// A run lasts from the first wave until the last gate that any passenger needs has closed.
pub fn Plan.period(self) -> (Tick, Tick) {
  claim every each in @connections { @gates[each.gate].closes <= result.1 }

  start = @waves.map(wave => wave.from).min() else panic("a plan has a wave")
  var end = start
  for each in @connections { end = max(end, @gates[each.gate].closes) }
  (start, end)
}

const midnight_hint = "; write 00:10 as 24:10"

// A gate that closes longer than this before a wave starts was probably meant for the next day.
const half_a_day = 12 * 60 * ticks_per_minute

// Returns a message for each connection whose gate has closed by the time that its wave starts.
pub fn Plan.closed_gates(self) -> List<Text> {
  claim result.size
    == @connections.count(each => @gates[each.gate].closes <= @waves[each.wave].from)

  var messages = List<Text>()
  for each in @connections {
    (gate, wave) = (@gates[each.gate], @waves[each.wave])
    if gate.closes > wave.from { continue }
    hint = if wave.from - gate.closes > half_a_day { midnight_hint } else { "" }
    messages.push(
      "gate {gate.name} closes at {clock.text(gate.closes)}, "
        + "but wave {wave.name} only starts at {clock.text(wave.from)}{hint}"
    )
  }

  messages
}

// A wave that starts longer than this before its gate closes was probably meant for the next day.
const longest_layover = 20 * 60 * ticks_per_minute

// Returns a message for each connection whose gate closes over 20 hours after its wave starts.
pub fn Plan.early_waves(self) -> List<Text> {
  claim result.size
    == @connections.count(each => @gates[each.gate].closes - @waves[each.wave].from > 20 * 60 * 80)

  var messages = List<Text>()
  for each in @connections {
    (gate, wave) = (@gates[each.gate], @waves[each.wave])
    if gate.closes - wave.from <= longest_layover { continue }
    messages.push(
      "wave {wave.name} starts at {clock.text(wave.from)}, "
        + "but gate {gate.name} only closes at {clock.text(gate.closes)}{midnight_hint}"
    )
  }

  messages
}

// Turns a door into ordinary floor.
pub fn Plan.remove_door(edit self, door: Size) {
  for cell in @places[@doors[door].place].cells { @floor.open_cell(cell) }
  _ = @doors.remove(door)
}

// Returns the plan with one door shut if it's open, or opened if it's shut.
pub fn Plan.with_door_switched(self, door: Size) -> Plan {
  spec cells = @places[@doors[door].place].cells
  claim every x: Int, y: Int {
    result.floor.is_floor(x, y)
      == if cells.any(cell => cell.x == x and cell.y == y) {
        not @doors[door].is_open
      } else {
        @floor.is_floor(x, y)
      }
  }

  claim identical(result, Plan { ..self, floor: result.floor, doors: result.doors })

  var changed = copy self
  opens = not @doors[door].is_open
  for done, cell in @places[@doors[door].place].cells {
    invariant every x: Int, y: Int {
      changed.floor.is_floor(x, y)
        == if cells[..done].any(each => each.x == x and each.y == y) {
          opens
        } else {
          @floor.is_floor(x, y)
        }
    }

    if opens { changed.floor.open_cell(cell) } else { changed.floor.shut_cell(cell) }
  }

  changed.doors[door].is_open = opens
  changed
}
