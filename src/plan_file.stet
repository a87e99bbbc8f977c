// Reads a plan from its text: lines that declare gates, waves and doors, and then the floor.
import ./clock { Tick }
import ./floor { Cell, Floor, max_cells }
import ./plan { Connection, Door, Gate, Passengers, Place, Plan, Wave }

pub data Mistake { line: Int, message: Text }

// A wave's `GATE=COUNT`. It's resolved at the end, since the gate may be declared further down.
type Booking { line: Int, wave: Size, gate_name: Text, passengers: Passengers }

// The first use of a mark.
type Declared { line: Int, place: Size, is_door: Bool }

type Reader {
  plan: Plan = Plan { floor: Floor(0, 0) },
  line: Int = 1,
  marks: Map<Char, Declared> = Map(),
  names: Set<(Text, Text)> = Set(),
  bookings: List<Booking> = [],
}

pub fn parse(text: Str) -> Plan {
  lines = text.trim_prefix("\u{feff}").lines()
  var reader = Reader {}
  for index, line in lines {
    reader.line = index + 1
    if line.trim() == "floor" {
      reader.resolve_bookings()
      reader.read_floor(lines[index + 1..])
      return take reader.plan
    }

    reader.read_declaration(line.cut_text("//").0)
  }

  fail reader.mistake("the plan needs a line that says `floor`, and then the grid")
}

fn Reader.mistake(self, message: Str) -> Mistake { Mistake { line: @line, message } }

fn Reader.read_declaration(edit self, line: Str) {
  if line.char_list().any(c => c != '\t' and c.is_unsafe_to_print()) {
    fail @mistake("the line has a control character")
  }

  words = line.words().list()
  match words {
    [] => {}
    ["gate", name, "at", mark, "closes", time] => {
      @reserve_name("gate", name)
      gate = Gate { name, place: @declare(mark, is_door: false), closes: @time(time) }
      @plan.gates.push(gate)
    }
    ["wave", name, "at", mark, "from", start, "to", end, _, ..] => {
      @reserve_name("wave", name)
      (from, until) = (@time(start), @time(end))
      if until < from {
        fail @mistake("the wave ends before it starts; write 00:10 as 24:10")
      }

      for word in words[8..] { @read_booking(word) }
      wave = Wave { name, place: @declare(mark, is_door: false), from, until }
      @plan.waves.push(wave)
    }
    ["door", name, "at", mark] | ["door", name, "at", mark, "open"] => {
      @reserve_name("door", name)
      door = Door { name, place: @declare(mark, is_door: true), is_open: words.size == 5 }
      @plan.doors.push(door)
    }
    ["door", _, "at", _, ..] => fail @mistake("only `open` may follow a door's mark")
    ["gate", ..] => fail @mistake("expected `gate NAME at MARK closes HH:MM`")
    ["wave", ..] => fail @mistake("expected `wave NAME at MARK from HH:MM to HH:MM GATE=COUNT ...`")
    ["door", ..] => fail @mistake("expected `door NAME at MARK`")
    else => fail @mistake("expected `gate`, `wave`, `door`, or `floor` on a line of its own")
  }
}

fn Reader.reserve_name(edit self, kind: Str, name: Str) {
  key: (Text, Text) = (kind, name)
  if @names.has(key) { fail @mistake("there's already a {kind} named {name}") }
  @names.add(key)
}

fn Reader.time(self, word: Str) -> Tick {
  clock.parse(word) else fail @mistake("{word} isn't a time such as 09:30")
}

// Returns the place that a mark stands for. Gates and waves may share one, but a door has its own.
fn Reader.declare(edit self, word: Str, is_door: Bool) -> Size {
  [mark] = word.char_list() else fail @mistake("a mark is one character, but {word} is longer")
  if mark is '#' | '.' {
    fail @mistake("{mark} can't be a mark, since it draws walls or floor")
  }

  if @marks.get(mark) is some(first) {
    if is_door or first.is_door {
      fail @mistake("a door needs a mark of its own, but line {first.line} uses {mark} too")
    }

    return first.place
  }

  place = @plan.places.size
  @plan.places.push(Place { mark, cells: [] })
  @marks[mark] = Declared { line: @line, place, is_door }
  place
}

fn Reader.read_booking(edit self, word: Str) {
  (gate_name, some(digits)) =
    word.cut_last('=') else fail @mistake("expected GATE=COUNT, but found {word}")

  passengers =
    parse_passengers(digits) else fail @mistake("{word} needs a count from 1 to 1,000,000")

  @bookings.push(Booking { line: @line, wave: @plan.waves.size, gate_name, passengers })
}

fn parse_passengers(digits: Str) -> Passengers? { Passengers.of(try digits.parse_digits(10)) }

fn Reader.resolve_bookings(edit self) {
  var booked = Set<(Size, Size)>()
  for Booking { line, wave, gate_name, passengers } in @bookings {
    gate = @plan.gates.find_where(each => each.name == gate_name)
      else fail Mistake { line, message: "there's no gate named {gate_name}" }

    if booked.has((wave, gate)) {
      fail Mistake { line, message: "{gate_name} is listed twice" }
    }

    booked.add((wave, gate))
    @plan.connections.push(Connection { wave, gate, passengers })
  }

  if @bookings.is_empty() {
    fail @mistake("the plan needs at least one wave above its floor")
  }
}

fn Reader.read_floor(edit self, lines: [Str]) {
  rows = lines.map(line => line.trim_end())
  height = if rows.find_last_where(row => not row.is_empty()) is some(last) { last + 1 } else { 0 }
  width = rows.map(row => row.char_count()).max() else 0
  if height == 0 { fail @mistake("the floor has no rows") }
  if width > max_cells / height {
    fail @mistake("the floor has more than {max_cells.with_commas()} cells")
  }

  @plan.floor = Floor(width, height)
  for y, row in rows[..height] {
    @line += 1
    for x, symbol in row.char_list() { @read_cell(Cell { x, y }, symbol) }
  }

  for mark, declared in @marks {
    if @plan.places[declared.place].cells.is_empty() {
      fail Mistake { line: declared.line, message: "{mark} isn't drawn on the floor" }
    }
  }

  for door in @plan.doors {
    if not door.is_open { continue }
    for cell in @plan.places[door.place].cells { @plan.floor.open_cell(cell) }
  }
}

fn Reader.read_cell(edit self, cell: Cell, symbol: Char) {
  match symbol {
    '#' | ' ' => {}
    '.' => @plan.floor.open_cell(cell)
    else => {
      declared = @marks.get(symbol)
        else fail @mistake("no gate, wave or door is at the `{symbol}` in column {cell.x + 1}")

      @plan.places[declared.place].cells.push(cell)
      if not declared.is_door { @plan.floor.open_cell(cell) }
    }
  }
}
