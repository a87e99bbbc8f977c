const sample = """
  wave UA12 at a from 10:00 to 10:08 B2=40 B1=25  // Gates may come later.
  gate B1 at A closes 10:20
  gate B2 at a closes 24:30
  door side at é
  floor
  #aa.
   #.éA
  """

fn mistake_in(text: Str) -> Text {
  _ = parse(text) catch e { return "{e.line}: {e.message}" }
  "none"
}

fn mistake_after(from: Str, to: Str) -> Text { mistake_in(sample.replace(from, to)) }

test "a plan's declarations are read" {
  plan = parse(sample)
  expect plan.waves == [Wave { name: "UA12", place: 0, from: 600 * 80, until: 608 * 80 }]
  expect plan.gates == [
    Gate { name: "B1", place: 1, closes: 620 * 80 },
    Gate { name: "B2", place: 0, closes: 1470 * 80 },
  ]
  expect plan.connections == [
    Connection { wave: 0, gate: 1, passengers: 40 },
    Connection { wave: 0, gate: 0, passengers: 25 },
  ]
  expect plan.doors == [Door { name: "side", place: 2, is_open: false }]
  expect plan.places[0].cells == [Cell { x: 1, y: 0 }, Cell { x: 2, y: 0 }]
}

test "spaces, shut doors and the end of a short row are wall" {
  grid = parse(sample).floor
  expect (grid.width, grid.height) == (5, 2)
  expect List.filled_by(5, x => grid.is_open(x, 0)) == [false, true, true, true, false]
  expect List.filled_by(5, x => grid.is_open(x, 1)) == [false, false, true, false, true]
}

test "a door that's marked open is read as open, and is floor" {
  plan = parse(sample.replace("at é", "at é open  // Staffed all day."))
  expect plan.doors == [Door { name: "side", place: 2, is_open: true }]
  expect List.filled_by(5, x => plan.floor.is_open(x, 1)) == [false, false, true, true, true]
}

test "nothing but open may follow a door's mark" {
  ending = each("ajar", "Open", "shut", "open open", "open now")
  expect mistake_after("at é", "at é {ending}") == "4: only `open` may follow a door's mark"
}

test "a door that's marked open needs a name and a mark of its own, like any other" {
  expect mistake_after("door side", "door side at 1 open\ndoor side")
    == "5: there's already a door named side"
  expect mistake_after("at é", "at A open")
    == "4: a door needs a mark of its own, but line 2 uses A too"
  expect mistake_after("door side", "door back at 1 open\ndoor side")
    == "4: 1 isn't drawn on the floor"
}

test "a file saved on Windows reads the same" {
  expect parse("\u{feff}{sample.replace("\n", "\r\n")}\r\n\r\n") == parse(sample)
}

test "a mistake in a declaration is reported with its line" {
  expect mistake_after("closes 10:20", "10:20") == "2: expected `gate NAME at MARK closes HH:MM`"
  expect mistake_after("10:20", "10.20") == "2: 10.20 isn't a time such as 09:30"
  expect mistake_after("10:08", "00:08")
    == "1: the wave ends before it starts; write 00:10 as 24:10"
  expect mistake_after("gate B2", "gate B1") == "3: there's already a gate named B1"
  expect mistake_after("B2=40", "B3=40") == "1: there's no gate named B3"
  expect mistake_after("B2=40", "B1=40") == "1: B1 is listed twice"
  expect mistake_after("B2=40", "B2") == "1: expected GATE=COUNT, but found B2"
  expect mistake_after("at A", "at AB") == "2: a mark is one character, but AB is longer"
  expect mistake_after("at A", "at #") == "2: # can't be a mark, since it draws walls or floor"
  expect mistake_after("at é", "at A") == "4: a door needs a mark of its own, but line 2 uses A too"
  expect mistake_after("side", "\u{1b}[2J") == "4: the line has a control character"
}

test "a count is checked where it's read" {
  count = each("0", "-1", "1.5", "", "1000001", "99999999999999999999")
  expect mistake_after("=40", "={count}") == "1: B2={count} needs a count from 1 to 1,000,000"
}

test "a mistake in the floor is reported with its line" {
  expect mistake_after("#aa.", "#aaZ") == "6: no gate, wave or door is at the `Z` in column 4"
  expect mistake_after("éA", "é.") == "2: A isn't drawn on the floor"
  expect mistake_after("#aa.\n #.éA", "") == "5: the floor has no rows"
  expect mistake_after("#aa.", "{"#".repeat(4001)}{"\n".repeat(3998)}")
    == "5: the floor has more than 16,000,000 cells"
  expect mistake_in("floor\n.") == "1: the plan needs at least one wave above its floor"
  expect mistake_in("") == "1: the plan needs a line that says `floor`, and then the grid"
}

test "a damaged plan is read or refused, and never panics" (position: u16, new_byte: u8?) {
  var damaged = copy sample.bytes
  index = Int(position) % damaged.size
  if new_byte is some(byte) { damaged[index] = byte } else { damaged.truncate(index) }
  _ = mistake_in(damaged.utf8_lossy())
}
