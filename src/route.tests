import ./plan_file

const two_waves = """
  gate B1 at A closes 10:05
  wave one at a from 10:00 to 10:01 B1=20
  wave two at b from 10:00 to 10:01 B1=20
  floor

  """

fn stranded_on(grid: Str) -> List<Text> {
  hall = plan_file.parse(two_waves + grid)
  stranded(hall, to_each_gate(hall))
}

test "a wave's walk is measured from its farthest cell" {
  hall = plan_file.parse(two_waves + "aa....A..b")
  expect to_each_gate(hall).walks[0] == [:meters(6), :meters(3)]
  expect stranded_on("aa....A..b") == []
}

test "only the wave that's walled off is stranded" {
  expect stranded_on("a.A#b")
    == ["gate B1 can't be reached by wave two, which enters at column 5, row 1"]
}

test "a wave is stranded if just one cell of its entrance is walled off" {
  expect stranded_on("a#aAb")
    == ["gate B1 can't be reached by wave one, which enters at column 1, row 1"]
}

test "one open cell of a gate is enough" { expect stranded_on("A#aAb") == [] }

fn approaches_on(grid: Str) -> List<Approach> {
  routes = to_each_gate(plan_file.parse(two_waves + grid))
  routes.stream_of.map(stream => routes.streams[stream].approach)
}

test "a way is straight if all of its entrance faces the gate, and isn't end on to it" {
  expect approaches_on("aa.b\n....\nAA..") == [:straight, :narrow]
  expect approaches_on("aabb\n....\nAAA.") == [:straight, :narrow]
  expect approaches_on("aabb\n.#..\nAAAA") == [:narrow, :straight]
  expect approaches_on("aa..A..b") == [:narrow, :straight]
}

// A hall with a gap in a wall halfway, where `a` has 10 cells and `b` has one.
fn hall_with(gap: Size, length: Size) -> Text {
  half = "{".".repeat(14)}\n".repeat(length / 2)
  "{"a".repeat(10)}b\n{half}{".".repeat(gap)}\n{half}AA"
}

test "a way is wide if it has 10 m all along, unless it's a short walk from a narrow entrance" {
  expect approaches_on(hall_with(gap: 10, length: 30)) == [:wide, :wide]
  expect approaches_on(hall_with(gap: 9, length: 30)) == [:narrow, :narrow]
  expect approaches_on(hall_with(gap: 14, length: 16)) == [:wide, :narrow]
}
