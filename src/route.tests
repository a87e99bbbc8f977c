import ./plan_file

const two_waves = """
  gate B1 at A closes 10:05
  wave one at a from 10:00 to 10:01 B1=20
  wave two at b from 10:00 to 10:01 B1=20
  floor

  """

fn stranded_on(grid: Str) -> List<Text> {
  hall = plan_file.parse(two_waves + grid)
  stranded(hall, to_each_gate(hall))
}

test "a wave's walk is measured from its farthest cell" {
  hall = plan_file.parse(two_waves + "aa....A..b")
  expect to_each_gate(hall)[0].walks == [:meters(6), :meters(3)]
  expect stranded_on("aa....A..b") == []
}

test "only the wave that's walled off is stranded" {
  expect stranded_on("a.A#b")
    == ["gate B1 can't be reached by wave two, which enters at column 5, row 1"]
}

test "a wave is stranded if just one cell of its entrance is walled off" {
  expect stranded_on("a#aAb")
    == ["gate B1 can't be reached by wave one, which enters at column 1, row 1"]
}

test "one open cell of a gate is enough" { expect stranded_on("A#aAb") == [] }

fn headings_on(grid: Str, x: Size, y: Size) -> (Int, Int) {
  hall = plan_file.parse(two_waves + grid)
  (tile, lane) = Tiling(hall.floor).locate(Cell { x, y })
  headings = to_each_gate(hall)[0].headings
  (Int(headings[0][tile][lane]), Int(headings[1][tile][lane]))
}

test "headings point at the gate, and have unit length" {
  grid = "a....\n.....\n..A..\n.....\n....b"
  expect headings_on(grid, 0, 2) == (16384, 0)
  expect headings_on(grid, 2, 4) == (0, -16384)
  expect headings_on(grid, 4, 0) == (-11585, 11585)
  expect headings_on(grid, 2, 2) == (0, 0)
}

test "a heading leads around a wall, even if that's away from the gate" {
  expect headings_on("ab.\n##.\nA..", 0, 0) == (16384, 0)
}

test "halfway between two equal ways, people take one and don't stand still" {
  expect headings_on(".ab..\n.###.\n..A..", 2, 0) == (16384, 0)
}
