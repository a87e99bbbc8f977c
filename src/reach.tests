import ./plan_file
import ./route

const two_waves = """
  gate B1 at A closes 10:05
  wave one at a from 10:00 to 10:01 B1=20
  wave two at b from 10:00 to 10:01 B1=20
  floor

  """

fn stranded_on(grid: Str) -> List<Text> {
  hall = plan_file.parse(two_waves + grid)
  stranded(hall, route.to_each_gate(hall).walks)
}

test "a wave's walk is measured from its farthest cell" {
  hall = plan_file.parse(two_waves + "aa....A..b")
  expect route.to_each_gate(hall).walks[0] == [:meters(6), :meters(3)]
  expect stranded_on("aa....A..b") == []
}

test "only the wave that's walled off is stranded" {
  expect stranded_on("a.A#b")
    == ["gate B1 can't be reached by wave two, which enters at column 5, row 1"]
}

test "a wave is stranded if just one cell of its entrance is walled off" {
  expect stranded_on("a#aAb")
    == ["gate B1 can't be reached by wave one, which enters at column 1, row 1"]
}

test "one open cell of a gate is enough" { expect stranded_on("A#aAb") == [] }
