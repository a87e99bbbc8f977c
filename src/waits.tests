// The ticks that each cell takes, of jammed cells in a row. A fill of 0 stands for one that isn't.
fn ticks_in_a_row(fills: [u16], queuing_at_first: Size = 0) -> List<Int> {
  var row = Map<Cell, u16>()
  for x, fill in fills {
    if fill > 0 { row[Cell { x, y: 0 }] = fill }
  }

  found = paces(row, Map.of_pairs([(Cell { x: 0, y: 0 }, queuing_at_first)]))
  found.map((_, pace) => Int(pace) / meter)
}

// With 3 in a cell, half a person goes in and out in each tick.
test "a steady jam takes as long as its people take to be replaced" {
  expect ticks_in_a_row([3000, 3000, 3000]) == [6, 6, 6]
  expect ticks_in_a_row([2500, 0, 4000], queuing_at_first: 0) == [4, 8]
}

test "a packed jam is a short wait if it has few people, and a long one if more are queuing" {
  expect ticks_in_a_row([5000, 5000, 5000, 5000]) == [10, 10, 10, 10]
  expect ticks_in_a_row([5000, 5000, 0, 5000], queuing_at_first: 30_000) == [40, 40, 10]
  expect ticks_in_a_row([5000, 5000], queuing_at_first: 900_000) == [128, 128]
}

test "a jam's cells are evened out with their neighbors, and not across a wall or open floor" {
  expect ticks_in_a_row([4000, 2500, 0, 2500], queuing_at_first: 900_000) == [10, 10, 4]
}

test "going against a jam is quick, but less so for those who have a queue of their own" {
  expect [0, 10, 80, 160, 900].map(own => Int(pace_against(slowest_pace, own * person)) / meter)
    == [8, 8, 64, 128, 128]
  expect pace_against(3 * meter, 0) == meter
}
