import ./plan { Connection, Gate, Place, Plan, Wave }
import ./route

fn open_floor() -> Floor {
  var grid = Floor(20, 3)
  for y in 0..3 {
    for x in 0..19 { grid.open_cell(Cell { x, y }) }
  }

  grid
}

// Records a crowd that has these amounts in row 1, by column.
fn History.see(edit self, now: Tick, amounts: [(Size, u16)]) {
  hall = Plan {
    floor: open_floor(),
    places: [Place { mark: 'A', cells: [Cell { x: 0, y: 0 }] }],
    gates: [Gate { name: "", place: 0, closes: 0 }],
    waves: [Wave { name: "", place: 0, from: 0, until: 0 }],
    connections: [Connection { wave: 0, gate: 0, passengers: 1 }],
  }

  var walkers = Crowd(hall, route.to_each_gate(hall))
  for (x, amount) in amounts { walkers.add(Cell { x, y: 1 }, 0, amount) }
  @record(walkers, now)
}

test "a cell's peak is the most that it ever held, and a wall's is 0" {
  var history = History(Tiling(open_floor()))
  history.see(1, [(17, 300), (18, 1999)])
  history.see(2, [(17, 700), (18, 5)])
  expect [16, 17, 18, 19].map(x => history.peaks.at(Cell { x, y: 1 })) == [0, 700, 1999, 0]
  expect history.jams(open_floor()) == []
}

test "jammed cells that touch are one jam, even across tiles, and the worst comes first" {
  var history = History(Tiling(open_floor()))
  history.see(10, [(2, 2000), (7, 4000), (8, 1000)])
  history.see(11, [(7, 1000), (8, 3000)])
  history.see(12, [(8, 3000)])
  history.see(13, [(8, 1000)])
  expect history.jams(open_floor()) == [
    Jam { center: Cell { x: 8, y: 1 }, from: 10, until: 12, area: 2, peak: 4000, load: 10_000 },
    Jam { center: Cell { x: 2, y: 1 }, from: 10, until: 10, area: 1, peak: 2000, load: 2000 },
  ]
}
