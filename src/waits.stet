// How long people expect each cell of a jam to take. README.md gives the estimate in words.
import ./crowding { jammed }
import ./distance { Pace, meter, slowest_pace }
import ./floor { Cell }
import ./walking { capacity, max_flow, person }

// A jam is stagnant in places and has thin channels that flow. Left as they are, those would make
// it look much quicker than it is for most of its people. This evens them out over about 2 m.
const evening_passes = 8

// `fills` has the people in each jammed cell, and `queuing` those who are waiting to enter by a
// cell. Returns a pace for each jammed cell.
pub fn paces(fills: Map<Cell, u16>, queuing: Map<Cell, Size>) -> Map<Cell, Pace> {
  var found = Map.of_pairs(fills.map((cell, fill) => (cell, steady_pace(fill))))
  for _ in 0..evening_passes { found = evened(found) }

  // A packed cell stands still, but not for long if few are ahead. Even a one-meter gap passes a
  // person a tick. So half a jam's length, which takes people to a gap in the middle of its front,
  // takes no more ticks than it has people.
  var seen = Set<Cell>()
  for seed, _ in fills {
    if seen.has(seed) { continue }
    (cells, length) = jam_at(seed, fills, edit seen)
    people = cells.sum(cell => fills[cell] + (queuing.get(cell) else 0))
    for cell in cells {
      found[cell] = Pace(min(Int(found[cell]), 2 * people * meter / (max_flow * length)))
    }
  }

  found
}

// People who meet head on trade places, which takes no room. So a few go against a queue at about
// walking speed, which is this many times as fast as it moves with 4 in a cell.
const trading_gain = 16

// Trading passes half a person a tick. It's no help to those with this many in a queue of their
// own.
const too_many_to_trade = 160 * person

// A jammed cell's pace for those who go against it. It stays in proportion to the queue's own, so
// that they keep to where the queue flows, and has people to trade with.
pub fn pace_against(pace: Pace, own_queue: Int) -> Pace {
  claim result <= pace

  held_up = Int(pace) * min(own_queue, too_many_to_trade) / too_many_to_trade
  Pace(max(max(Int(pace) / trading_gain, held_up), meter))
}

// In a steady jam, a cell passes on what it takes in, which is a quarter of its free room in each
// tick. This is how long its people then take to be replaced.
fn steady_pace(fill: u16) -> Pace {
  require jammed <= fill <= capacity

  if fill == capacity { return slowest_pace }
  Pace(min(4 * meter * Int(fill) / (capacity - fill), slowest_pace))
}

// Gives each cell the mean of itself and its jammed neighbors.
fn evened(uneven: Map<Cell, Pace>) -> Map<Cell, Pace> {
  Map.of_pairs(uneven.map((cell, own) => {
    around = beside(cell).filter_map(other => uneven.get(other).map(pace => Int(pace)))
    (cell, Pace((own + around.sum()) / (1 + around.size)))
  }))
}

// Returns the jammed cells that are connected to the seed, and how many cells deep they reach.
fn jam_at(seed: Cell, fills: Map<Cell, u16>, edit seen: Set<Cell>) -> (List<Cell>, Size) {
  var cells: List<Cell> = [seed], done = 0, length = 0
  seen.add(seed)
  while done < cells.size {
    (first, end) = (done, cells.size)
    (done, length) = (end, length + 1)
    for at in first..end {
      for other in beside(cells[at]) {
        if not fills.has(other) or seen.has(other) { continue }
        seen.add(other)
        cells.push(other)
      }
    }
  }

  (cells, length)
}

fn beside(cell: Cell) -> List<Cell> {
  floor.neighbors(cell.x, cell.y)
    .filter(((x, y)) => x >= 0 and y >= 0)
    .map(((x, y)) => Cell { x, y })
}
