// Generated floors and plans, for the tests of several modules.
import random
import ./crowd { Crowd }
import ./crowding { Densities }
import ./distance { SlowCell, meter, slowest_pace }
import ./floor { Cell, Floor, neighbors }
import ./plan { Plan }
import ./route

// A floor on which each cell has this chance of being wall, unless it's one of `kept_open`.
pub fn scattered_walls(
  edit rng: random.Rng,
  width: Size,
  height: Size,
  wall_percent: Int,
  kept_open: [Cell],
) -> Floor {
  var grid = Floor(width, height)
  for y in 0..height {
    for x in 0..width {
      if rng.below(100) >= wall_percent { grid.open_cell(Cell { x, y }) }
    }
  }

  for cell in kept_open { grid.open_cell(cell) }
  grid
}

// Cells from anywhere on a grid, which needn't all differ.
pub fn any_cells(edit rng: random.Rng, width: Size, height: Size, count: Size) -> List<Cell> {
  List.filled_by(count, _ => Cell { x: rng.below(width), y: rng.below(height) })
}

// A floor with walls that are long or thick enough to cover whole tiles and stretches. It may have
// parts that are cut off, or that only touch at a corner.
pub fn any_building(edit rng: random.Rng, width: Size, height: Size) -> Floor {
  // Either corridors are cut out of solid wall, or walls are put up in a hall.
  is_hall = rng.below(2) == 0
  var open = List.filled(width * height, is_hall)
  for _ in 0..2 + rng.below(12) {
    shapes = [
      (1 + rng.below(2 * width), 1 + rng.below(2)),
      (1 + rng.below(2), 1 + rng.below(2 * height)),
      (8 + rng.below(26), 4 + rng.below(8)),
      (4 + rng.below(8), 8 + rng.below(26)),
      (1, 1),
    ]

    (across, down) = shapes[rng.below(shapes.size)]
    (left, top) = (rng.below(width) - across / 2, rng.below(height) - down / 2)
    is_open = if rng.below(4) == 0 { is_hall } else { not is_hall }
    for y in max(top, 0)..min(top + down, height) {
      for x in max(left, 0)..min(left + across, width) { open[y * width + x] = is_open }
    }
  }

  open[rng.below(open.size)] = true
  var grid = Floor(width, height)
  for at, is_open in open {
    if is_open { grid.open_cell(Cell { x: at % width, y: at / width }) }
  }

  grid
}

pub fn open_cells(grid: Floor) -> List<Cell> {
  List
    .filled_by(grid.width * grid.height, at => Cell { x: at % grid.width, y: at / grid.width })
    .filter(cell => grid.is_open(cell.x, cell.y))
}

pub fn any_of(edit rng: random.Rng, cells: [Cell]) -> Cell { cells[rng.below(cells.size)] }

// Some of a floor's open cells, from a few to all, which are a little slow or very.
pub fn any_slow_cells(edit rng: random.Rng, grid: Floor) -> List<SlowCell> {
  (percent, slowest) = (1 + rng.below(100), [2 * meter, 16 * meter, slowest_pace][rng.below(3)])
  var slow = List<SlowCell>()
  for cell in open_cells(grid) {
    if rng.below(100) < percent {
      slow.push(SlowCell { cell, pace: u16(rng.between(meter, slowest)) })
    }
  }

  slow
}

// The cells that can be walked to from any of these, a step to the side at a time.
pub fn flooded(grid: Floor, from: [Cell]) -> Set<Cell> {
  var found = Set.of(from), frontier = copy from
  while frontier.pop() is some(cell) {
    for (x, y) in neighbors(cell.x, cell.y) {
      if not grid.is_open(x, y) or found.has(Cell { x, y }) { continue }
      found.add(Cell { x, y })
      frontier.push(Cell { x, y })
    }
  }

  found
}

// The text of a small plan with two gates, two waves and up to ten doors, named D0, D1 and so on.
// Its gates may be cut off. It runs for one to five minutes, and is often jammed.
pub fn any_plan(edit rng: random.Rng, door_count: Size) -> Text {
  (width, height) = (5 + rng.below(14), 4 + rng.below(6))
  grid = any_building(edit rng, width, height)
  var rows = List.filled_by(height, y => {
    List.filled_by(width, x => if grid.is_open(x, y) { '.' } else { '#' })
  })

  // Marks go on open cells as long as there are any, and doors in the walls.
  var cells = List.filled_by(width * height, at => Cell { x: at % width, y: at / width })
  rng.shuffle(edit cells)
  cells.sort_by(cell => not grid.is_open(cell.x, cell.y))
  for at, mark in ['A', 'B', 'a', 'b', 'A', 'a'] { rows[cells[at].y][cells[at].x] = mark }
  var text = ""
  for door in 0..door_count {
    cell = cells[cells.size - 1 - door]
    rows[cell.y][cell.x] = Char(u8(48 + door))
    text.add("door D{door} at {door}\n")
  }

  for gate in ["A", "B"] {
    text.add("gate {gate} at {gate} closes 0:0{1 + rng.below(5)}\n")
  }

  for wave in ["a", "b"] {
    text.add("wave {wave} at {wave} from 0:00 to 0:0{rng.below(3)}")
    text.add(" A={1 + rng.below(150)} B={1 + rng.below(150)}\n")
  }

  text.add("floor\n")
  for row in rows { text.add(row.map(symbol => "{symbol}").join("") + "\n") }
  text
}

// The text of a plan of three rooms, with up to six doors that are named as in `any_plan`. They're
// in the two walls between the rooms, which may have no other gap.
pub fn any_rooms(edit rng: random.Rng, door_count: Size) -> Text {
  var text = "", walls: [List<Text>; 2] = [List.filled(7, "##"), List.filled(7, "##")]
  for door in 0..door_count {
    walls[rng.below(2)][door] = if rng.below(2) == 0 { "{door}#" } else { "{door}{door}" }
    text.add("door D{door} at {door}\n")
  }

  for edit wall in walls {
    if rng.below(3) == 0 { wall[6] = ".#" }
    rng.shuffle(edit wall)
  }

  room = ".".repeat(11)
  text + """
    gate A at A closes 0:0{1 + rng.below(3)}
    gate B at B closes 0:0{1 + rng.below(3)}
    wave a at a from 0:00 to 0:0{rng.below(2)} A={1 + rng.below(150)} B={1 + rng.below(150)}
    floor
    aaa{room}
    {walls[0].join("")}
    {room}..A
    {walls[1].join("")}
    BB.{room}
    """
}

// Adds `open` to the lines of these doors, in a text from `any_plan` or `any_rooms`.
pub fn marked_open(take text: Text, doors: [Size]) -> Text {
  for door in doors {
    text = text.replace("D{door} at {door}\n", "D{door} at {door} open\n")
  }

  text
}

// People in some of a plan's open cells, marked or not, often at the edge of a shade.
pub fn any_densities(edit rng: random.Rng, hall: Plan) -> Densities {
  var walkers = Crowd(hall, route.to_each_gate(hall))
  percent_occupied = 1 + rng.below(100)
  for cell in open_cells(hall.floor) {
    if rng.below(100) >= percent_occupied { continue }
    edges = [10, 100, 500, 1000, 2000, 3000, 4000, 5000, 1 + rng.below(5000)]
    walkers.add(cell, 0, u16(edges[rng.below(edges.size)] - rng.below(2)))
  }

  Densities.of(walkers)
}

// The `floor` part of a plan, in any of the eight turns and mirror images of these rows.
pub fn any_way_up(edit rng: random.Rng, rows: [Text]) -> Text {
  width = rows.map(row => row.size).max() else panic("a floor has a row")
  var grid = rows.map(row => row.pad_end(width, '#').char_list())
  if rng.below(2) == 0 { grid.reverse() }
  if rng.below(2) == 0 { grid = grid.map(row => row.reversed()) }
  if rng.below(2) == 0 { grid = List.filled_by(width, x => grid.map(row => row[x])) }
  "floor\n" + grid.map(row => row.map(symbol => "{symbol}").join("")).join("\n")
}

pub fn repeated(row: Str, count: Size) -> List<Text> { List.filled_by(count, _ => "{row}") }
