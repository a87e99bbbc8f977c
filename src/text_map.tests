import random
import ./crowd { Crowd }
import ./plan_file
import ./route
import ./samples { any_densities, any_plan, open_cells }

fn drawn(columns: Columns) -> Text {
  hall = plan_file.parse("""
    gate G at A closes 0:01
    wave W at a from 0:00 to 0:00 G=1
    floor
    a.........A
    .......##..
    ##.........
    """)
  var walkers = Crowd(hall, route.to_each_gate(hall))
  for x, amount in [99, 100, 999, 1000, 2000, 3000, 5000] {
    walkers.add(Cell { x, y: 1 }, 0, u16(amount))
  }

  draw("Title", hall, Densities.of(walkers), columns).trim_suffix("{legend}\n")
}

test "a map shows marks, walls and each level of crowding" {
  expect drawn(each(11, 100)) == "Title\na         A\n ··░▒▓█##\n##\n"
}

test "a map that's shrunk keeps its marks and its worst crowding" {
  expect drawn(10) == "Title, with 2 by 2 m to a character\na░▓█#A\n#\n"
  expect drawn(1) == "Title, with 11 by 11 m to a character\n█\n"
}

type Width = Int where 1 <= it <= 20

test "at any width, every jam shows, and every mark that isn't in one" (columns: Width, seed: u64) {
  var rng = random.new(seed)
  hall = plan_file.parse(any_plan(edit rng, door_count: 3))
  densities = any_densities(edit rng, hall)
  rows = draw("Title", hall, densities, columns).lines()[1..].map(line => line.char_list())
  scale = hall.floor.width.ceil_div(columns)
  var jammed_squares = Set<(Int, Int)>()
  for cell in open_cells(hall.floor) {
    people = Int(densities.at(cell)) / 1000
    if people < 2 { continue }
    (column, row) = (cell.x / scale, cell.y / scale)
    expect ['▒', '▓', '█'][min(people, 4) - 2..].has(rows[row][column])
    jammed_squares.add((column, row))
  }

  for place in hall.places {
    for cell in place.cells {
      (column, row) = (cell.x / scale, cell.y / scale)
      shows_a_mark = hall.places.any(other => other.mark == rows[row][column])
      expect shows_a_mark != jammed_squares.has((column, row))
    }
  }
}
