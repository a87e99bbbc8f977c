import ./crowd { Crowd }
import ./plan_file
import ./route

fn drawn(columns: Columns) -> Text {
  hall = plan_file.parse("""
    gate G at A closes 0:01
    wave W at a from 0:00 to 0:00 G=1
    floor
    a.........A
    .......##..
    ##.........
    """)
  var walkers = Crowd(hall, route.to_each_gate(hall))
  for x, amount in [99, 100, 999, 1000, 2000, 3000, 5000] {
    walkers.add(Cell { x, y: 1 }, 0, u16(amount))
  }

  draw("Title", hall, Densities.of(walkers), columns).trim_suffix("{legend}\n")
}

test "a map shows marks, walls and each level of crowding" {
  expect drawn(each(11, 100)) == "Title\na         A\n ··░▒▓█##\n##\n"
}

test "a map that's shrunk keeps its marks and its worst crowding" {
  expect drawn(10) == "Title, with 2 by 2 m to a character\na░▓█#A\n#\n"
  expect drawn(1) == "Title, with 11 by 11 m to a character\na\n"
}
