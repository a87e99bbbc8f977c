// Draws a crowding map in characters.
import ./crowding { Densities, jammed }
import ./floor { Cell }
import ./plan { Plan }

pub type Columns = Int where it >= 1

const legend = "People per m², at least:  · 0.1  ░ 1  ▒ 2  ▓ 3  █ 4"

table shade(amount: u16) -> Char? {
  0..=99      => none
  100..=999   => '·'
  1000..=1999 => '░'
  2000..=2999 => '▒'
  3000..=3999 => '▓'
  else        => '█'
}

// If the floor is wider than `columns`, each character stands for a square of cells.
pub fn draw(title: Str, hall: Plan, densities: Densities, columns: Columns) -> Text {
  scale = hall.floor.width.ceil_div(columns)
  var marks = Map<(Int, Int), Char>()
  for place in hall.places {
    for cell in place.cells { marks[(cell.x / scale, cell.y / scale)] = place.mark }
  }

  var out = if scale == 1 {
    "{title}\n"
  } else {
    "{title}, with {scale} by {scale} m to a character\n"
  }

  for row in 0..hall.floor.height.ceil_div(scale) {
    var line = ""
    for column in 0..hall.floor.width.ceil_div(scale) {
      corner = Cell { x: column * scale, y: row * scale }
      line.push_char(symbol(hall, densities, corner, scale, marks.get((column, row))))
    }

    out.add("{line.trim_end()}\n")
  }

  "{out}{legend}\n"
}

// A square shows its most crowded cell, so that shrinking a map can't average a jam away. A mark
// shows in its place, unless that would hide a jam.
fn symbol(hall: Plan, densities: Densities, corner: Cell, scale: Size, mark: Char?) -> Char {
  var fullest: u16 = 0, has_wall = false
  for y in corner.y..min(corner.y + scale, hall.floor.height) {
    for x in corner.x..min(corner.x + scale, hall.floor.width) {
      fullest = max(fullest, densities.at(Cell { x, y }))
      if not hall.floor.is_open(x, y) { has_wall = true }
    }
  }

  if fullest < jammed and mark is some(shown) { return shown }
  shade(fullest) else if has_wall { '#' } else { ' ' }
}
