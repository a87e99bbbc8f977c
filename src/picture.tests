import random
import ./plan_file
import ./samples { any_densities, any_plan, open_cells }

fn attribute(tag: Str, name: Str) -> Str {
  rest = tag.cut_text(" {name}=").1 else panic("the tag has no {name}")
  rest[1..].cut(rest[0]).0
}

fn number(digits: Str) -> Int { digits.to_int() else panic("{digits} isn't a number") }

// Paints a picture of one map in order, and returns the color that ends up in the middle of each of
// these cells.
fn painted(picture: Str, cells: [Cell]) -> Map<Cell, Text> {
  placing = picture.cut_text("translate(").1 else panic("the picture has a map")
  (left, some(rest)) = placing.cut(' ') else panic("it has a left edge")
  (top, some(scaling)) = rest.cut_text(") scale(") else panic("it has a top edge")
  scale = scaling.cut(')').0.to_float() else panic("it has a scale")
  var colors = Map<Cell, Text>()
  for tag in picture.lines() {
    if tag.starts_with("<path ") {
      for run in attribute(tag, "d").replace("v1", "").split('M').list()[1..] {
        [start, y, end, _] = run.replace("H", " ").words().list() else panic("it's a rectangle")
        for x in number(start)..number(end) {
          colors[Cell { x, y: number(y) }] = attribute(tag, "fill")
        }
      }
    } else if tag.starts_with("<circle ") {
      for cell in cells {
        across = F64(number(left) - number(attribute(tag, "cx"))) + (F64(cell.x) + 0.5) * scale
        down = F64(number(top) - number(attribute(tag, "cy"))) + (F64(cell.y) + 0.5) * scale
        if (across * across + down * down).sqrt() <= F64(number(attribute(tag, "r"))) {
          colors[cell] = "a mark"
        }
      }
    }
  }

  colors
}

table color_of(amount: u16) -> Str {
  0..=9       => "#ffffff"
  10..=99     => "#e8f1f8"
  100..=499   => "#bcd9ec"
  500..=999   => "#7fb6d9"
  1000..=1999 => "#fcd770"
  2000..=2999 => "#f59a42"
  3000..=3999 => "#dd4b2f"
  else        => "#97122b"
}

type Padding = Int where 0 <= it <= 600

test "at any scale, each cell has its color, or a mark if it isn't jammed" (
  padding: Padding,
  seed: u64,
) {
  var rng = random.new(seed)
  hall = plan_file.parse(any_plan(edit rng, door_count: 3) + "#".repeat(padding))
  densities = any_densities(edit rng, hall)
  cells = open_cells(hall.floor)
  colors = painted(svg([CrowdingMap { title: "Title", hall, densities }]), cells)
  expect colors.size == cells.size  // No wall is painted over.
  for cell in cells {
    amount = densities.at(cell)
    expect colors[cell] == color_of(amount) or (colors[cell] == "a mark" and amount < 2000)
  }
}
