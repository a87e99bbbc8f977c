// Draws the crowding maps as one SVG picture, which shows every cell of the floor.
import markup
import ./crowding { jammed }
import ./floor { Cell, Floor }
import ./study { CrowdingMap }

// The picture's layout, in pixels.
const map_width = 960
const largest_cell = 24
const margin = 20
const line_height = 30

const wall_color = "#39424e"

// A cell has the last of these whose `least` it reaches, in thousandths of a person.
table Shade | least: Int | label: Str | color: Str {
  empty     | 0          | "0"        | "#ffffff"
  trace     | 10         | "0.01"     | "#e8f1f8"
  light     | 100        | "0.1"      | "#bcd9ec"
  steady    | 500        | "0.5"      | "#7fb6d9"
  slowed    | 1000       | "1"        | "#fcd770"
  jammed    | 2000       | "2"        | "#f59a42"
  packed    | 3000       | "3"        | "#dd4b2f"
  crushed   | 4000       | "4"        | "#97122b"
}

pub fn svg(maps: [CrowdingMap]) -> Text {
  var parts: List<Html> = [legend()], top = margin + line_height
  for map in maps {
    parts.push(panel(map, top))
    grid = map.hall.floor
    top += line_height + (grid.height * drawn_width(grid)).ceil_div(grid.width) + margin
  }

  width = map_width + 2 * margin
  picture: Html = """
    <svg xmlns="http://www.w3.org/2000/svg" width="{width}" height="{top}" font-family="sans-serif" font-size="14">
    <rect width="{width}" height="{top}" fill="#f4f4f1"/>
    {parts}</svg>

    """
  picture.xml()
}

fn drawn_width(grid: Floor) -> Int { min(map_width, grid.width * largest_cell) }

fn legend() -> Html {
  var keys = List<Html>()
  for index, shade in Shade.all {
    left = margin + 190 + 70 * index
    keys.push("""
      <rect x="{left}" y="{margin}" width="16" height="16" fill="{shade.color}"/><text x="{left + 21}" y="{margin + 13}">{shade.label}</text>

      """)
  }

  "<text x='{margin}' y='{margin + 13}'>People per m², at least:</text>\n{keys}"
}

// One map under its title. Jams are drawn last, so that no mark can hide one.
fn panel(map: CrowdingMap, top: Int) -> Html {
  grid = map.hall.floor
  scale = F64(drawn_width(grid)) / F64(grid.width)
  var calm = List<Html>(), jams = List<Html>()
  calm.push("<rect width='{grid.width}' height='{grid.height}' fill='{wall_color}'/>\n")
  for index, outline in outlines(map) {
    if outline.is_empty() { continue }
    shade = Shade.all[index]
    edit layers = if shade.least < jammed { calm } else { jams }
    layers.push("<path fill='{shade.color}' d='{outline}'/>\n")
  }

  map_top = top + line_height
  """
    <text x="{margin}" y="{map_top - 8}" font-size="16" font-weight="bold">{map.title}</text>
    {in_cells(calm, scale, map_top)}{labels(map, scale, map_top)}{in_cells(jams, scale, map_top)}
    """
}

// Places shapes whose unit is one cell.
fn in_cells(shapes: List<Html>, scale: F64, top: Int) -> Html {
  """
    <g transform="translate({margin} {top}) scale({scale})" shape-rendering="crispEdges">
    {shapes}</g>

    """
}

fn shade_at(map: CrowdingMap, x: Size, y: Size) -> Size? {
  if not map.hall.floor.is_open(x, y) { return none }
  amount = map.densities.at(Cell { x, y })
  Shade.all.find_last_where(shade => shade.least <= amount)
}

// Returns a path for each shade, with a rectangle for each run of its cells along a row.
fn outlines(map: CrowdingMap) -> List<Text> {
  grid = map.hall.floor
  var paths = List.filled_by(Shade.all.size, _ => Text.new())
  for y in 0..grid.height {
    var start: Size = 0
    for x in 1..=grid.width {
      shade = shade_at(map, start, y)
      if shade_at(map, x, y) == shade { continue }
      if shade is some(index) { paths[index].add("M{start} {y}H{x}v1H{start}z") }
      start = x
    }
  }

  paths
}

// Each place's mark, in a disc on its middle cell.
fn labels(map: CrowdingMap, scale: F64, top: Int) -> List<Html> {
  var discs = List<Html>()
  for place in map.hall.places {
    cell = place.cells[place.cells.size / 2]
    x = (F64(margin) + (F64(cell.x) + 0.5) * scale).round()
    y = (F64(top) + (F64(cell.y) + 0.5) * scale).round()
    discs.push("""
      <circle cx="{x}" cy="{y}" r="8" fill="#14705c"/><text x="{x}" y="{y + 4.0}" font-size="11" text-anchor="middle" fill="#ffffff">{place.mark}</text>

      """)
  }

  discs
}
