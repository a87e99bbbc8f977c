// The grid that people walk on. A cell is one meter square.

// With more cells than this, the longest possible walk wouldn't fit in a 32-bit distance.
pub const max_cells = 16_000_000

// Counts from the top left corner, which is (0, 0).
pub data Cell { x: Size, y: Size }

// People count columns and rows from 1.
pub fn Cell.label(self) -> Text { "column {@x + 1}, row {@y + 1}" }

// Left, right, above and below.
pub fn neighbors(x: Int, y: Int) -> [(Int, Int); 4] {
  [(x - 1, y), (x + 1, y), (x, y - 1), (x, y + 1)]
}

pub type Floor { pub readonly width: Size, pub readonly height: Size, open: List<Bool> }

// Returns a floor that's all wall.
pub fn Floor.new(width: Size, height: Size) -> Floor {
  require width * height <= max_cells

  Floor { width, height, open: List.filled(width * height, false) }
}

pub fn Floor.open_cell(edit self, cell: Cell) {
  require cell.x < @width, cell.y < @height

  @open[cell.y * @width + cell.x] = true
}

// Everything beyond the grid counts as wall.
pub fn Floor.is_open(self, x: Int, y: Int) -> Bool {
  0 <= x < @width and 0 <= y < @height and @open[y * @width + x]
}

// Whether any cell is open in a rectangle, which starts inside the grid and may run past it.
pub fn Floor.has_open_cell(self, corner: Cell, across: Size, down: Size) -> Bool {
  for y in corner.y..min(corner.y + down, @height) {
    if @open[y * @width..][corner.x..min(corner.x + across, @width)].has(true) { return true }
  }

  false
}
