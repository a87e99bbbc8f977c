// The grid that people walk on. A cell is one meter square.

// With more cells than this, the longest possible walk wouldn't fit in a 32-bit distance.
pub const max_cells = 16_000_000

// Counts from the top left corner, which is (0, 0).
pub data Cell { x: Size, y: Size }

// People count columns and rows from 1.
pub fn Cell.label(self) -> Text { "column {@x + 1}, row {@y + 1}" }

// Left, right, above and below.
pub fn neighbors(x: Int, y: Int) -> [(Int, Int); 4] {
  [(x - 1, y), (x + 1, y), (x, y - 1), (x, y + 1)]
}

pub type Floor { pub readonly width: Size, pub readonly height: Size, open: List<Bool> }
  claim @open.size == @width * @height

// Returns a floor that's all wall.
pub fn Floor.new(width: Size, height: Size) -> Floor {
  require width * height <= max_cells

  Floor { width, height, open: List.filled(width * height, false) }
}

pub fn Floor.open_cell(edit self, cell: Cell) {
  require cell.x < @width, cell.y < @height
  claim every x: Int, y: Int {
    @is_floor(x, y) == ((old self).is_floor(x, y) or (x == cell.x and y == cell.y))
  }

  @open[cell.y * @width + cell.x] = true
}

pub fn Floor.shut_cell(edit self, cell: Cell) {
  require cell.x < @width, cell.y < @height
  claim every x: Int, y: Int {
    @is_floor(x, y) == ((old self).is_floor(x, y) and not (x == cell.x and y == cell.y))
  }

  @open[cell.y * @width + cell.x] = false
}

// Everything beyond the grid counts as wall.
pub spec fn Floor.is_floor(self, x: Int, y: Int) -> Bool {
  0 <= x < @width and 0 <= y < @height and @open.get(y * @width + x) == true
}

pub fn Floor.is_open(self, x: Int, y: Int) -> Bool {
  claim result == @is_floor(x, y)

  0 <= x < @width and 0 <= y < @height and @open[y * @width + x]
}

// Whether any cell is open in a rectangle, which starts inside the grid and may run past it.
pub fn Floor.has_open_cell(self, corner: Cell, across: Size, down: Size) -> Bool {
  for y in corner.y..min(corner.y + down, @height) {
    if @open[y * @width..][corner.x..min(corner.x + across, @width)].has(true) { return true }
  }

  false
}

// Whether one of these cells is at most so many steps away. A step is to an open cell that shares a
// side, so it's never through a wall, or between two that meet at a corner.
pub spec fn Floor.is_within(self, goal: [Cell], x: Int, y: Int, steps: Int) -> Bool {
  decreases steps + 1

  if steps < 0 or not @is_floor(x, y) { return false }
  if any cell in goal { cell.x == x and cell.y == y } { return true }
  @is_within(goal, x - 1, y, steps - 1)
    or @is_within(goal, x + 1, y, steps - 1)
    or @is_within(goal, x, y - 1, steps - 1)
    or @is_within(goal, x, y + 1, steps - 1)
}

// Unlike an Int's, this count has no limit.
pub spec data Steps { count: Int }

pub spec fn Floor.has_way(self, goal: [Cell], x: Int, y: Int) -> Bool {
  any steps: Steps { @is_within(goal, x, y, steps.count) }
}
