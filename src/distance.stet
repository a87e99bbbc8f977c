// The walking distance from every cell to a gate.
//
// A cell's distance comes from the three cells beside it in the next row, or in the next column. So
// a whole row can be worked out at once in vectors. The rows are swept down and up, and then the
// columns in a transposed copy, until nothing gets shorter.
import ./floor { Cell, Floor }

// Distances are in 256ths of a meter.
pub const meter = 256

const diagonal_lean: u32 = 181  // A meter divided by the square root of 2.
const wall: u32 = u32.max_value()
const unreached: u32 = wall - 1

pub type Field { rows: Lines }

// Returns none for a wall, for a cell with no way to the gate, and beyond the grid.
pub fn Field.get(self, x: Int, y: Int) -> u32? {
  if not (0 <= x < @rows.length - 2 and 0 <= y < @rows.count - 2) { return none }
  distance = @rows.cells[(y + 1) * @rows.length + x + 1]
  if distance < unreached { distance } else { none }
}

pub fn Field.new(grid: Floor, gate: [Cell]) -> Field {
  var rows = Lines(grid.height, grid.width, (y, x) => grid.is_open(x, y))
  var columns = Lines(grid.width, grid.height, (x, y) => grid.is_open(x, y))
  for cell in gate {
    rows.shorten(cell.y + 1, cell.x + 1, 0)
    columns.shorten(cell.x + 1, cell.y + 1, 0)
  }

  loop {
    have_rows_changed = rows.sweep(edit columns)
    have_columns_changed = columns.sweep(edit rows)
    if not have_rows_changed and not have_columns_changed { return Field { rows } }
  }
}

// A run of positions in a line. The default is empty.
type Span { start: u32 = u32.max_value(), end: u32 = 0 }

fn Span.is_empty(self) -> Bool { @start >= @end }

fn Span.include(edit self, other: Span) {
  @start = min(@start, other.start)
  @end = max(@end, other.end)
}

// The floor's rows or its columns, inside a border of wall. A sweep only visits the spans that have
// changed, so that a maze, which takes a sweep for each turn, isn't much slower than a hall.
type Lines {
  count: Size,
  length: Size,
  cells: List<u32>,
  unseen_by_next: List<Span>,
  unseen_by_previous: List<Span>,
  unseen_by_crossing: List<Span>,
}

fn Lines.new(inner_count: Size, inner_length: Size, is_open: fn(Int, Int) -> Bool) -> Lines {
  (count, length) = (inner_count + 2, inner_length + 2)
  var cells = List.filled(count * length, wall)
  for line in 0..inner_count {
    for at in 0..inner_length {
      if is_open(line, at) { cells[(line + 1) * length + at + 1] = unreached }
    }
  }

  Lines {
    count,
    length,
    cells,
    unseen_by_next: List.filled(count, Span {}),
    unseen_by_previous: List.filled(count, Span {}),
    unseen_by_crossing: List.filled(count, Span {}),
  }
}

fn Lines.shorten(edit self, line: Int, at: Int, distance: u32) {
  edit cell = @cells[line * @length + at]
  if distance >= cell { return }
  cell = distance
  @note_change(line, Span { start: u32(at), end: u32(at + 1) })
}

fn Lines.note_change(edit self, line: Int, changed: Span) {
  @unseen_by_next[line].include(changed)
  @unseen_by_previous[line].include(changed)
}

// Sweeps both ways, copies what changed to the crossing lines, and says whether anything did.
fn Lines.sweep(edit self, edit crossing: Lines) -> Bool {
  for line in 1..@count - 1 {
    @step(from: line, to: line + 1, replace(edit @unseen_by_next[line], Span {}))
  }

  for line in reverse 1..@count - 1 {
    @step(from: line, to: line - 1, replace(edit @unseen_by_previous[line], Span {}))
  }

  var has_changed = false
  for line in 1..@count - 1 {
    changed = replace(edit @unseen_by_crossing[line], Span {})
    for at in Int(changed.start)..Int(changed.end) {
      crossing.shorten(at, line, @cells[line * @length + at])
      has_changed = true
    }
  }

  has_changed
}

// Passes on the changes in one line to the line beside it.
fn Lines.step(edit self, from: Int, to: Int, unseen: Span) {
  if unseen.is_empty() { return }
  start = max(Int(unseen.start) - 1, 1)
  end = min(Int(unseen.end) + 1, @length - 1)
  split = max(from, to) * @length
  changed = if from < to {
    relax(@cells[..split][split - @length..], edit @cells[split..][..@length], start, end)
  } else {
    relax(@cells[split..][..@length], edit @cells[..split][split - @length..], start, end)
  }

  @note_change(to, changed)
  @unseen_by_crossing[to].include(changed)
}

// Shortens each distance in line[start..end] that's shorter by way of the line beside it.
simd fn relax(beside: [u32], edit line: [u32], start: Int, end: Int) -> Span {
  require 1 <= start <= end < line.size <= u32.max_value(), beside.size == line.size

  var first = u32.max_value(), last: u32 = 0
  for at in start..end {
    by_beside = step_from(beside[at], min(beside[at - 1], beside[at + 1]))
    is_shorter = (by_beside < line[at]) & (line[at] != wall) & (beside[at] < unreached)
    line[at] = if is_shorter { by_beside } else { line[at] }
    first = min(first, if is_shorter { u32(at) } else { u32.max_value() })
    last = max(last, if is_shorter { u32(at) } else { 0 })
  }

  Span { start: first, end: last + 1 }
}

// The distance of a cell, given those of its straight neighbor and the nearer diagonal one. Their
// difference says how far the path leans, and Pythagoras gives the rest of the meter. The path
// always crosses the straight neighbor, so it can't slip between two walls at a corner.
inline fn step_from(straight: u32, diagonal: u32) -> u32 {
  lean = min(straight.saturating_sub(diagonal), diagonal_lean)
  rise = F32(meter * meter - i32(lean) * i32(lean)).sqrt()

  // This wraps only if the neighbor is a wall or unreached, and then the answer isn't used.
  min(straight, diagonal) +% lean +% u32((rise + 0.5).to_int_clamped(0, meter))
}
