// The walking distance from every cell to a gate.
//
// A cell's distance comes from the three cells beside it in the next row, or in the next column. So
// a whole row can be worked out at once in vectors. The rows are swept down and up, and then the
// columns in a transposed copy, until nothing gets shorter.
import masks
import ./floor { Cell, Floor }

// Distances are in 256ths of a meter.
pub const meter = 256

const diagonal_lean: u32 = 181  // A meter divided by the square root of 2.
const wall: u32 = u32.max_value()
const unreached: u32 = wall - 1

// A line is worked on this many cells at a time.
const stretch = 16

pub type Field { rows: Lines }

// Returns none for a wall, for a cell with no way to the gate, and beyond the grid.
pub inline fn Field.get(self, x: Int, y: Int) -> u32? {
  if not (0 <= x < @rows.length - 2 and 0 <= y < @rows.count - 2) { return none }
  distance = @rows.cells[(y + 1) * @rows.length + x + 1]
  if distance < unreached { distance } else { none }
}

// `turned` is `grid.transposed()`, which serves for all of a floor's gates.
pub fn Field.new(grid: Floor, turned: Floor, gate: [Cell]) -> Field {
  var rows = Lines(grid), columns = Lines(turned)
  for cell in gate {
    rows.shorten(cell.y + 1, cell.x + 1, 0)
    columns.shorten(cell.x + 1, cell.y + 1, 0)
  }

  loop {
    have_rows_changed = rows.sweep(edit columns)
    have_columns_changed = columns.sweep(edit rows)
    if not have_rows_changed and not have_columns_changed { return Field { rows } }
  }
}

// A run of positions in a line. The default is empty.
type Span { start: u32 = u32.max_value(), end: u32 = 0 }

inline fn Span.is_empty(self) -> Bool { @start >= @end }

inline fn Span.include(edit self, other: Span) {
  @start = min(@start, other.start)
  @end = max(@end, other.end)
}

// The floor's rows or its columns, inside a border of wall. A sweep only visits the spans that have
// changed, so that a maze, which takes a sweep for each turn, isn't much slower than a hall.
type Lines {
  count: Size,
  length: Size,
  cells: List<u32>,  // A last stretch may run past the last line, so there's more wall after it.
  unseen_by_next: List<Span>,
  unseen_by_previous: List<Span>,
}

simd fn Lines.new(grid: Floor) -> Lines {
  (count, length) = (grid.height + 2, grid.width + 2)
  var cells = List.filled(count * length + stretch, wall)
  for y in 0..grid.height {
    row = grid.row(y)
    edit line = cells[(y + 1) * length + 1..][..row.size]
    for x in 0..row.size {
      line[x] = if row[x] { unreached } else { wall }
    }
  }

  Lines {
    count,
    length,
    cells,
    unseen_by_next: List.filled(count, Span {}),
    unseen_by_previous: List.filled(count, Span {}),
  }
}

inline fn Lines.shorten(edit self, line: Int, at: Int, distance: u32) {
  edit cell = @cells[line * @length + at]
  cell = min(cell, distance)
  @note_change(line, Span { start: u32(at), end: u32(at + 1) })
}

inline fn Lines.note_change(edit self, line: Int, changed: Span) {
  @unseen_by_next[line].include(changed)
  @unseen_by_previous[line].include(changed)
}

// Sweeps both ways, copies each change to the crossing lines, and says whether there were any.
simd fn Lines.sweep(edit self, edit crossing: Lines) -> Bool {
  var has_changed = false
  for line in 1..@count - 2 {
    unseen = replace(edit @unseen_by_next[line], Span {})
    if @step(from: line, to: line + 1, unseen, edit crossing) { has_changed = true }
  }

  for line in reverse 2..@count - 1 {
    unseen = replace(edit @unseen_by_previous[line], Span {})
    if @step(from: line, to: line - 1, unseen, edit crossing) { has_changed = true }
  }

  has_changed
}

// Passes on the changes in one line to the line beside it, and says whether that changed too.
inline fn Lines.step(edit self, from: Int, to: Int, unseen: Span, edit crossing: Lines) -> Bool {
  if unseen.is_empty() { return false }
  end = min(Int(unseen.end) + 1, @length - 1)
  var changed = Span {}
  for start in max(Int(unseen.start) - 1, 1)..end by stretch {
    beside = @cells[from * @length + start - 1..][..stretch + 2]
    if masks.bitmask_x16(k => beside[k + 1] < unreached) == 0 { continue }
    var found = [u32(0); stretch]
    for k in 0..stretch {
      found[k] = step_from(beside[k + 1], min(beside[k], beside[k + 2]))
    }

    line = @cells[to * @length + start..][..stretch]
    is_shorter = masks.bitmask_x16(k => {
      (found[k] < line[k]) & (line[k] != wall) & (beside[k + 1] < unreached)
    })

    var shorter = u64(is_shorter) & ((u64(1) << min(end - start, stretch)) - 1)
    if shorter == 0 { continue }
    first = start + masks.first_set_bit(shorter)
    changed.include(Span { start: u32(first), end: u32(start + shorter.bit_width()) })
    while shorter != 0 {
      k = masks.first_set_bit(shorter)
      @cells[to * @length + start + k] = found[k]
      crossing.shorten(start + k, to, found[k])
      shorter = masks.clear_first_set_bit(shorter)
    }
  }

  @note_change(to, changed)
  not changed.is_empty()
}

// The distance of a cell, given those of its straight neighbor and the nearer diagonal one. Their
// difference says how far the path leans, and Pythagoras gives the rest of the meter. The path
// always crosses the straight neighbor, so it can't slip between two walls at a corner.
inline fn step_from(straight: u32, diagonal: u32) -> u32 {
  lean = min(straight.saturating_sub(diagonal), diagonal_lean)
  rise = F32(meter * meter - i32(lean) * i32(lean)).sqrt()

  // This wraps only if the neighbor is a wall or unreached, and then the answer isn't used.
  min(straight, diagonal) +% lean +% u32((rise + 0.5).to_int_clamped(0, meter))
}
