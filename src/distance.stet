// The walking distance from every cell to a gate.
//
// A cell's distance comes from the three cells beside it in the next row, or in the next column. So
// a whole row can be worked out at once in vectors. The rows are swept down and up, and then the
// columns in a transposed copy, until nothing gets shorter.
import masks
import ./floor { Cell, Floor }

// Distances are in 256ths of a meter.
pub const meter = 256

const diagonal_lean: u32 = 181  // A meter divided by the square root of 2.
const wall: u32 = u32.max_value()
const unreached: u32 = wall - 1

// A line is cut into stretches of this many cells, and only those with an open cell are kept.
const stretch = 16

type Stretch = [u32; stretch]

// Where the stretches of the floor's rows are, or those of its columns. They're numbered from 1.
// Stretch 0 is all wall, and stands for the rest and for one more at each end of a line.
type Layout {
  count: Size,
  length: Size,
  stride: Size,
  numbers: List<u32>,
  open: List<u16>,  // For each stretch, a bit for each open cell.
}

fn Layout.new(count: Size, length: Size, is_open: fn(Int, Int) -> Bool) -> Layout {
  stride = length.ceil_div(stretch) + 2
  var numbers = List.filled(count * stride, u32(0)), open: List<u16> = [0]
  for line in 0..count {
    for start in 0..length by stretch {
      bits = masks.bitmask_x16(k => is_open(line, start + k))
      if bits == 0 { continue }
      numbers[line * stride + start / stretch + 1] = u32(open.size)
      open.push(bits)
    }
  }

  Layout { count, length, stride, numbers, open }
}

// The stretch that has a position of a line.
inline fn Layout.number(self, line: Size, at: Size) -> Size {
  @numbers[line * @stride + at / stretch + 1]
}

// What the fields of all a floor's gates have in common.
pub type Terrain { rows: Frozen<Layout>, columns: Frozen<Layout> }

pub fn Terrain.new(grid: Floor) -> Terrain {
  Terrain {
    rows: Frozen.of(Layout(grid.height, grid.width, (y, x) => grid.is_open(x, y))),
    columns: Frozen.of(Layout(grid.width, grid.height, (x, y) => grid.is_open(x, y))),
  }
}

pub type Field { layout: Frozen<Layout>, rows: List<Stretch> }

// Returns none for a wall, for a cell with no way to the gate, and beyond the grid.
pub fn Field.get(self, x: Int, y: Int) -> u32? {
  if not (0 <= x < @layout.length and 0 <= y < @layout.count) { return none }
  distance = @rows[@layout.number(y, x)][x % stretch]
  if distance < unreached { distance } else { none }
}

// The gate's cells have to be open.
pub fn Field.new(terrain: Terrain, gate: [Cell]) -> Field {
  var rows = Lines(terrain.rows), columns = Lines(terrain.columns)
  for cell in gate {
    rows.shorten(cell.y, cell.x, 0)
    columns.shorten(cell.x, cell.y, 0)
  }

  loop {
    have_rows_changed = rows.sweep(edit columns)
    have_columns_changed = columns.sweep(edit rows)
    if not have_rows_changed and not have_columns_changed {
      return Field { layout: terrain.rows, rows: take rows.stretches }
    }
  }
}

// A run of positions in a line. The default is empty.
type Span { start: u32 = u32.max_value(), end: u32 = 0 }

inline fn Span.is_empty(self) -> Bool { @start >= @end }

inline fn Span.include(edit self, other: Span) {
  @start = min(@start, other.start)
  @end = max(@end, other.end)
}

// The distances along the floor's rows or its columns. A sweep only visits the spans that have
// changed, so that a maze, which takes a sweep for each turn, isn't much slower than a hall.
type Lines {
  layout: read Layout,
  stretches: List<Stretch>,
  unseen_by_next: List<Span>,
  unseen_by_previous: List<Span>,
}

simd fn Lines.new(layout: Layout) -> Lines {
  var stretches = List.filled(layout.open.size, [wall; stretch])
  for number, bits in layout.open {
    edit cells = stretches[number]
    for k in 0..stretch {
      cells[k] = if u32(bits) & (u32(1) << k) != 0 { unreached } else { wall }
    }
  }

  Lines {
    layout,
    stretches,
    unseen_by_next: List.filled(layout.count, Span {}),
    unseen_by_previous: List.filled(layout.count, Span {}),
  }
}

inline fn Lines.shorten(edit self, line: Size, at: Size, distance: u32) {
  @stretches[@layout.number(line, at)][at % stretch] = distance
  @note_change(line, Span { start: u32(at), end: u32(at + 1) })
}

inline fn Lines.note_change(edit self, line: Size, changed: Span) {
  @unseen_by_next[line].include(changed)
  @unseen_by_previous[line].include(changed)
}

// Sweeps both ways, copies each change to the crossing lines, and says whether there were any.
simd fn Lines.sweep(edit self, edit crossing: Lines) -> Bool {
  var has_changed = false
  for line in 1..@layout.count {
    unseen = replace(edit @unseen_by_next[line - 1], Span {})
    if @step(from: line - 1, to: line, unseen, edit crossing) { has_changed = true }
  }

  for line in reverse 1..@layout.count {
    unseen = replace(edit @unseen_by_previous[line], Span {})
    if @step(from: line, to: line - 1, unseen, edit crossing) { has_changed = true }
  }

  has_changed
}

// Passes on the changes in one line to the line beside it, and says whether that changed too.
inline fn Lines.step(edit self, from: Size, to: Size, unseen: Span, edit crossing: Lines) -> Bool {
  if unseen.is_empty() { return false }
  sources = @layout.numbers[from * @layout.stride..][..@layout.stride]
  targets = @layout.numbers[to * @layout.stride..][..@layout.stride]
  first = max(Int(unseen.start) - 1, 0) / stretch
  var changed = Span {}
  for index in first..min(Int(unseen.end) / stretch + 1, sources.size - 2) {
    if min(sources[index + 1], targets[index + 1]) == 0 { continue }
    beside = @stretches[sources[index + 1]]
    found = steps_from(@stretches[sources[index]], beside, @stretches[sources[index + 2]])
    line = @stretches[targets[index + 1]]
    var shorter = u64(masks.bitmask_x16(k => {
      (found[k] < line[k]) & (line[k] != wall) & (beside[k] < unreached)
    }))

    if shorter == 0 { continue }
    start = index * stretch
    changed.include(Span {
      start: u32(start + masks.first_set_bit(shorter)),
      end: u32(start + shorter.bit_width()),
    })

    var best = line
    for k in 0..stretch {
      is_way = (line[k] != wall) & (beside[k] < unreached)
      best[k] = if is_way { min(found[k], line[k]) } else { line[k] }
    }

    @stretches[targets[index + 1]] = best
    while shorter != 0 {
      k = masks.first_set_bit(shorter)
      crossing.shorten(start + k, to, best[k])
      shorter = masks.clear_first_set_bit(shorter)
    }
  }

  @note_change(to, changed)
  not changed.is_empty()
}

// The distances of a stretch by way of the one beside it, which lies between `before` and `after`.
inline fn steps_from(before: Stretch, beside: Stretch, after: Stretch) -> Stretch {
  var left = beside, right = beside, found = beside
  for k in 0..stretch {
    left[k] = if k == 0 { before[stretch - 1] } else { beside[(k + stretch - 1) % stretch] }
    right[k] = if k == stretch - 1 { after[0] } else { beside[(k + 1) % stretch] }
  }

  for k in 0..stretch { found[k] = step_from(beside[k], min(left[k], right[k])) }
  found
}

// The distance of a cell, given those of its straight neighbor and the nearer diagonal one. Their
// difference says how far the path leans, and Pythagoras gives the rest of the meter. The path
// always crosses the straight neighbor, so it can't slip between two walls at a corner.
inline fn step_from(straight: u32, diagonal: u32) -> u32 {
  lean = min(straight.saturating_sub(diagonal), diagonal_lean)
  rise = F32(meter * meter - i32(lean) * i32(lean)).sqrt()

  // This wraps only if the neighbor is a wall or unreached, and then the answer isn't used.
  min(straight, diagonal) +% lean +% u32((rise + 0.5).to_int_clamped(0, meter))
}
