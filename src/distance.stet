// The walking distance from every cell to a gate.
//
// A cell's distance comes from the three cells beside it in the next row, or in the next column. So
// a whole row can be worked out at once in vectors. The rows are swept down and up, and then the
// columns in a transposed copy, until nothing gets shorter.
//
// A cell that's slow to cross counts as longer, so a field can also give the time to a gate.
part proofs/distance

import masks
import ./floor { Cell, Floor, Steps, max_cells }

// Distances are in 256ths of a meter.
pub const meter = 256

const diagonal_lean: u32 = 181  // A meter divided by the square root of 2.
const wall: u32 = u32.max_value()
const unreached: u32 = wall - 1

// What a cell counts as, where it takes as long to cross as it would to walk this far.
pub type Pace = u16 where meter <= it <= slowest_pace

pub const slowest_pace = 128 * meter

// What all the slow cells may add to a way. It's over 140 hours, and no run is that long.
const most_delay = 700_000 * meter

// No way is longer than one that visits every cell.
const max_distance = max_cells * meter + most_delay

type Distance = u32 where it <= max_distance

// A line is cut into stretches of this many cells, and only those with an open cell are kept.
const stretch = 16

type Stretch = [u32; stretch]
type Paces = [Pace; stretch]

const walking_paces: Paces = [meter; stretch]

// Where the stretches of the floor's rows are, or those of its columns. They're numbered from 1.
// Stretch 0 is all wall, and stands for the rest and for one more at each end of a line.
type Layout {
  count: Size,
  length: Size,
  stride: Size,
  numbers: List<u32>,
  open: List<u16>,          // For each stretch, a bit for each open cell.
  paces: List<Paces> = [],  // For each stretch, unless no cell is slow.
}

// Which way a layout's lines run.
type Grain = rows | columns

inline fn Layout.new(grid: Floor, grain: Grain) -> Layout {
  claim result.fits(grid, grain)

  (count, length) = if grain is :rows {
    (grid.height, grid.width)
  } else {
    (grid.width, grid.height)
  }

  stride = length.ceil_div(stretch) + 2
  var layout = Layout {
    count,
    length,
    stride,
    numbers: List.filled(count * stride, u32(0)),
    open: [0],
  }

  for line in 0..count {
    for index in 0..stride - 2 {
      start = index * stretch
      bits = masks.bitmask_x16(k => {
        if grain is :rows { grid.is_open(start + k, line) } else { grid.is_open(line, start + k) }
      })

      spec before = layout
      if bits != 0 { layout.add(line, index, bits) }
      proof one_more_stretch(before, layout, grid, grain, line, index, bits)
    }
  }

  layout
}

inline fn Layout.add(edit self, line: Size, index: Size, bits: u16) {
  proved require @is_sound() and line < @count and index < @stride - 2
  claim @is_sound() and @adds_to(old self, line, index, bits)

  @numbers[line * @stride + index + 1] = u32(@open.size)
  @open.push(bits)
}

// The stretch that has a position of a line.
inline fn Layout.number(self, line: Size, at: Size) -> Size {
  @numbers[line * @stride + at / stretch + 1]
}

fn Layout.is_open(self, line: Size, at: Size) -> Bool {
  claim if @is_sound() and result { @opens(line, at) }

  line < @count and at < @length and (u64(@open[@number(line, at)]) >> (at % stretch)) & 1 == 1
}

// What the fields of all a floor's gates have in common.
pub type Terrain {
  pub readonly grid: ProofOnly<Floor>,
  rows: Frozen<Layout>,
  columns: Frozen<Layout>,
}
  claim @rows.fits(@grid, :rows) and @columns.fits(@grid, :columns)

pub fn Terrain.new(grid: Floor) -> Terrain {
  claim result.grid == grid

  Terrain {
    grid: proof_only(grid),
    rows: Frozen.of(Layout(grid, :rows)),
    columns: Frozen.of(Layout(grid, :columns)),
  }
}

pub data SlowCell { cell: Cell, pace: Pace }

// The same floor, where just these open cells are slow.
pub fn Terrain.slowed(self, slow: [SlowCell]) -> Terrain {
  claim result.grid == @grid

  // If tens of thousands of people are in jams, each delay is cut so that any distance still fits.
  delay = max(slow.sum(each => each.pace - meter), most_delay)
  var across = List.filled(@rows.open.size, walking_paces)
  var down = List.filled(@columns.open.size, walking_paces)
  for SlowCell { cell, pace } in slow {
    fitted = Pace(meter + Int(pace - meter) * most_delay / delay)
    across[@rows.number(cell.y, cell.x)][cell.x % stretch] = fitted
    down[@columns.number(cell.x, cell.y)][cell.y % stretch] = fitted
  }

  Terrain {
    grid: @grid,
    rows: Frozen.of(Layout { ..@rows, paces: across }),
    columns: Frozen.of(Layout { ..@columns, paces: down }),
  }
}

pub type Field { layout: Frozen<Layout>, rows: List<Stretch> }
  claim @layout.is_sound() and @rows.size == @layout.open.size and @rows[0] == [wall; stretch]

pub spec fn Field.reaches(self, x: Int, y: Int) -> Bool {
  0 <= x < @layout.length and distance_at(@layout, @rows, y, x) < unreached
}

// Returns none for a wall, for a cell with no way to the gate, and beyond the grid.
pub fn Field.get(self, x: Int, y: Int) -> u32? {
  claim (result is not none) == @reaches(x, y)

  if not (0 <= x < @layout.length and 0 <= y < @layout.count) { return none }
  distance = @rows[@layout.number(y, x)][x % stretch]
  if distance < unreached { distance } else { none }
}

// A cell gets a distance exactly when it has a way to the gate, whose cells have to be open.
pub fn Field.new(terrain: Terrain, gate: [Cell]) -> Field {
  claim every x: Int, y: Int { result.reaches(x, y) == terrain.grid.has_way(gate, x, y) }

  spec across = Scene { grid: terrain.grid, gate, grain: :rows }
  var rows = Lines(terrain.rows, proof_only(across))
  var columns = Lines(terrain.columns, proof_only(across.turned()))
  for done, cell in gate {
    if not terrain.rows.is_open(cell.y, cell.x) { panic("a gate's cells are open") }
    proof the_gate_has_a_way(terrain.grid, gate, done)
    rows.shorten(cell.y, cell.x, 0)
    columns.shorten(cell.x, cell.y, 0)
  }

  loop {
    // Only cells with a way have a distance, and the two copies agree. So once a round changes
    // nothing, every way has been followed.
    invariant rows.is_sound() and columns.is_sound() and rows.mirrors(columns)

    have_rows_changed = rows.sweep(edit columns)
    have_columns_changed = columns.sweep(edit rows)
    if not have_rows_changed and not have_columns_changed {
      proof every_way_is_found(rows, columns)
      return Field { layout: terrain.rows, rows: take rows.stretches }
    }
  }
}

// A run of positions in a line. The default is empty.
type Span { start: u32 = u32.max_value(), end: u32 = 0 }

inline fn Span.is_empty(self) -> Bool { @start >= @end }

spec fn Span.has(self, at: Int) -> Bool { @start <= at < @end }

inline fn Span.include(edit self, other: Span) {
  @start = min(@start, other.start)
  @end = max(@end, other.end)
}

// The distances along the floor's rows or its columns. A sweep only visits the spans that have
// changed, so that a maze, which takes a sweep for each turn, isn't much slower than a hall.
type Lines {
  layout: read Layout,
  stretches: List<Stretch>,
  unseen_by_next: List<Span>,
  unseen_by_previous: List<Span>,
  scene: ProofOnly<Scene>,
}

simd fn Lines.new(layout: Layout, scene: ProofOnly<Scene>) -> Lines {
  proved require layout.fits(scene.grid, scene.grain)
  claim result.scene == scene and result.layout == layout and result.is_sound()
  claim every line: Int, at: Int { result.at(line, at) >= unreached }

  var stretches = List.filled(layout.open.size, [wall; stretch])
  for number, bits in layout.open {
    invariant every done in 0..number {
      every k in 0..stretch {
        stretches[done][k] == if has_bit(layout.open[done], k) { unreached } else { wall }
      }
    }

    stretches[number] = unvisited(bits)
  }

  Lines {
    layout,
    scene,
    stretches,
    unseen_by_next: List.filled(layout.count, Span {}),
    unseen_by_previous: List.filled(layout.count, Span {}),
  }
}

inline fn unvisited(open: u16) -> Stretch {
  claim every k in 0..stretch {
    result[k] == if has_bit(open, k) { unreached } else { wall }
  }

  var cells = [wall; stretch]
  for k in 0..stretch {
    cells[k] = if u32(open) & (u32(1) << k) != 0 { unreached } else { wall }
  }

  cells
}

inline fn Lines.shorten(edit self, line: Size, at: Size, distance: Distance) {
  proved require @is_sound() and @scene.is_floor(line, at) and @scene.has_way(line, at)
  claim @is_sound() and @goes_on_from(old self)
  claim every other: Int, position: Int {
    @at(other, position)
      == if other == line and position == at { distance } else { (old self).at(other, position) }
  }

  number = @layout.number(line, at)
  @stretches[number][at % stretch] = distance
  proof one_stretch_changes(
    @layout,
    old @stretches,
    @stretches,
    line,
    at / stretch,
    @stretches[number],
  )
  @note_change(line, Span { start: u32(at), end: u32(at + 1) })
}

inline fn Lines.note_change(edit self, line: Size, changed: Span) {
  @unseen_by_next[line].include(changed)
  @unseen_by_previous[line].include(changed)
}

// Sweeps both ways, copies each change to the crossing lines, and says whether there were any.
simd fn Lines.sweep(edit self, edit crossing: Lines) -> Bool {
  proved require @is_sound() and crossing.is_sound() and @mirrors(crossing)
  claim @is_sound() and crossing.is_sound() and @mirrors(crossing)
  claim @goes_on_from(old self) and crossing.goes_on_from(old crossing)
  claim result or (@is_settled() and crossing == old crossing)

  var has_changed = false
  for line in 1..@layout.count {
    invariant has_changed or every done in 1..line { @has_passed_on(done - 1, done) }

    if @step(from: line - 1, to: line, edit crossing) { has_changed = true }
  }

  for line in reverse 1..@layout.count {
    invariant has_changed or every done in 1..@layout.count { @has_passed_on(done - 1, done) }
    invariant has_changed or every done in line..@layout.count { @has_passed_on(done, done - 1) }

    if @step(from: line, to: line - 1, edit crossing) { has_changed = true }
  }

  has_changed
}

// Passes on the changes in one line to the line beside it, and says whether that changed too.
inline fn Lines.step(edit self, from: Size, to: Size, edit crossing: Lines) -> Bool {
  proved require @is_sound() and crossing.is_sound() and @mirrors(crossing)
  proved require from < @layout.count and to < @layout.count and (to == from + 1 or to == from - 1)
  claim @is_sound() and crossing.is_sound() and @mirrors(crossing)
  claim @goes_on_from(old self) and crossing.goes_on_from(old crossing)
  claim @has_passed_on(from, to)
  claim result or (@stretches == old @stretches and crossing == old crossing)

  edit noted = if to > from { @unseen_by_next[from] } else { @unseen_by_previous[from] }
  unseen = replace(edit noted, Span {})
  if unseen.is_empty() { return false }
  spec before = self
  first = max(Int(unseen.start) - 1, 0) / stretch
  var changed = Span {}
  for index in first..min(Int(unseen.end) / stretch + 1, @layout.stride - 2) {
    invariant @is_true() and crossing.is_sound() and @mirrors(crossing)
    invariant @goes_on_from(old self) and crossing.goes_on_from(old crossing)
    invariant every line: Int, at: Int {
      @at(line, at) == before.at(line, at) or (line == to and changed.has(at))
    }

    invariant every at in first * stretch..index * stretch { @has_passed_on_at(from, to, at) }

    changed.include(@step_stretch(from, to, index, edit crossing))
  }

  @note_change(to, changed)
  not changed.is_empty()
}

// Does that for one of the line's stretches, and returns what changed.
inline fn Lines.step_stretch(
  edit self,
  from: Size,
  to: Size,
  index: Size,
  edit crossing: Lines,
) -> Span {
  proved require @is_true() and crossing.is_sound() and @mirrors(crossing)
  proved require from < @layout.count and to < @layout.count and (to == from + 1 or to == from - 1)
  proved require index < @layout.stride - 2
  claim @is_true() and crossing.is_sound() and @mirrors(crossing)
  claim @goes_on_from(old self) and crossing.goes_on_from(old crossing)
  claim @unseen_by_next == old @unseen_by_next and @unseen_by_previous == old @unseen_by_previous
  claim every line: Int, at: Int {
    @at(line, at) == (old self).at(line, at) or (line == to and result.has(at))
  }

  claim every at in index * stretch..(index + 1) * stretch { @has_passed_on_at(from, to, at) }
  claim not result.is_empty() or (@stretches == old @stretches and crossing == old crossing)

  sources = @layout.numbers[from * @layout.stride + index..][..3]
  target = @layout.numbers[to * @layout.stride + index + 1]
  prove sources[1] == @layout.stretch_at(from, index) and target == @layout.stretch_at(to, index)
  if min(sources[1], target) == 0 { return Span {} }
  beside = @stretches[sources[1]]
  paces = @layout.paces.get(target)
  found = steps_from(@stretches[sources[0]], beside, @stretches[sources[2]], paces)
  line = @stretches[target]
  start = index * stretch
  prove every k in 0..stretch {
    beside[k] == @at(from, start + k) and line[k] == @at(to, start + k)
  }

  shorter = u64(masks.bitmask_x16(k => {
    (found[k] < line[k]) & (line[k] != wall) & (beside[k] < unreached)
  }))

  if shorter == 0 { return Span {} }
  best = shortest(line, found, beside)
  prove every k in 0..stretch {
    if has_bit(shorter, k) { @scene.has_way(to, start + k) }
  } by {
    a_way_goes_on(@scene, from, to, start + k)
  }

  crossing.shorten_across(start, to, best, shorter)
  @stretches[target] = best
  proof one_stretch_changes(@layout, old @stretches, @stretches, to, index, best)
  span_of(start, shorter)
}

inline fn span_of(start: Size, bits: u64) -> Span {
  claim every k in 0..stretch {
    if has_bit(bits, k) { result.has(start + k) }
  }

  claim bits == 0 or not result.is_empty()

  Span { start: u32(start + masks.first_set_bit(bits)), end: u32(start + bits.bit_width()) }
}

inline fn shortest(line: Stretch, found: Stretch, beside: Stretch) -> Stretch {
  claim every k in 0..stretch {
    result[k]
      == if line[k] != wall and beside[k] < unreached { min(found[k], line[k]) } else { line[k] }
  }

  var best = line
  for k in 0..stretch {
    is_way = (line[k] != wall) & (beside[k] < unreached)
    best[k] = if is_way { min(found[k], line[k]) } else { line[k] }
  }

  best
}

// Copies the distances that have a bit in `shorter` to the lines that cross their stretch.
inline fn Lines.shorten_across(edit self, start: Size, at: Size, best: Stretch, shorter: u64) {
  proved require @is_sound()
  proved require every k in 0..64 {
    if has_bit(shorter, k) {
      k < stretch and @scene.is_floor(start + k, at) and @scene.has_way(start + k, at)
    }
  }

  claim @is_sound() and @goes_on_from(old self)
  claim every line: Int, position: Int {
    @at(line, position)
      == if position == at and 0 <= line - start < stretch and has_bit(shorter, line - start) {
        best[line - start]
      } else {
        (old self).at(line, position)
      }
  }

  var left = shorter
  while left != 0 {
    invariant every k in 0..64 {
      if has_bit(left, k) { has_bit(shorter, k) }
    }

    invariant every line: Int, position: Int {
      @at(line, position)
        == if position == at
            and 0 <= line - start < stretch
            and has_bit(shorter, line - start)
            and not has_bit(left, line - start) {
              best[line - start]
            } else {
              (old self).at(line, position)
            }
    }

    k = masks.first_set_bit(left)
    @shorten(start + k, at, best[k])
    left = masks.clear_first_set_bit(left)
  }
}

// The distances of a stretch by way of the one beside it, which lies between `before` and `after`.
inline fn steps_from(
  before: Stretch,
  beside: Stretch,
  after: Stretch,
  paces: read Paces?,
) -> Stretch {
  claim every k in 0..stretch {
    if beside[k] <= max_distance { result[k] < unreached }
  }

  var left = beside, right = beside, found = beside
  for k in 0..stretch {
    left[k] = if k == 0 { before[stretch - 1] } else { beside[(k + stretch - 1) % stretch] }
    right[k] = if k == stretch - 1 { after[0] } else { beside[(k + 1) % stretch] }
  }

  if paces is some(own) {
    for k in 0..stretch {
      found[k] = slow_step_from(beside[k], min(left[k], right[k]), own[k])
    }
  } else {
    for k in 0..stretch { found[k] = step_from(beside[k], min(left[k], right[k])) }
  }

  found
}

// The distance of a cell, given those of its straight neighbor and the nearer diagonal one. Their
// difference says how far the path leans, and Pythagoras gives the rest of the meter. The path
// always crosses the straight neighbor, so it can't slip between two walls at a corner.
inline fn step_from(straight: u32, diagonal: u32) -> u32 {
  claim if straight <= max_distance { result < unreached }

  lean = min(straight.saturating_sub(diagonal), diagonal_lean)
  rise = F32(meter * meter - i32(lean) * i32(lean)).sqrt()

  // This wraps only if the neighbor is a wall or unreached, and then the answer isn't used.
  min(straight, diagonal) +% lean +% u32((rise + 0.5).to_int_clamped(0, meter))
}

// The same step, on a floor with slow cells. A slow neighbor can't be skipped by cutting its
// corner, so a cell is always farther than its straight neighbor. On a floor with none, this gives
// the same field, but can take half as long again.
inline fn slow_step_from(straight: u32, diagonal: u32, pace: Pace) -> u32 {
  claim if straight <= max_distance { result < unreached }

  gain = min(straight.saturating_sub(diagonal), u32(pace))
  lean = min(gain, u32(pace) * diagonal_lean / meter)
  rise = F32(i32(pace) * i32(pace) - i32(lean) * i32(lean)).sqrt()
  (straight -% gain) +% lean +% u32((rise + 0.5).to_int_clamped(0, slowest_pace))
}
