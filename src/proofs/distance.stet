// Why a cell gets a distance exactly when it has a way to the gate.
part of distance

spec fn is_floor(grid: Floor, grain: Grain, line: Int, at: Int) -> Bool {
  if grain is :rows { grid.is_floor(at, line) } else { grid.is_floor(line, at) }
}

// The number of a line's stretch, counting from 0, or 0 if there's none.
spec fn Layout.stretch_at(self, line: Int, index: Int) -> Int {
  if not (0 <= line < @count and 0 <= index < @stride - 2) { return 0 }
  @numbers.get(line * @stride + index + 1) else 0
}

// No two stretches share a number.
spec fn Layout.is_sound(self) -> Bool {
  @stride == @length.ceil_div(stretch) + 2
    and @numbers.size == @count * @stride
    and @open.size > 0
    and @open[0] == 0
    and (every number in @numbers { number < @open.size })
    and every i, one in @numbers {
      every j, other in @numbers { one == 0 or one != other or i == j }
    }
}

spec fn Layout.has_shape(self, grid: Floor, grain: Grain) -> Bool {
  @is_sound()
    and @count == (if grain is :rows { grid.height } else { grid.width })
    and @length == (if grain is :rows { grid.width } else { grid.height })
}

spec fn Layout.opens(self, line: Int, at: Int) -> Bool {
  at >= 0 and has_bit(@open.get(@stretch_at(line, at / stretch)) else 0, at % stretch)
}

// The stretches before this one are as the floor has them, and the rest are still wall.
spec fn Layout.is_filled_to(self, grid: Floor, grain: Grain, lines: Int, index: Int) -> Bool {
  every line: Int, at: Int {
    @opens(line, at)
      == (is_floor(grid, grain, line, at)
        and (line < lines or (line == lines and at < index * stretch)))
  }
}

spec fn Layout.fits(self, grid: Floor, grain: Grain) -> Bool {
  @has_shape(grid, grain)
    and every line: Int, at: Int { @opens(line, at) == is_floor(grid, grain, line, at) }
}

spec fn Layout.adds_to(self, before: Layout, line: Int, index: Int, bits: u16) -> Bool {
  @count == before.count
    and @length == before.length
    and @stride == before.stride
    and @open == before.open + [bits]
    and every other: Int, i: Int {
      @stretch_at(other, i)
        == if other == line and i == index { before.open.size } else { before.stretch_at(other, i) }
    }
}

proof fn one_more_stretch(
  before: Layout,
  after: Layout,
  grid: Floor,
  grain: Grain,
  line: Size,
  index: Size,
  bits: u16,
) {
  require before.has_shape(grid, grain), before.is_filled_to(grid, grain, line, index)
  require every k in 0..stretch {
    has_bit(bits, k) == is_floor(grid, grain, line, index * stretch + k)
  }

  require if bits == 0 { after == before } else { after.adds_to(before, line, index, bits) }
  claim after.is_filled_to(grid, grain, line, index + 1)
}

// A floor and a gate, as the rows or the columns see them.
spec data Scene { grid: Floor, gate: List<Cell>, grain: Grain }

spec fn Scene.turned(self) -> Scene {
  Scene { ..self, grain: if @grain is :rows { :columns } else { :rows } }
}

spec fn Scene.is_floor(self, line: Int, at: Int) -> Bool { is_floor(@grid, @grain, line, at) }

spec fn Scene.has_way(self, line: Int, at: Int) -> Bool {
  if @grain is :rows { @grid.has_way(@gate, at, line) } else { @grid.has_way(@gate, line, at) }
}

spec fn distance_at(layout: Layout, stretches: [Stretch], line: Int, at: Int) -> Int {
  number = layout.stretch_at(line, at / stretch)
  if at >= 0 and 0 < number < stretches.size { stretches[number][at % stretch] } else { wall }
}

spec fn Lines.at(self, line: Int, at: Int) -> Int { distance_at(@layout, @stretches, line, at) }

// The walls are the floor's, and each cell that has a distance has a way.
spec fn Lines.is_true(self) -> Bool {
  @layout.fits(@scene.grid, @scene.grain)
    and @stretches.size == @layout.open.size
    and @stretches[0] == [wall; stretch]
    and @unseen_by_next.size == @layout.count
    and @unseen_by_previous.size == @layout.count
    and (every line: Int, at: Int { (@at(line, at) != wall) == @scene.is_floor(line, at) })
    and every line: Int, at: Int {
      if @at(line, at) < unreached { @at(line, at) <= max_distance and @scene.has_way(line, at) }
    }
}

spec fn Lines.has_passed_on_at(self, from: Int, to: Int, at: Int) -> Bool {
  @at(from, at) >= unreached or @at(to, at) != unreached
}

spec fn Lines.has_passed_on(self, from: Int, to: Int) -> Bool {
  every at: Int { @has_passed_on_at(from, to, at) }
}

// Whatever hasn't been passed on to the lines on each side has been noted.
spec fn Lines.is_sound(self) -> Bool {
  @is_true()
    and (every line, unseen in @unseen_by_next {
      every at: Int { unseen.has(at) or @has_passed_on_at(line, line + 1, at) }
    })
    and every line, unseen in @unseen_by_previous {
      every at: Int { unseen.has(at) or @has_passed_on_at(line, line - 1, at) }
    }
}

spec fn Lines.is_settled(self) -> Bool {
  every line in 1..@layout.count {
    @has_passed_on(line - 1, line) and @has_passed_on(line, line - 1)
  }
}

spec fn Lines.mirrors(self, crossing: Lines) -> Bool {
  crossing.scene == @scene.turned()
    and every line: Int, at: Int { @at(line, at) == crossing.at(at, line) }
}

// No cell loses its distance.
spec fn Lines.goes_on_from(self, before: Lines) -> Bool {
  @scene == before.scene and @layout == before.layout and every line: Int, at: Int {
    before.at(line, at) >= unreached or @at(line, at) < unreached
  }
}

proof fn one_stretch_changes(
  layout: Layout,
  before: [Stretch],
  after: [Stretch],
  line: Int,
  index: Int,
  new: Stretch,
) {
  require layout.is_sound(), before.size == layout.open.size, layout.stretch_at(line, index) > 0
  require after == before.with_item_at(layout.stretch_at(line, index), new)
  claim every other: Int, at: Int {
    distance_at(layout, after, other, at)
      == if other == line and index * stretch <= at < (index + 1) * stretch {
        new[at - index * stretch]
      } else {
        distance_at(layout, before, other, at)
      }
  }
}

proof fn the_gate_has_a_way(grid: Floor, gate: [Cell], index: Int) {
  require 0 <= index < gate.size, grid.is_floor(gate[index].x, gate[index].y)
  claim grid.has_way(gate, gate[index].x, gate[index].y)
}

proof fn a_way_goes_on(scene: Scene, from: Int, to: Int, at: Int) {
  require to == from + 1 or to == from - 1
  claim if scene.has_way(from, at) and scene.is_floor(to, at) {
    scene.has_way(to, at) and scene.turned().has_way(at, to)
  }

  if scene.grain is :rows {
    one_more_step(scene.grid, scene.gate, at, from, at, to)
  } else {
    one_more_step(scene.grid, scene.gate, from, at, to, at)
  }
}

proof fn one_more_step(grid: Floor, gate: [Cell], from_x: Int, from_y: Int, x: Int, y: Int) {
  require (x - from_x).abs() + (y - from_y).abs() == 1
  claim if grid.has_way(gate, from_x, from_y) and grid.is_floor(x, y) { grid.has_way(gate, x, y) }

  prove every steps: Steps {
    if grid.is_within(gate, from_x, from_y, steps.count) and grid.is_floor(x, y) {
      grid.has_way(gate, x, y)
    }
  } by {
    counts_as_a_way(grid, gate, x, y, Steps { count: steps.count + 1 })
  }
}

proof fn counts_as_a_way(grid: Floor, gate: [Cell], x: Int, y: Int, steps: Steps) {
  claim if grid.is_within(gate, x, y, steps.count) { grid.has_way(gate, x, y) }
}

// Each gate cell has a distance, and so does each open cell beside one that has.
spec fn Lines.is_complete(self) -> Bool {
  (every cell in @scene.gate { @at(cell.y, cell.x) < unreached }) and every x: Int, y: Int {
    if @scene.grid.is_floor(x, y) and @at(y, x) >= unreached {
      @at(y, x - 1) >= unreached
        and @at(y, x + 1) >= unreached
        and @at(y - 1, x) >= unreached
        and @at(y + 1, x) >= unreached
    }
  }
}

proof fn short_ways_are_found(rows: Lines, x: Int, y: Int, steps: Int) {
  require rows.is_complete()
  decreases steps
  claim if rows.scene.grid.is_within(rows.scene.gate, x, y, steps) { rows.at(y, x) < unreached }

  if steps > 0 {
    short_ways_are_found(rows, x - 1, y, steps - 1)
    short_ways_are_found(rows, x + 1, y, steps - 1)
    short_ways_are_found(rows, x, y - 1, steps - 1)
    short_ways_are_found(rows, x, y + 1, steps - 1)
  }
}

proof fn every_way_is_found(rows: Lines, columns: Lines) {
  require rows.scene.grain is :rows, rows.is_true(), columns.is_true(), rows.mirrors(columns)
  require rows.is_settled(), columns.is_settled()
  require every cell in rows.scene.gate { rows.at(cell.y, cell.x) < unreached }
  claim every x: Int, y: Int {
    (rows.at(y, x) < unreached) == rows.scene.grid.has_way(rows.scene.gate, x, y)
  }

  prove rows.is_complete()
  prove every x: Int, y: Int, steps: Steps {
    if rows.scene.grid.is_within(rows.scene.gate, x, y, steps.count) { rows.at(y, x) < unreached }
  } by {
    short_ways_are_found(rows, x, y, steps.count)
  }
}
