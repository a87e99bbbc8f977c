// Keeps track of how crowded each cell gets during a run, and finds the jams.
import ./clock { Tick }
import ./crowd { Crowd }
import ./floor { Cell, Floor }
import ./tiles { Block, Tiling, any_lane, lanes, zeros }
import ./walking { person }

// A cell with this many people is jammed: they move at under half their walking speed.
pub const jammed = 2 * person

// An amount of people for each cell.
pub type Densities { tiling: Tiling, blocks: List<Block> }

// Where everyone is now.
pub fn Densities.of(walkers: Crowd) -> Densities {
  tiling = walkers.tiling()
  Densities { tiling, blocks: List.filled_by(tiling.count(), tile => walkers.people_in(tile)) }
}

pub fn Densities.at(self, cell: Cell) -> u16 {
  (tile, lane) = @tiling.locate(cell)
  @blocks[tile][lane]
}

// The people in each cell that's jammed now.
pub fn jammed_cells(walkers: Crowd) -> Map<Cell, u16> {
  var fills = Map<Cell, u16>()
  for tile in walkers.busy_tiles() {
    for lane, fill in walkers.people_in(tile) {
      if fill >= jammed { fills[walkers.tiling().cell_at(tile, lane)] = fill }
    }
  }

  fills
}

// Neighboring cells that were each jammed at some time. Its `load` adds up the people in a jammed
// cell over every cell and tick, and its `center` is the cell with the most load.
pub data Jam { center: Cell, from: Tick, until: Tick, area: Size, peak: Size, load: Size }

// A full cell's load over the longest run is 2.4 billion, which fits in a u32.
type JamBlock {
  load: [u32; lanes] = [0; lanes],
  from: [u32; lanes] = [u32.max_value(); lanes],
  until: [u32; lanes] = [0; lanes],
}

pub type History {
  pub readonly peaks: Densities,
  jam_blocks: Map<Size, JamBlock> = Map(),  // By tile. Few tiles ever have a jam.
}

pub fn History.new(tiling: Tiling) -> History {
  History { peaks: Densities { tiling, blocks: List.filled(tiling.count(), zeros) } }
}

pub simd fn History.record(edit self, walkers: Crowd, now: Tick) {
  for tile in walkers.busy_tiles() { @record_tile(tile, walkers.people_in(tile), now) }
}

inline fn History.record_tile(edit self, tile: Size, people: Block, now: Tick) {
  edit peaks = @peaks.blocks[tile]
  for k in 0..lanes { peaks[k] = max(peaks[k], people[k]) }
  if not any_lane(k => people[k] >= jammed) { return }
  edit block = @jam_blocks.get_or_insert_by(tile, () => JamBlock {})
  for k in 0..lanes {
    is_jammed = people[k] >= jammed
    block.load[k] += if is_jammed { u32(people[k]) } else { 0 }
    block.from[k] = if is_jammed { min(block.from[k], u32(now)) } else { block.from[k] }
    block.until[k] = if is_jammed { u32(now) } else { block.until[k] }
  }
}

// Returns the jams, with the greatest load first.
pub fn History.jams(self, grid: Floor) -> List<Jam> {
  var jams = List<Jam>(), seen = Set<Cell>()
  for y in 0..grid.height {
    for x in 0..grid.width {
      if @jam_in(Cell { x, y }) is some(seed) and not seen.has(seed.center) {
        jams.push(@grow(seed, grid, edit seen))
      }
    }
  }

  jams.sorted_by(jam => -jam.load)
}

// One cell's part of a jam.
fn History.jam_in(self, cell: Cell) -> Jam? {
  if @peaks.at(cell) < jammed { return none }
  (tile, lane) = @peaks.tiling.locate(cell)
  block = @jam_blocks.get(tile) else panic("a tile that has had a jam has a record of it")
  Jam {
    center: cell,
    from: block.from[lane],
    until: block.until[lane],
    area: 1,
    peak: @peaks.at(cell),
    load: block.load[lane],
  }
}

// Joins up every jammed cell that's connected to the seed.
fn History.grow(self, seed: Jam, grid: Floor, edit seen: Set<Cell>) -> Jam {
  var jam = seed, center_load = seed.load, frontier: List<Cell> = [seed.center]
  seen.add(seed.center)
  while frontier.pop() is some(cell) {
    for (x, y) in floor.neighbors(cell.x, cell.y) {
      if not grid.is_open(x, y) or seen.has(Cell { x, y }) { continue }
      part = @jam_in(Cell { x, y }) else continue
      seen.add(part.center)
      frontier.push(part.center)
      jam = Jam {
        center: if part.load > center_load { part.center } else { jam.center },
        from: min(jam.from, part.from),
        until: max(jam.until, part.until),
        area: jam.area + 1,
        peak: max(jam.peak, part.peak),
        load: jam.load + part.load,
      }

      center_load = max(center_load, part.load)
    }
  }

  jam
}
