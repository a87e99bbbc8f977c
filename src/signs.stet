// What each tile tells each gate's passengers: which way to head, and where to leave the floor.
import ./floor { Cell }
import ./steering { Headings }
import ./tiles { Axis, Tiling }

// For each axis, a position in `Signs.headings`.
type Sign = [u32; 2]

// A tile that has cells of a gate, with a bit for each of their lanes.
type Exit { tile: u32, lanes: u32 }

// Both lists are empty for a gate that nobody needs.
type ToGate { by_tile: List<Sign> = [], exits: List<Exit> = [] }

pub type Signs {
  headings: List<Headings> = [],  // Most gates lie the same way from a tile, and share an item.
  by_gate: List<ToGate> = [],
}

pub inline fn Signs.headings_at(self, gate: Size, tile: Size, axis: Axis) -> Headings {
  @headings[@by_gate[gate].by_tile[tile][Int(axis)]]
}

// Returns a bit for each lane of a tile that's a cell of the gate.
pub inline fn Signs.exits_at(self, gate: Size, tile: Size) -> u32 {
  exits = @by_gate[gate].exits[..]
  nearest = exits.get(exits.partition_point(each => each.tile < tile)) else return 0
  if nearest.tile == tile { nearest.lanes } else { 0 }
}

pub inline fn Signs.prefetch(self, gate: Size, tile: Size) {
  for position in @by_gate[gate].by_tile[tile] { @headings.prefetch(position) }
}

// Collects the signs a gate at a time, so that all the gates' headings are never in memory at once.
pub type Signwriter { signs: Signs, positions: Map<Headings, u32> }

pub fn Signwriter.new(gate_count: Size) -> Signwriter {
  Signwriter { signs: Signs { by_gate: List.filled(gate_count, ToGate {}) }, positions: Map() }
}

// `headings` are by axis, and then by tile.
pub fn Signwriter.add(
  edit self,
  tiling: Tiling,
  gate: Size,
  cells: [Cell],
  headings: [List<Headings>; 2],
) {
  by_tile = List.filled_by(tiling.count(), tile => {
    [@position_of(headings[0][tile]), @position_of(headings[1][tile])]
  })

  var lanes_by_tile = Map<u32, u32>()
  for cell in cells {
    (tile, lane) = tiling.locate(cell)
    lanes_by_tile.get_or_insert(u32(tile), 0) |= u32(1) << lane
  }

  exits = lanes_by_tile.map((tile, lanes) => Exit { tile, lanes }).sorted_by(each => each.tile)
  @signs.by_gate[gate] = ToGate { by_tile, exits }
}

fn Signwriter.position_of(edit self, headings: Headings) -> u32 {
  position = @positions.get_or_insert(headings, u32(@signs.headings.size))
  if position == @signs.headings.size { @signs.headings.push(headings) }
  position
}

pub fn Signwriter.finish(take self) -> Signs {
  var signs = take @signs
  signs.headings.shrink_to_fit()
  signs
}
