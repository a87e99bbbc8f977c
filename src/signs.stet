// What each tile tells each stream of passengers: which way to head, and where to leave the floor.
import ./floor { Cell }
import ./steering { HeadingMap, Headings }
import ./tiles { Axis, Tiling }

// For each axis, a position in `Signs.headings`.
type Sign = [u32; 2]

// A tile that has cells of a gate, with a bit for each of their lanes.
type Exit { tile: u32, lanes: u32 }

// Both lists are empty for a stream that has no signs.
type StreamSigns { by_tile: List<Sign> = [], exits: List<Exit> = [] }

pub type Signs {
  headings: List<Headings> = [],  // Most gates lie the same way from a tile, and share an item.
  by_stream: List<StreamSigns> = [],
}

pub fn Signs.cover(self, stream: Size) -> Bool {
  stream < @by_stream.size and not @by_stream[stream].by_tile.is_empty()
}

pub inline fn Signs.headings_at(self, stream: Size, tile: Size, axis: Axis) -> Headings {
  @headings[@by_stream[stream].by_tile[tile][Int(axis)]]
}

// Returns a bit for each lane of a tile that's a cell of the stream's gate.
pub inline fn Signs.exits_at(self, stream: Size, tile: Size) -> u32 {
  exits = @by_stream[stream].exits[..]
  nearest = exits.get(exits.partition_point(each => each.tile < tile)) else return 0
  if nearest.tile == tile { nearest.lanes } else { 0 }
}

pub inline fn Signs.prefetch(self, stream: Size, tile: Size) {
  for position in @by_stream[stream].by_tile[tile] { @headings.prefetch(position) }
}

// Collects the signs a stream at a time, so that all their headings are never in memory at once.
pub type Signwriter { signs: Signs, positions: Map<Headings, u32> }

pub fn Signwriter.new() -> Signwriter { Signwriter { signs: Signs {}, positions: Map() } }

pub fn Signwriter.add(edit self, tiling: Tiling, stream: Size, gate: [Cell], headings: HeadingMap) {
  by_tile = List.filled_by(tiling.count(), tile => {
    [@position_of(headings[0][tile]), @position_of(headings[1][tile])]
  })

  var lanes_by_tile = Map<u32, u32>()
  for cell in gate {
    (tile, lane) = tiling.locate(cell)
    lanes_by_tile.get_or_insert(u32(tile), 0) |= u32(1) << lane
  }

  exits = lanes_by_tile.map((tile, lanes) => Exit { tile, lanes }).sorted_by(each => each.tile)
  if stream >= @signs.by_stream.size { @signs.by_stream.grow_to(stream + 1, StreamSigns {}) }
  @signs.by_stream[stream] = StreamSigns { by_tile, exits }
}

fn Signwriter.position_of(edit self, headings: Headings) -> u32 {
  position = @positions.get_or_insert(headings, u32(@signs.headings.size))
  if position == @signs.headings.size { @signs.headings.push(headings) }
  position
}

pub fn Signwriter.finish(take self) -> Signs {
  var signs = take @signs
  signs.headings.shrink_to_fit()
  signs
}
