// The cells from which a gate lies straight ahead, along a row or a column, with no wall or slow
// cell in between. People who start in these have no corner to swing round.
import ./distance { Field, meter }
import ./floor { Cell, neighbors }
import ./tiles { Lane, Tiling }

pub type Aisles {
  tiling: read Tiling,
  field: read Field,
  by_tile: List<u32>,  // A bit for each lane.
}

pub fn Aisles.new(tiling: Tiling, field: Field, gate: [Cell]) -> Aisles {
  var by_tile = List.filled(tiling.count(), u32(0))
  for cell in gate {
    for (across, down) in neighbors(0, 0) {
      var x = Int(cell.x), y = Int(cell.y), walked = 0
      while field.get(x, y) is some(distance) and distance == walked {
        (tile, lane) = tiling.locate(Cell { x, y })
        by_tile[tile] |= u32(1) << lane
        (x, y, walked) = (x + across, y + down, walked + meter)
      }
    }
  }

  Aisles { tiling, field, by_tile }
}

// Returns the gate's aisles, if they serve this entrance.
pub fn serving(tiling: Tiling, field: Field, entrance: [Cell], gate: [Cell]) -> Aisles? {
  found = Aisles(tiling, field, gate)
  if found.serve(entrance) { found } else { none }
}

pub inline fn Aisles.has(self, tile: Size, lane: Lane) -> Bool { (@by_tile[tile] >> lane) & 1 == 1 }

// Whether everyone who enters by these cells can walk straight to the gate, side by side.
pub fn Aisles.serve(self, entrance: [Cell]) -> Bool {
  for cell in entrance {
    (tile, lane) = @tiling.locate(cell)
    if not @has(tile, lane) { return false }
  }

  // An entrance that lies end on to the gate would put all its people in single file.
  entrance.size == 1 or entrance.any(cell => not @are_in_file(entrance[0], cell))
}

fn Aisles.are_in_file(self, one: Cell, other: Cell) -> Bool {
  steps = (one.x - other.x).abs() + (one.y - other.y).abs()
  (@distance_from(one) - @distance_from(other)).abs() == steps * meter
}

fn Aisles.distance_from(self, cell: Cell) -> Int {
  @field.get(cell.x, cell.y) else panic("an aisle leads to the gate")
}
