// What each tile tells each gate's passengers: which way to head, and where to leave the floor.
import ./route { Route }
import ./steering { Headings }
import ./tiles { Axis, Tiling }

pub data Sign {
  headings: [u32; 2] = [0, 0],  // For each axis, a position in `Signs.headings`.
  exits: u32 = 0,               // A bit for each lane that's a cell of the gate.
}

pub type Signs {
  // Most gates lie the same way from a tile, so they share an item here.
  pub readonly headings: List<Headings>,
  gate_count: Size,
  by_tile: List<Sign>,  // And then by gate.
}

pub fn Signs.new(tiling: Tiling, routes: [Route]) -> Signs {
  var headings = List<Headings>(), by_tile = List.filled(tiling.count() * routes.size, Sign {})
  var known = Map<Headings, u32>()
  for axis in Axis.all {
    for tile in 0..tiling.count() {
      for gate, way in routes {
        own = way.headings[Int(axis)][tile]
        position = known.get_or_insert(own, u32(headings.size))
        if position == headings.size { headings.push(own) }
        by_tile[tile * routes.size + gate].headings[Int(axis)] = position
      }
    }
  }

  for gate, way in routes {
    for cell in way.exits {
      (tile, lane) = tiling.locate(cell)
      by_tile[tile * routes.size + gate].exits |= u32(1) << lane
    }
  }

  Signs { headings, gate_count: routes.size, by_tile }
}

pub inline fn Signs.at(self, tile: Size, gate: Size) -> Sign { @by_tile[tile * @gate_count + gate] }

pub inline fn Signs.prefetch(self, tile: Size, gate: Size) {
  for position in @at(tile, gate).headings { @headings.prefetch(position) }
}
