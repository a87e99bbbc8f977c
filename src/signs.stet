// What each tile tells each gate's passengers: which way to head, and where to leave the floor.
import ./route { Route }
import ./steering { Headings, straight }
import ./tiles { Axis, BothWays, Tiling, lanes }
import ./walking { lean, whole }

pub data Sign {
  leans: [u32; 2] = [0, 0],  // For each axis, a position in `Signs.leans`.
  exits: u32 = 0,            // A bit for each lane that's a cell of the gate.
}

pub type Signs {
  // Most gates lie the same way from a tile, so they share an item here, which stays in the cache.
  pub readonly leans: List<BothWays>,
  gate_count: Size,
  by_tile: List<Sign>,  // And then by gate.
}

pub fn Signs.new(tiling: Tiling, routes: [Route]) -> Signs {
  var leans = List<BothWays>(), by_tile = List.filled(tiling.count * routes.size, Sign {})
  var known = Map<Headings, u32>()
  for axis in Axis.all {
    for tile in 0..tiling.count {
      for gate, way in routes {
        headings = way.headings[Int(axis)][tile]
        position = known.get_or_insert(headings, u32(leans.size))
        if position == leans.size { leans.push(leans_of(headings)) }
        by_tile[tile * routes.size + gate].leans[Int(axis)] = position
      }
    }
  }

  for gate, way in routes {
    for cell in way.exits {
      (tile, lane) = tiling.locate(cell)
      by_tile[tile * routes.size + gate].exits |= u32(1) << lane
    }
  }

  Signs { leans, gate_count: routes.size, by_tile }
}

pub inline fn Signs.at(self, tile: Size, gate: Size) -> Sign { @by_tile[tile * @gate_count + gate] }

fn leans_of(headings: Headings) -> BothWays {
  var leans = BothWays {}
  for k in 0..lanes {
    heading = i16(headings[k]) * (whole / straight)
    (leans.forward[k], leans.back[k]) = (lean(heading), lean(-heading))
  }

  leans
}
