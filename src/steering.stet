// Turns a distance field into the direction that people walk in each cell.
//
// Every shortest path around a corner touches the corner. A crowd that followed them would pass in
// nearly single file however wide the corridor, and the maps would show jams that aren't real. So
// people follow a blurred copy of the field, whose paths stay side by side through a bend.
//
// Blurring also bends paths that were straight, and squeezes them together. So people whose gate
// lies straight ahead of their entrance keep to its aisles instead.
import ./aisles { Aisles }
import ./distance { Field, meter }
import ./floor { Cell, neighbors }
import ./tiles { Axis, Tiling, ahead, any_lane, behind, lanes }

// A round of n passes blurs as much as n (n + 1) / 3 plain means would.
const blur_rounds = 4

// The kind of way from an entrance to a gate. On the same cells, people who have come straight have
// to keep straight on, and those who have come round a corner have to fan out.
//
// With a `curb`, people keep to the gate's aisles, and a cell outside them counts as that many
// meters farther from the gate. That turns back those who are jostled out, who would otherwise all
// have to get in again at the gate's edge. They only follow a blur if a jam blocks their aisles.
//
// 13 `passes` blur over about 10 m, and 33 over about 25 m. The second lets a crowd use most of a
// 30 m corridor at a corner, but would spread one that's bound for a narrow gap over the gaps
// beside it too. It also needs the entrances' `inflows`.
//
// Blurring can leave a hollow that would trap people. So they only follow it where a meter's walk
// takes them `least_progress` meters nearer the gate. A wide swing round the end of a wall gains
// little.
pub table Approach | curb: F64? | passes: Size | has_inflows: Bool | least_progress: F64 {
  straight         | 0.25       | 13           | false             | 0.25
  wide             | none       | 33           | true              | 0.125
  narrow           | none       | 13           | false             | 0.25
}

// The length of a direction, in the whole numbers that headings are kept in.
pub const unit_length = 64

// For each cell of a tile, the part of its direction that lies along one axis. It runs from
// `-unit_length`, which is directly back, to `unit_length`, which is directly forward.
pub type Headings = [i8; lanes]

// The headings of a whole floor, by axis and then by tile. At the gate, and where there's no way to
// it, both parts are 0.
pub type HeadingMap = [List<Headings>; 2]

// A field in meters, for each cell of a tile.
type Levels = [F32; lanes]

// A cell's distance to the gate, or `no_way`.
type Distances = [u32; lanes]

const no_way = u32.max_value()

// The headings for people who come in by `entrances`. `field` has the distances to `gate`.
pub fn headings(
  tiling: Tiling,
  field: Field,
  approach: Approach,
  entrances: [Cell],
  gate: [Cell],
) -> HeadingMap {
  distances = tiling.fill((x, y) => field.get(x, y) else no_way)
  levels = if approach.curb is some(curb)
      and aisles.serving(tiling, field, entrances, gate) is some(inside) {
    curbed(distances, inside, curb)
  } else {
    entering = if approach.has_inflows { inflows(tiling, field, entrances) } else { [] }
    blurred(tiling, distances, approach.passes, entering)
  }

  steer(tiling, distances, levels, approach.least_progress)
}

// The field in meters, raised by `curb` outside the aisles.
fn curbed(distances: [Distances], inside: Aisles, curb: F64) -> List<Levels> {
  var levels = List.filled(distances.size, [F32(0); lanes])
  for tile, own in distances {
    for k in 0..lanes {
      levels[tile][k] = F32(meters(own[k]) + if inside.has(tile, k) { 0.0 } else { curb })
    }
  }

  levels
}

// A number for the cells on each side of a tile's cells, along one axis.
type Sides<T> { back: [T; lanes], forward: [T; lanes] }

inline fn sides<T: Plain>(
  tiling: Tiling,
  blocks: [[T; lanes]],
  axis: Axis,
  tile: Size,
) -> Sides<T> {
  Sides {
    back: behind(axis, blocks[tile], blocks[tiling.previous(axis, tile)]),
    forward: ahead(axis, blocks[tile], blocks[tiling.next(axis, tile)]),
  }
}

inline fn is_on_the_way(distance: u32) -> Bool { (distance != 0) & (distance != no_way) }

inline fn meters(distance: u32) -> F64 { F64(distance) / F64(meter) }

// How many meters higher than an entrance's cell the walls behind it count, together.
type Inflow { tile: Size, lane: Size, rise: F32 }

// Blurring levels a field off toward a wall, so that paths run along it. But people come in through
// the wall behind an entrance, and would all slide to one end of it. So there the slope goes on.
fn inflows(tiling: Tiling, field: Field, entrances: [Cell]) -> List<Inflow> {
  var found = List<Inflow>()
  for cell in entrances {
    here = field.get(cell.x, cell.y) else continue
    var rise = 0
    for (across, down) in neighbors(0, 0) {
      if field.get(cell.x - across, cell.y - down) is not none { continue }
      next = field.get(cell.x + across, cell.y + down) else continue
      if next < here { rise += here - next }
    }

    (tile, lane) = tiling.locate(cell)
    if rise > 0 {
      found.push(Inflow { tile, lane, rise: F32(rise) / F32(meter) })
    }
  }

  found
}

// Each pass takes the mean of a cell and its four neighbors, where a wall counts as the cell itself
// again. So nothing leaks through a wall. Walls and the gate hold 0.
//
// A cell then goes past that mean, from where it was a pass earlier, so that the blur spreads at a
// steady speed. This is known as a fast semi-iterative scheme.
simd fn blurred(
  tiling: Tiling,
  distances: [Distances],
  passes: Size,
  entering: [Inflow],
) -> List<Levels> {
  var levels = List.filled(distances.size, [F32(0); lanes])
  var own_weights = List.filled(distances.size, [u8(0); lanes])
  for tile, own in distances {
    (across, down) =
      (sides(tiling, distances, :across, tile), sides(tiling, distances, :down, tile))
    var weights = [u8(0); lanes], start = [F32(0); lanes]
    for k in 0..lanes {
      // An open cell beside one that's on the way has a way too.
      walls = u8(across.back[k] == no_way)
        + u8(across.forward[k] == no_way)
        + u8(down.back[k] == no_way)
        + u8(down.forward[k] == no_way)
      weights[k] = if is_on_the_way(own[k]) { 1 + walls } else { 0 }
    }

    for k in 0..lanes {
      start[k] = if is_on_the_way(own[k]) { F32(meters(own[k])) } else { 0.0 }
    }

    (own_weights[tile], levels[tile]) = (weights, start)
  }

  for _ in 0..blur_rounds {
    var earlier = copy levels
    for pass in 0..passes {
      stride = F32(4 * pass + 2) / F32(2 * pass + 3)
      blur(tiling, levels, own_weights, stride, edit earlier)
      for Inflow { tile, lane, rise } in entering { earlier[tile][lane] += stride * rise * 0.2 }
      swap(edit levels, edit earlier)
    }
  }

  levels
}

// Moves `out` by `stride` times the way to the means. A cell whose own weight is 0 stays at 0.
simd fn blur(
  tiling: Tiling,
  levels: [Levels],
  own_weights: [[u8; lanes]],
  stride: F32,
  edit out: [Levels],
) {
  require own_weights.size == levels.size, out.size == levels.size

  for tile in 1..levels.size {
    (across, down) = (sides(tiling, levels, :across, tile), sides(tiling, levels, :down, tile))
    (own, earlier) = (levels[tile], out[tile])
    var weights = [i32(0); lanes], moved = [F32(0); lanes]
    for k in 0..lanes { weights[k] = i32(own_weights[tile][k]) }
    for k in 0..lanes {
      around = (across.back[k] + across.forward[k]) + (down.back[k] + down.forward[k])
      mean = (around + F32(weights[k]) * own[k]) * 0.2
      moved[k] = if weights[k] == 0 { 0.0 } else { earlier[k] + stride * (mean - earlier[k]) }
    }

    out[tile] = moved
  }
}

// How much a step each way along an axis lowers a field. A step into a wall lowers it by 0.
type Drops { back: F64, forward: F64 }

inline fn Drops.new(here: F64, back: F64, forward: F64, ways: Sides<u32>, k: Size) -> Drops {
  Drops {
    back: if ways.back[k] == no_way { 0.0 } else { here - back },
    forward: if ways.forward[k] == no_way { 0.0 } else { here - forward },
  }
}

// The steeper drop, which is negative if it's backward, or 0 if neither way leads down.
inline fn Drops.descent(self) -> F64 {
  steeper = if @forward >= @back { @forward } else { -@back }
  if (@forward > 0.0) | (@back > 0.0) { steeper } else { 0.0 }
}

inline fn Drops.progress(self, part: F64) -> F64 {
  if part >= 0.0 { part * @forward } else { -part * @back }
}

// Returns the parts of the steepest way down, which has unit length, or NaNs if there's none.
inline fn steepest(across: Drops, down: Drops) -> (F64, F64) {
  (right, below) = (across.descent(), down.descent())
  length = (right * right + below * below).sqrt()
  (right / length, below / length)
}

inline fn exact_drops(own: Distances, ways: Sides<u32>, k: Size) -> Drops {
  Drops(meters(own[k]), meters(ways.back[k]), meters(ways.forward[k]), ways, k)
}

inline fn level_drops(own: Levels, around: Sides<F32>, ways: Sides<u32>, k: Size) -> Drops {
  Drops(F64(own[k]), F64(around.back[k]), F64(around.forward[k]), ways, k)
}

// People prefer the steepest way down `levels`, and take the shortest path where that gains too
// little.
simd fn steer(
  tiling: Tiling,
  distances: [Distances],
  levels: [Levels],
  least_progress: F64,
) -> HeadingMap {
  var all_across = List.filled(distances.size, [i8(0); lanes]), all_down = copy all_across
  for tile, own in distances {
    ways_across = sides(tiling, distances, :across, tile)
    ways_down = sides(tiling, distances, :down, tile)
    (across, down) = (sides(tiling, levels, :across, tile), sides(tiling, levels, :down, tile))
    level = levels[tile]
    var right = [0.0; lanes], below = [0.0; lanes], progress = [0.0; lanes]
    for k in 0..lanes {
      (preferred_right, preferred_below) =
        steepest(level_drops(level, across, ways_across, k), level_drops(level, down, ways_down, k))

      gain = exact_drops(own, ways_across, k).progress(preferred_right)
        + exact_drops(own, ways_down, k).progress(preferred_below)
      right[k] = if is_on_the_way(own[k]) { preferred_right } else { 0.0 }
      below[k] = if is_on_the_way(own[k]) { preferred_below } else { 0.0 }
      progress[k] = if is_on_the_way(own[k]) { gain } else { least_progress }
    }

    if any_lane(k => not (progress[k] >= least_progress)) {
      for k in 0..lanes {
        if progress[k] >= least_progress { continue }
        (right[k], below[k]) =
          steepest(exact_drops(own, ways_across, k), exact_drops(own, ways_down, k))
        if right[k].is_nan() {
          panic("every cell on the way has a neighbor that's nearer the gate")
        }
      }
    }

    (all_across[tile], all_down[tile]) = (rounded(right), rounded(below))
  }

  [all_across, all_down]
}

inline fn rounded(parts: [F64; lanes]) -> Headings {
  var scaled = parts, out = [i8(0); lanes]
  for k in 0..lanes { scaled[k] = (parts[k] * F64(unit_length)).round() }
  if any_lane(k => not (scaled[k].abs() <= F64(unit_length))) {
    panic("a direction has unit length")
  }

  // This is the only conversion that vectors have. The test above leaves it nothing to clamp.
  for k in 0..lanes {
    out[k] = i8(scaled[k].to_int_clamped(-unit_length, unit_length))
  }

  out
}
