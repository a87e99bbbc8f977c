// A patch is one connection's passengers within one tile. Each is linked to the same connection's
// patches in the four tiles around it, so that a sweep never has to search.
import ./signs { Signs }
import ./steering { Headings, straight }
import ./tiles { Axis, Block, Tiling, any_lane, has_anyone, lanes, zeros }
import ./walking { whole }

// A patch's place along one axis: the position of its headings among its pile's courses, and its
// neighbors' slots, which are 0 where it has none.
pub data Links { course: u32 = 0, previous: u32 = 0, next: u32 = 0 }

// For each cell of a tile, the part of a direction that lies along one axis, out of `whole`.
pub type Course = [i16; lanes]

inline fn course_of(headings: Headings) -> Course {
  var course = [i16(0); lanes]
  for k in 0..lanes { course[k] = i16(headings[k]) * (whole / straight) }
  course
}

// What a sweep along one axis reads of a pile.
pub data Side {
  links: List<Links> = [],
  courses: List<Course> = [],  // Most gates lie the same way from a tile, so there are few.
}

// The patches of one tile, in any order. A patch has the same slot in each list. Slot 0 belongs to
// nobody, and is there so that a sweep can follow a missing link like any other.
pub type Pile {
  pub people: List<Block> = [],
  pub readonly sides: [Side; 2] = [Side {}, Side {}],
  pub readonly connections: List<u32> = [],
  pub readonly turns: List<u32> = [],  // The first few slots, in order of connection.
  room: Size = 0,                      // How many slots the lists have memory for.
}

const nobody = u32.max_value()

// Adds an empty patch.
inline fn Pile.push(edit self, connection: u32, links: [Links; 2]) {
  if @people.size == @room { @make_room() }
  @people.push(zeros)
  @connections.push(connection)
  for axis in 0..2 { @sides[axis].links.push(links[axis]) }
}

// The allocator starts a list of each of these sizes on a cache line, which vectors need for speed.
fn Pile.make_room(edit self) {
  more = @room.clamp(4, 16)
  @room += more
  @people.reserve_exact(more)
  @connections.reserve_exact(more)
  for edit side in @sides { side.links.reserve_exact(more) }
}

// Returns a connection's slot, or 0 if it has none.
pub inline fn Pile.slot_of(self, connection: u32) -> Size { @connections.find(connection) else 0 }

// Makes `turns` cover every patch. Few tiles ever need it, so it isn't kept up to date.
pub fn Pile.line_up(edit self) {
  for slot in @turns.size + 1..@connections.size {
    at = @turns.partition_point(other => @connections[other] < @connections[slot])
    @turns.insert(at, u32(slot))
  }
}

// A patch in a tile of its own gate, with a bit for each lane that's a cell of the gate.
pub data AtGate { tile: u32, slot: u32, connection: u32, exits: u32 }

pub type Patches {
  pub readonly tiling: Tiling,
  pub piles: List<Pile>,
  pub readonly busy: [List<u32>; 2] = [[], []],  // For each axis, the tiles with patches, by rank.
  pub readonly at_gates: List<AtGate> = [],

  // The most slots that a pile has had, and the most courses on one side.
  pub readonly tallest: Size = 1,
  pub readonly most_courses: Size = 0,
}

// Tile 0 is all wall. A sweep starts from its slot 0, as if it were the tile before the first.
pub fn Patches.new(take tiling: Tiling) -> Patches {
  var piles = List.filled(tiling.count(), Pile {})
  piles[0].push(nobody, [Links {}; 2])
  Patches { piles, tiling }
}

// Adds an empty patch, and returns its slot.
pub simd fn Patches.create(
  edit self,
  tile: Size,
  connection: u32,
  gate: Size,
  signs: Signs,
) -> Size {
  if @piles[tile].people.is_empty() { @open(tile) }
  slot = @piles[tile].people.size
  var links = [Links {}; 2]
  for axis in Axis.all {
    own = course_of(signs.headings_at(gate, tile, axis))
    edit courses = @piles[tile].sides[Int(axis)].courses
    course = courses.find_where(each => not any_lane(k => each[k] != own[k])) else courses.size
    if course == courses.size { courses.push(own) }
    @most_courses = max(@most_courses, courses.size)
    links[Int(axis)] = Links {
      course: u32(course),
      previous: u32(@piles[@tiling.previous(axis, tile)].slot_of(connection)),
      next: u32(@piles[@tiling.next(axis, tile)].slot_of(connection)),
    }
  }

  @piles[tile].push(connection, links)
  @tallest = max(@tallest, slot + 1)
  @relink(tile, slot, to: slot)
  exits = signs.exits_at(gate, tile)
  if exits != 0 {
    @at_gates.push(AtGate { tile: u32(tile), slot: u32(slot), connection, exits })
  }

  slot
}

fn Patches.open(edit self, tile: Size) {
  @piles[tile].push(nobody, [Links {}; 2])
  for axis in Axis.all {
    edit busy = @busy[Int(axis)]
    rank = @tiling.rank(axis, tile)
    busy.insert(busy.partition_point(other => @tiling.rank(axis, other) < rank), u32(tile))
  }
}

// Sets the links that lead to a patch from its neighbors.
inline fn Patches.relink(edit self, tile: Size, slot: Size, to: Size) {
  for axis in Axis.all {
    Links { previous, next, .. } = @piles[tile].sides[Int(axis)].links[slot]
    if previous != 0 {
      @piles[@tiling.previous(axis, tile)].sides[Int(axis)].links[previous].next = u32(to)
    }

    if next != 0 {
      @piles[@tiling.next(axis, tile)].sides[Int(axis)].links[next].previous = u32(to)
    }
  }
}

pub simd fn Patches.drop_empty(edit self) {
  for index in 0..@busy[0].size {
    tile = @busy[0][index]
    for slot in reverse 1..@piles[tile].people.size {
      if not has_anyone(@piles[tile].people[slot]) { @remove(tile, slot) }
    }

    if @piles[tile].people.size == 1 { @piles[tile] = Pile {} }
  }

  for edit busy in @busy { busy.retain(tile => not @piles[tile].people.is_empty()) }
  for edit each in @at_gates { each.slot = u32(@piles[each.tile].slot_of(each.connection)) }
  @at_gates.retain(each => each.slot != 0)
}

inline fn Patches.remove(edit self, tile: Size, slot: Size) {
  @relink(tile, slot, to: 0)
  edit pile = @piles[tile]
  pile.people.swap_remove(slot)
  pile.connections.swap_remove(slot)
  for edit side in pile.sides { side.links.swap_remove(slot) }
  pile.turns.clear()
  if slot < pile.people.size { @relink(tile, slot, to: slot) }
}
