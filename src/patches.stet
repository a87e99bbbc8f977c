// A patch is one connection's passengers within one tile. Each is linked to the same connection's
// patches in the four tiles around it, so that a sweep never has to search.
part proofs/patches

import ./signs { Signs }
import ./steering { Headings, unit_length }
import ./tiles { Axis, Block, Lane, Tiling, any_lane, has_anyone, lanes, zeros }
import ./walking { whole }

// A patch's place along one axis: the position of its headings among its pile's courses, and its
// neighbors' slots, which are 0 where it has none.
pub data Links { course: u32 = 0, previous: u32 = 0, next: u32 = 0 }

// For each cell of a tile, the part of a direction that lies along one axis, out of `whole`.
pub type Course = [i16; lanes]

inline fn course_of(headings: Headings) -> Course {
  var course = [i16(0); lanes]
  for k in 0..lanes { course[k] = i16(headings[k]) * (whole / unit_length) }
  course
}

// What a sweep along one axis reads of a pile.
pub data Side {
  links: List<Links> = [],
  courses: List<Course> = [],  // Most gates lie the same way from a tile, so there are few.
}

// The patches of one tile, in any order. A patch has the same slot in each list. Slot 0 belongs to
// nobody, and is there so that a sweep can follow a missing link like any other.
pub type Pile {
  pub people: List<Block> = [],
  pub readonly sides: [Side; 2] = [Side {}, Side {}],
  pub readonly connections: List<u32> = [],
  pub readonly turns: List<u32> = [],  // The first few slots, in order of connection.
  room: Size = 0,                      // How many slots the lists have memory for.
}
  // No connection has two patches.
  claim are_distinct(@connections) and (@connections.size == 0 or @connections[0] == nobody)
  claim @sides[0].fits(@connections.size) and @sides[1].fits(@connections.size)
  // No patch has two turns, and none of the first few is left out.
  claim are_turns(@turns) and @turns.size < max(@connections.size, 1)

const nobody = u32.max_value()

// Adds an empty patch.
inline fn Pile.push(edit self, connection: u32, links: [Links; 2]) {
  proved require not @connections.has(connection)
    and (@connections.size == 0) == (connection == nobody)
  proved require connection == nobody
    or every axis in 0..2 { links[axis].course < @sides[axis].courses.size }
  claim @people == old @people + [zeros] and @connections == old @connections + [connection]
  claim every axis in 0..2 {
    @sides[axis].links == (old @sides)[axis].links + [links[axis]]
  }

  if @people.size == @room { @make_room() }
  @people.push(zeros)
  @connections.push(connection)
  @sides[0].links.push(links[0])
  @sides[1].links.push(links[1])
}

// The allocator starts a list of each of these sizes on a cache line, which vectors need for speed.
fn Pile.make_room(edit self) {
  claim self == Pile { ..old self, room: @room }

  more = @room.clamp(4, 16)
  @room += more
  @people.reserve_exact(more)
  @connections.reserve_exact(more)
  @sides[0].links.reserve_exact(more)
  @sides[1].links.reserve_exact(more)
}

// Returns a connection's slot, or 0 if it has none.
pub inline fn Pile.slot_of(self, connection: u32) -> Size {
  claim result == slot_in(@connections, connection)

  @connections.find(connection) else 0
}

// Returns the position of a course along an axis, and adds it if it's new.
inline fn Pile.position_of(edit self, axis: Axis, own: Course) -> u32 {
  claim result < @sides[Int(axis)].courses.size
  claim every each in 0..2 {
    @sides[each].links == (old @sides)[each].links
      and @sides[each].courses.size >= (old @sides)[each].courses.size
  }

  find_or_add(edit @sides[Int(axis)].courses, own)
}

inline fn find_or_add(edit courses: List<Course>, own: Course) -> u32 {
  claim result < courses.size and courses.size >= old courses.size
  claim if are_courses(old courses) { are_courses(courses) }

  if courses.find_where(each => not any_lane(k => each[k] != own[k])) is some(at) { return u32(at) }
  if any_lane(k => (own[k] < -whole) | (own[k] > whole)) { panic("a direction has unit length") }
  courses.push(own)
  u32(courses.size - 1)
}

// Replaces the courses along an axis with those that the signs give each patch.
inline fn Pile.steer(edit self, axis: Axis, tile: Size, streams: [Size], signs: Signs) {
  claim @has_the_patches_of(old self)

  var side = Side { links: @sides[Int(axis)].links }
  for slot in 1..@connections.size {
    invariant every done in 1..slot { side.links[done].course < side.courses.size }

    own = course_of(signs.headings_at(streams[@connections[slot]], tile, axis))
    side.links[slot].course = find_or_add(edit side.courses, own)
  }

  @sides[Int(axis)] = side
}

// Makes `turns` cover every patch. Few tiles ever need it, so it isn't kept up to date.
pub fn Pile.line_up(edit self) {
  claim @turns.size == max(@connections.size - 1, 0)

  for slot in @turns.size + 1..@connections.size {
    invariant are_turns(@turns) and @turns.size == slot - 1

    at = @turns.partition_point(other => @connections[other] < @connections[slot])
    @turns.insert(at, u32(slot))
  }
}

// A patch in a tile of its own gate, with a bit for each lane that's a cell of the gate.
pub data AtGate { tile: u32, slot: u32, connection: u32, exits: u32 }

pub type Patches {
  pub readonly tiling: Tiling,
  pub piles: List<Pile>,
  pub readonly busy: [List<u32>; 2] = [[], []],  // For each axis, the tiles with patches, by rank.
  pub readonly at_gates: List<AtGate> = [],

  // The most slots that a pile has had, and the most courses on one side.
  pub readonly tallest: Size = 1,
  pub readonly most_courses: Size = 0,
}

// Tile 0 is all wall. A sweep starts from its slot 0, as if it were the tile before the first.
pub fn Patches.new(take tiling: Tiling) -> Patches {
  claim result.is_sound() and result.tiling == tiling and result.at_gates == []
  claim every tile: Int, connection: Int, k: Lane { result.amount(tile, connection, k) == 0 }
  claim every tile: Int, k: Lane { result.total(tile, k) == 0 }

  var piles = List.filled(tiling.count(), Pile {})
  piles[0].push(nobody, [Links {}; 2])
  Patches { piles, tiling }
}

// Adds an empty patch, and returns its slot.
pub simd fn Patches.create(
  edit self,
  tile: Size,
  connection: u32,
  stream: Size,
  signs: Signs,
) -> Size {
  require tile > 0, connection != nobody
  proved require @is_sound() and @slot(tile, connection) == 0
  claim @is_sound() and @has_the_people_of(old self)
  claim 0 < result == @slot(tile, connection)

  if @piles[tile].people.is_empty() { @open(tile) }
  across = @piles[tile].position_of(:across, course_of(signs.headings_at(stream, tile, :across)))
  down = @piles[tile].position_of(:down, course_of(signs.headings_at(stream, tile, :down)))
  prove @is_sound() and @has_the_people_of(old self) and @slot(tile, connection) == 0
  slot = @add(tile, connection, [across, down])
  @tallest = max(@tallest, slot + 1)
  for side in @piles[tile].sides { @most_courses = max(@most_courses, side.courses.size) }
  exits = signs.exits_at(stream, tile)
  if exits != 0 {
    @at_gates.push(AtGate { tile: u32(tile), slot: u32(slot), connection, exits })
  }

  slot
}

inline fn Patches.add(edit self, tile: Size, connection: u32, courses: [u32; 2]) -> Size {
  proved require @is_sound() and 0 < tile < @piles.size and @height(tile) > 0
  proved require connection != nobody and @slot(tile, connection) == 0
  proved require every axis in 0..2 { courses[axis] < @piles[tile].sides[axis].courses.size }
  claim @is_sound() and @has_the_people_of(old self)
  claim 0 < result == @slot(tile, connection)

  slot = @piles[tile].people.size
  links = [
    @links_for(:across, tile, connection, courses[0]),
    @links_for(:down, tile, connection, courses[1]),
  ]

  @piles[tile].push(connection, links)
  spec pushed = self
  @relink(tile, slot, to: slot)
  proof a_new_patch_is_linked(old self, pushed, self, tile, connection, links)
  slot
}

inline fn Patches.links_for(self, axis: Axis, tile: Size, connection: u32, course: u32) -> Links {
  claim result.course == course and @are_links_of(axis, tile, connection, result)

  Links {
    course,
    previous: u32(@piles[@tiling.previous(axis, tile)].slot_of(connection)),
    next: u32(@piles[@tiling.next(axis, tile)].slot_of(connection)),
  }
}

fn Patches.open(edit self, tile: Size) {
  proved require @is_sound() and 0 < tile < @piles.size and @height(tile) == 0
  claim @is_sound() and @has_the_people_of(old self) and @height(tile) == 1

  @piles[tile].push(nobody, [Links {}; 2])
  insert_by_rank(edit @busy[0], @tiling, :across, tile)
  insert_by_rank(edit @busy[1], @tiling, :down, tile)
}

fn insert_by_rank(edit busy: List<u32>, tiling: Tiling, axis: Axis, tile: Size) {
  proved require is_by_rank(busy, tiling, axis) and 0 < tile < tiling.size()
  proved require every each in busy { each != tile }
  claim is_by_rank(busy, tiling, axis)
  claim every each: u32 { busy.has(each) == ((old busy).has(each) or each == tile) }

  rank = tiling.rank(axis, tile)

  at = busy.partition_point(other => tiling.rank(axis, other) < rank)
  prove at == 0 or tiling.rank_of(axis, busy[at - 1]) < rank
  prove at == busy.size or tiling.rank_of(axis, busy[at]) > rank
  busy.insert(at, u32(tile))
}

// Sets the links that lead to a patch from its neighbors.
inline fn Patches.relink(edit self, tile: Size, slot: Size, to: Size) {
  proved require tile > 0
  claim @has_the_piles_of(old self)
  claim @is_relinked(old self, :across, tile, slot, to)
    and @is_relinked(old self, :down, tile, slot, to)

  @relink_along(:across, tile, slot, to)
  @relink_along(:down, tile, slot, to)
}

inline fn Patches.relink_along(edit self, axis: Axis, tile: Size, slot: Size, to: Size) {
  proved require tile > 0
  claim @has_the_piles_of(old self) and @is_relinked(old self, axis, tile, slot, to)
  claim every other: Axis, each: Int, at: Int {
    other == axis or @link(other, each, at) == (old self).link(other, each, at)
  }

  proof tiles.links_are_mutual(@tiling, axis, tile)
  Links { previous, next, .. } = @piles[tile].sides[Int(axis)].links[slot]
  if previous != 0 {
    @piles[@tiling.previous(axis, tile)].sides[Int(axis)].links[previous].next = u32(to)
  }

  if next != 0 {
    @piles[@tiling.next(axis, tile)].sides[Int(axis)].links[next].previous = u32(to)
  }
}

// Has every patch head as the signs say. `streams` has the stream of each connection.
pub simd fn Patches.steer(edit self, streams: [Size], signs: Signs) {
  proved require @is_sound()
  claim @is_sound() and @has_the_people_of(old self)

  for index in 0..@busy[0].size {
    // The links between patches are left alone, so they stay right.
    invariant @has_the_patches_of(old self)

    tile = @busy[0][index]
    @piles[tile].steer(:across, tile, streams, signs)
    @piles[tile].steer(:down, tile, streams, signs)
    for side in @piles[tile].sides { @most_courses = max(@most_courses, side.courses.size) }
  }

  proof only_courses_differ(old self, self)
}

pub simd fn Patches.drop_empty(edit self) {
  proved require @is_sound()
  claim @is_sound() and @has_the_people_of(old self)

  for index in 0..@busy[0].size {
    invariant @is_linked() and @has_the_people_of(old self)
    invariant every tile: Int { @height(tile) <= (old self).height(tile) }

    @drop_empty_from(@busy[0][index])
  }

  @busy[0].retain(tile => not @piles[tile].people.is_empty())
  @busy[1].retain(tile => not @piles[tile].people.is_empty())
  prove @lists_the_busy(:across) and @lists_the_busy(:down)
  for edit each in @at_gates { each.slot = u32(@piles[each.tile].slot_of(each.connection)) }
  @at_gates.retain(each => each.slot != 0)
}

inline fn Patches.drop_empty_from(edit self, tile: Size) {
  proved require @is_linked() and 0 < tile < @piles.size
  claim @is_linked() and @has_the_people_of(old self)
  claim every each: Int { @height(each) <= (old self).height(each) }

  for slot in reverse 1..@piles[tile].people.size {
    invariant @is_linked() and @has_the_people_of(old self)
    invariant every each: Int { @height(each) <= (old self).height(each) }

    if not has_anyone(@piles[tile].people[slot]) { @remove(tile, slot) }
  }

  spec before = self
  if @piles[tile].people.size == 1 { @piles[tile] = Pile {} }
  prove every each: Int, connection: Int {
    @slot(each, connection) == before.slot(each, connection)
  }
}

inline fn Patches.remove(edit self, tile: Size, slot: Size) {
  proved require @is_linked() and 0 < tile < @piles.size and 0 < slot < @height(tile)
  proved require every k in 0..lanes { block_at(@piles[tile].people, slot)[k] == 0 }
  claim @is_linked() and @has_the_people_of(old self)
  claim every each: Int { @height(each) <= (old self).height(each) }

  @relink(tile, slot, to: 0)
  spec unlinked = self
  @piles[tile].swap_remove(slot)
  spec removed = self
  if slot < @piles[tile].people.size { @relink(tile, slot, to: slot) }
  proof a_dropped_patch_is_unlinked(old self, unlinked, removed, self, tile, slot)
}

inline fn Pile.swap_remove(edit self, slot: Size) {
  proved require 0 < slot < @connections.size == @people.size
  claim @is_without(old self, slot)

  @people.swap_remove(slot)
  @connections.swap_remove(slot)
  @sides[0].links.swap_remove(slot)
  @sides[1].links.swap_remove(slot)
  @turns.clear()
}
