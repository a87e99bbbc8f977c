// Who wants to step out of a tile, and so what kind of move it needs.
part of crowd

// A tile is tight if some who want to step may not get through.
type Outlook {
  urges_start: Size = 0,
  is_tight: Bool = false,
  goes_forward: Bool = false,
  goes_back: Bool = false,
}

inline fn Crowd.neighbor_fills(self, axis: Axis, tile: Size, start: ProofOnly<Start>) -> BothWays {
  proved require start.axis == axis and start.has_layout(@patches)
  claim if start.is_seen_from(tile, @fills) {
    every k: Lane {
      result.forward[k] == start.there(:forward, tile, k)
        and result.back[k] == start.there(:back, tile, k)
    }
  }

  BothWays {
    forward: ahead(axis, @fills[tile], @fills[@patches.tiling.next(axis, tile)]),
    back: behind(axis, @fills[tile], @fills[@patches.tiling.previous(axis, tile)]),
  }
}

// What the crowding in a tile does to the wishes of everyone there.
type Jostle { forward: Block = zeros, back: Block = zeros, give_way: Block = zeros }

inline fn Jostle.new(here: Block, there: BothWays) -> Jostle {
  claim every k: Lane {
    result.forward[k] == pressure(here[k], there.forward[k])
      and result.back[k] == pressure(here[k], there.back[k])
      and result.give_way[k] == giving_way(here[k])
  }

  var out = Jostle {}
  for k in 0..lanes {
    out.forward[k] = pressure(here[k], there.forward[k])
    out.back[k] = pressure(here[k], there.back[k])
    out.give_way[k] = giving_way(here[k])
  }

  out
}

inline fn urges_of(course: Course, jostle: Jostle) -> BothWays {
  claim every k: Lane {
    result.forward[k] == urge(course[k], jostle.forward[k], jostle.give_way[k])
      and result.back[k] == urge(0 -% course[k], jostle.back[k], jostle.give_way[k])
  }

  var out = BothWays {}
  for k in 0..lanes {
    out.forward[k] = urge(course[k], jostle.forward[k], jostle.give_way[k])
    out.back[k] = urge(0 -% course[k], jostle.back[k], jostle.give_way[k])
  }

  out
}

// Works out each course's urges, and from those what kind of move a tile needs.
inline fn Crowd.look_out(
  edit self,
  axis: Axis,
  tile: Size,
  urges_start: Size,
  start: ProofOnly<Start>,
) -> Outlook {
  proved require start.axis == axis
    and start.has_layout(@patches)
    and start.is_seen_from(tile, @fills)
  claim result.urges_start == urges_start and start.is_outlook(tile, result)
  claim start.has_urges(tile, @urges, urges_start)
  claim @urges.size == old @urges.size
    and every at in 0..urges_start { @urges[at] == (old @urges)[at] }

  courses = @patches.piles[tile].sides[Int(axis)].courses[..]
  (here, there) = (@people_in(tile), @neighbor_fills(axis, tile, start))
  urged = list_urges(courses, here, there, edit @urges, urges_start)
  prove courses == start.courses(tile) and start.has_urges(tile, @urges, urges_start)
  prove every way: Way, k: Lane {
    if going(urged, way)[k] == 0 or here[k] == 0 { start.wanting(way, tile, k) == 0 }
  } by {
    what_an_outlook_tells(start, way, tile, k)
  }

  prove every way: Way, k: Lane {
    if is_clear(here[k], going(there, way)[k]) {
      start.passing(way, tile, k) == start.wanting(way, tile, k)
    }
  } by {
    what_an_outlook_tells(start, way, tile, k)
  }

  Outlook(urges_start, urged, here, there)
}

// Returns 0 for each cell and direction in which no course has an urge.
inline fn list_urges(
  courses: [Course],
  here: Block,
  there: BothWays,
  edit all_urges: [BothWays],
  urges_start: Size,
) -> BothWays {
  claim urges_start + courses.size <= all_urges.size
  claim every at in 0..urges_start { all_urges[at] == (old all_urges)[at] }
  claim every at, course in courses {
    are_urges(all_urges[urges_start + at], course, here, there, result)
  }

  jostle = Jostle(here, there)
  edit urges = all_urges[urges_start..][..courses.size]
  var urged = BothWays {}
  for at, course in courses {
    invariant every done in 0..at { are_urges(urges[done], courses[done], here, there, urged) }

    own = urges_of(course, jostle)
    urges[at] = own
    urged = BothWays {
      forward: either(urged.forward, own.forward),
      back: either(urged.back, own.back),
    }
  }

  urged
}

inline fn either(some_bits: Block, more: Block) -> Block {
  claim every k: Lane { (result[k] == 0) == (some_bits[k] == 0 and more[k] == 0) }

  var out = zeros
  for k in 0..lanes { out[k] = some_bits[k] | more[k] }
  out
}

inline fn Outlook.new(urges_start: Size, urged: BothWays, here: Block, there: BothWays) -> Outlook {
  claim result.urges_start == urges_start
  claim result.goes_forward or every k: Lane { urged.forward[k] == 0 or here[k] == 0 }
  claim result.goes_back or every k: Lane { urged.back[k] == 0 or here[k] == 0 }
  claim result.is_tight or every way: Way, k: Lane {
    going(urged, way)[k] == 0 or here[k] == 0 or is_clear(here[k], going(there, way)[k])
  }

  stepping_forward = masks.bitmask_x32(k => (urged.forward[k] != 0) & (here[k] != 0))
  stepping_back = masks.bitmask_x32(k => (urged.back[k] != 0) & (here[k] != 0))
  tight_forward = masks.bitmask_x32(k => not is_clear(here[k], there.forward[k]))
  tight_back = masks.bitmask_x32(k => not is_clear(here[k], there.back[k]))
  Outlook {
    urges_start,
    is_tight: (stepping_forward & tight_forward) | (stepping_back & tight_back) != 0,
    goes_forward: stepping_forward != 0,
    goes_back: stepping_back != 0,
  }
}

inline fn wants_of(people: Block, urges: BothWays, dither: Dither) -> BothWays {
  claim every k: Lane {
    result.forward[k] == wish_of(:forward, people[k], urges.forward[k], dither)
      and result.back[k] == wish_of(:back, people[k], urges.back[k], dither)
  }

  var out = BothWays {}
  for k in 0..lanes {
    out.forward[k] = portion(people[k], urges.forward[k], dither)
    out.back[k] = portion(people[k], urges.back[k], opposite(dither))
  }

  out
}
