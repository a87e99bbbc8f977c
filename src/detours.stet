// Each stream's quickest way to its gate, counting the wait in the jams as they stand.
import parallel
import ./crowd { Crowd }
import ./crowding { jammed }
import ./distance { Field, Pace, SlowCell, Terrain, meter }
import ./floor { Cell }
import ./plan { Place, Plan }
import ./route { Routes, fields_at_once }
import ./signs { Signs, Signwriter }
import ./steering { HeadingMap }
import ./stream { Stream }
import ./tiles { Tiling }
import ./waits

// Which way people head.
pub type Routing = short_way | detours

// People look at the jams every 15 seconds.
pub const ticks_between_looks = 20

// What it takes to work out new signs during a run.
pub type Navigator {
  tiling: Tiling,
  terrain: Terrain,
  places: List<Place>,
  streams: List<Stream>,
  usual: Frozen<Signs>,
  current: Frozen<Signs>,               // Those that people have followed since the last look.
  last_paces: Map<Cell, Pace> = Map(),  // Of the cells that were jammed at the last look.
}

pub fn Navigator.new(hall: Plan, routes: Routes) -> Navigator {
  Navigator {
    tiling: Tiling(hall.floor),
    terrain: Terrain(hall.floor),
    places: hall.places,
    streams: routes.streams,
    usual: routes.signs,
    current: routes.signs,
  }
}

// Which way people head in a cell, across and down.
type Direction = (Int, Int)

// The people of one stream in one cell.
type Group { stream: Size, amount: Int, direction: Direction }

// The pace is for those who have to wait in the cell.
type JammedCell { cell: Cell, pace: Pace, groups: List<Group> }

// Whether most of its people are heading against this direction.
fn JammedCell.faces(self, way: Direction) -> Bool {
  lead = @groups.sum(each => {
    if way.0 * each.direction.0 + way.1 * each.direction.1 < 0 { each.amount } else { -each.amount }
  })

  lead > 0
}

// How many of a stream are in it, if they'd jam it by themselves.
fn JammedCell.queue_of(self, stream: Size) -> Int {
  @groups.sum(each => if each.stream == stream and each.amount >= jammed { each.amount } else { 0 })
}

// Returns the signs to follow until the next look, or none if the usual ones are up and can stay.
pub fn Navigator.look(
  edit self,
  walkers: Crowd,
  take paces: Map<Cell, Pace>,
  needed_streams: [Size],
) -> Frozen<Signs>? {
  before = replace(edit @last_paces, paces)
  if @last_paces.is_empty() {
    @current = @usual
    return if before.is_empty() { none } else { @usual }
  }

  // Everyone changes course at once. If they went by one look alone, they'd rush from lane to lane
  // and leave each idle in turn.
  jams = @last_paces.map((cell, pace) => {
    JammedCell {
      cell,
      pace: Pace((Int(pace) + (before.get(cell) else meter)) / 2),
      groups: walkers.streams_at(cell).map((stream, amount) => {
        Group { stream, amount, direction: @direction(stream, cell) }
      }),
    }
  })

  @current = Frozen.of(@signs_around(jams, needed_streams))
  @current
}

// Which way a stream has been heading in a cell, or usually would if it has only just come.
fn Navigator.direction(self, stream: Size, cell: Cell) -> Direction {
  (tile, lane) = @tiling.locate(cell)
  own = if @current.cover(stream) { @current } else { @usual }
  (own.headings_at(stream, tile, :across)[lane], own.headings_at(stream, tile, :down)[lane])
}

fn Navigator.signs_around(self, jams: [JammedCell], needed_streams: [Size]) -> Signs {
  var writer = Signwriter()
  for batch in needed_streams.chunks(fields_at_once) {
    found = parallel.filled_by(batch.size, at => @headings_around(jams, batch[at]))
    for at, stream in batch { writer.add(@tiling, stream, @gate_cells(stream), found[at]) }
  }

  writer.finish()
}

fn Navigator.headings_around(self, jams: [JammedCell], stream: Size) -> HeadingMap {
  own_queue = jams.sum(jam => jam.queue_of(stream))
  slow = jams.map(jam => {
    is_against = jam.faces(@direction(stream, jam.cell))
    pace = if is_against { waits.pace_against(jam.pace, own_queue) } else { jam.pace }
    SlowCell { cell: jam.cell, pace }
  })

  field = Field(@terrain.slowed(slow), @gate_cells(stream))
  @streams[stream].headings(@places, @tiling, field)
}

fn Navigator.gate_cells(self, stream: Size) -> [Cell] { @places[@streams[stream].gate_place].cells }
