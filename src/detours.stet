// The quickest way to each gate, counting the wait in the jams as they stand.
import parallel
import ./crowd { Crowd }
import ./distance { Field, Pace, SlowCell, Terrain, meter }
import ./floor { Cell }
import ./plan { Place, Plan }
import ./route { Routes, Stream, gates_at_once }
import ./signs { Signs, Signwriter }
import ./steering { Headings, straight }
import ./tiles { Tiling }
import ./waits

// Which way people head.
pub type Routing = short_way | detours

// People look at the jams every 15 seconds.
pub const ticks_between_looks = 20

// What it takes to work out new signs during a run.
pub type Navigator {
  tiling: Tiling,
  terrain: Terrain,
  places: List<Place>,
  streams: List<Stream>,
  usual: Frozen<Signs>,
  current: Frozen<Signs>,               // Those that people have followed since the last look.
  last_paces: Map<Cell, Pace> = Map(),  // Of the cells that were jammed at the last look.
}

pub fn Navigator.new(hall: Plan, routes: Routes) -> Navigator {
  Navigator {
    tiling: Tiling(hall.floor),
    terrain: Terrain(hall.floor),
    places: hall.places,
    streams: routes.streams,
    usual: routes.signs,
    current: routes.signs,
  }
}

// Which way people head in a cell, across and down, out of `straight`.
type Direction = (Int, Int)

// A jammed cell, its pace for those who have to wait in it, and how many in it head each way.
type JammedCell { cell: Cell, pace: Pace, people: List<(Direction, Int)> }

fn JammedCell.pace_toward(self, way: Direction) -> Pace {
  var fill = 0, facing = 0, head_on = 0
  for (other, amount) in @people {
    opposition = -(way.0 * other.0 + way.1 * other.1)
    fill += amount
    if opposition <= 0 { continue }
    facing += amount
    head_on += amount * opposition  // Someone who comes at an angle counts in part.
  }

  // A few who come through a queue the other way don't shorten the wait in it.
  if 2 * facing <= fill { return @pace }
  waits.pace_against(@pace, fill, head_on / (straight * straight))
}

// Returns the signs to follow until the next look, or none if the usual ones are up and can stay.
pub fn Navigator.look(
  edit self,
  walkers: Crowd,
  take paces: Map<Cell, Pace>,
  needed_streams: [Size],
) -> Frozen<Signs>? {
  before = replace(edit @last_paces, paces)
  if @last_paces.is_empty() {
    @current = @usual
    return if before.is_empty() { none } else { @usual }
  }

  // Everyone changes course at once. If they went by one look alone, they'd rush from lane to lane
  // and leave each idle in turn.
  jams = @last_paces.map((cell, pace) => {
    JammedCell {
      cell,
      pace: Pace((Int(pace) + (before.get(cell) else meter)) / 2),
      people: walkers.streams_at(cell).map((stream, amount) => (@direction(stream, cell), amount)),
    }
  })

  @current = Frozen.of(@signs_around(jams, needed_streams))
  @current
}

// Which way a stream has been heading in a cell, or usually would if it has only just come.
fn Navigator.direction(self, stream: Size, cell: Cell) -> Direction {
  (tile, lane) = @tiling.locate(cell)
  own = if @current.cover(stream) { @current } else { @usual }
  (own.headings_at(stream, tile, :across)[lane], own.headings_at(stream, tile, :down)[lane])
}

fn Navigator.signs_around(self, jams: [JammedCell], needed_streams: [Size]) -> Signs {
  var writer = Signwriter()
  for batch in needed_streams.chunks(gates_at_once) {
    found = parallel.filled_by(batch.size, at => @headings_around(jams, batch[at]))
    for at, stream in batch { writer.add(@tiling, stream, @gate_of(stream), found[at]) }
  }

  writer.finish()
}

fn Navigator.headings_around(self, jams: [JammedCell], stream: Size) -> [List<Headings>; 2] {
  slow = jams.map(jam => SlowCell {
    cell: jam.cell,
    pace: jam.pace_toward(@direction(stream, jam.cell)),
  })

  field = Field(@terrain.slowed(slow), @gate_of(stream))
  @streams[stream].headings(@places, @tiling, field)
}

fn Navigator.gate_of(self, stream: Size) -> [Cell] { @places[@streams[stream].gate].cells }
