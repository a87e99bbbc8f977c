// The quickest way to each gate, counting the wait in the jams as they stand.
import parallel
import ./distance { Field, Pace, SlowCell, Terrain, meter }
import ./floor { Cell }
import ./plan { Place, Plan }
import ./route { Routes, Stream, gates_at_once }
import ./signs { Signs, Signwriter }
import ./tiles { Tiling }

// Which way people head.
pub type Routing = short_way | detours

// People look at the jams every 15 seconds.
pub const ticks_between_looks = 20

// What it takes to work out new signs during a run.
pub type Navigator {
  tiling: Tiling,
  terrain: Terrain,
  places: List<Place>,
  streams: List<Stream>,
  usual: Frozen<Signs>,
  last_paces: Map<Cell, Pace> = Map(),  // Of the cells that were jammed at the last look.
}

pub fn Navigator.new(hall: Plan, routes: Routes) -> Navigator {
  Navigator {
    tiling: Tiling(hall.floor),
    terrain: Terrain(hall.floor),
    places: hall.places,
    streams: routes.streams,
    usual: routes.signs,
  }
}

// Returns the signs to follow until the next look, or none if the usual ones are up and can stay.
pub fn Navigator.look(
  edit self,
  take paces: Map<Cell, Pace>,
  needed_streams: [Size],
) -> Frozen<Signs>? {
  before = replace(edit @last_paces, paces)
  if @last_paces.is_empty() {
    return if before.is_empty() { none } else { @usual }
  }

  // Everyone changes course at once. If they went by one look alone, they'd rush from lane to lane
  // and leave each idle in turn.
  slow = @last_paces.map((cell, pace) => {
    SlowCell { cell, pace: Pace((Int(pace) + (before.get(cell) else meter)) / 2) }
  })

  Frozen.of(@signs_around(slow, needed_streams))
}

fn Navigator.signs_around(self, jams: [SlowCell], needed_streams: [Size]) -> Signs {
  terrain = @terrain.slowed(jams)
  var writer = Signwriter()
  for batch in needed_streams.chunks(gates_at_once) {
    found = parallel.filled_by(batch.size, at => {
      @streams[batch[at]].headings(@places, @tiling, Field(terrain, @gate_of(batch[at])))
    })

    for at, stream in batch { writer.add(@tiling, stream, @gate_of(stream), found[at]) }
  }

  writer.finish()
}

fn Navigator.gate_of(self, stream: Size) -> [Cell] { @places[@streams[stream].gate].cells }
