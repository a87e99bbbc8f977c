// Runs a plan as it stands, and again with each of its shut doors opened in turn.
import parallel
import ./clock { Tick }
import ./crowding { Densities }
import ./outcome { Outcome }
import ./plan { Plan }
import ./route { Route }

pub data Trial { door_name: Text, hall: Plan, result: Outcome }
pub data Study { base: Outcome, trials: List<Trial> }

pub fn of(hall: Plan, routes: [Route], snapshot_times: [Tick]) -> Study {
  (base, trials) = parallel.both_complete(
    () => outcome.of(hall, routes, snapshot_times),
    () => parallel.filled_by(hall.doors.size, door => try_door(hall, door)),
  )

  Study { base, trials }
}

pub data CrowdingMap { title: Text, hall: read Plan, densities: read Densities }

// The maps to show: the peak, each snapshot, and then the peak with each door open.
pub fn Study.maps(self, hall: Plan) -> List<CrowdingMap> {
  var maps: List<CrowdingMap> = [
    CrowdingMap { title: "Peak crowding", hall, densities: @base.peaks },
  ]
  for (time, densities) in @base.snapshots {
    maps.push(CrowdingMap { title: "Crowding at {clock.text(time)}", hall, densities })
  }

  for trial in @trials {
    title = "Peak crowding with door {trial.door_name} open"
    maps.push(CrowdingMap { title, hall: trial.hall, densities: trial.result.peaks })
  }

  maps
}

fn opened(hall: Plan, door: Size) -> Plan {
  var changed = copy hall
  changed.open_door(door)
  changed
}

fn try_door(hall: Plan, door: Size) -> Trial {
  changed = opened(hall, door)
  result = outcome.of(changed, route.to_each_gate(changed), [])
  Trial { door_name: hall.doors[door].name, hall: changed, result }
}

// Returns the names of the doors that would each, alone, let every passenger reach their gate.
pub fn doors_that_connect(hall: Plan) -> List<Text> {
  var names = List<Text>()
  for index, door in hall.doors {
    changed = opened(hall, index)
    if route.stranded(changed, route.to_each_gate(changed)).is_empty() { names.push(door.name) }
  }

  names
}
