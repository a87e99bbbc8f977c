// Writes the results for a terminal.
import unicode
import ./clock { Tick, ticks_per_minute }
import ./crowding { Jam }
import ./outcome { Outcome }
import ./plan { Plan }
import ./route { Routes }
import ./study { Action, Study }
import ./text_map { Columns }
import ./walking { person }

const most_jams_listed = 10

// For each cell of an entrance, this is as many as it can let in in a minute.
const short_queue = 80 * person

// If the findings are of people who take detours, `without` has the same study of people who don't.
pub fn text(
  hall: Plan,
  routes: Routes,
  findings: Study,
  without: Study?,
  columns: Columns,
) -> Text {
  result = findings.base
  var sections: List<Text> = [
    summary(hall, result, without),
    connections(hall, routes, result, without),
    jams(result.jams),
  ]

  queues = long_queues(hall, result)
  if not queues.is_empty() { sections.push(queues) }

  for action in Action.all {
    if doors(action, findings, without) is some(section) { sections.push(section) }
  }

  for map in findings.maps(hall) {
    sections.push(text_map.draw(map.title, map.hall, map.densities, columns))
  }

  sections.join("\n")
}

// Rounds to a tenth of a person, but never shows a few as none.
pub fn people(amount: Size) -> Text {
  if amount == 0 { return "0" }
  if amount < person / 10 { return "<0.1" }
  tenths = (amount * 10 + person / 2) / person
  "{tenths / 10}.{tenths % 10}"
}

fn exact_people(amount: Size) -> Text { "{amount / person}.{(amount % person).zero_pad(3)}" }

fn summary(hall: Plan, result: Outcome, without: Study?) -> Text {
  passengers = hall.connections.sum(each => each.passengers)
  waiting = exact_people(result.tallies.sum(each => each.waiting))
  walking = exact_people(result.tallies.sum(each => each.walking))
  at_gate = exact_people(result.tallies.sum(each => each.on_time + each.late))
  comparison = without.map(other => "Without detours, {people(other.base.missed())} would.\n")
  "From {clock.text(result.start)} to {clock.text(result.end)}, "
    + "{people(result.missed())} of {passengers} passengers miss their gate.\n"
    + (comparison else "")
    + "At the end, {waiting} are waiting to enter, {walking} are walking "
    + "and {at_gate} are at a gate.\n"
}

// The end of the minute that a tick is in.
fn minute_by(tick: Tick) -> Text { clock.text(tick.round_up(ticks_per_minute)) }

fn connections(hall: Plan, routes: Routes, result: Outcome, without: Study?) -> Text {
  var rows: List<List<Text>> = [
    ["Wave", "Gate", "Walk", "Closes", "All in by", "Passengers", "Missed"],
  ]
  for index, each in hall.connections {
    :meters(walk) = routes.walks[each.gate][each.wave] else panic("a stranded plan isn't run")
    counts = result.tallies[index]
    rows.push([
      hall.waves[each.wave].name,
      hall.gates[each.gate].name,
      "{walk} m",
      clock.text(counts.closes),
      if counts.all_in is some(tick) { minute_by(tick) } else { "-" },
      "{each.passengers}",
      people(counts.missed()),
    ])
  }

  if without is some(other) {
    add_missed_without(edit rows, other.base.tallies.map(each => each.missed()))
  }

  unicode.format_table(rows, [:left, :left, :right, :left, :left, :right, :right, :right])
}

// Adds a last column to a table, with an amount or none for each row below its heading.
fn add_missed_without(edit rows: [List<Text>], amounts: [Size?]) {
  require amounts.size == rows.size - 1

  rows[0].push("Missed without detours")
  for at, amount in amounts {
    if amount is some(missed) { rows[at + 1].push(people(missed)) }
  }
}

fn person_minutes(load: Size) -> Text { people(load.ceil_div(ticks_per_minute)) }

fn jams(all_jams: [Jam]) -> Text {
  if all_jams.is_empty() { return "There are no jams.\n" }
  var rows: List<List<Text>> = [
    ["Jam at", "From", "Until", "Area", "Peak per m²", "Person-minutes"],
  ]
  for jam in all_jams.first_items(most_jams_listed) {
    rows.push([
      jam.center.label(),
      clock.text(jam.from),
      minute_by(jam.until),
      "{jam.area} m²",
      people(jam.peak),
      person_minutes(jam.load),
    ])
  }

  listed = unicode.format_table(rows, [:left, :left, :left, :right, :right, :right])
  unlisted = all_jams.size - most_jams_listed
  if unlisted > 0 {
    "{listed}and {unlisted.with_noun("smaller jam", "smaller jams")}\n"
  } else {
    listed
  }
}

// A line for each entrance that had a long queue, in the order that the waves first name them.
fn long_queues(hall: Plan, result: Outcome) -> Text {
  var lines = ""
  for place in Set.of(hall.waves.map(wave => wave.place)) {
    entrance = hall.places[place]
    longest = result.longest_queues[entrance.mark]
    if longest <= short_queue * entrance.cells.size { continue }
    lines.add("Up to {people(longest)} queue to enter at {entrance.mark}.\n")
  }

  lines
}

fn change(before: Size, after: Size) -> Text {
  if after == before { return "0" }
  size = people((after - before).abs())
  if size.starts_with("<") { size } else if after > before { "+{size}" } else { "-{size}" }
}

// The table of the doors opened or of those shut, or none if there are no such doors.
fn doors(action: Action, findings: Study, without: Study?) -> Text? {
  trials = findings.trials_of(action)
  if trials.is_empty() { return none }

  base = findings.base
  var rows: List<List<Text>> = [
    ["Door {action.name}", "Missed", "Change", "Person-minutes in jams"],
    ["(as planned)", people(base.missed()), "", person_minutes(base.jam_load())],
  ]

  for trial in trials {
    rows.push(match trial.effect {
      :cut_off => [trial.door_name, "cut off"]
      :ran(_, result) => [
        trial.door_name,
        people(result.missed()),
        change(base.missed(), result.missed()),
        person_minutes(result.jam_load()),
      ]
    })
  }

  if without is some(other) {
    as_planned: List<Size?> = [other.base.missed()]
    add_missed_without(edit rows, as_planned + other.trials_of(action).map(trial => trial.missed()))
  }

  unicode.format_table(rows, [:left, :right, :right, :right, :right])
}

expect [2000, 2001, 500, 3500].map(n => change(2000, n)) == ["0", "<0.1", "-1.5", "+1.5"]

expect [0, 1, 99, 100, 149, 150, 12_960].map(n => people(n))
  == ["0", "<0.1", "<0.1", "0.1", "0.1", "0.2", "13.0"]
