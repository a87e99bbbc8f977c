// Writes the results for a terminal.
import unicode
import ./clock { Tick, ticks_per_minute }
import ./outcome { Outcome }
import ./plan { Plan }
import ./route { Route }
import ./walking { person }

pub fn text(hall: Plan, routes: [Route], result: Outcome) -> Text {
  [summary(hall, result), connections(hall, routes, result)].join("\n")
}

// Rounds to a tenth of a person, but never shows a few as none.
pub fn people(amount: Size) -> Text {
  if amount == 0 { return "0" }
  if amount < person / 10 { return "<0.1" }
  tenths = (amount * 10 + person / 2) / person
  "{tenths / 10}.{tenths % 10}"
}

fn exact_people(amount: Size) -> Text { "{amount / person}.{(amount % person).zero_pad(3)}" }

fn summary(hall: Plan, result: Outcome) -> Text {
  passengers = hall.connections.sum(each => each.passengers)
  waiting = exact_people(result.tallies.sum(each => each.waiting))
  walking = exact_people(result.tallies.sum(each => each.walking))
  at_gate = exact_people(result.tallies.sum(each => each.on_time + each.late))
  "From {clock.text(result.start)} to {clock.text(result.end)}, "
    + "{people(result.missed())} of {passengers} passengers miss their gate.\n"
    + "At the end, {waiting} are waiting to enter, {walking} are walking "
    + "and {at_gate} are at a gate.\n"
}

// The end of the minute that a tick is in.
fn minute_by(tick: Tick) -> Text { clock.text(tick.round_up(ticks_per_minute)) }

fn connections(hall: Plan, routes: [Route], result: Outcome) -> Text {
  var rows: List<List<Text>> = [
    ["Wave", "Gate", "Walk", "Closes", "All in by", "Passengers", "Missed"],
  ]
  for index, each in hall.connections {
    :meters(walk) = routes[each.gate].walks[each.wave] else panic("a stranded plan isn't run")
    counts = result.tallies[index]
    rows.push([
      hall.waves[each.wave].name,
      hall.gates[each.gate].name,
      "{walk} m",
      clock.text(counts.closes),
      if counts.all_in is some(tick) { minute_by(tick) } else { "-" },
      "{each.passengers}",
      people(counts.missed()),
    ])
  }

  unicode.format_table(rows, [:left, :left, :right, :left, :left, :right, :right])
}

expect [0, 1, 99, 100, 149, 150, 12_960].map(n => people(n))
  == ["0", "<0.1", "<0.1", "0.1", "0.1", "0.2", "13.0"]
