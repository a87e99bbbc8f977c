// Where one connection's passengers are, in thousandths of a person.
import ./clock { Tick }
import ./plan { Passengers }
import ./walking { person }

pub type Tally {
  pub readonly booked: Size,
  pub readonly closes: Tick,
  pub readonly waiting: Size,  // Includes those who haven't landed yet.
  pub readonly walking: Size = 0,
  pub readonly on_time: Size = 0,
  pub readonly late: Size = 0,

  // When less than half a person was still to come.
  pub readonly all_in: Tick? = none,
}
  // Everyone is waiting to enter, walking or at the gate.
  claim @waiting + @walking + @on_time + @late == @booked

pub fn Tally.new(passengers: Passengers, closes: Tick) -> Tally {
  claim result.booked == passengers * 1000 and result.waiting == result.booked
  claim result.closes == closes

  Tally { booked: passengers * person, closes, waiting: passengers * person }
}

pub fn Tally.enter(edit self, amount: Size) {
  require amount <= @waiting
  claim @walking == old @walking + amount and @on_time == old @on_time and @late == old @late
  claim @booked == old @booked and @closes == old @closes and @all_in == old @all_in

  @waiting -= amount
  @walking += amount
}

pub fn Tally.arrive(edit self, amount: Size, now: Tick) {
  require amount <= @walking
  claim @walking == old @walking - amount and @waiting == old @waiting
  claim @on_time == old @on_time + if now <= @closes { amount } else { 0 }
  claim @booked == old @booked and @closes == old @closes

  @walking -= amount
  if now <= @closes { @on_time += amount } else { @late += amount }
  if @all_in is none and @waiting + @walking < person / 2 { @all_in = now }
}

// Those who haven't made the connection. Once the gate has closed, they've missed it.
pub fn Tally.missed(self) -> Size {
  claim result == @waiting + @walking + @late

  @booked - @on_time
}

test "arriving as the gate closes is on time, and a tick later isn't" {
  var tally = Tally(3, closes: 100)
  tally.enter(2800)
  tally.arrive(1000, now: 100)
  expect tally.all_in is none
  tally.arrive(1600, now: 101)
  expect (tally.waiting, tally.walking, tally.on_time, tally.late) == (200, 200, 1000, 1600)
  expect tally.missed() == 2000 and tally.all_in == 101
}
