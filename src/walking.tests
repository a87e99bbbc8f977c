test "the pass rate is the exact quotient rounded up, for every passage that can arise" {
  set_time_limit(120s)
  for wanting in 1..=capacity {
    for allowed in 0..=min(wanting, max_flow) {
      rate = pass_rate(u16(allowed), u16(wanting))
      if rate != (allowed * whole).ceil_div(wanting) { panic("{allowed} of {wanting} gave {rate}") }
    }
  }

  expect pass_rate(0, 0) == 0
}

test "a passage slows as the cell ahead fills" {
  expect passage(3000, 0, 0) == 1000
  expect passage(3000, 0, 3000) == 500
  expect passage(3000, 0, 5000) == 0
}

test "two full cells still trade places" {
  expect passage(5000, 5000, 5000) == 500
  expect passage(5000, 200, 5000) == 200
}

test "over all dithers, a single thousandth moves as often as its share says" {
  var moves = 0
  for dither in 0..whole { moves += portion(1, 5000, u16(dither)) }
  expect moves == 5000
}
