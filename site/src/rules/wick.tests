test "a flame outlasts all but the last of its spare heat" {
  var wick = Wick.burning()
  wick.cool(6_000)
  expect wick.is_lit
  wick.cool(1)
  expect not wick.is_lit
}

test "the hardest blow still leaves an ember that smokes, until it has cooled" {
  var wick = Wick.burning()
  wick.cool(full_heat)
  expect not wick.is_lit and wick.thirst() == 8
  wick.cool(full_heat)
  expect wick.heat == 0 and wick.thirst() == 0
}

test "a flame goes out without fuel, however hot it is" {
  var wick = Wick.burning()
  wick.feed(2)
  expect wick.is_lit
  wick.feed(1)
  expect not wick.is_lit
}

test "a chilled flame draws less wax, so it's shorter" {
  var wick = Wick.burning()
  expect wick.thirst() == 22
  wick.cool(6_000)
  expect wick.thirst() == 5
}

test "a wick that has just caught has heat to spare" {
  var wick = Wick.cold()
  wick.kindle()
  wick.cool(1_500)
  expect wick.is_lit
}

test "a hot wick stays out until it's kindled" {
  var wick = Wick.cold()
  wick.warm(full_heat)
  expect not wick.is_lit
  wick.kindle()
  expect wick.is_lit
}
