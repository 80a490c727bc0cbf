fn counts(wax: Wax) -> (Int, Int, Int, Int) { (wax.solid, wax.melted, wax.dripped, wax.vapor) }

test "wax goes from solid to the pool, and from there to a drip, to vapor or back" {
  var wax = Wax(100)
  wax.melt(40)
  expect wax.drip(7) == 7
  expect wax.evaporate(11) == 11
  wax.harden(2)
  expect counts(wax) == (62, 20, 7, 11)
  expect wax.remaining() == 82
}

test "solid wax can't drip or evaporate" {
  var wax = Wax(100)
  expect wax.drip(5) == 0 and wax.evaporate(5) == 0
  expect counts(wax) == (100, 0, 0, 0)
}

test "a move takes no more than there is" {
  var wax = Wax(10)
  wax.melt(99)
  expect wax.evaporate(99) == 10
  expect counts(wax) == (0, 0, 0, 10)
}
