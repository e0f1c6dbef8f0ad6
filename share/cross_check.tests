import ./helpers { offer }

test "a firm position confirms its own year, and doubts any other, even one that isn't offered" {
  offered = offer([4.0, 5.0])
  expect cross_check(offered, 1901) is :confirmed
  expect cross_check(offered, 1900) == :doubted(offered[0], offered[1])
  expect cross_check(offered, 1282) == :doubted(none, offered[1])
}

test "with no firm position, a year is unconfirmed if it's offered, and otherwise unchecked" {
  offered = offer([4.1, 5.0])
  expect cross_check(offered, 1901) == :unconfirmed(offered[1], offered[1])
  expect cross_check(offered, 1900) == :unconfirmed(offered[0], offered[1])
  expect cross_check(offered, 1282) is :unchecked and cross_check([], 1900) is :unchecked
}
