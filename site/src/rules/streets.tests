import ./samples { exit, streets_of }

test "counting clockwise comes round to the first exit" {
  expect exit("B1").turned(1, 3) == exit("B2")
  expect exit("B1").turned(2, 3) == exit("B0")
  expect exit("B1").turned(2, 4) == exit("B3")
  expect exit("B3").turn_to(exit("B1"), 4) == 2
  expect exit("B1").turn_to(exit("B0"), 3) == 2
}

test "an exit has one street at most, and it can't lead to that same exit" {
  var streets = streets_of("A0-B1")
  expect not streets.join(exit("B1"), exit("C0"))
  expect not streets.join(exit("C0"), exit("C0"))
  expect streets.join(exit("C0"), exit("C1"))
  expect streets.pairs() == [(exit("A0"), exit("B1")), (exit("C0"), exit("C1"))]
}

test "removing a street frees both of its ends" {
  var streets = streets_of("A0-B1 A1-B0")
  streets.remove(exit("B1"))
  expect streets == streets_of("A1-B0")
}
