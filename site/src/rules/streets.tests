import ./samples { exit, streets_of }

test "counting clockwise comes round to the first exit" {
  expect exit("B2").turned(1, 3) == exit("B3")
  expect exit("B2").turned(2, 3) == exit("B1")
  expect exit("B2").turned(2, 4) == exit("B4")
  expect exit("B4").turn_to(exit("B2"), 4) == 2
  expect exit("B2").turn_to(exit("B1"), 3) == 2
}

test "an exit has one street at most, and it can't lead to that same exit" {
  var streets = streets_of("A1-B2")
  expect not streets.join(exit("B2"), exit("C1"))
  expect not streets.join(exit("C1"), exit("C1"))
  expect streets.join(exit("C1"), exit("C2"))
  expect streets.pairs() == [(exit("A1"), exit("B2")), (exit("C1"), exit("C2"))]
}

test "removing a street frees both of its ends" {
  var streets = streets_of("A1-B2 A2-B1")
  streets.remove(exit("B2"))
  expect streets == streets_of("A2-B1")
}
