import ./samples { exit, keyhole, pyramid, streets_of, town_of }

test "a street can be followed from either end, even if it's a loop" {
  town = town_of(3, 4, keyhole)
  expect town.across(exit("A2")) == exit("B3") and town.across(exit("B3")) == exit("A2")
  expect town.across(exit("D2")) == exit("D3")
}

test "a town has no dead ends, no roads out and no islands" {
  expect Town.of(3, 4, streets_of(pyramid)) is not none
  expect Town.of(4, 4, streets_of(pyramid)) is none
  expect Town.of(3, 3, streets_of(pyramid)) is none
  expect Town.of(4, 2, streets_of("A1-A2 A3-A4 B1-B2 B3-B4")) is none
  expect Town.of(3, 0, streets_of("")) is none
}
