import ./samples { exit, keyhole, streets_of, town_of, wheel }

test "a street can be followed from either end, even if it's a loop" {
  town = town_of(3, 4, keyhole)
  expect town.across(exit("A1")) == exit("B2") and town.across(exit("B2")) == exit("A1")
  expect town.across(exit("D1")) == exit("D2")
}

test "a town has no dead ends, no roads out and no islands" {
  expect Town.of(3, 4, streets_of(wheel)) is not none
  expect Town.of(4, 4, streets_of(wheel)) is none
  expect Town.of(3, 3, streets_of(wheel)) is none
  expect Town.of(4, 2, streets_of("A0-A1 A2-A3 B0-B1 B2-B3")) is none
  expect Town.of(3, 0, streets_of("")) is none
}
