import random
import ./samples { exit, keyhole, pyramid, sketch_of, sketch_with, town_of, twisted, two_corners }
import ./shuffled { scrambled }

// This town isn't the same as its mirror image.
const lopsided = "A1-B1 A2-C1 A3-A4 B2-C4 B3-B4 C2-D1 C3-D4 D2-D3"

test "a true map is accepted, however it's lettered and turned" (seed: Int) {
  var rng = random.new(seed)
  for town in [town_of(3, 4, pyramid), town_of(3, 4, keyhole), town_of(4, 4, lopsided)] {
    sketch = sketch_with(town.ways, scrambled(town.streets, town.ways, edit rng))
    expect find_fault(sketch, town) is none
  }
}

test "the pairing says which drawn corner is which" {
  sketch = sketch_of(3, 4, "A1-A2 A3-B1 B2-C1 B3-D1 C2-D3 C3-D2")
  expect find_pairing(sketch, town_of(3, 4, keyhole))
    == [exit("D2"), exit("C3"), exit("B3"), exit("A3")]
}

test "the right connections in the wrong order are refused" {
  expect find_fault(sketch_of(3, 4, twisted), town_of(3, 4, pyramid)) == :wrong_streets
}

test "a mirror image is refused, and named" {
  reflection = sketch_of(4, 4, "A1-B1 A4-C1 A3-A2 B4-C2 B3-B2 C4-D1 C3-D2 D4-D3")
  expect find_fault(reflection, town_of(4, 4, lopsided)) == :mirrored
}

// Three different branches leave A, so their order shows in a mirror.
test "a mirror image is named in a town of three-way corners too" {
  loops = "B2-B3 E2-E3 F2-F3 H2-H3"
  town = town_of(3, 8, "A1-B1 A2-C1 A3-D1 C2-E1 C3-F1 D2-G1 D3-G3 G2-H1 {loops}")
  reflection = sketch_of(3, 8, "A1-B1 A3-C1 A2-D1 C3-E1 C2-F1 D3-G1 D2-G2 G3-H1 {loops}")
  expect find_fault(reflection, town) == :mirrored
}

test "a town that's the same in a mirror is truly mapped by its mirror image" {
  reflection = sketch_of(3, 4, "A1-B1 A3-C1 A2-D1 B3-D2 C3-B2 D3-C2")
  expect find_fault(reflection, town_of(3, 4, pyramid)) is none
}

test "a map with a street missing, or with the wrong number of corners, is refused" {
  town = town_of(3, 4, pyramid)
  expect find_fault(sketch_of(3, 4, "A1-B1 A2-C1 A3-D1 B2-D3 C2-B3"), town) == :wrong_streets
  expect find_fault(sketch_of(3, 5, pyramid), town) == :too_many_corners
  expect find_fault(sketch_of(3, 2, two_corners), town) == :too_few_corners
}
