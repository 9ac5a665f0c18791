import random
import ./samples { exit, keyhole, sketch_of, town_of, wheel }

// This town isn't the same as its mirror image.
const lopsided = "A0-B0 A1-C0 A2-A3 B1-C3 B2-B3 C1-D0 C2-D3 D1-D2"

// Draws the town with its corners lettered in any order, and each facing any way.
fn scrambled(town: Town, seed: Int) -> Sketch {
  var rng = random.new(seed)
  var pairing = List.filled_by(town.size, corner => Exit { corner, slot: rng.below(town.ways) })
  rng.shuffle(edit pairing)
  var sketch = sketch_of(town.ways, town.size, "")
  for (near, far) in town.streets.pairs() {
    expect sketch.join(drawn_exit(pairing, near, town.ways), drawn_exit(pairing, far, town.ways))
  }

  sketch
}

test "a true map is accepted, however it's lettered and turned" (seed: Int) {
  for town in [town_of(3, 4, wheel), town_of(3, 4, keyhole), town_of(4, 4, lopsided)] {
    expect find_fault(scrambled(town, seed), town) is none
  }
}

test "the pairing says which drawn corner is which" {
  sketch = sketch_of(3, 4, "A0-A1 A2-B0 B1-C0 B2-D0 C1-D2 C2-D1")
  expect find_pairing(sketch, town_of(3, 4, keyhole))
    == [exit("D1"), exit("C2"), exit("B2"), exit("A2")]
}

test "the right connections in the wrong order are refused" {
  twisted = sketch_of(3, 4, "A0-B0 A2-C0 A1-D0 B1-D2 C1-B2 D1-C2")
  expect find_fault(twisted, town_of(3, 4, wheel)) == :wrong_streets
}

test "a mirror image is refused, and named" {
  reflection = sketch_of(4, 4, "A0-B0 A3-C0 A2-A1 B3-C1 B2-B1 C3-D0 C2-D1 D3-D2")
  expect find_fault(reflection, town_of(4, 4, lopsided)) == :mirrored
}

// Three different branches leave A, so their order shows in a mirror.
test "a mirror image is named in a town of three-way corners too" {
  loops = "B1-B2 E1-E2 F1-F2 H1-H2"
  town = town_of(3, 8, "A0-B0 A1-C0 A2-D0 C1-E0 C2-F0 D1-G0 D2-G2 G1-H0 {loops}")
  reflection = sketch_of(3, 8, "A0-B0 A2-C0 A1-D0 C2-E0 C1-F0 D2-G0 D1-G1 G2-H0 {loops}")
  expect find_fault(reflection, town) == :mirrored
}

test "a town that's the same in a mirror is truly mapped by its mirror image" {
  reflection = sketch_of(3, 4, "A0-B0 A2-C0 A1-D0 B2-D1 C2-B1 D2-C1")
  expect find_fault(reflection, town_of(3, 4, wheel)) is none
}

test "a map with a street missing, or with the wrong number of corners, is refused" {
  town = town_of(3, 4, wheel)
  expect find_fault(sketch_of(3, 4, "A0-B0 A1-C0 A2-D0 B1-D2 C1-B2"), town) == :wrong_streets
  expect find_fault(sketch_of(3, 5, wheel), town) == :too_many_corners
  expect find_fault(sketch_of(3, 2, "A0-B0 A1-B2 A2-B1"), town) == :too_few_corners
}
