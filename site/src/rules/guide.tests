import ./round { take_notes }
import ./samples { moves_of, pyramid, sketch_of, town_of }

// The way to the gold top by this map, after these moves in the pyramid.
fn way_on(size: Size, streets: Str, moves: Str) -> Text {
  notes = take_notes(town_of(3, 4, pyramid), moves_of(moves))
  guide = Guide.of_map(sketch_of(3, size, streets), notes) else return "contradicted"
  turns = guide.way_to(:gold) else return "on the cart"
  turns.map(turn => "{turn}").join(" ")
}

test "with no map, the way is back along the trail, less each there-and-back" {
  expect way_on(1, "", "G 1 2") == "0 1"
  expect way_on(1, "", "G 1 1 0") == "2"
  expect way_on(1, "", "G 1 2 0 0") == "0 1"
  expect way_on(1, "", "G 1 2 0 1") == ""
  expect way_on(1, "", "G 1 0 g 1") == "on the cart"
}

test "the way leads to the nearest sighting, which needn't be the latest" {
  expect way_on(1, "", "G 1 1 1 2") == "0"
  expect way_on(1, "", "G 1 1 1 0 2") == "2"
}

test "where a bottle used to be doesn't count" {
  expect way_on(1, "", "G 1 0 g 0 G 0") == "0"
  expect way_on(4, pyramid, "G 1 0 g 0 G 0") == "0"
}

test "a street on the map is a short cut, even if it has never been driven" {
  expect way_on(4, pyramid, "G 1 1") == "1"
  expect way_on(3, "A2-B1 B2-C1 C2-A1", "G 1 1") == "1"
}

test "from off the edge of the map, the way is back onto it and then by its streets" {
  expect way_on(3, "A2-B1 B2-C1 C2-A1", "G 1 1 2") == "0 2"
}

test "a bottle that was both seen and missed at one corner contradicts the map" {
  expect way_on(2, "A2-B1 B2-A1", "G 1 1") == "contradicted"
  expect way_on(2, "A2-B1 B2-A1", "B 1 1 1 b G 1") == "contradicted"

  // Here it's missed at C and then seen there, and was left at neither.
  expect way_on(3, "A2-B1 B2-C1 C2-C3", "G 1 1 1") == "contradicted"
}
