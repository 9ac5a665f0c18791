import random
import ../planning/district { District }
import ../planning/plan { plan_town }
import ../rules/game { Seed }
import ../rules/judge { find_fault }
import ../rules/samples { pyramid, ring, sketch_with, streets_of, twisted }
import ../rules/shuffled { random_streets, scrambled }
import ../rules/town { Town }

test "the pyramid and the ring are flat, and a twisted pyramid isn't" {
  shapes = [pyramid, ring, twisted].filter_map(text => Shape.of(3, streets_of(text)))
  expect shapes.map(shape => shape.is_flat()) == [true, true, false] and Set.of(shapes).size == 3
}

test "a loop between opposite roads can't be laid flat" {
  expect Shape.of(4, streets_of("A1-A2 A3-A4"))?.is_flat() == true
  expect Shape.of(4, streets_of("A1-A3 A2-A4"))?.is_flat() == false
}

test "a map that's blank, unfinished or in pieces has no shape" {
  text = each("", "A1-B1 A2-B3", "A1-B1 A2-B3 A4-B2", "A1-B1 A2-B3 A3-B2 C1-D1 C2-D3 C3-D2")
  expect Shape.of(3, streets_of(text)) is none
}

test "letters may be skipped" {
  expect Shape.of(3, streets_of(ring.replace("B", "Z"))) == Shape.of(3, streets_of(ring))
}

test "a town is flat, and keeps its shape however it's lettered and turned" (
  district: District,
  seed: Seed,
) {
  var rng = random.new(seed)
  town = plan_town(district, seed).town
  shape = Shape.of(town.ways, town.streets) else panic("a town is in one piece")
  expect shape.is_flat() and shape.size() == town.size
  expect Shape.of(town.ways, scrambled(town.streets, town.ways, edit rng)) == shape
}

test "shapes are equal, or mirror images, just when the judge says so" (seed: Int) {
  var rng = random.new(seed)
  (ways, size) = each((3, 4), (4, 2), (4, 3))
  shape = Shape.of(ways, random_streets(ways, size, edit rng)) else return
  town = Town.of(ways, size, shape.streets()) else panic("a shape is a town")
  for _ in 0..10 {
    sketch = sketch_with(ways, random_streets(ways, size, edit rng))
    other = Shape.of(ways, sketch.streets)
    expect find_fault(sketch, town)
      == if other == shape {
        none
      } else if other == shape.mirrored() {
        :mirrored
      } else {
        :wrong_streets
      }
  }
}
