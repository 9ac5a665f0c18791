import ../planning/district { District }
import ../planning/plan { plan_town }
import ../rules/samples { pyramid, sketch_of, sketch_with }

fn closest_corners(sketch: Sketch) -> F64 {
  places = sketch.corners.values()
  var closest = F64.infinity()
  for index, a in places {
    for b in places[..index] { closest = min(closest, a.distance_to(b)) }
  }

  closest
}

test "a tangled pyramid is drawn with no crossings" {
  sketch = sketch_of(3, 4, pyramid)
  expect crossings(Diagram(sketch)) > 0
  expect crossings(Diagram(tidied(sketch))) == 0
}

test "tidying keeps every street, and gives each corner room" {
  for district in District.all {
    for seed in 0..5 {
      sketch = sketch_with(district.ways, plan_town(district, seed).town.streets)
      neat = tidied(sketch)
      expect neat.streets == sketch.streets and closest_corners(neat) > 80.0
    }
  }
}

test "corners that are piled up, and joined to nothing, are spread out" {
  var sketch = sketch_of(4, 6, "")
  for corner in 0..6 { sketch.move_corner(corner, Point {}) }
  expect closest_corners(tidied(sketch)) > 80.0
}
