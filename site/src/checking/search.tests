import random
import ../planning/plan { plan_town }
import ../rules/game { Seed }
import ../rules/round { Note, both_on_cart, take_notes }
import ../rules/shuffled { random_moves }
import ./legs { legs_of }
import ./picture { Picture }

// The shape of each town that the search comes to, in order.
fn shapes_found(briefing: Briefing, notes: [Note]) -> List<Shape> {
  var shapes = List<Shape>()
  expect find_town(briefing, legs_of(notes), shape => {
    shapes.push(shape)
    false
  }) is none

  shapes
}

// A town comes up once for each start that can be told from its others. Those are called rooted
// planar maps, and these counts of them are the OEIS's A002005 and A000168.
test "with no notebook, it finds as many towns as there are" {
  set_time_limit(2m)
  (ways, size, count) =
    each((3, 2, 4), (3, 4, 32), (3, 6, 336), (3, 8, 4096), (4, 3, 54), (4, 4, 378), (4, 5, 2916))

  briefing = Briefing { ways, fewest: size, most: size, allows_loops: true }
  shapes = shapes_found(briefing, [])
  expect shapes.size == count and shapes.all(shape => shape.is_flat() and shape.size() == size)
  expect shapes_found(Briefing { ..briefing, allows_loops: false }, [])
    == shapes.filter(shape => shape.streets().ends.all((near, far) => near.corner != far.corner))
}

test "a range of sizes has the towns of each" {
  briefing = Briefing { ways: 3, fewest: 3, most: 7, allows_loops: true }
  expect shapes_found(briefing, []).size == 32 + 336
}

test "a notebook leaves just the towns that would have given it" (seed: Seed) {
  set_time_limit(2m)
  var rng = random.new(seed)
  district = each(District.churn, District.clover)
  briefing = Briefing { ..Briefing.of(district), fewest: 2, allows_loops: true }
  town = plan_town(district, seed).town
  notes = take_notes(town, random_moves(town.ways, rng.below(30), edit rng))
  var fitting = Set<Shape>()
  for shape in Set.of(shapes_found(briefing, [])) {
    if Picture.fitting(town.ways, shape.streets(), notes) is not none { fitting.add(shape) }
  }

  expect Set.of(shapes_found(briefing, notes)) == fitting
}

test "it gives up at its limit" {
  expect find_town(Briefing.of(:souper), [], _ => false, limit: 10_000) fails TooTangled {}
}

// Dairy Hill has the most drafts that can be finished, which is 4 + 32 + 336 + 4,096. Each takes
// at most 1,000 steps to follow, 24 * 24 for its shape and 49 for each of its 12 streets. That's
// under 10 million in all.
test "the first four districts are within the limit, even if no draft is ever dropped" {
  set_time_limit(2m)
  district = each(District.all[..4])
  var rng = random.new(1)
  legs = List.filled_by(1000, _ => {
    Leg { turn: rng.below(district.ways), before: both_on_cart, after: both_on_cart }
  })

  var search = Search { briefing: Briefing.of(district), legs, steps_left: step_limit }
  search.add_corner()
  expect not search.explore(Position {}, district.ways % 2, _ => false)
  expect search.steps_left > step_limit / 2
}
