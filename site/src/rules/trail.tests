import ../planning/district { District }
import ./game { Game, Seed }
import ./round { Move, real_stops, take_notes }
import ./samples { exit, keyhole, moves_of, played, pyramid, sketch_of, town_of, true_map }

// The trail on this sketch, after these moves in the pyramid.
fn trail_on(size: Size, streets: Str, moves: Str) -> Trail {
  trace(sketch_of(3, size, streets), take_notes(town_of(3, 4, pyramid), moves_of(moves)))
}

test "the trail counts exits clockwise from the road just used" {
  trail = trail_on(4, pyramid, "1 B 2 0 1")
  expect trail.stops == ["A1", "C1", "D2", "C3", "A2"].map(name => exit(name))
  expect trail.bottles == Bottles { blue: :at(2) }
}

test "a bottle that turns up at another corner is a lead" {
  trail = trail_on(4, "A2-B1 B2-C1 C2-D1", "G 1 1 1")
  expect trail.lead == Lead { bottle: :gold, stop: 3, arrival: exit("D1"), left_at: 0 }
  expect trail.clash is none
}

test "a lead stands after the bottle has been collected" {
  trail = trail_on(4, "A2-B1 B2-C1 C2-D1", "G 1 1 1 g 0")
  expect trail.lead?.stop == 3 and trail.bottles == Bottles {}
}

test "a bottle that isn't where the map says is a clash" {
  trail = trail_on(2, "A2-B1 B2-A1", "G 1 1 1 1")
  expect trail.clash == Clash { bottle: :gold, stop: 2 }
}

test "the cart leaves the map at a loose end, and comes back the same way" {
  expect trail_on(2, "A2-B1", "1 2 1").cart() is none
  expect trail_on(2, "A2-B1", "1 2 1 0 1").cart() is none
  expect trail_on(2, "A2-B1", "1 2 1 0 2").cart() == exit("B3")
}

test "a bottle that's found off the map is no lead" {
  expect trail_on(2, "A2-B1", "G 1 1 1").lead is none
}

test "a true map never disagrees with the notebook" (moves: List<Move>) {
  for streets in [pyramid, keyhole] {
    trail = trace(sketch_of(3, 4, streets), take_notes(town_of(3, 4, streets), moves))
    expect trail.lead is none and trail.clash is none and trail.cart() is not none
  }
}

test "a true map of any town follows the cart and the bottles exactly" (
  district: District,
  seed: Seed,
  moves: List<Move>,
) {
  town = Game(district, seed).address().plan().town
  var game = played(district, seed, true_map(district, seed), "")
  game.set_pencil(true)
  drawn = copy game.sheet.sketch
  for move in moves { game.make(move) }
  trail = trace(game.sheet.sketch, take_notes(town, game.moves))
  stops = real_stops(town, moves)
  expect game.sheet.sketch == drawn and trail.lead is none and trail.clash is none
  expect trail.stops == stops.map(stop => stop.arrival) and trail.bottles == stops.last()?.bottles
}

test "the pencil's map is never called wrong, and a lead names two corners that are really one" (
  district: District,
  seed: Seed,
  moves: List<Move>,
) {
  var game = Game(district, seed)
  town = game.address().plan().town

  // Random moves seldom come round to a bottle, so these end by going round a block.
  for move in moves[..min(moves.size, 12)] + moves_of("G B") + List.filled(12, Move.drive(1)) {
    game.make(move)
  }

  trail = trace(game.sheet.sketch, take_notes(town, game.moves))
  real = real_stops(town, game.moves).map(stop => stop.arrival.corner)
  expect trail.clash is none and trail.cart() is not none
  if trail.lead is some(lead) {
    left = trail.stops.find_where(stop => stop.corner == lead.left_at) else panic("it was visited")
    expect lead.arrival == trail.stops[lead.stop] and lead.arrival.corner != lead.left_at
    expect real[left] == real[lead.stop]
  }
}
