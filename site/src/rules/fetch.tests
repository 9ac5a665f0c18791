import random { Rng }
import ../planning/district { District }
import ../planning/plan { plan_town }
import ./game { Seed }
import ./guide { Guide }
import ./round { last_sight }
import ./samples { churn_2, moves_of, played, pyramid, ring, sketch_with, written }
import ./shuffled { joined, random_moves, random_streets, scrambled }
import ./streets { Exit, Turn }

fn fetching_gold(before: Game) -> List<Move> {
  var game = before
  _ = fetch(edit game, :gold)
  game.moves[before.moves.size..]
}

test "a short cut that isn't on the map isn't taken" {
  // Exit 1 would be there in one street.
  expect fetching_gold(played(:buttercup, 2, "", "G 1 1")) == moves_of("0 2 g")
}

test "a true map that sets out from another corner is followed from there" {
  town = plan_town(:souper, 1).town
  var rng = random.new(1)
  game = played(:souper, 1, written(scrambled(town.streets, 3, edit rng)), "G 2 2 B 1 2 1 1")
  expect fetching_gold(game) == moves_of("2 2 1 g")
}

test "a map that's known to be wrong isn't followed" {
  expect fetching_gold(played(:buttercup, 2, ring, "G 1 1 1 1 1")) == moves_of("0 2 g")
}

test "if the map leads to an empty corner, the cart retraces its trail" {
  expect fetching_gold(played(:buttercup, 5, pyramid, "G 1 1")) == moves_of("1 0 2 2 g")
}

test "a map that has been refused is believed until no start fits" {
  var game = played(:buttercup, 5, pyramid, "G 1 1")
  game.hand_in()
  expect game.refusals.size == 1 and fetching_gold(game) == moves_of("1 0 2 2 g")
}

test "when the first start stops fitting, the cart goes on by the next that fits" {
  settled = played(:buttercup, 9, "A1-B1 A2-C1 A3-C3 B2-D2 B3-D1 C2-D3", "G 0 2 2")
  expect settled.check() == :proved and fetching_gold(settled) == moves_of("1 0 1 g")
  expect fetching_gold(played(:churn, 2, churn_2, "G 2 2 1 1 1 2 2 1")) == moves_of("2 1 1 g")
}

test "nothing is fetched from here, from the cart, or once the fog has lifted" {
  var game = played(:buttercup, 2, "", each("", "G", "G 1 0", "B 1", "G 1"))
  if game.moves == moves_of("G 1") { game.give_up() }
  before = copy game
  expect fetch(edit game, :gold) is none and game == before
}

// A round whose map is blank, true or wrong, and whole or in part, and whose pencil comes and goes.
fn random_round(district: District, town_seed: Seed, edit rng: Rng) -> Game {
  town = plan_town(district, town_seed).town
  whole = match rng.below(3) {
    0 => town.streets
    1 => scrambled(town.streets, town.ways, edit rng)
    else => random_streets(town.ways, town.size, edit rng)
  }

  kept = [0, 2, 4, 4][rng.below(4)]
  map = joined(whole.pairs().filter(_ => rng.below(4) < kept))
  var game = played(district, town_seed, written(map), "")
  game.set_pencil(true)
  game.make(:set_down(Bottle.all[rng.below(2)]))
  for move in random_moves(town.ways, rng.below(16), edit rng) {
    game.make(move)
    if rng.below(6) == 0 { game.set_pencil(not game.has_pencil) }
  }

  game
}

fn notes_of(game: Game) -> List<Note> { take_notes(game.address().plan().town, game.moves) }

// The slow model is written from README.md's words. It follows the notebook and picks its start by
// itself, and shares no code with the fetch.

// The exit that the cart comes in by at each stop. Past a loose end, it makes up a new corner.
fn arrivals(sketch: Sketch, from: Exit, turns: [Turn]) -> List<Exit> {
  var ends = copy sketch.streets.ends, stops: List<Exit> = [from]
  for at, turn in turns {
    leaving = Exit { ..stops[at], slot: (stops[at].slot + turn) % sketch.ways }
    if not ends.has(leaving) {
      made_up = Exit { corner: 1000 + at, slot: 0 }
      ends[leaving] = made_up
      ends[made_up] = leaving
    }

    stops.push(ends[leaving])
  }

  stops
}

// The map's corners where the bottle has been seen, or none if the map is contradicted.
fn seen_at(sketch: Sketch, from: Exit, notes: [Note], bottle: Bottle) -> List<Size>? {
  var turns = List<Turn>(), looks = List<(Bottle, Size, Bool)>()
  for note in notes {
    if note.move is :drive(turn) { turns.push(turn) }
    if note.move is :collect(taken) { looks.retain(look => look.0 != taken) }
    corner = arrivals(sketch, from, turns)[turns.size].corner
    for it in Bottle.all.filter(it => note.sight.of(it) != :on_cart) {
      is_here = note.sight.of(it) == :here
      if looks.has((it, corner, not is_here)) { return none }
      is_elsewhere = looks.any(look => look.0 == it and look.1 != corner and look.2)
      if is_here and is_elsewhere and sketch.loose_ends().is_empty() { return none }
      looks.push((it, corner, is_here))
    }
  }

  looks.filter(look => look.0 == bottle and look.2).map(look => look.1)
}

// The first exit of a finished map from which it isn't contradicted.
fn first_start(sketch: Sketch, notes: [Note]) -> Exit? {
  fitting =
    sketch.streets.ends.keys().filter(from => seen_at(sketch, from, notes, :gold) is not none)
  fitting.min_by(from => (from.corner, from.slot))
}

fn turns_in(notes: [Note]) -> List<Turn> {
  notes.filter_map(note => if note.move is :drive(turn) { turn } else { none })
}

// Tries every drive that never turns round on the way, the shortest and lowest first.
fn first_turn(sketch: Sketch, from: Exit, notes: [Note], goals: [Size]) -> Turn {
  driven = turns_in(notes)
  known = arrivals(sketch, from, driven).map(stop => stop.corner) + sketch.corners.keys()
  var ways = List.filled_by(sketch.ways, turn => List.filled(1, Turn(turn)))
  loop {
    var longer = List<List<Turn>>()
    for way in ways {
      end = arrivals(sketch, from, driven + way)[driven.size + way.size].corner
      if goals.has(end) { return way[0] }
      if not known.has(end) { continue }
      for turn in 1..sketch.ways { longer.push(way + [turn]) }
    }

    ways = longer
  }
}

// The round once the player has done the same by hand, thinking again at each corner.
fn modeled(before: Game, bottle: Bottle) -> Game {
  (town, map) = (before.address().plan().town, before.sheet.sketch)
  (blank, first) = (Sketch(town.ways), Exit { corner: 0, slot: 0 })
  var game = before
  loop {
    notes = take_notes(town, game.moves)
    if last_sight(notes).of(bottle) == :here { break }
    setting_out = if map.loose_ends().is_empty() { first_start(map, notes) } else { first }
    turn = if setting_out is some(from) and seen_at(map, from, notes, bottle) is some(goals) {
      first_turn(map, from, notes, goals)
    } else {
      first_turn(blank, first, notes, seen_at(blank, first, notes, bottle) else panic("it fits"))
    }

    game.make(:drive(turn))
  }

  game.make(:collect(bottle))
  game
}

test "whatever the map, a fetch gets the bottle, and leaves the round as the model does" (
  district: District,
  town_seed: Seed,
  seed: Int,
) {
  set_time_limit(2m)
  var rng = random.new(seed)
  for _ in 0..5 {
    var game = random_round(district, town_seed, edit rng)
    for bottle in Bottle.all {
      before = copy game
      if last_sight(notes_of(before)).of(bottle) != :out_of_sight { continue }
      streets = fetch(edit game, bottle)
      expect game == modeled(before, bottle) and streets == game.moves.size - before.moves.size - 1
      expect last_sight(notes_of(game)).of(bottle) == :on_cart
    }
  }
}

test "a finished map is used just when the model finds a start for it, and from that start" (
  district: District,
  town_seed: Seed,
  seed: Int,
) {
  set_time_limit(2m)
  var rng = random.new(seed)
  town = plan_town(district, town_seed).town
  for _ in 0..10 {
    true_map = scrambled(town.streets, town.ways, edit rng)
    for streets in [true_map, random_streets(town.ways, town.size, edit rng)] {
      sketch = sketch_with(town.ways, streets)
      notes = take_notes(town, random_moves(town.ways, rng.below(40), edit rng))
      some(:finished(picture)) = Guide.of_map(sketch, notes) else {
        expect Guide.of_map(sketch, notes) is none and first_start(sketch, notes) is none
        continue
      }

      expect picture.start == first_start(sketch, notes)
      expect picture.stop.arrival == arrivals(sketch, picture.start, turns_in(notes)).last()
    }
  }
}

test "on a true map, a fetch goes on from each stop just as a new fetch would" (
  district: District,
  town_seed: Seed,
  seed: Int,
) {
  set_time_limit(2m)
  var rng = random.new(seed)
  town = plan_town(district, town_seed).town
  map = scrambled(town.streets, town.ways, edit rng)
  var game = played(district, town_seed, written(map), "G")
  for _ in 0..rng.below(12) { game.make(:drive(rng.below(town.ways))) }
  whole = fetching_gold(game)
  for at, move in whole[..max(0, whole.size - 1)] {
    expect fetching_gold(game) == whole[at..]
    game.make(move)
  }
}

test "in two towns, the same map and notebook give the same fetch until a bottle shows otherwise" (
  district: District,
  seeds: (Seed, Seed),
  seed: Int,
) {
  set_time_limit(2m)
  var rng = random.new(seed)
  for _ in 0..5 {
    var here = random_round(district, seeds.0, edit rng), there = Game(district, seeds.1)
    for move in here.moves { there.make(move) }
    there.restore(here.sheet)
    if notes_of(here) != notes_of(there) or here.sheet != there.sheet { continue }
    _ = fetch(edit here, :gold)
    _ = fetch(edit there, :gold)
    (a, b) = (notes_of(here), notes_of(there))
    for at, note in a {
      expect note.move == b[at].move
      if note != b[at] { break }
    }
  }
}
