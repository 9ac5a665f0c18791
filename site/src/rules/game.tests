import random
import ./round { Round, Sight }
import ./samples { exit, moves_of, played, pyramid, twisted, written }
import ./shuffled { random_streets, relettered }
import ./streets { Exit, Turn, Ways }

test "an unfinished map can't be handed in, and costs nothing" {
  var game = played(:buttercup, 2, "A1-D1", "")
  game.hand_in()
  expect game.outcome == :foggy and game.refusals.is_empty()
}

test "a wrong map is counted once, even if it's drawn again" {
  var game = played(:buttercup, 2, twisted, "")
  game.hand_in()
  game.draw(:rub_out_street(exit("A1")))
  expect game.known_fault() is none
  game.draw(:join(exit("B1"), exit("A1")))
  game.hand_in()
  expect game.known_fault() == :wrong_streets and game.refusals.size == 1
}

// Every way to give this many corners their letters, and to turn each one.
fn letterings(ways: Ways, size: Size) -> List<List<Exit>> {
  var all: List<List<Exit>> = [[]]
  for corner in 0..size {
    all = all.flat_map(firsts => {
      List.filled_by((corner + 1) * ways, it => {
        firsts[..it / ways] + [Exit { corner, slot: it % ways }] + firsts[it / ways..]
      })
    })
  }

  all
}

// Hands in both maps, in a district that has more corners than either.
fn wrong_maps(ways: Ways, first: Streets, second: Streets) -> Int {
  district = if ways == 3 { District.souper } else { District.curdle }
  var game = played(district, 1, written(first), "")
  game.hand_in()
  game.restore(played(district, 1, written(second), "").sheet)
  game.hand_in()
  game.refusals.size
}

test "two wrong maps count as one if and only if one is the other, lettered and turned" (
  seed: Int,
) {
  set_time_limit(2m)
  var rng = random.new(seed)
  (ways, size) = each((3, 2), (3, 4), (4, 1), (4, 2), (4, 3))
  first = random_streets(ways, size, edit rng)
  same = letterings(ways, size).map(firsts => relettered(first, ways, firsts))
  expect wrong_maps(ways, first, same[rng.below(same.size)]) == 1

  other = random_streets(ways, size - 2 * rng.below((size + 1) / 2), edit rng)
  is_same = same.has(other)
  expect wrong_maps(ways, first, other) == if is_same { 1 } else { 2 }
  expect wrong_maps(ways, other, first) == if is_same { 1 } else { 2 }
}

test "a score counts each drive and each different wrong map, once the town is mapped" {
  var game = played(:buttercup, 2, twisted, "")
  game.hand_in()
  game.hand_in()
  for move in moves_of("G 1 0 g 2") { game.make(move) }
  expect game.score() is none
  game.restore(played(:buttercup, 2, pyramid, "").sheet)
  game.hand_in()
  expect game.score() == Score { wrong_maps: 1, streets: 3 }
}

test "nothing changes once the fog has lifted" {
  var game = played(:buttercup, 2, pyramid, "")
  game.hand_in()
  expect game.outcome == :mapped
  finished = copy game
  game.make(:drive(1))
  game.draw(:clear)
  game.restore(Sheet { sketch: Sketch(3) })
  game.give_up()
  expect game == finished
}

test "a round takes no exit and no sheet that belongs to another kind of district" {
  var game = Game(:churn, 1)
  game.make(:drive(3))
  game.restore(Game(:clover, 1).sheet)
  expect game == Game(:churn, 1)
}

// A driver who knows only what the fog shows. A *route* is a list of turns from the first corner,
// and the driver always returns there. `facing` is the slot that the cart last came in by.
type Driver { round: Round, ways: Ways, facing: Turn = 0 }

fn Driver.go(edit self, route: [Turn]) {
  for index, turn in route {
    expect @round.make(:drive(if index == 0 { (turn - @facing).floor_mod(@ways) } else { turn }))
  }
}

fn Driver.come_back(edit self, route: [Turn]) {
  @facing = route.first() else return
  expect @round.make(:drive(0))
  for turn in reverse route[1..] { expect @round.make(:drive((-turn).floor_mod(@ways))) }
}

fn Driver.visit(edit self, route: [Turn], move: Move?) -> Sight {
  @go(route)
  if move is some(errand) { expect @round.make(errand) }
  sight = @round.sight()
  @come_back(route)
  sight
}

// Which of the known routes ends at the same corner as this one.
fn Driver.recognize(edit self, known: [List<Turn>], route: [Turn]) -> Int? {
  _ = @visit(route, :set_down(:gold))
  found = known.find_where(other => @visit(other, none).gold == :here)
  _ = @visit(route, :collect(:gold))
  found
}

// The corners next to the end of a route, in clockwise order.
fn Driver.neighbors(edit self, known: [List<Turn>], route: [Turn]) -> List<Int?> {
  List.filled_by(@ways, turn => @recognize(known, route + [Turn(turn)]))
}

// Finds a route to each corner.
fn Driver.explore(edit self) -> List<List<Turn>> {
  var known: List<List<Turn>> = [[]], corner = 0
  while corner < known.size {
    for turn in 0..@ways {
      route = known[corner] + [Turn(turn)]
      if @recognize(known, route) is none { known.push(route) }
    }

    corner += 1
  }

  known
}

test "every town can be mapped by the bottles alone" (district: District, seed: Seed) {
  set_time_limit(2m)
  var game = Game(district, seed)
  var driver = Driver { round: Round(plan_town(district, seed).town), ways: district.ways }
  known = driver.explore()
  rings = known.map(route => driver.neighbors(known, route))
  for _ in 1..known.size { game.draw(:add_corner) }
  for corner, ring in rings {
    for slot, neighbor in ring {
      far = neighbor else panic("every corner was found")

      // The order of the far corner's neighbors tells which of its roads this is.
      seen = driver.neighbors(known, known[corner] + [Turn(slot)])
      arrival = List
          .filled_by(district.ways, first => rings[far][first..] + rings[far][..first])
          .find(seen)
        else panic("a corner's neighbors keep their order")
      game.draw(:join(Exit { corner, slot }, Exit { corner: far, slot: arrival }))
    }
  }

  game.hand_in()
  expect game.outcome == :mapped
}

// A round as anyone might write it, whether or not its parts belong together.
data Written { district: District, seed: Seed, moves: List<Move>, sheet: Sheet, outcome: Outcome }
Written is Json

test "a saved round is read if and only if its sheet and its drives fit its district" (
  moves: List<Move>,
  outcome: Outcome,
) {
  (district, ways) = (each(District.all), each(3, 4))
  written = Written { district, seed: 5, moves, sheet: Sheet { sketch: Sketch(ways) }, outcome }
  fits = ways == district.ways and (ways == 4 or not moves.has(:drive(3)))
  expect (json.try_decode<Game>(json.encode(written)) is not none) == fits
}
