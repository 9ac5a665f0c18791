import ./samples { exit, streets_of, wheel }

fn with_map(size: Size, streets: Str) -> Game {
  var game = Game(:buttercup, 2)
  for _ in 1..size { game.draw(:add_corner) }
  for (a, b) in streets_of(streets).pairs() { game.draw(:join(a, b)) }
  game
}

test "an unfinished map can't be handed in, and costs nothing" {
  var game = with_map(4, "A0-B0")
  game.hand_in()
  expect game.outcome == :foggy and game.refusals.is_empty()
}

test "a wrong map is counted once, even if it's drawn again" {
  var game = with_map(4, "A0-B0 A2-C0 A1-D0 B1-D2 C1-B2 D1-C2")
  game.hand_in()
  game.draw(:rub_out_street(exit("A0")))
  expect game.known_fault() is none
  game.draw(:join(exit("B0"), exit("A0")))
  game.hand_in()
  expect game.known_fault() == :wrong_streets and game.refusals.size == 1
}

test "nothing changes once the fog has lifted" {
  var game = with_map(4, wheel)
  game.hand_in()
  expect game.outcome == :mapped
  finished = copy game
  game.make(:drive(1))
  game.draw(:clear)
  game.restore(Sheet { sketch: Sketch(3) })
  game.give_up()
  expect game == finished
}
