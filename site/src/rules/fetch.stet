// Driving to a bottle that's out in the fog, and collecting it.
import ./errand { Errand }
import ./game { Game }
import ./round { Bottle, Move, Note, Round, take_notes }
import ./rulebook { in_sight, place_of, whereabouts }
import ./sketch { Sketch }
import ./town { Town }

// Returns how many streets it took, or none if the bottle wasn't fetched.
pub fn fetch(edit game: Game, bottle: Bottle) -> Int? {
  spec before = old game

  // The round is left just as the same moves would leave it by hand.
  claim identical(game, by_hand(before, game.moves[before.moves.size..]))
  claim if before.is_over() { identical(game, before) and result is none }
  claim if not before.is_over() and before.address().plan() returns plan {
    made = fetching(plan.town, before.moves, before.sheet.sketch, bottle)
    game.moves == before.moves + made
      and result == if made.last() == :collect(bottle) { some(made.size - 1) } else { none }
  }

  if game.is_over() { return none }
  moves = fetching(game.address().plan().town, game.moves, game.sheet.sketch, bottle)
  spec first = game
  for at, move in moves {
    invariant identical(game, by_hand(first, moves[..at]))
      and game.moves == first.moves + moves[..at]

    game.make(move)
  }

  if moves.last() == :collect(bottle) { moves.size - 1 } else { none }
}

// The moves that a fetch makes, after those that were made `earlier`.
fn fetching(town: Town, earlier: [Move], sketch: Sketch, bottle: Bottle) -> List<Move> {
  spec then = whereabouts(town, earlier)
  claim if in_sight(then).of(bottle) != :out_of_sight { result.is_empty() }

  // The cart drives only until it sees the bottle, and then collects that one and no other.
  claim every at, move in result {
    if in_sight(whereabouts(town, earlier + result[..at])).of(bottle) == :here {
      move == :collect(bottle) and at == result.size - 1
    } else {
      move is :drive(turn) and turn < town.ways
    }
  }

  claim every it: Bottle {
    place_of(whereabouts(town, earlier + result), it)
      == if result.last() == :collect(it) { :on_cart } else { place_of(then, it) }
  }

  // The town has no say in a move, apart from what the notebook has shown by then.
  claim every at, move in result {
    errand_after(town, earlier, result[..at], sketch, bottle).next_move() == move
  }

  var round = Round.after(town, earlier), moves = List<Move>()
  if round.sight().of(bottle) != :out_of_sight { return moves }
  var errand = Errand(bottle, sketch, take_notes(town, earlier))
  while errand.next_move() is some(move) and round.make(move) {
    invariant round.is_after(town, earlier + moves)
    invariant identical(errand, errand_after(town, earlier, moves, sketch, bottle))
    invariant errand.bottle == bottle
    invariant errand.seen == in_sight(whereabouts(town, earlier + moves)).of(bottle)
    invariant whereabouts(town, earlier + moves).bottles == then.bottles
    invariant every at, made in moves {
      made is :drive(turn)
        and turn < town.ways
        and in_sight(whereabouts(town, earlier + moves[..at])).of(bottle) != :here
        and errand_after(town, earlier, moves[..at], sketch, bottle).next_move() == made
    }

    moves.push(move)
    if move is :collect(_) { break }
    errand = errand.after(Note { move, sight: round.sight() })
  }

  moves
}

// An errand that has been told the map, the notebook and what its own moves showed, and no more.
spec fn errand_after(
  town: Town,
  earlier: [Move],
  made: [Move],
  sketch: Sketch,
  bottle: Bottle,
) -> Errand {
  last = made.last() else return Errand(bottle, sketch, take_notes(town, earlier))
  note = Note { move: last, sight: in_sight(whereabouts(town, earlier + made)) }
  errand_after(town, earlier, made[..made.size - 1], sketch, bottle).after(note)
}

spec fn by_hand(game: Game, moves: [Move]) -> Game {
  last = moves.last() else return game
  having_made(by_hand(game, moves[..moves.size - 1]), last)
}

fn having_made(before: Game, move: Move) -> Game {
  var game = before
  game.make(move)
  game
}
