// Driving to a bottle that's out in the fog, and collecting it.
import ./errand { Errand }
import ./game { Game }
import ./round { Bottle, Note, Round, take_notes }

// Returns how many streets it took, or none if the bottle wasn't fetched.
pub fn fetch(edit game: Game, bottle: Bottle) -> Int? {
  town = game.address().plan().town
  var round = Round(town)
  for move in game.moves { _ = round.make(move) }
  if game.is_over() or round.sight().of(bottle) != :out_of_sight { return none }

  var errand = Errand(bottle, game.sheet.sketch, take_notes(town, game.moves)), streets = 0
  while errand.next_move() is some(move) and round.make(move) {
    game.make(move)
    if move is :collect(_) { return streets }
    streets += 1
    errand = errand.after(Note { move, sight: round.sight() })
  }

  none
}
