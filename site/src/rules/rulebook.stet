// The rules of the cart and the bottles, written out plainly for a whole list of moves. This is for
// the proofs, and shares no code with the round or the replay that it checks.
import ./round { Bottle, Bottles, Move, Note, Place, Seen, Sight, Stop }
import ./streets { Exit }
import ./town { Town }

// Where the cart and the bottles are after these moves. One that isn't allowed changes nothing.
pub spec fn whereabouts(town: Town, moves: [Move]) -> Stop {
  last = moves.last() else return Stop {
    arrival: Exit { corner: 0, slot: 0 },
    bottles: Bottles { gold: :on_cart, blue: :on_cart },
  }

  before = whereabouts(town, moves[..moves.size - 1])
  if is_allowed(town, before, last) { moved(town, before, last) } else { before }
}

pub spec fn is_allowed(town: Town, stop: Stop, move: Move) -> Bool {
  match move {
    :drive(turn) => turn < town.ways
    :set_down(bottle) => place_of(stop, bottle) == :on_cart
    :collect(bottle) => place_of(stop, bottle) == :at(stop.arrival.corner)
  }
}

pub spec fn moved(town: Town, stop: Stop, move: Move) -> Stop {
  here = Place.at(stop.arrival.corner)
  match move {
    :drive(turn) => {
      leaving = Exit { corner: stop.arrival.corner, slot: (stop.arrival.slot + turn) % town.ways }
      Stop { ..stop, arrival: town.streets.ends.get(leaving) else stop.arrival }
    }
    :set_down(:gold) => Stop { ..stop, bottles: Bottles { ..stop.bottles, gold: here } }
    :set_down(:blue) => Stop { ..stop, bottles: Bottles { ..stop.bottles, blue: here } }
    :collect(:gold) => Stop { ..stop, bottles: Bottles { ..stop.bottles, gold: :on_cart } }
    :collect(:blue) => Stop { ..stop, bottles: Bottles { ..stop.bottles, blue: :on_cart } }
  }
}

pub spec fn place_of(stop: Stop, bottle: Bottle) -> Place {
  if bottle == :gold { stop.bottles.gold } else { stop.bottles.blue }
}

pub spec fn in_sight(stop: Stop) -> Sight {
  Sight { gold: seen(stop, :gold), blue: seen(stop, :blue) }
}

spec fn seen(stop: Stop, bottle: Bottle) -> Seen {
  if place_of(stop, bottle) == :on_cart { return :on_cart }
  if place_of(stop, bottle) == :at(stop.arrival.corner) { :here } else { :out_of_sight }
}

// A line for each move that was allowed, with what was in sight after it.
pub spec fn notebook(town: Town, moves: [Move]) -> [Note] {
  last = moves.last() else return []
  earlier = moves[..moves.size - 1]
  if not is_allowed(town, whereabouts(town, earlier), last) { return notebook(town, earlier) }
  notebook(town, earlier) + [Note { move: last, sight: in_sight(whereabouts(town, moves)) }]
}

// How things stood each time that the cart drove off.
pub spec fn departures(town: Town, moves: [Move]) -> [Stop] {
  last = moves.last() else return []
  earlier = moves[..moves.size - 1]
  if last is :drive(turn) and turn < town.ways {
    departures(town, earlier) + [whereabouts(town, earlier)]
  } else {
    departures(town, earlier)
  }
}

// A bottle never misleads. Until it's collected, it's seen if and only if the cart is back at the
// corner where move number `left` set it down.
pub proof fn a_find_closes_a_loop(town: Town, moves: [Move], bottle: Bottle, left: Size) {
  require left < moves.size and moves[left] == :set_down(bottle)
  require in_sight(whereabouts(town, moves[..left])).of(bottle) == :on_cart
  require every later in left..moves.size { moves[later] != :collect(bottle) }

  spec left_at = whereabouts(town, moves[..left]).arrival.corner
  claim place_of(whereabouts(town, moves), bottle) == :at(left_at)
  claim (in_sight(whereabouts(town, moves)).of(bottle) == :here)
    == (whereabouts(town, moves).arrival.corner == left_at)

  if left < moves.size - 1 {
    a_find_closes_a_loop(town, moves[..moves.size - 1], bottle, left)
  }
}

// Only the bottles tell corners apart. Without them, the same drive fills the notebook in the same
// way in any two towns whose corners have as many roads.
pub proof fn corners_look_alike(town: Town, other: Town, moves: [Move]) {
  require town.ways == other.ways and every move in moves { move is not :set_down(_) }
  claim notebook(town, moves) == notebook(other, moves)
  claim whereabouts(town, moves).bottles == Bottles { gold: :on_cart, blue: :on_cart }
  claim whereabouts(other, moves).bottles == Bottles { gold: :on_cart, blue: :on_cart }

  if moves.size > 0 { corners_look_alike(town, other, moves[..moves.size - 1]) }
}

// The replay is given the notebook's moves, and they lead to the same stops as all the moves did.
pub proof fn the_notebook_replays(town: Town, moves: [Move]) {
  spec noted = notebook(town, moves).map(note => note.move)
  claim whereabouts(town, noted) == whereabouts(town, moves)
  claim departures(town, noted) == departures(town, moves)

  if moves.size > 0 { the_notebook_replays(town, moves[..moves.size - 1]) }
}
