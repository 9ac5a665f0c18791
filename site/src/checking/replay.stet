// What it means for a map to fit a notebook, written out plainly. This is for the proofs, and
// shares no code with the pictures that it checks.
import ../rules/judge { clockwise, is_true_map, shows_street, shows_town }
import ../rules/round { Bottles, Move, Note, Place, Stop }
import ../rules/rulebook { in_sight, is_allowed, moved, notebook, whereabouts }
import ../rules/sketch { Sketch }
import ../rules/streets { Exit, Streets, Ways }
import ../rules/town { Town }

pub spec fn fits_some_start(ways: Ways, streets: Streets, notes: [Note]) -> Bool {
  any start, _ in streets.ends { replayed(ways, streets, at_start(start), notes) is not none }
}

pub spec fn at_start(start: Exit) -> Stop {
  Stop { arrival: start, bottles: Bottles { gold: :on_cart, blue: :on_cart } }
}

// Where the cart and the bottles end up, if each move can be made and shows what was noted.
pub spec fn replayed(ways: Ways, streets: Streets, from: Stop, notes: [Note]) -> Stop? {
  last = notes.last() else return from
  before = try replayed(ways, streets, from, notes[..notes.size - 1])
  after = try stepped(ways, streets, before, last.move)
  if in_sight(after) == last.sight { after } else { none }
}

pub spec fn stepped(ways: Ways, streets: Streets, stop: Stop, move: Move) -> Stop? {
  here = Place.at(stop.arrival.corner)
  match move {
    :drive(turn) if turn < ways => Stop {
      ..stop,
      arrival: try streets.ends.get(clockwise(stop.arrival, turn, ways)),
    }
    :set_down(:gold) if stop.bottles.gold == :on_cart => Stop {
      ..stop,
      bottles: Bottles { ..stop.bottles, gold: here },
    }
    :set_down(:blue) if stop.bottles.blue == :on_cart => Stop {
      ..stop,
      bottles: Bottles { ..stop.bottles, blue: here },
    }
    :collect(:gold) if stop.bottles.gold == here => Stop {
      ..stop,
      bottles: Bottles { ..stop.bottles, gold: :on_cart },
    }
    :collect(:blue) if stop.bottles.blue == here => Stop {
      ..stop,
      bottles: Bottles { ..stop.bottles, blue: :on_cart },
    }
    else => none
  }
}

// So a replay can stop at the first note that doesn't fit.
pub proof fn a_miss_is_final(ways: Ways, streets: Streets, from: Stop, notes: [Note], count: Size) {
  require count <= notes.size
  claim if replayed(ways, streets, from, notes[..count]) is none {
    replayed(ways, streets, from, notes) is none
  }

  if count < notes.size {
    a_miss_is_final(ways, streets, from, notes[..notes.size - 1], count)
  }
}

// A true map fits any notebook of its town, however it's lettered and turned.
pub proof fn true_maps_fit(sketch: Sketch, town: Town, moves: [Move]) {
  claim if is_true_map(sketch, town) {
    fits_some_start(sketch.ways, sketch.streets, notebook(town, moves))
  }

  prove every pairing: List<Exit> {
    if shows_town(sketch, town, pairing) {
      fits_some_start(sketch.ways, sketch.streets, notebook(town, moves))
    }
  } by {
    the_map_keeps_pace(sketch, town, pairing, moves)
    prove sketch.streets.ends.has(clockwise(pairing[0], 0, town.ways))
  }
}

// Setting out from the exit that stands for the real start, the cart and the bottles on the map are
// always where the real ones are.
proof fn the_map_keeps_pace(sketch: Sketch, town: Town, pairing: [Exit], moves: [Move]) {
  require shows_town(sketch, town, pairing)
  claim is_in(town, whereabouts(town, moves))
  claim replayed(sketch.ways, sketch.streets, at_start(pairing[0]), notebook(town, moves))
    == on_map(whereabouts(town, moves), pairing, town.ways)

  if moves.last() is some(last) {
    earlier = moves[..moves.size - 1]
    the_map_keeps_pace(sketch, town, pairing, earlier)
    a_move_keeps_pace(sketch, town, pairing, whereabouts(town, earlier), last)
  }
}

proof fn a_move_keeps_pace(sketch: Sketch, town: Town, pairing: [Exit], stop: Stop, move: Move) {
  require shows_town(sketch, town, pairing) and is_in(town, stop)
  claim if is_allowed(town, stop, move) {
    after = moved(town, stop, move)
    is_in(town, after)
      and on_map(stop, pairing, town.ways) is some(from)
      and on_map(after, pairing, town.ways) is some(to)
      and stepped(town.ways, sketch.streets, from, move) == to
      and in_sight(to) == in_sight(after)
  }

  if move is :drive(turn) {
    leaving = clockwise(stop.arrival, turn, town.ways)
    first = pairing[leaving.corner]
    prove town.streets.far_end(Exit { corner: leaving.corner, slot: leaving.slot }) is some(far)
      and town.has(far)
    prove shows_street(sketch, town, pairing, Exit { corner: leaving.corner, slot: leaving.slot })
    prove clockwise(clockwise(first, stop.arrival.slot, town.ways), turn, town.ways)
      == clockwise(first, leaving.slot, town.ways)
  }
}

spec fn is_in(town: Town, stop: Stop) -> Bool {
  town.has(stop.arrival)
    and (if stop.bottles.gold is :at(corner) { corner < town.size })
    and if stop.bottles.blue is :at(corner) { corner < town.size }
}

spec fn on_map(stop: Stop, pairing: [Exit], ways: Ways) -> Stop? {
  first = try pairing.get(stop.arrival.corner)
  Stop {
    arrival: clockwise(first, stop.arrival.slot, ways),
    bottles: Bottles {
      gold: try place_on_map(stop.bottles.gold, pairing),
      blue: try place_on_map(stop.bottles.blue, pairing),
    },
  }
}

spec fn place_on_map(place: Place, pairing: [Exit]) -> Place? {
  :at(corner) = place else return place
  Place.at((try pairing.get(corner)).corner)
}
