// A finished map with the cart and the bottles on it, and what it expects the driver to see.
//
// A true map needn't have the cart setting out by A's first road. So the check, the advice and the
// fetch all go by the first start that fits the notebook, which `Picture.fitting` finds.
import ../rules/round { Bottles, Move, Note, Place, Stop }
import ../rules/streets { Exit, Streets, Ways }
import ./replay { a_miss_is_final, at_start, fits_some_start, replayed, stepped }

// `start` is the exit that the cart stood at when it set out, and `stop` is how things stand now.
pub data Picture { ways: Ways, streets: Streets, start: Exit, stop: Stop }

// Whether the notebook leads from the picture's start to where it has the cart and the bottles.
pub spec fn Picture.follows_from(self, notes: [Note]) -> Bool {
  replayed(@ways, @streets, at_start(@start), notes) == @stop
}

// Whether these moves could be made from here, and would show what's noted.
pub spec fn Picture.expects(self, notes: [Note]) -> Bool {
  replayed(@ways, @streets, @stop, notes) is not none
}

// Sets out from the first exit that would have given this notebook, if any would.
pub fn Picture.fitting(ways: Ways, streets: Streets, notes: [Note]) -> Picture? {
  claim (result is none) == not fits_some_start(ways, streets, notes)
  claim if result is some(picture) {
    picture.ways == ways and identical(picture.streets, streets) and picture.follows_from(notes)
  }

  first_to_fit(ways, streets, starts_of(streets), notes)
}

// The same, for notes that this picture has stopped fitting. A start that has been ruled out never
// fits again, so only the later ones are tried.
pub fn Picture.next_fitting(self, notes: [Note]) -> Picture? {
  first_to_fit(@ways, @streets, starts_of(@streets).filter(start => start > @start), notes)
}

// In order of their letters, and then of their roads.
fn starts_of(streets: Streets) -> List<Exit> { streets.ends.keys().sorted() }

fn first_to_fit(ways: Ways, streets: Streets, starts: [Exit], notes: [Note]) -> Picture? {
  for at, start in starts {
    invariant every i in 0..at { replayed(ways, streets, at_start(starts[i]), notes) is none }

    first = Stop { arrival: start, bottles: Bottles {} }
    picture = Picture { ways, streets: copy streets, start, stop: first }
    if picture.after(notes) is some(stop) { return Picture { ..picture, stop } }
  }

  none
}

// How things stand after these notes. Returns none if one of their moves can't be made here, or
// wouldn't show what was noted.
pub fn Picture.after(self, notes: [Note]) -> Stop? {
  claim result == replayed(@ways, @streets, @stop, notes)

  var stop = @stop
  for at, note in notes {
    invariant replayed(@ways, @streets, @stop, notes[..at]) == stop

    proof a_miss_is_final(@ways, @streets, @stop, notes, at + 1)
    stop = try @moved(stop, note.move)
    if stop.sight() != note.sight { return none }
  }

  stop
}

// The picture once these moves have been made, whatever was seen. Returns none if one can't be.
pub fn Picture.having_made(self, notes: [Note]) -> Picture? {
  var stop = @stop
  for note in notes { stop = try @moved(stop, note.move) }
  Picture { ..self, stop }
}

// Returns none if the move can't be made.
pub fn Picture.moved(self, take stop: Stop, move: Move) -> Stop? {
  claim result == stepped(@ways, @streets, old stop, move)

  corner = stop.arrival.corner
  match move {
    :drive(turn) if turn < @ways =>
      stop.arrival = try @streets.far_end(stop.arrival.turned(turn, @ways))
    :set_down(bottle) if stop.bottles.place(bottle) == :on_cart =>
      stop.bottles.put(bottle, :at(corner))
    :collect(bottle) if stop.bottles.place(bottle) == :at(corner) =>
      stop.bottles.put(bottle, :on_cart)
    else => return none
  }

  stop
}
