// A finished map with the cart and the bottles on it, and what it expects the driver to see.
import ../rules/round { Bottles, Move, Note, Place, Seen, Sight, Stop }
import ../rules/streets { Exit, Streets, Ways }

// `start` is the exit that the cart stood at when it set out, and `stop` is how things stand now.
pub data Picture { ways: Ways, streets: Streets, start: Exit, stop: Stop }

// Sets out from the first exit that would have given this notebook, if any would.
pub fn Picture.fitting(ways: Ways, streets: Streets, notes: [Note]) -> Picture? {
  for start in streets.ends.keys().sorted() {
    picture = Picture {
      ways,
      streets: copy streets,
      start,
      stop: Stop { arrival: start, bottles: Bottles {} },
    }

    if picture.after(notes) is some(stop) { return Picture { ..picture, stop } }
  }

  none
}

// How things stand after these notes. Returns none if one of their moves can't be made here, or
// wouldn't show what was noted.
pub fn Picture.after(self, notes: [Note]) -> Stop? {
  var stop = @stop
  for note in notes {
    stop = try @moved(stop, note.move)
    if sight_at(stop) != note.sight { return none }
  }

  stop
}

// The picture once these moves have been made, whatever was seen. Returns none if one can't be.
pub fn Picture.having_made(self, notes: [Note]) -> Picture? {
  var stop = @stop
  for note in notes { stop = try @moved(stop, note.move) }
  Picture { ..self, stop }
}

// Returns none if the move can't be made.
pub fn Picture.moved(self, from: Stop, move: Move) -> Stop? {
  var stop = from
  here = Place.at(from.arrival.corner)
  match move {
    :drive(turn) if turn < @ways =>
      stop.arrival = try @streets.far_end(from.arrival.turned(turn, @ways))
    :set_down(bottle) if from.bottles.place(bottle) == :on_cart => stop.bottles.put(bottle, here)
    :collect(bottle) if from.bottles.place(bottle) == here => stop.bottles.put(bottle, :on_cart)
    else => return none
  }

  stop
}

pub fn sight_at(stop: Stop) -> Sight {
  corner = stop.arrival.corner
  Sight { gold: seen_from(corner, stop.bottles.gold), blue: seen_from(corner, stop.bottles.blue) }
}

fn seen_from(corner: Size, place: Place) -> Seen {
  match place {
    :on_cart => :on_cart
    :at(left_at) => if left_at == corner { :here } else { :out_of_sight }
  }
}
