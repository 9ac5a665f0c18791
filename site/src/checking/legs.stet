// The notebook as the search reads it, which is a drive at a time.
import ../rules/round { Note, Sight, both_on_cart }
import ../rules/streets { Turn }

// One drive, with what was in sight as it began and as it ended.
pub data Leg { turn: Turn, before: Sight, after: Sight }

// The cart may have set out from anywhere, so the drives before it left a bottle behind say
// nothing, and are left out.
pub fn legs_of(notes: [Note]) -> List<Leg> {
  var legs = List<Leg>(), before = both_on_cart
  for note in notes {
    if note.move is :drive(turn) and (before != both_on_cart or not legs.is_empty()) {
      legs.push(Leg { turn, before, after: note.sight })
    }

    before = note.sight
  }

  legs
}

// The legs after the longest stretch with both bottles on the cart, and the latest if they tie.
// Returns none if there's no such stretch.
pub fn after_longest_stretch(legs: [Leg]) -> [Leg]? {
  var streets = 0, longest = 0, end = 0
  for at, leg in legs {
    streets = if leg.before == both_on_cart { streets + 1 } else { 0 }
    if streets >= longest { (longest, end) = (streets, at + 1) }
  }

  if longest > 0 { legs[end..] } else { none }
}
