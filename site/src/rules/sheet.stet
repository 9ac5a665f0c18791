// The sketch, and the pencil that follows the cart across it. Down a street that isn't on the map,
// the pencil draws a new corner. It never guesses that it has been there before.
import json { Json }
import ../shapes/diagram { Diagram }
import ./sketch { Sketch }
import ./streets { Turn }
import ./trail { follow, is_on_sheet }

// `drives` is how many drives the pencil has dealt with. Undo brings back an old sheet, and this
// lets the pencil add what has been driven since.
pub data Sheet { sketch: Sketch, drives: Size = 0 }
pub Sheet is Json

// Draws the drives that are new, as far as there's room, unless the cart was off the map already.
pub fn Sheet.catch_up(edit self, turns: [Turn]) {
  done = min(@drives, turns.size)
  @drives = turns.size
  var cart = follow(@sketch, turns[..done])[done]
  if not is_on_sheet(cart.corner) { return }
  for turn in turns[done..] {
    leaving = cart.turned(turn, @sketch.ways)
    if @sketch.is_loose(leaving) {
      _ = @sketch.extend(leaving, Diagram(copy @sketch).room_beyond(leaving))
    }

    cart = @sketch.streets.far_end(leaving) else return
  }
}

// Draws whatever is missing of the whole trail.
pub fn Sheet.retrace(edit self, turns: [Turn]) {
  @drives = 0
  @catch_up(turns)
}
