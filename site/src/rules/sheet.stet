// The sketch, and the pencil that follows the cart across it. Down a street that isn't on the map,
// the pencil draws a new corner. It never guesses that it has been there before.
import json { Json }
import ../shapes/diagram { Diagram }
import ../shapes/point { Point }
import ../shapes/tidy { tidied }
import ./merge { merged }
import ./sketch { Sketch, has_moved, keeps_streets, says_the_same }
import ./streets { Exit, Turn }
import ./trail { follow, is_on_sheet }

// `drives` is how many drives the pencil has dealt with. Undo brings back an old sheet, and this
// lets the pencil add what has been driven since.
pub data Sheet { sketch: Sketch, drives: Size = 0 }
pub Sheet is Json

// Draws the drives that are new, as far as there's room, unless the cart was off the map already.
pub fn Sheet.catch_up(edit self, turns: [Turn]) {
  // The pencil only adds, and never changes a street that's there.
  claim every near, far in old @sketch.streets.ends { @sketch.streets.far_end(near) == far }

  done = min(@drives, turns.size)
  @drives = turns.size

  // Following the whole trail at each street would make a long fetch slow.
  if @sketch.is_full() or @sketch.loose_ends().is_empty() { return }
  var cart = follow(@sketch, turns[..done])[done]
  if not is_on_sheet(cart.corner) { return }
  for turn in turns[done..] {
    leaving = cart.turned(turn, @sketch.ways)
    @extend(leaving)
    cart = @sketch.streets.far_end(leaving) else return
  }
}

// Draws whatever is missing of the whole trail.
fn Sheet.retrace(edit self, turns: [Turn]) {
  @drives = 0
  @catch_up(turns)
}

fn Sheet.extend(edit self, from: Exit) {
  if @sketch.is_loose(from) { _ = @sketch.extend(from, Diagram(@sketch).room_beyond(from)) }
}

// What the player can do to the sheet. An edit that makes no sense changes nothing.
pub type Edit =
  | add_corner
  | extend(Exit)
  | extend_to(Exit, Point)
  | join(Exit, Exit)
  | merge(gone: Exit, kept: Exit)
  | move(Size, Point)
  | rub_out_corner(Size)
  | rub_out_street(Exit)
  | tidy
  | retrace
  | clear

pub fn Sheet.apply(edit self, change: Edit, turns: [Turn]) {
  claim @sketch.ways == old @sketch.ways
  claim if change is :move(_, _) | :tidy { says_the_same(@sketch, old @sketch) }
  claim if change is :move(corner, to) { has_moved(@sketch, old @sketch, corner, to) }
  claim if change is :retrace { keeps_streets(@sketch, old @sketch) }

  match change {
    :add_corner => _ = @sketch.add_corner(Diagram(@sketch).free_room())
    :extend(from) => @extend(from)
    :extend_to(from, to) => _ = @sketch.extend(from, to)
    :join(a, b) => _ = @sketch.join(a, b)
    :merge(gone, kept) => if merged(@sketch, gone, kept) is some(fold) {
      @sketch = tidied(fold.sketch)
    }
    :move(corner, to) => @sketch.move_corner(corner, to)
    :rub_out_corner(corner) => @sketch.rub_out_corner(corner)
    :rub_out_street(exit) => @sketch.rub_out_street(exit)
    :tidy => @sketch = tidied(@sketch)
    :retrace => @retrace(turns)
    :clear => @sketch = Sketch(@sketch.ways)
  }
}
