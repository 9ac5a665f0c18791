// What the player is in the middle of doing to the map. None of it is saved.
import ../rules/round { start }
import ../rules/sheet { Edit }
import ../rules/streets { Exit }
import ../shapes/point { Point }
import ./drawing
import ./play

const nudge_length = 40.0

// Something on the map that can be picked. A street is known by the lesser of its ends.
pub type Mark = corner(Size) | loose_end(Exit) | street(Exit)

// The corner of `road` is to be merged with `kept`, once the player says which way round.
pub data Merging { road: Exit, kept: Size }

pub var picked: Mark? = none
pub var merging: Merging? = none

// A mark may mean something else once the streets have changed, as after Undo.
task forget_stale_marks {
  restart on play.sketch.streets, play.sketch.corners.size, play.stop, play.game.seed

  put_down()
}

pub fn put_down() {
  @picked = none
  @merging = none
}

pub fn draw(change: Edit) {
  put_down()
  drawing.draw(change)
}

// Picks a mark, or finishes what picking the last one began.
pub fn tap(mark: Mark) {
  match (@picked, mark) {
    (some(first), _) if first == mark => put_down()
    (some(:loose_end(a)), :loose_end(b)) => draw(:join(a, b))
    (some(:corner(gone)), :corner(kept)) => begin_merge(gone, kept)
    else => @picked = mark
  }
}

// The question is put in terms of the road by which the cart first came to the corner that goes.
pub fn begin_merge(first: Size, second: Size) {
  (gone, kept) = if first == start.corner { (second, first) } else { (first, second) }
  road = play.trail.stops.first_where(stop => stop.corner == gone)
    else Exit { corner: gone, slot: 0 }
  @picked = none
  @merging = Merging { road, kept }
}

// Moves the picked corner one step. It stays picked, so that it can be moved again.
pub fn nudge(direction: Point) {
  some(:corner(corner)) = copy @picked else return
  place = play.sketch.corners.get(corner) else return
  drawing.draw(:move(corner, place + direction * nudge_length))
}

pub live can_rub_out = match @picked {
  some(:corner(corner)) => corner != start.corner
  some(:street(_)) => true
  else => false
}

pub fn rub_out() {
  match copy @picked {
    some(:corner(corner)) => draw(:rub_out_corner(corner))
    some(:street(exit)) => draw(:rub_out_street(exit))
    else => {}
  }
}
