// What the real town and the player's map are both made of: corners, their exits, and the streets
// that join those exits in pairs.
import json { Json }

// How many roads meet at a corner. It's the same all over one town, so that no corner stands out.
pub type Ways = Int where 3 <= it <= 4

// A count of exits, going clockwise round a corner.
pub type Turn = Int where 0 <= it < 4

// One of a corner's roads. Slots are numbered clockwise, from whichever road happens to be first.
pub data Exit { corner: Size, slot: Turn }
pub Exit is Json
pub Exit is Ordered

// The exit that is `turn` places clockwise from this one.
pub fn Exit.turned(self, turn: Turn, ways: Ways) -> Exit {
  claim result.corner == @corner and result.slot < ways
  claim if @slot < ways and turn < ways {
    result.slot == @slot + turn or result.slot == @slot + turn - ways
  }

  Exit { corner: @corner, slot: (@slot + turn) % ways }
}

// How many places clockwise `other` is from this exit, if they're at the same corner.
pub fn Exit.turn_to(self, other: Exit, ways: Ways) -> Turn {
  claim result < ways
  claim if other.slot < ways { @turned(result, ways).slot == other.slot }

  (other.slot - @slot).floor_mod(ways)
}

// A corner's exits, in clockwise order.
pub fn exits_of(corner: Size, ways: Ways) -> List<Exit> {
  claim result.size == ways and every slot in 0..ways { result[slot] == Exit { corner, slot } }

  List.filled_by(ways, slot => Exit { corner, slot })
}

// `ends` gives, for each exit that has a street, the exit at that street's other end.
pub type Streets { pub readonly ends: Map<Exit, Exit> = Map() }
  // Streets always lead back the way they came.
  claim every near, far in @ends { far != near and @ends.get(far) == near }

pub Streets is Json

pub fn Streets.new() -> Streets { Streets {} }

pub fn Streets.far_end(self, exit: Exit) -> Exit? { @ends.get(exit) }

// Lays a street between two exits. Returns false unless they're different, and both free.
pub fn Streets.join(edit self, a: Exit, b: Exit) -> Bool {
  claim result == (a != b and not old @ends.has(a) and not old @ends.has(b))
  claim if result { @far_end(a) == b and @far_end(b) == a } else { identical(self, old self) }
  claim every other: Exit {
    other == a or other == b or @far_end(other) == old @far_end(other)
  }

  if a == b or @ends.has(a) or @ends.has(b) { return false }
  @ends[a] = b
  @ends[b] = a
  true
}

// Takes up the whole street that leaves by this exit, if there is one.
pub fn Streets.remove(edit self, exit: Exit) {
  claim every other: Exit {
    @far_end(other)
      == if other == exit or old @far_end(other) == exit { none } else { old @far_end(other) }
  }

  far = @ends.swap_remove(exit) else return
  @ends.swap_remove(far)
}

// Each street once, by its two ends.
pub fn Streets.pairs(self) -> List<(Exit, Exit)> {
  claim every pair in result { @ends.get(pair.0) == pair.1 and pair.0 < pair.1 }
  claim every near, far in @ends { result.has((near, far)) or result.has((far, near)) }

  @ends.filter_map((near, far) => if near < far { (near, far) } else { none }).sorted()
}
