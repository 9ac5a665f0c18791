// What's left of a finished map once its letters, and the ways that its corners face, are
// forgotten. Two maps have equal shapes just when the judge would take one for the other.
//
// Here an exit is a single number, which is its corner times `ways`, plus its slot.
import ../rules/streets { Exit, Streets, Ways }

// `ends` gives the exit at the other end of each exit's street. Of all the ways to number the exits
// by spreading out from one of them, it's the least.
pub type Shape { pub readonly ways: Ways, ends: List<Size> }

// The exit that is `turn` places clockwise from this one.
pub fn turned(exit: Size, turn: Size, ways: Ways) -> Size {
  slot = exit % ways
  exit - slot + (slot + turn) % ways
}

// Returns none unless the streets make a finished map that's in one piece.
pub fn Shape.of(ways: Ways, streets: Streets) -> Shape? {
  exits = streets.ends.keys().sorted()
  is_finished = exits.size == ways * count_corners(streets) and exits.all(exit => exit.slot < ways)
  if not is_finished { return none }
  Shape.of_ends(ways, exits.filter_map(near => exits.find(streets.ends[near])))
}

// Returns none unless they're in one piece.
pub fn Shape.of_ends(ways: Ways, ends: [Size]) -> Shape? {
  least = try List.filled_by(ends.size, first => renumbered(ways, ends, first)).min()
  if least.size == ends.size { Shape { ways, ends: least } } else { none }
}

// Numbers the corners in the order that they're reached from `first`, each beginning with the exit
// that it's reached by. Any that can't be reached are left out.
fn renumbered(ways: Ways, ends: [Size], first: Size) -> List<Size> {
  var reached = List.filled_by(ways, turn => turned(first, turn, ways))
  var numbers = List<Size?>.filled(ends.size, none), new_ends = List<Size>()
  for number, exit in reached { numbers[exit] = number }
  while new_ends.size < reached.size {
    far = ends[reached[new_ends.size]]
    if numbers[far] is some(number) {
      new_ends.push(number)
      continue
    }

    for turn in 0..ways {
      numbers[turned(far, turn, ways)] = reached.size
      reached.push(turned(far, turn, ways))
    }
  }

  new_ends
}

// How many corners have a street.
pub fn count_corners(streets: Streets) -> Size {
  Set.of(streets.ends.keys().map(exit => exit.corner)).size
}

pub fn Shape.size(self) -> Size { @ends.size / @ways }

pub fn Shape.streets(self) -> Streets { streets_with(@ways, @ends) }

// A map can be laid flat just when its corners and blocks outnumber its streets by two (Euler). A
// block is what's gone round by always taking exit 1, and the outside counts as one.
pub fn Shape.is_flat(self) -> Bool {
  var is_passed = List.filled(@ends.size, false), blocks = 0
  for first in 0..@ends.size {
    if not is_passed[first] { blocks += 1 }
    var exit = first
    while not is_passed[exit] {
      is_passed[exit] = true
      exit = turned(@ends[exit], 1, @ways)
    }
  }

  @size() + blocks == @ends.size / 2 + 2
}

// The same connections, with every corner's exits in the opposite order.
pub fn Shape.mirrored(self) -> Shape {
  // Counting backward reverses the order of the corners too, which makes no difference.
  backward = @ends.reversed().map(far => Size(@ends.size - 1 - far))
  Shape.of_ends(@ways, backward) else panic("a mirror image is in one piece too")
}

// The streets that these ends stand for.
pub fn streets_with(ways: Ways, ends: [Size]) -> Streets {
  var streets = Streets()
  for near, far in ends {
    _ = streets.join(
      Exit { corner: near / ways, slot: near % ways },
      Exit { corner: far / ways, slot: far % ways },
    )
  }

  streets
}
