// Maps and moves that are made at random, and other ways to draw a map, for the other tests.
import random { Rng }
import ./round { Bottle, Move }
import ./streets { Exit, Streets, Ways, exits_of }

pub fn joined(pairs: [(Exit, Exit)]) -> Streets {
  var streets = Streets()
  for (near, far) in pairs { expect streets.join(near, far) }
  streets
}

// A finished map whose streets are laid at random. It may be in several pieces.
pub fn random_streets(ways: Ways, size: Size, edit rng: Rng) -> Streets {
  var ends = List.filled_by(size, corner => exits_of(corner, ways)).flat_map(exits => exits)
  rng.shuffle(edit ends)
  joined(ends.chunks(2).map(pair => (pair[0], pair[1])))
}

// The same map, with each corner's first exit moved to where `firsts` says.
pub fn relettered(streets: Streets, ways: Ways, firsts: [Exit]) -> Streets {
  joined(streets.pairs().map(((a, b)) => {
    (firsts[a.corner].turned(a.slot, ways), firsts[b.corner].turned(b.slot, ways))
  }))
}

// The same map, with its corners lettered in any order, and each facing any way.
pub fn scrambled(streets: Streets, ways: Ways, edit rng: Rng) -> Streets {
  size = streets.ends.size / ways
  var firsts = List.filled_by(size, corner => Exit { corner, slot: rng.below(ways) })
  rng.shuffle(edit firsts)
  relettered(streets, ways, firsts)
}

// The same connections, with every corner's exits in the opposite order.
pub fn reflected(streets: Streets, ways: Ways) -> Streets {
  joined(streets.pairs().map(((a, b)) => {
    (Exit { ..a, slot: ways - 1 - a.slot }, Exit { ..b, slot: ways - 1 - b.slot })
  }))
}

// Mostly drives. Those of the others that can't be made are left out of a notebook.
pub fn random_moves(ways: Ways, count: Size, edit rng: Rng) -> List<Move> {
  List.filled_by(count, _ => match rng.below(8) {
    0 => :set_down(Bottle.all[rng.below(2)])
    1 => :collect(Bottle.all[rng.below(2)])
    else => :drive(rng.below(ways))
  })
}
