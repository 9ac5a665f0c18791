// Maps for the tests of the check.
import random { Rng }
import ../planning/district { District }
import ../rules/game { Game, Seed }
import ../rules/round { Bottle, Move, take_notes }
import ../rules/samples { game_with_map, moves_of, streets_of }
import ../rules/sketch { letter }
import ../rules/streets { Exit, Streets, Ways, exits_of }
import ./evidence { Evidence }

// The only two shapes that Buttercup Close can have.
pub const pyramid = "A1-B1 A2-C1 A3-D1 B2-D3 B3-C2 C3-D2"
pub const ring = "A1-B1 A2-C1 A3-C3 B2-D1 B3-D3 C2-D2"

// The pyramid's connections, with A's roads in the other order.
pub const twisted = "A1-B1 A2-D1 A3-C1 B2-D3 B3-C2 C3-D2"

// Reads streets such as "A1-B1", whose roads count from 1, as the page's loose ends do.
pub fn drawn(text: Str) -> Streets {
  streets_of(text.replace("1", "0").replace("2", "1").replace("3", "2").replace("4", "3"))
}

pub fn joined(pairs: [(Exit, Exit)]) -> Streets {
  var streets = Streets()
  for (near, far) in pairs { expect streets.join(near, far) }
  streets
}

// A finished map whose streets are laid at random. It may be in several pieces.
pub fn random_streets(ways: Ways, size: Size, edit rng: Rng) -> Streets {
  var ends = List.filled_by(size, corner => exits_of(corner, ways)).flat_map(exits => exits)
  rng.shuffle(edit ends)
  joined(ends.chunks(2).map(pair => (pair[0], pair[1])))
}

// The same map, with its corners lettered in any order, and each facing any way.
pub fn scrambled(streets: Streets, ways: Ways, edit rng: Rng) -> Streets {
  size = streets.ends.size / ways
  var firsts = List.filled_by(size, corner => Exit { corner, slot: rng.below(ways) })
  rng.shuffle(edit firsts)
  joined(streets.pairs().map(((a, b)) => {
    (firsts[a.corner].turned(a.slot, ways), firsts[b.corner].turned(b.slot, ways))
  }))
}

// The same connections, with every corner's exits in the opposite order.
pub fn reflected(streets: Streets, ways: Ways) -> Streets {
  joined(streets.pairs().map(((a, b)) => {
    (Exit { ..a, slot: ways - 1 - a.slot }, Exit { ..b, slot: ways - 1 - b.slot })
  }))
}

// What the player knows after making moves such as "G 1 1", and then handing in these maps.
pub fn evidence_in(district: District, seed: Seed, moves: Str, wrong: [Streets] = []) -> Evidence {
  var game = Game(district, seed)
  for streets in wrong {
    game.restore(game_with_map(district, seed, streets.pairs()).sheet)
    game.hand_in()
  }

  expect not game.is_over()
  notes = take_notes(game.address().plan().town, moves_of(moves))
  Evidence { district, notes, refusals: game.refusals }
}

// Mostly drives. Those of the others that can't be made are left out of a notebook.
pub fn random_moves(ways: Ways, count: Size, edit rng: Rng) -> List<Move> {
  List.filled_by(count, _ => match rng.below(8) {
    0 => :set_down(Bottle.all[rng.below(2)])
    1 => :collect(Bottle.all[rng.below(2)])
    else => :drive(rng.below(ways))
  })
}

// The true map of The Pea-Souper 1, and the 54 streets that prove it.
pub const souper_1 = "A1-B1 A2-C1 A3-D1 B2-E1 B3-C2 C3-D2 D3-F1 E2-G1 E3-G3 F2-H1 F3-I1 G2-J1"
  + " H2-J3 H3-K1 I2-L1 I3-L3 J2-K2 K3-M1 L2-N1 M2-N3 M3-N2"

pub const souper_1_moves = "G 0 0 1 2 1 0 1 1 2 0 2 1 B 1 1 1 1 1 1 1 1 1 1 1 1 1 2 1 1 1 1 1"
  + " 2 1 2 1 1 2 1 2 1 0 1 2 1 2 2 2 1 2 2 0 2 1 1"

// A town's streets, as `drawn` reads them.
pub fn true_map(district: District, seed: Seed) -> Text {
  streets = Game(district, seed).address().plan().town.streets.pairs()
  streets.map(((a, b)) => "{letter(a.corner)}{a.slot + 1}-{letter(b.corner)}{b.slot + 1}").join(" ")
}
