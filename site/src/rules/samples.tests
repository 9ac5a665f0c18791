// Small towns and maps, written out by hand, for the other tests.
import ../checking/evidence { Evidence }
import ../planning/district { District }
import ../shapes/point { Point }
import ./game { Game, Seed }
import ./round { Move, take_notes }
import ./sketch { Sketch, letter }
import ./streets { Exit, Streets, Turn, Ways, exits_of }
import ./town { Town }

// The only two shapes that Buttercup Close can have. The first town is the pyramid, in which A is
// the tip, and B, C and D come clockwise round it.
pub const pyramid = "A1-B1 A2-C1 A3-D1 B2-D3 B3-C2 C3-D2"
pub const ring = "A1-B1 A2-C1 A3-C3 B2-D1 B3-D3 C2-D2"

// The pyramid's connections, with A's roads in the other order.
pub const twisted = "A1-B1 A2-D1 A3-C1 B2-D3 B3-C2 C3-D2"

// Two streets join A and B, a third leads from each to C, and D is a loop on a stalk from C.
pub const keyhole = "A1-B1 A2-B3 A3-C1 B2-C3 C2-D1 D2-D3"

// A finished map that's too small for any district.
pub const two_corners = "A1-B1 A2-B3 A3-B2"

// True maps of Churn Lane 2 and Clover Cross 4.
pub const churn_2 = "A1-D1 A2-B1 A3-C1 B2-E1 B3-C2 C3-D2 D3-F1 E2-F3 E3-F2"
pub const clover_4 = "A1-B1 A2-C1 A3-C4 A4-C3 B2-D1 B3-B4 C2-D2 D3-D4"

// A guess at Churn Lane 5, which some drives fit from B and not from A.
pub const churn_guess = "A1-B1 A2-C1 A3-D1 B2-E2 B3-E1 C2-F2 C3-F1 D2-F3 D3-E3"

// The true map of The Pea-Souper 1, and the 54 streets that prove it.
pub const souper_1 = "A1-B1 A2-C1 A3-D1 B2-E1 B3-C2 C3-D2 D3-F1 E2-G1 E3-G3 F2-H1 F3-I1 G2-J1"
  + " H2-J3 H3-K1 I2-L1 I3-L3 J2-K2 K3-M1 L2-N1 M2-N3 M3-N2"

pub const souper_1_moves = "G 0 0 1 2 1 0 1 1 2 0 2 1 B 1 1 1 1 1 1 1 1 1 1 1 1 1 2 1 1 1 1 1"
  + " 2 1 2 1 1 2 1 2 1 0 1 2 1 2 2 2 1 2 2 0 2 1 1"

// Reads an exit such as "B2", which is B's road 2. Roads count from 1, as they do on the page.
pub fn exit(name: Str) -> Exit {
  Exit { corner: Int(name[0] - 'A'), slot: Int(name[1] - '1') }
}

// Reads streets such as "A2-C1 B1-B3". The first is from A's road 2 to C's road 1.
pub fn streets_of(text: Str) -> Streets {
  var streets = Streets()
  for word in text.words() { expect streets.join(exit(word[..2]), exit(word[3..])) }
  streets
}

// Streets as `streets_of` reads them.
pub fn written(streets: Streets) -> Text {
  names = streets.pairs().map(((a, b)) => {
    "{letter(a.corner)}{a.slot + 1}-{letter(b.corner)}{b.slot + 1}"
  })

  names.join(" ")
}

pub fn true_map(district: District, seed: Seed) -> Text {
  written(Game(district, seed).address().plan().town.streets)
}

pub fn town_of(ways: Ways, size: Size, text: Str) -> Town {
  Town.of(ways, size, streets_of(text)) else panic("that isn't a town")
}

// The corners are drawn in a row.
pub fn sketch_of(ways: Ways, size: Size, text: Str) -> Sketch {
  var sketch = Sketch(ways)
  for corner in 1..size { _ = sketch.add_corner(Point { x: 150.0 * F64(corner) }) }
  for (a, b) in streets_of(text).pairs() { expect sketch.join(a, b) }
  sketch
}

// The sketch of a finished map.
pub fn sketch_with(ways: Ways, streets: Streets) -> Sketch {
  sketch_of(ways, streets.ends.size / ways, written(streets))
}

// The round once this map has been drawn by hand, and then these moves made. Auto-pencil is on only
// if there's no map.
pub fn played(district: District, seed: Seed, map: Str, moves: Str) -> Game {
  var game = Game(district, seed)
  game.set_pencil(map.is_empty())
  for (a, b) in streets_of(map).pairs() {
    while game.sheet.sketch.corners.size <= max(a.corner, b.corner) { game.draw(:add_corner) }
    game.draw(:join(a, b))
  }

  for move in moves_of(moves) { game.make(move) }
  game
}

// A drive from the start that comes in by every exit of the town: each turn, and where it arrives.
pub fn tour(town: Town) -> List<(Turn, Exit)> {
  var drives = List<(Turn, Exit)>(), cart = exit("A1"), visited = Set<Size>()
  for leaving in there_and_back(town, 0, edit visited) {
    turn = (leaving.slot - cart.slot).floor_mod(town.ways)
    cart = town.streets.ends[leaving]
    drives.push((turn, cart))
  }

  expect Set.of(drives.map(drive => drive.1)).size == town.size * town.ways
  drives
}

// The exits to leave by, to go down each of a corner's streets and on through any new corners.
fn there_and_back(town: Town, corner: Size, edit visited: Set<Size>) -> List<Exit> {
  var exits = List<Exit>()
  visited.add(corner)
  for near in exits_of(corner, town.ways) {
    far = town.streets.ends[near]
    exits.push(near)
    if not visited.has(far.corner) { exits.extend(there_and_back(town, far.corner, edit visited)) }
    exits.push(far)
  }

  exits
}

// Reads moves such as "G 1 1 0 g", where a capital sets a bottle down and a small letter collects
// it.
pub fn moves_of(text: Str) -> List<Move> {
  text.words().list().map(word => match word {
    "G" => :set_down(:gold)
    "B" => :set_down(:blue)
    "g" => :collect(:gold)
    "b" => :collect(:blue)
    else => :drive(Int(word[0] - '0'))
  })
}

// What the player knows after making moves such as "G 1 1", and then handing in these maps.
pub fn evidence_in(district: District, seed: Seed, moves: Str, wrong: [Streets] = []) -> Evidence {
  var game = Game(district, seed)
  for streets in wrong {
    game.restore(played(district, seed, written(streets), "").sheet)
    game.hand_in()
  }

  expect not game.is_over()
  notes = take_notes(game.address().plan().town, moves_of(moves))
  Evidence { district, notes, refusals: game.refusals }
}
