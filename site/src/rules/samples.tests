// Small towns and maps, written out by hand, for the other tests.
import ../planning/district { District }
import ../shapes/point { Point }
import ./game { Game, Seed }
import ./round { Move }
import ./sketch { Sketch }
import ./streets { Exit, Streets, Turn, Ways, exits_of }
import ./town { Town }

// Reads an exit such as "B2", which is slot 2 of corner 1.
pub fn exit(name: Str) -> Exit {
  Exit { corner: Int(name[0] - 'A'), slot: Int(name[1] - '0') }
}

// Reads streets such as "A0-B0 A1-A2".
pub fn streets_of(text: Str) -> Streets {
  var streets = Streets()
  for word in text.words() { expect streets.join(exit(word[..2]), exit(word[3..])) }
  streets
}

pub fn town_of(ways: Ways, size: Size, text: Str) -> Town {
  Town.of(ways, size, streets_of(text)) else panic("that isn't a town")
}

// The corners are drawn in a row.
pub fn sketch_of(ways: Ways, size: Size, text: Str) -> Sketch {
  var sketch = Sketch(ways)
  for corner in 1..size { _ = sketch.add_corner(Point { x: 150.0 * F64(corner) }) }
  for (a, b) in streets_of(text).pairs() { expect sketch.join(a, b) }
  sketch
}

// A round in which these streets, and the corners that they join, have been drawn by hand.
pub fn game_with_map(district: District, seed: Seed, streets: [(Exit, Exit)]) -> Game {
  var game = Game(district, seed)
  for (a, b) in streets {
    while game.sheet.sketch.corners.size <= max(a.corner, b.corner) { game.draw(:add_corner) }
    game.draw(:join(a, b))
  }

  game
}

// A drive from the start that comes in by every exit of the town: each turn, and where it arrives.
pub fn tour(town: Town) -> List<(Turn, Exit)> {
  var drives = List<(Turn, Exit)>(), cart = exit("A0"), visited = Set<Size>()
  for leaving in there_and_back(town, 0, edit visited) {
    turn = (leaving.slot - cart.slot).floor_mod(town.ways)
    cart = town.streets.ends[leaving]
    drives.push((turn, cart))
  }

  expect Set.of(drives.map(drive => drive.1)).size == town.size * town.ways
  drives
}

// The exits to leave by, to go down each of a corner's streets and on through any new corners.
fn there_and_back(town: Town, corner: Size, edit visited: Set<Size>) -> List<Exit> {
  var exits = List<Exit>()
  visited.add(corner)
  for near in exits_of(corner, town.ways) {
    far = town.streets.ends[near]
    exits.push(near)
    if not visited.has(far.corner) { exits.extend(there_and_back(town, far.corner, edit visited)) }
    exits.push(far)
  }

  exits
}

// A is in the middle of a ring road, on which B, C and D come in clockwise order.
pub const wheel = "A0-B0 A1-C0 A2-D0 B1-D2 C1-B2 D1-C2"

// Two streets join A and B, a third leads from each to C, and D is a loop on a stalk from C.
pub const keyhole = "A0-B0 A1-B2 A2-C0 B1-C2 C1-D0 D1-D2"

// Reads moves such as "G 1 1 0 g", where a capital sets a bottle down and a small letter collects
// it.
pub fn moves_of(text: Str) -> List<Move> {
  text.words().list().map(word => match word {
    "G" => :set_down(:gold)
    "B" => :set_down(:blue)
    "g" => :collect(:gold)
    "b" => :collect(:blue)
    else => :drive(Int(word[0] - '0'))
  })
}
