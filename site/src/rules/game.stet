// One round, from setting out until the fog lifts. This is what's saved. The town, the cart and the
// bottles are worked out from it, so that no saved text can break their rules.
import json { Json }
import ../planning/district { District }
import ./round { Move, turns_of }
import ./sheet { Edit, Sheet }
import ./sketch { Sketch }

// The number that picks one of a district's towns.
pub type Seed = Int where 0 <= it < seed_count

pub const seed_count = 1_000_000

pub type Game {
  pub readonly district: District,
  pub readonly seed: Seed,
  pub readonly moves: List<Move> = [],
  pub readonly sheet: Sheet,
  // Whether the pencil follows the cart. Without it, the whole map is drawn by hand.
  pub has_pencil: Bool = true,
}

pub Game is Json

pub fn Game.new(district: District, seed: Seed) -> Game {
  Game { district, seed, sheet: Sheet { sketch: Sketch(district.ways) } }
}

pub fn Game.make(edit self, move: Move) {
  @moves.push(move)
  @catch_up()
}

pub fn Game.draw(edit self, change: Edit) { @sheet.apply(change, turns_of(@moves)) }

// Goes back to another version of the sheet. What has been driven since then still counts.
pub fn Game.restore(edit self, take sheet: Sheet) {
  @sheet = sheet
  @catch_up()
}

fn Game.catch_up(edit self) {
  turns = turns_of(@moves)
  if @has_pencil { @sheet.catch_up(turns) } else { @sheet.drives = turns.size }
}
