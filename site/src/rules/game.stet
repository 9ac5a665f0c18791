// One round, from setting out until the fog lifts. This is what's saved. The town, the cart and the
// bottles are worked out from it, so that no saved text can break their rules.
import json { Json }
import ../checking/check { Answer, check_map }
import ../checking/evidence { Evidence }
import ../checking/replay { true_maps_fit }
import ../planning/district { District }
import ../planning/plan { Plan, plan_town }
import ./judge { Fault, find_fault, is_true_map, streets_decide, true_maps_are_finished }
import ./redrawing { can_be_matched, is_redrawing }
import ./round { Move, take_notes, turns_of }
import ./rulebook { notebook }
import ./scores { Score, Standing }
import ./sheet { Edit, Sheet }
import ./sketch { Sketch, has_moved, keeps_streets, says_the_same }
import ./streets { Streets }
import ./town { Town }

// The number that picks one of a district's towns.
pub type Seed = Int where 0 <= it < seed_count

pub const seed_count = 1_000_000

// Which town a round is in. It stays the same from move to move, so the page can keep the plan that
// it leads to, which is slow to make.
pub type Address { district: District, seed: Seed }
pub Address is Json

pub fn Address.plan(self) -> Plan { plan_town(@district, @seed) }

pub type Outcome = foggy | mapped | gave_up
pub Outcome is Json

// A map that was handed in, and why it was wrong.
pub data Refusal { streets: Streets, fault: Fault }
pub Refusal is Json

pub type Game {
  pub readonly district: District,
  pub readonly seed: Seed,
  pub readonly moves: List<Move> = [],
  pub readonly sheet: Sheet,
  // Whether the pencil follows the cart. Without it, the whole map is drawn by hand.
  pub readonly has_pencil: Bool = true,
  pub readonly outcome: Outcome = :foggy,
  pub readonly refusals: List<Refusal> = [],
  // What the check made of the map that won, if one has.
  pub readonly standing: Standing = :not_proved,
}
  // The sheet's corners have as many roads as the town's, or no true map could be drawn. The pencil
  // follows every drive, so each is one that the cart could make. A save that breaks either of
  // these can't be read.
  claim @sheet.sketch.ways == @district.ways
  claim every move in @moves {
    if move is :drive(turn) { turn < @district.ways }
  }
  claim every method {
    if (old self).has_fair_refusals() { @has_fair_refusals() }
  }
  // A round stays in its town, and no move or wrong map is ever taken back.
  claim every method { @district == old @district and @seed == old @seed }
  claim every method except [make] { @moves == old @moves }
  claim every method except [hand_in] { identical(@refusals, old @refusals) }
  claim every method except [hand_in] { @standing == old @standing }
  claim every method except [hand_in, give_up] { @outcome == old @outcome }
  // Only drawing and Undo can take a street off the map. The pencil can't.
  claim every method except [draw, restore] { keeps_streets(@sheet.sketch, old @sheet.sketch) }
  // Once the fog has lifted, the round stays as it ended.
  claim every method except [set_pencil] {
    if old @outcome != :foggy { identical(self, old self) }
  }
  // Nothing but a true map wins a round.
  claim every method {
    if @outcome == :mapped and old @outcome != :mapped { @has_true_map() }
  }

spec fn Game.has_true_map(self) -> Bool {
  plan_town(@district, @seed) returns _
    and is_true_map(@sheet.sketch, plan_town(@district, @seed).town)
}

spec fn Game.has_fair_refusals(self) -> Bool {
  if plan_town(@district, @seed) returns plan { are_all_wrong(@refusals, plan.town) }
}

// No true map is the same as one that was refused, under any letters.
spec fn are_all_wrong(refusals: [Refusal], town: Town) -> Bool {
  every refusal in refusals {
    every sketch: Sketch {
      not can_be_matched(sketch, refusal.streets) or not is_true_map(sketch, town)
    }
  }
}

pub Game is Json

pub fn Game.new(district: District, seed: Seed) -> Game {
  claim result.district == district and result.seed == seed and result.outcome == :foggy
  claim result.moves.is_empty() and result.refusals.is_empty()
  claim result.has_fair_refusals()

  Game { district, seed, sheet: Sheet { sketch: Sketch(district.ways) } }
}

// The town that's driven, the one that's judged and the one that's revealed all come from here.
pub fn Game.address(self) -> Address {
  claim result.district == @district and result.seed == @seed

  Address { district: @district, seed: @seed }
}

pub fn Game.is_over(self) -> Bool { @outcome != :foggy }

// Whether there's work that would be lost by leaving.
pub fn Game.is_under_way(self) -> Bool {
  not @is_over() and (not @moves.is_empty() or @sheet.sketch != Sketch(@district.ways))
}

pub fn Game.set_pencil(edit self, is_on: Bool) {
  claim identical(self, Game { ..old self, has_pencil: is_on })

  @has_pencil = is_on
}

pub fn Game.make(edit self, move: Move) {
  spec has_exit = if move is :drive(turn) { turn < (old @district).ways }
  claim @moves == if old @outcome == :foggy and has_exit { old @moves + [move] } else { old @moves }

  if @is_over() or (move is :drive(turn) and turn >= @district.ways) { return }
  @moves.push(move)
  @catch_up()
}

pub fn Game.draw(edit self, change: Edit) {
  claim if change is :move(_, _) | :tidy { says_the_same(@sheet.sketch, old @sheet.sketch) }
  claim if change is :retrace { keeps_streets(@sheet.sketch, old @sheet.sketch) }
  claim if change is :move(corner, to) and @outcome == :foggy {
    has_moved(@sheet.sketch, old @sheet.sketch, corner, to)
  }

  if not @is_over() { @sheet.apply(change, turns_of(@moves)) }
}

// Goes back to another version of the sheet. What has been driven since then still counts.
pub fn Game.restore(edit self, take sheet: Sheet) {
  claim if @outcome == :foggy and (old sheet).sketch.ways == @district.ways {
    keeps_streets(@sheet.sketch, (old sheet).sketch)
  }

  if @is_over() or sheet.sketch.ways != @district.ways { return }
  @sheet = sheet
  @catch_up()
}

fn Game.catch_up(edit self) {
  proved require not @is_over()

  turns = turns_of(@moves)
  if @has_pencil { @sheet.catch_up(turns) } else { @sheet.drives = turns.size }
}

// Why the map that's on the sheet was refused, if it has been handed in before, under any letters.
pub fn Game.known_fault(self) -> Fault? {
  claim if result is some(fault) {
    any refusal in @refusals {
      refusal.fault == fault and can_be_matched(@sheet.sketch, refusal.streets)
    }
  }

  if not @sheet.sketch.loose_ends().is_empty() { return none }
  @refusals.first_where(refusal => is_redrawing(@sheet.sketch, refusal.streets))?.fault
}

pub fn Game.can_check(self) -> Bool { not @is_over() and @sheet.sketch.loose_ends().is_empty() }

// The town only comes into this by way of the notebook.
pub fn Game.check(self) -> Answer {
  proved require @can_check()

  // A true map is never blamed for the notebook.
  claim if @has_true_map() { result is not :cannot_be_right(:notebook) }

  town = @address().plan().town
  notes = take_notes(town, @moves)
  proof true_maps_fit(@sheet.sketch, town, @moves)
  check_map(Evidence { district: @district, notes, refusals: @refusals }, @sheet.sketch.streets)
}

// Two rounds that the player can't tell apart get the same answer, rival and test drive.
pub proof fn the_check_gives_nothing_away(a: Game, b: Game) {
  require a.can_check() and b.can_check() and a.district == b.district
  require identical(a.sheet.sketch.streets, b.sheet.sketch.streets)
  require identical(a.refusals, b.refusals)
  claim if a.check() returns first and b.check() returns second {
    if notebook(a.address().plan().town, a.moves) == notebook(b.address().plan().town, b.moves) {
      identical(first, second)
    }
  }
}

// A map has to be finished, and a wrong one is only counted once.
pub fn Game.can_hand_in(self) -> Bool {
  // A true map is never turned away.
  claim if @has_fair_refusals() and @outcome == :foggy and @has_true_map() { result }

  prove every town: Town {
    if is_true_map(@sheet.sketch, town) { @sheet.sketch.is_finished() }
  } by {
    true_maps_are_finished(@sheet.sketch, town)
  }

  not @is_over() and @sheet.sketch.loose_ends().is_empty() and @known_fault() is none
}

pub fn Game.hand_in(edit self) {
  claim identical(@sheet, old @sheet)

  // A wrong map costs one, and the round goes on.
  claim if old @can_hand_in() and @outcome != :mapped {
    @outcome == :foggy and @refusals.size == old @refusals.size + 1 and not @can_hand_in()
  } else {
    identical(@refusals, old @refusals)
  }

  // The earlier wrong maps stay, and this one is kept with the judge's reason.
  claim @refusals[..old @refusals.size] == old @refusals
  claim if @refusals.get(old @refusals.size) is some(refusal) {
    refusal.streets == @sheet.sketch.streets
      and plan_town(@district, @seed) returns _
      and find_fault(@sheet.sketch, plan_town(@district, @seed).town) == refusal.fault
  }

  // The map on the sheet is what's judged, against this round's own town.
  claim if old @can_hand_in() {
    (@outcome == :mapped) == (old self).has_true_map()
  } else {
    identical(self, old self)
  }

  claim if (old self).has_fair_refusals() and old @outcome == :foggy {
    (@outcome == :mapped) == (old self).has_true_map()
  }

  // A win is proved just if the check would have said so.
  claim if old @outcome == :foggy and @outcome == :mapped {
    (@standing == :proved) == ((old self).check() is :proved)
  }

  if not @can_hand_in() { return }
  town = @address().plan().town
  prove every other: Sketch {
    if can_be_matched(other, @sheet.sketch.streets) and is_true_map(other, town) {
      is_true_map(@sheet.sketch, town)
    }
  } by {
    streets_decide(@sheet.sketch, other, town)
  }

  match find_fault(@sheet.sketch, town) {
    some(fault) => @refusals.push(Refusal { streets: @sheet.sketch.streets, fault })
    none => {
      @standing = if @check() is :proved { :proved } else { :not_proved }
      @outcome = :mapped
    }
  }
}

pub fn Game.give_up(edit self) {
  claim identical(@sheet, old @sheet) and @is_over()

  if not @is_over() { @outcome = :gave_up }
}

// Only a round that was mapped earns a score.
pub fn Game.score(self) -> Score? {
  claim (result is not none) == (@outcome == :mapped)
  claim if result is some(earned) {
    earned.wrong_maps == @refusals.size
      and earned.standing == @standing
      and earned.streets == @moves.count(move => move is :drive(_))
  }

  if @outcome != :mapped { return none }
  Score { wrong_maps: @refusals.size, standing: @standing, streets: turns_of(@moves).size }
}
