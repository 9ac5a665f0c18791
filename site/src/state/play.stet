// The round that's being played, which is saved at every change, and what's kept of past rounds.
import extra/undo
import widgets/toasts
import ../checking/check { Answer }
import ../planning/district { District }
import ../rules/fetch { fetch }
import ../rules/game { Game, Seed }
import ../rules/round { Bottle, Move, Note, last_sight, streets_driven, take_notes }
import ../rules/sheet { Edit, Sheet }
import ../rules/trail { trace }
import ./saves

pub var history = undo.History<Sheet>.new(max_steps: 200)

pub fn forget_edits() { @history.clear() }

pub live is_loaded = saves.is_loaded
pub live scores = saves.scores
pub live game = saves.game
pub live district = @game.district
live address = @game.address()
live plan = @address.plan()
pub live is_practice = saves.seen_towns.is_practice(@game)

// The views are only handed the real town once the fog has lifted.
pub live revealed_plan = if @game.is_over() { some(@plan) } else { none }

pub live notes = take_notes(@plan.town, @game.moves)
pub live sight = last_sight(@notes)
pub live stop = streets_driven(@notes)
pub live sketch = @game.sheet.sketch
pub live trail = trace(@sketch, @notes)

// The round is driven, and then revealed, in the town that its map is judged against.
tested claim @notes == take_notes(@game.address().plan().town, @game.moves)
tested claim if @revealed_plan is some(shown) { shown == @game.address().plan() }

// Returns false, and begins nothing, unless `seen` is the round that would be replaced.
pub fn begin(chosen: District, town_seed: Seed, seen: Game) -> Bool {
  if not saves.is_still(seen) { return false }
  var fresh = Game(chosen, town_seed)
  fresh.set_pencil(@game.has_pencil)
  saves.replace_round(fresh)
  @history.clear()
  true
}

pub fn make(move: Move) {
  if saves.is_still(@game) { saves.change_round(game => game.make(move)) }
}

// Makes these moves, and stops after the first that doesn't show what was expected.
pub fn make_while_expected(steps: [Note]) {
  var seen = copy @game
  for step in steps {
    if not saves.is_still(copy seen) { return }
    saves.change_round(game => game.make(step.move))
    if @sight != step.sight { return }
    seen.make(step.move)
  }
}

// Sets a bottle down or collects it, whichever can be done.
pub fn handle(bottle: Bottle) {
  match @sight.of(bottle) {
    :on_cart => make(:set_down(bottle))
    :here => make(:collect(bottle))
    :out_of_sight => {}
  }
}

// Drives to a bottle that's out in the fog and collects it, and says how that went.
pub fn fetch_bottle(bottle: Bottle) {
  if @sight.of(bottle) != :out_of_sight { return }
  if saves.is_still(@game)
      and saves.change_round(game => fetch(edit game, bottle)) is some(streets) {
    length = streets.with_noun("street", "streets")
    toasts.show("Fetched the {bottle.name} top. That took {length}.", kind: :success)
  } else {
    toasts.show("Couldn't fetch the {bottle.name} top.", kind: :warning)
  }
}

// A tab that was frozen may have missed another's changes, or even a new round. Reading again
// clears the history in that case, so that Undo can't bring back a sheet from before them.
fn latest_sheet() -> Sheet {
  saves.read_round_again()
  @game.sheet
}

pub fn draw(change: Edit) {
  before = latest_sheet()
  saves.change_round(game => game.draw(change))
  if @sketch != before.sketch { @history.record(before) }
}

pub fn clear(seen: Game) {
  if saves.is_still(seen) { draw(:clear) }
}

pub fn undo_edit() {
  var sheet = latest_sheet()
  if @history.undo(edit sheet) { saves.change_round(game => game.restore(sheet)) }
}

pub fn redo_edit() {
  var sheet = latest_sheet()
  if @history.redo(edit sheet) { saves.change_round(game => game.restore(sheet)) }
}

pub fn set_pencil(is_on: Bool) { saves.change_round(game => game.set_pencil(is_on)) }

// Returns none if there's nothing to check.
pub fn check_map() -> Answer? {
  seen = copy @game
  if saves.is_still(seen) and seen.can_check() { seen.check() } else { none }
}

pub fn hand_in() {
  if not saves.is_still(@game) or @game.is_over() { return }
  saves.change_round(game => game.hand_in())
  record_ending()
}

pub fn give_up(seen: Game) {
  if not saves.is_still(seen) or @game.is_over() { return }
  saves.change_round(game => game.give_up())
  record_ending()
}

// If the fog has just lifted, the town is seen from now on, and may have earned a score.
fn record_ending() {
  round = copy @game
  if not round.is_over() { return }
  score = saves.change_seen_towns(towns => towns.add(round)) else return
  saves.change_scores(all => all.add(round.district, score))
}
