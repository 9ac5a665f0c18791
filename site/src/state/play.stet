// The round that's being played, and the steps that can't be undone. Each is saved as it's taken.
import widgets/toasts
import ../checking/check { Answer }
import ../planning/district { District }
import ../rules/fetch { fetch }
import ../rules/game { Game, Seed }
import ../rules/round { Bottle, Move, Note, last_sight, streets_driven, take_notes }
import ../rules/trail { trace }
import ./drawing
import ./records
import ./saves

pub live is_loaded = saves.is_loaded
pub live game = saves.game
pub live district = @game.district
live address = @game.address()
live plan = @address.plan()

// The views are only handed the real town once the fog has lifted.
pub live revealed_plan = if @game.is_over() { some(@plan) } else { none }

pub live notes = take_notes(@plan.town, @game.moves)
pub live sight = last_sight(@notes)
pub live stop = streets_driven(@notes)
pub live sketch = @game.sheet.sketch
pub live trail = trace(@sketch, @notes)

// The round is driven, and then revealed, in the town that its map is judged against.
tested claim @notes == take_notes(@game.address().plan().town, @game.moves)
tested claim if @revealed_plan is some(shown) { shown == @game.address().plan() }

pub fn make(move: Move) {
  if saves.is_still(@game) { saves.change_round(game => game.make(move)) }
}

// Makes these moves, and stops after the first that doesn't show what was expected.
pub fn make_while_expected(steps: [Note]) {
  var seen = copy @game
  for step in steps {
    if not saves.is_still(copy seen) { return }
    saves.change_round(game => game.make(step.move))
    if @sight != step.sight { return }
    seen.make(step.move)
  }
}

// Sets a bottle down or collects it, whichever can be done.
pub fn handle(bottle: Bottle) {
  match @sight.of(bottle) {
    :on_cart => make(:set_down(bottle))
    :here => make(:collect(bottle))
    :out_of_sight => {}
  }
}

// Drives to a bottle that's out in the fog and collects it, and says how that went.
pub fn fetch_bottle(bottle: Bottle) {
  if @sight.of(bottle) != :out_of_sight { return }
  if saves.is_still(@game)
      and saves.change_round(game => fetch(edit game, bottle)) is some(streets) {
    length = streets.with_noun("street", "streets")
    toasts.show("Fetched the {bottle.name} top. That took {length}.", kind: :success)
  } else {
    toasts.show("Couldn't fetch the {bottle.name} top.", kind: :warning)
  }
}

// Returns none if there's nothing to check.
pub fn check_map() -> Answer? {
  seen = copy @game
  if saves.is_still(seen) and seen.can_check() { seen.check() } else { none }
}

pub fn hand_in() {
  if not saves.is_still(@game) or @game.is_over() { return }
  saves.change_round(game => game.hand_in())
  records.record_ending()
}

pub fn give_up(seen: Game) {
  if not saves.is_still(seen) or @game.is_over() { return }
  saves.change_round(game => game.give_up())
  records.record_ending()
}

// Returns false, and begins nothing, unless `seen` is the round that would be replaced.
pub fn begin(chosen: District, town_seed: Seed, seen: Game) -> Bool {
  if not saves.is_still(seen) { return false }
  var fresh = Game(chosen, town_seed)
  fresh.set_pencil(@game.has_pencil)
  saves.replace_round(fresh)
  drawing.forget_edits()
  true
}
