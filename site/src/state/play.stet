// The round that's being played, which is saved at every change, and what's kept of past rounds.
import storage
import extra/undo
import widgets/toasts
import ../checking/check { Answer }
import ../planning/district { District }
import ../rules/fetch { fetch }
import ../rules/game { Game, Seed }
import ../rules/round { Bottle, Move, Note, last_sight, streets_driven, take_notes }
import ../rules/scores { Scores }
import ../rules/seen_towns { SeenTowns }
import ../rules/sheet { Edit, Sheet }
import ../rules/trail { trace }

// Everyone's first round is in the same small town.
const first_round = Game(:buttercup, 2)

// `:unsent` is the area that outlasts a killed browser.
live saved = storage.slot("round", first_round, area: :unsent, on.outside_change: @history.clear())
live saved_scores = storage.slot("scores", Scores(), area: :unsent)
pub live scores = @saved_scores.value

// These are kept apart from the round and the scores, so that they aren't lost with either.
live seen_towns = storage.slot("seen", SeenTowns(), area: :unsent)

// Earlier pages saved in `:local`. These are only read, and only count while `:unsent` has nothing.
live earlier_round = storage.slot("round", first_round)
live earlier_scores = storage.slot("scores", Scores())

// Until this is true, the round may be a stale one, and a change to it would be lost.
pub var is_loaded = false

task load {
  // What a crash took is put back a moment after the page opens, and Storage answers no question
  // about a file until then. test/killed_browser.py checks that, since Stet doesn't promise it.
  _ = await Storage.get_file("round")
  load_round()
  load_scores()
  load_seen_towns()
  @is_loaded = true
}

fn load_round() {
  is_new = Storage.get(:unsent, "round") is none
  if is_new and @earlier_round.found is some(round) { @saved.set(round) }
  if @saved.is_unreadable or (is_new and @earlier_round.is_unreadable) {
    report_loss("Your saved round couldn't be read.")
  }

  // A tab that still has an earlier page goes on saving in the old place.
  earlier = Storage.get(:local, "round") else return
  if Storage.get(:unsent, "earlier round") == earlier { return }
  _ = Storage.set(:unsent, "earlier round", earlier)
  if not is_new {
    report_loss("What you played in a tab with an older version of this page wasn't kept.")
  }
}

fn load_scores() {
  is_new = Storage.get(:unsent, "scores") is none
  if is_new and @earlier_scores.found is some(all) { @saved_scores.set(all) }
  if @saved_scores.is_unreadable or (is_new and @earlier_scores.is_unreadable) {
    report_loss("Your best scores couldn't be read.")
  }
}

fn load_seen_towns() {
  if @seen_towns.is_unreadable {
    report_loss("The list of towns that you've seen couldn't be read.")
  }

  // An earlier page kept no such list, and has already scored its round.
  round = copy @game
  if round.is_over() and not @seen_towns.value.has(@address) {
    _ = @seen_towns.change(towns => towns.add(round))
  }
}

// The notice stays until it's dismissed, since the page may have opened in the background.
fn report_loss(notice: Str) { toasts.show(notice, kind: :warning, duration: 0s) }

pub var history = undo.History<Sheet>.new(max_steps: 200)

pub live game = @saved.value
pub live district = @game.district
live address = @game.address()
live plan = @address.plan()
pub live is_practice = @seen_towns.value.is_practice(@game)

// The views are only handed the real town once the fog has lifted.
pub live revealed_plan = if @game.is_over() { some(@plan) } else { none }

pub live notes = take_notes(@plan.town, @game.moves)
pub live sight = last_sight(@notes)
pub live stop = streets_driven(@notes)
pub live sketch = @game.sheet.sketch
pub live trail = trace(@sketch, @notes)

// The round is driven, and then revealed, in the town that its map is judged against.
tested claim @notes == take_notes(@game.address().plan().town, @game.moves)
tested claim if @revealed_plan is some(shown) { shown == @game.address().plan() }

// Another tab may have changed the round while a question was open here, or while this tab was
// frozen. So each step that can't be undone checks that the round is as the player saw it.
fn is_still(take seen: Game) -> Bool {
  @saved.read_again()
  @seen_towns.read_again()
  if @game != seen {
    toasts.show("The round has changed in another tab.", kind: :warning)
  }

  @game == seen
}

// Returns false, and begins nothing, unless `seen` is the round that would be replaced.
pub fn begin(chosen: District, town_seed: Seed, seen: Game) -> Bool {
  if not is_still(seen) { return false }
  var fresh = Game(chosen, town_seed)
  fresh.set_pencil(@game.has_pencil)
  @saved.set(fresh)
  @history.clear()
  true
}

pub fn make(move: Move) {
  if is_still(@game) { @saved.change(game => game.make(move)) }
}

// Makes these moves, and stops after the first that doesn't show what was expected.
pub fn make_while_expected(steps: [Note]) {
  var seen = copy @game
  for step in steps {
    if not is_still(copy seen) { return }
    @saved.change(game => game.make(step.move))
    if @sight != step.sight { return }
    seen.make(step.move)
  }
}

// Sets a bottle down or collects it, whichever can be done.
pub fn handle(bottle: Bottle) {
  match @sight.of(bottle) {
    :on_cart => make(:set_down(bottle))
    :here => make(:collect(bottle))
    :out_of_sight => {}
  }
}

// Drives to a bottle that's out in the fog and collects it, and says how that went.
pub fn fetch_bottle(bottle: Bottle) {
  if @sight.of(bottle) != :out_of_sight { return }
  if is_still(@game) and @saved.change(game => fetch(edit game, bottle)) is some(streets) {
    length = streets.with_noun("street", "streets")
    toasts.show("Fetched the {bottle.name} top. That took {length}.", kind: :success)
  } else {
    toasts.show("Couldn't fetch the {bottle.name} top.", kind: :warning)
  }
}

// A tab that was frozen may have missed another's changes, or even a new round. Reading again
// clears the history in that case, so that Undo can't bring back a sheet from before them.
fn latest_sheet() -> Sheet {
  @saved.read_again()
  @game.sheet
}

pub fn draw(change: Edit) {
  before = latest_sheet()
  @saved.change(game => game.draw(change))
  if @sketch != before.sketch { @history.record(before) }
}

pub fn clear(seen: Game) {
  if is_still(seen) { draw(:clear) }
}

pub fn undo_edit() {
  var sheet = latest_sheet()
  if @history.undo(edit sheet) { @saved.change(game => game.restore(sheet)) }
}

pub fn redo_edit() {
  var sheet = latest_sheet()
  if @history.redo(edit sheet) { @saved.change(game => game.restore(sheet)) }
}

pub fn set_pencil(is_on: Bool) { @saved.change(game => game.set_pencil(is_on)) }

// Returns none if there's nothing to check.
pub fn check_map() -> Answer? {
  seen = copy @game
  if is_still(seen) and seen.can_check() { seen.check() } else { none }
}

pub fn hand_in() {
  if not is_still(@game) or @game.is_over() { return }
  @saved.change(game => game.hand_in())
  record_ending()
}

pub fn give_up(seen: Game) {
  if not is_still(seen) or @game.is_over() { return }
  @saved.change(game => game.give_up())
  record_ending()
}

// If the fog has just lifted, the town is seen from now on, and may have earned a score.
fn record_ending() {
  round = copy @game
  if not round.is_over() { return }
  score = @seen_towns.change(towns => towns.add(round)) else return
  @saved_scores.change(all => all.add(round.district, score))
}
