// What's kept in the browser: the round, the best scores and the towns that have been seen.
import json { Json }
import storage
import widgets/toasts
import ../rules/game { Game }
import ../rules/scores { Scores }
import ../rules/seen_towns { SeenTowns }
import ./drawing

// Everyone's first round is in the same small town.
const first_round = Game(:buttercup, 2)

// Each is saved by itself, so that losing one doesn't lose the others. `:unsent` is the area that
// outlasts a killed browser.
live round_slot =
  storage.slot("round", first_round, area: :unsent, on.outside_change: drawing.forget_edits())

live scores_slot = storage.slot("scores", Scores(), area: :unsent)
live seen_slot = storage.slot("seen", SeenTowns(), area: :unsent)

pub live game = @round_slot.value
pub live scores = @scores_slot.value
pub live seen_towns = @seen_slot.value

pub fn replace_round(fresh: Game) { @round_slot.set(fresh) }

pub fn change_round<R: Owned>(change: pure fn(edit Game) -> R) -> R { @round_slot.change(change) }

pub fn change_scores(change: pure fn(edit Scores)) { @scores_slot.change(change) }

pub fn change_seen_towns<R: Owned>(change: pure fn(edit SeenTowns) -> R) -> R {
  @seen_slot.change(change)
}

pub fn read_round_again() { @round_slot.read_again() }

// Another tab may have changed the round while a question was open here, or while this tab was
// frozen. So each step that can't be undone checks that the round is as the player saw it.
pub fn is_still(take seen: Game) -> Bool {
  @round_slot.read_again()
  @seen_slot.read_again()
  if @game != seen {
    toasts.show("The round has changed in another tab.", kind: :warning)
  }

  @game == seen
}

// Until this is true, the round may be a stale one, and a change to it would be lost.
pub var is_loaded = false

// An older version of the page saved in `:local`. These are only read.
live older_round = storage.slot("round", first_round)
live older_scores = storage.slot("scores", Scores())

task load {
  // What a crash took is put back a moment after the page opens, and Storage answers no question
  // about a file until then. test/killed_browser.py checks that, since Stet doesn't promise it.
  _ = await Storage.get_file("round")
  had_round = is_saved("round")
  open("round", @round_slot, @older_round, "Your saved round couldn't be read.")
  if has_older_round_changed() and had_round {
    report_loss("What you played in a tab with an older version of this page wasn't kept.")
  }

  open("scores", @scores_slot, @older_scores, "Your best scores couldn't be read.")
  open_seen_towns()
  @is_loaded = true
}

fn is_saved(key: Str) -> Bool { Storage.get(:unsent, key) is not none }

// The older page's save is taken over, unless this page has one of its own.
fn open<T: Json + Copy + Owned>(
  key: Str,
  slot: storage.slot<T>,
  older: storage.slot<T>,
  notice: Str,
) {
  is_new = not is_saved(key)
  if is_new and older.found is some(value) { slot.set(value) }
  if slot.is_unreadable or (is_new and older.is_unreadable) { report_loss(notice) }
}

// This key holds the text of the older page's round, as it was when this page last looked.
const older_round_as_last_seen = "earlier round"

// A tab that still has the older page goes on saving in the old place. Each change is only found
// once, since this remembers what it finds.
fn has_older_round_changed() -> Bool {
  text = Storage.get(:local, "round") else return false
  if Storage.get(:unsent, older_round_as_last_seen) == text { return false }
  _ = Storage.set(:unsent, older_round_as_last_seen, text)
  true
}

fn open_seen_towns() {
  if @seen_slot.is_unreadable {
    report_loss("The list of towns that you've seen couldn't be read.")
  }

  // The older page kept no such list, and has already scored its round.
  ended = copy @game
  if ended.is_over() and not @seen_towns.has(ended.address()) {
    _ = @seen_slot.change(towns => towns.add(ended))
  }
}

// The notice stays until it's dismissed, since the page may have opened in the background.
fn report_loss(notice: Str) { toasts.show(notice, kind: :warning, duration: 0s) }
