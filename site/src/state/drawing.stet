// Changes to the sheet, and Undo. Its history isn't saved.
import extra/undo
import ../rules/game { Game }
import ../rules/sheet { Edit, Sheet }
import ./saves

pub var history = undo.History<Sheet>.new(max_steps: 200)

// For when the round is replaced, or changed by another tab.
pub fn forget_edits() { @history.clear() }

// A tab that was frozen may have missed another's changes, or even a new round. Reading again
// clears the history in that case, so that Undo can't bring back a sheet from before them.
fn latest_sheet() -> Sheet {
  saves.read_round_again()
  saves.game.sheet
}

pub fn draw(change: Edit) {
  before = latest_sheet()
  saves.change_round(game => game.draw(change))
  if saves.game.sheet.sketch != before.sketch { @history.record(before) }
}

pub fn clear(seen: Game) {
  if saves.is_still(seen) { draw(:clear) }
}

pub fn undo_edit() {
  var sheet = latest_sheet()
  if @history.undo(edit sheet) { saves.change_round(game => game.restore(sheet)) }
}

pub fn redo_edit() {
  var sheet = latest_sheet()
  if @history.redo(edit sheet) { saves.change_round(game => game.restore(sheet)) }
}

pub fn set_pencil(is_on: Bool) { saves.change_round(game => game.set_pencil(is_on)) }
