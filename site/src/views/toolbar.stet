// The tools above the map.
import icons { Icon }
import widgets/dialog
import ../state/desk
import ../state/drawing
import ../state/play

action clear() {
  skip if running

  seen = copy play.game
  if not seen.sheet.sketch.is_blank() {
    detail = "Your map will go. Your notebook and the bottles stay as they are."
    if not await dialog.confirm(
      "Clear the sheet?",
      detail: detail,
      accept: "Clear the map",
      is_destructive: true,
    ) {
      return
    }
  }

  desk.put_down()
  drawing.clear(seen)
}

pub view Toolbar() {
  <div class="toolbar">
    <Tool label="Undo" disabled={not drawing.history.can_undo()} on.click={drawing.undo_edit()}>
      <Icon name={icons.undo_2}/>
    </Tool>
    <Tool label="Redo" disabled={not drawing.history.can_redo()} on.click={drawing.redo_edit()}>
      <Icon name={icons.redo_2}/>
    </Tool>
    <Tool label="Add corner" disabled={play.sketch.is_full()} on.click={desk.draw(:add_corner)}>
      <Icon name={icons.circle_plus}/>
    </Tool>
    <Tool label="Tidy" on.click={desk.draw(:tidy)}><Icon name={icons.wand_sparkles}/></Tool>
    <Tool label="Clear" on.click={clear()}><Icon name={icons.eraser}/></Tool>
    <label>
      <input
        type="checkbox"
        role="switch"
        checked={play.game.has_pencil}
        on.change={drawing.set_pencil(checked)}
      />
      "Auto-pencil"
    </label>
  </div>
}

view Tool(label: Str, children: view(), ...button) {
  <button class="ghost small" aria-label={label} ...>children()<span>{label}</span></button>
}
