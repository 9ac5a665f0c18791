// The top of the sheet: what's being mapped, how far the map has got, and the way to hand it in.
import widgets/dialog
import ../state/checker
import ../state/play
import ../state/records
import ./practice { PracticeNote }

action give_up() {
  skip if running

  seen = copy play.game
  detail = "You'll see the real streets, and this round will be over."
  if await dialog.confirm("Give up and wait for the sun?", detail: detail, accept: "Lift the fog") {
    play.give_up(seen)
  }
}

pub view Heading() {
  live corners = play.sketch.corners.size.with_noun("corner", "corners")
  live loose_ends = play.sketch.loose_ends().size.with_noun("loose end", "loose ends")

  <header>
    <hgroup>
      <h2>{play.district.title}</h2>
      <p>
        <span class="briefing">"{play.district.briefing()}."</span>" "
        <span class="tally">"You've drawn {@corners}, with {@loose_ends}."</span>
      </p>
    </hgroup>
    <button class="ghost" on.click={give_up()}>"Give up"</button>
    if play.game.can_check() {
      <button class="check" on.click={checker.check_map()}>"Check my map"</button>
    }
    <button class="primary" disabled={not play.game.can_hand_in()} on.click={play.hand_in()}>
      "Hand in map"
    </button>
  </header>
  if records.is_practice { <div class="note"><PracticeNote/></div> }
}
