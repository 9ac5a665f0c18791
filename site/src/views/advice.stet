// The strip under the map, which says what can be done next.
import ../checking/picture { Picture }
import ../rules/judge { Fault }
import ../rules/round { both_on_cart, start }
import ../rules/sketch { letter }
import ../rules/streets { Exit }
import ../rules/trail { Clash, Lead }
import ../state/checker
import ../state/desk { Mark }
import ../state/play
import ./answer { AnswerNote }
import ./art { BottleIcon }

table explain(fault: Fault) -> Str {
  :too_few_corners  => "There are more corners out there than on your map."
  :too_many_corners => "Some of the corners on your map are really the same one."
  :mirrored         => "Your map is a mirror image: its exits run counterclockwise."
  :wrong_streets    => "You have the right number of corners, but the streets don't join up that way."
}

pub view Advice() {
  live fits_from = if play.game.can_hand_in() {
    Picture.fitting(play.sketch.ways, play.sketch.streets, play.notes)?.start
  } else {
    none
  }

  <div class="strip">
    if play.game.known_fault() is some(fault) {
      <p class="refusal" role="alert"><b>"The fog stays. "</b>{explain(fault)}</p>
    }
    <div id="advice" class="advice" aria-live="polite" tabindex="-1">
      if desk.picked is some(mark) {
        <Picked mark={mark}/>
      } else if checker.answer is some(given) {
        <AnswerNote answer={given}/>
      } else if @fits_from is some(exit) and exit != start {
        <OtherStart exit={exit}/>
      } else if play.trail.clash is some(clash) {
        <Contradiction clash={clash}/>
      } else if play.trail.lead is some(lead) {
        <Discovery lead={lead}/>
      } else if play.trail.cart() is none {
        <OffTheMap/>
      } else if play.game.known_fault() is not none {
        <p>"Undo a merge, or drive on with the bottles until one of them shows you the mistake."</p>
      } else if play.game.can_hand_in() {
        <p>
          <b>"No loose ends!"</b>
          " Check my map says whether it's proved, or gives you a test drive to settle it. That costs nothing, and a proved map scores better than a guess."
        </p>
      } else {
        <Tip/>
      }
    </div>
  </div>
}

view Tip() {
  <p>
    if play.stop == 0 and play.sight == both_on_cart {
      <b>"Map the neighborhood to lift the fog."</b>
      " Every corner looks just like this one, so set down a bottle to know it again. Then take an exit."
    } else if play.sight == both_on_cart {
      <b>"Both bottles are on the cart."</b>
      " Until you leave one, you can't tell a new corner from an old one."
    } else if play.sketch.corners.size > play.district.most {
      <b>"You've drawn more corners than there are."</b>
      " Look for a bottle, or drag one corner onto another if you think that they're the same."
    } else if play.sketch.streets.ends.size < 2 * play.sketch.corners.size {
      <b>"Try going round the block."</b>
      " From a bottle, taking exit 1 every time always brings you back to it. Leave the other one on the way."
    } else {
      <b>"Where do the loose ends lead?"</b>
      " Drive down one to find out, or drag it onto another if you already know."
    }
  </p>
}

view Picked(mark: Mark) {
  match mark {
    :corner(corner) => <p>
      <b>"Corner {letter(corner)}."</b>" Is it the same as another? Pick that one to merge them."
    </p>
    :street(_) => <p><b>"A street."</b>" Rub it out to free both of its ends."</p>
    :loose_end(exit) => {
      <p><b>"A loose end."</b>" Pick another to join them with a street."</p>
      <button disabled={play.sketch.is_full()} on.click={desk.draw(:extend(exit))}>
        "Draw a new corner"
      </button>
    }
  }
  if desk.can_rub_out { <button on.click={desk.rub_out()}>"Rub out"</button> }
  <button class="ghost" on.click={desk.put_down()}>"Cancel"</button>
}

view OtherStart(exit: Exit) {
  live place = if exit.corner == start.corner {
    "facing another way at A"
  } else {
    "from {letter(exit.corner)}, and not from A"
  }

  <p>
    <b>"Your map fits your notebook"</b>
    " if you set out {@place}. A true map may start anywhere, and Check my map says whether it's proved."
  </p>
}

view Contradiction(clash: Clash) {
  <p>
    <b class="wrong">"Something on your map is wrong."</b>
    " It leads to the {clash.bottle.name} top at stop {clash.stop}, but that bottle wasn't there."
    " Undo a merge, or rub out the street that you doubt."
  </p>
}

view Discovery(lead: Lead) {
  live found = letter(lead.arrival.corner)
  live left = letter(lead.left_at)

  <BottleIcon bottle={lead.bottle}/>
  <p>
    <b>"A loop has closed!"</b>
    " You left the {lead.bottle.name} top at {@left} and found it at {@found}, so they're the same corner."
  </p>
  <button class="primary" on.click={desk.begin_merge(lead.arrival.corner, lead.left_at)}>
    "Merge {@found} and {@left}"
  </button>
}

view OffTheMap() {
  if play.sketch.is_full() {
    <p>
      <b>"The sheet is full."</b>
      " Many of these corners must be the same. Merge some, or rub them out."
    </p>
  } else {
    <p><b>"You're off the edge of your map."</b>" Your trail leaves it by a loose end."</p>
    <button on.click={desk.draw(:retrace)}>"Pencil in my trail"</button>
  }
}
