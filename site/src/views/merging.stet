// Asks which way round two corners should be merged. A bottle says which corner it's at, but not
// which of that corner's roads is which.
import widgets/dialog
import ../rules/choice { Choice, Verdict }
import ../rules/sketch { Sketch, letter }
import ../rules/streets { Exit, exits_of }
import ../shapes/diagram { Diagram }
import ../shapes/tidy { tidied }
import ../state/desk { Merging }
import ../state/play
import ./ink { Thumbnail }

// Two of a corner's streets may lead to one place. Then the road's number tells them apart.
fn describe(sketch: Sketch, road: Exit) -> Text {
  name = plain_name(sketch, road)
  alike = exits_of(road.corner, sketch.ways).count(other => plain_name(sketch, other) == name)
  if alike > 1 { "{name} (road {road.slot + 1})" } else { name }
}

// Names a road by where it leads, or else by where it is among the others.
fn plain_name(sketch: Sketch, road: Exit) -> Text {
  if sketch.streets.far_end(road) is some(far) { return "street to {letter(far.corner)}" }
  for turn in 1..sketch.ways {
    far = sketch.streets.far_end(road.turned(sketch.ways - turn, sketch.ways)) else continue
    return "exit {turn}, coming from {letter(far.corner)}"
  }

  "loose end {road.slot + 1}"
}

pub view MergeDialog(merging: Merging) {
  live gone = letter(merging.road.corner)
  live kept = letter(merging.kept)
  live choices = exits_of(merging.kept, play.sketch.ways)
    .map(exit => Choice.of(play.sketch, play.notes, merging.road, exit))

  <dialog.Dialog class="merging" aria-labelledby="merge-title" on.close={desk.put_down()}>
    <h2 id="merge-title">"If {@gone} is {@kept}, which way round is it?"</h2>
    <p>
      "Which of {@kept}'s roads is "<b>"{@gone}'s {describe(play.sketch, merging.road)}"</b>"?"
    </p>
    <div class="choices">
      for choice in @choices { <ChoiceCard road={merging.road} choice={choice}/> }
    </div>
    <footer>
      <p>
        match @choices.count(choice => choice.verdict.is_open()) {
          0 => "No way fits. Either these are different corners, or there's a mistake elsewhere on your map."
          1 => "Only one way fits what you've seen."
          else => "More than one way fits so far. Take the likeliest, or drive on: a bottle left next to {@kept} can show which road is which."
        }
      </p>
      <button autofocus on.click={desk.put_down()}>"Keep exploring"</button>
    </footer>
  </dialog.Dialog>
}

view ChoiceCard(road: Exit, choice: Choice) {
  <button
    class="plain choice"
    class.partial={choice.verdict is :fits_if(_, _)}
    disabled={not choice.verdict.is_open()}
    on.click={desk.draw(:merge(road, choice.kept))}
  >
    <span class="picture">
      if choice.verdict.fold() is some(fold) {
        <Thumbnail diagram={Diagram(tidied(fold.sketch))} stressed={fold.road}/>
      } else {
        <span class="cross" aria-hidden="true">"×"</span>
      }
    </span>
    <b>"{letter(choice.kept.corner)}'s {describe(play.sketch, choice.kept)}"</b>
    <small>{in_words(choice.verdict)}</small>
  </button>
}

fn in_words(verdict: Verdict) -> Text {
  match verdict {
    :fits(_) => "Fits your notebook"
    :fits_if(_, lead) => "Fits, if {letter(lead.arrival.corner)} is {letter(lead.left_at)} too"
    :dead_end(_, lead) =>
      "Ruled out: {letter(lead.arrival.corner)} must be {letter(lead.left_at)} too, but can't be"
    :clashes(_, clash) => "Ruled out: no {clash.bottle.name} top at stop {clash.stop}"
    :cannot_lie_that_way => "The streets can't lie that way"
  }
}
