// The end of a round, when the fog has lifted.
import icons { Icon }
import ../shapes/diagram { Diagram }
import ../state/play
import ../state/records
import ../state/rounds
import ./ink { Thumbnail }
import ./practice { PracticeNote }
import ./town { TownView }

pub view Dawn() {
  live is_mapped = play.game.outcome == :mapped

  <section class="verdict" aria-labelledby="verdict">
    <h2 id="verdict" tabindex="-1" autofocus>
      if @is_mapped { "The fog lifts!" } else { "The sun does it for you" }
    </h2>
    <p>
      if @is_mapped {
        "Your map of {play.district.title} is true in every street and every turn."
      } else {
        "This is how {play.district.title} really lies. Each corner shows the letters that your map gave it."
      }
    </p>
    if @is_mapped {
      <p class="standing {play.game.standing.name}">
        <b>{play.game.standing.title}</b>
        match play.game.standing {
          :proved => " No other town agreed with all that you'd been told."
          :not_proved => " Your map was right, but the check hadn't ruled out every other town."
        }
      </p>
    }
    <dl>
      <div><dt>"Streets driven"</dt><dd>"{play.stop}"</dd></div>
      <div><dt>"Wrong maps"</dt><dd>"{play.game.refusals.size}"</dd></div>
    </dl>
    if records.is_practice { <PracticeNote/> }
    if records.scores.best.get(play.district) is some(best) {
      <p class="best">"Your best here: {best.summary()}"</p>
    }
    <figure>
      <Thumbnail diagram={Diagram(play.sketch)}/>
      <figcaption>"Your map"</figcaption>
    </figure>
    <footer>
      if @is_mapped and play.district.next() is some(next) {
        <button class="primary" on.click={rounds.set_out(next)}>"On to {next.title}"</button>
      }
      <button on.click={rounds.set_out(play.district)}>"Another round here"</button>
      <button on.click={rounds.share()}><Icon name={icons.link}/>"Dare a friend"</button>
    </footer>
  </section>
  if play.revealed_plan is some(plan) {
    moves = play.notes.map(note => note.move)
    <TownView plan={plan} seed={play.game.seed} sketch={play.sketch} moves={moves}/>
  }
}
