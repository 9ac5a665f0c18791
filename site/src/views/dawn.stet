// The end of a round, when the fog has lifted.
import ../shapes/diagram { Diagram }
import ../state/play
import ./ink { Thumbnail }
import ./town { TownView }

pub view Dawn() {
  live is_mapped = play.game.outcome == :mapped

  <section class="verdict" aria-labelledby="verdict">
    <h2 id="verdict" tabindex="-1" autofocus>
      if @is_mapped { "The fog lifts!" } else { "The sun does it for you" }
    </h2>
    <p>
      if @is_mapped {
        "Your map of {play.district.title} is true in every street and every turn."
      } else {
        "This is how {play.district.title} really lies. Each corner shows the letters that your map gave it."
      }
    </p>
    <dl>
      <div><dt>"Streets driven"</dt><dd>"{play.stop}"</dd></div>
      <div><dt>"Wrong maps"</dt><dd>"{play.game.refusals.size}"</dd></div>
    </dl>
    <figure>
      <Thumbnail diagram={Diagram(play.sketch)}/>
      <figcaption>"Your map"</figcaption>
    </figure>
  </section>
  if play.revealed_plan is some(plan) {
    moves = play.notes.map(note => note.move)
    <TownView plan={plan} seed={play.game.seed} sketch={play.sketch} moves={moves}/>
  }
}
