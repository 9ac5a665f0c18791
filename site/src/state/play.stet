// The round that's being played, which is saved at every change.
import storage
import ../planning/plan { plan_town }
import ../rules/game { Game }
import ../rules/round { Bottle, Move, last_sight, streets_driven, take_notes }
import ../rules/trail { trace }

// Everyone's first round is in the same small town.
live saved = storage.slot("round", Game(:buttercup, 2))

pub live game = @saved.value
pub live district = @game.district
live seed = @game.seed
live plan = plan_town(@district, @seed)
pub live notes = take_notes(@plan.town, @game.moves)
pub live sight = last_sight(@notes)
pub live stop = streets_driven(@notes)
pub live sketch = @game.sheet.sketch
pub live trail = trace(@sketch, @notes)

pub fn make(move: Move) { @saved.change(game => game.make(move)) }

// Sets a bottle down or collects it, whichever can be done.
pub fn handle(bottle: Bottle) {
  match @sight.of(bottle) {
    :on_cart => make(:set_down(bottle))
    :here => make(:collect(bottle))
    :out_of_sight => {}
  }
}
