// The buttons that set the bottles down and collect them.
import ../rules/round { Bottle }
import ../state/play
import ./art { BottleIcon }

pub view Crate() {
  <div class="crate">
    for bottle in Bottle.all {
      seen = play.sight.of(bottle)
      <button
        class="plain"
        class.here={seen == :here}
        disabled={seen == :out_of_sight}
        on.click={play.handle(bottle)}
      >
        <BottleIcon bottle={bottle}/>
        match seen {
          :on_cart => "Set down {bottle.name} top"
          :here => "Collect {bottle.name} top"
          :out_of_sight => "The {bottle.name} top is out in the fog"
        }
      </button>
    }
  </div>
}
