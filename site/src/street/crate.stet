// The buttons that set the bottles down and collect them.
import ../rules/round { Bottle, Sight }
import ../views/art { BottleIcon }

pub view Crate(sight: Sight, on.handle: Bottle) {
  <div class="crate">
    for bottle in Bottle.all {
      seen = sight.of(bottle)
      <button
        class="plain"
        class.here={seen == :here}
        disabled={seen == :out_of_sight}
        on.click={on.handle(bottle)}
      >
        <BottleIcon bottle={bottle}/>
        match seen {
          :on_cart => "Set down {bottle.name} top"
          :here => "Collect {bottle.name} top"
          :out_of_sight => "The {bottle.name} top is out in the fog"
        }
      </button>
    }
  </div>
}
