// The buttons that set the bottles down and collect them.
import ../rules/round { Bottle, Move, Sight }
import ../views/art { BottleIcon }

// `next` is the move to mark, if a test drive is under way.
pub view Crate(sight: Sight, next: Move?, on.handle: Bottle) {
  <div class="crate">
    for bottle in Bottle.all {
      seen = sight.of(bottle)
      <button
        class="plain"
        class.here={seen == :here}
        class.next={next == :set_down(bottle) or next == :collect(bottle)}
        disabled={seen == :out_of_sight}
        on.click={on.handle(bottle)}
      >
        <BottleIcon bottle={bottle}/>
        match seen {
          :on_cart => "Set down {bottle.name} top"
          :here => "Collect {bottle.name} top"
          :out_of_sight => "The {bottle.name} top is out in the fog"
        }
      </button>
    }
  </div>
}
