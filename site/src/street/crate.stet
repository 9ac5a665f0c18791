// The buttons that set the bottles down, collect them and fetch them.
import ../rules/round { Bottle, Move, Sight }
import ../views/art { BottleIcon }

// `next` is the move to mark, if a test drive is under way.
pub view Crate(sight: Sight, next: Move?, on.handle: Bottle, on.fetch: Bottle) {
  var has_just_fetched = false

  fn press(bottle: Bottle, event: PointerEvent) {
    // The second half of a double click would leave behind the bottle that the first had fetched.
    if @has_just_fetched and event.click_count > 1 { return }
    @has_just_fetched = sight.of(bottle) == :out_of_sight
    if @has_just_fetched { on.fetch(bottle) } else { on.handle(bottle) }
  }

  <div class="crate">
    for bottle in Bottle.all {
      seen = sight.of(bottle)
      <button
        class="plain"
        class.here={seen == :here}
        class.away={seen == :out_of_sight}
        class.next={next == :set_down(bottle) or next == :collect(bottle)}
        title={if seen == :out_of_sight { "The {bottle.name} top is out in the fog" } else { none }}
        on.click={press(bottle, event)}
      >
        <BottleIcon bottle={bottle}/>
        match seen {
          :on_cart => "Set down {bottle.name} top"
          :here => "Collect {bottle.name} top"
          :out_of_sight => "Fetch {bottle.name} top"
        }
      </button>
    }
  </div>
}
