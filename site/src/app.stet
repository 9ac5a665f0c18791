import icons { Icon }
import site
import widgets/dialog
import widgets/toasts
import ./state/checker
import ./state/desk
import ./state/keys
import ./state/play
import ./street/corner { Corner }
import ./street/crate { Crate }
import ./views/advice { Advice }
import ./views/dawn { Dawn }
import ./views/districts { DistrictDialog }
import ./views/heading { Heading }
import ./views/help { HelpDialog }
import ./views/merging { MergeDialog }
import ./views/notebook { Notebook }
import ./views/pictures { Pictures }
import ./views/toolbar { Toolbar }

const config = site.Config { base: "./" }

view Page() {
  if play.is_loaded { <Morning/> }
}

view Morning() {
  var is_choosing = false
  var is_reading_help = false

  <div class="page light" class.sunny={play.game.is_over()} on.keydown={keys.press(event)}>
    <header class="top">
      <h1>"Milk Bottles in the Fog"</h1>
      <button class="ghost" aria-label="How to play" on.click={@is_reading_help = true}>
        <Icon name={icons.book_open}/><span>"How to play"</span>
      </button>
      <button class="ghost" aria-label="New round" on.click={@is_choosing = true}>
        <Icon name={icons.sunrise}/><span>"New round"</span>
      </button>
    </header>
    <main>
      if play.game.is_over() { <Dawn/> } else { <InTheFog/> }
    </main>
    if @is_choosing { <DistrictDialog on.close={@is_choosing = false}/> }
    if @is_reading_help { <HelpDialog on.close={@is_reading_help = false}/> }
    <dialog.ConfirmDialog/>
    <toasts.ToastList/>
  </div>
}

view InTheFog() {
  <section class="street" aria-label="The street">
    <Corner
      ways={play.district.ways}
      notes={play.notes}
      next={checker.next_move}
      on.drive={play.make(:drive(value))}
    />
    <Crate
      sight={play.sight}
      next={checker.next_move}
      on.handle={play.handle(value)}
      on.fetch={play.fetch_bottle(value)}
    />
  </section>
  <section class="sheet" aria-label="Your map">
    <Heading/>
    <Toolbar/>
    <Pictures/>
    <Advice/>
  </section>
  <Notebook/>
  if desk.merging is some(merging) { <MergeDialog merging={merging}/> }
}
