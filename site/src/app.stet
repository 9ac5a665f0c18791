import widgets/dialog
import ./state/desk
import ./state/play
import ./views/advice { Advice }
import ./views/corner { Corner }
import ./views/crate { Crate }
import ./views/dawn { Dawn }
import ./views/heading { Heading }
import ./views/map { MapView }
import ./views/merging { MergeDialog }
import ./views/notebook { Notebook }
import ./views/toolbar { Toolbar }

view Page() {
  <div class="page light" class.sunny={play.game.is_over()}>
    <header class="top"><h1>"Milk Bottles in the Fog"</h1></header>
    <main>
      if play.game.is_over() { <Dawn/> } else { <InTheFog/> }
    </main>
    <dialog.ConfirmDialog/>
  </div>
}

view InTheFog() {
  <section class="street" aria-label="The street">
    <Corner/>
    <Crate/>
  </section>
  <section class="sheet" aria-label="Your map">
    <Heading/>
    <Toolbar/>
    <div class="paper"><MapView/></div>
    <Advice/>
  </section>
  <Notebook/>
  if desk.merging is some(merging) { <MergeDialog merging={merging}/> }
}
