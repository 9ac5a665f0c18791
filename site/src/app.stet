import ./state/desk
import ./views/advice { Advice }
import ./views/corner { Corner }
import ./views/crate { Crate }
import ./views/map { MapView }
import ./views/merging { MergeDialog }
import ./views/notebook { Notebook }
import ./views/toolbar { Toolbar }

view Page() {
  <div class="page light">
    <header class="top"><h1>"Milk Bottles in the Fog"</h1></header>
    <main>
      <section class="street" aria-label="The street">
        <Corner/>
        <Crate/>
      </section>
      <section class="sheet" aria-label="Your map">
        <Toolbar/>
        <div class="paper"><MapView/></div>
        <Advice/>
      </section>
      <Notebook/>
    </main>
    if desk.merging is some(merging) { <MergeDialog merging={merging}/> }
  </div>
}
