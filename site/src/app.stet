import ./views/corner { Corner }
import ./views/crate { Crate }

view Page() {
  <div class="page light">
    <header class="top"><h1>"Milk Bottles in the Fog"</h1></header>
    <main>
      <section class="street" aria-label="The street">
        <Corner/>
        <Crate/>
      </section>
    </main>
  </div>
}
