// An unfinished map, the trail wherever it runs off that, and where the bottles have been seen.
//
// Such a map may have one corner under several letters, so a bottle that turns up at a second
// letter doesn't contradict it. Only a bottle that's both seen and missed at one corner does.
import ./round { Bottle, Note, start }
import ./sketch { Sketch }
import ./streets { Exit, Streets, Ways }
import ./trail { drive_out }

// `cart` is the exit that the cart came in by. `sightings` says whether a bottle was at a corner,
// for each corner where the cart has been since that bottle was set down.
pub type Chart {
  pub readonly ways: Ways,
  pub readonly streets: Streets,
  pub readonly cart: Exit = start,
  sightings: Map<(Bottle, Size), Bool> = Map(),
}

// Sets out from A. Returns none if the notebook contradicts the map.
pub fn Chart.of(sketch: Sketch, notes: [Note]) -> Chart? {
  var chart = Chart { ways: sketch.ways, streets: copy sketch.streets }
  for note in notes {
    if not chart.follow(note) { return none }
  }

  chart
}

// Returns false if the note contradicts the chart, which is then of no more use.
pub fn Chart.follow(edit self, note: Note) -> Bool {
  match note.move {
    :drive(turn) => @cart = drive_out(edit @streets, @cart.turned(turn, @ways))
    :set_down(bottle) => @sightings[(bottle, @cart.corner)] = true
    :collect(bottle) => @sightings.retain((key, _) => key.0 != bottle)
  }

  for bottle in Bottle.all {
    if note.sight.of(bottle) == :on_cart { continue }
    is_here = note.sight.of(bottle) == :here
    if @sightings.get_or_insert((bottle, @cart.corner), is_here) != is_here { return false }
  }

  true
}

pub fn Chart.has_seen(self, bottle: Bottle, corner: Size) -> Bool {
  @sightings.get((bottle, corner)) == true
}
