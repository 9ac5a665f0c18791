// What the driver has to steer by: a map's streets, the trail wherever it runs off them, and where
// the bottles have been seen. It's made from the notebook, and never sees the town.
import ./round { Bottle, Note, start }
import ./sketch { Sketch, max_corners }
import ./streets { Exit, Streets, Turn, Ways }

// `first` is the exit that the cart stood at when it set out, and `cart` is the one that it came in
// by. `sightings` says whether a bottle was at a corner, for each corner where the cart has been
// since that bottle was set down.
pub type Chart {
  ways: Ways,
  streets: Streets,
  is_finished: Bool,
  pub readonly first: Exit,
  cart: Exit,
  sightings: Map<(Bottle, Size), Bool> = Map(),
}

// Sets out from the first start that fits the notebook, or the first after `ruled_out`. Returns
// none if there's none. Only a finished map may start away from A.
pub fn Chart.of_map(sketch: Sketch, notes: [Note], ruled_out: Exit? = none) -> Chart? {
  is_finished = sketch.loose_ends().is_empty()
  starts: List<Exit> = if is_finished { sketch.streets.ends.keys().sorted() } else { [start] }
  for first in starts {
    if ruled_out is some(last) and first <= last { continue }
    var chart = Chart {
      ways: sketch.ways,
      streets: copy sketch.streets,
      is_finished,
      first,
      cart: first,
    }

    if chart.follow_all(notes) { return chart }
  }

  none
}

// This takes no two corners to be the same unless the cart came back by the way it went, so it's
// right in any town.
pub fn Chart.of_trail(ways: Ways, notes: [Note]) -> Chart {
  Chart.of_map(Sketch(ways), notes) else panic("nothing contradicts a blank sheet")
}

fn Chart.follow_all(edit self, notes: [Note]) -> Bool {
  for note in notes {
    if not @follow(note) { return false }
  }

  true
}

// Returns false if the note contradicts the chart, which is then of no more use.
pub fn Chart.follow(edit self, note: Note) -> Bool {
  match note.move {
    :drive(turn) => @drive(turn)
    :set_down(bottle) => @sightings[(bottle, @cart.corner)] = true
    :collect(bottle) => @sightings.retain((key, _) => key.0 != bottle)
  }

  for bottle in Bottle.all {
    if note.sight.of(bottle) == :on_cart { continue }
    is_here = note.sight.of(bottle) == :here

    // An unfinished map may have one corner under several letters, so the bottle may be at any.
    expected = @sightings.get_or_insert((bottle, @cart.corner), is_here and not @is_finished)
    if expected != is_here { return false }
  }

  true
}

// A loose end leads to a corner that's numbered from after the last letter.
fn Chart.drive(edit self, turn: Turn) {
  leaving = @cart.turned(turn, @ways)
  unseen = Exit { corner: max_corners + @streets.ends.size, slot: 0 }
  @cart = @streets.far_end(leaving) else unseen
  if @cart == unseen { _ = @streets.join(leaving, unseen) }
}

// A corner that the search has come to, by taking `turn` at the one that's numbered `from`.
data Reached { arrival: Exit, from: Size = 0, turn: Turn = 0 }

// The turns to the nearest corner where the bottle has been seen, or none if it's on the cart. The
// search spreads a street at a time and tries the lowest exits first, which is what breaks a tie.
pub fn Chart.way_to(self, bottle: Bottle) -> List<Turn>? {
  var reached: List<Reached> = [Reached { arrival: @cart }]
  var corners = Set.of([@cart.corner]), at = 0
  while at < reached.size {
    arrival = copy reached[at].arrival
    if @sightings.get((bottle, arrival.corner)) == true { return turns_to(reached, at) }
    for turn in 0..@ways {
      far = @streets.far_end(arrival.turned(turn, @ways)) else continue
      if corners.has(far.corner) { continue }
      corners.add(far.corner)
      reached.push(Reached { arrival: far, from: at, turn })
    }

    at += 1
  }

  none
}

fn turns_to(reached: [Reached], goal: Size) -> List<Turn> {
  var turns = List<Turn>(), at = goal
  while at > 0 {
    turns.push(reached[at].turn)
    at = reached[at].from
  }

  turns.reversed()
}
