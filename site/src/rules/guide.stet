// What a fetch steers by, and the shortest way that it shows. It's made from the map and the
// notebook, and never sees the town.
import ../checking/picture { Picture }
import ./chart { Chart }
import ./round { Bottle, Note }
import ./sketch { Sketch }
import ./streets { Exit, Streets, Turn, Ways }

// A finished map is followed just as the check follows it, from the first start that fits. An
// unfinished one sets out from A.
pub type Guide = finished(Picture) | unfinished(Chart)

// Returns none if the notebook contradicts the map.
pub fn Guide.of_map(sketch: Sketch, notes: [Note]) -> Guide? {
  if sketch.loose_ends().is_empty() {
    Guide.finished(try Picture.fitting(sketch.ways, sketch.streets, notes))
  } else {
    Guide.unfinished(try Chart.of(sketch, notes))
  }
}

// The trail alone is the chart of a blank sheet. It takes no two corners to be the same unless the
// cart came back by the way it went, so it's right in any town.
pub fn Guide.of_trail(ways: Ways, notes: [Note]) -> Guide {
  Guide.of_map(Sketch(ways), notes) else panic("nothing contradicts a blank sheet")
}

// Returns false if the note contradicts the guide, which then needs a `replacement`.
pub fn Guide.follow(edit self, note: Note) -> Bool {
  match edit self {
    :finished(picture) => {
      picture.stop = picture.after([note]) else return false
      true
    }
    :unfinished(chart) => chart.follow(note)
  }
}

// What to go by once the last of these notes has contradicted this guide.
pub fn Guide.replacement(self, notes: [Note]) -> Guide {
  match self {
    :finished(picture) => match picture.next_fitting(notes) {
      some(next) => :finished(next)
      none => Guide.of_trail(picture.ways, notes)
    }
    :unfinished(chart) => Guide.of_trail(chart.ways, notes)
  }
}

// The turns to the nearest corner where the bottle has been seen, or none if it's on the cart.
pub fn Guide.way_to(self, bottle: Bottle) -> List<Turn>? {
  match self {
    :finished(Picture { ways, streets, stop, .. }) =>
      shortest_way(ways, streets, stop.arrival, corner => stop.bottles.place(bottle) == :at(corner))
    :unfinished(chart) =>
      shortest_way(chart.ways, chart.streets, chart.cart, corner => chart.has_seen(bottle, corner))
  }
}

// A corner that the search has come to, by taking `turn` at the one that's numbered `from`.
data Reached { arrival: Exit, from: Size = 0, turn: Turn = 0 }

// The search spreads a street at a time and tries the lowest exits first, which is what breaks a
// tie.
fn shortest_way(
  ways: Ways,
  streets: Streets,
  cart: Exit,
  is_goal: fn(Size) -> Bool,
) -> List<Turn>? {
  var reached: List<Reached> = [Reached { arrival: cart }]
  var corners = Set.of([cart.corner]), at = 0
  while at < reached.size {
    arrival = copy reached[at].arrival
    if is_goal(arrival.corner) { return turns_to(reached, at) }
    for turn in 0..ways {
      far = streets.far_end(arrival.turned(turn, ways)) else continue
      if corners.has(far.corner) { continue }
      corners.add(far.corner)
      reached.push(Reached { arrival: far, from: at, turn })
    }

    at += 1
  }

  none
}

fn turns_to(reached: [Reached], goal: Size) -> List<Turn> {
  var turns = List<Turn>(), at = goal
  while at > 0 {
    turns.push(reached[at].turn)
    at = reached[at].from
  }

  turns.reversed()
}
