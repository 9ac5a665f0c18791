// Follows the notebook across the sketch from A, to work out where the sketch puts the cart and the
// bottles. It goes on past any stop where the two disagree, since the page has to show the whole
// trail. It knows only what the player does, and never sees the town.
import ./round { Bottle, Bottles, Note, start, turns_of }
import ./sketch { Sketch, max_corners }
import ./streets { Exit, Streets, Turn }

// A bottle was found at a corner other than the one where it was left, so those two are the same.
// `arrival` is the exit that the cart came in by when it found the bottle.
pub data Lead { bottle: Bottle, stop: Size, arrival: Exit, left_at: Size }

// The sketch leads back to a bottle's corner, but the bottle wasn't there, so the sketch is wrong.
pub data Clash { bottle: Bottle, stop: Size }

// `stops` has the exit that the cart came in by at each stop, and begins with the start. `lead` and
// `clash` are the earliest of their kinds.
pub data Trail {
  stops: List<Exit>,
  bottles: Bottles = Bottles {},
  lead: Lead? = none,
  clash: Clash? = none,
}

// Where a cart that leaves by this exit comes in. A loose end leads to an unseen corner, which is
// numbered from after the last letter. Its street is added, so that the cart finds its way back
// onto the sheet if the driver turns round.
pub fn drive_out(edit streets: Streets, leaving: Exit) -> Exit {
  if streets.far_end(leaving) is some(far) { return far }
  unseen = Exit { corner: max_corners + streets.ends.size / 2, slot: 0 }
  _ = streets.join(leaving, unseen)
  unseen
}

pub fn is_on_sheet(corner: Size) -> Bool { corner < max_corners }

// The exit that the cart comes in by at each stop, if it makes these turns.
pub fn follow(sketch: Sketch, turns: [Turn]) -> List<Exit> {
  var stops: List<Exit> = [start], cart = start, streets = copy sketch.streets
  for turn in turns {
    cart = drive_out(edit streets, cart.turned(turn, sketch.ways))
    stops.push(cart)
  }

  stops
}

pub fn trace(sketch: Sketch, notes: [Note]) -> Trail {
  turns = turns_of(notes.map(note => note.move))
  var trail = Trail { stops: follow(sketch, turns) }, stop = 0
  for note in notes {
    match note.move {
      :drive(_) => {
        stop += 1
        for bottle in Bottle.all { trail.compare(stop, bottle, note.sight.of(bottle) == :here) }
      }
      :set_down(bottle) => trail.bottles.put(bottle, :at(trail.stops[stop].corner))
      :collect(bottle) => trail.bottles.put(bottle, :on_cart)
    }
  }

  trail
}

// Where the cart is now, or none if it's off the edge of the map.
pub fn Trail.cart(self) -> Exit? {
  last = try @stops.last()
  if is_on_sheet(last.corner) { last } else { none }
}

// Compares where the sketch has a bottle with whether it was seen at this stop.
fn Trail.compare(edit self, stop: Size, bottle: Bottle, was_seen: Bool) {
  :at(left_at) = @bottles.place(bottle) else return
  arrival = @stops[stop]
  if left_at == arrival.corner {
    if not was_seen and @clash is none { @clash = Clash { bottle, stop } }
  } else if was_seen and @lead is none and is_on_sheet(left_at) and is_on_sheet(arrival.corner) {
    @lead = Lead { bottle, stop, arrival, left_at }
  }
}
