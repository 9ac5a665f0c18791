// Chooses the moves of a fetch, one at a time. It's told what each one showed, and is never handed
// the town.
import ./chart { Chart }
import ./round { Bottle, Move, Note, Seen, last_sight }
import ./sketch { Sketch }
import ./streets { Turn }

// `map` is none once no start fits the notes. `turns` is the rest of the way, with the next last.
pub type Errand {
  pub readonly bottle: Bottle,
  pub readonly seen: Seen,
  sketch: Sketch,
  notes: List<Note>,
  map: Chart?,
  trail: Chart,
  turns: List<Turn> = [],
}

pub fn Errand.new(bottle: Bottle, sketch: Sketch, notes: [Note]) -> Errand {
  var errand = Errand {
    bottle,
    seen: last_sight(notes).of(bottle),
    sketch,
    notes,
    map: Chart.of_map(sketch, notes),
    trail: Chart.of_trail(sketch.ways, notes),
  }

  errand.plan()
  errand
}

fn Errand.plan(edit self) {
  way = if @map is some(map) { map.way_to(@bottle) } else { @trail.way_to(@bottle) }
  @turns = way?.reversed() else []
}

// Returns none once there's no more to do.
pub fn Errand.next_move(self) -> Move? {
  match @seen {
    :on_cart => none
    :here => Move.collect(@bottle)
    :out_of_sight => Move.drive(try @turns.last())
  }
}

// The errand once its next move has been made, and has shown this.
pub fn Errand.after(take self, note: Note) -> Errand {
  @seen = note.sight.of(@bottle)
  _ = @turns.pop()
  @notes.push(note)
  _ = @trail.follow(note)
  if edit @map is some(map) and not map.follow(note) {
    // A start that has stopped fitting never fits again, so none is replayed twice.
    @map = Chart.of_map(@sketch, @notes, ruled_out: copy map.first)
    @plan()
  }

  self
}
