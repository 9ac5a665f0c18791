// Chooses the moves of a fetch, one at a time. It's told what each one showed, and is never handed
// the town.
import ./guide { Guide }
import ./round { Bottle, Move, Note, Seen, last_sight }
import ./sketch { Sketch }
import ./streets { Turn }

// `turns` is the rest of the way, with the next last.
pub type Errand {
  pub readonly bottle: Bottle,
  pub readonly seen: Seen,
  notes: List<Note>,
  guide: Guide,
  turns: List<Turn> = [],
}

pub fn Errand.new(bottle: Bottle, sketch: Sketch, notes: [Note]) -> Errand {
  var errand = Errand {
    bottle,
    seen: last_sight(notes).of(bottle),
    notes,
    guide: Guide.of_map(sketch, notes) else Guide.of_trail(sketch.ways, notes),
  }

  errand.plan()
  errand
}

fn Errand.plan(edit self) { @turns = @guide.way_to(@bottle)?.reversed() else [] }

// Returns none once there's no more to do.
pub fn Errand.next_move(self) -> Move? {
  match @seen {
    :on_cart => none
    :here => Move.collect(@bottle)
    :out_of_sight => Move.drive(try @turns.last())
  }
}

// The errand once its next move has been made, and has shown this.
pub fn Errand.after(take self, note: Note) -> Errand {
  @seen = note.sight.of(@bottle)
  _ = @turns.pop()
  @notes.push(note)
  if not @guide.follow(note) {
    @guide = @guide.replacement(@notes)
    @plan()
  }

  self
}
