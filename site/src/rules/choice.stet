// Weighs one way round of merging two corners. It goes by the map and the notebook, and never sees
// the town.
import ./merge { Fold, merged }
import ./round { Note }
import ./sketch { Sketch }
import ./streets { Exit, exits_of }
import ./trail { Clash, Lead, Trail, trace }

// How many merges may be tried for one way round. That's counted, and not timed, so that every
// machine gives the same answer. Each is checked against the whole notebook, so a long one gets
// fewer.
fn most_tries(notes: [Note]) -> Int { 300_000 / (150 + notes.size) }

// One way round, and what comes of it. `result` is none if the streets can't be laid that way.
// `lead` is the next find to merge, and `is_dead_end` says that it and the rest can't all be.
pub data Choice {
  key kept: Exit,
  result: Fold? = none,
  clash: Clash? = none,
  lead: Lead? = none,
  is_dead_end: Bool = false,
}

pub fn Choice.of(sketch: Sketch, notes: [Note], road: Exit, kept: Exit) -> Choice {
  var tries_left = most_tries(notes)
  weighed(sketch, notes, road, kept, edit tries_left)
}

pub fn Choice.fits(self) -> Bool { @result is not none and @clash is none and not @is_dead_end }

// Every find has to be merged some way round, so it makes no difference which is tried first. Once
// the tries have run out, whatever is left is taken to fit.
fn weighed(sketch: Sketch, notes: [Note], road: Exit, kept: Exit, edit tries_left: Int) -> Choice {
  tries_left -= 1
  fold = merged(sketch, road, kept) else return Choice { kept }
  Trail { clash, lead, .. } = trace(fold.sketch, notes)
  var is_dead_end = false
  if clash is none and lead is some(next) {
    is_dead_end = not exits_of(next.left_at, sketch.ways).any(way => {
      tries_left <= 0 or weighed(fold.sketch, notes, next.arrival, way, edit tries_left).fits()
    })
  }

  Choice { kept, result: fold, clash, lead, is_dead_end }
}
