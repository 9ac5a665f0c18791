// Weighs one way round of merging two corners. It goes by the map and the notebook, and never sees
// the town.
import ./merge { Fold, merged }
import ./round { Note }
import ./sketch { Sketch }
import ./streets { Exit, exits_of }
import ./trail { Clash, Lead, trace }

// How many merges may be tried for one way round. That's counted, and not timed, so that every
// machine gives the same answer. Each is checked against the whole notebook, so a long one gets
// fewer.
fn most_tries(notes: [Note]) -> Int { 300_000 / (150 + notes.size) }

// What comes of a way round. The fold is the map that it would leave, and a lead is the next find
// to merge. In a dead end, that find and the rest can't all be merged.
pub type Verdict =
  | fits(Fold)
  | fits_if(Fold, Lead)
  | dead_end(Fold, Lead)
  | clashes(Fold, Clash)
  | cannot_lie_that_way

// Whether the player may take this way round.
pub fn Verdict.is_open(self) -> Bool { self is :fits(_) | :fits_if(_, _) }

pub fn Verdict.fold(self) -> read Fold? {
  match self {
    :fits(fold) | :fits_if(fold, _) | :dead_end(fold, _) | :clashes(fold, _) => fold
    :cannot_lie_that_way => none
  }
}

// One way round, which lays the road that's being merged over `kept`.
pub data Choice { key kept: Exit, verdict: Verdict }

pub fn Choice.of(sketch: Sketch, notes: [Note], road: Exit, kept: Exit) -> Choice {
  var tries_left = most_tries(notes)
  Choice { kept, verdict: weighed(sketch, notes, road, kept, edit tries_left) }
}

// Every find has to be merged some way round, so it makes no difference which is tried first. Once
// the tries have run out, whatever is left is taken to fit.
fn weighed(sketch: Sketch, notes: [Note], road: Exit, kept: Exit, edit tries_left: Int) -> Verdict {
  tries_left -= 1
  fold = merged(sketch, road, kept) else return :cannot_lie_that_way
  trail = trace(fold.sketch, notes)
  if trail.clash is some(clash) { return :clashes(fold, clash) }
  lead = trail.lead else return :fits(fold)
  can_go_on = exits_of(lead.left_at, sketch.ways).any(way => {
    tries_left <= 0 or weighed(fold.sketch, notes, lead.arrival, way, edit tries_left).is_open()
  })

  if can_go_on { :fits_if(fold, lead) } else { :dead_end(fold, lead) }
}
