// Weighs one way round of merging two corners. It goes by the map and the notebook, and never sees
// the town.
import ./merge { Fold, merged }
import ./round { Note }
import ./sketch { Sketch }
import ./streets { Exit }
import ./trail { Clash, Lead, trace }

// One way round, and what comes of it. `result` is none if the streets can't be laid that way.
pub data Choice { key kept: Exit, result: Fold? = none, clash: Clash? = none, lead: Lead? = none }

pub fn Choice.of(sketch: Sketch, notes: [Note], road: Exit, kept: Exit) -> Choice {
  fold = merged(sketch, road, kept) else return Choice { kept }
  trail = trace(fold.sketch, notes)
  Choice { kept, result: fold, clash: trail.clash, lead: trail.lead }
}

pub fn Choice.fits(self) -> Bool { @result is not none and @clash is none }
