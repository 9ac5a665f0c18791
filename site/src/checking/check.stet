// Says whether a finished map is the only town that agrees with what the player has been told. It
// isn't handed the town, so it can't give anything away.
import ../rules/round { Note, Sight }
import ../rules/streets { Streets }
import ./evidence { Evidence, Flaw }
import ./picture { Picture }
import ./replay { fits_some_start }
import ./search { Briefing, find_town, step_limit }
import ./shape { Shape, count_corners }
import ./test_drive { TestDrive, plan_test_drive }

pub data Doubt { map: Picture, rival: Picture, drive: TestDrive }

pub type Answer = cannot_be_right(Flaw) | proved | in_doubt(Doubt) | too_tangled

pub fn check_map(evidence: Evidence, streets: Streets) -> Answer {
  spec fits = fits_some_start(evidence.district.ways, streets, evidence.notes)
  claim if result is :cannot_be_right(:notebook) { not fits }
  claim if result is :in_doubt(Doubt { map, rival, drive }) {
    identical(map.streets, streets)
      and map.ways == evidence.district.ways
      and rival.ways == evidence.district.ways
      and map.follows_from(evidence.notes)
      and rival.follows_from(evidence.notes)
      and drive.tells_apart(map, rival)
  }

  map = evidence.examine(streets) catch flaw { return :cannot_be_right(flaw) }

  // Only one town is the mirror image of a given map.
  if evidence.refusals.any(refusal => refusal.fault == :mirrored) { return :proved }
  var no_rivals = refused_shapes(evidence)
  no_rivals.add(map.shape)
  briefing = narrowed(evidence)
  found = find_town(briefing, evidence.notes, shape => not no_rivals.has(shape)) catch _ {
    return if later_moves_prove(briefing, evidence.notes, no_rivals) {
      :proved
    } else {
      :too_tangled
    }
  }

  other = found else return :proved
  rival = evidence.examine(other) catch _ { panic("the search only finds possible towns") }
  drive = plan_test_drive(map.picture, rival.picture) else panic("flat towns can be told apart")
  :in_doubt(Doubt { map: map.picture, rival: rival.picture, drive })
}

// A town that fits the notebook also fits its later moves, so if those leave no rival there's none.
// One that they do leave may not fit the rest, and settles nothing. Each search has half the steps
// of the one before, so that together they take less than twice as long as the first.
fn later_moves_prove(briefing: Briefing, notes: [Note], no_rivals: Set<Shape>) -> Bool {
  var later = notes, limit = step_limit
  loop {
    later = after_longest_stretch(later) else return false
    found = find_town(briefing, later, shape => not no_rivals.has(shape), limit: limit) catch _ {
      limit /= 2
      continue
    }

    return found is none
  }
}

// The notes after the longest stretch of streets with both bottles on the cart, and the latest if
// they tie. The search already skips the stretch that a notebook begins with, so that doesn't
// count.
fn after_longest_stretch(notes: [Note]) -> [Note]? {
  first = try notes.find_where(note => note.move is :drive(_) and note.sight != Sight {})
  var streets = 0, longest = 0, end = 0
  for at in first..notes.size {
    if notes[at].move is not :drive(_) { continue }
    streets = if notes[at].sight == Sight {} { streets + 1 } else { 0 }
    if streets >= longest { (longest, end) = (streets, at + 1) }
  }

  if longest > 0 { notes[end..] } else { none }
}

// The briefing, and what the wrong maps have shown of the number of corners.
fn narrowed(evidence: Evidence) -> Briefing {
  var briefing = Briefing.of(evidence.district)
  for refusal in evidence.refusals {
    size = count_corners(refusal.streets)
    match refusal.fault {
      :too_few_corners => briefing.fewest = max(briefing.fewest, size + 1)
      :too_many_corners => briefing.most = min(briefing.most, size - 1)
      :mirrored | :wrong_streets => (briefing.fewest, briefing.most) = (size, size)
    }
  }

  briefing
}

// A map that has the wrong streets isn't the town, and nor is its mirror image.
fn refused_shapes(evidence: Evidence) -> Set<Shape> {
  var shapes = Set<Shape>()
  for refusal in evidence.refusals {
    if refusal.fault != :wrong_streets { continue }
    shape = Shape.of(evidence.district.ways, refusal.streets) else continue
    shapes.add(shape.mirrored())
    shapes.add(shape)
  }

  shapes
}
