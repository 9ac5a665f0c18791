// Says whether a finished map is the only town that agrees with what the player has been told. It
// isn't handed the town, so it can't give anything away.
import ../rules/streets { Streets }
import ./evidence { Evidence, Flaw }
import ./picture { Picture }
import ./replay { fits_some_start }
import ./search { Briefing, find_town }
import ./shape { Shape, count_corners }
import ./test_drive { TestDrive, plan_test_drive }

pub data Doubt { map: Picture, rival: Picture, drive: TestDrive }

pub type Answer = cannot_be_right(Flaw) | proved | in_doubt(Doubt) | too_tangled

pub fn check_map(evidence: Evidence, streets: Streets) -> Answer {
  spec fits = fits_some_start(evidence.district.ways, streets, evidence.notes)
  claim if result is :cannot_be_right(:notebook) { not fits }
  claim if result is :in_doubt(Doubt { map, rival, drive }) {
    identical(map.streets, streets)
      and map.ways == evidence.district.ways
      and rival.ways == evidence.district.ways
      and map.follows_from(evidence.notes)
      and rival.follows_from(evidence.notes)
      and drive.tells_apart(map, rival)
  }

  map = evidence.examine(streets) catch flaw { return :cannot_be_right(flaw) }

  // Only one town is the mirror image of a given map.
  if evidence.refusals.any(refusal => refusal.fault == :mirrored) { return :proved }
  var no_rivals = refused_shapes(evidence)
  no_rivals.add(map.shape)
  found = find_town(narrowed(evidence), evidence.notes, shape => not no_rivals.has(shape)) catch _ {
    return :too_tangled
  }

  other = found else return :proved
  rival = evidence.examine(other) catch _ { panic("the search only finds possible towns") }
  drive = plan_test_drive(map.picture, rival.picture) else panic("flat towns can be told apart")
  :in_doubt(Doubt { map: map.picture, rival: rival.picture, drive })
}

// The briefing, and what the wrong maps have shown of the number of corners.
fn narrowed(evidence: Evidence) -> Briefing {
  var briefing = Briefing.of(evidence.district)
  for refusal in evidence.refusals {
    size = count_corners(refusal.streets)
    match refusal.fault {
      :too_few_corners => briefing.fewest = max(briefing.fewest, size + 1)
      :too_many_corners => briefing.most = min(briefing.most, size - 1)
      :mirrored | :wrong_streets => (briefing.fewest, briefing.most) = (size, size)
    }
  }

  briefing
}

// A map that has the wrong streets isn't the town, and nor is its mirror image.
fn refused_shapes(evidence: Evidence) -> Set<Shape> {
  var shapes = Set<Shape>()
  for refusal in evidence.refusals {
    if refusal.fault != :wrong_streets { continue }
    shape = Shape.of(evidence.district.ways, refusal.streets) else continue
    shapes.add(shape.mirrored())
    shapes.add(shape)
  }

  shapes
}
