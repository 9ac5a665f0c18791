// Says whether a finished map is the only town that agrees with what the player has been told. It
// isn't handed the town, so it can't give anything away.
import ../rules/streets { Streets }
import ./evidence { Evidence, Flaw }
import ./legs { Leg, after_longest_stretch, legs_of }
import ./picture { Picture }
import ./replay { fits_some_start }
import ./search { Briefing, TooTangled, find_town, step_limit }
import ./shape { Shape, count_corners }
import ./test_drive { TestDrive, plan_test_drive }

pub data Doubt { map: Picture, rival: Picture, drive: TestDrive }

pub type Answer = cannot_be_right(Flaw) | proved | in_doubt(Doubt) | too_tangled

pub fn check_map(evidence: Evidence, streets: Streets) -> Answer {
  spec fits = fits_some_start(evidence.district.ways, streets, evidence.notes)
  claim if result is :cannot_be_right(:notebook) { not fits }
  claim if result is :in_doubt(Doubt { map, rival, drive }) {
    identical(map.streets, streets)
      and map.ways == evidence.district.ways
      and rival.ways == evidence.district.ways
      and map.follows_from(evidence.notes)
      and rival.follows_from(evidence.notes)
      and drive.tells_apart(map, rival)
  }

  map = evidence.examine(streets) catch flaw { return :cannot_be_right(flaw) }

  // Only one town is the mirror image of a given map.
  if evidence.refusals.any(refusal => refusal.fault == :mirrored) { return :proved }
  found = find_rival(evidence, map.shape) catch _ { return :too_tangled }
  other = found else return :proved
  rival = evidence.examine(other) catch _ { panic("the search only finds possible towns") }
  drive = plan_test_drive(map.picture, rival.picture) else panic("flat towns can be told apart")
  :in_doubt(Doubt { map: map.picture, rival: rival.picture, drive })
}

// One go at the search. `is_whole` says that it has the whole notebook to go by.
data Attempt { legs: [Leg], steps: Int = step_limit, is_whole: Bool = true }

// What to try when this gives up: the moves after its longest stretch. The attempts get 20, 20, 10,
// 5 million steps and so on, which is under 60 million in all.
fn Attempt.next(self) -> Attempt? {
  Attempt {
    legs: try after_longest_stretch(@legs),
    steps: if @is_whole { @steps } else { @steps / 2 },
    is_whole: false,
  }
}

// A possible town that hasn't the map's shape, or none if there's none.
fn find_rival(evidence: Evidence, map: Shape) -> Streets? fails TooTangled {
  var no_rivals = refused_shapes(evidence)
  no_rivals.add(map)
  (briefing, legs) = (narrowed(evidence), legs_of(evidence.notes))
  var attempt = Attempt { legs }
  loop {
    found = find_town(
      briefing,
      attempt.legs,
      shape => not no_rivals.has(shape),
      limit: attempt.steps,
    ) catch tangled {
      attempt = attempt.next() else fail tangled
      continue
    }

    // A town that fits the notebook also fits its later moves, so if those leave no rival there's
    // none. One that they do leave may not fit the rest, and settles nothing.
    if found is not none and not attempt.is_whole { fail TooTangled {} }
    return found
  }
}

// The briefing, and what the wrong maps have shown of the number of corners.
fn narrowed(evidence: Evidence) -> Briefing {
  var briefing = Briefing.of(evidence.district)
  for refusal in evidence.refusals {
    size = count_corners(refusal.streets)
    match refusal.fault {
      :too_few_corners => briefing.fewest = max(briefing.fewest, size + 1)
      :too_many_corners => briefing.most = min(briefing.most, size - 1)
      :mirrored | :wrong_streets => (briefing.fewest, briefing.most) = (size, size)
    }
  }

  briefing
}

// A map that has the wrong streets isn't the town, and nor is its mirror image.
fn refused_shapes(evidence: Evidence) -> Set<Shape> {
  var shapes = Set<Shape>()
  for refusal in evidence.refusals {
    if refusal.fault != :wrong_streets { continue }
    shape = Shape.of(evidence.district.ways, refusal.streets) else continue
    shapes.add(shape.mirrored())
    shapes.add(shape)
  }

  shapes
}
