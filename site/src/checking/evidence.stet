// All that the player has been told, and whether a finished map could be the town.
import ../planning/district { District }
import ../rules/game { Refusal }
import ../rules/judge { Fault }
import ../rules/round { Note }
import ../rules/streets { Streets }
import ./picture { Picture }
import ./replay { fits_some_start }
import ./shape { Shape, count_corners }

// It has nothing that says which of the district's towns this is.
pub data Evidence { district: District, notes: List<Note>, refusals: List<Refusal> = [] }

// Why a map isn't a possible town, in the order that they're looked for.
pub type Flaw =
  | too_few_corners
  | too_many_corners
  | loops
  | pieces
  | not_flat
  | notebook
  | refusal(number: Size, given: Fault)

// A map that agrees with all of the evidence.
pub data PossibleTown { shape: Shape, picture: Picture }

pub fn Evidence.examine(self, streets: Streets) -> PossibleTown fails Flaw {
  claim if fails Flaw.notebook { not fits_some_start(@district.ways, streets, @notes) }
  claim if succeeds {
    result.picture.ways == @district.ways
      and identical(result.picture.streets, streets)
      and result.picture.follows_from(@notes)
  }

  size = count_corners(streets)
  if size < @district.fewest { fail Flaw.too_few_corners }
  if size > @district.most { fail Flaw.too_many_corners }
  if @district.loops == 0 and streets.ends.any((near, far) => near.corner == far.corner) {
    fail Flaw.loops
  }

  shape = Shape.of(@district.ways, streets) else fail Flaw.pieces
  if not shape.is_flat() { fail Flaw.not_flat }
  picture = Picture.fitting(@district.ways, streets, @notes) else fail Flaw.notebook
  for index, refusal in @refusals {
    if judged(refusal.streets, shape) != refusal.fault {
      fail Flaw.refusal(index + 1, refusal.fault)
    }
  }

  PossibleTown { shape, picture }
}

// What the judge would say of a finished map, in a town of this shape.
fn judged(streets: Streets, town: Shape) -> Fault? {
  size = count_corners(streets)
  if size < town.size() { return :too_few_corners }
  if size > town.size() { return :too_many_corners }
  shape = Shape.of(town.ways, streets) else return :wrong_streets
  if shape == town { return none }
  if shape.mirrored() == town { :mirrored } else { :wrong_streets }
}
