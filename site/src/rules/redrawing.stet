// Tells whether a finished sketch is an earlier map again, perhaps with other letters, or with its
// corners facing other ways. It never sees the town.
import ./sketch { Sketch, max_corners }
import ./streets { Exit, Streets, Ways, exits_of }

// For each of the sketch's corners, the exit of the earlier map that its first exit stands for.
pub type Renaming = Map<Size, Exit>

pub fn renamed(exit: Exit, renaming: Renaming, ways: Ways) -> Exit? {
  renaming.get(exit.corner).map(first => first.turned(exit.slot, ways))
}

fn uses(renaming: Renaming, earlier_corner: Size) -> Bool {
  renaming.any((_, first) => first.corner == earlier_corner)
}

// Whether this matches up the two maps' corners one to one, and their streets with them.
pub fn matches(sketch: Sketch, earlier: Streets, renaming: Renaming) -> Bool {
  sketch.corners.all((corner, _) => renaming.has(corner))
    and renaming.all((corner, first) => {
      sketch.corners.has(corner)
        and first.slot < sketch.ways
        and renaming.all((other, its_first) => other == corner or its_first.corner != first.corner)
    })
    and earlier.ends.all((near, _) => near.slot < sketch.ways and uses(renaming, near.corner))
    and sketch.streets.ends.all((near, far) => {
      renamed(near, renaming, sketch.ways) is some(from)
        and earlier.far_end(from) == renamed(far, renaming, sketch.ways)
    })
}

// What's proved of `is_redrawing` is that it never takes a different map for the same one.
pub spec fn can_be_matched(sketch: Sketch, earlier: Streets) -> Bool {
  sketch.streets == earlier or any renaming: Renaming { matches(sketch, earlier, renaming) }
}

pub fn is_redrawing(sketch: Sketch, earlier: Streets) -> Bool {
  claim if result { can_be_matched(sketch, earlier) }
  claim if sketch.streets == earlier { result }

  sketch.streets == earlier
    or (propose(sketch, earlier) is some(renaming) and matches(sketch, earlier, renaming))
}

// A map may be in several pieces. Each takes the first free piece of the earlier map that it fits.
fn propose(sketch: Sketch, earlier: Streets) -> Renaming? {
  var renaming: Renaming = Map()
  for corner, _ in sketch.corners {
    if renaming.has(corner) { continue }
    fits =
      earlier.ends.filter_map((first, _) => with_piece(sketch, earlier, renaming, corner, first))
    renaming = try fits.first()
  }

  renaming
}

// Once one corner is matched, the streets leave no choice about the rest of its piece.
fn with_piece(
  sketch: Sketch,
  earlier: Streets,
  before: Renaming,
  corner: Size,
  first: Exit,
) -> Renaming? {
  if uses(before, first.corner) { return none }
  ways = sketch.ways
  var renaming = copy before, piece: List<Size> = [corner]
  renaming[corner] = first
  for index in 0..max_corners {
    for near in exits_of(piece.get(index) else break, ways) {
      far = try sketch.streets.far_end(near)
      twin = try earlier.far_end(try renamed(near, renaming, ways))
      if renamed(far, renaming, ways) == twin { continue }
      if renaming.has(far.corner) or uses(renaming, twin.corner) { return none }
      renaming[far.corner] = twin.turned((ways - far.slot) % ways, ways)
      piece.push(far.corner)
    }
  }

  renaming
}
