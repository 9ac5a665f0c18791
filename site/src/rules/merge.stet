// Folds a sketch onto itself, when two of its corners turn out to be the same one.
import ./round { start }
import ./sketch { Sketch }
import ./streets { Exit, Ways }

// For each corner of the old sketch, the exit that its first exit has become.
type Aliases { ways: Ways, firsts: Map<Size, Exit> }

fn Aliases.of(self, exit: Exit) -> Exit { @firsts[exit.corner].turned(exit.slot, @ways) }

fn Aliases.is_kept(self, corner: Size) -> Bool { @firsts[corner].corner == corner }

// Lays the corner of `gone` over that of `kept`, so that those two exits line up. The starting
// corner is always the one that's kept.
fn Aliases.unite(edit self, gone: Exit, kept: Exit) {
  (from, to) = if gone.corner == start.corner { (kept, gone) } else { (gone, kept) }
  ways = @ways
  for _, edit first in @firsts {
    if first.corner == from.corner { first = to.turned(from.turn_to(first, ways), ways) }
  }
}

// `road` is what the two exits have become. It may be at a third corner, if the merge spreads.
pub data Fold { sketch: Sketch, road: Exit }

// The sketch in which `gone` and `kept` are one exit. A road can only lead to one place, so the
// corners beyond them are merged too, and so on. Returns none if that can't be: if a corner would
// have to face two ways, or a street to begin and end at one exit.
pub fn merged(sketch: Sketch, gone: Exit, kept: Exit) -> Fold? {
  claim if result is some(fold) { fold.sketch.ways == sketch.ways }

  if not sketch.has(gone) or not sketch.has(kept) { return none }
  firsts = Map.of(sketch.corners.keys(), corner => (corner, Exit { corner, slot: 0 }))
  var aliases = Aliases { ways: sketch.ways, firsts }, twins = (gone, kept)
  loop {
    if twins.0.corner == twins.1.corner { return none }
    aliases.unite(twins.0, twins.1)
    twins = find_twins(sketch, aliases) else break
  }

  Fold { sketch: try redrawn(sketch, aliases), road: aliases.of(kept) }
}

// Finds two different exits that one road now leads to. The second is the one to keep, which is why
// the streets of the corners that are kept go first.
fn find_twins(sketch: Sketch, aliases: Aliases) -> (Exit, Exit)? {
  var leads_to = Map<Exit, Exit>()
  for near in sketch.streets.ends.keys().sorted_by(near => not aliases.is_kept(near.corner)) {
    far = aliases.of(sketch.streets.ends[near])
    other = leads_to.get_or_insert(aliases.of(near), far)
    if other != far { return (far, other) }
  }

  none
}

fn redrawn(sketch: Sketch, aliases: Aliases) -> Sketch? {
  var folded = sketch
  for corner, _ in sketch.corners {
    if not aliases.is_kept(corner) { folded.rub_out_corner(corner) }
  }

  for (a, b) in sketch.streets.pairs() {
    (near, far) = (aliases.of(a), aliases.of(b))
    if folded.streets.far_end(near) != far and not folded.join(near, far) { return none }
  }

  folded
}
