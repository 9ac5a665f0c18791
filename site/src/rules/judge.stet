// Decides whether a sketch is a true map of a town.
//
// A *pairing* is a list with an entry for each of the town's corners. It gives the exit on the
// sketch that stands for that corner's first exit. The corner's other exits follow on clockwise.
import json { Json }
import ./redrawing { Renaming, can_be_matched, matches, renamed }
import ./sketch { Sketch, max_corners }
import ./streets { Exit, Turn, Ways }
import ./town { Town }

// What it means for a map to be true. This is for the proofs, and shares no code with the judge.
// It says nothing of where corners are drawn, what their letters are or which way they face.
pub spec fn is_true_map(sketch: Sketch, town: Town) -> Bool {
  any pairing: List<Exit> { shows_town(sketch, town, pairing) }
}

pub spec fn shows_town(sketch: Sketch, town: Town, pairing: [Exit]) -> Bool {
  sketch.ways == town.ways
    and sketch.corners.size == town.size
    and pairing.size == town.size
    and (every drawn in pairing { sketch.corners.has(drawn.corner) and drawn.slot < town.ways })
    and (every b in 0..town.size {
      every a in 0..b { pairing[a].corner != pairing[b].corner }
    })
    and every corner in 0..town.size {
      every slot in 0..town.ways { shows_street(sketch, town, pairing, Exit { corner, slot }) }
    }
}

pub spec fn shows_street(sketch: Sketch, town: Town, pairing: [Exit], near: Exit) -> Bool {
  town.streets.ends.get(near) is some(far)
    and pairing.get(near.corner) is some(near_first)
    and pairing.get(far.corner) is some(far_first)
    and sketch.streets.ends.get(clockwise(near_first, near.slot, town.ways))
      == clockwise(far_first, far.slot, town.ways)
}

pub spec fn clockwise(first: Exit, places: Size, ways: Ways) -> Exit {
  Exit { corner: first.corner, slot: (first.slot + places) % ways }
}

// So asking for a finished map turns no true one away.
pub proof fn true_maps_are_finished(sketch: Sketch, town: Town) {
  claim if is_true_map(sketch, town) { sketch.is_finished() }

  prove every pairing: List<Exit> {
    if shows_town(sketch, town, pairing) { sketch.is_finished() }
  } by {
    pairing_leaves_no_loose_end(sketch, town, pairing)
  }
}

proof fn pairing_leaves_no_loose_end(sketch: Sketch, town: Town, pairing: [Exit]) {
  require shows_town(sketch, town, pairing)
  claim sketch.is_finished()

  // The two have as many corners, so every drawn corner stands for a real one.
  pigeonhole(pairing, drawn => drawn.corner, sketch.corners.keys())
  prove every corner, first in pairing {
    every slot in 0..town.ways { sketch.streets.ends.has(Exit { corner: first.corner, slot }) }
  } by {
    turn = (slot - first.slot).floor_mod(town.ways)
    prove shows_street(sketch, town, pairing, Exit { corner, slot: turn })
    prove clockwise(first, turn, town.ways) == Exit { corner: first.corner, slot }
  }
}

// So a finished map that was refused can be known again by its streets, under any letters.
pub proof fn streets_decide(refused: Sketch, other: Sketch, town: Town) {
  require refused.is_finished() and can_be_matched(other, refused.streets)
  claim if is_true_map(other, town) { is_true_map(refused, town) }

  prove every pairing: List<Exit> {
    if shows_town(other, town, pairing) and other.streets == refused.streets {
      shows_town(refused, town, pairing)
    }
  } by {
    pairing_leaves_no_loose_end(other, town, pairing)
    streets_give_the_corners(refused, other)
  }

  prove every pairing: List<Exit> {
    every renaming: Renaming {
      if shows_town(other, town, pairing) and matches(other, refused.streets, renaming) {
        is_true_map(refused, town)
      }
    }
  } by {
    renaming_keeps_a_map_true(refused, other, town, pairing, renaming)
  }
}

proof fn renaming_keeps_a_map_true(
  refused: Sketch,
  other: Sketch,
  town: Town,
  pairing: List<Exit>,
  renaming: Renaming,
) {
  require refused.is_finished() and matches(other, refused.streets, renaming)
  require shows_town(other, town, pairing)
  claim is_true_map(refused, town)

  pairing_leaves_no_loose_end(other, town, pairing)
  pigeonhole(pairing, drawn => drawn.corner, other.corners.keys())
  spec carried = pairing.map(drawn => clockwise(renaming[drawn.corner], drawn.slot, town.ways))
  prove refused.streets.ends.has(Exit { corner: 0, slot: refused.ways - 1 })
  prove every corner, first in renaming {
    refused.streets.ends.has(Exit { corner: first.corner, slot: other.ways - 1 })
  } by {
    prove other.streets.ends.has(Exit { corner, slot: other.ways - 1 - first.slot })
  }

  prove every drawn in carried { refused.corners.has(drawn.corner) and drawn.slot < town.ways }
  prove every b in 0..town.size {
    every a in 0..b { carried[a].corner != carried[b].corner }
  }

  prove every corner, _ in refused.corners {
    any drawn in carried { drawn.corner == corner }
  } by {
    prove refused.streets.ends.has(Exit { corner, slot: 0 })
  }

  // So the two maps have as many corners.
  pigeonhole(carried, drawn => drawn.corner, refused.corners.keys())
  pigeonhole(refused.corners.keys(), corner => corner, carried.map(drawn => drawn.corner))
  prove refused.corners.size == town.size

  prove every corner in 0..town.size {
    every slot in 0..town.ways { shows_street(refused, town, carried, Exit { corner, slot }) }
  } by {
    renaming_keeps_a_street(refused, other, town, pairing, renaming, Exit { corner, slot })
  }

  // The pairing, carried across by the renaming, is the one that makes the refused map true.
  prove shows_town(refused, town, carried)
}

proof fn renaming_keeps_a_street(
  refused: Sketch,
  other: Sketch,
  town: Town,
  pairing: [Exit],
  renaming: Renaming,
  near: Exit,
) {
  require matches(other, refused.streets, renaming) and other.ways == town.ways
  require shows_street(other, town, pairing, near)
  require every drawn in pairing { renaming.has(drawn.corner) }

  spec carried = pairing.map(drawn => clockwise(renaming[drawn.corner], drawn.slot, town.ways))
  claim shows_street(refused, town, carried, near)

  far = town.streets.ends[near]
  renaming_keeps_the_order(renaming, pairing[near.corner], near.slot, town.ways)
  renaming_keeps_the_order(renaming, pairing[far.corner], far.slot, town.ways)
}

proof fn renaming_keeps_the_order(renaming: Renaming, drawn: Exit, places: Turn, ways: Ways) {
  require renaming.has(drawn.corner)
  claim renamed(clockwise(drawn, places, ways), renaming, ways)
    == clockwise(clockwise(renaming[drawn.corner], drawn.slot, ways), places, ways)
}

proof fn streets_give_the_corners(a: Sketch, b: Sketch) {
  require a.is_finished() and b.is_finished() and a.streets == b.streets
  claim a.ways == b.ways and a.corners.size == b.corners.size
  claim every corner, _ in b.corners { a.corners.has(corner) }

  prove a.streets.ends.has(Exit { corner: 0, slot: a.ways - 1 })
  prove b.streets.ends.has(Exit { corner: 0, slot: b.ways - 1 })
  prove every corner, _ in a.corners { b.corners.has(corner) } by {
    prove a.streets.ends.has(Exit { corner, slot: 0 })
  }

  prove every corner, _ in b.corners { a.corners.has(corner) } by {
    prove b.streets.ends.has(Exit { corner, slot: 0 })
  }
}

// Returns a pairing under which the sketch is the town, or none if there isn't one.
pub fn find_pairing(sketch: Sketch, town: Town) -> List<Exit>? {
  // A map that's accepted is true.
  claim if result is some(pairing) { shows_town(sketch, town, pairing) }

  // A map that's true is accepted, however it's drawn.
  claim every pairing: List<Exit> {
    if shows_town(sketch, town, pairing) { result is not none }
  }

  for corner in 0..max_corners {
    invariant every right: List<Exit> {
      if shows_town(sketch, town, right) { right[0].corner >= corner }
    }

    for slot in 0..sketch.ways {
      invariant every right: List<Exit> {
        if shows_town(sketch, town, right) { right[0].corner != corner or right[0].slot >= slot }
      }

      pairing = pair_from(sketch, town, Exit { corner, slot }) else continue
      if holds(sketch, town, pairing) { return pairing }
    }
  }

  none
}

// Once the town's first exit is paired, the streets leave no choice about the rest.
fn pair_from(sketch: Sketch, town: Town, first: Exit) -> List<Exit>? {
  claim every right: List<Exit> {
    if shows_town(sketch, town, right) and right[0] == first { result == right }
  }

  var pairing: List<Exit> = [first]
  for corner in 1..town.size {
    invariant pairing.size == corner
    invariant every right: List<Exit> {
      if shows_town(sketch, town, right) and right[0] == first { pairing == right[..corner] }
    }

    earlier = town.across(Exit { corner, slot: 0 })
    pairing.push(try sketch.streets.far_end(drawn_exit(pairing, earlier, town.ways)))
  }

  pairing
}

fn holds(sketch: Sketch, town: Town, pairing: [Exit]) -> Bool {
  claim result == shows_town(sketch, town, pairing)

  if sketch.ways != town.ways or sketch.corners.size != town.size { return false }
  if pairing.size != town.size { return false }
  for corner, drawn in pairing {
    if not sketch.has(drawn) { return false }
    if pairing[..corner].any(other => other.corner == drawn.corner) { return false }
    for slot in 0..town.ways {
      near = Exit { corner, slot }
      drawn_far = sketch.streets.far_end(drawn_exit(pairing, near, town.ways))
      if drawn_far != drawn_exit(pairing, town.across(near), town.ways) { return false }
    }
  }

  true
}

fn drawn_exit(pairing: [Exit], real: Exit, ways: Ways) -> Exit {
  pairing[real.corner].turned(real.slot, ways)
}

pub type Fault = too_few_corners | too_many_corners | mirrored | wrong_streets
pub Fault is Json

// Says what's wrong with a map, or none if it's true.
pub fn find_fault(sketch: Sketch, town: Town) -> Fault? {
  claim (result is none) == is_true_map(sketch, town)
  claim (result == :too_few_corners) == (sketch.corners.size < town.size)
  claim (result == :too_many_corners) == (sketch.corners.size > town.size)

  // A wrong map is called a mirror image if and only if its own mirror image is true.
  claim if result is some(:mirrored | :wrong_streets) {
    (result == :mirrored) == is_true_map(mirror(sketch), town)
  }

  if find_pairing(sketch, town) is not none { return none }
  if sketch.corners.size < town.size { return :too_few_corners }
  if sketch.corners.size > town.size { return :too_many_corners }
  if find_pairing(mirror(sketch), town) is not none { :mirrored } else { :wrong_streets }
}

// The same connections, with every corner's exits in the opposite order.
fn mirror(sketch: Sketch) -> Sketch {
  claim result.ways == sketch.ways and identical(result.corners, sketch.corners)
  claim every near, far in sketch.streets.ends {
    result.streets.ends.get(flip(near, sketch.ways)) == flip(far, sketch.ways)
  }

  claim every near, _ in result.streets.ends { sketch.streets.ends.has(flip(near, sketch.ways)) }

  var mirrored = sketch
  streets = sketch.streets.pairs()
  for at, (near, _) in streets {
    invariant mirrored.ways == sketch.ways and identical(mirrored.corners, sketch.corners)
    invariant every a, b in mirrored.streets.ends { sketch.streets.ends.get(a) == b }
    invariant every i in 0..at { not mirrored.streets.ends.has(streets[i].0) }

    mirrored.rub_out_street(near)
  }

  prove every a, b in mirrored.streets.ends { streets.has((a, b)) or streets.has((b, a)) }
  prove every a: Exit { not mirrored.streets.ends.has(a) }
  for at, (near, far) in streets {
    invariant mirrored.ways == sketch.ways and identical(mirrored.corners, sketch.corners)
    invariant every a, b in mirrored.streets.ends {
      sketch.streets.ends.get(flip(a, sketch.ways)) == flip(b, sketch.ways)
    }

    invariant every i in 0..at {
      mirrored.streets.ends.get(flip(streets[i].0, sketch.ways)) == flip(streets[i].1, sketch.ways)
    }

    _ = mirrored.join(flip(near, sketch.ways), flip(far, sketch.ways))
  }

  mirrored
}

fn flip(exit: Exit, ways: Ways) -> Exit {
  require exit.slot < ways
  claim result.corner == exit.corner and result.slot + exit.slot == ways - 1

  Exit { ..exit, slot: ways - 1 - exit.slot }
}
