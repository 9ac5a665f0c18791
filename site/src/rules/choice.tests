import random { Rng }
import ../planning/district { District }
import ../planning/plan { plan_town }
import ./game { Seed }
import ./round { Bottle, Move, real_stops, take_notes, turns_of }
import ./samples { moves_of }
import ./sheet { Sheet }
import ./shuffled { random_moves }
import ./streets { Turn, exits_of }
import ./town { Town }
import ./trail { follow, is_on_sheet }

// Some run off the edge of a full sheet.
fn random_drive(town: Town, edit rng: Rng) -> (Sketch, List<Note>) {
  penciled(town, [:set_down(:gold)] + random_moves(town.ways, rng.below(60), edit rng))
}

// What the pencil draws of these moves, and their notes.
fn penciled(town: Town, moves: [Move]) -> (Sketch, List<Note>) {
  notes = take_notes(town, moves)
  var sheet = Sheet { sketch: Sketch(town.ways) }
  sheet.catch_up(turns_of(notes.map(note => note.move)))
  (sheet.sketch, notes)
}

fn ways_round(sketch: Sketch, notes: [Note], road: Exit, kept: Size) -> List<Choice> {
  exits_of(kept, sketch.ways).map(exit => Choice.of(sketch, notes, road, exit))
}

// The slow model is written from README.md's words, and shares only the merging and the trail's
// stops. It gives each find that's still to merge, as an arrival and a corner, or none for a
// contradiction.
fn finds(sketch: Sketch, notes: [Note]) -> List<(Exit, Size)>? {
  stops = follow(sketch, turns_of(notes.map(note => note.move)))
  var found = List<(Exit, Size)>(), left = Map<Bottle, Size>(), stop = 0
  for note in notes {
    if note.move is :drive(_) { stop += 1 }
    here = stops[stop].corner
    if note.move is :set_down(bottle) { left[bottle] = here }
    if note.move is :collect(bottle) { left.swap_remove(bottle) }
    for bottle, corner in left {
      is_seen = note.sight.of(bottle) == :here
      if corner == here and not is_seen { return none }
      if corner != here and is_seen and is_on_sheet(corner) and is_on_sheet(here) {
        found.push((stops[stop], corner))
      }
    }
  }

  found
}

// It takes the latest find first, where the page takes the earliest.
fn can_all_be_merged(sketch: Sketch, notes: [Note]) -> Bool {
  (arrival, corner) = (finds(sketch, notes) else return false).last() else return true
  exits_of(corner, sketch.ways).any(kept => {
    merged(sketch, arrival, kept) is some(fold) and can_all_be_merged(fold.sketch, notes)
  })
}

test "for any two corners, a way round fits just if every find can then be merged" (
  district: District,
  town_seed: Seed,
  seed: Int,
) {
  set_time_limit(2m)
  var rng = random.new(seed)
  (sketch, notes) = random_drive(plan_town(district, town_seed).town, edit rng)
  size = sketch.corners.size
  guess = (Exit { corner: rng.below(size), slot: 0 }, Size(rng.below(size)))
  for (road, kept) in (finds(sketch, notes) else []) + [guess] {
    for choice in ways_round(sketch, notes, road, kept) {
      expect choice.verdict.is_open()
        == (merged(sketch, road, choice.kept) is some(fold)
          and can_all_be_merged(fold.sketch, notes))
    }
  }
}

test "a player who only takes ways that fit is never told that none does" (
  district: District,
  town_seed: Seed,
  seed: Int,
) {
  set_time_limit(2m)
  var rng = random.new(seed)
  var (sketch, notes) = random_drive(plan_town(district, town_seed).town, edit rng)
  while trace(sketch, notes).lead is some(lead) {
    offered =
      ways_round(sketch, notes, lead.arrival, lead.left_at).filter(way => way.verdict.is_open())
    expect not offered.is_empty()
    sketch = offered[rng.below(offered.size)].verdict.fold()?.sketch else panic("it fits")
  }
}

test "on a map with no mistake, the true way round is never ruled out" (
  district: District,
  town_seed: Seed,
  seed: Int,
) {
  set_time_limit(2m)
  var rng = random.new(seed)
  town = plan_town(district, town_seed).town
  var (sketch, notes) = random_drive(town, edit rng)
  moves = notes.map(note => note.move)
  real = real_stops(town, moves).map(stop => stop.arrival)

  // Any two stops at one real corner may be merged, whether or not a bottle has shown it.
  for _ in 0..100 {
    drawn = follow(sketch, turns_of(moves))
    (a, b) = (rng.below(real.size), rng.below(real.size))
    if real[a].corner != real[b].corner or drawn[a].corner == drawn[b].corner { continue }
    if not sketch.has(drawn[a]) or not sketch.has(drawn[b]) { continue }
    kept = drawn[b].turned(real[b].turn_to(real[a], town.ways), town.ways)
    choice = Choice.of(sketch, notes, drawn[a], kept)
    expect choice.verdict.is_open()
    sketch = choice.verdict.fold()?.sketch else panic("it fits")
  }
}

// This drive was searched for, as one whose finds take many tries to settle.
test "a way round that the limit leaves unsettled still fits, with its if" {
  knot = "G 1 2 B 1 3 g 3 1 G 2 1 2 3 3 3 3 2 b B 2 2 1 2 g 1 G g 2 2 G 1 2 1 g 3 "
  (padding, fitting) = each((0, 1), (10_000, 4))
  moves = moves_of(knot + "G g ".repeat(padding / 2))
  (sketch, notes) = penciled(plan_town(:curdle, 3).town, moves)
  lead = trace(sketch, notes).lead else panic("there's a find")
  ways = ways_round(sketch, notes, lead.arrival, lead.left_at)
  expect ways.count(way => way.verdict.is_open()) == fitting
    and ways.all(way => way.verdict is :fits_if(_, _) | :dead_end(_, _))
}
