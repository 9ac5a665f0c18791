import ../planning/district { District }
import ../planning/plan { plan_town }
import ../shapes/point { Point }
import ./judge { find_fault }
import ./samples { exit, sketch_of, streets_of }
import ./sheet { Sheet }
import ./sketch { max_corners }
import ./streets { Streets, Turn }
import ./town { Town }
import ./trail { follow }

fn streets_after(size: Size, streets: Str, gone: Str, kept: Str) -> Streets? {
  merged(sketch_of(3, size, streets), exit(gone), exit(kept))?.sketch.streets
}

test "merging the ends of a trail closes a loop, whichever way round is chosen" {
  trail = "A2-B1 B2-C1 C2-D1"
  expect streets_after(4, trail, "D1", "A1") == streets_of("A2-B1 B2-C1 C2-A1")
  expect streets_after(4, trail, "D1", "A3") == streets_of("A2-B1 B2-C1 C2-A3")
}

test "a second lap is folded onto the first, and its side streets are kept" {
  laps = sketch_of(3, 7, "A2-B1 B2-C1 C2-D1 D2-E1 E2-F1 E3-G1")
  folded = merged(laps, exit("D1"), exit("A1"))?.sketch else panic("the laps fit")
  expect folded.streets == streets_of("A2-B1 B2-C1 C2-A1 B3-G1")
  expect folded.corners.keys().sorted() == [0, 1, 2, 6]
}

test "the corner that's named second is kept, unless the other is the start" {
  expect streets_after(3, "A2-B1 B2-C1", "B3", "C1") == streets_of("A2-C2 C1-C3")
  expect streets_after(2, "A2-B1", "A1", "B1") == streets_of("A1-A2")
}

test "a merge can spread until it swallows the corner that was to be kept" {
  fold = merged(sketch_of(3, 3, "A2-B1 B2-C1"), exit("C1"), exit("B1")) else panic("it's a loop")
  expect fold.sketch.streets == streets_of("A1-A2") and fold.road == exit("A1")
}

test "a street can't be folded back on itself, and a corner can't face two ways" {
  expect streets_after(2, "A2-B1", "B1", "A2") is none
  expect streets_after(3, "A2-B1 B2-C1", "C1", "A2") is none
  expect streets_after(2, "A2-B1", "B1", "B2") is none
  expect streets_after(2, "A2-B1", "C1", "B2") is none
}

// The real exit that a drawn one stands for, given that of each drawn corner's first exit.
fn real_exit(town: Town, real: Map<Size, Exit>, drawn: Exit) -> Exit {
  real[drawn.corner].turned(drawn.slot, town.ways)
}

// Finds two drawn corners that are really one, and gives an exit of each that's really the same.
fn true_twins(town: Town, sketch: Sketch, real: Map<Size, Exit>) -> (Exit, Exit)? {
  for a, _ in sketch.corners {
    for b, _ in sketch.corners {
      if a != b and real[a].corner == real[b].corner {
        slot = real[b].turn_to(real[a], town.ways)
        return (Exit { corner: a, slot: 0 }, Exit { corner: b, slot })
      }
    }
  }

  none
}

test "a merge of any two roads keeps every street, and makes them one" (
  turns: List<Turn>,
  picks: (u8, u8, Turn, Turn),
) {
  var sheet = Sheet { sketch: Sketch(each(3, 4)) }
  sheet.catch_up(turns)
  before = sheet.sketch
  gone = Exit { corner: picks.0 % before.corners.size, slot: picks.2 % before.ways }
  kept = Exit { corner: picks.1 % before.corners.size, slot: picks.3 % before.ways }
  fold = merged(before, gone, kept) else return

  // The same drive finds what each old corner has become.
  var became = Map<Exit, Exit>()
  drawn = turns[..min(turns.size, max_corners - 1)]
  after = follow(fold.sketch, drawn)
  for index, stop in follow(before, drawn) {
    expect fold.sketch.has(after[index])
    for turn in 0..before.ways {
      became[stop.turned(turn, before.ways)] = after[index].turned(turn, before.ways)
    }
  }

  expect fold.sketch.corners.size < before.corners.size
  for road in [gone, kept] {
    if became.get(road) is some(now) { expect now == fold.road }
  }
}

test "merges that are true always work, and end in a true map" (district: District, seed: u8) {
  town = plan_town(district, seed).town
  var sketch = Sketch(town.ways), real = Map.of([start], first => (first.corner, first))
  while sketch.loose_ends().first() is not none {
    for _ in 0..1 + seed % 9 {
      loose = sketch.loose_ends().last() else break
      arrival = sketch.extend(loose, Point {}) else break
      real[arrival.corner] = town.across(real_exit(town, real, loose))
    }

    while true_twins(town, sketch, real) is some((gone, kept)) {
      sketch = merged(sketch, gone, kept)?.sketch else panic("a true merge was refused")
    }
  }

  expect find_fault(sketch, town) is none
}
