// The check, beside a slow model of what README.md calls a possible town. The model makes every
// town there is, and asks the round and the judge about each. It shares no code with the check.
import random { Rng }
import ../planning/district { District }
import ../planning/plan { plan_town }
import ../rules/game { Refusal, Seed }
import ../rules/judge { find_fault }
import ../rules/round { Note, take_notes }
import ../rules/samples { sketch_with }
import ../rules/shuffled { random_moves, scrambled }
import ../rules/sketch { Sketch }
import ../rules/streets { Exit, Streets, Ways, exits_of }
import ../rules/town { Town }
import ./check { check_map }
import ./evidence { Evidence }

// Each town of this size that has these streets, flat or not, and once for each of its starts.
fn towns_from(streets: Streets, ways: Ways, reached: Size, size: Size) -> List<Town> {
  exits = List.filled_by(reached, corner => exits_of(corner, ways)).flat_map(some_of => some_of)
  var loose = exits.filter(exit => not streets.ends.has(exit))
  if loose.is_empty() {
    return [Town.of(ways, size, streets)].filter_map(town => town)
  }

  if reached < size { loose.push(Exit { corner: reached, slot: 0 }) }
  loose[1..].flat_map(far => {
    var more = streets
    expect more.join(loose[0], far)
    towns_from(more, ways, max(reached, far.corner + 1), size)
  })
}

fn is_flat(town: Town) -> Bool {
  blocks = town.streets.ends.count((first, _) => {
    var exit = town.across(first).turned(1, town.ways)
    while exit > first { exit = town.across(exit).turned(1, town.ways) }
    exit == first
  })

  town.size - town.streets.pairs().size + blocks == 2
}

fn fits_briefing(town: Town, district: District) -> Bool {
  has_loops = town.streets.ends.any((near, far) => near.corner == far.corner)
  (district.loops > 0 or not has_loops) and is_flat(town)
}

fn agrees(town: Town, notes: [Note], refusals: [Refusal]) -> Bool {
  take_notes(town, notes.map(note => note.move)) == notes and refusals.all(refusal => {
    find_fault(sketch_with(town.ways, refusal.streets), town) == refusal.fault
  })
}

fn any_of(towns: [Town], edit rng: Rng) -> Sketch {
  town = towns[rng.below(towns.size)]
  sketch_with(town.ways, scrambled(town.streets, town.ways, edit rng))
}

fn compare(district: District, towns: [Town], edit rng: Rng) {
  briefed = towns.filter(town => fits_briefing(town, district))
  for _ in 0..10 {
    real = briefed[rng.below(briefed.size)]
    notes = take_notes(real, random_moves(real.ways, rng.below(40), edit rng))

    // The maps that are worth trying are those that the notebook hasn't ruled out.
    fitting = briefed.filter(town => agrees(town, notes, []))
    refusals = List.filled_by(rng.below(3), _ => any_of(fitting, edit rng)).filter_map(guess => {
      Refusal { streets: guess.streets, fault: try find_fault(guess, real) }
    })

    possible = fitting.filter(town => agrees(town, notes, refusals))
    for map in [any_of([real], edit rng), any_of(fitting, edit rng), any_of(towns, edit rng)] {
      same = possible.count(town => find_fault(map, town) is none)
      match check_map(Evidence { district, notes, refusals }, map.streets) {
        :cannot_be_right(_) => expect same == 0
        :proved => expect same == possible.size and find_fault(map, real) is none
        :in_doubt(doubt) => {
          rival = sketch_with(real.ways, doubt.rival.streets)
          expect same > 0 and possible.any(town => {
            find_fault(rival, town) is none and find_fault(map, town) is not none
          })
        }
        :too_tangled => panic("a small district is never too tangled")
      }
    }
  }
}

test "the check agrees with trying every town" (seed: Int) {
  set_time_limit(3m)
  var rng = random.new(seed)
  district = each(District.buttercup, District.churn, District.clover)
  compare(district, towns_from(Streets(), district.ways, 1, district.most), edit rng)
}
