// Makes every town that the page can ask for, and checks it against its briefing. The generator
// retries until a town fits, and no proof says that it ends. Run this after any change to it:
//
//     stet build slow/every_town.stet && tmp/every_town
import parallel
import ../site/src/checking/evidence { Evidence }
import ../site/src/planning/district { District }
import ../site/src/planning/plan { Plan }
import ../site/src/rules/game { Game, Seed, seed_count }

fn fits(district: District, plan: Plan) -> Bool {
  town = plan.town
  loops = town.streets.ends.count((near, far) => near.corner == far.corner) / 2
  spots = plan.sites + plan.roads.flat_map(road => road.spots[1..road.spots.size - 1])
  town.ways == district.ways
    and district.fewest <= town.size <= district.most
    and loops <= district.loops
    and plan.roads.size * 2 == town.size * town.ways
    and plan.roads.all(road => town.across(road.from) == road.to)
    // Streets that crossed would share a spot.
    and Set.of(spots).size == spots.size
    and is_possible(district, plan)
}

// Check my map only thinks of possible towns, so it would be wrong about one that wasn't.
fn is_possible(district: District, plan: Plan) -> Bool {
  _ = Evidence { district, notes: [] }.examine(plan.town.streets) catch _ { return false }
  true
}

fn main() -> u8 {
  seeds = List.filled_by(seed_count, seed => Seed(seed))
  for district in District.all {
    verdicts = parallel.map(seeds, seed => fits(district, Game(district, seed).address().plan()))
    if verdicts.find(false) is some(seed) {
      Log.line("Town {seed} of {district.title} doesn't fit its briefing.")
      return 1
    }

    Console.print("All {verdicts.size.with_commas()} towns of {district.title} fit.")
  }

  0
}
