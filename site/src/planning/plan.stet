// Makes up a town, along with the shape of its streets for when the fog lifts.
import random { Rng }
import ../rules/streets { Exit, Streets, Ways }
import ../rules/town { Town }
import ./district { District }
import ./grid { Grid, Heading, Spot, with_crossroads, with_forks }

pub data Road { from: Exit, to: Exit, spots: List<Spot> }

// `sites` has the spot of each of the town's corners, and `roads` has each street once.
pub data Plan { town: Town, sites: List<Spot>, roads: List<Road> }

// A seed always gives the same town, which saved games and shared links rely on.
pub fn plan_town(district: District, seed: Int) -> Plan {
  claim result.town.ways == district.ways

  var rng = random.stream(seed, Int(district))
  size = choose_size(district, edit rng)
  loop {
    grid = lay_grid(district.ways, size, edit rng)
    junctions = grid.junctions()
    if junctions.size != size { continue }
    plan = survey(grid, district.ways, junctions[rng.below(size)]) else continue
    loops = plan.roads.count(road => road.from.corner == road.to.corner)
    if plan.town.size == size and loops <= district.loops { return plan }
  }
}

// Streets have two ends, so three-way corners come in pairs.
fn choose_size(district: District, edit rng: Rng) -> Size {
  step = if district.ways == 3 { 2 } else { 1 }
  district.fewest + step * rng.below((district.most - district.fewest) / step + 1)
}

fn lay_grid(ways: Ways, size: Size, edit rng: Rng) -> Grid {
  if ways == 3 {
    with_forks(4 + size / 5, 3 + size / 6, size, edit rng)
  } else {
    with_crossroads(5 + size / 6, 4, edit rng)
  }
}

// A junction, and the heading of the exit that counts as its first.
data Junction { spot: Spot, first: Heading }

fn Junction.exit(self, grid: Grid, corner: Size, heading: Heading) -> Exit {
  headings = grid.headings_at(@spot)
  first = headings.find(@first) else panic("a junction's first exit is paved")
  place = headings.find(heading) else panic("only paved roads are followed")
  Exit { corner, slot: (place - first).floor_mod(headings.size) }
}

// Numbers the junctions in the order that they're reached from `origin`.
fn survey(grid: Grid, ways: Ways, origin: Spot) -> Plan? {
  var found: List<Junction> = [Junction { spot: origin, first: grid.headings_at(origin)[0] }]
  var streets = Streets(), roads = List<Road>(), corner = 0
  while corner < found.size {
    here = copy found[corner]
    for heading in grid.headings_at(here.spot) {
      lane = grid.follow(here.spot, heading)
      far = found.find_where(junction => junction.spot == lane.end) else found.size
      if far == found.size { found.push(Junction { spot: lane.end, first: lane.arrival }) }
      from = here.exit(grid, corner, heading)
      to = found[far].exit(grid, far, lane.arrival)
      if streets.join(from, to) { roads.push(Road { from, to, spots: lane.spots }) }
    }

    corner += 1
  }

  Plan { town: try Town.of(ways, found.size, streets), sites: found.map(it => it.spot), roads }
}
