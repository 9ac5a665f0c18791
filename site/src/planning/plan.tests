test "a town is what its briefing says" (district: District, seed: u32) {
  town = plan_town(district, seed).town
  expect town.ways == district.ways and district.fewest <= town.size <= district.most
  expect town.streets.pairs().count(((a, b)) => a.corner == b.corner) <= district.loops
}

test "each road runs between its own corners, and no two roads cross" (
  district: District,
  seed: u32,
) {
  plan = plan_town(district, seed)
  expect plan.roads.size * 2 == plan.town.size * plan.town.ways
  var used = Set.of(plan.sites)
  for road in plan.roads {
    expect plan.town.across(road.from) == road.to
    expect road.spots.first() == plan.sites[road.from.corner]
    expect road.spots.last() == plan.sites[road.to.corner]
    for spot in road.spots[1..road.spots.size - 1] {
      expect not used.has(spot)
      used.add(spot)
    }
  }
}

test "the briefing gives the size, or a range" {
  expect District.churn.briefing() == "6 three-way corners"
  expect District.curdle.briefing() == "5 to 7 crossroads, maybe with loops"
}

// If this fails, saved rounds and shared links no longer lead to the towns that they did.
test "a seed keeps its town" {
  ends = plan_town(:clover, 1).roads.map(road => "{road.from.corner}{road.to.corner}")
  expect ends.join(" ") == "01 01 02 03 12 12 23 33"
  expect plan_town(:churn, 2).roads.map(road => road.to.corner) == [1, 2, 3, 4, 4, 5, 3, 5, 5]
}
