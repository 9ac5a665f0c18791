import json
import test_tabs { BrowserTab, css, open_tab }
import ../planning/plan { plan_town }
import ../planning/scenery { Scenery }
import ../rules/game { seed_count }
import ../rules/samples { played, tour, true_map }
import ../shapes/point { path_through }
import ../helpers { drive, map_first_town }

with test_tabs

// A seed that's far from the first town's, and different in each district.
fn late_seed(chosen: District) -> Seed { seed_count - 1 - 111_111 * Int(chosen) }

fn open_town(chosen: District, seed: Seed) -> BrowserTab {
  open_tab("/?district={chosen.name}&town={seed}")
}

test "the cart is driven in the town that the link names" {
  set_time_limit(2m)
  chosen = each(District.all)
  town = plan_town(chosen, late_seed(chosen)).town
  tab = open_town(chosen, late_seed(chosen))
  tab.click("Auto-pencil")
  drive(tab, "G")
  for (turn, arrival) in tour(town) {
    drive(tab, "{turn}")
    expect tab.is_visible("Collect gold top") == (arrival.corner == 0)
  }
}

test "a map of the town that the link names is accepted, and that town is revealed" {
  set_time_limit(2m)
  chosen = each(District.all)
  seed = late_seed(chosen)
  real = plan_town(chosen, seed)
  tab = open_town(chosen, seed)
  expect tab.stored(:unsent, "round") == json.encode(Game(chosen, seed))
  tab.store(:unsent, "round", json.encode(played(chosen, seed, true_map(chosen, seed), "")))
  tab.click("Hand in map")
  expect tab.is_visible("The fog lifts!")
  streets = Scenery(real, seed).streets
  expect tab.count(css(".asphalt path")) == streets.size
  for street in streets {
    expect tab.count(css(".asphalt path[d='{path_through(street.line)}']")) == 1
  }
}

test "each round after the first is in a town of its own" {
  tab = open_tab("/")
  var seeds = Set<Seed>()
  for _ in 0..4 {
    tab.click("New round")
    tab.click(css(".districts b", text: "Churn Lane"))
    seeds.add(json.decode<Game>(tab.stored(:unsent, "round") else "").seed)
  }

  expect seeds.size == 4
}

test "all that's saved is in the area that outlasts a killed browser" {
  tab = open_tab("/")
  map_first_town(tab)
  tab.click("Hand in map")
  tab.click("On to Churn Lane")
  expect tab.stored_keys(:local).is_empty() and tab.stored_keys(:session).is_empty()
  expect tab.stored_keys(:unsent) == ["round", "scores", "seen"]
}
