import json
import test_tabs { css, open_tab }
import ../planning/district { District }
import ../planning/plan { plan_town }
import ../rules/game { Seed }
import ../rules/samples { played, tour, twisted, two_corners, written }
import ../rules/shuffled { reflected, relettered }
import ../rules/streets { Exit, exits_of }
import ../helpers { advice, with_round }

with test_tabs

// Hands in this map, and returns what the page says of it.
fn refusal(district: District, seed: Seed, map: Str) -> Text {
  tab = with_round(district, seed, map, "")
  tab.click("Hand in map")
  expect tab.is_visible("Exit 1") and tab.is_disabled("Hand in map")
  tab.texts(css(".refusal")).join(" ")
}

test "a map with too few corners is told so" {
  expect refusal(:buttercup, 2, two_corners)
    == "The fog stays. There are more corners out there than on your map."
}

test "a map with too many corners is told so" {
  prism = "A1-B2 B1-C2 C1-A2 D2-E1 E2-F1 F2-D1 A3-D3 B3-E3 C3-F3"
  expect refusal(:buttercup, 2, prism)
    == "The fog stays. Some of the corners on your map are really the same one."
}

test "a map with the right number of corners and the wrong streets is told so" {
  expect refusal(:buttercup, 2, twisted)
    == "The fog stays. You have the right number of corners, but the streets don't join up that way."
}

test "a mirror image is told so, with three roads to a corner or four" {
  district = each(District.souper, District.curdle)
  streets = reflected(plan_town(district, 1).town.streets, district.ways)
  expect refusal(district, 1, written(streets))
    == "The fog stays. Your map is a mirror image: its exits run counterclockwise."
}

test "a true map that's drawn with A facing another way isn't called wrong" {
  turned = "A1-D1 A2-B1 A3-C1 B2-E1 B3-E3 C2-F1 C3-D2 D3-F3 E2-F2"
  tab = with_round(:churn, 2, turned, "G 2 2 2")
  expect advice(tab).starts_with("Your map fits your notebook if you set out facing another way")
  tab.click("Hand in map")
  expect tab.is_visible("The fog lifts!")
}

test "no true map is warned against, wherever it has the cart setting out" {
  set_time_limit(3m)
  district = each(District.churn, District.clover)
  town = plan_town(district, 2).town
  moves = "G 1 B 0 0 " + tour(town).map(drive => "{drive.0}").join(" ")
  tab = open_tab("/")
  for corner in 0..town.size {
    for first in exits_of(corner, town.ways) {
      // The map is lettered and turned so that `first` becomes A's first road.
      var firsts = List.filled_by(town.size, it => Exit { corner: it, slot: 0 })
      firsts.swap(0, corner)
      firsts[corner].slot = (-first.slot).floor_mod(town.ways)
      var game = played(district, 2, written(relettered(town.streets, town.ways, firsts)), moves)
      tab.store(:unsent, "round", json.encode(game))
      expect tab.texts(css(".advice b")) is ["No loose ends!" | "Your map fits your notebook"]
      game.hand_in()
      expect game.outcome == :mapped
    }
  }
}

test "a finished map that fits from no start is still called wrong" {
  tab = with_round(:buttercup, 2, two_corners, "G 1 1")
  expect advice(tab).starts_with("Something on your map is wrong.")
}

test "on a phone, the advice doesn't cover the reason for a wrong map" {
  set_time_limit(2m)
  tab = with_round(:buttercup, 2, two_corners, "")
  tab.resize(390, 844)
  tab.click("Hand in map")
  (reason, below) = (tab.bounding_box(css(".refusal")), tab.bounding_box(css(".advice")))
  expect reason.y + reason.height <= below.y + 0.5 and below.y + below.height <= 844.5
}
