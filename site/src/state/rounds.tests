import json
import test_tabs { css, open_tab, role }
import ../rules/game { Game }
import ../helpers { corners, drive, map_first_town, places }

with test_tabs

test "a mapped district keeps its best score, and leads on to the next" {
  tab = open_tab("/")
  map_first_town(tab)
  tab.click("Hand in map")
  expect tab.is_visible("Your best here: 5 streets · Proved")
  tab.click("On to Churn Lane")
  expect tab.texts(css(".briefing")) == ["6 three-way corners."]
  expect corners(tab) == "A" and places(tab) == "A" and tab.is_disabled("Undo")
  expect tab.is_visible("Set down gold top") and tab.is_visible("Set down blue top")
  tab.click("New round")
  expect tab.texts(css(".districts .best")) == ["Best: 5 streets · Proved"]
}

test "giving up earns no score" {
  tab = open_tab("/")
  tab.click("Give up")
  tab.click("Lift the fog")
  expect tab.count(css(".best")) == 0 and not tab.is_visible("On to Churn Lane")
  tab.click("Another round here")
  expect tab.texts(css(".briefing")) == ["4 three-way corners."]
}

test "an unfinished map is only thrown away after asking" {
  tab = open_tab("/")
  drive(tab, "1")
  for answer in ["Cancel", "Set out"] {
    expect corners(tab) == "AB" and not tab.is_visible("Exit 3")
    tab.click("New round")
    tab.click(css(".districts b", text: "Clover Cross"))
    tab.click(role(:button, answer))
  }

  expect corners(tab) == "A" and tab.is_visible("Exit 3") and tab.count(css("#map .knob")) == 4
}

test "a shared link opens the same town, in the fog" {
  tab = open_tab("/?district=dairy&town=77")
  expect tab.texts(css(".sheet h2")) == ["Dairy Hill"]
  drive(tab, "1 2")
  tab.reload()
  expect corners(tab) == "ABC" and tab.count(css("dialog")) == 0
  tab.click("Give up")
  tab.click("Lift the fog")
  tab.click("Dare a friend")
  expect tab.copied() is some(link) and link.ends_with("/?district=dairy&town=77")
  tab.visit("/?district=dairy&town=77")
  expect corners(tab) == "A" and tab.is_visible("Exit 1")
}

test "a link asks before it replaces a round, and a broken one does nothing" {
  tab = open_tab("/")
  drive(tab, "1")
  tab.visit("/?district=dairy&town=77")
  tab.click("Cancel")
  tab.visit("/?district=dairy&town=-4")
  expect tab.is_visible("That link doesn't lead to a town.") and corners(tab) == "AB"
}

test "a link opens a district's first town, or its last" {
  town = each(0, 999_999)
  tab = open_tab("/?district=dairy&town={town}")
  expect tab.texts(css(".sheet h2")) == ["Dairy Hill"]
  expect tab.stored(:unsent, "round") == json.encode(Game(:dairy, town))
}

test "a link past the last town, or to no town or district, leaves the page where it was" {
  query = each("district=dairy&town=1000000", "district=dairy", "district=moon&town=1")
  tab = open_tab("/?{query}")
  expect tab.is_visible("That link doesn't lead to a town.")
  expect tab.texts(css(".sheet h2")) == ["Buttercup Close"]
}

test "someone who draws by hand goes on doing so in the next round" {
  tab = open_tab("/")
  tab.click("Auto-pencil")
  tab.click("New round")
  tab.click(css(".districts b", text: "Churn Lane"))
  drive(tab, "1")
  expect not tab.is_checked("Auto-pencil") and corners(tab) == "A"
}

test "a slower round leaves the best score as it was, in any tab" {
  first = open_tab("/")
  second = open_tab("/")
  map_first_town(first)
  first.click("Hand in map")

  // This town has the same streets as the first, and hasn't been seen.
  second.visit("/?district=buttercup&town=4")
  map_first_town(second)
  drive(second, "0")
  first.click("Hand in map")
  for tab in [first, second] {
    expect tab.texts(css(".verdict dd")) == ["6", "0"]
      and tab.is_visible("Your best here: 5 streets · Proved")
  }
}

test "agreeing to throw away one round doesn't throw away a later one" {
  tab = open_tab("/")
  drive(tab, "1")
  link = open_tab("/?district=dairy&town=7")
  expect link.is_visible("Your unfinished map of Buttercup Close will be thrown away.")
  tab.visit("/?district=clover&town=1")
  tab.click("Set out")
  drive(tab, "1 2 3")
  link.click("Set out")
  expect corners(tab) == "ABCD"
  expect link.is_visible("Your unfinished map of Clover Cross will be thrown away.")
  link.click("Set out")
  expect tab.texts(css(".sheet h2")) == ["Dairy Hill"] and corners(tab) == "A"
}

test "agreeing to give up one round doesn't give up a later one" {
  tab = open_tab("/")
  other = open_tab("/")
  other.click("Give up")
  map_first_town(tab)
  tab.click("Hand in map")
  tab.click("On to Churn Lane")
  drive(tab, "1 2")
  other.click("Lift the fog")
  expect corners(tab) == "ABC" and other.is_visible("The round has changed in another tab.")
}
