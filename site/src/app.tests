import test_tabs { css, open_tab }
import ./helpers { advice, corners, drive, has_streets, join, loose_end, places, street }

with test_tabs

// The first town is a wheel: any three turns the same way go round a block.

test "a bottle that's set down is left behind, found again and collected" {
  tab = open_tab("/")
  tab.click("Set down gold top")
  expect tab.count(css(".ahead .top-gold")) == 1 and tab.count(css(".driver .top-gold")) == 0
  tab.click("Exit 1")
  expect tab.is_disabled("The gold top is out in the fog") and tab.count(css(".ahead .bottle")) == 0
  tab.click("Exit 1")
  tab.click("Exit 1")
  expect tab.count(css(".ahead .top-gold")) == 1
  tab.click("Collect gold top")
  expect tab.count(css(".ahead .bottle")) == 0 and tab.count(css(".driver .loaded")) == 2
}

test "going back returns to the bottle, even after a reload" {
  tab = open_tab("/")
  tab.click("Set down blue top")
  tab.click("Exit 2")
  tab.reload()
  expect tab.is_disabled("The blue top is out in the fog")
  tab.click("Go back")
  expect tab.is_visible("Collect blue top")
}

test "the pencil and the notebook follow the cart" {
  tab = open_tab("/")
  expect corners(tab) == "A" and tab.count(css("#map .knob")) == 3
  drive(tab, "G 1 B 2 0 b 1")
  expect corners(tab) == "ABC" and places(tab) == "ABCBA"
  expect tab.count(css("#map .street-mark")) == 2 and tab.count(css("#map .knob")) == 5
  expect tab.texts(css(".notebook .how")) == ["Set out", "Exit 1", "Exit 2", "Back", "Exit 1"]
  expect tab.texts(css(".notebook .deed"))
    == ["Left gold", "Left blue", "Found blue", "Took blue", "Found gold"]
}

test "a map is drawn by hand, and the notebook follows it" {
  tab = open_tab("/")
  tab.click("Auto-pencil")
  drive(tab, "1 2")
  expect corners(tab) == "A" and places(tab) == "A??"
  expect advice(tab).starts_with("You're off the edge of your map.")
  tab.click(loose_end("A2"))
  tab.click("Draw a new corner")
  tab.click("Add corner")
  tab.click(loose_end("B3"))
  tab.click(loose_end("C2"))
  expect has_streets(tab, "A2-B1 B3-C2") and places(tab) == "ABC"
}

test "picking a loose end twice, or canceling, draws nothing" {
  tab = open_tab("/")
  join(tab, "A1-A1")
  tab.click(loose_end("A2"))
  tab.click("Cancel")
  tab.click(loose_end("A3"))
  expect has_streets(tab, "") and tab.is_disabled("Undo")
  tab.click(loose_end("A1"))
  expect has_streets(tab, "A1-A3")
}

test "a loose end isn't still picked once the cart has driven down it" {
  tab = open_tab("/")
  tab.click(loose_end("A2"))
  expect tab.count(css("[aria-pressed=true]")) == 1
  drive(tab, "1")
  expect tab.count(css("[aria-pressed=true]")) == 0 and not tab.is_visible("Draw a new corner")
}

test "streets and corners are rubbed out, but the start stays" {
  tab = open_tab("/")
  drive(tab, "1 1 1")
  tab.press_in(street("C2-D1"), "space")
  tab.click("Rub out")
  expect has_streets(tab, "A2-B1 B2-C1") and places(tab) == "ABC?"
  tab.click("Corner B")
  tab.click("Rub out")
  expect has_streets(tab, "") and corners(tab) == "ACD"
  tab.click("Corner A")
  expect not tab.is_visible("Rub out")
}

test "a cleared sheet can be penciled in again" {
  tab = open_tab("/")
  drive(tab, "2 1")
  tab.click("Clear")
  expect corners(tab) == "A"
  tab.click("Pencil in my trail")
  expect has_streets(tab, "A3-B1 B2-C1") and places(tab) == "ABC"
}

test "Undo takes back an edit, and keeps what was driven since" {
  tab = open_tab("/")
  join(tab, "A2-A3")
  drive(tab, "1 1")
  expect places(tab) == "AAB"
  tab.click("Undo")
  expect has_streets(tab, "A2-B1 B2-C1") and places(tab) == "ABC" and tab.is_disabled("Undo")
  tab.click("Redo")
  expect has_streets(tab, "A2-A3 A1-B1") and places(tab) == "AAB"
}

test "two tabs share a round, and neither can undo the other's work" {
  first = open_tab("/")
  second = open_tab("/")
  first.click("Add corner")
  expect first.is_enabled("Undo")
  drive(second, "1")
  expect corners(first) == "ABC" and places(first) == "AC" and first.is_disabled("Undo")
}
