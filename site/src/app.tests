import test_tabs { css, open_tab }
import ./helpers { corners, drive, places }

with test_tabs

// The first town is a wheel: any three turns the same way go round a block.

test "a bottle that's set down is left behind, found again and collected" {
  tab = open_tab("/")
  tab.click("Set down gold top")
  expect tab.count(css(".ahead .top-gold")) == 1 and tab.count(css(".driver .top-gold")) == 0
  tab.click("Exit 1")
  expect tab.is_disabled("The gold top is out in the fog") and tab.count(css(".ahead .bottle")) == 0
  tab.click("Exit 1")
  tab.click("Exit 1")
  expect tab.count(css(".ahead .top-gold")) == 1
  tab.click("Collect gold top")
  expect tab.count(css(".ahead .bottle")) == 0 and tab.count(css(".driver .loaded")) == 2
}

test "going back returns to the bottle, even after a reload" {
  tab = open_tab("/")
  tab.click("Set down blue top")
  tab.click("Exit 2")
  tab.reload()
  expect tab.is_disabled("The blue top is out in the fog")
  tab.click("Go back")
  expect tab.is_visible("Collect blue top")
}

test "the pencil and the notebook follow the cart" {
  tab = open_tab("/")
  expect corners(tab) == "A" and tab.count(css("#map .knob")) == 3
  drive(tab, "G 1 B 2 0 b 1")
  expect corners(tab) == "ABC" and places(tab) == "ABCBA"
  expect tab.count(css("#map .street-mark")) == 2 and tab.count(css("#map .knob")) == 5
  expect tab.texts(css(".notebook .how")) == ["Set out", "Exit 1", "Exit 2", "Back", "Exit 1"]
  expect tab.texts(css(".notebook .deed"))
    == ["Left gold", "Left blue", "Found blue", "Took blue", "Found gold"]
}
