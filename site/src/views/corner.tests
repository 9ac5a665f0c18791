import test_tabs { css, open_tab }
import ../helpers { drive }

with test_tabs

test "a bottle that's set down is left behind, found again and collected" {
  tab = open_tab("/")
  tab.click("Set down gold top")
  expect tab.count(css(".ahead .top-gold")) == 1 and tab.count(css(".driver .top-gold")) == 0
  tab.click("Exit 1")
  expect tab.is_disabled("The gold top is out in the fog") and tab.count(css(".ahead .bottle")) == 0
  tab.click("Exit 1")
  tab.click("Exit 1")
  expect tab.count(css(".ahead .top-gold")) == 1
  tab.click("Collect gold top")
  expect tab.count(css(".ahead .bottle")) == 0 and tab.count(css(".driver .loaded")) == 2
}

test "going back returns to the bottle, even after a reload" {
  tab = open_tab("/")
  tab.click("Set down blue top")
  tab.click("Exit 2")
  tab.reload()
  expect tab.is_disabled("The blue top is out in the fog")
  tab.click("Go back")
  expect tab.is_visible("Collect blue top")
}

test "the street announces a bottle that was waiting, and not one that was just set down" {
  tab = open_tab("/")
  drive(tab, "G")
  expect tab.count(css(".find")) == 0
  drive(tab, "1 0")
  expect tab.has_text(css(".find"), "You found the gold top!")
  drive(tab, "B 2 0")
  expect tab.has_text(css(".find"), "You found both bottles!")
}

test "the exits are numbered clockwise from the road at the bottom" {
  set_time_limit(2m)
  tab = open_tab("/?district=clover&town=1")
  [back, left, ahead, right] = ["Go back", "Exit 1", "Exit 2", "Exit 3"].map(
    it => tab.bounding_box(it)
  ) else panic("there are four signs")
  expect left.x < ahead.x < right.x and ahead.y < left.y < back.y
}
