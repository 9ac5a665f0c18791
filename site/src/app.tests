import test_tabs { css, open_tab }

with test_tabs

// The first town is a wheel: any three turns the same way go round a block.

test "a bottle that's set down is left behind, found again and collected" {
  tab = open_tab("/")
  tab.click("Set down gold top")
  expect tab.count(css(".ahead .top-gold")) == 1 and tab.count(css(".driver .top-gold")) == 0
  tab.click("Exit 1")
  expect tab.is_disabled("The gold top is out in the fog") and tab.count(css(".ahead .bottle")) == 0
  tab.click("Exit 1")
  tab.click("Exit 1")
  expect tab.count(css(".ahead .top-gold")) == 1
  tab.click("Collect gold top")
  expect tab.count(css(".ahead .bottle")) == 0 and tab.count(css(".driver .loaded")) == 2
}

test "going back returns to the bottle, even after a reload" {
  tab = open_tab("/")
  tab.click("Set down blue top")
  tab.click("Exit 2")
  tab.reload()
  expect tab.is_disabled("The blue top is out in the fog")
  tab.click("Go back")
  expect tab.is_visible("Collect blue top")
}
