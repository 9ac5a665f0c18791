import test_tabs { BrowserTab, css, open_tab }
import ./helpers { advice, corners, drive, has_streets, map_first_town, places }

with test_tabs

test "the pencil and the notebook follow the cart" {
  tab = open_tab("/")
  expect corners(tab) == "A" and tab.count(css("#map .knob")) == 3
  drive(tab, "G 1 B 2 0 b 1")
  expect corners(tab) == "ABC" and places(tab) == "ABCBA"
  expect tab.count(css("#map .street-mark")) == 2 and tab.count(css("#map .knob")) == 5
  expect tab.texts(css(".notebook .how")) == ["Set out", "Exit 1", "Exit 2", "Back", "Exit 1"]
  expect tab.texts(css(".notebook .deed"))
    == ["Left gold", "Left blue", "Found blue", "Took blue", "Found gold"]
}

test "two tabs share a round, and neither can undo the other's work" {
  first = open_tab("/")
  second = open_tab("/")
  first.click("Add corner")
  expect first.is_enabled("Undo")
  drive(second, "1")
  expect corners(first) == "ABC" and places(first) == "AC" and first.is_disabled("Undo")
}

test "the tips follow the round" {
  tab = open_tab("/")
  expect advice(tab).starts_with("Map the neighborhood")
  drive(tab, "1")
  expect advice(tab).starts_with("Both bottles are on the cart.")
  drive(tab, "G 1")
  expect advice(tab).starts_with("Try going round the block.")
  drive(tab, "2 1")
  expect advice(tab).starts_with("You've drawn more corners than there are.")
  tab.click("How to play")
  expect tab.is_visible("How to map a fog")
  tab.click("Back to the cart")
  expect tab.count(css("dialog")) == 0
}

test "the page fits a phone, in the fog and out of it" {
  set_time_limit(2m)
  tab = open_tab("/")
  tab.resize(360, 740)
  map_first_town(tab)
  expect not tab.overflows_horizontally(css("html"))
  tab.click("Hand in map")
  expect not tab.overflows_horizontally(css("html"))
}

test "a saved map whose street doesn't lead back is set aside" {
  tab = open_tab("/")
  drive(tab, "1")
  saved = tab.stored(:local, "round") else panic("the round is saved")
  street = `[{"corner":1,"slot":0},{"corner":0,"slot":1}]`
  expect saved.contains(street)
  tab.store(:local, "round", saved.replace(street, `[{"corner":1,"slot":0},{"corner":0,"slot":2}]`))
  tab.reload()
  expect corners(tab) == "A" and places(tab) == "A"
}

test "the round goes on when it can't be saved" {
  tab = open_tab("/")
  tab.set_storage_full(true)
  map_first_town(tab)
  tab.click("Undo")
  expect tab.is_disabled("Hand in map")
  tab.click("Redo")
  tab.click("Hand in map")
  expect tab.is_visible("The fog lifts!")
}

test "random clicking breaks nothing" {
  set_time_limit(3m)
  tab = open_tab("/?district=clover&town=3")
  drive(tab, "G 1 B 1 1 2")
  tab.run_random_steps(150)
}

// Has `tab` miss what `other` does to the round, as a tab that's frozen would.
fn miss(tab: BrowserTab, other: BrowserTab) {
  tab.store(:local, "round", other.stored(:local, "round"), is_heard: false)
}

test "a tab that missed a change of district can't take an exit that the new one lacks" {
  tab = open_tab("/?district=clover&town=1")
  other = open_tab("/?district=churn&town=1", browser: "other")
  miss(tab, other)
  drive(tab, "3 1")
  expect has_streets(tab, "A2-B1") and places(tab) == "AB"
}

test "a tab that missed a new round can't bring its old sheet into it by Undo" {
  tab = open_tab("/?district=clover&town=1")
  drive(tab, "1 1")
  tab.click("Add corner")
  miss(tab, open_tab(each("/?district=churn&town=1", "/?district=clover&town=2"), browser: "other"))
  if each(true, false) {
    tab.click("Add corner")
    expect corners(tab) == "AB"
  }

  tab.click("Undo")
  expect corners(tab) == "A" and tab.is_disabled("Undo")
  expect tab.count(css("#map .knob")) == tab.count(css(".sign"))
}
