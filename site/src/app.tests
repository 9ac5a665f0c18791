import json
import test_tabs { BrowserTab, css, open_tab }
import ./planning/district { District }
import ./rules/samples { played, two_corners }
import ./helpers {
  advice, checked, choose, corners, drive, has_streets, headline, join, map_first_town, places,
}

with test_tabs

test "the first round goes as README.md shows it" {
  tab = open_tab("/")
  drive(tab, "G 1 B 1 1 2")
  tab.click("Merge D and A")
  expect tab.texts(css(".choice:enabled b")) == ["A's exit 2, coming from B"]
  choose(tab, "A's exit 2, coming from B")
  expect headline(tab) == "Where do the loose ends lead?"
  drive(tab, "1")
  tab.click("Merge D and B")
  expect tab.count(css(".choice:enabled")) == 2
  choose(tab, "B's exit 1, coming from C")
  expect tab.is_visible("You've drawn 4 corners, with 2 loose ends.")
  join(tab, "C3-E3")
  expect checked(tab) == "Proved."
  tab.click("Hand in map")
  expect tab.is_visible("The fog lifts!") and tab.is_visible("Your best here: 5 streets · Proved")
}

test "the pencil and the notebook follow the cart" {
  tab = open_tab("/")
  expect corners(tab) == "A" and tab.count(css("#map .knob")) == 3
  drive(tab, "G 1 B 2 0 b 1")
  expect corners(tab) == "ABC" and places(tab) == "ABCBA"
  expect tab.count(css("#map .street-mark")) == 2 and tab.count(css("#map .knob")) == 5
  expect tab.texts(css(".notebook .how")) == ["Set out", "Exit 1", "Exit 2", "Back", "Exit 1"]
  expect tab.texts(css(".notebook .deed"))
    == ["Left gold", "Left blue", "Found blue", "Took blue", "Found gold"]
}

test "two tabs share a round, and neither can undo the other's work" {
  first = open_tab("/")
  second = open_tab("/")
  first.click("Add corner")
  expect first.is_enabled("Undo")
  drive(second, "1")
  expect corners(first) == "ABC" and places(first) == "AC" and first.is_disabled("Undo")
}

test "the tips follow the round" {
  tab = open_tab("/")
  expect advice(tab).starts_with("Map the neighborhood")
  drive(tab, "1")
  expect advice(tab).starts_with("Both bottles are on the cart.")
  drive(tab, "G 1")
  expect advice(tab).starts_with("Try going round the block.")
  drive(tab, "2 1")
  expect advice(tab).starts_with("You've drawn more corners than there are.")
  tab.click("How to play")
  expect tab.is_visible("How to map a fog")
  expect tab.has_text(css("dialog"), "even a true map can send it a longer way")
  tab.click("Back to the cart")
  expect tab.count(css("dialog")) == 0
}

test "the page fits a phone, in the fog and out of it" {
  set_time_limit(2m)
  tab = open_tab("/")
  tab.resize(360, 740)
  map_first_town(tab)
  expect not tab.overflows_horizontally(css("html"))
  tab.click("Hand in map")
  expect not tab.overflows_horizontally(css("html"))
}

test "a saved map whose street doesn't lead back is set aside" {
  tab = open_tab("/")
  drive(tab, "1")
  saved = tab.stored(:unsent, "round") else panic("the round is saved")
  street = `[{"corner":1,"slot":0},{"corner":0,"slot":1}]`
  expect saved.contains(street)
  tab.store(
    :unsent,
    "round",
    saved.replace(street, `[{"corner":1,"slot":0},{"corner":0,"slot":2}]`),
  )
  tab.reload()
  expect corners(tab) == "A" and places(tab) == "A"
}

test "the round goes on when it can't be saved" {
  tab = open_tab("/")
  tab.set_storage_full(true)
  map_first_town(tab)
  tab.click("Undo")
  expect tab.is_disabled("Hand in map")
  tab.click("Redo")
  tab.click("Hand in map")
  expect tab.is_visible("The fog lifts!")
}

test "random clicking breaks nothing" {
  set_time_limit(3m)
  tab = open_tab("/?district=clover&town=3")
  drive(tab, "G 1 B 1 1 2")
  tab.run_random_steps(150)
}

// Has `tab` miss what `other` does to the round, as a tab that's frozen would.
fn miss(tab: BrowserTab, other: BrowserTab) {
  tab.store(:unsent, "round", other.stored(:unsent, "round"), is_heard: false)
}

test "a tab that missed a change of district can't take an exit that the new one lacks" {
  tab = open_tab("/?district=clover&town=1")
  other = open_tab("/?district=churn&town=1", browser: "other")
  miss(tab, other)
  drive(tab, "3 1")
  expect has_streets(tab, "A2-B1") and places(tab) == "AB"
}

test "a tab that missed a new round can't bring its old sheet into it by Undo" {
  tab = open_tab("/?district=clover&town=1")
  drive(tab, "1 1")
  tab.click("Add corner")
  miss(tab, open_tab(each("/?district=churn&town=1", "/?district=clover&town=2"), browser: "other"))
  if each(true, false) {
    tab.click("Add corner")
    expect corners(tab) == "AB"
  }

  tab.click("Undo")
  expect corners(tab) == "A" and tab.is_disabled("Undo")
  expect tab.count(css("#map .knob")) == tab.count(css(".sign"))
}

// The steps that can't be undone. Some of them ask first.
type Step = drive | set_down | hand_in | clear | give_up | new_round | link

// Does all of a step but its last click, and returns what's left to click.
fn lead_up_to(tab: BrowserTab, step: Step, is_asked: Bool) -> Text {
  match step {
    :drive => "Exit 1"
    :set_down => "Set down gold top"
    :hand_in => "Hand in map"
    :clear => {
      if not is_asked { return "Clear" }
      tab.click("Clear")
      "Clear the map"
    }
    :give_up => {
      tab.click("Give up")
      "Lift the fog"
    }
    :new_round => {
      tab.click("New round")
      district = css(".districts b", text: "Clover Cross")
      if not is_asked { return district }
      tab.click(district)
      "Set out"
    }
    :link => {
      tab.visit("/?district=dairy&town=7")
      "Set out"
    }
  }
}

test "a step that can't be undone is only taken in the round that the player was shown" {
  set_time_limit(2m)
  step = each(Step.all)
  is_blank = step is :clear | :new_round and each(true, false)
  tab = open_tab("/")
  shown = played(:buttercup, 2, two_corners, "")
  if not is_blank { tab.store(:unsent, "round", json.encode(shown)) }
  last_click = lead_up_to(tab, step, not is_blank)

  // Another tab starts again, here or elsewhere. This one misses that, or has a question open.
  (district, seed) = each((shown.district, 2), (shown.district, 3), (District.churn, 2))
  later = played(district, seed, "A1-A2 A3-B1 B2-B3", "1 2")
  is_heard = tab.count(css("dialog")) > 0 and not is_blank and each(true, false)
  tab.store(:unsent, "round", json.encode(later), is_heard: is_heard)
  tab.click(last_click)
  expect tab.stored(:unsent, "round") == json.encode(later)
}
