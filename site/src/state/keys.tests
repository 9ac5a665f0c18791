import test_tabs { css, open_tab, wait }
import ../helpers { choose, corners, drive, has_streets, join, loose_end, pick, places, street }

with test_tabs

test "the keys drive, handle the bottles, merge and undo" {
  tab = open_tab("/")
  for key in ["g", "1", "b", "3", "1", "g", "1", "2", "r"] { tab.press(key) }
  expect tab.texts(css(".notebook .how"))
    == ["Set out", "Exit 1", "Exit 1", "Exit 1", "Exit 2", "Back"]
  expect tab.texts(css(".notebook .deed")) == ["Left gold", "Left blue", "Found gold", "Found gold"]
  tab.press("m")
  tab.press("1")
  choose(tab, "A's exit 2, coming from B")
  expect places(tab) == "ABCAEA"
  tab.press("ctrl+z")
  expect places(tab) == "ABCDED"
  pick(tab, "Corner E")
  tab.press("delete")
  expect places(tab) == "ABCD?D"
}

test "Backspace rubs out the picked corner, and Undo brings it back" {
  tab = open_tab("/?district=buttercup&town=1")
  tab.click("Add corner")
  pick(tab, "Corner B")
  tab.press("backspace")
  expect corners(tab) == "A"
  tab.click("Undo")
  tab.press("backspace")
  expect corners(tab) == "AB"
  pick(tab, "Corner A")
  tab.press("backspace")
  expect corners(tab) == "AB"
}

test "either key that may be marked delete does what Rub out does, whatever is picked" {
  key = each("delete", "backspace")
  (mark, left, streets) = each(
    ("Corner A", "ABC", "A2-B1 B2-C1"),
    ("Corner B", "AC", ""),
    (street("A2-B1"), "ABC", "B2-C1"),
    (loose_end("C2"), "ABC", "A2-B1 B2-C1"),
  )

  tab = open_tab("/")
  drive(tab, "1 1")
  tab.press_in(mark, "enter")
  tab.press(key)
  expect corners(tab) == left and has_streets(tab, streets)
}

test "both of those keys are in the list of keys" {
  tab = open_tab("/")
  tab.click("How to play")
  tab.click("Keyboard")
  expect tab.texts(css("dialog kbd")).has(each("Delete", "Backspace"))
}

test "a key that's held down drives one street" {
  tab = open_tab("/")
  tab.key_down("1")
  tab.key_repeat("1")
  tab.key_up("1")
  expect places(tab) == "AB"
}

test "a picked corner is moved from the keyboard, and Undo moves it back" {
  (key, place) = each(
    ("shift+left", "-40.0 0.0"),
    ("shift+right", "40.0 0.0"),
    ("shift+up", "0.0 -40.0"),
    ("shift+down", "0.0 40.0"),
  )

  tab = open_tab("/")
  corner = css("[aria-label='Corner A'] > g")
  tab.press(key)
  expect tab.is_disabled("Undo")
  tab.press_in("Corner A", "enter")
  tab.press(key)
  tab.press(key)
  tab.press("ctrl+z")
  wait(1s)
  expect tab.attribute(corner, "transform") == "translate({place})"
}

test "Undo goes back 200 steps, and no further" {
  set_time_limit(2m)
  tab = open_tab("/?district=buttercup&town=1")
  tab.press_in("Corner A", "enter")
  for _ in 0..201 { tab.press("shift+right") }
  for _ in 0..199 { tab.press("ctrl+z") }
  tab.click("Undo")
  wait(1s)
  expect tab.is_disabled("Undo")
  expect tab.attribute(css("[aria-label='Corner A'] > g"), "transform") == "translate(40.0 0.0)"
}

// All that a drag can do on the sheet.
type Drag = join | extend | merge | move

test "whatever a drag does, the keyboard does too" {
  tab = open_tab("/")
  tab.press("1")
  match each(Drag.all) {
    :join => {
      join(tab, "A1-B2")
      expect has_streets(tab, "A1-B2 A2-B1")
    }
    :extend => {
      tab.press_in(loose_end("A1"), "enter")
      tab.press_in("Draw a new corner", "enter")
      expect has_streets(tab, "A1-C1 A2-B1")
    }
    :merge => {
      for corner in ["Corner B", "Corner A"] { tab.press_in(corner, "enter") }
      tab.press_in(css(".choice:first-child"), "enter")
      expect corners(tab) == "A"
    }
    :move => {
      before = tab.stored(:unsent, "round")
      tab.press_in("Corner B", "enter")
      tab.press("shift+down")
      expect tab.stored(:unsent, "round") != before and has_streets(tab, "A2-B1")
    }
  }
}
