import test_tabs { css, open_blank_tab, open_tab, wait }
import ../helpers {
  advice, choose, clear, corners, drive, gap, has_streets, join, loose_end, nearest_corner, pick,
  places, street,
}

with test_tabs

test "a map is drawn by hand, and the notebook follows it" {
  tab = open_tab("/")
  tab.click("Auto-pencil")
  drive(tab, "1 2")
  expect corners(tab) == "A" and places(tab) == "A??"
  expect advice(tab).starts_with("You're off the edge of your map.")
  pick(tab, loose_end("A2"))
  tab.click("Draw a new corner")
  tab.click("Add corner")
  pick(tab, loose_end("B3"))
  pick(tab, loose_end("C2"))
  expect has_streets(tab, "A2-B1 B3-C2") and places(tab) == "ABC"
}

test "picking a loose end twice, or canceling, draws nothing" {
  tab = open_tab("/")
  join(tab, "A1-A1")
  pick(tab, loose_end("A2"))
  tab.click("Cancel")
  pick(tab, loose_end("A3"))
  expect has_streets(tab, "") and tab.is_disabled("Undo")
  pick(tab, loose_end("A1"))
  expect has_streets(tab, "A1-A3")
}

test "a loose end isn't still picked once the cart has driven down it" {
  tab = open_tab("/")
  pick(tab, loose_end("A2"))
  expect tab.count(css("[aria-pressed=true]")) == 1
  drive(tab, "1")
  expect tab.count(css("[aria-pressed=true]")) == 0 and not tab.is_visible("Draw a new corner")
}

test "streets and corners are rubbed out, but the start stays" {
  tab = open_tab("/")
  drive(tab, "1 1 1")
  tab.press_in(street("C2-D1"), "space")
  tab.click("Rub out")
  expect has_streets(tab, "A2-B1 B2-C1") and places(tab) == "ABC?"
  pick(tab, "Corner B")
  tab.click("Rub out")
  expect has_streets(tab, "") and corners(tab) == "ACD"
  pick(tab, "Corner A")
  expect not tab.is_visible("Rub out")
}

test "a cleared sheet can be penciled in again" {
  tab = open_tab("/")
  drive(tab, "2 1")
  clear(tab)
  expect corners(tab) == "A"
  tab.click("Pencil in my trail")
  expect has_streets(tab, "A3-B1 B2-C1") and places(tab) == "ABC"
}

test "a trail that's penciled in again gets new corners, past the one that was rubbed out" {
  tab = open_tab("/?district=buttercup&town=1")
  drive(tab, "1 1 1")
  pick(tab, "Corner B")
  tab.click("Rub out")
  expect places(tab) == "A???"
  tab.click("Pencil in my trail")
  expect places(tab) == "ABEF" and tab.is_visible("You've drawn 6 corners, with 10 loose ends.")
}

test "Undo takes back an edit, and keeps what was driven since" {
  tab = open_tab("/")
  join(tab, "A2-A3")
  drive(tab, "1 1")
  expect places(tab) == "AAB"
  tab.click("Undo")
  expect has_streets(tab, "A2-B1 B2-C1") and places(tab) == "ABC" and tab.is_disabled("Undo")
  tab.click("Redo")
  expect has_streets(tab, "A2-A3 A1-B1") and places(tab) == "AAB"
}

test "Undo is forgotten at a reload, and the map is kept" {
  tab = open_tab("/")
  join(tab, "A2-A3")
  expect tab.is_enabled("Undo")
  tab.reload()
  expect has_streets(tab, "A2-A3") and tab.is_disabled("Undo")
}

test "dragging a loose end draws a street to another, or to a new corner" {
  set_time_limit(2m)
  tab = open_tab("/")
  tab.drag(loose_end("A2"), loose_end("A3"))
  expect has_streets(tab, "A2-A3") and tab.count(css("[aria-pressed=true]")) == 0
  wait(1s)
  tab.hover(loose_end("A1"))
  tab.pointer_down()
  tab.point_at(css(".paper"), 100.0, 400.0)
  tab.pointer_up()
  expect has_streets(tab, "A2-A3 A1-B1")
}

test "a dragged corner lands under the pointer, and one dropped on another asks to merge" {
  set_time_limit(2m)
  tab = open_tab("/")
  drive(tab, "1 1")
  wait(1s)
  sheet = tab.bounding_box(css(".paper"))
  tab.hover("Corner C")
  tab.pointer_down()
  tab.point_at(css(".paper"), 120.0, 90.0)
  held = tab.bounding_box("Corner C")
  expect (held.x + held.width / 2.0).is_near(sheet.x + 120.0, 1.0)
  expect (held.y + held.height / 2.0).is_near(sheet.y + 90.0, 1.0)
  tab.pointer_up()
  expect has_streets(tab, "A2-B1 B2-C1") and tab.is_enabled("Undo")
  wait(1s)
  dropped = tab.attribute(css("[aria-label='Corner C'] > g"), "transform")
  tab.click("Undo")
  wait(1s)
  expect tab.attribute(css("[aria-label='Corner C'] > g"), "transform") != dropped
  tab.click("Redo")
  tab.reload()
  expect tab.attribute(css("[aria-label='Corner C'] > g"), "transform") == dropped
  tab.drag("Corner C", "Corner B")
  expect tab.is_visible("If C is B, which way round is it?")
}

test "a drag that's let go outside the sheet still ends" {
  set_time_limit(2m)
  tab = open_tab("/")
  tab.hover("Corner A")
  tab.pointer_down()
  tab.point_at(css(".street"), 20.0, 20.0)
  tab.pointer_up()
  expect tab.is_enabled("Undo")
}

test "a corner still follows the pointer when the map is zoomed in" {
  set_time_limit(2m)
  tab = open_tab("/")
  tab.click("Zoom in")
  wait(1s)
  sheet = tab.bounding_box(css(".paper"))
  tab.hover("Corner A")
  tab.pointer_down()
  tab.point_at(css(".paper"), 200.0, 150.0)
  held = tab.bounding_box("Corner A")
  expect (held.x + held.width / 2.0).is_near(sheet.x + 200.0, 1.0)
  expect (held.y + held.height / 2.0).is_near(sheet.y + 150.0, 1.0)
}

test "clicking blank paper puts down what was picked" {
  set_time_limit(2m)
  tab = open_tab("/")
  pick(tab, "Corner A")
  expect tab.count(css("[aria-pressed=true]")) == 1
  tab.point_at(css(".paper"), 60.0, 60.0)
  tab.pointer_down()
  tab.pointer_up()
  expect tab.count(css("[aria-pressed=true]")) == 0
}

test "a drag that the browser cancels draws nothing" {
  set_time_limit(2m)
  tab = open_blank_tab()
  tab.add_touch_screen()
  tab.visit("/")
  tab.finger_down(loose_end("A1"), 30.0, 40.0)
  tab.finger_move(css(".paper"), 100.0, 400.0)
  expect tab.count(css(".stroke")) == 1
  tab.cancel_touch()
  expect tab.count(css(".stroke")) == 0 and corners(tab) == "A"
  tab.tap("Corner A")
  expect tab.count(css("[aria-pressed=true]")) == 1
}

test "the cart, its exits and the bottles are drawn at the right corners" {
  set_time_limit(2m)
  tab = open_tab("/")
  drive(tab, "1 G 2 B 1 0")
  wait(1s)
  expect nearest_corner(tab, "#map", ".top-gold") == "B"
  expect nearest_corner(tab, "#map", ".top-blue") == "C"
  expect nearest_corner(tab, "#map", ".token") == "C"

  // The cart came back from D, so exit 2 is the street to B and exit 1 is the loose end.
  (one, two) = (css(".exit-number", text: "1"), css(".exit-number", text: "2"))
  expect gap(tab, two, "Corner B") < gap(tab, one, "Corner B")
  expect gap(tab, one, loose_end("C3")) < gap(tab, two, loose_end("C3"))
  expect gap(tab, css("#map .token"), "Corner D") < gap(tab, "Corner C", "Corner D")
}

test "a full sheet stops the pencil, and a merge makes room to go on" {
  set_time_limit(2m)
  tab = open_tab("/")
  for _ in 0..27 { tab.press("1") }
  expect corners(tab).size == 26 and places(tab).ends_with("XYZ??")
  expect advice(tab).starts_with("The sheet is full.") and tab.is_disabled("Add corner")
  pick(tab, "Corner D")
  pick(tab, "Corner A")
  choose(tab, "A's exit 2, coming from B")
  expect corners(tab) == "ABC" and places(tab).ends_with("ABCA")
}

test "Escape abandons a drag" {
  set_time_limit(2m)
  tab = open_tab("/")
  tab.hover(loose_end("A1"))
  tab.pointer_down()
  tab.point_at(css(".paper"), 100.0, 400.0)
  tab.press("escape")
  tab.pointer_up()
  expect corners(tab) == "A" and tab.count(css("[aria-pressed=true]")) == 0
}
