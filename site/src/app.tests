import test_tabs { css, open_blank_tab, open_tab, role, wait }
import ./helpers {
  advice, choose, corners, drive, has_streets, join, loose_end, map_first_town, places, street,
}

with test_tabs

// The first town is a wheel: any three turns the same way go round a block.

test "a bottle that's set down is left behind, found again and collected" {
  tab = open_tab("/")
  tab.click("Set down gold top")
  expect tab.count(css(".ahead .top-gold")) == 1 and tab.count(css(".driver .top-gold")) == 0
  tab.click("Exit 1")
  expect tab.is_disabled("The gold top is out in the fog") and tab.count(css(".ahead .bottle")) == 0
  tab.click("Exit 1")
  tab.click("Exit 1")
  expect tab.count(css(".ahead .top-gold")) == 1
  tab.click("Collect gold top")
  expect tab.count(css(".ahead .bottle")) == 0 and tab.count(css(".driver .loaded")) == 2
}

test "going back returns to the bottle, even after a reload" {
  tab = open_tab("/")
  tab.click("Set down blue top")
  tab.click("Exit 2")
  tab.reload()
  expect tab.is_disabled("The blue top is out in the fog")
  tab.click("Go back")
  expect tab.is_visible("Collect blue top")
}

test "the pencil and the notebook follow the cart" {
  tab = open_tab("/")
  expect corners(tab) == "A" and tab.count(css("#map .knob")) == 3
  drive(tab, "G 1 B 2 0 b 1")
  expect corners(tab) == "ABC" and places(tab) == "ABCBA"
  expect tab.count(css("#map .street-mark")) == 2 and tab.count(css("#map .knob")) == 5
  expect tab.texts(css(".notebook .how")) == ["Set out", "Exit 1", "Exit 2", "Back", "Exit 1"]
  expect tab.texts(css(".notebook .deed"))
    == ["Left gold", "Left blue", "Found blue", "Took blue", "Found gold"]
}

test "a map is drawn by hand, and the notebook follows it" {
  tab = open_tab("/")
  tab.click("Auto-pencil")
  drive(tab, "1 2")
  expect corners(tab) == "A" and places(tab) == "A??"
  expect advice(tab).starts_with("You're off the edge of your map.")
  tab.click(loose_end("A2"))
  tab.click("Draw a new corner")
  tab.click("Add corner")
  tab.click(loose_end("B3"))
  tab.click(loose_end("C2"))
  expect has_streets(tab, "A2-B1 B3-C2") and places(tab) == "ABC"
}

test "picking a loose end twice, or canceling, draws nothing" {
  tab = open_tab("/")
  join(tab, "A1-A1")
  tab.click(loose_end("A2"))
  tab.click("Cancel")
  tab.click(loose_end("A3"))
  expect has_streets(tab, "") and tab.is_disabled("Undo")
  tab.click(loose_end("A1"))
  expect has_streets(tab, "A1-A3")
}

test "a loose end isn't still picked once the cart has driven down it" {
  tab = open_tab("/")
  tab.click(loose_end("A2"))
  expect tab.count(css("[aria-pressed=true]")) == 1
  drive(tab, "1")
  expect tab.count(css("[aria-pressed=true]")) == 0 and not tab.is_visible("Draw a new corner")
}

test "streets and corners are rubbed out, but the start stays" {
  tab = open_tab("/")
  drive(tab, "1 1 1")
  tab.press_in(street("C2-D1"), "space")
  tab.click("Rub out")
  expect has_streets(tab, "A2-B1 B2-C1") and places(tab) == "ABC?"
  tab.click("Corner B")
  tab.click("Rub out")
  expect has_streets(tab, "") and corners(tab) == "ACD"
  tab.click("Corner A")
  expect not tab.is_visible("Rub out")
}

test "a cleared sheet can be penciled in again" {
  tab = open_tab("/")
  drive(tab, "2 1")
  tab.click("Clear")
  expect corners(tab) == "A"
  tab.click("Pencil in my trail")
  expect has_streets(tab, "A3-B1 B2-C1") and places(tab) == "ABC"
}

test "Undo takes back an edit, and keeps what was driven since" {
  tab = open_tab("/")
  join(tab, "A2-A3")
  drive(tab, "1 1")
  expect places(tab) == "AAB"
  tab.click("Undo")
  expect has_streets(tab, "A2-B1 B2-C1") and places(tab) == "ABC" and tab.is_disabled("Undo")
  tab.click("Redo")
  expect has_streets(tab, "A2-A3 A1-B1") and places(tab) == "AAB"
}

test "two tabs share a round, and neither can undo the other's work" {
  first = open_tab("/")
  second = open_tab("/")
  first.click("Add corner")
  expect first.is_enabled("Undo")
  drive(second, "1")
  expect corners(first) == "ABC" and places(first) == "AC" and first.is_disabled("Undo")
}

test "finding a bottle offers a merge, and the other bottle settles which way round" {
  tab = open_tab("/")
  drive(tab, "G 1 B 1 1")
  expect advice(tab)
    == "A loop has closed! You left the gold top at A and found it at D, so they're the same corner."
  tab.click("Merge D and A")
  expect tab.texts(css(".choice b"))
    == ["A's exit 2, coming from B", "A's street to B", "A's exit 1, coming from B"]
  expect tab.texts(css(".choice small"))
    == ["Fits your notebook", "Ruled out: no blue top at stop 2", "Fits your notebook"]
  expect tab.has_text(css("dialog"), "More than one way fits")
  tab.click("Keep exploring")
  expect corners(tab) == "ABCD"

  // The other exit finds no blue top, so it isn't the street to B.
  drive(tab, "2")
  tab.click("Merge D and A")
  expect tab.texts(css(".choice small"))[2] == "Ruled out: no blue top at stop 4"
  expect tab.count(css(".choice:disabled")) == 2 and tab.has_text(css("dialog"), "Only one way")
  choose(tab, "A's exit 2, coming from B")
  expect has_streets(tab, "A2-B1 B2-C1 A1-C2 A3-E1") and places(tab) == "ABCAE"
  expect tab.count(css("dialog")) == 0
}

test "a way round that leaves a find unexplained says what else it would take" {
  tab = open_tab("/")
  drive(tab, "G 1 B 1 1 1")
  tab.click("Merge D and A")
  verdicts = tab.texts(css(".choice small"))
  expect verdicts[0] == "Fits your notebook" and verdicts[2] == "Fits, if E is B too"
}

test "a wrong guess is caught by a bottle that isn't there, and can be undone" {
  tab = open_tab("/")
  drive(tab, "G 1 B 1 1")
  tab.click("Merge D and A")
  choose(tab, "A's exit 1, coming from B")
  expect tab.count(css(".notebook .clash")) == 0
  drive(tab, "2")
  expect advice(tab).contains("It leads to the blue top at stop 4, but that bottle wasn't there.")
  expect tab.texts(css(".notebook .clash .stop")) == ["4"]
  tab.click("Undo")
  expect places(tab) == "ABCDE" and tab.is_visible("Merge D and A")
}

test "picking two corners asks how to merge them, and Escape leaves them be" {
  tab = open_tab("/")
  drive(tab, "G 1 1")
  tab.click("Corner A")
  tab.click("Corner C")
  expect tab.is_visible("If C is A, which way round is it?")
  expect tab.has_text(css("dialog"), "No way fits.")
  expect tab.texts(css(".choice small"))[1] == "The streets can't lie that way"
  tab.press("escape")
  expect tab.count(css("dialog")) == 0 and corners(tab) == "ABC" and tab.is_disabled("Undo")
}

test "a question about a corner goes away when another tab rubs that corner out" {
  first = open_tab("/")
  second = open_tab("/")
  drive(first, "G 1 1 1")
  first.click("Merge D and A")
  second.click("Clear")
  expect first.count(css("dialog")) == 0 and corners(first) == "A"
}

test "dragging a loose end draws a street to another, or to a new corner" {
  tab = open_tab("/")
  tab.drag(loose_end("A2"), loose_end("A3"))
  expect has_streets(tab, "A2-A3") and tab.count(css("[aria-pressed=true]")) == 0
  wait(1s)
  tab.hover(loose_end("A1"))
  tab.pointer_down()
  tab.point_at(css(".paper"), 100.0, 400.0)
  tab.pointer_up()
  expect has_streets(tab, "A2-A3 A1-B1")
}

test "a dragged corner lands under the pointer, and one dropped on another asks to merge" {
  tab = open_tab("/")
  drive(tab, "1 1")
  wait(1s)
  sheet = tab.bounding_box(css(".paper"))
  tab.hover("Corner C")
  tab.pointer_down()
  tab.point_at(css(".paper"), 120.0, 90.0)
  held = tab.bounding_box("Corner C")
  expect (held.x + held.width / 2.0).is_near(sheet.x + 120.0, 1.0)
  expect (held.y + held.height / 2.0).is_near(sheet.y + 90.0, 1.0)
  tab.pointer_up()
  expect has_streets(tab, "A2-B1 B2-C1") and tab.is_enabled("Undo")
  wait(1s)
  tab.drag("Corner C", "Corner B")
  expect tab.is_visible("If C is B, which way round is it?")
}

test "a corner still follows the pointer when the map is zoomed in" {
  tab = open_tab("/")
  tab.click("Zoom in")
  wait(1s)
  sheet = tab.bounding_box(css(".paper"))
  tab.hover("Corner A")
  tab.pointer_down()
  tab.point_at(css(".paper"), 200.0, 150.0)
  held = tab.bounding_box("Corner A")
  expect (held.x + held.width / 2.0).is_near(sheet.x + 200.0, 1.0)
  expect (held.y + held.height / 2.0).is_near(sheet.y + 150.0, 1.0)
}

test "clicking blank paper puts down what was picked" {
  tab = open_tab("/")
  tab.click("Corner A")
  expect tab.count(css("[aria-pressed=true]")) == 1
  tab.point_at(css(".paper"), 60.0, 60.0)
  tab.pointer_down()
  tab.pointer_up()
  expect tab.count(css("[aria-pressed=true]")) == 0
}

test "a drag that the browser cancels draws nothing" {
  tab = open_blank_tab()
  tab.add_touch_screen()
  tab.visit("/")
  tab.finger_down(loose_end("A1"), 30.0, 40.0)
  tab.finger_move(css(".paper"), 100.0, 400.0)
  expect tab.count(css(".stroke")) == 1
  tab.cancel_touch()
  expect tab.count(css(".stroke")) == 0 and corners(tab) == "A"
  tab.tap("Corner A")
  expect tab.count(css("[aria-pressed=true]")) == 1
}

test "a true map lifts the fog, and it stays lifted" {
  tab = open_tab("/")
  expect tab.texts(css(".tally")) == ["You've drawn 1 corner, with 3 loose ends."]
  expect tab.is_disabled("Hand in map")
  map_first_town(tab)
  expect tab.texts(css(".tally")) == ["You've drawn 4 corners, with 0 loose ends."]
  tab.click("Hand in map")
  expect tab.is_focused(css("h2", text: "The fog lifts!"))
  tab.reload()
  expect tab.is_visible("The fog lifts!") and tab.texts(css(".verdict dd"))[..2] == ["5", "0"]
}

test "a wrong map is refused, counted once, and can be put right" {
  tab = open_tab("/")
  tab.click("Add corner")
  join(tab, "A1-B1 A2-B3 A3-B2")
  tab.click("Hand in map")
  expect tab.texts(css(".refusal"))
    == ["The fog stays. There are more corners out there than on your map."]
  tab.click("Tidy")
  expect tab.is_disabled("Hand in map")
  tab.click("Clear")
  expect tab.count(css(".refusal")) == 0

  // This is the wheel, with D at its hub, and it's drawn without driving a yard.
  for _ in 0..3 { tab.click("Add corner") }
  join(tab, "D2-C3 D3-A1 D1-B2 C1-B1 A2-C2 B3-A3")
  tab.click("Hand in map")
  expect tab.is_visible("The fog lifts!") and tab.texts(css(".verdict dd"))[..2] == ["0", "1"]
}

test "giving up asks first" {
  tab = open_tab("/")
  tab.click("Give up")
  tab.click("Cancel")
  expect tab.is_visible("Exit 1")
  tab.click("Give up")
  tab.click("Lift the fog")
  expect tab.is_visible("The sun does it for you") and not tab.is_visible("Exit 1")
}

test "the real town is lettered as the map is, with the bottles where they were left" {
  tab = open_tab("/")
  map_first_town(tab)
  expect tab.count(css(".town")) == 0
  tab.click("Hand in map")
  expect tab.texts(css(".signpost")).sorted() == ["A", "B", "C", "E"]
  expect tab.count(css(".asphalt path")) == 6 and tab.count(css(".left-out")) == 1
  wait(20s)
  expect tab.count(css(".left-out")) == 2
  tab.click("Replay my drive")
  expect tab.count(css(".left-out")) == 1
}

test "after giving up, a corner that was drawn twice shows both its letters" {
  tab = open_tab("/")
  drive(tab, "1 1 1")
  tab.click("Give up")
  tab.click("Lift the fog")
  expect tab.texts(css(".signpost")).sorted() == ["AD", "B", "C"]
}

test "a mapped district keeps its best score, and leads on to the next" {
  tab = open_tab("/")
  map_first_town(tab)
  tab.click("Hand in map")
  expect tab.is_visible("Your best here: 5 streets")
  tab.click("On to Churn Lane")
  expect tab.texts(css(".briefing")) == ["6 three-way corners."]
  expect corners(tab) == "A" and places(tab) == "A" and tab.is_disabled("Undo")
  expect tab.is_visible("Set down gold top") and tab.is_visible("Set down blue top")
  tab.click("New round")
  expect tab.texts(css(".districts .best")) == ["Best: 5 streets"]
}

test "giving up earns no score" {
  tab = open_tab("/")
  tab.click("Give up")
  tab.click("Lift the fog")
  expect tab.count(css(".best")) == 0 and not tab.is_visible("On to Churn Lane")
  tab.click("Another round here")
  expect tab.texts(css(".briefing")) == ["4 three-way corners."]
}

test "an unfinished map is only thrown away after asking" {
  tab = open_tab("/")
  drive(tab, "1")
  for answer in ["Cancel", "Set out"] {
    expect corners(tab) == "AB" and not tab.is_visible("Exit 3")
    tab.click("New round")
    tab.click(css(".districts b", text: "Clover Cross"))
    tab.click(role(:button, answer))
  }

  expect corners(tab) == "A" and tab.is_visible("Exit 3") and tab.count(css("#map .knob")) == 4
}

test "a shared link opens the same town, in the fog" {
  tab = open_tab("/?district=dairy&town=77")
  expect tab.texts(css(".sheet h2")) == ["Dairy Hill"]
  drive(tab, "1 2")
  tab.reload()
  expect corners(tab) == "ABC" and tab.count(css("dialog")) == 0
  tab.click("Give up")
  tab.click("Lift the fog")
  tab.click("Dare a friend")
  expect tab.copied() is some(link) and link.ends_with("/?district=dairy&town=77")
}

test "a link asks before it replaces a round, and a broken one does nothing" {
  tab = open_tab("/")
  drive(tab, "1")
  tab.visit("/?district=dairy&town=77")
  tab.click("Cancel")
  tab.visit("/?district=dairy&town=-4")
  expect tab.is_visible("That link doesn't lead to a town.") and corners(tab) == "AB"
}

test "the keys drive, handle the bottles, merge and undo" {
  tab = open_tab("/")
  for key in ["g", "1", "b", "3", "1", "g", "1", "2", "r"] { tab.press(key) }
  expect tab.texts(css(".notebook .how"))
    == ["Set out", "Exit 1", "Exit 1", "Exit 1", "Exit 2", "Back"]
  expect tab.texts(css(".notebook .deed")) == ["Left gold", "Left blue", "Found gold", "Found gold"]
  tab.press("m")
  tab.press("1")
  choose(tab, "A's exit 2, coming from B")
  expect places(tab) == "ABCAEA"
  tab.press("ctrl+z")
  expect places(tab) == "ABCDED"
  tab.click("Corner E")
  tab.press("delete")
  expect places(tab) == "ABCD?D"
}

test "a key that's held down drives one street" {
  tab = open_tab("/")
  tab.key_down("1")
  tab.key_repeat("1")
  tab.key_up("1")
  expect places(tab) == "AB"
}

test "the street announces a bottle that was waiting, and not one that was just set down" {
  tab = open_tab("/")
  drive(tab, "G")
  expect tab.count(css(".find")) == 0
  drive(tab, "1 0")
  expect tab.has_text(css(".find"), "You found the gold top!")
  drive(tab, "B 2 0")
  expect tab.has_text(css(".find"), "You found both bottles!")
}

test "the tips follow the round" {
  tab = open_tab("/")
  expect advice(tab).starts_with("Map the neighborhood")
  drive(tab, "1")
  expect advice(tab).starts_with("Both bottles are on the cart.")
  drive(tab, "G 1")
  expect advice(tab).starts_with("Try going round the block.")
  drive(tab, "2 1")
  expect advice(tab).starts_with("You've drawn more corners than there are.")
  tab.click("How to play")
  expect tab.is_visible("How to map a fog")
  tab.click("Back to the cart")
  expect tab.count(css("dialog")) == 0
}

test "the page fits a phone, in the fog and out of it" {
  tab = open_tab("/")
  tab.resize(360, 740)
  map_first_town(tab)
  expect not tab.overflows_horizontally(css("html"))
  tab.click("Hand in map")
  expect not tab.overflows_horizontally(css("html"))
}
