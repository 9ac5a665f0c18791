import test_tabs { BrowserTab, css, open_tab, wait }
import ../rules/samples { two_corners }
import ../shapes/point { Point }
import ../helpers { choose, clear, corners, drive, join, map_first_town, pick }

with test_tabs

test "a true map lifts the fog, and it stays lifted" {
  tab = open_tab("/")
  expect tab.texts(css(".tally")) == ["You've drawn 1 corner, with 3 loose ends."]
  expect tab.is_disabled("Hand in map")
  map_first_town(tab)
  expect tab.texts(css(".tally")) == ["You've drawn 4 corners, with 0 loose ends."]
  tab.click("Hand in map")
  expect tab.is_focused(css("h2", text: "The fog lifts!"))
  tab.reload()
  expect tab.is_visible("The fog lifts!") and tab.texts(css(".verdict dd"))[..2] == ["5", "0"]
}

test "a wrong map is refused, counted once, and can be put right" {
  tab = open_tab("/")
  tab.click("Add corner")
  join(tab, two_corners)
  tab.click("Hand in map")
  expect tab.texts(css(".refusal"))
    == ["The fog stays. There are more corners out there than on your map."]
  tab.click("Tidy")
  expect tab.is_disabled("Hand in map")
  clear(tab)
  expect tab.count(css(".refusal")) == 0

  // This is the pyramid, with D at its tip, and it's drawn without driving a yard.
  for _ in 0..3 { tab.click("Add corner") }
  join(tab, "D2-C3 D3-A1 D1-B2 C1-B1 A2-C2 B3-A3")
  tab.click("Hand in map")
  expect tab.is_visible("The fog lifts!") and tab.texts(css(".verdict dd"))[..2] == ["0", "1"]
  expect tab.is_visible("Your best here: 0 streets, 1 wrong map · Not proved")
}

test "a wrong map that's merged again under other letters is known to be the same one" {
  tab = open_tab("/")
  drive(tab, "1 1")
  join(tab, "A1-A3")
  for corner in ["Corner C", "Corner B"] { pick(tab, corner) }
  choose(tab, "B's exit 1, coming from C")
  tab.click("Hand in map")
  expect corners(tab) == "AB"
  tab.click("Undo")
  for corner in ["Corner B", "Corner C"] { pick(tab, corner) }
  choose(tab, "C's exit 1, coming from B")
  expect corners(tab) == "AC" and tab.is_disabled("Hand in map")
  expect tab.texts(css(".refusal"))
    == ["The fog stays. There are more corners out there than on your map."]
}

test "giving up asks first" {
  tab = open_tab("/")
  tab.click("Give up")
  tab.click("Cancel")
  expect tab.is_visible("Exit 1")
  tab.click("Give up")
  tab.click("Lift the fog")
  expect tab.is_visible("The sun does it for you") and not tab.is_visible("Exit 1")
}

test "the real town is lettered as the map is, with the bottles where they were left" {
  tab = open_tab("/")
  map_first_town(tab)
  expect tab.count(css(".town")) == 0
  tab.click("Hand in map")
  expect tab.texts(css(".signpost")).sorted() == ["A", "B", "C", "E"]
  expect tab.count(css(".asphalt path")) == 6 and tab.count(css(".left-out")) == 1
  wait(20s)
  expect tab.count(css(".left-out")) == 2
  tab.click("Replay my drive")
  expect tab.count(css(".left-out")) == 1
}

test "after giving up, a corner that was drawn twice shows both its letters" {
  tab = open_tab("/")
  drive(tab, "1 1 1")
  tab.click("Give up")
  tab.click("Lift the fog")
  expect tab.texts(css(".signpost")).sorted() == ["AD", "B", "C"]
}

// Where an element's transform puts it.
fn position(tab: BrowserTab, target: Str) -> Point? {
  transform = try tab.attribute(target, "transform")
  (x, y) = (try transform.strip_prefix("translate(")).cut(')').0.cut(' ')
  Point { x: try x.to_float(), y: try (try y).to_float() }
}

// The letter of the real corner that an element is at, if it's at one.
fn corner_of(tab: BrowserTab, target: Str) -> Text? {
  place = try position(tab, target)
  tab.texts(css(".signpost")).first_where(name => {
    position(tab, css(".signpost", text: name)) is some(post) and post.distance_to(place) < 45.0
  })
}

test "the replay passes the corners in the notebook's order, and leaves the bottles at theirs" {
  set_time_limit(2m)
  tab = open_tab("/")
  map_first_town(tab)
  tab.click("Hand in map")
  var passed = Text("")
  for _ in 0..90 {
    if corner_of(tab, css(".replayed")) is some(name) and not passed.ends_with(name) {
      passed.add(name)
    }

    wait(150ms)
  }

  expect passed == "ABCAEB"
  expect corner_of(tab, css(".left-out.gold")) == "A"
    and corner_of(tab, css(".left-out.blue")) == "B"
}
