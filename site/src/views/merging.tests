import test_tabs { BrowserTab, css, open_tab }
import ../rules/samples { sketch_of }
import ../helpers { advice, choose, clear, corners, drive, has_streets, join, pick, places }

with test_tabs

test "finding a bottle offers a merge, and the other bottle settles which way round" {
  tab = open_tab("/")
  drive(tab, "G 1 B 1 1")
  expect advice(tab)
    == "A loop has closed! You left the gold top at A and found it at D, so they're the same corner."
  tab.click("Merge D and A")
  expect tab.texts(css(".choice b"))
    == ["A's exit 2, coming from B", "A's street to B", "A's exit 1, coming from B"]
  expect tab.texts(css(".choice small"))
    == ["Fits your notebook", "Ruled out: no blue top at stop 2", "Fits your notebook"]
  expect tab.has_text(css("dialog"), "More than one way fits")
  tab.click("Keep exploring")
  expect corners(tab) == "ABCD"

  // The other exit finds no blue top, so it isn't the street to B.
  drive(tab, "2")
  tab.click("Merge D and A")
  expect tab.texts(css(".choice small"))[2] == "Ruled out: no blue top at stop 4"
  expect tab.count(css(".choice:disabled")) == 2 and tab.has_text(css("dialog"), "Only one way")
  choose(tab, "A's exit 2, coming from B")
  expect has_streets(tab, "A2-B1 B2-C1 A1-C2 A3-E1") and places(tab) == "ABCAE"
  expect tab.count(css("dialog")) == 0
}

test "a way round that leaves a find unexplained says what else it would take" {
  tab = open_tab("/")
  drive(tab, "G 1 B 1 1 1")
  tab.click("Merge D and A")
  verdicts = tab.texts(css(".choice small"))
  expect tab.texts(css(".choice:nth-child(1) .letter")).sorted() == ["A", "B", "C"]
  expect tab.texts(css(".choice:nth-child(3) .letter")).sorted() == ["A", "B", "C", "E"]
  expect verdicts[0] == "Fits your notebook" and verdicts[2] == "Fits, if E is B too"
}

// The ways round that can be taken.
fn fitting(tab: BrowserTab) -> List<Text> { tab.texts(css(".choice:enabled b")) }

fn verdict(tab: BrowserTab, way: Str) -> Text {
  at = tab.texts(css(".choice b")).find(way) else panic("there's no such way round")
  tab.texts(css(".choice small"))[at]
}

test "a way round is ruled out if another find then can't be merged" {
  tab = open_tab("/?district=buttercup&town=1")
  drive(tab, "G 1 2 B 2 2 1 2")
  tab.click("Merge C and A")
  expect fitting(tab) == ["A's exit 1, coming from B"]
  expect verdict(tab, "A's exit 2, coming from B") == "Ruled out: E must be A too, but can't be"
  expect tab.is_visible("Only one way fits what you've seen.")
}

test "driving on settles the question" {
  tab = open_tab("/?district=churn&town=5")
  drive(tab, "G 1 B 1")
  tab.click("Merge C and A")
  expect fitting(tab).size == 2
  tab.click("Keep exploring")
  drive(tab, "1 2 1 1")
  tab.click("Merge C and A")
  expect fitting(tab) == ["A's exit 2, coming from B"]
}

test "a way round is ruled out if the next find can be merged, but a later one then can't" {
  tab = open_tab("/?district=dairy&town=14")
  drive(tab, "G 1 B 1 2 2 2 2 1 1 1")
  tab.click("Merge G and B")
  expect fitting(tab) == ["B's exit 1, coming from C"]
  expect verdict(tab, "B's street to C") == "Ruled out: H must be A too, but can't be"
}

test "where two ways are left, the page still says so" {
  tab = open_tab("/?district=clover&town=1")
  drive(tab, "G 1 B 2 2 2 1 1 3 2 1 3")
  tab.click("Merge D and A")
  expect fitting(tab).sorted() == ["A's exit 1, coming from B", "A's exit 2, coming from B"]
  expect verdict(tab, "A's exit 3, coming from B").starts_with("Ruled out")
  expect tab.has_text(css("dialog"), "More than one way fits")

  // Taking a way leaves its "if" for the player to merge.
  expect verdict(tab, "A's exit 1, coming from B").starts_with("Fits, if")
  choose(tab, "A's exit 1, coming from B")
  expect advice(tab).starts_with("A loop has closed!")
}

test "a wrong guess is caught by a bottle that isn't there, and can be undone" {
  tab = open_tab("/")
  drive(tab, "G 1 B 1 1")
  tab.click("Merge D and A")
  choose(tab, "A's exit 1, coming from B")
  expect tab.count(css(".notebook .clash")) == 0
  drive(tab, "2")
  expect advice(tab).contains("It leads to the blue top at stop 4, but that bottle wasn't there.")
  expect tab.texts(css(".notebook .clash .stop")) == ["4"]
  tab.click("Undo")
  expect places(tab) == "ABCDE" and tab.is_visible("Merge D and A")
}

test "picking two corners asks how to merge them, and Escape leaves them be" {
  tab = open_tab("/")
  drive(tab, "G 1 1")
  pick(tab, "Corner A")
  pick(tab, "Corner C")
  expect tab.is_visible("If C is A, which way round is it?")
  expect tab.has_text(css("dialog"), "No way fits.")
  expect tab.texts(css(".choice small"))[1] == "The streets can't lie that way"
  tab.press("escape")
  expect tab.count(css("dialog")) == 0 and corners(tab) == "ABC" and tab.is_disabled("Undo")
}

test "a question about a corner goes away when another tab rubs that corner out" {
  first = open_tab("/")
  second = open_tab("/")
  drive(first, "G 1 1 1")
  first.click("Merge D and A")
  clear(second)
  expect first.count(css("dialog")) == 0 and corners(first) == "A"
}

test "a merge that swallows both of its corners can still be shown and chosen" {
  tab = open_tab("/")
  drive(tab, "1 1 1 2 2 1 2 1 2")
  pick(tab, "Corner C")
  pick(tab, "Corner B")
  choose(tab, "B's street to A")
  expect corners(tab) == "AEFGHIJ" and places(tab) == "AAAAEFGHIJ"
}

test "where two streets join the same corners, the ways round still have different names" {
  tab = open_tab("/?district=clover&town=3")
  drive(tab, "1")
  join(tab, "A4-B2")
  drive(tab, "2")
  pick(tab, "Corner C")
  pick(tab, "Corner A")
  expect tab.texts(css(".choice:enabled b"))
    == ["A's exit 1, coming from B (road 1)", "A's exit 1, coming from B (road 3)"]
}

test "no two roads of a corner are ever given the same name" (picks: List<(u8, u8)>) {
  var sketch = sketch_of(each(3, 4), 3, "")
  for (a, b) in picks[..min(picks.size, 6)] {
    loose = sketch.loose_ends()
    if loose.is_empty() { break }
    _ = sketch.join(loose[a % loose.size], loose[b % loose.size])
    for corner, _ in sketch.corners {
      names = exits_of(corner, sketch.ways).map(road => describe(sketch, road))
      expect Set.of(names).size == sketch.ways
    }
  }
}
