import test_tabs { BrowserTab, css, open_tab }
import ../rules/samples { churn_guess, clover_4, pyramid, souper_1, true_map }
import ../helpers { advice, checked, clear, corners, drive, give_up, headline, places, with_round }

with test_tabs

// The notebook's lines from this stop on, such as "2 Back Found gold Took gold".
fn lines_from(tab: BrowserTab, first: Size) -> List<Text> {
  List.filled_by(tab.count(css(".notebook li")) - first, index => {
    tab.texts(css(".notebook li:nth-child({first + index + 1}) :is(.stop, .how, .deed)")).join(" ")
  })
}

fn buttons(tab: BrowserTab) -> List<Text> { tab.texts(css(".crate button")) }

fn saved(tab: BrowserTab) -> Text? { tab.stored(:unsent, "round") }

test "Shift+G fetches where G does nothing, and neither Undo nor a reload takes it back" {
  tab = open_tab("/")
  tab.click("Add corner")
  drive(tab, "G 1")
  before = saved(tab)
  for key in ["g", "shift+b"] { tab.press(key) }
  expect saved(tab) == before and not tab.screen().contains("fetch")
  tab.press("shift+g")
  expect tab.is_visible("Fetched the gold top. That took 1 street.")
  for step in 0..3 {
    if step == 1 { tab.click("Undo") }
    if step == 2 { tab.reload() }
    expect lines_from(tab, 2) == ["2 Back Found gold Took gold"]
    expect buttons(tab) == ["Set down gold top", "Set down blue top"]
  }
}

test "Shift+B fetches the blue top, and does nothing while it's here" {
  tab = open_tab("/")
  drive(tab, "B")
  tab.press("shift+b")
  expect lines_from(tab, 0) == ["0 Set out Left blue"] and not tab.screen().contains("fetch")
  drive(tab, "1")
  tab.press("shift+b")
  expect lines_from(tab, 2) == ["2 Back Found blue Took blue"]
}

test "a fetch takes a street that's only on the map, and counts toward the proof and the score" {
  tab = with_round(:buttercup, 2, pyramid, "G 1 1")
  tab.click("Fetch gold top")
  expect lines_from(tab, 3) == ["3 Exit 1 Found gold Took gold"]
  tab.click("Hand in map")
  expect tab.is_visible("Your best here: 3 streets · Proved")
}

test "a fetch goes to where the bottle was found, though nothing has been merged" {
  tab = open_tab("/")
  drive(tab, "G 1 1 1 2")
  tab.click("Fetch gold top")
  expect lines_from(tab, 3) == ["3 Exit 1 Found gold", "4 Exit 2", "5 Back Found gold Took gold"]
}

test "the other bottle stays where it is" {
  tab = open_tab("/")
  drive(tab, "G B 2")
  tab.click("Fetch blue top")
  expect lines_from(tab, 2) == ["2 Back Found gold Found blue Took blue"]
  expect buttons(tab) == ["Collect gold top", "Set down blue top"]
}

test "where ways tie, the lowest exit is taken" {
  tab = with_round(:clover, 4, clover_4, "G 0 1 1")
  tab.click("Fetch gold top")
  expect lines_from(tab, 4) == ["4 Exit 1 Found gold Took gold"]
}

test "going back wins a tie, and a fetch that isn't the test drive drops the answer" {
  tab = with_round(:clover, 4, clover_4, "G 2 3 1 1 2 1 1 1 3")
  expect checked(tab) == "In doubt." and tab.count(css("#rival")) == 1
  tab.click("Fetch gold top")
  expect lines_from(tab, 10) == ["10 Back Found gold Took gold"]
  expect headline(tab) == "No loose ends!" and tab.count(css("#rival")) == 0
}

test "a fetch that begins the test drive keeps the answer, as those moves do by hand" {
  tab = with_round(:dairy, 12, true_map(:dairy, 12), "G 2 2 2 0 1 1 1 2 2 B 0 1 1 0 1 1 0 1")
  expect checked(tab) == "In doubt."
  if each(true, false) { tab.click("Fetch gold top") } else { drive(tab, "1 g") }
  expect tab.texts(css(".advice .done")) == ["Exit 1", "Collect gold"]
  tab.click("Drive it")
  expect headline(tab) == "The rival's picture is ruled out."
}

test "in a big town, each bottle is fetched by the map's shortest way" {
  tab = with_round(:souper, 1, souper_1, "G 2 2 B 1 2 1 1")
  tab.click("Fetch gold top")
  expect lines_from(tab, 7) == ["7 Exit 2 Found blue", "8 Exit 2", "9 Exit 1 Found gold Took gold"]
  expect tab.is_visible("Fetched the gold top. That took 3 streets.")
  tab.click("Fetch blue top")
  expect lines_from(tab, 10) == ["10 Back", "11 Exit 2 Found blue Took blue"]
  expect tab.is_visible("Fetched the blue top. That took 2 streets.")
}

test "the advice, the check and a fetch all set out from the first start that fits" {
  tab = with_round(:churn, 5, churn_guess, "G 1 B 1 2 2")
  expect advice(tab).contains("if you set out from B, and not from A")
  expect checked(tab) == "In doubt."
  expect tab.texts(css(".caption"))[0] == "Your map, setting out from road 2 of B"
  tab.click("Fetch gold top")
  expect tab.texts(css(".notebook .how"))[5..] == ["Back", "Exit 1"]
}

test "from past the edge of a full sheet, a fetch goes back along the trail" {
  set_time_limit(2m)
  tab = open_tab("/?district=souper&town=1")
  drive(tab, "G 1 2" + " 1".repeat(28))
  expect headline(tab) == "The sheet is full." and places(tab).ends_with("Z?????")
  tab.click("Fetch gold top")
  expect tab.texts(css(".notebook .how"))[31..].join(", ")
    == "Back, " + "Exit 2, ".repeat(28) + "Exit 1"
  expect tab.is_visible("Fetched the gold top. That took 30 streets.")
  expect tab.is_visible("You've drawn 26 corners, with 28 loose ends.")
}

test "a tab that missed another's move says so, and doesn't fetch" {
  tab = open_tab("/")
  other = open_tab("/", browser: "other")
  drive(tab, "G 1")
  drive(other, "G 1 1")
  tab.store(:unsent, "round", saved(other), is_heard: false)
  expect lines_from(tab, 1) == ["1 Exit 1"]
  tab.click("Fetch gold top")
  expect tab.is_visible("The round has changed in another tab.")
  expect tab.is_visible("Couldn't fetch the gold top.")
  expect saved(tab) == saved(other) and lines_from(tab, 2) == ["2 Exit 1"]
}

test "the streets that a wrong map cost are counted too" {
  tab = with_round(:buttercup, 5, pyramid, "G 1 1")
  tab.click("Fetch gold top")
  expect tab.is_visible("Fetched the gold top. That took 4 streets.")
  expect headline(tab) == "Something on your map is wrong."
}

test "Auto-pencil follows a fetch as it does by hand, even from off the edge of the map" {
  tabs = [open_tab("/"), open_tab("/", browser: "other")]
  for tab in tabs {
    drive(tab, "1 G 0 1")
    clear(tab)
  }

  tabs[0].click("Fetch gold top")
  drive(tabs[1], "0 2 g")
  expect saved(tabs[0]) == saved(tabs[1]) and corners(tabs[0]) == "AB"
}

test "a fetch works in a practice round, and when the round can't be saved" {
  tab = open_tab("/")
  give_up(tab)
  tab.visit("/?district=buttercup&town=2")
  tab.set_storage_full(each(false, true))
  drive(tab, "G 1")
  tab.click("Fetch gold top")
  expect tab.is_visible("Practice round") and lines_from(tab, 2) == ["2 Back Found gold Took gold"]
}

test "on a phone, a double click fetches the bottle and doesn't set it down again" {
  set_time_limit(2m)
  tab = open_tab("/")
  tab.resize(390, 800)
  drive(tab, "G 1")
  tab.double_click("Fetch gold top")
  expect lines_from(tab, 2) == ["2 Back Found gold Took gold"]
  expect not tab.overflows_horizontally(css("html"))
  drive(tab, "G")
  expect buttons(tab) == ["Collect gold top", "Set down blue top"]
}

test "How to play and the list of keys explain it" {
  tab = open_tab("/")
  tab.click("How to play")
  tab.click(css("summary"))
  expect tab.has_text(css("dialog ol"), "its button fetches it (Shift+G or Shift+B)")
  expect tab.is_visible("Fetch gold") and tab.is_visible("Fetch blue")
}
