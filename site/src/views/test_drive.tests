import test_tabs { BrowserTab, css, open_tab }
import ../planning/district { District }
import ../rules/samples { churn_guess, pyramid, true_map }
import ../helpers { advice, checked, draw_map, drive, headline, places, with_round }

with test_tabs

fn steps(tab: BrowserTab) -> List<Text> { tab.texts(css(".advice li")) }

// The step that's marked in the list, and the button that's marked in the street.
fn marked(tab: BrowserTab) -> List<Text> {
  tab.texts(css(".advice [aria-current=step]")) + tab.texts(css(".street .next"))
}

fn driven(tab: BrowserTab) -> List<Text> { tab.texts(css(".notebook .how"))[1..] }

test "Drive it makes ordinary moves, and rules out the picture that's wrong" {
  (town, outcome, next_answer) = each(
    (
      2,
      "The rival's picture is ruled out. You found no bottle, as your map expected. There may be other rivals.",
      "In doubt.",
    ),
    (
      5,
      "Your map's picture is ruled out. You found the gold top, as the rival expected. Your map may still fit from another start.",
      "Can't be right.",
    ),
  )

  tab = with_round(:buttercup, town, pyramid, "")
  tab.click("Check my map")
  expect steps(tab) == ["Set down gold", "Exit 2", "Exit 2"]
  expect tab.texts(css(".expected"))
    == ["At the last stop, your map expects no bottle, and the rival expects the gold top."]
  tab.click("Drive it")
  expect advice(tab) == outcome and driven(tab) == ["Exit 2", "Exit 2"]
  expect marked(tab).is_empty() and not tab.is_visible("Drive it")
  tab.click("Check again")
  expect headline(tab) == next_answer
}

test "by hand, the next step is marked, and Drive it does the rest" {
  tab = with_round(:buttercup, 2, pyramid, "")
  tab.click("Check my map")
  expect marked(tab) == ["Set down gold", "Set down gold top"]
  drive(tab, "G")
  tab.click("Tidy")
  expect marked(tab) == ["Exit 2", "2"] and tab.count(css(".advice .done")) == 1
  drive(tab, "2")
  expect marked(tab) == ["Exit 2", "2"] and tab.count(css(".advice .done")) == 2
  if each(true, false) { drive(tab, "2") } else { tab.click("Drive it") }
  expect headline(tab) == "The rival's picture is ruled out."
  expect driven(tab) == ["Exit 2", "Exit 2"]
  drive(tab, "0")
  expect headline(tab) == "No loose ends!"
}

test "a drive stops early at what neither picture expects" {
  tab = with_round(:churn, 5, churn_guess, "G 1 B")
  tab.click("Check my map")
  expect steps(tab).size == 2
  tab.click("Drive it")
  expect headline(tab) == "Both pictures are ruled out." and driven(tab).size == 2
  expect tab.is_visible("Check again")
}

test "a double click on Check again doesn't drive" {
  set_time_limit(2m)
  tab = with_round(:buttercup, 2, pyramid, "")
  tab.click("Check my map")
  tab.double_click("Drive it")
  expect headline(tab) == "The rival's picture is ruled out."
  tab.double_click("Check again")
  expect headline(tab) == "In doubt." and driven(tab).size == 2
}

test "any other move drops the drive" {
  tab = with_round(:buttercup, 2, pyramid, "")
  tab.click("Check my map")
  drive(tab, each("1", "B", "G 1", "G g"))
  before = tab.stored(:unsent, "round")
  tab.press("d")
  expect steps(tab).is_empty() and marked(tab).is_empty() and headline(tab) == "No loose ends!"
  expect tab.stored(:unsent, "round") == before
}

test "the keyboard checks, drives and checks again" {
  tab = with_round(:buttercup, 2, pyramid, "")
  tab.press_in("Check my map", "enter")
  for key in ["tab", "enter"] { tab.press(key) }
  expect headline(tab) == "The rival's picture is ruled out." and tab.is_focused(css(".advice"))
  for key in ["tab", "enter"] { tab.press(key) }
  expect headline(tab) == "In doubt."
  tab.press("d")
  expect headline(tab) == "The rival's picture is ruled out."
}

test "a drive isn't made once another tab has moved, whether or not this one has heard" {
  is_heard = each(true, false)
  tab = open_tab("/")
  other = open_tab("/", browser: if is_heard { "tab" } else { "other" })
  draw_map(tab, pyramid)
  if not is_heard { other.store(:unsent, "round", tab.stored(:unsent, "round")) }
  expect checked(tab) == "In doubt."
  drive(other, "1")
  if not is_heard {
    tab.store(:unsent, "round", other.stored(:unsent, "round"), is_heard: false)
    tab.click("Drive it")
  }

  expect not tab.is_visible("Drive it") and places(tab) == "AC"
  expect tab.count(css(".notebook .deed")) == 0
}

test "test drives prove the true map of each district's town 1" {
  set_time_limit(3m)
  district = each(District.all)
  tab = with_round(district, 1, true_map(district, 1), "")
  while checked(tab) == "In doubt." {
    tab.click("Drive it")
    expect headline(tab) == "The rival's picture is ruled out." and driven(tab).size <= 150
  }

  expect headline(tab) == "Proved."
  streets_driven = driven(tab).size
  tab.click("Hand in map")
  expect tab.is_visible("Your best here: {streets_driven} streets · Proved")
}
