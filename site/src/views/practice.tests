import test_tabs { BrowserTab, css, open_tab }
import ../rules/samples { pyramid, ring }
import ../helpers { bests, drive, give_up, join }

with test_tabs

// Drives to and fro this many times, and then draws these streets and hands them in.
fn hand_in(tab: BrowserTab, streets: Str, drives: Int) {
  if tab.is_checked("Auto-pencil") { tab.click("Auto-pencil") }
  drive(tab, "0 ".repeat(drives))
  for _ in 0..3 { tab.click("Add corner") }
  join(tab, streets)
  tab.click("Hand in map")
}

fn is_practice(tab: BrowserTab) -> Bool { tab.is_visible("Practice round") }

test "a town that was given up is only for practice, even after another round and a reload" {
  tab = open_tab("/")
  expect not is_practice(tab)
  give_up(tab)
  expect not is_practice(tab)
  tab.click("New round")
  tab.click(css(".districts b", text: "Churn Lane"))
  tab.reload()
  expect not is_practice(tab)
  tab.visit("/?district=buttercup&town=2")
  note = "Practice round You've seen this town before, so it can't earn a best score."
  expect tab.texts(css(".practice")) == [note]
  hand_in(tab, pyramid, 0)
  tab.reload()
  expect tab.is_visible("The fog lifts!") and tab.texts(css(".verdict dd")) == ["0", "0"]
  expect tab.texts(css(".practice")) == [note] and bests(tab).is_empty()
}

test "only a town's first true map counts toward the best" {
  set_time_limit(2m)
  tab = open_tab("/")
  hand_in(tab, pyramid, 20)
  expect not is_practice(tab)
  tab.reload()
  expect not is_practice(tab) and tab.is_visible("Your best here: 20 streets · Not proved")
  tab.visit("/?district=buttercup&town=2")
  hand_in(tab, pyramid, 12)
  expect is_practice(tab) and tab.texts(css(".verdict dd")) == ["12", "0"]
  expect tab.is_visible("Your best here: 20 streets · Not proved")
  tab.visit("/?district=buttercup&town=3")
  hand_in(tab, ring, 15)
  expect not is_practice(tab) and tab.is_visible("Your best here: 15 streets · Not proved")
}

test "a wrong map or a round that's thrown away doesn't make a town seen" {
  tab = open_tab("/")
  hand_in(tab, ring, 0)
  expect tab.count(css(".refusal")) == 1 and not is_practice(tab)
  tab.visit("/?district=churn&town=2")
  tab.click("Set out")
  give_up(tab)
  tab.visit("/?district=buttercup&town=2")
  hand_in(tab, pyramid, 1)
  expect not is_practice(tab) and tab.is_visible("Your best here: 1 street · Not proved")
}

test "a practice round counts its wrong maps, and says what it is when it's given up" {
  tab = open_tab("/")
  give_up(tab)
  tab.visit("/?district=buttercup&town=2")
  hand_in(tab, ring, 2)
  give_up(tab)
  expect is_practice(tab) and tab.texts(css(".verdict dd")) == ["2", "1"]
}

test "a town that's seen in one tab is seen in another, even one that missed it" {
  is_heard = each(true, false)
  tab = open_tab("/")
  other = open_tab("/", browser: if is_heard { "tab" } else { "other" })
  give_up(other)
  other.visit("/?district=buttercup&town=2")
  if not is_heard {
    tab.store(:unsent, "seen", other.stored(:unsent, "seen"), is_heard: false)
  }

  expect is_practice(tab) == is_heard
  drive(tab, "G")
  expect is_practice(tab)
  hand_in(tab, pyramid, 0)
  expect is_practice(tab) and tab.is_visible("The fog lifts!") and bests(tab).is_empty()
}

test "a town stays seen when the round and the scores can't be read" {
  tab = open_tab("/")
  give_up(tab)
  for key in ["round", "scores"] { tab.store(:unsent, key, "\{oops") }
  tab.reload()
  expect is_practice(tab)
  hand_in(tab, pyramid, 0)
  expect tab.is_visible("The fog lifts!") and tab.count(css(".best")) == 0
}
