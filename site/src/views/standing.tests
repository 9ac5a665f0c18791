// Whether a win is proved, at the round's end and among the bests.
import test_tabs { BrowserTab, css, open_tab }
import ../rules/samples { churn_2, pyramid, ring, two_corners }
import ../helpers { bests, clear, draw_map, drive, give_up }

with test_tabs

fn standing(tab: BrowserTab) -> List<Text> { tab.texts(css(".standing b")) }

fn win(tab: BrowserTab, town: Int, moves: Str, map: Str) {
  tab.visit("/?district=buttercup&town={town}")
  draw_map(tab, map)
  drive(tab, moves)
  tab.click("Hand in map")
}

test "bests go by wrong maps, then by proof, and then by streets" {
  set_time_limit(2m)
  tab = open_tab("/")
  tab.store(:unsent, "scores", `{"best":[["buttercup",{"wrong_maps":0,"streets":0}]]}`)
  tab.reload()
  expect bests(tab) == ["Buttercup Close", "Best: 0 streets · Not proved"]
  win(tab, 4, "G 1 1 1", pyramid)
  tab.reload()
  expect standing(tab) == ["Proved"] and tab.is_visible("Your best here: 3 streets · Proved")
  win(tab, 6, "", pyramid)
  tab.reload()
  expect standing(tab) == ["Not proved"] and tab.is_visible("Your best here: 3 streets · Proved")
  win(tab, 5, "", pyramid)
  clear(tab)
  draw_map(tab, ring)
  tab.click("Hand in map")
  expect standing(tab) == ["Proved"] and tab.texts(css(".verdict dd")) == ["0", "1"]
  expect tab.is_visible("Your best here: 3 streets · Proved")
  win(tab, 3, "G 1 1", ring)
  expect bests(tab) == ["Buttercup Close", "Best: 2 streets · Proved"]
}

test "a guess that wins after two wrong maps isn't proved" {
  set_time_limit(2m)
  tab = open_tab("/")
  for wrong in [churn_2, two_corners] {
    draw_map(tab, wrong)
    tab.click("Hand in map")
    clear(tab)
  }

  draw_map(tab, pyramid)
  tab.click("Hand in map")
  expect tab.is_visible("Your best here: 0 streets, 2 wrong maps · Not proved")
}

test "a practice round can be proved, and changes no best" {
  tab = open_tab("/")
  win(tab, 2, "", pyramid)
  win(tab, 2, "G 1 1 1", pyramid)
  expect tab.is_visible("Practice round") and standing(tab) == ["Proved"]
  expect bests(tab) == ["Buttercup Close", "Best: 0 streets · Not proved"]
}

test "a round that's given up has no map to call proved" {
  tab = open_tab("/")
  draw_map(tab, pyramid)
  drive(tab, "G 1 1 1")
  give_up(tab)
  expect standing(tab).is_empty()
}

test "a win that an older page saved isn't proved, as its score isn't" {
  tab = open_tab("/")
  win(tab, 2, "G 1 1 1", pyramid)
  round = tab.stored(:unsent, "round") else panic("the round is saved")
  tab.store(:unsent, "round", round.replace(`,"standing":"proved"`, ""))
  tab.reload()
  expect standing(tab) == ["Not proved"]
}
