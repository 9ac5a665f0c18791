// What the page makes of the saves that it finds.
import json
import test_tabs { BrowserTab, TabStorageArea, css, open_blank_tab, open_tab, wait }
import ../helpers { bests, drive, has_streets, map_first_town, places }

with test_tabs

// A round of Churn Lane 5, in the very words of the page that saved in `:local`.
fn earlier_round(outcome: Str) -> Text {
  `{"district":"churn","seed":5,"moves":[{"set_down":"gold"},{"drive":1}],"sheet":{"sketch":`
    + `{"ways":3,"corners":[[0,{"x":0,"y":0}],[1,{"x":-129.90381056766583,"y":-74.99999999999996}]],`
    + `"streets":{"ends":[[{"corner":0,"slot":1},{"corner":1,"slot":0}],`
    + `[{"corner":1,"slot":0},{"corner":0,"slot":1}]]}},"drives":1},"has_pencil":true,`
    + `"outcome":"`
    + outcome
    + `","refusals":[]}`
}

const earlier_scores = `{"best":[["souper",{"wrong_maps":0,"streets":0}]]}`

// A browser that an earlier page has saved in, with no page open yet.
fn after_earlier_page(round: Str, scores: Str) -> BrowserTab {
  tab = open_blank_tab()
  tab.store(:local, "round", round)
  tab.store(:local, "scores", scores)
  tab
}

const round_notice = "Your saved round couldn't be read."
const scores_notice = "Your best scores couldn't be read."

// The newest comes first.
fn notices(tab: BrowserTab) -> List<Text> {
  tab.texts(css(".toast")).map(it => it.replace(" ×", ""))
}

test "an earlier page's round and scores open, and don't replace what's played since" {
  tab = after_earlier_page(earlier_round("foggy"), earlier_scores)
  tab.visit(each("/", "/?district=churn&town=5"))
  expect tab.is_visible("Churn Lane") and has_streets(tab, "A2-B1") and tab.is_visible("Left gold")
  drive(tab, "2")
  tab.reload()
  expect places(tab) == "ABC" and bests(tab) == ["The Pea-Souper", "Best: 0 streets · Not proved"]
}

test "playing on in a tab with the earlier page is reported once, and replaces nothing" {
  tab = after_earlier_page(earlier_round("foggy"), earlier_scores)
  tab.visit("/")
  drive(tab, "2")
  tab.reload()
  expect notices(tab).is_empty()
  tab.store(:local, "round", earlier_round("gave_up"))
  tab.reload()
  expect notices(tab)
    == ["What you played in a tab with an older version of this page wasn't kept."]
  tab.reload()
  expect notices(tab).is_empty() and places(tab) == "ABC"
}

test "an earlier page's saves open even when there's no room to save them again" {
  tab = after_earlier_page(earlier_round("foggy"), earlier_scores)
  tab.set_storage_full(true)
  tab.visit("/")
  drive(tab, "2")
  expect places(tab) == "ABC" and bests(tab) == ["The Pea-Souper", "Best: 0 streets · Not proved"]
}

test "a link asks before it replaces an earlier page's round" {
  tab = after_earlier_page(earlier_round("foggy"), earlier_scores)
  tab.visit("/?district=dairy&town=7")
  expect tab.is_visible("Your unfinished map of Churn Lane will be thrown away.")
}

// A browser with a best in Buttercup Close, and three streets driven in Churn Lane.
fn with_best_and_round() -> BrowserTab {
  tab = open_tab("/")
  map_first_town(tab)
  tab.click("Hand in map")
  tab.visit("/?district=churn&town=5")
  drive(tab, "G 1 2 1")
  tab
}

test "a round that's spoiled or unreadable gives way to the first town, and the best stays" {
  tab = with_best_and_round()
  round = tab.stored(:unsent, "round") else panic("the round is saved")
  tab.store(:unsent, "round", each(round.replace("churn", "clover"), "\{oops"), is_heard: false)
  tab.reload()
  expect tab.texts(css(".sheet h2")) == ["Buttercup Close"] and places(tab) == "A"
  expect notices(tab) == [round_notice]
    and bests(tab) == ["Buttercup Close", "Best: 5 streets · Proved"]
  drive(tab, "1")
  tab.reload()
  expect places(tab) == "AB" and notices(tab).is_empty()
}

test "each save that can't be read has its own notice, and the other is kept" {
  (round_reads, scores_read) = (each(true, false), each(true, false))
  area = each(TabStorageArea.local, TabStorageArea.unsent)
  tab = open_tab("/")
  tab.store(area, "round", if round_reads { earlier_round("foggy") } else { "\{oops" })
  tab.store(area, "scores", if scores_read { earlier_scores } else { "[]" })

  // A link saves its own round at once, in place of one that can't be read.
  tab.visit(each("/", "/?district=churn&town=5"))
  wait(1m)
  expect notices(tab) == match (round_reads, scores_read) {
    (true, true) => List<Text>()
    (false, true) => [round_notice]
    (true, false) => [scores_notice]
    (false, false) => [scores_notice, round_notice]
  }

  expect places(tab) == if round_reads { "AB" } else { "A" }
  expect bests(tab).has("Best: 0 streets · Not proved") == scores_read
}

test "a round that can't be read doesn't bring back the earlier page's" {
  tab = after_earlier_page(earlier_round("foggy"), earlier_scores)
  tab.visit("/")
  tab.store(:unsent, "round", "\{oops")
  tab.reload()
  expect tab.is_visible("Buttercup Close") and notices(tab) == [round_notice]
}

test "an open page keeps its round and its scores if their saves are spoiled meanwhile" {
  tab = after_earlier_page(json.encode(Game(:buttercup, 2)), earlier_scores)
  tab.visit("/")
  map_first_town(tab)
  is_heard = each(true, false)
  for key in ["round", "scores"] { tab.store(:unsent, key, "\{oops", is_heard: is_heard) }
  tab.click("Hand in map")
  tab.reload()
  expect tab.is_visible("The fog lifts!") and notices(tab).is_empty()
  expect bests(tab) == [
    "Buttercup Close",
    "Best: 5 streets · Proved",
    "The Pea-Souper",
    "Best: 0 streets · Not proved",
  ]
}

test "the earlier page's town is seen if its round was over, and its scores stay as they were" {
  outcome = each("gave_up", "mapped", "foggy")
  tab = after_earlier_page(earlier_round(outcome), earlier_scores)
  if each(true, false) {
    tab.visit("/")
    expect tab.is_visible("The sun does it for you") == (outcome == "gave_up")
    expect tab.is_visible("The fog lifts!") == (outcome == "mapped")
    tab.reload()
    expect not tab.is_visible("Practice round")
  }

  tab.visit("/?district=churn&town=5")
  expect tab.count(css("dialog")) == 0 and tab.is_visible("Practice round") == (outcome != "foggy")
  expect bests(tab) == ["The Pea-Souper", "Best: 0 streets · Not proved"]
  tab.visit("/?district=souper&town=5")
  expect not tab.is_visible("Practice round")
}

test "a list of seen towns that can't be read has a notice, and costs nothing else" {
  tab = with_best_and_round()
  tab.store(:unsent, "seen", "\{oops")
  tab.reload()
  expect notices(tab) == ["The list of towns that you've seen couldn't be read."]
  expect places(tab) == "ABCD" and bests(tab) == ["Buttercup Close", "Best: 5 streets · Proved"]
}
