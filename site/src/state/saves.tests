// What the page makes of the saves that it finds.
import test_tabs { BrowserTab, css, open_blank_tab, open_tab }
import ../helpers { drive, has_streets, map_first_town, places }

with test_tabs

// A round of Churn Lane 5, in the very words of the page that saved in `:local`.
fn earlier_round(outcome: Str) -> Text {
  `{"district":"churn","seed":5,"moves":[{"set_down":"gold"},{"drive":1}],"sheet":{"sketch":`
    + `{"ways":3,"corners":[[0,{"x":0,"y":0}],[1,{"x":-129.90381056766583,"y":-74.99999999999996}]],`
    + `"streets":{"ends":[[{"corner":0,"slot":1},{"corner":1,"slot":0}],`
    + `[{"corner":1,"slot":0},{"corner":0,"slot":1}]]}},"drives":1},"has_pencil":true,`
    + `"outcome":"`
    + outcome
    + `","refusals":[]}`
}

const earlier_scores = `{"best":[["souper",{"wrong_maps":0,"streets":0}]]}`

// A browser that an earlier page has saved in, with no page open yet.
fn after_earlier_page(round: Str, scores: Str) -> BrowserTab {
  tab = open_blank_tab()
  tab.store(:local, "round", round)
  tab.store(:local, "scores", scores)
  tab
}

fn bests(tab: BrowserTab) -> List<Text> {
  tab.click("New round")
  found = tab.texts(css(".districts li:has(.best) b, .districts .best"))
  tab.click("Stay here")
  found
}

test "an earlier page's round and scores open, and don't replace what's played since" {
  tab = after_earlier_page(earlier_round("foggy"), earlier_scores)
  tab.visit(each("/", "/?district=churn&town=5"))
  expect tab.is_visible("Churn Lane") and has_streets(tab, "A2-B1") and tab.is_visible("Left gold")
  drive(tab, "2")
  tab.reload()
  expect places(tab) == "ABC" and bests(tab) == ["The Pea-Souper", "Best: 0 streets"]
}

test "an earlier page's saves open even when there's no room to save them again" {
  tab = after_earlier_page(earlier_round("foggy"), earlier_scores)
  tab.set_storage_full(true)
  tab.visit("/")
  drive(tab, "2")
  expect places(tab) == "ABC" and bests(tab) == ["The Pea-Souper", "Best: 0 streets"]
}

test "a link asks before it replaces an earlier page's round" {
  tab = after_earlier_page(earlier_round("foggy"), earlier_scores)
  tab.visit("/?district=dairy&town=7")
  expect tab.is_visible("Your unfinished map of Churn Lane will be thrown away.")
}

// A browser with a best in Buttercup Close, and three streets driven in Churn Lane.
fn with_best_and_round() -> BrowserTab {
  tab = open_tab("/")
  map_first_town(tab)
  tab.click("Hand in map")
  tab.visit("/?district=churn&town=5")
  drive(tab, "G 1 2 1")
  tab
}

test "a round that's spoiled or unreadable gives way to the first town, and the best stays" {
  tab = with_best_and_round()
  round = tab.stored(:unsent, "round") else panic("the round is saved")
  tab.store(:unsent, "round", each(round.replace("churn", "clover"), "\{oops"), is_heard: false)
  tab.reload()
  expect tab.texts(css(".sheet h2")) == ["Buttercup Close"] and places(tab) == "A"
  expect bests(tab) == ["Buttercup Close", "Best: 5 streets"]
}
