import json
import test_tabs { BrowserTab, css, open_tab }
import ../planning/district { District }
import ../planning/plan { plan_town }
import ../rules/samples { played, tour, true_map }
import ../rules/streets { Exit }
import ../helpers { drive }

with test_tabs

test "a bottle that's set down is left behind, found again and collected" {
  tab = open_tab("/")
  tab.click("Set down gold top")
  expect tab.count(css(".ahead .top-gold")) == 1 and tab.count(css(".driver .top-gold")) == 0
  tab.click("Exit 1")
  expect tab.texts(css(".away")) == ["Fetch gold top"] and tab.count(css(".ahead .bottle")) == 0
  tab.click("Exit 1")
  tab.click("Exit 1")
  expect tab.count(css(".ahead .top-gold")) == 1
  tab.click("Collect gold top")
  expect tab.count(css(".ahead .bottle")) == 0 and tab.count(css(".driver .loaded")) == 2
}

test "going back returns to the bottle, even after a reload" {
  tab = open_tab("/")
  tab.click("Set down blue top")
  tab.click("Exit 2")
  tab.reload()
  expect tab.texts(css(".away")) == ["Fetch blue top"]
  tab.click("Go back")
  expect tab.is_visible("Collect blue top")
}

test "the street announces a bottle that was waiting, and not one that was just set down" {
  tab = open_tab("/")
  drive(tab, "G")
  expect tab.count(css(".find")) == 0
  drive(tab, "1 0")
  expect tab.has_text(css(".find"), "You found the gold top!")
  drive(tab, "B 2 0")
  expect tab.has_text(css(".find"), "You found both bottles!")
}

test "the exits are numbered clockwise from the road at the bottom" {
  set_time_limit(2m)
  tab = open_tab("/?district=clover&town=1")
  [back, left, ahead, right] = ["Go back", "Exit 1", "Exit 2", "Exit 3"].map(
    it => tab.bounding_box(it)
  ) else panic("there are four signs")
  expect left.x < ahead.x < right.x and ahead.y < left.y < back.y
}

// A test can't list an element's attributes, so these are the ones that might change how it looks.
const attributes: List<Text> = """
  class style id hidden disabled title aria-label href transform viewBox d points x y x1 y1 x2 y2
  cx cy r rx ry width height offset opacity fill fill-opacity stroke stroke-width stroke-opacity
  stroke-dasharray stop-color stop-opacity color filter mask clip-path display visibility
  """.words()
  .list()
  .map(name => Text(name))

// A selector for the element at `path`, which only matches while its attributes are as they are
// now.
fn pin(tab: BrowserTab, path: Str, in_use: [Text]) -> Text {
  values = in_use.filter_map(name => (name, try tab.attribute(css(path), name)))
  absent = attributes.filter(name => not values.any(value => value.0 == name))
  path
    + values.map(((name, value)) => "[{name}=\"{value}\"]").join("")
    + ":not({absent.map(name => "[{name}]").join(",")})"
}

fn paths_from(tab: BrowserTab, path: Str) -> List<Text> {
  var paths: List<Text> = [path]
  for child in 1..=tab.count(css("{path} > *")) {
    paths.extend(paths_from(tab, "{path} > :nth-child({child})"))
  }

  paths
}

// All that's in the street and all that holds it, and its words apart from the stop's number.
data Picture { pins: List<Text>, words: Text }

fn words_of(tab: BrowserTab) -> Text {
  tab.texts(css(".street")).join("").replace(tab.texts(css(".news .sr-only"))[0], "")
}

fn Picture.new(tab: BrowserTab) -> Picture {
  in_use = attributes.filter(name => tab.count(css("[{name}]")) > 0)
  paths = paths_from(tab, ".street") + ["html", "body", ".page", "main"]
  Picture { pins: paths.map(path => pin(tab, path, in_use)), words: words_of(tab) }
}

fn Picture.is_shown(self, tab: BrowserTab) -> Bool {
  tab.count(css(".street, .street *, :has(.street)")) == @pins.size
    and tab.count(css(@pins.join(","))) == @pins.size
    and words_of(tab) == @words
}

test "every corner looks the same, in any town, from any road, whatever the map calls it" {
  set_time_limit(5m)
  (first, second) = each((District.buttercup, District.dairy), (District.clover, District.curdle))
  tab = open_tab("/?district={first.name}&town=2")

  // The picture swings with the last turn, so each corner is reached by going back to it.
  drive(tab, "1 0")
  picture = Picture(tab)
  for district in [first, second] {
    town = plan_town(district, 2).town

    // On a blank sheet, the pencil draws new letters. On a true map, the cart follows the real
    // ones.
    var game = played(district, 2, if district == first { "" } else { true_map(district, 2) }, "")
    var tried = Set<Exit>()
    for (turn, arrival) in tour(town) {
      for each_turn in [turn, 0, 0] { game.make(:drive(each_turn)) }
      if tried.has(arrival) { continue }
      tried.add(arrival)
      tab.store(:unsent, "round", json.encode(game))
      expect tab.is_visible(district.title) and picture.is_shown(tab)
    }
  }

  // A bottle that's left out does show.
  drive(tab, "G")
  expect not picture.is_shown(tab)
}
