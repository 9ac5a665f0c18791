// Steps and questions that the page tests share. Most of them play in the first town, which is
// the pyramid: any three turns the same way go round a block.
import json
import test_tabs { BrowserTab, css, open_tab, wait }
import ./planning/district { District }
import ./rules/game { Seed }
import ./rules/samples { played }

// Makes moves such as "G 1 1 0 g", where a capital sets a bottle down and a small letter collects
// it.
pub fn drive(tab: BrowserTab, moves: Str) {
  for word in moves.words() {
    label: Text = match word {
      "G" => "Set down gold top"
      "B" => "Set down blue top"
      "g" => "Collect gold top"
      "b" => "Collect blue top"
      "0" => "Go back"
      else => "Exit {word}"
    }

    tab.click(label)
  }
}

// The letters on the map, such as "ABC".
pub fn corners(tab: BrowserTab) -> Text { tab.texts(css("#map .letter")).sorted().join("") }

// Where the notebook puts each stop, such as "ABA".
pub fn places(tab: BrowserTab) -> Text { tab.texts(css(".notebook .place")).join("") }

fn road(name: Str) -> Text { "road {name[1..]} of {name[..1]}" }

// A loose end such as "B2", which is the second road of corner B.
pub fn loose_end(name: Str) -> Text { "Loose end, {road(name)}" }

// A street such as "A2-B1".
pub fn street(name: Str) -> Text { "Street from {road(name[..2])} to {road(name[3..])}" }

// Clicks a mark on the map, once it has glided to its place.
pub fn pick(tab: BrowserTab, mark: Str) {
  wait(500ms)
  tab.click(mark)
}

// Draws streets such as "A2-B1 A3-C1", by picking their loose ends.
pub fn join(tab: BrowserTab, streets: Str) {
  for word in streets.words() {
    tab.press_in(loose_end(word[..2]), "enter")
    tab.press_in(loose_end(word[3..]), "enter")
  }
}

// Switches off Auto-pencil, and draws a whole map such as "A1-B1 A2-B3 A3-B2" on a blank sheet.
pub fn draw_map(tab: BrowserTab, streets: Str) {
  if tab.is_checked("Auto-pencil") { tab.click("Auto-pencil") }
  for _ in 'A'..(streets.bytes.max() else 'A') { tab.click("Add corner") }
  join(tab, streets)
}

// Whether the map has these streets and no others.
pub fn has_streets(tab: BrowserTab, streets: Str) -> Bool {
  names = streets.words().list()
  tab.count(css("#map .street-mark")) == names.size
    and names.all(name => tab.count(street(name)) == 1)
}

// The distance between the middles of two elements.
pub fn gap(tab: BrowserTab, first: Str, second: Str) -> F64 {
  (a, b) = (tab.bounding_box(first), tab.bounding_box(second))
  (a.x - b.x + (a.width - b.width) / 2.0).hypot(a.y - b.y + (a.height - b.height) / 2.0)
}

// The letter that's drawn nearest to a part of a picture, which is "#map" or "#rival".
pub fn nearest_corner(tab: BrowserTab, picture: Str, part: Str) -> Text? {
  tab.texts(css("{picture} .letter")).min_by(name => {
    gap(tab, css("{picture} {part}"), css("{picture} .letter", text: name)).to_int_clamped()
  })
}

pub fn advice(tab: BrowserTab) -> Text { tab.texts(css(".advice p")).join(" ") }

// Picks the way round that has this caption, in the dialog for a merge.
pub fn choose(tab: BrowserTab, caption: Str) { tab.click(css(".choice b", text: caption)) }

// Merges as the advice suggests, choosing the way round that has this caption.
pub fn merge(tab: BrowserTab, caption: Str) {
  tab.click(css(".advice .primary"))
  choose(tab, caption)
}

// Maps the first town in five drives. The last street is the only way to join what's left.
pub fn map_first_town(tab: BrowserTab) {
  drive(tab, "G 1 B 1 1 2")
  merge(tab, "A's exit 2, coming from B")
  drive(tab, "1")
  merge(tab, "B's exit 1, coming from C")
  join(tab, "C3-E3")
}

pub fn clear(tab: BrowserTab) {
  tab.click("Clear")
  tab.click("Clear the map")
}

pub fn give_up(tab: BrowserTab) {
  tab.click("Give up")
  tab.click("Lift the fog")
}

// Each district that has a best score, followed by that score.
pub fn bests(tab: BrowserTab) -> List<Text> {
  tab.click("New round")
  found = tab.texts(css(".districts li:has(.best) b, .districts .best"))
  tab.click("Stay here")
  found
}

// Opens the page on the round that `played` gives.
pub fn with_round(district: District, town: Seed, map: Str, moves: Str) -> BrowserTab {
  tab = open_tab("/")
  tab.store(:unsent, "round", json.encode(played(district, town, map, moves)))
  tab
}

pub fn headline(tab: BrowserTab) -> Text { tab.texts(css(".advice b")).join(" ") }

// Presses Check my map, and returns the answer's first words.
pub fn checked(tab: BrowserTab) -> Text {
  tab.click("Check my map")
  headline(tab)
}
