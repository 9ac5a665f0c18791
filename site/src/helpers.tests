// Steps and questions that the page tests share.
import test_tabs { BrowserTab, css }

// Makes moves such as "G 1 1 0 g", where a capital sets a bottle down and a small letter collects
// it.
pub fn drive(tab: BrowserTab, moves: Str) {
  for word in moves.words() {
    label: Text = match word {
      "G" => "Set down gold top"
      "B" => "Set down blue top"
      "g" => "Collect gold top"
      "b" => "Collect blue top"
      "0" => "Go back"
      else => "Exit {word}"
    }

    tab.click(label)
  }
}

// The letters on the map, such as "ABC".
pub fn corners(tab: BrowserTab) -> Text { tab.texts(css("#map .letter")).sorted().join("") }

// Where the notebook puts each stop, such as "ABA".
pub fn places(tab: BrowserTab) -> Text { tab.texts(css(".notebook .place")).join("") }
