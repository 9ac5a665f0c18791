import test_tabs { BrowserTab, css, open_blank_tab, open_tab, wait }
import ../checking/shape { Shape }
import ../rules/game { Seed }
import ../rules/samples { churn_guess, pyramid, ring, streets_of, true_map }
import ../helpers { checked, corners, drive, gap, headline, loose_end, nearest_corner, with_round }

with test_tabs

fn rival_in_words(tab: BrowserTab) -> Text { tab.attribute(css("#rival"), "aria-label") else "" }

fn rival_streets(tab: BrowserTab) -> Streets {
  streets_of(rival_in_words(tab).replace("The rival's streets are ", "").cut('.').0)
}

// Where each of the rival's streets is drawn, and all the words on the sheet.
fn shown(tab: BrowserTab) -> List<Text> {
  paths = List.filled_by(6, at => tab.attribute(css("#rival > :nth-child({3 * at + 1})"), "d"))
  paths.map(path => path else panic("it has six streets"))
    + [rival_in_words(tab)]
    + tab.texts(css(".sheet"))
}

test "the pyramid's rival is the ring, and two towns give the very same pictures and drive" {
  [second, third] = [2, 3].map(town => {
    tab = with_round(:buttercup, Seed(town), pyramid, "")
    expect tab.count(css("#rival")) == 0 and checked(tab) == "In doubt."
    expect Shape.of(3, rival_streets(tab)) == Shape.of(3, streets_of(ring))
    expect tab.texts(css("#rival .letter")) == ["A", "B", "C", "D"]
    all = shown(tab)
    tab.close()
    all
  }) else panic("there are two towns")

  expect second == third
}

test "the picture that's ruled out is marked, and both go with the answer" {
  (town, map, rival) =
    each((2, "Your map", "The rival Ruled out"), (5, "Your map Ruled out", "The rival"))

  tab = with_round(:buttercup, town, pyramid, "")
  tab.click("Check my map")
  expect tab.texts(css(".caption")) == ["Your map", "The rival"]
  tab.click("Drive it")
  expect tab.texts(css(".caption")) == [map, rival]
  drive(tab, "0")
  expect tab.count(css(".caption, #rival")) == 0
}

test "both pictures are marked when neither expected what was seen" {
  tab = with_round(:churn, 5, churn_guess, "G 1 B")
  tab.click("Check my map")
  tab.click("Drive it")
  expect tab.texts(css(".caption strong")) == ["Ruled out", "Ruled out"]
}

test "each picture has the cart and the bottles, which follow the test drive" {
  set_time_limit(2m)
  tab = with_round(:buttercup, 2, pyramid, "")
  tab.click("Tidy")
  tab.click("Check my map")
  drive(tab, "G 2 2")
  wait(1s)
  expect rival_in_words(tab)
    == "The rival's streets are A1-B1 A2-C1 A3-B2 B3-D1 C2-D3 C3-D2. The cart came in by road 1 of A."
      + " The gold top is at A. The blue top is on the cart."
  expect nearest_corner(tab, "#rival", ".token") == "A"
    and nearest_corner(tab, "#rival", ".top-gold") == "A"
  expect nearest_corner(tab, "#map", ".token") == "B"
    and nearest_corner(tab, "#map", ".top-gold") == "A"
}

test "a map that fits from another start has the cart where that start puts it" {
  set_time_limit(2m)
  tab = with_round(:churn, 5, churn_guess, "G 1 B 1")
  tab.click("Tidy")
  expect headline(tab) == "Your map fits your notebook" and checked(tab) == "In doubt."
  wait(1s)
  expect tab.texts(css(".caption"))[0] == "Your map, setting out from road 2 of B"
  expect nearest_corner(tab, "#map", ".top-gold") == "B"
    and nearest_corner(tab, "#map", ".top-blue") == "E"
  expect nearest_corner(tab, "#map", ".token") == "B"
}

test "dragging a corner keeps the rival and the drive" {
  set_time_limit(2m)
  tab = with_round(:buttercup, 2, pyramid, "")
  tab.click("Check my map")
  wait(1s)
  tab.hover("Corner C")
  tab.pointer_down()
  tab.point_at(css(".paper:first-child"), 60.0, 90.0)
  tab.pointer_up()
  expect tab.is_enabled("Undo") and tab.is_visible("Drive it") and tab.count(css("#rival")) == 1
}

// The cart, its exits' numbers and both bottles have to be large, and inside their sheet.
fn expect_readable(tab: BrowserTab, paper: Str) {
  sheet = tab.bounding_box(css(paper))
  for (part, text, least) in [
    (".exit-number text", "1", 12.0),
    (".exit-number text", "2", 12.0),
    (".cart", "", 22.0),
    (".top-gold", "", 24.0),
    (".top-blue", "", 24.0),
  ] {
    target = "{paper} {part}"
    box = tab.bounding_box(if text == "" { css(target) } else { css(target, text: text) })
    expect least <= max(box.width, box.height) <= 40.0
    expect sheet.x <= box.x and box.x + box.width <= sheet.x + sheet.width
    expect sheet.y <= box.y and box.y + box.height <= sheet.y + sheet.height
  }
}

test "on a phone, the marks can be read on a map of ten corners and on its rival" {
  set_time_limit(2m)
  tab = with_round(:souper, 6, true_map(:souper, 6), "G 1 B 2")
  expect corners(tab).size == 10
  tab.resize(390, 844)
  tab.click("Tidy")
  wait(1s)
  expect_readable(tab, ".paper")
  tab.click("Check my map")
  expect_readable(tab, ".paper:first-child")
  expect_readable(tab, ".rival")
  expect not tab.overflows_horizontally(css("html"))

  // The drive can be taken by hand, since its steps show along with the street.
  steps = tab.bounding_box(css(".advice"))
  expect tab.bounding_box("Exit 1").y > 0.0 and steps.y + steps.height <= 844.5
}

test "on a phone, the marks can be read at the end of a long trail, and don't hide its loose ends" {
  set_time_limit(2m)
  tab = open_tab("/?district=souper&town=1")
  tab.resize(390, 844)
  drive(tab, "G 1 2 1 B 1 2 2 1 1 2")
  wait(1s)
  expect corners(tab).size == 10
  expect_readable(tab, ".paper")
  knob = css("[aria-label='{loose_end("J2")}'] .knob")
  number = css(".exit-number", text: "1")
  expect gap(tab, knob, number) > tab.bounding_box(number).width / 2.0
}

fn overlap(tab: BrowserTab, first: Str, second: Str) -> Bool {
  (a, b) = (tab.bounding_box(first), tab.bounding_box(second))
  a.x < b.x + b.width and b.x < a.x + a.width and a.y < b.y + b.height and b.y < a.y + a.height
}

const zoom_buttons = ["Zoom in", "Zoom out", "Show all"]

test "on a phone, a loose end at the foot of the map can be tapped" {
  set_time_limit(2m)
  tab = open_blank_tab()
  tab.add_touch_screen()
  tab.visit("/?district=buttercup&town=1")
  tab.resize(390, 844)
  drive(tab, "G 1 2 2 2 2 1 2")
  wait(1s)
  end = loose_end(each("H2", "H3"))
  knob = css("[aria-label='{end}'] .knob")
  expect not zoom_buttons.any(button => overlap(tab, knob, button))
  tab.tap(knob)
  expect tab.attribute(end, "aria-pressed") == "true"
}

test "on a phone, both exit numbers are in full view after a fetch" {
  set_time_limit(2m)
  tab = open_tab("/?district=dairy&town=5")
  tab.resize(390, 780)
  drive(tab, "G 1 B 2 1")
  tab.click("Fetch gold top")
  wait(1s)
  number = css(".exit-number", text: each("1", "2"))
  expect not zoom_buttons.any(button => overlap(tab, number, button))
  expect not overlap(tab, number, css(".advice"))
}
