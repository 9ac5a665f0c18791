import random
import test_tabs { css, open_tab }
import ../rules/samples { pyramid, ring, souper_1, souper_1_moves, twisted, two_corners }
import ../helpers {
  advice, checked, draw_map, drive, give_up, headline, join, pick, places, street, with_round,
}

with test_tabs

test "only a finished map can be checked, and that changes nothing in the round" {
  tab = open_tab("/")
  draw_map(tab, "A1-B1 A2-C1 A3-D1 B2-D3 B3-C2")
  tab.press("c")
  expect not tab.is_visible("Check my map")
    and headline(tab) == "Map the neighborhood to lift the fog."
  join(tab, "C3-D2")
  before = tab.stored(:unsent, "round")
  expect checked(tab) == "In doubt." and tab.is_focused(css(".advice"))
  expect tab.stored(:unsent, "round") == before and places(tab) == "A"
  give_up(tab)
  expect not tab.is_visible("Check my map")
}

test "the advice for a finished map and How to play explain the check" {
  tab = with_round(:buttercup, 2, pyramid, "")
  expect advice(tab).starts_with("No loose ends! Check my map says whether it's proved")
  tab.click("How to play")
  expect tab.has_text(css(".help ol"), "Check my map says whether yours is the only town that fits")
}

test "a practice round can be checked, and from the keyboard" {
  tab = open_tab("/")
  give_up(tab)
  tab.visit("/?district=buttercup&town=2")
  draw_map(tab, pyramid)
  tab.press("c")
  expect tab.is_visible("Practice round") and headline(tab) == "In doubt."
}

test "one more exit proves the pyramid, and rules out the ring" {
  tab = with_round(:buttercup, 4, pyramid, "G 1 1")
  expect checked(tab) == "In doubt."
  drive(tab, "1")
  expect tab.is_visible("Collect gold top") and checked(tab) == "Proved."
  other = with_round(:buttercup, 4, ring, "G 1 1 1")
  other.click("Check my map")
  expect advice(other) == "Can't be right. From no start would your map have given your notebook."
}

test "a map is proved even if it only fits from another start" {
  tab = with_round(:buttercup, 3, ring, "G 1 1")
  expect headline(tab) == "Your map fits your notebook" and checked(tab) == "Proved."
}

test "a map that can't be right is told why, and can still be handed in" {
  (map, why) = each(
    (two_corners, "has too few corners. The briefing says 4 three-way corners."),
    ("{ring} E1-F1 E2-F3 E3-F2", "has too many corners. The briefing says 4 three-way corners."),
    ("A1-B1 A2-C1 A3-D1 B2-B3 C2-C3 D2-D3", "has a loop, and the briefing allows no loops here."),
    ("A1-B1 A2-B3 A3-B2 C1-D1 C2-D3 C3-D2", "isn't in one piece."),
    (twisted, "can't be laid flat: however it's drawn, one street crosses another."),
  )

  tab = with_round(:buttercup, 2, map, "")
  tab.click("Check my map")
  expect advice(tab) == "Can't be right. Your map {why}"
  tab.click("Hand in map")
  give_up(tab)
  expect tab.texts(css(".verdict dd")) == ["0", "1"]
}

test "a wrong map drops the answer, and then can't be right" {
  tab = with_round(:buttercup, 5, pyramid, "")
  expect checked(tab) == "In doubt."
  tab.click("Hand in map")
  expect advice(tab).starts_with("Undo a merge")
  tab.click("Check my map")
  expect advice(tab)
    == "Can't be right. A town like your map wouldn't have refused wrong map 1 for how its streets join up."
}

test "a map that was refused for too few corners can't be right, though the briefing allows it" {
  map = "A1-B1 A2-C1 A3-D1 B2-E1 B3-C2 C3-D2 D3-F1 E2-G1 E3-G3 F2-H1 F3-I1 G2-J1 H2-J3 H3-I2 I3-J2"
  tab = with_round(:souper, 1, map, "")
  tab.click("Hand in map")
  tab.click("Check my map")
  expect advice(tab)
    == "Can't be right. A town like your map wouldn't have refused wrong map 1 for having too few corners."
}

test "the largest district is proved by the drive that settles it" {
  set_time_limit(2m)
  tab = with_round(:souper, 1, souper_1, souper_1_moves[..souper_1_moves.size - 2])
  expect checked(tab) == "In doubt."
  drive(tab, "1")
  expect checked(tab) == "Proved."
}

test "a long stretch with both bottles on the cart doesn't cost the proof that comes after it" {
  set_time_limit(3m)
  moves = "G 1 0 g " + "1 2 ".repeat(15) + "G 1 B " + "1 1 2 2 2 1 1 ".repeat(12)
  tab = with_round(:souper, 1, souper_1, moves)
  expect checked(tab) == "Proved."
  tab.click("Hand in map")
  expect tab.texts(css(".standing b")) == ["Proved"]
  expect tab.texts(css(".verdict dd")) == ["117", "0"]
}

test "a long wander with no bottle to go by can be too tangled, and wins as not proved" {
  set_time_limit(3m)
  var rng = random.new(1)
  wander = List.filled_by(100, _ => "{1 + rng.below(2)}").join(" ")
  driven_on = with_round(:souper, 1, souper_1, "G 1 0 g {wander} G {wander} B {wander}")
  expect checked(driven_on) == "Proved."
  driven_on.close()

  // Here the longest stretch is the last, so there are no moves after it to go by.
  tab = with_round(:souper, 1, souper_1, "G 1 0 g {wander} G {wander} {wander} g {wander} 1")
  expect checked(tab) == "Too tangled to tell."
  tab.click("Hand in map")
  expect tab.texts(css(".standing b")) == ["Not proved"]
}

type Change = drive | add_corner | rub_out | nudge | tidy

test "a move or a change to the map drops the answer for good, but rearranging it doesn't" {
  tab = with_round(:buttercup, 2, pyramid, each("", "G 1 1 1"))
  given = checked(tab)
  change = each(Change.all)
  match change {
    :drive => drive(tab, "0")
    :add_corner => tab.click("Add corner")
    :rub_out => {
      tab.press_in(street("A1-B1"), "enter")
      tab.press("delete")
    }
    :nudge => {
      pick(tab, "Corner B")
      for key in ["shift+left", "escape"] { tab.press(key) }
    }
    :tidy => tab.click("Tidy")
  }

  expect (headline(tab) == given) == (change is :nudge | :tidy)
  tab.press("ctrl+z")
  expect (headline(tab) == given) == (change is :nudge | :tidy)
}
