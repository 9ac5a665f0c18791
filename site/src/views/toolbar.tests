import test_tabs { BrowserTab, css, open_tab }
import ../helpers { clear, corners, drive, join }

with test_tabs

fn with_four_corners() -> BrowserTab {
  tab = open_tab("/?district=churn&town=5")
  drive(tab, "G 1 2 1")
  expect tab.is_visible("You've drawn 4 corners, with 6 loose ends.")
  tab
}

test "Clear asks first, and saying no changes nothing" {
  tab = with_four_corners()
  before = tab.stored(:unsent, "round")
  tab.click("Clear")
  expect tab.is_visible("Your map will go. Your notebook and the bottles stay as they are.")
  tab.press("1")
  if each(true, false) { tab.click("Cancel") } else { tab.press("escape") }
  expect tab.is_visible("You've drawn 4 corners, with 6 loose ends.") and tab.is_disabled("Undo")
  expect tab.count(css("dialog")) == 0 and tab.stored(:unsent, "round") == before
}

test "saying yes takes only the map, and Undo brings it back" {
  tab = with_four_corners()
  clear(tab)
  expect tab.is_visible("You've drawn 1 corner, with 3 loose ends.")
  expect tab.texts(css(".notebook .stop")) == ["0", "1", "2", "3"]
  expect tab.is_visible("Fetch gold top")
  tab.click("Undo")
  expect tab.is_visible("You've drawn 4 corners, with 6 loose ends.")
}

test "nothing is cleared if the round changed while the question was open" {
  tab = with_four_corners()
  tab.click("Clear")
  drive(open_tab("/"), "2")
  tab.click("Clear the map")
  expect corners(tab) == "ABCDE" and tab.is_visible("The round has changed in another tab.")
}

type Work = nothing | moved_corner | driven_without_pencil | second_corner | street_at_a

test "Clear asks unless there's only corner A and no street" {
  work = each(Work.all)
  tab = open_tab("/")
  match work {
    :nothing => {}
    :moved_corner => {
      tab.press_in("Corner A", "enter")
      tab.press("shift+left")
    }
    :driven_without_pencil => {
      tab.click("Auto-pencil")
      drive(tab, "G 1")
    }
    :second_corner => tab.click("Add corner")
    :street_at_a => join(tab, "A1-A2")
  }

  tab.click("Clear")
  expect tab.is_visible("Clear the sheet?") == (work is :second_corner | :street_at_a)
}
