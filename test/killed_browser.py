#!/usr/bin/env python3
"""Plays the built page in Chromium, kills the browser, and opens it again. A page test can't."""
import sys
import time

sys.dont_write_bytecode = True
import chromium

# All that the page says of the round, and where each corner is drawn.
SHOWN = """[...document.querySelectorAll('.sheet h2, .notebook li, #map .mark, .verdict')].map(it =>
  [it.textContent, it.ariaLabel, it.querySelector('[transform]')?.getAttribute('transform')])"""


def die_and_start_again(browser):
    """Returns what was shown two seconds after the last step, when the browser was killed."""
    time.sleep(2)
    shown = browser.run(SHOWN)
    assert shown
    browser.kill()
    browser.start()
    return shown


def forty_drives_come_back(browser):
    browser.visit("?district=churn&town=5")
    browser.expect_text(".sheet h2", "Churn Lane")
    for street in range(40):
        time.sleep(1)
        browser.click(f"Exit {1 + street % 2}")
    shown = die_and_start_again(browser)
    browser.visit()
    browser.expect_text(".notebook li:last-child .stop", "40")
    browser.expect(SHOWN, shown)


def draw_first_town(browser):
    browser.click("Add corner", "Add corner", "Add corner")
    for end in "D2 C3 D3 A1 D1 B2 C1 B1 A2 C2 B3 A3".split():
        browser.click(f"Loose end, road {end[1]} of {end[0]}")


def each_kind_of_work_comes_back(browser):
    browser.visit()
    for work in [
        lambda: browser.click("Set down gold top"),
        lambda: draw_first_town(browser),
        lambda: browser.click("Hand in map"),  # The end of a round shows the best score too.
        lambda: browser.click("On to Churn Lane"),
        lambda: browser.click("Give up", "Lift the fog"),
    ]:
        work()
        shown = die_and_start_again(browser)
        browser.visit()
        browser.expect(SHOWN, shown)
    browser.visit("?district=buttercup&town=2")
    browser.expect_text(".practice b", "Practice round")


def a_link_goes_by_the_round_that_comes_back(browser):
    browser.visit("?district=churn&town=5")
    browser.expect_text(".sheet h2", "Churn Lane")
    browser.click("Exit 1", "Exit 2")
    shown = die_and_start_again(browser)
    browser.visit("?district=dairy&town=7")
    browser.expect_text("dialog p", "Your unfinished map of Churn Lane will be thrown away.")
    browser.expect(SHOWN, shown)
    browser.click("Set out")
    browser.expect_text(".sheet h2", "Dairy Hill")


CASES = [forty_drives_come_back, each_kind_of_work_comes_back, a_link_goes_by_the_round_that_comes_back]

# The cases mostly wait, so the others run beside the long one.
sys.exit(chromium.run(CASES, at_once=3))
