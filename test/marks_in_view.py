#!/usr/bin/env python3
"""Measures every mark of many maps in the built page, in windows from 320 pixels wide."""
import random
import sys

sys.dont_write_bytecode = True
import chromium
from maps import CLOVER_4, PYRAMID, SOUPER_1

# The layout changes between 800 and 801.
WINDOWS = [(320, 568), (320, 1000), (390, 780), (390, 844), (700, 360), (800, 1100), (801, 576),
           (801, 1100), (1024, 768), (1920, 1080)]

FINISHED_MAPS = {"buttercup": PYRAMID, "clover": CLOVER_4, "souper": SOUPER_1}

# What's wrong with each mark, on each sheet. The least sizes are in pixels.
FAULTS = """[...document.querySelectorAll('.paper')].flatMap(paper => {
  const boxes = selector => [...paper.querySelectorAll(selector)].map(it => it.getBoundingClientRect())
  const [frame] = boxes('.zoomable-frame'), buttons = boxes('button')
  if (buttons.length != 3 || boxes('.ring').length == 0) return ['the sheet has changed']
  return Object.entries({'.ring': 0, '.knob': 0, '.exit-number': 18, '.marker': 24, '.token': 22})
    .flatMap(([mark, least]) => boxes(mark).flatMap(it => [
      buttons.some(b => it.left < b.right && b.left < it.right && it.top < b.bottom && b.top < it.bottom)
        && `${mark} is under a button`,
      (it.left < frame.left || it.right > frame.right || it.top < frame.top || it.bottom > frame.bottom)
        && `${mark} is cut off`,
      Math.max(it.width, it.height) < least && `${mark} is too small`,
    ])).filter(Boolean)
})"""


def set_out(browser, district, town):
    browser.call("Emulation.setEmulatedMedia", features=[{"name": "prefers-reduced-motion", "value": "reduce"}])
    browser.visit(f"?district={district}&town={town}")
    browser.click("Set down gold top")


def measure(browser):
    for width, height in WINDOWS:
        browser.call("Emulation.setDeviceMetricsOverride", width=width, height=height, deviceScaleFactor=1,
                     mobile=False)
        browser.expect("[innerWidth, innerHeight]", [width, height])
        faults = browser.run(FAULTS)
        assert faults == [], f"at {width} by {height}, {faults}"


def a_drive(town):
    def case(browser):
        rng = random.Random(town)
        district, exits = [("souper", 2), ("curdle", 3)][town % 2]
        set_out(browser, district, town)
        for streets in 2, 3, 4, 6, 10:
            browser.click(*[f"Exit {rng.randint(1, exits)}" for _ in range(streets)])
            if streets == 4:
                browser.click("Set down blue top")
            measure(browser)

    case.__name__ = f"the drive in town {town}"
    return case


def a_map_in_doubt(district, streets):
    def case(browser):
        set_out(browser, district, 1)
        browser.click(*["Add corner"] * (ord(max(streets)) - ord("A")))
        for end in streets.replace("-", " ").split():
            browser.click(f"Loose end, road {end[1]} of {end[0]}")
        browser.click("Tidy", "Set down blue top", "Check my map")
        browser.expect("document.querySelectorAll('.paper').length", 2)
        measure(browser)

    case.__name__ = f"the two pictures in {district}"
    return case


sys.exit(chromium.run(
    [a_drive(town) for town in range(10)] + [a_map_in_doubt(*it) for it in FINISHED_MAPS.items()], at_once=1))
