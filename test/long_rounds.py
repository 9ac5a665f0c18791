#!/usr/bin/env python3
"""Times Check my map, Fetch and the merge question in the built page, on notebooks of 10,000 moves."""
import json
import random
import sys
import time

sys.dont_write_bytecode = True
import chromium
from maps import SOUPER_1

BOTTLES = {"G": {"set_down": "gold"}, "B": {"set_down": "blue"},
           "g": {"collect": "gold"}, "b": {"collect": "blue"}}


def wander(streets):
    rng = random.Random(streets)
    return "".join(str(1 + int(2 * rng.random())) for _ in range(streets))


def streets_of(text):
    ends = [[{"corner": ord(end[0]) - ord("A"), "slot": int(end[1]) - 1} for end in street.split("-")]
            for street in text.split()]
    return {"ends": ends + [pair[::-1] for pair in ends]}


def wrong_map(number):
    ends = [corner + road for corner in "ABCDEFGHIJKLMN" for road in "123"]
    random.Random(number).shuffle(ends)
    streets = " ".join(f"{near}-{far}" for near, far in zip(ends[::2], ends[1::2]))
    return {"streets": streets_of(streets), "fault": "wrong_streets"}


def set_up(browser, moves, wrong_maps=0, title="The Pea-Souper", **changes):
    """Opens The Pea-Souper 1 after these moves, with its true map lettered from the far end."""
    backward = SOUPER_1.translate(str.maketrans("ABCDEFGHIJKLMN", "NMLKJIHGFEDCBA"))
    corners = [[at, {"x": 150 * (at % 4), "y": 150 * (at // 4)}] for at in range(14)]
    saved = {"district": "souper", "seed": 1, "has_pencil": False,
             "moves": [BOTTLES.get(move) or {"drive": int(move)} for move in moves],
             "refusals": [wrong_map(number) for number in range(wrong_maps)],
             "sheet": {"sketch": {"ways": 3, "corners": corners, "streets": streets_of(backward)}},
             **changes}
    browser.visit("bottle.svg")
    browser.expect("document.contentType", "image/svg+xml")
    browser.run(f"localStorage.setItem('round', {json.dumps(json.dumps(saved))})")
    browser.visit()
    browser.expect_text(".sheet h2", title)
    browser.call("Performance.enable", timeDomain="threadTicks")


def busy_seconds(browser):
    """The page's own time on a processor, which other work on this machine hardly changes."""
    metrics = browser.call("Performance.getMetrics")["metrics"]
    return next(metric["value"] for metric in metrics if metric["name"] == "TaskDuration")


def press(browser, label, selector, text, limit=2):
    before = busy_seconds(browser)
    browser.click(label)
    browser.expect_text(selector, text)
    seconds = busy_seconds(browser) - before
    print(f"{label}: {text} in {seconds:.2f} s")
    assert seconds < limit, f"{label} took {seconds:.2f} s"


def a_long_drive_proves_the_map(browser):
    set_up(browser, "G12B" + wander(9996))
    press(browser, "Check my map", ".advice b", "Proved.")


def every_start_fits_until_the_end(browser):
    set_up(browser, wander(9992) + "G1111B11")
    press(browser, "Check my map", ".advice b", "In doubt.")
    press(browser, "Drive it", ".advice button", "Check again")


def many_wrong_maps_are_gone_through(browser):
    set_up(browser, wander(9992) + "G1111B11", wrong_maps=200)
    press(browser, "Check my map", ".advice b", "In doubt.")


def later_moves_prove_the_map_after_short_drafts(browser):
    set_up(browser, "G10g" + wander(40) + "G" + wander(9955))
    press(browser, "Check my map", ".advice b", "Proved.")


def later_moves_prove_the_map_after_long_drafts(browser):
    set_up(browser, "G10g" + wander(9795) + "G" + wander(200))
    press(browser, "Check my map", ".advice b", "Proved.")
    press(browser, "Hand in map", ".standing b", "Proved")


def every_search_gives_up(browser):
    """Each stretch is shorter than the last, so the check tries the moves after every one."""
    set_up(browser, "".join("G10g" + wander(streets) for streets in range(139, 29, -1)) + "G" + wander(264))
    press(browser, "Check my map", ".advice b", "Too tangled to tell.")
    press(browser, "Hand in map", ".standing b", "Not proved")


def a_fetch_goes_by_the_map(browser):
    set_up(browser, "G12B" + wander(9993) + "121")
    press(browser, "Fetch gold top", ".crate button", "Set down gold top")


def a_fetch_goes_from_start_to_start(browser):
    """Most starts fit until the fetch is under way, and each is tried on the whole notebook."""
    set_up(browser, wander(9990) + "G" + wander(9))
    press(browser, "Fetch gold top", ".crate button", "Set down gold top")


def a_fetch_retraces_the_whole_notebook(browser):
    """The pencil fills the sheet, as the cart goes round and round a block without the bottle."""
    sketch = {"ways": 3, "corners": [[0, {"x": 0, "y": 0}]], "streets": streets_of("")}
    set_up(browser, "G12" + "1" * 9996, has_pencil=True, sheet={"sketch": sketch})
    browser.click("Exit 1")
    press(browser, "Fetch gold top", ".notebook li:last-child .stop", "19998", limit=10)


def open_a_knotty_question(browser, more_moves, answer):
    """This drive in Curdle Common 3 was searched for, as one whose finds take many tries to settle."""
    sketch = {"ways": 4, "corners": [[0, {"x": 0, "y": 0}]], "streets": streets_of("")}
    set_up(browser, "G12B13g31G21233332bB2212g1Gg22G121g3" + more_moves, title="Curdle Common",
           district="curdle", seed=3, has_pencil=True, sheet={"sketch": sketch})
    browser.click("Go back")
    time.sleep(1)  # The new corners glide to their places.
    press(browser, "Merge E and A", ".choice small", answer, limit=1)


def the_merge_question_is_settled(browser):
    open_a_knotty_question(browser, "", "Ruled out: I must be C too, but can't be")


def the_merge_question_runs_out_of_tries(browser):
    open_a_knotty_question(browser, "G" + wander(9962), "Fits, if I is C too")


sys.exit(chromium.run([
    a_long_drive_proves_the_map,
    every_start_fits_until_the_end,
    many_wrong_maps_are_gone_through,
    later_moves_prove_the_map_after_short_drafts,
    later_moves_prove_the_map_after_long_drafts,
    every_search_gives_up,
    a_fetch_goes_by_the_map,
    a_fetch_goes_from_start_to_start,
    a_fetch_retraces_the_whole_notebook,
    the_merge_question_is_settled,
    the_merge_question_runs_out_of_tries,
], at_once=1))
