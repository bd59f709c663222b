#!/usr/bin/env python3
"""Quick presses on Undo, Redo and other buttons. Unlike a page test, it can make a long
run that the browser counts as one."""
import time

from chromium import Chromium, serve

SIX = ["trunk", "carpetbag", "hatbox", "valise", "boots", "trombone"]
UNDO, REDO, CLEAR = (f".tools button:nth-child({n})" for n in [1, 2, 3])
SOUND, DEPART = "[aria-label=Sound]", ".depart"


def aboard(tab):
    return dict(tab.each(".packed", "[it.id.replace('floor-', ''), it.ariaLabel]"))


def load_six(tab):
    """Gives a function that says where the first few of them were put."""
    tab.click("nav [aria-label^='Corkscrew Summit']")
    for case in SIX:
        tab.wait_for(f"#rack-{case}")
        tab.press(f"#rack-{case}", "Enter")
        tab.wait_for(f"#floor-{case}")
    places = aboard(tab)
    return lambda count: {case: places[case] for case in SIX[:count]}


def middle(tab, selector):
    tab.each(selector, "it.scrollIntoView({ block: 'nearest' })")
    [box] = tab.each(selector, "it.getBoundingClientRect().toJSON()")
    return dict(x=box["x"] + box["width"] / 2, y=box["y"] + box["height"] / 2)


def click_quickly(tab, spot, times):
    for count in range(1, times + 1):
        for half in ["mousePressed", "mouseReleased"]:
            tab.call("Input.dispatchMouseEvent", type=half, button="left", clickCount=count, **spot)
        time.sleep(0.2)


def tap_quickly(tab, spot, times):
    for _ in range(times):
        tab.call("Input.dispatchTouchEvent", type="touchStart", touchPoints=[spot])
        tab.call("Input.dispatchTouchEvent", type="touchEnd", touchPoints=[])
        time.sleep(0.2)


def reload(tab):
    tab.run("window.isStale = true")
    tab.call("Page.reload")
    tab.wait_until(lambda: tab.run("!window.isStale"), "the reload")
    tab.wait_for(".game")


def expect_aboard(tab, places):
    """A tap's click comes a little after the finger has lifted."""
    tab.wait_until(lambda: aboard(tab) == places, f"just {list(places)} to be aboard, as they were put")


def two_clicks_undo_two_moves(tab):
    first = load_six(tab)
    click_quickly(tab, middle(tab, UNDO), 2)
    expect_aboard(tab, first(4))
    reload(tab)
    expect_aboard(tab, first(4))


def six_taps_undo_and_redo_six(tab):
    first = load_six(tab)
    tab.call("Emulation.setDeviceMetricsOverride", width=375, height=667, deviceScaleFactor=2, mobile=True)
    tab.call("Emulation.setTouchEmulationEnabled", enabled=True)
    tap_quickly(tab, middle(tab, UNDO), 6)
    expect_aboard(tab, {})
    tap_quickly(tab, middle(tab, REDO), 6)
    expect_aboard(tab, first(6))


def clicks_after_the_last_move_do_nothing(tab):
    first = load_six(tab)
    click_quickly(tab, middle(tab, UNDO), 8)
    expect_aboard(tab, {})
    click_quickly(tab, middle(tab, REDO), 2)
    expect_aboard(tab, first(2))


def a_double_click_on_clear_is_one_move(tab):
    first = load_six(tab)
    click_quickly(tab, middle(tab, CLEAR), 2)
    expect_aboard(tab, {})
    click_quickly(tab, middle(tab, UNDO), 2)
    expect_aboard(tab, first(5))


def undo_behind_a_panel_hears_no_second_half(tab):
    first = load_six(tab)
    spot = middle(tab, UNDO)
    tab.click(".to-charters")
    tab.wait_for("dialog")
    click_quickly(tab, spot, 2)
    time.sleep(1)
    assert tab.texts("dialog") == [] and aboard(tab) == first(6)
    click_quickly(tab, spot, 1)
    expect_aboard(tab, first(5))


def a_double_click_switches_sound_once(tab):
    assert tab.each(SOUND, "it.ariaPressed") == ["true"]
    click_quickly(tab, middle(tab, SOUND), 2)
    assert tab.each(SOUND, "it.ariaPressed") == ["false"]
    reload(tab)
    assert tab.each(SOUND, "it.ariaPressed") == ["false"]


def a_third_click_counts_on_sound_but_skips_no_ride(tab):
    click_quickly(tab, middle(tab, SOUND), 3)
    assert tab.each(SOUND, "it.ariaPressed") == ["true"]
    tab.click("#rack-trombone")
    tab.wait_for("#floor-trombone")
    click_quickly(tab, middle(tab, DEPART), 3)
    assert tab.texts(DEPART) == ["Skip ahead"] and tab.texts(".award") == []
    time.sleep(1)
    click_quickly(tab, middle(tab, DEPART), 1)
    assert tab.texts(".call h3") == ["What a clatter!"]


CASES = [
    two_clicks_undo_two_moves,
    six_taps_undo_and_redo_six,
    clicks_after_the_last_move_do_nothing,
    a_double_click_on_clear_is_one_move,
    undo_behind_a_panel_hears_no_second_half,
    a_double_click_switches_sound_once,
    a_third_click_counts_on_sound_but_skips_no_ride,
]

with serve() as site, Chromium() as chromium:
    for check in CASES:
        with chromium.visitor() as open_tab:
            tab = open_tab(site)
            tab.call("Emulation.setDeviceMetricsOverride",
                     width=1280, height=720, deviceScaleFactor=1, mobile=False)
            print(check.__name__)
            tab.wait_for(".game")
            check(tab)
