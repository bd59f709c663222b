#!/usr/bin/env python3
"""Links that open together lose no charter. Its argument is how many times to try each case."""
import sys

from chromium import JAZZ_NIGHT, NOOK, PANTRY, Chromium, serve

PERFECTS = {"Jazz Night": (4, 3), "Nook": (9, 1), "Pantry": (0, 4)}


def listing(tab, size):
    tab.click(".to-charters")
    tab.wait_until(lambda: len(tab.texts(".charters b")) >= size, f"a list of {size} charters")
    return tab.texts(".charters b")


def open_together(open_tab, site, links):
    tabs = [open_tab(site + link) for link in links]
    for tab in tabs:
        tab.wait_for_link()
    return tabs


def expect_on(tabs, names):
    for tab, name in zip(tabs, names):
        assert tab.texts("aside h2") == [name], (name, tab.texts("aside h2"))
        assert tab.texts(".figures .muted") == [f"perfect: {n}" for n in PERFECTS[name]]


def three_links(open_tab, site):
    tabs = open_together(open_tab, site, [JAZZ_NIGHT, NOOK, PANTRY])
    expect_on(tabs, PERFECTS)
    lists = [listing(tab, 3) for tab in [*tabs, open_tab(site)]]
    assert sorted(lists[0]) == list(PERFECTS) and lists == [lists[0]] * 4, lists
    expect_on(tabs, PERFECTS)


def one_link_twice(open_tab, site):
    mine = open_tab(site + JAZZ_NIGHT)
    mine.wait_for_link()
    mine.load("saxophone", turns=1, x=0, y=0)
    mine.load("hatbox", turns=0, x=1, y=2)
    mine.load("valise", turns=0, x=2, y=2)
    mine.ride()
    mine.click(".choices button")
    packed = mine.each(".packed", "it.ariaLabel")

    tabs = open_together(open_tab, site, [NOOK, NOOK, PANTRY])
    lists = [listing(tab, 3) for tab in [mine, *tabs, open_tab(site)]]
    assert lists[0][0] == "Jazz Night" and sorted(lists[0]) == list(PERFECTS), lists
    assert lists == [lists[0]] * 5, lists
    expect_on([mine, *tabs], ["Jazz Night", "Nook", "Nook", "Pantry"])
    assert mine.each(".charters .stars", "it.ariaLabel") == ["3 stars", "0 stars", "0 stars"]
    assert mine.each(".packed", "it.ariaLabel") == packed and len(packed) == 3


with Chromium() as chromium:
    for delay in [1, 0]:
        with serve(delay) as site:
            for case in [three_links, one_link_twice]:
                for _ in range(int(sys.argv[1]) if sys.argv[1:] else 2):
                    with chromium.visitor() as open_tab:
                        case(open_tab, site)
