#!/usr/bin/env python3
"""A search that can't be downloaded makes no charter, and can be tried again without a reload."""
import json

from chromium import Chromium, serve

REFUSAL = "The page couldn't load its search. Check your connection, and try again."


def fill(tab, selector, value):
    tab.each(selector, f"""(it.value = {json.dumps(value)},
        ["input", "change"].map(name => it.dispatchEvent(new Event(name, {{ bubbles: true }}))))""")


def enter_jazz_night(tab):
    tab.click(".to-charters")
    tab.click(".office .primary")
    tab.wait_for(".workshop")
    for field, value in enumerate(["Jazz Night", "4", "3"], start=1):
        fill(tab, f".particulars label:nth-child({field}) :is(input, select)", value)
    for case in ["Saxophone case", "Hatbox", "Valise", "Sextant case"]:
        tab.click(f".offer:nth-child({tab.texts('.pick').index(case) + 1}) .pick")
    tab.click("[aria-label='The saxophone case must travel']")


def make_it_twice(tab, refused):
    enter_jazz_night(tab)
    tab.click(".make")
    tab.wait_for(".refused")
    assert tab.texts(".refused") == [REFUSAL] and tab.run("localStorage.length") == 0

    refused.clear()
    tab.click(".make")
    tab.wait_until(lambda: tab.texts("aside h2") == ["Jazz Night"], "the charter to open")
    assert tab.texts(".piece, dialog") == []
    assert tab.texts(".figures .muted") == ["perfect: 4", "perfect: 3"]


# The search comes in two parts: a worker's script, and the solver's Wasm.
with Chromium() as chromium:
    for part in ["worker", "solver"]:
        refused = [part]
        with serve(is_refused=lambda path: any(it in path for it in refused)) as site:
            with chromium.visitor() as open_tab:
                tab = open_tab(site)
                tab.call("Emulation.setDeviceMetricsOverride",
                         width=1280, height=720, deviceScaleFactor=1, mobile=False)
                print(part)
                make_it_twice(tab, refused)
