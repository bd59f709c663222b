#!/usr/bin/env python3
"""Case 5 of the ticket about high contrast. It judges by the pixels on the screen."""
import json

from chromium import JAZZ_NIGHT, Chromium, serve

# For each box of a picture: the most contrast that anything in it has with its commonest color, and
# whether what's drawn there is solid in the middle.
MEASURE = """async (png, boxes) => {
  const picture = await createImageBitmap(new Blob([Uint8Array.from(atob(png), c => c.charCodeAt())]))
  const pen = new OffscreenCanvas(picture.width, picture.height).getContext("2d")
  pen.drawImage(picture, 0, 0)
  const linear = c => (c /= 255) <= 0.04045 ? c / 12.92 : ((c + 0.055) / 1.055) ** 2.4
  return boxes.map(box => {
    const sides = [box.x, box.y, box.width, box.height].map(n => Math.round(n * devicePixelRatio))
    const { data, width } = pen.getImageData(...sides), lights = [], counts = new Map()
    for (let i = 0; i < data.length; i += 4) {
      const light = 0.2126 * linear(data[i]) + 0.7152 * linear(data[i + 1]) + 0.0722 * linear(data[i + 2])
      lights.push(light + 0.05)
      counts.set(light + 0.05, (counts.get(light + 0.05) ?? 0) + 1)
    }
    const ground = [...counts].reduce((a, b) => b[1] > a[1] ? b : a)[0]
    const contrasts = lights.map(light => Math.max(light / ground, ground / light))
    const ink = contrasts.flatMap((contrast, i) => contrast >= 3 ? [i] : [])
    const mean = f => Math.round(ink.reduce((sum, i) => sum + f(i), 0) / ink.length)
    const middle = mean(i => Math.floor(i / width)) * width + mean(i => i % width)
    return { contrast: contrasts.reduce((a, b) => Math.max(a, b)), is_solid: contrasts[middle] >= 3 }
  })
}"""


def measure(tab, boxes):
    tab.run("document.getAnimations().forEach(it => it.finish())")
    png = tab.call("Page.captureScreenshot")["data"]
    return tab.run(f"({MEASURE})({json.dumps(png)}, {boxes})")


def stars_that_look_earned(tab, selector):
    """Gives a count for each row of stars."""
    boxes = f"""[...document.querySelectorAll("{selector} .stars > *")]
      .map(it => it.getBoundingClientRect())"""
    solid = [star["is_solid"] for star in measure(tab, boxes)]
    return [sum(solid[i:i + 3]) for i in range(0, len(solid), 3)]


def expect_to_see(tab, selector):
    [icon] = measure(tab, f"[document.querySelector('{selector}').getBoundingClientRect()]")
    assert icon["contrast"] >= 4.5, (selector, icon)


def play(tab):
    tab.wait_for(".game")
    tab.load("trombone", turns=0, x=1, y=1)
    tab.ride()
    assert stars_that_look_earned(tab, ".award") == [0]
    assert stars_that_look_earned(tab, "nav") == [0] * 12

    tab.click(".choices button")
    tab.load("saddle", turns=0, x=0, y=0)
    tab.ride()
    assert stars_that_look_earned(tab, ".award") == [2]
    assert stars_that_look_earned(tab, "nav") == [2] + [0] * 11

    tab.run(f"location.hash = '{JAZZ_NIGHT}'")
    tab.wait_for_link()
    assert stars_that_look_earned(tab, "nav") == [2] + [0] * 11
    for is_on in ["true", "false"]:
        tab.wait_for(f"[aria-label=Sound][aria-pressed={is_on}]")
        expect_to_see(tab, "[aria-label=Sound] svg")
        tab.click("[aria-label=Sound]")

    tab.click(".to-charters")
    tab.wait_for(".charters")
    assert stars_that_look_earned(tab, ".charters") == [0]


with serve() as site, Chromium() as chromium:
    for theme in ["light", "dark"]:
        for width, height in [(1280, 720), (375, 667)]:
            with chromium.visitor() as open_tab:
                tab = open_tab(site)
                tab.call("Emulation.setDeviceMetricsOverride",
                         width=width, height=height, deviceScaleFactor=2, mobile=False)
                tab.call("Emulation.setEmulatedMedia", features=[
                    dict(name="forced-colors", value="active"),
                    dict(name="prefers-color-scheme", value=theme),
                ])
                print(theme, width, height)
                play(tab)
