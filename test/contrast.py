#!/usr/bin/env python3
"""In a contrast theme, stars can be counted and buttons read on each screen. It judges by the pixels."""
import json

from chromium import JAZZ_NIGHT, Chromium, serve

# For each box of a picture: the most contrast that anything in it has with its commonest color, and
# whether what's drawn there is solid in the middle.
MEASURE = """async (png, boxes) => {
  const picture = await createImageBitmap(new Blob([Uint8Array.from(atob(png), c => c.charCodeAt())]))
  const pen = new OffscreenCanvas(picture.width, picture.height).getContext("2d")
  pen.drawImage(picture, 0, 0)
  const linear = c => (c /= 255) <= 0.04045 ? c / 12.92 : ((c + 0.055) / 1.055) ** 2.4
  return boxes.map(box => {
    const sides = [box.x, box.y, box.width, box.height].map(n => Math.round(n * devicePixelRatio))
    const { data, width } = pen.getImageData(...sides), lights = [], counts = new Map()
    for (let i = 0; i < data.length; i += 4) {
      const light = 0.2126 * linear(data[i]) + 0.7152 * linear(data[i + 1]) + 0.0722 * linear(data[i + 2])
      lights.push(light + 0.05)
      counts.set(light + 0.05, (counts.get(light + 0.05) ?? 0) + 1)
    }
    const ground = [...counts].reduce((a, b) => b[1] > a[1] ? b : a)[0]
    const contrasts = lights.map(light => Math.max(light / ground, ground / light))
    const ink = contrasts.flatMap((contrast, i) => contrast >= 3 ? [i] : [])
    const mean = f => Math.round(ink.reduce((sum, i) => sum + f(i), 0) / ink.length)
    const middle = mean(i => Math.floor(i / width)) * width + mean(i => i % width)
    return { contrast: contrasts.reduce((a, b) => Math.max(a, b)), is_solid: contrasts[middle] >= 3 }
  })
}"""


def measure(tab, boxes):
    tab.run("document.getAnimations().forEach(it => it.finish())")
    png = tab.call("Page.captureScreenshot")["data"]
    return tab.run(f"({MEASURE})({json.dumps(png)}, {boxes})")


def stars_that_look_earned(tab, selector):
    """Gives a count for each row of stars."""
    boxes = f"""[...document.querySelectorAll("{selector} .stars > *")]
      .map(it => it.getBoundingClientRect())"""
    solid = [star["is_solid"] for star in measure(tab, boxes)]
    return [sum(solid[i:i + 3]) for i in range(0, len(solid), 3)]


# The words and icons of every button that's in view, apart from its stars and its picture of a case.
LABELS = """[...document.querySelectorAll("button")].flatMap(button => {
  const parts = [...button.querySelectorAll(".glyph:not(svg *)")]
  for (const holder of [button, ...button.querySelectorAll(":not(svg *, .stars *)")]) {
    for (const node of holder.childNodes) {
      if (node.nodeType != Node.TEXT_NODE || !node.data.trim()) continue
      parts.push(new Range())
      parts.at(-1).selectNode(node)
    }
  }
  const shows = (x, y) => button.contains(document.elementFromPoint(x, y))
  return parts.map(part => part.getBoundingClientRect().toJSON())
    .filter(box => shows(box.left + 1, box.top + 1) && shows(box.right - 1, box.bottom - 1))
    .map(box => ({ ...box, name: button.ariaLabel ?? button.textContent }))
})"""


def expect_a_clear_screen(tab, with_button):
    """Every button can be read, and every row of stars looks like what it tells a screen reader."""
    tab.wait_for(with_button)
    tab.run(f"document.querySelector({json.dumps(with_button)}).scrollIntoView({{ block: 'end' }})")
    contrasts = [label["contrast"] for label in measure(tab, LABELS)]
    names = [label["name"] for label in tab.run(LABELS)]
    assert tab.each(with_button, "it.ariaLabel ?? it.textContent")[0] in names, (with_button, names)
    faint = [name for name, contrast in zip(names, contrasts) if contrast < 4.5]
    assert not faint, faint

    tab.run("scrollTo(0, 0)")
    front = next(it for it in ["dialog.confirm", "dialog", "body"] if tab.texts(it))
    said = tab.each(f"{front} .stars", "parseInt(it.ariaLabel)")
    assert stars_that_look_earned(tab, front) == said, said


def play(tab):
    tab.wait_for(".game")
    tab.load("trombone", turns=0, x=1, y=1)
    tab.click(".lurch")
    expect_a_clear_screen(tab, ".lurch[aria-pressed=true]")
    tab.ride()
    assert stars_that_look_earned(tab, ".award") == [0]
    assert stars_that_look_earned(tab, "nav") == [0] * 12

    tab.click(".choices button")
    tab.load("saddle", turns=0, x=0, y=0)
    tab.ride()
    assert stars_that_look_earned(tab, ".award") == [2]
    expect_a_clear_screen(tab, ".choices .brass")
    assert stars_that_look_earned(tab, "nav") == [2] + [0] * 11

    tab.run(f"location.hash = '{JAZZ_NIGHT}'")
    tab.wait_for_link()
    assert stars_that_look_earned(tab, "nav") == [2] + [0] * 11
    for is_on in ["true", "false"]:
        expect_a_clear_screen(tab, f"[aria-label=Sound][aria-pressed={is_on}]")
        tab.click("[aria-label=Sound]")

    tab.click(".to-charters")
    tab.wait_for(".charters")
    assert stars_that_look_earned(tab, ".charters") == [0]
    expect_a_clear_screen(tab, ".charters .open")
    tab.click("[aria-label^=Remove]")
    expect_a_clear_screen(tab, "dialog.confirm .danger")
    tab.click("dialog.confirm button")
    tab.click("[aria-label^=Edit]")
    expect_a_clear_screen(tab, ".pick[aria-pressed=true]")
    tab.click(".workshop .heading button")
    expect_a_clear_screen(tab, "[role=menuitem]")


with serve() as site, Chromium() as chromium:
    for theme in ["light", "dark"]:
        for width, height in [(1280, 720), (375, 667)]:
            with chromium.visitor() as open_tab:
                tab = open_tab(site)
                tab.call("Emulation.setDeviceMetricsOverride",
                         width=width, height=height, deviceScaleFactor=2, mobile=False)
                tab.call("Emulation.setEmulatedMedia", features=[
                    dict(name="forced-colors", value="active"),
                    dict(name="prefers-color-scheme", value=theme),
                ])
                print(theme, width, height)
                play(tab)
