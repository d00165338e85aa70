#!/usr/bin/env python3
"""With forced colors, silhouettes stand out, and overlays and locks can be read. It goes by screenshots."""
import base64
import sys
from concurrent.futures import ThreadPoolExecutor

from support.chromium import open_tab

LEAST_CONTRAST = 7

# A halo is the ring around a locked part, which `check_lock` looks at.
EVERY_SHAPE = "path:not(.halo)"

# For each path that matches, gives the commonest pair of colors where it alone is filled: as it's
# shown, and with the paths hidden. A part that's wholly behind others has none.
COLORS = """async (selector, shown, hidden) => {
  const pens = await Promise.all([shown, hidden].map(async png => {
    const bitmap = await createImageBitmap(new Blob([Uint8Array.from(atob(png), c => c.charCodeAt(0))]))
    const pen = new OffscreenCanvas(bitmap.width, bitmap.height).getContext("2d", { willReadFrequently: true })
    pen.drawImage(bitmap, 0, 0)
    return pen
  }))
  return [...document.querySelectorAll(selector)].flatMap(path => {
    const box = path.getBoundingClientRect(), counts = new Map()
    if (box.width == 0 || getComputedStyle(path).fill == "none") return []
    const fromScreen = path.getScreenCTM().inverse()
    const others = [...path.parentNode.querySelectorAll("path:not(.halo)")].filter(other => other != path)
    for (let i = 0; i < 900; i++) {
      const x = Math.floor((box.left + box.width * (i % 30 + 0.5) / 30) * devicePixelRatio)
      const y = Math.floor((box.top + box.height * (Math.floor(i / 30) + 0.5) / 30) * devicePixelRatio)
      const point = new DOMPoint((x + 0.5) / devicePixelRatio, (y + 0.5) / devicePixelRatio).matrixTransform(fromScreen)
      if (!path.isPointInFill(point) || others.some(other => other.isPointInFill(point))) continue
      const pair = JSON.stringify(pens.map(pen => [...pen.getImageData(x, y, 1, 1).data.slice(0, 3)]))
      counts.set(pair, (counts.get(pair) ?? 0) + 1)
    }
    const commonest = [...counts].sort((a, b) => b[1] - a[1])[0]
    return commonest ? [JSON.parse(commonest[0])] : []
  })
}"""

SET_VISIBILITY = """(selector, value) => {
  for (const element of document.querySelectorAll(selector)) element.style.visibility = value
}"""

faults = []


def luminance(color):
    red, green, blue = (c / 3294.6 if c <= 10 else ((c / 255 + 0.055) / 1.055) ** 2.4 for c in color)
    return 0.2126 * red + 0.7152 * green + 0.0722 * blue


def contrast(first, second):
    darker, lighter = sorted([luminance(first), luminance(second)])
    return (lighter + 0.05) / (darker + 0.05)


def settled_screenshot(tab):
    tab.run("() => Promise.allSettled(document.getAnimations().map(animation => animation.finished))")
    return tab.screenshot()


def without(tab, selector):
    tab.run(SET_VISIBILITY, selector, "hidden")
    png = settled_screenshot(tab)
    tab.run(SET_VISIBILITY, selector, "")
    return png


def check_shapes(tab, place, selectors):
    """Returns the colors of the shapes that each selector matches."""
    shots = [base64.b64encode(png).decode() for png in [settled_screenshot(tab), without(tab, "path")]]
    inks = []
    for selector in selectors:
        pairs = tab.run(COLORS, selector, *shots)
        worst = min((contrast(ink, behind) for ink, behind in pairs), default=0)
        if worst < LEAST_CONTRAST:
            faults.append(f"{place}: {selector} has a contrast of {worst:.1f}")
        inks.append({tuple(ink) for ink, _ in pairs})
    return inks


def check_overlays(tab, place):
    members, offers = check_shapes(tab, place, [".overlay .member", ".overlay .offer"])
    if not (all(red > blue + 100 for red, _, blue in members) and all(blue > red + 100 for red, _, blue in offers)):
        faults.append(f"{place}: the overlays aren't orange and blue")


def check_lock(tab, place):
    [ink] = check_shapes(tab, place, ["#offer [data-part=body]"])[0] or [(0, 0, 0)]
    ring, paper, words, widths = tab.run("""() => {
      const numbers = color => color.match(/[0-9.]+/g).slice(0, 3).map(Number)
      const style = selector => getComputedStyle(document.querySelector(selector))
      const widths = ["tail", "body"].map(part => style(`[data-lock=${part}]`).borderTopWidth)
      const words = ["small", "b"].map(tag => numbers(style(`[data-lock=tail] ${tag}`).color))
      return [numbers(style(".halo").stroke), numbers(style(".specimen").backgroundColor), words, widths]
    }""")
    if min(contrast(ring, ink), contrast(ring, paper)) < 3 or settled_screenshot(tab) == without(tab, ".halo"):
        faults.append(f"{place}: the ring around the locked tail can't be seen")
    if any(contrast(color, paper) < LEAST_CONTRAST for color in words):
        faults.append(f"{place}: the locked row's words can't be read")
    if widths[0] == widths[1]:
        faults.append(f"{place}: the locked row has the same border as the rest")


def point_at(tab, selector):
    x, y = tab.run("""selector => {
      const box = document.querySelector(selector).getBoundingClientRect()
      return [box.left + box.width / 2, box.top + box.height / 2]
    }""", selector)
    tab.call("Input.dispatchMouseEvent", type="mouseMoved", x=x, y=y)


def check_every_screen(tab, scheme):
    tab.click("[role=tab]:nth-of-type(1)")
    point_at(tab, "[data-lock=body]")
    tab.wait_for(".pointed-at")
    check_shapes(tab, f"{scheme}, pointing at a part", [EVERY_SHAPE])
    tab.click(".strip .tile")
    check_shapes(tab, f"{scheme} keeper", [f"dialog {EVERY_SHAPE}"])
    tab.click("dialog .row button:nth-child(2)")  # This takes it off the sheet.
    tab.click("dialog [aria-label=Close]")
    tab.click("[role=tab]:nth-of-type(3)")
    point_at(tab, ".kin")
    tab.wait_for(".tracing .off-sheet")
    tab.run(SET_VISIBILITY, "#name-tag", "hidden")
    check_shapes(tab, f"{scheme}, tracing a keeper", [EVERY_SHAPE])
    for width, height in [(1280, 1250), (390, 2200)]:
        tab.call("Emulation.setDeviceMetricsOverride", width=width, height=height, deviceScaleFactor=2, mobile=False)
        for screen in range(1, tab.run("() => document.querySelectorAll('[role=tab]').length") + 1):
            tab.click(f"[role=tab]:nth-of-type({screen})")
            check_shapes(tab, f"{scheme} screen {screen}, {width} wide", [EVERY_SHAPE])


def check_scheme(tab, scheme):
    features = {"forced-colors": "active", "prefers-color-scheme": scheme, "prefers-reduced-motion": "reduce"}
    tab.call("Emulation.setEmulatedMedia", features=[{"name": k, "value": v} for k, v in features.items()])
    tab.call("Emulation.setDeviceMetricsOverride", width=1280, height=1250, deviceScaleFactor=2, mobile=False)
    tab.open()
    for _ in range(3):
        tab.click(".verdicts .primary")
    tab.click("[data-lock=tail]")
    check_shapes(tab, f"{scheme} Breed", ["#offer .part", ".squint path", ".parts .swatch path", ".strip path"])
    check_overlays(tab, f"{scheme} Breed")
    check_lock(tab, f"{scheme} Breed")
    tab.click("#brief")
    check_shapes(tab, f"{scheme} brief", ["dialog .swatch path"])
    tab.click("dialog [aria-label=Close]")
    tab.click("[role=tab]:nth-of-type(2)")
    check_shapes(tab, f"{scheme} Sheet", [".tile path"])
    tab.click("[role=tab]:nth-of-type(4)")
    check_shapes(tab, f"{scheme} Cast", [".members .silhouette:not(.overlay) path"])
    check_overlays(tab, f"{scheme} Cast")


def check(scheme):
    with open_tab() as tab:
        check_scheme(tab, scheme)
        check_every_screen(tab, scheme)


with ThreadPoolExecutor() as pool:
    list(pool.map(check, ["dark", "light"]))

sys.exit("\n".join(faults) or 0)
