#!/usr/bin/env python3
"""A tab that's busy with a large picture doesn't replace what another tab saves meanwhile."""
from support.chromium import open_tab
from support.pictures import ADD_PICTURE

# The page reads a picture in the same turn in which it gets its pixels.
TELL_WHEN_BUSY = """() => {
  const pen = OffscreenCanvasRenderingContext2D.prototype, getImageData = pen.getImageData
  const channel = new BroadcastChannel("busy")
  pen.getImageData = function (...area) {
    channel.postMessage("")
    return getImageData.apply(this, area)
  }
}"""

KEEP_WHEN_TOLD = """() => {
  new BroadcastChannel("busy").onmessage = () => document.querySelector(".verdicts .primary").click()
}"""

with open_tab() as busy:
    other = busy.another()
    busy.open()
    other.open()
    other.run(KEEP_WHEN_TOLD)
    busy.run(TELL_WHEN_BUSY)
    busy.run(ADD_PICTURE, dict(size=4000, width=4096, height=4096, paper="white", ink="white", line=3))
    other.wait_for(".strip .tile")
    other.click("[role=tab]:nth-of-type(4)")
    other.wait_for("[aria-label='Remove Hero']")
    other.click("[role=tab]:nth-of-type(1)")
    tally = other.run("() => document.querySelector('#tally').textContent")
    assert tally == "1 of 50 kept", tally
