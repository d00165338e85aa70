"""Draws the creature on offer on a canvas, and adds that picture to the cast."""

ADD_PICTURE = """async ({ size, width, height, paper, ink = "black", line = 0, quality }) => {
  const stage = document.querySelector(".squint svg"), box = stage.viewBox.baseVal
  const shape = new Path2D(stage.querySelector("path").getAttribute("d"))
  const scale = size / Math.max(box.width, box.height)
  const pen = new OffscreenCanvas(width, height).getContext("2d")
  if (paper) {
    pen.fillStyle = paper
    pen.fillRect(0, 0, width, height)
  }
  pen.translate(width / 2, height / 2)
  pen.scale(scale, scale)
  pen.translate(-box.x - box.width / 2, -box.y - box.height / 2)
  Object.assign(pen, { fillStyle: ink, lineWidth: 2 * line / scale, lineJoin: "round" })
  if (line) pen.stroke(shape)
  pen.fill(shape)
  const blob = await pen.canvas.convertToBlob(quality ? { type: "image/jpeg", quality } : {})

  document.querySelector("[role=tab]:nth-of-type(4)").click()
  await new Promise(requestAnimationFrame)
  const chosen = new DataTransfer(), field = document.querySelector("input[type=file]")
  chosen.items.add(new File([blob], "Hero", { type: blob.type }))
  field.files = chosen.files
  field.dispatchEvent(new Event("change", { bubbles: true }))
}"""

OFFER = "() => document.querySelector('#offer-name').textContent"

SET_LIMIT = """limit => {
  const slider = document.querySelector("[aria-label='Similarity limit']")
  slider.value = limit
  for (const kind of ["input", "change"]) slider.dispatchEvent(new Event(kind, { bubbles: true }))
}"""


def set_limit(tab, limit):
    tab.click("[role=tab]:nth-of-type(4)")
    tab.run(SET_LIMIT, limit)
    tab.click("[role=tab]:nth-of-type(1)")


def try_picture(tab, **picture):
    """Returns whether the offer was ruled out, and the card's warning. Then it undoes the picture.

    `line` is the width of a black line that's just outside the shape. A `quality` makes it a JPEG.
    """
    offer = tab.run(OFFER)
    tab.run(ADD_PICTURE, picture)
    tab.wait_for("[aria-label='Remove Hero']")
    warning = tab.run("() => document.querySelector('.members .warning')?.textContent")
    tab.click("[role=tab]:nth-of-type(1)")
    is_ruled_out = tab.run(OFFER) != offer
    tab.click("[aria-label=Undo]")
    return is_ruled_out, warning
