// The jobs on pictures that are left to the browser.
import browser
import markup
import ../shape/picture { Picture }

// Chromium has no larger square canvas.
const longest_side = 16_384
type Side = Int where 1 <= it <= longest_side

fn new_canvas(width: Int, height: Int) -> OffscreenCanvas {
  proved require 1 <= width <= longest_side and 1 <= height <= longest_side

  OffscreenCanvas(width, height)
}

// Scales a size down if its longer side is over `most`.
fn fitted(width: Int, height: Int, most: Side) -> (Int, Int) {
  require width > 0 and height > 0
  claim if max(width, height) <= most { result == (width, height) }

  longer = max(width, height)
  side = min(longer, most)
  (max(width * side / longer, 1), max(height * side / longer, 1))
}

// One that's too large for a canvas is scaled down.
pub fn png_of(svg: Html) -> List<u8> {
  // An address may be made only for an SVG that's trusted. This one is the page's own markup, in
  // which any outside text has been escaped.
  address = URL.any_create_object_url(Blob([svg.xml()], type: "image/svg+xml"))
  image = Image()
  image.src = address
  await image.decode()
  URL.revoke_object_url(address)
  (width, height) = fitted(image.natural_width, image.natural_height, longest_side)
  surface = new_canvas(width, height)
  pen = surface.get_context("2d") else panic("a new canvas has a 2D context")
  pen.draw_image(image, 0, 0, width, height)
  png = await surface.convert_to_blob(type: "image/png")
  (await png.array_buffer()).list()
}

// Decodes a picture, and scales it down if its longer side is over `most` pixels.
pub fn picture_of(bytes: [u8], most: Side) -> Picture {
  bitmap = await window.create_image_bitmap(Blob([Uint8Array(bytes)]))
  (width, height) = fitted(bitmap.width, bitmap.height, most)
  pen = new_canvas(width, height).get_context("2d") else panic("a new canvas has a 2D context")
  pen.draw_image(bitmap, 0, 0, width, height)
  Picture { width, height, bytes: pen.get_image_data(0, 0, width, height).data.list() }
}
