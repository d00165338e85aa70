// The jobs on pictures that are left to the browser.
import browser
import markup
import ../shape/picture { Picture }

// Chromium has no larger square canvas.
const longest_side = 16_384

fn new_canvas(width: Int, height: Int) -> OffscreenCanvas {
  proved require 1 <= width <= longest_side and 1 <= height <= longest_side

  OffscreenCanvas(width, height)
}

pub fn png_of(svg: Html) -> List<u8> {
  // An address may be made only for an SVG that's trusted. This one is the page's own markup, in
  // which any outside text has been escaped.
  address = URL.any_create_object_url(Blob([svg.text()], type: "image/svg+xml"))
  image = Image()
  image.src = address
  await image.decode()
  URL.revoke_object_url(address)
  surface = new_canvas(image.natural_width, image.natural_height)
  pen = surface.get_context("2d") else panic("a new canvas has a 2D context")
  pen.draw_image(image, 0, 0)
  png = await surface.convert_to_blob(type: "image/png")
  (await png.array_buffer()).list()
}

// Decodes a picture, and scales it so that its longer side is from `least` to `most` pixels.
pub fn picture_of(bytes: [u8], least: Size, most: Size) -> Picture {
  bitmap = await window.create_image_bitmap(Blob([Uint8Array(bytes)]))
  longer = max(bitmap.width, bitmap.height)
  side = Int(longer).clamp(least, most)
  (width, height) = (max(bitmap.width * side / longer, 1), max(bitmap.height * side / longer, 1))
  pen = new_canvas(width, height).get_context("2d") else panic("a new canvas has a 2D context")
  pen.draw_image(bitmap, 0, 0, width, height)
  Picture { width, height, bytes: pen.get_image_data(0, 0, width, height).data.list() }
}
