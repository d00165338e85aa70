// Finds the silhouette in one of the artist's pictures.
import ./field { Field }

// There are four bytes for each pixel, which are red, green, blue and alpha.
pub data Picture { width: Size, height: Size, bytes: List<u8> }

// A color has to differ from the background by more than this, so that JPEG noise isn't ink.
const least_contrast = 48.0

// A picture with transparency is ink wherever it's opaque. Any other is ink wherever it differs
// from the color around its border.
pub fn Picture.silhouette(self) -> Field {
  count = @width * @height
  opacity = List.filled_by(count, pixel => F64(@bytes[4 * pixel + 3]) - 127.5)
  if opacity.count(depth => depth < 0) > count / 20 {
    return Field { width: @width, height: @height, depths: opacity }
  }

  background = [0, 1, 2].map(channel => @border_median(channel))
  contrast = List.filled_by(
    count,
    pixel => min(opacity[pixel], @contrast(pixel, background) - least_contrast),
  )
  Field { width: @width, height: @height, depths: contrast }
}

fn Picture.contrast(self, pixel: Int, background: [u8]) -> F64 {
  var most = 0.0
  for channel, level in background {
    most = max(most, (F64(@bytes[4 * pixel + channel]) - F64(level)).abs())
  }

  most
}

fn Picture.border_median(self, channel: Int) -> u8 {
  var border = List<Int>()
  for column in 0..@width { border.extend([column, (@height - 1) * @width + column]) }
  for row in 0..@height { border.extend([row * @width, (row + 1) * @width - 1]) }
  border.map(pixel => @bytes[4 * pixel + channel]).sorted()[border.size / 2]
}
