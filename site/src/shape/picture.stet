// Tells the character in one of the artist's pictures from its background.
import ./contrast { Contrast }

// There are four bytes for each pixel, which are red, green, blue and alpha.
pub data Picture { width: Size, height: Size, bytes: List<u8> }

// In a picture with transparency, a pixel stands out by its opacity. In any other, it stands out by
// how far it is from the color around the border, in the channel where that's furthest.
pub fn Picture.contrast(self) -> Contrast {
  count = @width * @height
  var levels = List.filled_by(count, pixel => @bytes[4 * pixel + 3])
  is_opacity = levels.count(opacity => opacity < 128) > count / 20
  if not is_opacity {
    (red, green, blue) = (@border_median(0), @border_median(1), @border_median(2))
    for pixel in 0..count {
      at = 4 * pixel
      most = max(gap(@bytes[at], red), max(gap(@bytes[at + 1], green), gap(@bytes[at + 2], blue)))
      levels[pixel] = if levels[pixel] < 128 { 0 } else { most }
    }
  }

  Contrast { width: @width, height: @height, levels, is_opacity }
}

fn gap(one: u8, other: u8) -> u8 { max(one, other) - min(one, other) }

fn Picture.border_median(self, channel: Int) -> u8 {
  var border = List<Int>()
  for column in 0..@width { border.extend([column, (@height - 1) * @width + column]) }
  for row in 0..@height { border.extend([row * @width, (row + 1) * @width - 1]) }
  border.map(pixel => @bytes[4 * pixel + channel]).sorted()[border.size / 2]
}
