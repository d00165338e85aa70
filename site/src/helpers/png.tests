// Colors, and a writer of PNG files that have a palette.
import crc

// Colors are 0xRRGGBBAA.
pub const clear: u32 = 0x00000000
pub const black: u32 = 0x000000ff
pub const white: u32 = 0xffffffff

// This many colors, evenly spaced from one to the other.
pub fn blends(first: u32, last: u32, count: Size) -> List<u32> {
  List.filled_by(count, step => {
    var color: u32 = 0
    for shift in [24, 16, 8, 0] {
      (from, to) = (Int(u8.wrap(first >> shift)), Int(u8.wrap(last >> shift)))
      color |= u32(from + (to - from) * step / (count - 1)) << shift
    }

    color
  })
}

// Each pixel is a position in the palette.
pub fn png_with(palette: [u32], pixels: [u8], width: Size) -> List<u8> {
  var header = List<u8>()
  header.put_be32(u32(width))
  header.put_be32(u32(pixels.size / width))
  header.extend([8, 3, 0, 0, 0])
  var colors = List<u8>()
  for color in palette {
    colors.extend([24, 16, 8].map(shift => u8.wrap(color >> shift)))
  }

  var file: List<u8> = [0x89, 'P', 'N', 'G', 13, 10, 26, 10]
  add_chunk(edit file, "IHDR", header)
  add_chunk(edit file, "PLTE", colors)
  add_chunk(edit file, "tRNS", palette.map(color => u8.wrap(color)))
  add_chunk(edit file, "IDAT", stored_rows(pixels, width))
  add_chunk(edit file, "IEND", [])
  file
}

fn add_chunk(edit file: List<u8>, kind: Str, body: [u8]) {
  file.put_be32(u32(body.size))
  file.extend(kind)
  file.extend(body)
  file.put_be32(crc.crc32(crc.crc32(0, kind), body))
}

// A zlib stream with no compression, and a block for each row.
fn stored_rows(pixels: [u8], width: Size) -> List<u8> {
  height = pixels.size / width
  var stream: List<u8> = [0x78, 0x01], low = 1, high = 0
  for row in 0..height {
    var bytes: List<u8> = [0]
    bytes.extend(pixels[row * width..(row + 1) * width])
    stream.push(if row == height - 1 { 1 } else { 0 })
    stream.put_le16(u16(bytes.size))
    stream.put_le16(~u16(bytes.size))
    stream.extend(bytes)
    for byte in bytes {
      low += byte
      high += low
    }

    (low, high) = (low % 65521, high % 65521)
  }

  stream.put_be16(u16(high))
  stream.put_be16(u16(low))
  stream
}
