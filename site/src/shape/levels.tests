import ./contrast { Contrast }

// The rows are separated by spaces, and each digit is a level in ninths.
pub fn contrast_of(rows: Str) -> Contrast {
  width = rows.cut(' ').0.size
  levels = rows.replace(" ", "").bytes.map(digit => u8(Int(digit - '0') * 255 / 9))
  Contrast { width, height: levels.size / width, levels, is_opacity: false }
}
