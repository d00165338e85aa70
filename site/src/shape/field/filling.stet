// Fills in the areas that ink encloses, by a flood from the border.
part of field

const far_inside = 1000.0

// Samples are numbered row by row.
spec fn is_clear(field: Field, sample: Int) -> Bool {
  0 <= sample < field.depths.size and not (field.depths[sample] > 0)
}

spec fn starts_a_row(field: Field, sample: Int) -> Bool {
  opaque

  field.width > 0 and sample % field.width == 0
}

spec fn is_on_border(field: Field, sample: Int) -> Bool {
  sample < field.width
    or sample >= field.depths.size - field.width
    or starts_a_row(field, sample)
    or starts_a_row(field, sample + 1)
}

// A flood comes in at the border, and spreads up, down, left and right until it meets ink.
spec fn is_flood(field: Field, is_wet: [Bool]) -> Bool {
  field.width > 0
    and is_wet.size == field.depths.size
    and (every sample in 0..is_wet.size {
      if is_clear(field, sample) and not is_wet[sample] {
        not is_on_border(field, sample)
          and not is_wet[sample - 1]
          and not is_wet[sample + 1]
          and not is_wet[sample - field.width]
          and not is_wet[sample + field.width]
      }
    })
}

spec fn has_way_out(field: Field, sample: Int) -> Bool {
  opaque

  every is_wet: List<Bool> {
    if is_flood(field, is_wet) { is_wet.get(sample) == true }
  }
}

// Inks every area that the ink wholly encloses, and returns whether there was one.
pub fn Field.fill_enclosed(edit self) -> Bool {
  require @depths.size == @width * @height and @width > 0
  claim @width == old @width and @height == old @height and @depths.size == old @depths.size
  claim every sample in 0..@depths.size {
    is_clear(self, sample) == (is_clear(old self, sample) and has_way_out(old self, sample))
  }

  claim result
    == (any sample in 0..@depths.size { is_clear(self, sample) != is_clear(old self, sample) })

  is_open = @open_samples()
  var has_filled = false
  for sample in 0..is_open.size {
    invariant every other in 0..@depths.size {
      is_clear(self, other) == (is_clear(old self, other) and (other >= sample or is_open[other]))
    }

    if is_open[sample] or @depths[sample] > 0 { continue }
    @depths[sample] = far_inside
    has_filled = true
  }

  has_filled
}

// Whether each sample can be reached from the border without crossing ink. No step is diagonal,
// or it would slip through a thin, slanting line.
fn Field.open_samples(self) -> List<Bool> {
  proved require @depths.size == @width * @height and @width > 0
  claim result.size == @depths.size
  claim every sample in 0..result.size {
    result[sample] == (is_clear(self, sample) and has_way_out(self, sample))
  }

  var is_open = List.filled(@depths.size, false), starts = @border_samples()

  // A picture has millions of samples, so each turn opens a whole run of them along a row.
  while starts.pop() is some(start) {
    invariant all_lead_out(self, is_open, starts)

    // Runs are opened whole, which is why one start is enough for each.
    invariant has_whole_runs(self, is_open)
    invariant covers_border(self, is_open, starts)
    invariant covers_next_rows(self, is_open, starts, -@width)
    invariant covers_next_rows(self, is_open, starts, @width)

    if is_open[start] or @depths[start] > 0 { continue }
    (first, end) = @run_around(start)
    proof run_leads_out(self, first, start, end)
    is_open[first..end].fill(true)
    if start >= @width { @add_run_starts(edit starts, first - @width, end - @width) }
    if start + @width < @depths.size { @add_run_starts(edit starts, first + @width, end + @width) }
  }

  proof search_ends_in_a_flood(self, is_open)
  is_open
}

// Whether most of the border is clear. A closely cropped character touches a little of it.
pub fn Field.has_margin(self) -> Bool {
  require @depths.size == @width * @height and @width > 0

  border = @border_samples()
  border.count(sample => @depths[sample] > 0) < border.size / 4
}

fn Field.border_samples(self) -> List<Int> {
  proved require @depths.size == @width * @height and @width > 0
  claim every sample in 0..@depths.size { result.has(sample) == is_on_border(self, sample) }

  var border = List<Int>()
  for column in 0..@width {
    invariant every sample in 0..@depths.size {
      border.has(sample) == (sample < column or 0 <= sample - (@depths.size - @width) < column)
    }

    border.extend([column, (@height - 1) * @width + column])
  }

  for row in 0..@height {
    invariant every sample in 0..@depths.size {
      border.has(sample)
        == (is_on_border(self, sample)
          and (sample < max(row * @width, @width) or sample >= @depths.size - @width))
    }

    border.extend([row * @width, (row + 1) * @width - 1])
  }

  border
}

// The clear samples to either side of this one, as far as the ink or the end of its row.
fn Field.run_around(self, start: Int) -> (Int, Int) {
  proved require @depths.size == @width * @height and @width > 0 and is_clear(self, start)
  claim result.0 <= start < result.1 and is_whole_run(self, result.0, result.1)
  claim (result.0 >= @width) == (result.1 > @width)
  claim (result.0 + @width < @depths.size) == (result.1 + @width <= @depths.size)

  row_start = start - start % @width
  var first = start, end = start + 1
  while first > row_start and not (@depths[first - 1] > 0) {
    invariant row_start <= first <= start
      and (every sample in first..start { is_clear(self, sample) })

    first -= 1
  }

  while end < row_start + @width and not (@depths[end] > 0) { end += 1 }

  (first, end)
}

// Adds the first sample of each clear stretch between these two.
fn Field.add_run_starts(self, edit starts: List<Int>, first: Int, end: Int) {
  proved require 0 <= first <= end <= @depths.size
  claim every sample in 0..@depths.size {
    starts.has(sample) == ((old starts).has(sample) or starts_a_stretch(self, sample, first, end))
  }

  for next in first..end {
    if @depths[next] > 0 { continue }
    if next == first or @depths[next - 1] > 0 { starts.push(next) }
  }
}
