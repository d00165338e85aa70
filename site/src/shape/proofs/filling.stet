// Why the search by runs finds just the samples that have a way out.
part of field

spec fn is_whole_run(field: Field, first: Int, end: Int) -> Bool {
  0 <= first < end <= field.depths.size
    and (every sample in first..end { is_clear(field, sample) })
    and (every sample in first + 1..end { not starts_a_row(field, sample) })
    and (starts_a_row(field, first) or not is_clear(field, first - 1))
    and (starts_a_row(field, end) or not is_clear(field, end))
}

spec fn starts_a_stretch(field: Field, sample: Int, first: Int, end: Int) -> Bool {
  first <= sample < end
    and is_clear(field, sample)
    and (sample == first or not is_clear(field, sample - 1))
}

// The search has opened nothing that it shouldn't have, and won't.
spec fn all_lead_out(field: Field, is_open: [Bool], starts: [Int]) -> Bool {
  every sample in 0..is_open.size {
    (if is_open[sample] { is_clear(field, sample) and has_way_out(field, sample) })
      and (if starts.has(sample) and is_clear(field, sample) { has_way_out(field, sample) })
  }
}

// The next three say that it has missed nothing: along a row, on the border, or above or below.
spec fn has_whole_runs(field: Field, is_open: [Bool]) -> Bool {
  every sample in 1..is_open.size {
    if is_clear(field, sample - 1) and is_clear(field, sample) and not starts_a_row(field, sample) {
      is_open[sample - 1] == is_open[sample]
    }
  }
}

spec fn covers_border(field: Field, is_open: [Bool], starts: [Int]) -> Bool {
  every sample in 0..is_open.size {
    if is_clear(field, sample) and is_on_border(field, sample) {
      is_open[sample] or starts.has(sample)
    }
  }
}

// Only the first sample of a stretch is in `starts`, so each of the rest relies on the one before.
spec fn covers_next_rows(field: Field, is_open: [Bool], starts: [Int], step: Int) -> Bool {
  every sample in 0..is_open.size {
    if is_reached(field, is_open, sample, step) {
      is_open[sample] or starts.has(sample) or is_reached(field, is_open, sample - 1, step)
    }
  }
}

spec fn is_reached(field: Field, is_open: [Bool], sample: Int, step: Int) -> Bool {
  is_clear(field, sample) and 0 <= sample - step < is_open.size and is_open[sample - step]
}

proof fn neighbor_leads_out(field: Field, from: Int, to: Int) {
  require has_way_out(field, from), is_clear(field, to)
  require (to - from).abs() == 1 or (to - from).abs() == field.width
  claim has_way_out(field, to)
}

proof fn leads_out_along_run(field: Field, first: Int, start: Int, end: Int, sample: Int) {
  require is_whole_run(field, first, end), first <= start < end, has_way_out(field, start)
  require first <= sample < end
  claim has_way_out(field, sample)
  decreases (sample - start).abs()

  if sample != start {
    nearer = if sample < start { sample + 1 } else { sample - 1 }
    leads_out_along_run(field, first, start, end, nearer)
  }
}

proof fn run_leads_out(field: Field, first: Int, start: Int, end: Int) {
  require is_whole_run(field, first, end), first <= start < end, has_way_out(field, start)
  claim every sample in first..end { has_way_out(field, sample) }
  claim every sample in first - field.width..end - field.width {
    if is_clear(field, sample) { has_way_out(field, sample) }
  }

  claim every sample in first + field.width..end + field.width {
    if is_clear(field, sample) { has_way_out(field, sample) }
  }

  prove every sample in first..end { has_way_out(field, sample) } by {
    leads_out_along_run(field, first, start, end, sample)
  }

  prove every sample in first - field.width..end - field.width {
    if is_clear(field, sample) { has_way_out(field, sample) }
  } by {
    neighbor_leads_out(field, sample + field.width, sample)
  }

  prove every sample in first + field.width..end + field.width {
    if is_clear(field, sample) { has_way_out(field, sample) }
  } by {
    neighbor_leads_out(field, sample - field.width, sample)
  }
}

proof fn search_ends_in_a_flood(field: Field, is_open: [Bool]) {
  require field.width > 0, is_open.size == field.depths.size, all_lead_out(field, is_open, [])
  require has_whole_runs(field, is_open), covers_border(field, is_open, [])
  require covers_next_rows(field, is_open, [], -field.width),
    covers_next_rows(field, is_open, [], field.width)
  claim is_flood(field, is_open)
}
