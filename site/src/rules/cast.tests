import ../helpers/samples { scan_with, stock_genes }

// Stamps of 10 and of n full words have a likeness of n * 10 percent.
fn stripes(count: Int) -> Stamp {
  var stamp = Stamp { words: [0; 128] }
  for i in 0..count { stamp.words[i] = u32.max_value() }
  stamp
}

fn striped_creature(count: Int) -> Newcomer {
  :creature(Creature {
    name: "{count}",
    genome: stock_genome([0; 8]),
    stamp: stripes(count),
    parents: [],
  })
}

fn cast_of(counts: [Int], limit: Limit) -> Cast {
  var troupe = Cast { limit }
  for count in counts { troupe.add(striped_creature(count)) }

  troupe
}

test "a shape at the limit is refused, and one just under it is allowed" {
  expect not cast_of([1, 10], 60).is_under_limit(stripes(6))
  expect cast_of([1, 10], 61).is_under_limit(stripes(6))
}

test "an empty cast rules out nothing" {
  expect cast_of([], 30).is_under_limit(stripes(6)) and cast_of([], 30).nearest(stripes(6)) is none
}

test "the nearest member is the most alike, until it's removed" {
  var troupe = cast_of([1, 10, 30], 90)
  expect troupe.nearest(stripes(6))?.name == "10"
  troupe.remove(1)
  expect troupe.nearest(stripes(6))?.name == "30"
}

test "a member with new horns is still too like itself" {
  var disguised = stock_genes(each(0..4))
  disguised.set(:horns, Gene { form: 45 })
  expect not Cast.stock().is_under_limit(stamp_of(disguised))
}

test "a picture counts by its closer reading, and by its ink alone on a tie" {
  (shape, reading, percent) = each((5, 4, 80), (12, 16, 75), (8, 4, 50))
  var troupe = Cast()
  troupe.add(:picture("picture", scan_with(stripes(4), stripes(16))))
  member = troupe.members[0]
  expect member.closest_reading(stripes(shape)) == stripes(reading)
  expect member.likeness_to(stripes(shape)) == percent
  expect not troupe.with_limit(percent).is_under_limit(stripes(shape))
  expect troupe.with_limit(percent + 1).is_under_limit(stripes(shape))
}

test "either reading can make a picture the nearest member" {
  var troupe = cast_of([3, 10], 90)
  troupe.add(:picture("picture", scan_with(stripes(4), stripes(16))))
  expect [3, 4, 12, 13].filter_map(count => troupe.nearest(stripes(count))?.name)
    == ["3", "picture", "10", "picture"]
}

test "a removed member's id isn't used again" {
  var troupe = cast_of([1, 2, 3], 45)
  troupe.remove(0)
  troupe.add(striped_creature(4))
  troupe.remove(2)
  troupe.remove(0)
  expect troupe.members.map(member => member.name) == ["2", "4"]
}

test "a saved cast can't be read if its ids clash, or soon would" {
  saved = json.encode(cast_of([1, 2], 45))
  expect json.try_decode<Cast>(saved) == cast_of([1, 2], 45)
  expect json.try_decode<Cast>(saved.replace(`"id":1`, `"id":0`)) is none
  expect json.try_decode<Cast>(saved.replace(`"next_id":2`, `"next_id":1`)) is none
}

test "a picture is a copy if both readings match, and a faint one only under a faint one's name" {
  plain = scan_with(stripes(4), stripes(16))
  faint = Scan { ..scan_with(stripes(1), stripes(1)), misreading: :faint }
  var troupe = Cast()
  troupe.add(:picture("plain", plain))
  troupe.add(:picture("faint", faint))
  expect troupe.has_picture("another", plain)
  expect not troupe.has_picture("plain", Scan { ..plain, filled: stripes(17) })
  expect ["faint", "plain", "another"].map(name => troupe.has_picture(name, faint))
    == [true, false, false]
}
