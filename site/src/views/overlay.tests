test "runs of ink are drawn across words, and up to the edge" {
  var stamp = Stamp { words: [0; 128] }
  stamp.words[2] = 0x8000_0001
  stamp.words[3] = 0x8000_0003
  expect stamp_path(stamp) == "M0 1h1v1h-1ZM31 1h3v1h-3ZM63 1h1v1h-1Z"
}
