import ../helpers/samples { contrast_of }

test "cropping leaves two pixels around what's marked, where the picture has them" {
  expect contrast_of("0000000 0000000 0000000 0100010 0000009 0000000").cropped()
    == contrast_of("000 010 009 000")
  expect contrast_of("010 000").cropped() is none
}

test "a crop is in the same place on a transparent background, where less is marked" {
  // A third of 255 is 85.
  on_paper = contrast_of("00000000 00030009 00000000")
  on_nothing = Contrast { ..on_paper, is_opacity: true }
  expect on_paper.is_marked(85) and not on_nothing.is_marked(85)
  expect on_paper.cropped()?.width == 7 and on_nothing.cropped()?.width == 7
}
