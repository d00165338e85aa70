import ../helpers/samples { family_of }

test "a child is a generation later than its later parent" {
  kin = family_of([[], [], [0, 1], [0, 2], [1]])
  expect kin.keepers.map(keeper => keeper.generation) == [1, 1, 2, 3, 2]
  expect kin.line == [0, 1, 2, 3, 4]
}

test "pulling back and starting a new line change who breeds, and lose nobody" {
  var kin = family_of([[], [0], [1]])
  kin.pull_back(1)
  expect kin.line == [1] and kin.ancestor == 1
  kin.start_new_line()
  expect kin.line.is_empty() and kin.ancestor is none and kin.keepers.size == 3
}

test "a keeper that's off the sheet is still in the family" {
  var kin = family_of([[], [0], [1]])
  kin.set_on_sheet(1, false)
  expect kin.favorites().map(keeper => keeper.title()) == ["01 A", "03 C"]
  expect kin.keepers.size == 3
}
