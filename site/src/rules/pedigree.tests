import ./samples { family_of }

test "generations are centered columns, and children are level with their parents" {
  chart = Pedigree.of(family_of([[], [], [1], [0], [0, 2]]))
  expect (chart.width, chart.height) == (1280, 450)
  expect chart.centers.map(it => (it.x, it.y))
    == [(480, 150), (480, 300), (640, 300), (640, 150), (800, 225)]
  expect chart.link_path(0, 4) == "M540 150C640 150 640 225 740 225"
}

expect Pedigree.of(Family()).centers.is_empty()

test "a bloodline has grandparents, and no siblings" {
  expect bloodline(family_of([[], [], [1], [0], [0, 2]]), 4) == Set.of([0, 1, 2, 4])
}
