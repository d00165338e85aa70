import ../helpers/samples { family_of }

test "generations are centered columns, and children are level with their parents" {
  chart = Pedigree.of(family_of([[], [], [1], [0], [0, 2]]))
  expect (chart.width, chart.height) == (1200, 480)
  expect chart.centers.map(it => (it.x, it.y))
    == [(400, 160), (400, 320), (600, 320), (600, 160), (800, 240)]
  expect chart.link_path(0, 4) == "M460 160C600 160 600 240 740 240"
  expect chart.skips_generations(0, 4) and not chart.skips_generations(2, 4)
}

expect Pedigree.of(Family()).centers.is_empty()

test "a bloodline has grandparents, and no siblings" {
  expect bloodline(family_of([[], [], [1], [0], [0, 2]]), 4) == Set.of([0, 1, 2, 4])
}
