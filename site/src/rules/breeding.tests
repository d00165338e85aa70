import ./samples { family_of }

fn litter(kin: Family, drift: Drift, locks: Locks = Map()) -> List<Creature> {
  var rng = random.new(7), children = List<Creature>()
  for _ in 0..60 { children.push(breed(edit rng, kin, locks, drift, 0)) }
  children
}

// The percentage of the children's parts that have the form of one of their parents' parts.
fn inherited_percent(kin: Family, children: [Creature]) -> Int {
  inherited = children.sum(child => Part.all.count(part => {
    child.parents.any(
      id => kin.keepers[id].creature.genome.gene(part).form == child.genome.gene(part).form
    )
  }))

  100 * inherited / (children.size * Part.all.size)
}

test "with nobody kept, every creature is a founder" {
  expect litter(Family(), :subtle).all(child => child.parents.is_empty())
}

test "every keeper in the line becomes a parent" {
  parents = litter(family_of([[], [], [], []]), :subtle).flat_map(child => child.parents)
  expect [0, 1, 2, 3].all(id => parents.has(id))
}

test "children take after the ancestor that the line is pulled back to, as far as the drift says" {
  var kin = family_of([[], [0], [1]])
  kin.pull_back(1)
  expect litter(kin, :wild).all(child => child.parents == [1])
  expect 90 <= inherited_percent(kin, litter(kin, :subtle)) < 100
  expect 52 <= inherited_percent(kin, litter(kin, :wild)) <= 68
}

test "a locked gene reaches founders and children alike, and the other parts still vary" {
  part = Part.all[each(0..8)]
  gene = Gene { form: 3, length: 9, girth: 81 }
  children = litter(family_of([[], []]), :wild, locks: Map.of([part], it => (it, gene)))
  for other in Part.all {
    expect children.all(child => child.genome.gene(other) == gene) == (other == part)
  }
}
