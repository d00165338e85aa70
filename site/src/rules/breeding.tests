import ../helpers/samples { all_ticked, family_of }

fn litter(
  kin: Family,
  drift: Drift,
  locks: Locks = Map(),
  brief: Brief = Brief.of(:usual),
) -> List<Creature> {
  var rng = random.new(7), children = List<Creature>()
  for _ in 0..60 { children.push(breed(edit rng, kin, locks, brief, drift, 0)) }
  children
}

// The percentage of the children's parts that have the form of one of their parents' parts.
fn inherited_percent(kin: Family, children: [Creature]) -> Int {
  inherited = children.sum(child => Part.all.count(part => {
    child.parents.any(
      id => kin.keepers[id].creature.genome.gene(part).form == child.genome.gene(part).form
    )
  }))

  100 * inherited / (children.size * Part.all.size)
}

test "with nobody kept, every creature is a founder" {
  expect litter(Family(), :subtle).all(child => child.parents.is_empty())
}

test "every keeper in the line becomes a parent" {
  parents = litter(family_of([[], [], [], []]), :subtle).flat_map(child => child.parents)
  expect [0, 1, 2, 3].all(id => parents.has(id))
}

test "children take after the ancestor that the line is pulled back to, as far as the drift says" {
  var kin = family_of([[], [0], [1]])
  kin.pull_back(1)
  expect litter(kin, :wild).all(child => child.parents == [1])
  expect 90 <= inherited_percent(kin, litter(kin, :subtle)) < 100
  expect 52 <= inherited_percent(kin, litter(kin, :wild)) <= 68
}

test "a locked gene reaches founders and children alike, and the other parts still vary" {
  part = Part.all[each(0..8)]
  gene = Gene { form: 3, length: 9, girth: 81 }
  children = litter(family_of([[], []]), :wild, locks: Map.of([part], it => (it, gene)))
  for other in Part.all {
    expect children.all(child => child.genome.gene(other) == gene) == (other == part)
  }
}

test "children inherit a ticked form as usual, and get a ticked one in place of any other" {
  var kin = family_of([[], []])
  kin.pull_back(1)
  (brief, parent) = (Brief.of(:swimmer), kin.keepers[1].creature.genome)
  children = litter(kin, :subtle, brief: brief)
  for part in Part.all {
    forms = children.map(child => form_of(part, child.genome.gene(part)))
    if brief.allows(part, parent.gene(part)) {
      expect forms.count(form => form == form_of(part, parent.gene(part))) >= 50
    } else {
      expect Set.of(forms).same_as(Set.of(brief.forms_for(part)))
    }
  }
}

test "flippers and missing parts are inherited, and a missing part is always the same gene" {
  var rng = random.new(1), kin = Family()
  swimmer = breed(
    edit rng,
    kin,
    Map(),
    Brief.of(:swimmer).with_tick(:hindlimbs(:flippers), false),
    :wild,
    0,
  )
  kin.keep(swimmer)
  kin.pull_back(0)
  genomes = litter(kin, :subtle, brief: all_ticked()).map(child => child.genome)
  expect genomes.count(genome => form_name(:forelimbs, genome.gene(:forelimbs)) == "Flippers") >= 50
  expect genomes.count(genome => genome.gene(:hindlimbs) == absent_gene) >= 50
}

test "a part with one tick still takes its proportions from the line" {
  var kin = Family(), rng = random.new(1)
  brief = Brief.of(:swimmer)
  for _ in 0..6 { kin.keep(breed(edit rng, kin, Map(), brief, :wild, 0)) }
  kin.pull_back(5)
  liked = kin.keepers[5].creature.genome.gene(:forelimbs)
  alike = litter(kin, :roaming, brief: brief).count(child => {
    gene = child.genome.gene(:forelimbs)
    [gene.length - liked.length, gene.girth - liked.girth, gene.bend - liked.bend].all(
      gap => gap.abs() <= 20
    )
  })

  expect alike >= 45
}
