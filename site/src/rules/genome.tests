test "the form dial is shared evenly among the forms" {
  picks = [0, 24, 25, 74, 75, 99].map(form => Gene { form }.pick([1, 2, 3, 4]))
  expect picks == [1, 1, 2, 3, 4, 4]
}

expect between(0, 10, 30) == 10 and between(99, 10, 30) == 30

test "a lock replaces its own part and no other" (genome: Genome, part: Part, gene: Gene) {
  var locks: Locks = Map()
  locks[part] = gene
  locked = genome.with_locks(locks)
  expect locked.carries(locks)
  for other in Part.all {
    expect locked.gene(other) == if other == part { gene } else { genome.gene(other) }
  }
}
