// What a creature inherits: one gene for each of its eight parts.
import json { Json }
import random { Rng }

pub table Part | label: Str {
  body         | "Body"
  neck         | "Neck"
  head         | "Head"
  horns        | "Horns"
  forelimbs    | "Forelimbs"
  hindlimbs    | "Hind legs"
  back         | "Back"
  tail         | "Tail"
}

pub Part is Json

pub const dial_steps = 100
pub type Dial = Int where 0 <= it < dial_steps

// These forms have no share of the form dial, since making room would change what every gene draws.
pub type Special = flippers | absent
pub Special is Json

// `form` chooses the kind of part, such as antlers or ears, and the other dials proportion it.
// `special` overrides `form`, in a part that has such a form.
pub data Gene {
  form: Dial,
  length: Dial = 50,
  girth: Dial = 50,
  bend: Dial = 50,
  flair: Dial = 50,
  special: Special? = none,
}

pub Gene is Json

// A part that isn't there has no proportions, so it's always this one gene.
pub const absent_gene = Gene { form: 0, special: :absent }

pub data Genome { genes: [Gene; 8] }
pub Genome is Json

// The genes that the artist has locked.
pub type Locks = Map<Part, Gene>

pub fn Gene.random(edit rng: Rng) -> Gene {
  Gene {
    form: rng.below(dial_steps),
    length: rng.below(dial_steps),
    girth: rng.below(dial_steps),
    bend: rng.below(dial_steps),
    flair: rng.below(dial_steps),
  }
}

// Each of these forms has an equal share of the form dial.
pub fn Gene.pick<Form: Copy>(self, forms: [Form]) -> Form {
  require forms.size > 0

  forms[@form * forms.size / dial_steps]
}

// Reads a dial as a measure that runs from `low` to `high`.
pub fn between(dial: Dial, low: F64, high: F64) -> F64 {
  low + (high - low) * F64(dial) / F64(dial_steps - 1)
}

pub fn Genome.random(edit rng: Rng) -> Genome {
  var genome = Genome { genes: [Gene { form: 0 }; 8] }
  for edit gene in genome.genes { gene = Gene.random(edit rng) }
  genome
}

pub fn Genome.gene(self, part: Part) -> Gene { @genes[Int(part)] }

pub fn Genome.set(edit self, part: Part, gene: Gene) {
  claim @gene(part) == gene
  claim every other: Part { other == part or @gene(other) == (old self).gene(other) }

  @genes[Int(part)] = gene
}

pub fn Genome.carries(self, locks: Locks) -> Bool {
  claim result == (every part, gene in locks { @gene(part) == gene })

  locks.all((part, gene) => @gene(part) == gene)
}

// Puts in each locked gene, and leaves the others alone.
pub fn Genome.with_locks(self, locks: Locks) -> Genome {
  claim every part: Part { result.gene(part) == (locks.get(part) else @gene(part)) }

  var locked = self
  for part, gene in locks {
    invariant every other: Part {
      locked.gene(other)
        == if _rest.has(other) { @gene(other) } else { locks.get(other) else @gene(other) }
    }

    locked.set(part, gene)
  }

  locked
}
