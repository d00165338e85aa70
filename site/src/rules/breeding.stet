// How one child comes from the line's keepers.
import json { Json }
import random { Rng }
import ../anatomy/anatomy { figure_of, form_name }
import ../anatomy/forms { form_of }
import ../anatomy/posture { settled }
import ../shape/field { Field }
import ./brief { Brief }
import ./family { Creature, Family }
import ./genome { Dial, Gene, Genome, Locks, Part, absent_gene, dial_steps }
import ./likeness { Stamp }
import ./names { creature_name }

// How far children stray from their parents. `mutation` is the percentage of parts that are new,
// and `nudge` is how far a dial can move. A child seems fresh below `familiar` percent likeness.
pub table Drift | label: Str | mutation: Int | nudge: Int | familiar: Int {
  subtle        | "Subtle"   | 6             | 10         | 76
  roaming       | "Roaming"  | 18            | 20         | 56
  wild          | "Wild"     | 40            | 35         | 48
}

pub Drift is Json

// One parent is always among this many of the latest keepers, so the line follows recent taste.
const recent_keepers = 6

// While the line is smaller than this, it gets plenty of founders, so that it starts out varied.
const founding_stock = 4

pub fn stamp_of(genome: Genome) -> Stamp { sampled(genome, 30) }

// This has about as much detail as a picture's ink, and takes several times as long.
pub fn fine_stamp_of(genome: Genome) -> Stamp { sampled(genome, 10) }

fn sampled(genome: Genome, ticks_per_sample: Int) -> Stamp {
  Stamp.of_field(Field.of_figure(figure_of(genome), ticks_per_sample)) else panic("a body has ink")
}

// `unrest` is added to the percentage of parts that are new.
pub fn breed(
  edit rng: Rng,
  family: Family,
  locks: Locks,
  brief: Brief,
  drift: Drift,
  unrest: Int,
) -> Creature {
  claim every part, gene in locks { result.genome.gene(part) == gene }
  claim brief.admits(result.genome, locks)
  claim every parent in result.parents { family.line.has(parent) }
  claim family.ancestor is none or not result.parents.is_empty()
  claim result.stamp == stamp_of(result.genome)

  parents = choose_parents(edit rng, family)
  var genes = Genome.random(edit rng)
  for at, part in Part.all {
    invariant every done in Part.all[..at] { brief.allows(done, genes.gene(done)) }

    genes.set(part, brief.fitted(part, genes.gene(part)))
  }

  for part in Part.all {
    invariant every each_part: Part { brief.allows(each_part, genes.gene(each_part)) }

    parent = rng.choice(parents) else break
    inherited = family.keepers[parent].creature.genome.gene(part)
    if not brief.allows(part, inherited) { continue }

    // A form can't crowd out others if it's the only one that's ticked.
    is_alone = brief.is_last_tick(form_of(part, inherited))
    crowding = if is_alone { 0 } else { drift.mutation * repeats_of(family, part, inherited) / 2 }
    if rng.below(100) < drift.mutation + crowding + unrest { continue }
    genes.set(part, nudged(edit rng, inherited, drift.nudge))
  }

  child = settled(genes, locks)
  Creature { name: creature_name(child), genome: child, stamp: stamp_of(child), parents }
}

fn choose_parents(edit rng: Rng, family: Family) -> List<Int> {
  line = family.line
  founder_percent = if line.size < founding_stock { 55 } else { 8 }
  if line.is_empty() or (family.ancestor is none and rng.below(100) < founder_percent) { return [] }
  recent = line[line.size - 1 - rng.below(min(line.size, recent_keepers))]
  mate = line[rng.below(line.size)]
  if mate == recent { [recent] } else { [recent, mate] }
}

// How often the latest keepers repeat a part's form. One that's taking over the sheet is likelier
// to be replaced, since the artist can always lock it if she wants more.
fn repeats_of(family: Family, part: Part, gene: Gene) -> Int {
  latest = family.keepers[max(family.keepers.size - recent_keepers, 0)..]
  form = form_name(part, gene)
  max(latest.count(keeper => form_name(part, keeper.creature.genome.gene(part)) == form) - 1, 0)
}

fn nudged(edit rng: Rng, gene: Gene, most: Int) -> Gene {
  if gene == absent_gene { return gene }
  Gene {
    ..gene,
    length: nudged_dial(edit rng, gene.length, most),
    girth: nudged_dial(edit rng, gene.girth, most),
    bend: nudged_dial(edit rng, gene.bend, most),
    flair: nudged_dial(edit rng, gene.flair, most),
  }
}

fn nudged_dial(edit rng: Rng, dial: Dial, most: Int) -> Dial {
  (dial - most + rng.below(2 * most + 1)).clamp(0, dial_steps - 1)
}
