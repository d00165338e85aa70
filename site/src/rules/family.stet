// The creatures that were kept, who their parents are, and which of them are breeding now.
import json { Json }
import ./breeding { stamp_of }
import ./genome { Genome }
import ./likeness { Stamp }

// `parents` are keepers' ids. A founder has none.
pub data Creature { name: Text, genome: Genome, stamp: Stamp, parents: List<Int> }
pub Creature is Json

// The page draws the genes and compares the stamp, so they have to agree.
pub spec fn Creature.has_true_stamp(self) -> Bool { @stamp == stamp_of(@genome) }

// A keeper that's taken off the sheet stays in the family, since others may descend from it.
pub data Keeper { key id: Int, creature: Creature, generation: Int, is_on_sheet: Bool }
pub Keeper is Json

pub type Family {
  pub readonly keepers: List<Keeper>,

  // The keepers that new creatures are bred from, oldest first.
  pub readonly line: List<Int>,

  // The keeper that the line was last pulled back to.
  pub readonly ancestor: Int?,
}
  // A parent is always older than its child, so nobody is their own ancestor.
  claim every i, keeper in @keepers {
    keeper.id == i and (every parent in keeper.creature.parents { 0 <= parent < i })
  }
  claim every id in @line { 0 <= id < @keepers.size }
  claim if @ancestor is some(id) { @line.has(id) }

pub Family is Json

pub fn Family.new() -> Family { Family { keepers: [], line: [], ancestor: none } }

pub fn Family.keep(edit self, creature: Creature) {
  proved require every parent in creature.parents { @line.has(parent) }
  claim has_kept(self, old self, creature)

  id = @keepers.size
  generation = @generation_of(creature)
  @keepers.push(Keeper { id, creature, generation, is_on_sheet: true })
  @line.push(id)
}

// The creature is the newest keeper, on the sheet and in the line, and the rest are as they were.
pub spec fn has_kept(now: Family, was: Family, creature: Creature) -> Bool {
  added = now.keepers.last() else return false
  now.keepers == was.keepers + [added]
    and added.creature == creature
    and added.is_on_sheet
    and (every parent in creature.parents {
      now.keepers.get(parent) is some(elder) and elder.generation < added.generation
    })
    and now.line == was.line + [was.keepers.size]
    and now.ancestor == was.ancestor
}

// From now on, only this keeper and its new descendants breed. Nobody is forgotten.
pub fn Family.pull_back(edit self, id: Int) {
  require 0 <= id < @keepers.size
  claim @line == [id] and @ancestor == id and @keepers == old @keepers

  @line = [id]
  @ancestor = id
}

// Goes back to founders, which have no parents.
pub fn Family.start_new_line(edit self) {
  claim @line.is_empty() and @keepers == old @keepers

  @line = []
  @ancestor = none
}

pub fn Family.set_on_sheet(edit self, id: Int, is_on_sheet: Bool) {
  require 0 <= id < @keepers.size
  claim has_set_on_sheet(self, old self, id, is_on_sheet)

  @keepers[id].is_on_sheet = is_on_sheet
}

// That one mark is all that changes, so the keeper still breeds if it did before.
pub spec fn has_set_on_sheet(now: Family, was: Family, id: Int, is_on_sheet: Bool) -> Bool {
  keeper = was.keepers.get(id) else return false
  now.keepers == was.keepers.with_item_at(id, Keeper { ..keeper, is_on_sheet })
    and now.line == was.line
    and now.ancestor == was.ancestor
}

pub spec fn Family.has_true_stamps(self) -> Bool {
  every keeper in @keepers { keeper.creature.has_true_stamp() }
}

// Sampling takes a few milliseconds, so a keeper that's in `checked` takes its stamp from there.
pub fn Family.restamp(edit self, checked: Family) {
  proved require checked.has_true_stamps()
  claim @line == old @line and @ancestor == old @ancestor and @keepers.size == old @keepers.size
  claim every i, was in old @keepers { is_same_keeper(@keepers[i], was) }
  claim @has_true_stamps() and (if (old self).has_true_stamps() { self == old self })

  for edit keeper in @keepers {
    keeper.creature.stamp = checked.stamp_for(keeper.id, keeper.creature.genome)
  }
}

fn Family.stamp_for(self, id: Int, genome: Genome) -> Stamp {
  proved require @has_true_stamps()
  claim result == stamp_of(genome)

  if @keepers.get(id) is some(keeper) and keeper.creature.genome == genome {
    return keeper.creature.stamp
  }

  stamp_of(genome)
}

pub spec fn is_same_keeper(now: Keeper, was: Keeper) -> Bool {
  now == Keeper { ..was, creature: Creature { ..was.creature, stamp: now.creature.stamp } }
}

pub fn Family.favorites(self) -> List<Keeper> { @keepers.filter(keeper => keeper.is_on_sheet) }

// Founders are the first generation.
pub fn Family.generation_of(self, creature: Creature) -> Int {
  1 + (creature.parents.map(id => @keepers[id].generation).max() else 0)
}

// Two creatures can share a name, so a keeper goes by its number too.
pub fn Keeper.title(self) -> Text { "{(@id + 1).zero_pad(2)} {@creature.name}" }
