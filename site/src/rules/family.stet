// The creatures that were kept, who their parents are, and which of them are breeding now.
import json { Json }
import ./genome { Genome }
import ./likeness { Stamp }

// `parents` are keepers' ids. A founder has none.
pub data Creature { name: Text, genome: Genome, stamp: Stamp, parents: List<Int> }
pub Creature is Json

// A keeper that's taken off the sheet stays in the family, since others may descend from it.
pub data Keeper { key id: Int, creature: Creature, generation: Int, is_on_sheet: Bool }
pub Keeper is Json

pub type Family {
  pub readonly keepers: List<Keeper>,

  // The keepers that new creatures are bred from, oldest first.
  pub readonly line: List<Int>,

  // The keeper that the line was last pulled back to.
  pub readonly ancestor: Int?,
}
  // A parent is always older than its child, so nobody is their own ancestor.
  claim every i, keeper in @keepers {
    keeper.id == i and (every parent in keeper.creature.parents { 0 <= parent < i })
  }
  claim every id in @line { 0 <= id < @keepers.size }
  claim if @ancestor is some(id) { @line.has(id) }

pub Family is Json

pub fn Family.new() -> Family { Family { keepers: [], line: [], ancestor: none } }

pub fn Family.keep(edit self, creature: Creature) {
  proved require every parent in creature.parents { @line.has(parent) }
  claim @keepers.size == old @keepers.size + 1 and @keepers[old @keepers.size].creature == creature
  claim @keepers[..old @keepers.size] == old @keepers
  claim @line == old @line + [old @keepers.size]

  id = @keepers.size
  generation = @generation_of(creature)
  @keepers.push(Keeper { id, creature, generation, is_on_sheet: true })
  @line.push(id)
}

// From now on, only this keeper and its new descendants breed. Nobody is forgotten.
pub fn Family.pull_back(edit self, id: Int) {
  require 0 <= id < @keepers.size
  claim @line == [id] and @ancestor == id and @keepers == old @keepers

  @line = [id]
  @ancestor = id
}

// Goes back to founders, which have no parents.
pub fn Family.start_new_line(edit self) {
  claim @line.is_empty() and @keepers == old @keepers

  @line = []
  @ancestor = none
}

pub fn Family.set_on_sheet(edit self, id: Int, is_on_sheet: Bool) {
  @keepers[id].is_on_sheet = is_on_sheet
}

pub fn Family.favorites(self) -> List<Keeper> { @keepers.filter(keeper => keeper.is_on_sheet) }

// Founders are the first generation.
pub fn Family.generation_of(self, creature: Creature) -> Int {
  1 + (creature.parents.map(id => @keepers[id].generation).max() else 0)
}

// Two creatures can share a name, so a keeper goes by its number too.
pub fn Keeper.title(self) -> Text { "{(@id + 1).zero_pad(2)} {@creature.name}" }
