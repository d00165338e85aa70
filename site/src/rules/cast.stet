// The shapes that the game already uses, and how far new ones have to stay from them.
import json { Json }
import ../anatomy/posture { settled }
import ../shape/outline { Outline }
import ./breeding { fine_stamp_of, stamp_of }
import ./family { Creature }
import ./genome { Gene, Genome }
import ./likeness { Percent, Stamp, is_near_copy, likeness }
import ./misreading { Misreading }
import ./scan { Scan }

// Two creatures that are picked at random are about 30% alike.
pub const strictest_limit = 25
pub const loosest_limit = 90
pub type Limit = Int where strictest_limit <= it <= loosest_limit

// A creature's stamp is coarse, so a spindly one can score as little as 78% against its own double.
// From this likeness up, it's worth sampling again.
const suspicious_likeness = 70

// A member was either bred here, or traced from one of the artist's pictures.
pub type Look = bred(Genome) | traced(Outline)
pub Look is Json

// A picture's member has all that its `Scan` had. A bred one has no `filled` or `misreading`, and
// a picture in an older save may lack them too.
pub data Member {
  key id: Int,
  name: Text,
  stamp: Stamp,
  look: Look,
  filled: Stamp? = none,
  misreading: Misreading? = none,
}

pub Member is Json

// What can join the cast. A creature is a keeper or a stock monster.
pub type Newcomer = creature(Creature) | picture(name: Text, scan: Scan)

// A picture itself isn't saved, so there's nothing to hold its readings to.
spec fn matches_its_look(member: Member) -> Bool {
  if member.look is :bred(genes) {
    member.stamp == stamp_of(genes) and member.filled is none and member.misreading is none
  }
}

// The reading that's more like this shape. On a tie, that's the ink alone.
pub fn Member.closest_reading(self, shape: Stamp) -> Stamp {
  if @filled is some(filled) and likeness(shape, filled) > likeness(shape, @stamp) { return filled }
  @stamp
}

pub fn Member.likeness_to(self, shape: Stamp) -> Percent {
  claim result == max(likeness(shape, @stamp), likeness(shape, @filled else @stamp))

  likeness(shape, @closest_reading(shape))
}

fn Member.fine_likeness_to(self, genome: Genome) -> Percent {
  match @look {
    :bred(genes) => likeness(fine_stamp_of(genome), fine_stamp_of(genes))
    :traced(_) => @likeness_to(fine_stamp_of(genome))
  }
}

pub type Cast { pub readonly members: List<Member> = [], pub limit: Limit = 45, next_id: Int = 0 }
  // No two members share an id, so removing one never takes another with it.
  // allow(slow-guard): A browser has room to save only a few thousand members.
  claim every later in 0..@members.size {
    every earlier in 0..later { @members[earlier].id != @members[later].id }
  }
  claim every member in @members { member.id < @next_id }

pub Cast is Json

pub fn Cast.new() -> Cast { Cast {} }

pub fn Cast.with_limit(self, limit: Limit) -> Cast { Cast { ..self, limit } }

// A few stock monsters, to stand in until the artist adds her own.
pub fn Cast.stock() -> Cast {
  var monsters = Cast()
  for (name, forms) in [
    ("Dire wolf", [20, 5, 15, 65, 5, 5, 5, 45]),
    ("Dragon", [5, 35, 25, 25, 40, 5, 22, 65]),
    ("Mammoth", [30, 5, 75, 5, 28, 35, 12, 5]),
    ("Mantis", [95, 20, 85, 75, 85, 80, 40, 5]),
  ] {
    genome = stock_genome(forms)
    monsters.add(:creature(Creature { name, genome, stamp: stamp_of(genome), parents: [] }))
  }

  monsters
}

fn stock_genome(forms: [Int; 8]) -> Genome {
  var stock = Genome { genes: [Gene { form: 0 }; 8] }
  for i, form in forms { stock.genes[i].form = form }
  settled(stock, Map())
}

pub fn Cast.add(edit self, newcomer: Newcomer) {
  claim has_joined(self, old self, newcomer)

  // It rules out its own double, and lets in nothing that was ruled out before.
  claim match newcomer {
    :creature(creature) => not @is_under_limit(creature.stamp)
    :picture(_, scan) => not @is_under_limit(scan.stamp) and not @is_under_limit(scan.filled)
  }

  claim every shape: Stamp {
    if @is_under_limit(shape) { (old self).is_under_limit(shape) }
  }

  @members.push(newcomer.as_member(@next_id))
  @next_id += 1
}

fn Newcomer.as_member(self, id: Int) -> Member {
  match self {
    :creature(bred) => Member { id, name: bred.name, stamp: bred.stamp, look: :bred(bred.genome) }
    :picture(name, scan) => Member {
      id,
      name,
      stamp: scan.stamp,
      look: :traced(scan.edge),
      filled: scan.filled,
      misreading: scan.misreading,
    }
  }
}

// There's one more member, at the end, and all else is as it was.
pub spec fn has_joined(now: Cast, was: Cast, newcomer: Newcomer) -> Bool {
  added = now.members.last() else return false
  now.members == was.members + [added] and now.limit == was.limit and match newcomer {
    :creature(creature) => added.name == creature.name
      and added.stamp == creature.stamp
      and added.look == :bred(creature.genome)
      and added.filled is none
      and added.misreading is none
    :picture(name, scan) => added.name == name
      and added.stamp == scan.stamp
      and added.look == :traced(scan.edge)
      and added.filled == scan.filled
      and added.misreading == scan.misreading
  }
}

pub fn Cast.remove(edit self, id: Int) {
  claim @members == (old @members).filter(member => member.id != id) and @limit == old @limit
  claim @members.size >= old @members.size - 1

  @members.retain(member => member.id != id)
}

pub spec fn Cast.has_true_stamps(self) -> Bool {
  every member in @members { matches_its_look(member) }
}

// Samples each bred member again from its genes. A picture keeps its readings and its warning.
pub fn Cast.restamp(edit self) {
  claim @has_true_stamps() and @limit == old @limit and @members.size == old @members.size
  claim every i, was in old @members { is_same_member(@members[i], was) }
  claim if (old self).has_true_stamps() { self == old self }

  for i in 0..@members.size {
    :bred(genes) = copy @members[i].look else continue
    @members[i].stamp = stamp_of(genes)
    @members[i].filled = none
    @members[i].misreading = none
  }
}

pub spec fn is_same_member(now: Member, was: Member) -> Bool {
  if was.look is :bred(_) {
    now == Member { ..was, stamp: now.stamp, filled: now.filled, misreading: now.misreading }
  } else {
    now == was
  }
}

pub fn Cast.has(self, stamp: Stamp) -> Bool { @members.any(member => member.stamp == stamp) }

// Whether this picture would be a copy of a member. Two faint characters can be read as the same
// eye, and each needs its warning, so a faint picture also has to have the name of a faint member.
pub fn Cast.has_picture(self, name: Str, scan: Scan) -> Bool {
  spec is_new_faint = scan.misreading == :faint
    and (every member in @members { member.name != name or member.misreading != :faint })

  claim if is_new_faint { not result }

  // A blank reading says nothing about a picture, so it can't make that a copy of another.
  claim if result and scan.filled.is_blank() {
    any member in @members { member.look == :traced(scan.edge) }
  }

  // Any other picture is always known again, and one that's new in its tracing and in a reading
  // never is.
  claim every member in @members {
    if member.look == :traced(scan.edge)
        and member.stamp == scan.stamp
        and member.filled == scan.filled {
      result or is_new_faint
    }
  }

  claim if result {
    any member in @members {
      member.look == :traced(scan.edge)
        or (member.stamp == scan.stamp and (member.filled else scan.stamp) == scan.filled)
    }
  }

  @members.any(member => member.reads_as(scan))
    and (scan.misreading != :faint
      or @members.any(member => member.name == name and member.misreading == :faint))
}

// Thin outlines can sample alike and enclose different shapes, so both readings have to match. A
// picture that was saved with only one is known by its tracing.
fn Member.reads_as(self, scan: Scan) -> Bool {
  has_same_readings = @stamp == scan.stamp and (@filled else @stamp) == scan.filled
  if @look is :traced(edge) and edge == scan.edge {
    has_same_readings or @filled is none
  } else {
    has_same_readings and not scan.filled.is_blank()
  }
}

// Whether the creature is far enough from every member to be offered.
pub fn Cast.allows(self, creature: Creature) -> Bool {
  @is_under_limit(creature.stamp) and not @is_copied_by(creature)
}

// The first half of `allows`. A shape that's exactly at the limit isn't under it.
pub fn Cast.is_under_limit(self, stamp: Stamp) -> Bool {
  claim result == (every member in @members {
    likeness(stamp, member.stamp) < @limit
      and (if member.filled is some(filled) { likeness(stamp, filled) < @limit })
  })

  // However loose the limit is, a member's double is refused, whichever way it faces.
  claim every member in @members {
    if stamp == member.stamp or stamp == member.stamp.mirrored() { not result }
  }

  claim every member in @members {
    if member.filled is some(filled) and (stamp == filled or stamp == filled.mirrored()) {
      not result
    }
  }

  // Nor can a small change to its stamp get a member past it.
  claim every member in @members {
    every reading in [member.stamp, member.filled else member.stamp] {
      if is_near_copy(stamp, reading) or is_near_copy(stamp, reading.mirrored()) { not result }
    }
  }

  @members.all(member => member.likeness_to(stamp) < @limit)
}

// The second half of `allows`, which finds the near copies that the first can miss at a loose
// limit.
pub fn Cast.is_copied_by(self, creature: Creature) -> Bool {
  // At a stricter limit, it refuses nothing more.
  claim if @limit <= suspicious_likeness and @is_under_limit(creature.stamp) { not result }

  @members.any(member => {
    member.likeness_to(creature.stamp) >= suspicious_likeness
      and member.fine_likeness_to(creature.genome) >= loosest_limit
  })
}

pub fn Cast.nearest(self, stamp: Stamp) -> Member? {
  claim (result is none) == @members.is_empty()
  claim if result is some(nearest) {
    @members.has(nearest)
      and (every member in @members { member.likeness_to(stamp) <= nearest.likeness_to(stamp) })
  }

  @members.max_by(member => member.likeness_to(stamp))
}

// A warning changes no likeness, and nothing that the cast refuses.
pub proof fn warnings_change_nothing(one: Cast, other: Cast, creature: Creature) {
  require one.limit == other.limit and one.members.size == other.members.size
  require every i, member in one.members {
    other.members[i] == Member { ..member, misreading: other.members[i].misreading }
  }

  claim every i, member in one.members {
    other.members[i].likeness_to(creature.stamp) == member.likeness_to(creature.stamp)
  }

  claim one.is_under_limit(creature.stamp) == other.is_under_limit(creature.stamp)
  claim if one.is_copied_by(creature) returns first {
    if other.is_copied_by(creature) returns second { first == second }
  }
}
