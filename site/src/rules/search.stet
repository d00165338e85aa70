// Finds the next creature to offer. The answer depends on the plan and on nothing else.
import json { Json }
import random
import ../anatomy/anatomy { figure_of }
import ../anatomy/posture { clears_the_ground }
import ./breeding { Drift, breed, stamp_of }
import ./brief { Brief }
import ./cast { Cast, is_same_member }
import ./family { Creature, Family, is_same_keeper }
import ./genome { Locks }
import ./likeness { overlap }

// Everything that the artist has chosen. `misses` counts her discards since she last kept one.
pub data Plan {
  seed: Text,
  cast: Cast,
  drift: Drift = :roaming,
  brief: Brief = Brief.of(:usual),
  family: Family = Family(),
  locks: Locks = Map(),
  recent_discards: List<Creature> = [],
  verdicts: Size = 0,
  misses: Size = 0,
}

pub Plan is Json

// Every creature that an offer is compared with is sampled from the genes that it's drawn from.
pub spec fn Plan.has_true_stamps(self) -> Bool {
  @cast.has_true_stamps()
    and @family.has_true_stamps()
    and (every discard in @recent_discards { discard.has_true_stamp() })
}

// A save may have been edited, or made by a build or a browser that sampled differently.
pub fn Plan.restamped(self, checked: Family) -> Plan {
  proved require checked.has_true_stamps()
  claim result.has_true_stamps()
  claim identical(result, Plan {
    ..self,
    cast: result.cast,
    family: result.family,
    recent_discards: result.recent_discards,
  })

  claim result.cast.limit == @cast.limit and result.cast.members.size == @cast.members.size
  claim every i, member in @cast.members { is_same_member(result.cast.members[i], member) }
  claim result.family.line == @family.line and result.family.ancestor == @family.ancestor
  claim result.family.keepers.size == @family.keepers.size
  claim every i, keeper in @family.keepers { is_same_keeper(result.family.keepers[i], keeper) }
  claim if @has_true_stamps() { identical(result, self) }

  var mended = self
  mended.cast.restamp()
  mended.family.restamp(checked)
  for edit discard in mended.recent_discards { discard.stamp = stamp_of(discard.genome) }
  mended
}

// `turned_away` counts the shapes that were bred on the way, and were too like the cast. An offer
// is held once the artist has locked or changed one of its parts, and a setting then leaves it be.
pub data Outcome { offer: Creature?, turned_away: Int, is_held: Bool = false }
pub Outcome is Json

// With tight locks or a strict limit there may be no answer, so the search has to give up.
pub const most_attempts = 150

// If none of this many allowed children is fresh, the freshest of them will do.
const shortlist_size = 10

// The rules that every offer has to keep.
pub fn Plan.permits(self, creature: Creature) -> Bool {
  creature.genome.carries(@locks)
    and @brief.admits(creature.genome, @locks)
    and creature.stamp == stamp_of(creature.genome)
    and @cast.allows(creature)
    and creature.parents.all(parent => @family.line.has(parent))
    and (@family.ancestor is none or not creature.parents.is_empty())
}

pub spec fn Plan.is_too_close(self, child: Creature) -> Bool {
  not @cast.is_under_limit(child.stamp) or @cast.is_copied_by(child)
}

pub fn find_offer(plan: Plan) -> Outcome {
  claim if result.offer is some(creature) { plan.permits(creature) }
  claim not result.is_held

  // It gives up only after every attempt, and only if each was too like the cast or already judged.
  claim if result.offer is none { breed.calls.size == most_attempts }
  claim if result.offer is none {
    every breed returned child { plan.is_too_close(child) or plan.has_judged(child) }
  }

  // The shapes that are said to have come too close are the ones that the cast refused.
  claim result.turned_away
    == Cast.is_under_limit.calls.count(call => call.result == false)
      + Cast.is_copied_by.calls.count(call => call.result == true)

  var rng = random.stream(number_of(plan.seed), plan.verdicts)
  var outcome = Outcome { offer: none, turned_away: 0 }
  var least_staleness = Int.max_value(), allowed = 0
  for attempt in 0..most_attempts {
    invariant if outcome.offer is none {
      least_staleness == Int.max_value()
        and (every breed returned child { plan.is_too_close(child) or plan.has_judged(child) })
    }

    // A run of discards, or a search that's going badly, calls for bolder changes.
    unrest = min(3 * plan.misses, 30) + attempt / 2
    child = breed(edit rng, plan.family, plan.locks, plan.brief, plan.drift, unrest)
    if not plan.cast.is_under_limit(child.stamp) {
      outcome.turned_away += 1
      continue
    }

    if plan.has_judged(child) { continue }
    staleness = plan.staleness_of(child)
    if staleness < least_staleness {
      // This half of `Cast.allows` can be slow, so it's asked only of a child that would be
      // offered.
      if plan.cast.is_copied_by(child) {
        outcome.turned_away += 1
      } else {
        least_staleness = staleness
        outcome.offer = child
      }
    }

    allowed += 1
    if outcome.offer is none { continue }
    if least_staleness < plan.drift.familiar or allowed >= shortlist_size { break }
  }

  outcome
}

fn Plan.has_judged(self, child: Creature) -> Bool {
  claim result
    == ((any keeper in @family.keepers { keeper.creature.genome == child.genome })
      or (any discard in @recent_discards { discard.genome == child.genome }))

  @family.keepers.any(keeper => keeper.creature.genome == child.genome)
    or @recent_discards.any(discard => discard.genome == child.genome)
}

// How like a child is to anything that's been kept or lately discarded. One that drags on the
// ground is a last resort.
fn Plan.staleness_of(self, child: Creature) -> Int {
  claim 0 <= result <= 200

  var closest = 0
  for keeper in @family.keepers {
    closest = max(closest, overlap(child.stamp, keeper.creature.stamp))
  }

  for discard in @recent_discards { closest = max(closest, overlap(child.stamp, discard.stamp)) }
  if clears_the_ground(child.genome, figure_of(child.genome)) { closest } else { closest + 100 }
}

// This is the FNV-1a hash.
fn number_of(seed: Str) -> u64 {
  var hash: u64 = 0xcbf29ce484222325
  for byte in seed.bytes { hash = (hash ^ u64(byte)) *% 0x100000001b3 }
  hash
}
