// A whole session: the artist's choices so far, and the creature that awaits her verdict.
import json { Json }
import ../anatomy/forms { form_of }
import ./breeding { Drift, fine_stamp_of, stamp_of }
import ./brief { Brief }
import ./cast { Cast, Limit, has_joined }
import ./family { Family, has_kept, has_set_on_sheet }
import ./genome { Gene, Part }
import ./likeness { likeness, percent_shared }
import ./next_form { differs_in_one_form, next_form }
import ./scan { Scan }
import ./search { Outcome, Plan, find_offer }

pub type Verdict = keep | discard

const discards_remembered = 12

pub type Studio { pub readonly plan: Plan, pub readonly outcome: Outcome }
  claim if @outcome.offer is some(creature) { @plan.permits(creature) }
  claim @plan.has_true_stamps()

// A session as it's saved, which nothing vouches for until it's resumed.
pub data Snapshot { plan: Plan, outcome: Outcome }
pub Snapshot is Json

// This spells out what a studio's claim means for the artist.
pub proof fn offers_keep_the_rules(studio: Studio) {
  claim if studio.outcome.offer is some(offer) {
    every part, gene in studio.plan.locks { offer.genome.gene(part) == gene }
  }

  // No offer has an unticked form, except in a locked part.
  claim if studio.outcome.offer is some(offer) {
    every part: Part {
      studio.plan.brief.has(form_of(part, offer.genome.gene(part))) or studio.plan.locks.has(part)
    }
  }

  claim if studio.outcome.offer is some(offer) {
    every member in studio.plan.cast.members {
      likeness(stamp_of(offer.genome), member.stamp) < studio.plan.cast.limit
    }
  }

  // That's the likeness to a bred member as it's drawn, whatever a save said of it.
  claim if studio.outcome.offer is some(offer) {
    every member in studio.plan.cast.members {
      if member.look is :bred(genes) {
        likeness(stamp_of(offer.genome), stamp_of(genes)) < studio.plan.cast.limit
      }
    }
  }

  // Nor does an offer reach the limit against a picture that's filled in, facing either way.
  claim if studio.outcome.offer is some(offer) {
    every member in studio.plan.cast.members {
      if member.filled is some(filled) {
        percent_shared(stamp_of(offer.genome), filled) < studio.plan.cast.limit
          and percent_shared(stamp_of(offer.genome), filled.mirrored()) < studio.plan.cast.limit
      }
    }
  }

  // One that's even 70% alike is no near copy of that member when it's sampled finely.
  claim if studio.outcome.offer is some(offer) {
    every member in studio.plan.cast.members {
      if member.likeness_to(stamp_of(offer.genome)) >= 70 {
        match member.look {
          :bred(genes) => likeness(fine_stamp_of(offer.genome), fine_stamp_of(genes)) < 90
          :traced(_) => member.likeness_to(fine_stamp_of(offer.genome)) < 90
        }
      }
    }
  }

  claim if studio.outcome.offer is some(offer) {
    every parent in offer.parents { studio.plan.family.line.has(parent) }
  }
}

// The offer is the one that the plan alone gives.
pub spec fn Studio.is_searched_afresh(self) -> Bool {
  @outcome == find_offer(@plan) and not @outcome.is_held
}

// A setting leaves a held offer in place just when the brief and the cast still allow it.
spec fn Studio.follows_a_setting(self, was: Outcome) -> Bool {
  if was.is_held
      and was.offer is some(offer)
      and @plan.brief.admits(offer.genome, @plan.locks)
      and @plan.cast.is_under_limit(offer.stamp)
      and not @plan.cast.is_copied_by(offer) {
    @outcome == was
  } else {
    @is_searched_afresh()
  }
}

pub proof fn only_pictures_have_warnings(studio: Studio) {
  claim every member in studio.plan.cast.members {
    member.misreading is none or member.look is :traced(_)
  }
}

pub fn Studio.new(take plan: Plan) -> Studio {
  proved require plan.has_true_stamps()
  claim identical(result.plan, plan) and result.is_searched_afresh()

  Studio { plan, outcome: find_offer(plan) }
}

// `checked` has keepers that needn't be sampled again, such as those that this tab already has.
pub fn Studio.resume(saved: Plan, take outcome: Outcome, checked: Family = Family()) -> Studio {
  proved require checked.has_true_stamps()
  claim identical(result.plan, saved.restamped(checked))

  // A sound save comes back just as it was.
  claim if saved.has_true_stamps() {
    identical(result.plan, saved)
      and (if outcome.offer is some(creature) and saved.permits(creature) {
        result.outcome == outcome
      })
  }

  carry_on(saved.restamped(checked), outcome)
}

// Carries on with the same offer if the plan permits it, and otherwise finds another.
fn carry_on(take plan: Plan, take outcome: Outcome) -> Studio {
  proved require plan.has_true_stamps()
  claim identical(result.plan, plan)

  if outcome.offer is some(creature) and plan.permits(creature) { return Studio { plan, outcome } }
  Studio(plan)
}

pub fn Studio.judge(edit self, verdict: Verdict) {
  claim identical(@plan.locks, old @plan.locks) and identical(@plan.cast, old @plan.cast)
  claim if verdict == :discard { identical(@plan.family, old @plan.family) }
  claim @plan.seed == old @plan.seed and @plan.drift == old @plan.drift
  claim @plan.brief == old @plan.brief
  claim if old @outcome.offer is none {
    identical(self, old self)
  } else {
    @plan.verdicts == old @plan.verdicts + 1 and @is_searched_afresh()
  }

  // Keep adds the creature that she was looking at.
  claim if verdict == :keep and old @outcome.offer is some(offer) {
    has_kept(@plan.family, old @plan.family, offer)
  }

  claim if verdict == :discard and old @outcome.offer is some(offer) {
    @plan.recent_discards.first() == offer
  }

  creature = @outcome.offer else return
  var plan = Plan { ..@plan, verdicts: @plan.verdicts + 1 }
  match verdict {
    :keep => {
      plan.family.keep(creature)
      plan.misses = 0
    }
    :discard => {
      plan.recent_discards.insert(0, creature)
      plan.recent_discards.truncate(discards_remembered)
      plan.misses += 1
    }
  }

  self = Studio(plan)
}

pub fn Studio.lock(edit self, part: Part, gene: Gene) {
  claim @plan.locks.get(part) == gene
  claim every other, held in old @plan.locks { other == part or @plan.locks.get(other) == held }
  claim every other, _ in @plan.locks { other == part or (old @plan.locks).has(other) }
  claim identical(@plan, Plan { ..old @plan, locks: @plan.locks })

  // Locking a part of the creature on offer doesn't take that creature away, and holds it.
  claim if old @outcome.offer is some(offer) and offer.genome.gene(part) == gene {
    @outcome == Outcome { ..old @outcome, is_held: true }
  } else {
    @is_searched_afresh()
  }

  var plan = @plan
  plan.locks[part] = gene
  self = carry_on(plan, Outcome { ..@outcome, is_held: true })
}

pub fn Studio.unlock(edit self, parts: [Part]) {
  claim every other, held in old @plan.locks { parts.has(other) or @plan.locks.get(other) == held }
  claim every part: Part {
    @plan.locks.has(part) == ((old @plan.locks).has(part) and not parts.has(part))
  }

  claim identical(@plan, Plan { ..old @plan, locks: @plan.locks })

  // The offer stays, unless only a lock was letting it past the brief.
  claim if old @outcome.offer is some(offer) and @plan.brief.admits(offer.genome, @plan.locks) {
    @outcome == old @outcome
  } else {
    @is_searched_afresh()
  }

  var plan = @plan
  plan.locks.retain((part, _) => not parts.has(part))
  self = carry_on(plan, @outcome)
}

// The offer has that part's next form and is held, or else the outcome is just as it was.
pub spec fn Studio.has_moved_on(self, was: Outcome, part: Part) -> Bool {
  if was.offer is some(offer) and next_form(@plan, offer, part) is :found(changed, _) {
    @outcome == Outcome { ..was, offer: changed, is_held: true }
      and differs_in_one_form(changed, offer, part)
  } else {
    @outcome == was
  }
}

pub fn Studio.move_to_next_form(edit self, part: Part) {
  claim identical(@plan, old @plan) and @has_moved_on(old @outcome, part)

  offer = @outcome.offer else return
  :found(changed, _) = next_form(@plan, offer, part) else return
  @outcome = Outcome { ..@outcome, offer: changed, is_held: true }
}

pub fn Studio.pull_back(edit self, id: Int) {
  require 0 <= id < @plan.family.keepers.size
  claim if @outcome.offer is some(offer) {
    offer.parents.has(id) and offer.parents.all(parent => parent == id)
  }

  claim @plan.family.line == [id] and @plan.family.ancestor == id
  claim @plan.family.keepers == old @plan.family.keepers
  claim identical(@plan, Plan { ..old @plan, family: @plan.family, misses: 0 })
  claim @is_searched_afresh()

  var plan = Plan { ..@plan, misses: 0 }
  plan.family.pull_back(id)
  self = Studio(plan)
}

pub fn Studio.start_new_line(edit self) {
  claim if @outcome.offer is some(offer) { offer.parents.is_empty() }
  claim @plan.family.line.is_empty() and @plan.family.keepers == old @plan.family.keepers
  claim identical(@plan, Plan { ..old @plan, family: @plan.family, misses: 0 })
  claim @is_searched_afresh()

  var plan = Plan { ..@plan, misses: 0 }
  plan.family.start_new_line()
  self = Studio(plan)
  prove if @outcome.offer is some(offer) and offer.parents.size > 0 {
    @plan.family.line.has(offer.parents[0])
  }
}

pub fn Studio.set_on_sheet(edit self, id: Int, is_on_sheet: Bool) {
  require 0 <= id < @plan.family.keepers.size
  claim has_set_on_sheet(@plan.family, old @plan.family, id, is_on_sheet)
  claim identical(@plan, Plan { ..old @plan, family: @plan.family }) and @outcome == old @outcome

  @plan.family.set_on_sheet(id, is_on_sheet)
}

// Unless the offer is held, a setting runs the search again from its start, so it doesn't matter
// which were tried on the way.
fn Studio.adjust(edit self, take plan: Plan) {
  proved require plan.has_true_stamps()
  claim identical(@plan, plan)

  self = if @outcome.is_held { carry_on(plan, @outcome) } else { Studio(plan) }
}

fn Studio.set_cast(edit self, cast: Cast) {
  proved require cast.has_true_stamps()
  claim identical(@plan, Plan { ..old @plan, cast })
  claim @follows_a_setting(old @outcome)

  @adjust(Plan { ..@plan, cast })
}

pub fn Studio.recruit(edit self, keeper: Int) {
  require 0 <= keeper < @plan.family.keepers.size
  spec kept = (old @plan.family.keepers)[keeper].creature
  claim identical(@plan, Plan { ..old @plan, cast: @plan.cast })
  claim @follows_a_setting(old @outcome)
  claim has_joined(@plan.cast, old @plan.cast, :creature(kept)) and kept.has_true_stamp()

  var larger = copy @plan.cast
  larger.add(:creature(@plan.family.keepers[keeper].creature))
  @set_cast(larger)
}

pub fn Studio.add_picture(edit self, name: Str, scan: Scan) {
  claim identical(@plan, Plan { ..old @plan, cast: @plan.cast })
  claim @follows_a_setting(old @outcome)
  claim has_joined(@plan.cast, old @plan.cast, :picture(name, scan))

  var larger = copy @plan.cast
  larger.add(:picture(name, scan))
  @set_cast(larger)
}

pub fn Studio.remove_member(edit self, id: Int) {
  claim identical(@plan, Plan { ..old @plan, cast: @plan.cast })
  claim @follows_a_setting(old @outcome)
  claim @plan.cast.members == (old @plan.cast.members).filter(member => member.id != id)
  claim @plan.cast.limit == old @plan.cast.limit

  var smaller = copy @plan.cast
  smaller.remove(id)
  @set_cast(smaller)
}

pub fn Studio.set_limit(edit self, limit: Limit) {
  claim identical(@plan, Plan { ..old @plan, cast: @plan.cast })
  claim @follows_a_setting(old @outcome)
  claim @plan.cast.limit == limit and @plan.cast.members == old @plan.cast.members

  @set_cast(@plan.cast.with_limit(limit))
}

pub fn Studio.set_drift(edit self, drift: Drift) {
  claim identical(@plan, Plan { ..old @plan, drift })
  claim @follows_a_setting(old @outcome)

  @adjust(Plan { ..@plan, drift })
}

pub fn Studio.set_brief(edit self, brief: Brief) {
  claim identical(@plan, Plan { ..old @plan, brief })
  claim @follows_a_setting(old @outcome)

  @adjust(Plan { ..@plan, brief })
}

// The cast belongs to the game and not to a session, so it stays, and so do the brief and the
// drift.
pub fn Studio.restart(edit self, seed: Str) {
  claim @plan.seed == seed

  // Nothing else of the old session can affect the new one.
  claim identical(@plan, Plan {
    seed: @plan.seed,
    cast: old @plan.cast,
    drift: old @plan.drift,
    brief: old @plan.brief,
  })

  claim @is_searched_afresh()

  self = Studio(Plan { seed, cast: @plan.cast, drift: @plan.drift, brief: @plan.brief })
}
