// All that the artist can do to a session. The page changes one only by passing a Choice to
// `apply`, so the claims there cover every control, and any choice that's added later.
import ../anatomy/forms { Form }
import ./breeding { Drift }
import ./brief { Brief, Preset, has_set_tick }
import ./cast { Limit, has_joined }
import ./family { has_kept, has_set_on_sheet }
import ./genome { Gene, Part }
import ./scan { Scan }
import ./search { Outcome, Plan }
import ./studio { Studio, Verdict }

pub type Choice =
  | judge(Verdict)
  | toggle_lock(Part, Gene)
  | unlock_all
  | next_form(Part)
  | pull_back(keeper: Int)
  | start_new_line
  | set_on_sheet(keeper: Int, is_on_sheet: Bool)
  | choose_preset(Preset)
  | set_tick(Form, is_ticked: Bool)
  | set_drift(Drift)
  | set_limit(Limit)
  | recruit(keeper: Int)
  | add_picture(name: Text, scan: Scan)
  | remove_member(id: Int)
  | restart(seed: Text)

pub spec fn is_about_locks(choice: Choice) -> Bool {
  choice is :toggle_lock(_, _) | :unlock_all | :restart(_)
}

// What she asked for has happened.
spec fn is_carried_out(choice: Choice, now: Plan, was: Studio) -> Bool {
  match choice {
    :judge(:keep) => if was.outcome.offer is some(offer) {
      has_kept(now.family, was.plan.family, offer)
    }
    :judge(:discard) => now.family == was.plan.family
    :toggle_lock(part, gene) => (now.locks.get(part) == gene) != (was.plan.locks.get(part) == gene)
    :unlock_all => every part: Part { not now.locks.has(part) }
    :next_form(_) => identical(now, was.plan)
    :pull_back(keeper) => now.family.line == [keeper] and now.family.ancestor == keeper
    :start_new_line => now.family.line.is_empty()
    :set_on_sheet(keeper, is_on_sheet) =>
      has_set_on_sheet(now.family, was.plan.family, keeper, is_on_sheet)
    :choose_preset(preset) => every form: Form { now.brief.has(form) == preset.ticks(form) }
    :set_tick(form, is_ticked) => has_set_tick(now.brief, was.plan.brief, form, is_ticked)
    :set_drift(drift) => now.drift == drift
    :set_limit(limit) => now.cast.limit == limit
    :recruit(keeper) => {
      kept = was.plan.family.keepers.get(keeper)?.creature else return false
      has_joined(now.cast, was.plan.cast, :creature(kept))
    }
    :add_picture(name, scan) => has_joined(now.cast, was.plan.cast, :picture(name, scan))
    :remove_member(id) => every member in now.cast.members { member.id != id }
    :restart(seed) => identical(now, Plan {
      seed,
      cast: was.plan.cast,
      drift: was.plan.drift,
      brief: was.plan.brief,
    })
  }
}

spec fn is_setting(choice: Choice) -> Bool {
  choice is :choose_preset(_)
    | :set_tick(_, _)
    | :set_drift(_)
    | :set_limit(_)
    | :recruit(_)
    | :add_picture(_, _)
    | :remove_member(_)
}

// Whether the creature that was on offer is to stay there, given the plan that the choice leaves.
spec fn leaves_the_offer(choice: Choice, was: Outcome, now: Plan) -> Bool {
  offer = was.offer else return false
  if not now.brief.admits(offer.genome, now.locks) { return false }
  match choice {
    :toggle_lock(part, gene) => offer.genome.gene(part) == gene
    :unlock_all | :set_on_sheet(_, _) => true
    else => is_setting(choice)
      and was.is_held
      and now.cast.is_under_limit(offer.stamp)
      and not now.cast.is_copied_by(offer)
  }
}

pub fn apply(edit studio: Studio, choice: Choice) {
  claim is_carried_out(choice, studio.plan, old studio)

  // Locking one of its parts, or moving one to its next form, holds the creature on offer for as
  // long as it stays. Any other offer is the one that the plan alone gives, and isn't held.
  spec is_locking = choice is :toggle_lock(part, gene) and (old studio.plan.locks).get(part) != gene
  claim if choice is :next_form(part) {
    studio.has_moved_on(old studio.outcome, part)
  } else if leaves_the_offer(choice, old studio.outcome, studio.plan) {
    studio.outcome
      == Outcome { ..old studio.outcome, is_held: old studio.outcome.is_held or is_locking }
  } else if old studio.outcome.offer is none and choice is :judge(_) | :set_on_sheet(_, _) {
    studio.outcome == old studio.outcome
  } else {
    studio.is_searched_afresh()
  }

  // No lock is set, changed or freed unless she asks for that, and a toggle affects only its part.
  claim is_about_locks(choice) or identical(studio.plan.locks, old studio.plan.locks)
  claim if choice is :toggle_lock(toggled, gene) {
    every part: Part {
      held = (old studio.plan.locks).get(part)
      studio.plan.locks.get(part)
        == if part != toggled { held } else if held == gene { none } else { some(gene) }
    }
  }

  // Nobody leaves the cast unless she removes them, and the limit is the one that she last set.
  claim every member in old studio.plan.cast.members {
    studio.plan.cast.members.has(member) == (choice != :remove_member(member.id))
  }

  claim studio.plan.cast.limit
    == if choice is :set_limit(limit) { limit } else { old studio.plan.cast.limit }

  // The brief changes only when she ticks a form or chooses a preset.
  claim choice is :choose_preset(_) | :set_tick(_, _) or studio.plan.brief == old studio.plan.brief

  // No keeper is lost or altered unless she starts over.
  claim choice is :restart(_)
    or (every i, keeper in old studio.plan.family.keepers {
      studio.plan.family.keepers.get(i) is some(now) and now.creature == keeper.creature
    })

  // No favorite leaves the sheet, or comes back to it, unless she asks for that.
  claim choice is :restart(_)
    or (every i, keeper in old studio.plan.family.keepers {
      studio.plan.family.keepers.get(i) is some(now)
        and (now.is_on_sheet == keeper.is_on_sheet or choice == :set_on_sheet(i, now.is_on_sheet))
    })

  // A pull back lasts until she moves the line again.
  claim choice is :pull_back(_) | :start_new_line | :restart(_)
    or (studio.plan.family.ancestor == old studio.plan.family.ancestor
      and (choice == :judge(:keep) or studio.plan.family.line == old studio.plan.family.line))

  // The seed that's shown and saved with the sheet is the one that bred it.
  claim choice is :restart(_) or studio.plan.seed == old studio.plan.seed

  // The same choices give the same session.
  claim never uses Clock
  claim never uses Random

  match choice {
    :judge(verdict) => studio.judge(verdict)
    :toggle_lock(part, gene) if studio.plan.locks.get(part) == gene => studio.unlock([part])
    :toggle_lock(part, gene) => studio.lock(part, gene)
    :unlock_all => studio.unlock(Part.all)
    :next_form(part) => studio.move_to_next_form(part)
    :pull_back(keeper) => studio.pull_back(keeper)
    :start_new_line => studio.start_new_line()
    :set_on_sheet(keeper, is_on_sheet) => studio.set_on_sheet(keeper, is_on_sheet)
    :choose_preset(preset) => studio.set_brief(Brief.of(preset))
    :set_tick(form, is_ticked) => studio.set_brief(studio.plan.brief.with_tick(form, is_ticked))
    :set_drift(drift) => studio.set_drift(drift)
    :set_limit(limit) => studio.set_limit(limit)
    :recruit(keeper) => studio.recruit(keeper)
    :add_picture(name, scan) => studio.add_picture(name, scan)
    :remove_member(id) => studio.remove_member(id)
    :restart(seed) => studio.restart(seed)
  }
}
