// Moves one part of the creature on offer to another form.
import ../anatomy/forms { Form, form_of }
import ../anatomy/posture { settled }
import ./breeding { stamp_of }
import ./family { Creature }
import ./genome { Locks, Part }
import ./search { Plan }

pub table Obstacle | reason: Literal {
  locked           | "This part is locked"
  only_tick        | "No other form is ticked"
  cast             | "Every other ticked form would be too like your cast"
}

// `skipped` has the forms that came first, and would have made the creature too like the cast.
pub type NextForm = found(creature: Creature, skipped: List<Form>) | blocked(Obstacle)

pub fn next_form(plan: Plan, offer: Creature, part: Part) -> NextForm {
  spec current = form_of(part, offer.genome.gene(part))
  spec others = plan.brief.forms_after(current)

  // It goes to the first form that the cast allows, and any reason for staying is a true one.
  claim match result {
    :found(changed, skipped) => not plan.locks.has(part)
      and skipped.size < others.size
      and skipped == others[..skipped.size]
      and changed == with_form(offer, others[skipped.size], plan.locks)
      and (every form in skipped { plan.is_too_close(with_form(offer, form, plan.locks)) })
    :blocked(:locked) => plan.locks.has(part)
    :blocked(:only_tick) => others.is_empty()
    :blocked(:cast) => every form in others {
      plan.is_too_close(with_form(offer, form, plan.locks))
    }
  }

  claim if plan.permits(offer) and result is :found(changed, _) {
    plan.permits(changed) and differs_in_one_form(changed, offer, part)
  }

  if plain_obstacle(plan, offer, part) is some(obstacle) { return :blocked(obstacle) }
  forms = plan.brief.forms_after(form_of(part, offer.genome.gene(part)))
  for at, form in forms {
    changed = with_form(offer, form, plan.locks)
    if not plan.cast.allows(changed) { continue }
    prove if plan.permits(offer) { plan.brief.admits(changed.genome, plan.locks) }
    return :found(changed, forms[..at])
  }

  :blocked(:cast)
}

// It's the same offer, with another form of that part and of no other.
pub spec fn differs_in_one_form(now: Creature, was: Creature, part: Part) -> Bool {
  now.name == was.name
    and now.parents == was.parents
    and (every other: Part {
      (form_of(other, now.genome.gene(other)) == form_of(other, was.genome.gene(other)))
        == (other != part)
    })
}

// What's in the way, as far as can be told without sampling any shape.
pub fn plain_obstacle(plan: Plan, offer: Creature, part: Part) -> Obstacle? {
  if plan.locks.has(part) { return :locked }
  if plan.brief.is_last_tick(form_of(part, offer.genome.gene(part))) { return :only_tick }
  none
}

fn with_form(offer: Creature, form: Form, locks: Locks) -> Creature {
  claim result.name == offer.name and result.parents == offer.parents
  claim result.stamp == stamp_of(result.genome) and result.genome.carries(locks)
  claim if offer.genome.carries(locks) and not locks.has(form.part()) {
    every part: Part {
      form_of(part, result.genome.gene(part))
        == if part == form.part() { form } else { form_of(part, offer.genome.gene(part)) }
    }
  }

  var genes = offer.genome
  genes.set(form.part(), form.given_to(genes.gene(form.part())))
  posed = settled(genes, locks)
  Creature { ..offer, genome: posed, stamp: stamp_of(posed) }
}
