// Moves one part of the creature on offer to another form.
import ../anatomy/forms { Form, form_of }
import ../anatomy/posture { settled }
import ./breeding { stamp_of }
import ./family { Creature }
import ./genome { Locks, Part }
import ./search { Plan }

pub table Obstacle | reason: Literal {
  locked           | "This part is locked"
  only_tick        | "No other form is ticked"
  cast             | "Every other ticked form would be too like your cast"
}

// `skipped` has the forms that came first, and would have made the creature too like the cast.
pub type NextForm = found(creature: Creature, skipped: List<Form>) | blocked(Obstacle)

pub fn next_form(plan: Plan, offer: Creature, part: Part) -> NextForm {
  if plain_obstacle(plan, offer, part) is some(obstacle) { return :blocked(obstacle) }
  forms = plan.brief.forms_after(form_of(part, offer.genome.gene(part)))
  for at, form in forms {
    changed = with_form(offer, form, plan.locks)
    if plan.cast.allows(changed.stamp) and not plan.cast.is_copied_by(changed) {
      return :found(changed, forms[..at])
    }
  }

  :blocked(:cast)
}

// What's in the way, as far as can be told without sampling any shape.
pub fn plain_obstacle(plan: Plan, offer: Creature, part: Part) -> Obstacle? {
  if plan.locks.has(part) { return :locked }
  if plan.brief.is_last_tick(form_of(part, offer.genome.gene(part))) { return :only_tick }
  none
}

fn with_form(offer: Creature, form: Form, locks: Locks) -> Creature {
  var genes = offer.genome
  genes.set(form.part(), form.given_to(genes.gene(form.part())))
  posed = settled(genes, locks)
  Creature { ..offer, genome: posed, stamp: stamp_of(posed) }
}
