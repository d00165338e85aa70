// The button that moves one part of the creature on offer to its next form.
import widgets/toasts
import ../rules/family { Creature }
import ../rules/genome { Part }
import ../rules/next_form { Obstacle, next_form, plain_obstacle }
import ../session

// This isn't `disabled`, so that it keeps the focus when it runs out of forms, and can say why.
pub view NextFormButton(offer: Creature, part: Part) {
  // Trying forms against the cast for all eight parts would slow every verdict. So that waits until
  // she comes to this button, and then goes on for as long as that creature is on offer.
  var asked_about: Text? = none
  live obstacle = obstacle_to(offer, part, asks_cast: @asked_about == offer.name)

  // A phone has no tooltips, and a press hides one, so the press has to say what happened.
  fn press() {
    @asked_about = offer.name
    match next_form(session.plan, offer, part) {
      :blocked(obstacle) => toasts.show("{part.label}: {obstacle.reason}")
      :found(_, skipped) => {
        session.change(:next_form(part))
        names = skipped.map(form => form.label()).join(", ")
        if not skipped.is_empty() { toasts.show("Skipped as too like your cast: {names}") }
      }
    }
  }

  <button
    class="next"
    aria-label="Next form: {part.label.lower_ascii()}"
    aria-disabled={@obstacle is not none}
    data-tip={@obstacle?.reason}
    id="next-{part.name}"
    on.pointerenter={@asked_about = offer.name}
    on.focus={@asked_about = offer.name}
    on.click={press()}
  >
    "Next form"
  </button>
}

fn obstacle_to(offer: Creature, part: Part, asks_cast: Bool = true) -> Obstacle? {
  if not asks_cast { return plain_obstacle(session.plan, offer, part) }
  :blocked(obstacle) = next_form(session.plan, offer, part) else return none
  obstacle
}
