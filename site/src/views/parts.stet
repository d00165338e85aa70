// The list of a creature's parts, each of which can be locked.
import icons { Icon }
import ../anatomy/anatomy { figure_of, form_name }
import ../anatomy/forms { Form, form_of }
import ../rules/genome { Gene, Genome, Part }
import ../session
import ../shape/paths { path_of, view_box }
import ./next_form { NextFormButton }

// With no creature to show, this lists the parts that are locked, so that they can be freed.
pub view PartList(genes: Genome?, is_on_offer: Bool = false, edit pointed_at: Part? = none) {
  <ul class="parts" class.roomy={is_on_offer}>
    for part in Part.all {
      gene = genes?.gene(part) else session.plan.locks.get(part) else continue
      is_locked = session.plan.locks.get(part) == gene
      <li on.pointerenter={@pointed_at = part} on.pointerleave={@pointed_at = none}>
        <button
          class="plain lock"
          aria-label="Lock {part.label.lower_ascii()}: {form_name(part, gene)}"
          aria-pressed={is_locked}
          data-lock={part.name}
          on.click={session.toggle_lock(part, gene)}
        >
          <span class="swatch paper"><PartPicture part={part} gene={gene}/></span>
          <span class="words"><small>{part.label}</small><b>{form_name(part, gene)}</b></span>
          <Icon name={if is_locked { icons.lock } else { icons.lock_open }}/>
        </button>
        if is_on_offer and session.offer is some(offer) {
          <NextFormButton offer={offer} part={part}/>
          <UntickButton form={form_of(part, gene)}/>
        }
        if is_locked and not session.plan.brief.allows(part, gene) {
          <p class="override">"The lock overrides the brief."</p>
        }
      </li>
    }
  </ul>
}

// This isn't `disabled`, so that it keeps the focus when it runs out of forms, and can say why.
view UntickButton(form: Form) {
  live is_ticked = session.plan.brief.has(form)
  live is_last = session.plan.brief.is_last_tick(form)

  <button
    class="ghost icon untick"
    aria-label="Untick {form.part().label.lower_ascii()}: {form.label()}"
    aria-disabled={@is_last or not @is_ticked}
    data-tip={
      if @is_last {
        "A part's last tick can't be removed"
      } else if @is_ticked {
        "Untick this form in the brief"
      } else {
        "This form is unticked already"
      }
    }
    id="untick-{form.part().name}"
    on.click={if @is_ticked and not @is_last { session.change(:set_tick(form, false)) }}
  >
    <Icon name={icons.ban}/>
  </button>
}

// A part with nothing to draw is shown by the bare head or body that it would have grown from.
pub view PartPicture(part: Part, gene: Gene) {
  live figure = figure_of(Genome { genes: [gene; 8] })
  live host = if part == :horns { Part.head } else { Part.body }
  live shown = if @figure.bounds_of(part) is none { @host } else { part }

  if @figure.bounds_of(@shown) is some(bounds) {
    <svg
      class="silhouette"
      class.faint={@shown != part}
      viewBox={view_box(bounds)}
      aria-hidden="true"
    >
      <path d={path_of(@figure, parts: [@shown])}/>
    </svg>
  }
}
