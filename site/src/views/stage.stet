// The light table, where one creature at a time awaits its verdict.
import icons { Icon }
import ../anatomy/anatomy { figure_of }
import ../rules/family { Creature }
import ../rules/genome { Part }
import ../rules/search { most_attempts }
import ../session
import ../shape/paths { path_of, view_box }
import ./silhouette { Silhouette }

pub view Stage(pointed_at: Part?) {
  <section class="stage" aria-label="The creature on offer">
    if session.offer is some(creature) {
      <Specimen creature={creature} pointed_at={pointed_at} key={creature.name}/>
    } else {
      <Stuck/>
    }
    <div class="verdicts">
      <button disabled={session.offer is none} on.click={session.change(:judge(:discard))}>
        <Icon name={icons.arrow_left}/>"Discard"
      </button>
      <button
        class="primary"
        disabled={session.offer is none}
        on.click={session.change(:judge(:keep))}
      >
        "Keep"<Icon name={icons.arrow_right}/>
      </button>
    </div>
  </section>
}

view Stuck() {
  <div class="stuck paper" role="alert">
    <h2>"No new shape to offer"</h2>
    if session.turned_away > 0 {
      <p>
        if session.turned_away == most_attempts { "All " } else { "{session.turned_away} of the " }
        "{most_attempts} shapes that were tried came too close to your cast. "
        if session.turned_away < most_attempts { "You've already judged the rest. " }
        "Raise the limit in the Cast tab, unlock a part or start a new line."
      </p>
    } else {
      <p>"With these parts locked, nothing is left to vary."</p>
    }
    if session.plan.brief.preset() != :usual {
      <p>"Your brief ({session.plan.brief.label()}) may be the cause. Try ticking more forms."</p>
    }
    <div class="row">
      if session.plan.locks.size > 0 {
        <button class="primary" on.click={session.unlock_all()}>"Unlock every part"</button>
      }
    </div>
  </div>
}

view Specimen(creature: Creature, pointed_at: Part?) {
  live figure = figure_of(creature.genome)

  <div class="specimen paper">
    <hgroup>
      <h2 id="offer-name">{creature.name}</h2>
      <p id="offer-place">
        "Shape {session.plan.verdicts + 1} · generation {session.plan.family.generation_of(creature)}"
      </p>
    </hgroup>
    <figure class="squint">
      for size in 0..3 { <Silhouette genes={creature.genome}/> }
      <figcaption>"At game sizes"</figcaption>
    </figure>
    <svg
      id="offer"
      viewBox={view_box(@figure.bounds().padded(120))}
      role="img"
      aria-label="The silhouette of {creature.name}"
    >
      <path class="halo" d={path_of(@figure, parts: session.plan.locks.keys())}/>
      // Clicking a part is a shortcut for its button in the list, which the keyboard can reach.
      for part in Part.all {
        <path
          class="part"
          role="presentation"
          class.pointed-at={pointed_at == part}
          on.click={session.toggle_lock(part, creature.genome.gene(part))}
          data-part={part.name}
          d={path_of(@figure, parts: [part])}
        />
      }
    </svg>
  </div>
}
