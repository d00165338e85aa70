// The light table, where one creature at a time awaits its verdict.
import icons { Icon }
import ../anatomy/anatomy { figure_of }
import ../rules/family { Creature }
import ../rules/genome { Part }
import ../session
import ../shape/paths { path_of, view_box }
import ./silhouette { Silhouette }

pub view Stage() {
  <section class="stage" aria-label="The creature on offer">
    if session.offer is some(creature) {
      <Specimen creature={creature} key={creature.name}/>
    }
    <div class="verdicts">
      <button disabled={session.offer is none} on.click={session.judge(:discard)}>
        <Icon name={icons.arrow_left}/>"Discard"
      </button>
      <button class="primary" disabled={session.offer is none} on.click={session.judge(:keep)}>
        "Keep"<Icon name={icons.arrow_right}/>
      </button>
    </div>
  </section>
}

view Specimen(creature: Creature) {
  live figure = figure_of(creature.genome)

  <div class="specimen paper">
    <hgroup>
      <h2 id="offer-name">{creature.name}</h2>
      <p id="offer-place">
        "Shape {session.plan.verdicts + 1} · generation {session.plan.family.generation_of(creature)}"
      </p>
    </hgroup>
    <div class="squint" title="How it reads at a game's sizes">
      for size in 0..3 { <Silhouette genes={creature.genome}/> }
    </div>
    <svg
      id="offer"
      viewBox={view_box(@figure.bounds().padded(120))}
      role="img"
      aria-label="The silhouette of {creature.name}"
    >
      for part in Part.all {
        <path class="part" data-part={part.name} d={path_of(@figure, parts: [part])}/>
      }
    </svg>
  </div>
}
