import ../anatomy/anatomy { figure_of }
import ../rules/genome { Genome }
import ../shape/paths { path_of, view_box }

// Whatever shows this has to name the creature, since screen readers skip it.
pub view Silhouette(genes: Genome) {
  live figure = figure_of(genes)

  <svg class="silhouette" viewBox={view_box(@figure.bounds())} aria-hidden="true">
    <path d={path_of(@figure)}/>
  </svg>
}
