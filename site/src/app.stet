import random
import ./anatomy/anatomy { figure_of }
import ./anatomy/posture { settled }
import ./rules/genome { Genome }
import ./shape/figure { Figure }
import ./shape/paths { path_of, view_box }

fn specimen(seed: Int) -> Figure {
  var rng = random.new(seed)
  figure_of(settled(Genome.random(edit rng), Map()))
}

view Page() {
  <main>
    for seed in 0..40 {
      sketch = specimen(seed)
      <svg
        viewBox={view_box(sketch.bounds().padded(200))}
        width="240"
        height="210"
        role="img"
        aria-label="A creature"
      >
        <path d={path_of(sketch)}/>
      </svg>
    }
  </main>
}
