// Genes from different parents seldom agree on where the ground is, so this makes them.
import ../rules/genome { Dial, Gene, Genome, Locks, dial_steps }
import ../shape/figure { Figure, ticks_per_unit }
import ./arms { ArmForm, fore_height }
import ./body { grow_body }
import ./legs { hind_height }

// Feet that are this many units apart look level.
const slack = 2.0

// Puts in the locked genes, and then sets the other limbs' lengths and the body's pitch so that all
// the feet are level, or as nearly as the locks allow.
pub fn settled(genome: Genome, locks: Locks) -> Genome {
  claim every part, gene in locks { result.gene(part) == gene }

  var posed = genome.with_locks(locks)
  var fore = posed.gene(:forelimbs), hind = posed.gene(:hindlimbs), trunk = posed.gene(:body)
  if fore.pick(ArmForm.all).legs is none { return posed }
  rise = shoulder_rise(trunk)
  if not locks.has(:forelimbs) {
    fore.length =
      dial_nearest(hind_height(hind) + rise, length => fore_height(Gene { ..fore, length }))
    posed.set(:forelimbs, fore)
  }

  if not locks.has(:hindlimbs) {
    hind.length =
      dial_nearest(fore_height(fore) - rise, length => hind_height(Gene { ..hind, length }))
    posed.set(:hindlimbs, hind)
  }

  level_rise = fore_height(fore) - hind_height(hind)
  if not locks.has(:body) and (level_rise - rise).abs() > slack {
    trunk.bend = dial_nearest(level_rise, bend => shoulder_rise(Gene { ..trunk, bend }))
    posed.set(:body, trunk)
  }

  posed
}

// Whether nothing, such as a trunk or a claw, hangs lower than the hind feet.
pub fn clears_the_ground(genome: Genome, figure: Figure) -> Bool {
  F64(figure.bounds().bottom) / ticks_per_unit <= hind_height(genome.gene(:hindlimbs)) + 2 * slack
}

fn shoulder_rise(trunk: Gene) -> F64 {
  var sketch = Figure()
  shoulder = grow_body(edit sketch, trunk).shoulder
  F64(0 - sketch.bones[shoulder.bone].end.y) / ticks_per_unit
}

fn dial_nearest(goal: F64, measure: fn(Dial) -> F64) -> Dial {
  // Every measure rises with its dial, so halving finds the two settings around the goal.
  var low = 0, high = dial_steps - 1
  while high - low > 1 {
    middle = (low + high) / 2
    if measure(middle) < goal { low = middle } else { high = middle }
  }

  if goal - measure(low) < measure(high) - goal { low } else { high }
}
