// Genes from different parents seldom agree on where the ground is, so this makes them.
import ../rules/genome { Dial, Gene, Genome, Locks, Part, dial_steps }
import ../shape/figure { Figure, hip, ticks_per_unit }
import ./arms { ArmForm, fore_height, grow_forelimbs }
import ./body { BodyForm, body_radii, grow_body }
import ./legs { LegForm, grow_hind_legs, highest_hip, hind_height, lowest_hip }
import ./neck { neck_radii }
import ./tail { tail_radius }

// Feet that are this many units apart look level.
const slack = 2.0

// Puts in the locked genes, and then sets the other limbs' lengths and the body's pitch so that all
// the feet are level, or as nearly as the locks allow.
pub fn settled(genome: Genome, locks: Locks) -> Genome {
  claim every part, gene in locks { result.gene(part) == gene }
  claim every part: Part {
    locks.has(part) or has_same_form(result.gene(part), genome.gene(part))
  }

  var posed = genome.with_locks(locks)
  var fore = posed.gene(:forelimbs), hind = posed.gene(:hindlimbs), trunk = posed.gene(:body)
  if is_serpent(posed) { return streamlined(posed, locks) }
  if ArmForm.of(fore) == :flippers and LegForm.of(hind).stands() and not locks.has(:hindlimbs) {
    hind.length = max(hind.length, length_to_clear(fore, trunk))
    posed.set(:hindlimbs, hind)
  }

  if ArmForm.of(fore).legs is none { return posed }
  rise = shoulder_rise(trunk)
  if not locks.has(:forelimbs) {
    goal = hip_height(hind, fore_height(fore) - rise) + rise
    fore.length = dial_nearest(goal, length => fore_height(Gene { ..fore, length }))
    posed.set(:forelimbs, fore)
  }

  if not locks.has(:hindlimbs) and LegForm.of(hind).stands() {
    hind.length =
      dial_nearest(fore_height(fore) - rise, length => hind_height(Gene { ..hind, length }))
    posed.set(:hindlimbs, hind)
  }

  level_rise = fore_height(fore) - hip_height(hind, fore_height(fore) - rise)
  if not locks.has(:body) and (level_rise - rise).abs() > slack {
    trunk.bend = dial_nearest(level_rise, bend => shoulder_rise(Gene { ..trunk, bend }))
    posed.set(:body, trunk)
  }

  posed
}

pub spec fn has_same_form(one: Gene, other: Gene) -> Bool {
  one.form == other.form and one.special == other.special
}

// With no hind legs, the hip stays where the forelegs carry it, if legs could have held it there
// and any flippers clear the ground.
fn hip_height(hind: Gene, carried_at: F64) -> F64 {
  if LegForm.of(hind).stands() { return hind_height(hind) }
  var sketch = Figure()
  grow_hind_legs(edit sketch, hip, hind)
  max(carried_at.clamp(lowest_hip, highest_hip), depth_of(sketch))
}

// The shortest hind legs that keep these flippers off the ground.
fn length_to_clear(flippers: Gene, trunk: Gene) -> Dial {
  var sketch = Figure()
  shoulder = grow_body(edit sketch, trunk).shoulder
  grow_forelimbs(edit sketch, shoulder, flippers)
  dial_nearest(depth_of(sketch), length => hind_height(Gene { form: 0, length }))
}

fn is_serpent(genome: Genome) -> Bool {
  genome.gene(:body).pick(BodyForm.all) == :sinuous
    and ArmForm.of(genome.gene(:forelimbs)) == :absent
    and LegForm.of(genome.gene(:hindlimbs)) == :absent
}

// A serpent has no limbs to hide its joints, where a bulge or a kink would look like a stump. So
// it's drawn out long, with a neck and a tail that flow from its body, as far as the locks allow.
fn streamlined(genome: Genome, locks: Locks) -> Genome {
  var posed = genome
  var trunk = posed.gene(:body), neck = posed.gene(:neck), tail = posed.gene(:tail)
  if not locks.has(:neck) {
    neck.girth = dial_nearest(body_radii(trunk)[4], girth => neck_radii(Gene { ..neck, girth })[0])
    posed.set(:neck, Gene { ..neck, length: max(neck.length, 60), bend: min(neck.bend, 30) })
  }

  if not locks.has(:body) {
    collar = neck_radii(neck)[0]
    if (collar - body_radii(trunk)[4]).abs() > slack {
      trunk.girth = dial_nearest(collar, girth => body_radii(Gene { ..trunk, girth })[4])
    }

    posed.set(:body, Gene { ..trunk, length: max(trunk.length, 70) })
  }

  if not locks.has(:tail) {
    root = body_radii(trunk)[0] - slack
    tail.girth = dial_nearest(root, girth => tail_radius(Gene { ..tail, girth }))
    posed.set(:tail, Gene { ..tail, length: max(tail.length, 70), bend: max(tail.bend, 70) })
  }

  posed
}

// Whether nothing, such as a trunk or a claw, hangs lower than the hind feet, or than the forefeet
// if those are the only ones. A creature without legs needs no ground.
pub fn clears_the_ground(genome: Genome, figure: Figure) -> Bool {
  (fore, hind) = (genome.gene(:forelimbs), genome.gene(:hindlimbs))
  if LegForm.of(hind).stands() { return depth_of(figure) <= hind_height(hind) + 2 * slack }
  ArmForm.of(fore).legs is none
    or depth_of(figure) <= fore_height(fore) - shoulder_rise(genome.gene(:body)) + 2 * slack
}

// How far a figure reaches below its hip.
fn depth_of(figure: Figure) -> F64 { F64(figure.bounds().bottom) / ticks_per_unit }

fn shoulder_rise(trunk: Gene) -> F64 {
  var sketch = Figure()
  shoulder = grow_body(edit sketch, trunk).shoulder
  F64(0 - sketch.bones[shoulder.bone].end.y) / ticks_per_unit
}

fn dial_nearest(goal: F64, measure: fn(Dial) -> F64) -> Dial {
  // Every measure rises with its dial, so halving finds the two settings around the goal.
  var low = 0, high = dial_steps - 1
  while high - low > 1 {
    middle = (low + high) / 2
    if measure(middle) < goal { low = middle } else { high = middle }
  }

  if goal - measure(low) < measure(high) - goal { low } else { high }
}
