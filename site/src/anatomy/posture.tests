import random
import ../rules/genome { Part, Special, absent_gene }
import ../shape/figure { Bone }
import ./anatomy { figure_of }

fn sole(genes: Genome, part: Part) -> Int {
  bones = figure_of(genes).bones.filter(bone => bone.part == part)
  bones.map(bone => bone.bounds().bottom).max() else panic("a limb has bones")
}

fn is_level(genes: Genome) -> Bool {
  (sole(genes, :forelimbs) - sole(genes, :hindlimbs)).abs() <= 30
}

test "a creature with four legs has them all on the ground" {
  var rng = random.new(each(0..300))
  genes = settled(Genome.random(edit rng), Map())
  expect ArmForm.of(genes.gene(:forelimbs)).legs is none or is_level(genes)
}

test "with both pairs of legs locked, the body tips to suit them" {
  var locks: Locks = Map()
  locks[:forelimbs] = Gene { form: 0, length: 42 }
  locks[:hindlimbs] = Gene { form: 0 }
  tipped = Genome { genes: [Gene { form: 0 }; 8] }.with_locks(locks)
  expect not is_level(tipped) and not clears_the_ground(tipped, figure_of(tipped))
  genes = settled(tipped, locks)
  expect genes.carries(locks) and is_level(genes) and clears_the_ground(genes, figure_of(genes))
}

fn with_special(seed: Int, parts: [Part], special: Special) -> Genome {
  var rng = random.new(seed)
  var genes = Genome.random(edit rng)
  for part in parts { genes.set(part, Gene { ..genes.gene(part), special }) }
  genes
}

test "legs that are the only pair reach below the body and any flippers" {
  (feet, other) = each((Part.forelimbs, Part.hindlimbs), (Part.hindlimbs, Part.forelimbs))
  var genes = with_special(each(0..100), [other], each(Special.flippers, Special.absent))
  genes.genes[Int(feet)].form /= 2
  posed = settled(genes, Map())
  expect posed.gene(other) == genes.gene(other)
  figure = figure_of(posed)
  for part in [Part.body, other] {
    expect (figure.bounds_of(part)?.bottom else 0) <= sole(posed, feet) + 30
  }
}

test "the ground is where the only pair of feet is" {
  (feet, other) = each((Part.forelimbs, Part.hindlimbs), (Part.hindlimbs, Part.forelimbs))
  var genes = with_special(each(0..100), [other], each(Special.flippers, Special.absent))
  genes.genes[Int(feet)].form /= 2

  // These aren't settled, so many of them drag.
  overhang = figure_of(genes).bounds().bottom - sole(genes, feet)
  if overhang == 0 { expect clears_the_ground(genes, figure_of(genes)) }
  if overhang > 70 { expect not clears_the_ground(genes, figure_of(genes)) }
}

test "a creature without legs needs no ground" {
  var genes =
    with_special(each(0..30), [:forelimbs, :hindlimbs], each(Special.flippers, Special.absent))
  if each(false, true) { genes.set(:forelimbs, Gene { form: 99 }) }
  expect clears_the_ground(genes, figure_of(genes))
}

test "a serpent has no bulge where its neck and tail meet its body" {
  var genes = with_special(each(0..100), [:forelimbs, :hindlimbs], :absent)
  genes.genes[Int(Part.body)].form = 40
  bones = figure_of(settled(genes, Map())).bones
  (neck, tail) = (root_of(bones, :neck), root_of(bones, :tail))
  expect (neck.start_radius - bones[neck.parent].end_radius).abs() <= 25
  expect tail.start_radius <= bones[1].start_radius + 25
}

fn root_of(bones: [Bone], part: Part) -> Bone {
  bones.first_where(bone => bone.part == part) else panic("the part has bones")
}

test "a serpent's locked parts aren't streamlined" {
  var genes = Genome { genes: [Gene { form: 40, length: 0, girth: 0 }; 8] }
  for limbs in [Part.forelimbs, :hindlimbs] { genes.set(limbs, absent_gene) }
  locked = each(Part.body, Part.neck, Part.tail)
  posed = settled(genes, Map.of([locked], part => (part, genes.gene(part))))
  for part in [Part.body, :neck, :tail] {
    expect (posed.gene(part) == genes.gene(part)) == (part == locked)
  }
}
