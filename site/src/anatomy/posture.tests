import random
import ../rules/genome { Part }
import ./anatomy { figure_of }

fn sole(genes: Genome, part: Part) -> Int {
  bones = figure_of(genes).bones.filter(bone => bone.part == part)
  bones.map(bone => bone.bounds().bottom).max() else panic("a limb has bones")
}

fn is_level(genes: Genome) -> Bool {
  (sole(genes, :forelimbs) - sole(genes, :hindlimbs)).abs() <= 30
}

test "a creature with four legs has them all on the ground" {
  var rng = random.new(each(0..300))
  genes = settled(Genome.random(edit rng), Map())
  expect genes.gene(:forelimbs).pick(ArmForm.all).legs is none or is_level(genes)
}

test "with both pairs of legs locked, the body tips to suit them" {
  var locks: Locks = Map()
  locks[:forelimbs] = Gene { form: 0, length: 42 }
  locks[:hindlimbs] = Gene { form: 0 }
  tipped = Genome { genes: [Gene { form: 0 }; 8] }.with_locks(locks)
  expect not is_level(tipped) and not clears_the_ground(tipped, figure_of(tipped))
  genes = settled(tipped, locks)
  expect genes.carries(locks) and is_level(genes) and clears_the_ground(genes, figure_of(genes))
}
