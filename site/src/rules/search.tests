import ../anatomy/posture { settled }
import ../helpers/samples { creature_of, offer_in, scan_with, stock_genes }
import ../shape/field { Field }
import ./brief { Preset }
import ./genome { Gene, Genome, Part }
import ./likeness { Stamp, likeness }

fn offer_for(plan: Plan) -> Creature { offer_in(find_offer(plan)) }

expect number_of("a") == 0xaf63dc4c8601ec8c

test "a strict limit turns shapes away, and still finds one" {
  plan = Plan { seed: "{each(0..6)}", cast: Cast.stock().with_limit(30) }
  offer = offer_for(plan)
  expect plan.cast.members.all(member => likeness(offer.stamp, member.stamp) < 30)
  expect find_offer(plan).turned_away > 0
}

test "the creature that a seed would give is skipped once it's in the cast" {
  var plan = Plan { seed: "moth", cast: Cast().with_limit(90) }
  first = offer_for(plan)
  plan.cast.add(:creature(first))
  expect offer_for(plan).genome != first.genome and find_offer(plan).turned_away == 1
}

test "nothing is offered if the locks spell out a member of the cast" {
  wolf = stock_genes(0)
  locks = Map.of(Part.all, part => (part, wolf.gene(part)))
  outcome = find_offer(Plan { seed: "", cast: Cast.stock(), locks })
  expect outcome == Outcome { offer: none, turned_away: 150 }
}

test "the search steers away from what looks like a recent discard" {
  var plan = Plan { seed: "moth", cast: Cast() }
  first = offer_for(plan)
  plan.recent_discards.push(Creature { ..first, genome: stock_genes(0) })
  expect overlap(offer_for(plan).stamp, first.stamp) < 56
}

fn founder(seed: Int) -> Creature {
  var rng = random.new(seed)
  creature_of(settled(Genome.random(edit rng), Map()))
}

// Ways for a shape to be in the cast already. A twin's part is longer or shorter by 2% or so.
type Double = picture(side: Int) | twin(Part)

fn loosest_plan_with(double: Double, genes: Genome) -> Plan {
  var troupe = Cast().with_limit(90)
  match double {
    :picture(side) => {
      figure = figure_of(genes)
      step = max(figure.bounds().width(), figure.bounds().height()).ceil_div(side)
      stamp = Stamp.of_field(Field.of_figure(figure, step)) else panic("a body has ink")
      troupe.add(:picture("Hero", scan_with(stamp, stamp)))
    }
    :twin(part) => {
      gene = genes.gene(part)
      length = if gene.length > 50 { gene.length - 3 } else { gene.length + 3 }
      var twin = genes
      twin.set(part, Gene { ..gene, length })
      troupe.add(:creature(creature_of(twin)))
    }
  }

  Plan { seed: "", cast: troupe }
}

test "the loosest limit rules out any creature that looks just like a member, and no stranger" {
  set_time_limit(120s)
  seed = each(0..60)
  double = each(Double.picture(300), Double.picture(512), Double.twin(:horns), Double.twin(:tail))
  plan = loosest_plan_with(double, founder(seed).genome)
  expect not plan.permits(founder(seed))
  expect plan.permits(founder(seed + 1))
}

test "the loosest limit rules out a serpent's or a swimmer's double too, and no stranger" {
  set_time_limit(120s)
  var rng = random.new(each(0..30))
  brief = Brief.of(each(Preset.serpent, Preset.swimmer))
  original = breed(edit rng, Family(), Map(), brief, :roaming, 0)
  double = each(Double.picture(300), Double.picture(512), Double.twin(:head), Double.twin(:tail))
  plan = Plan { ..loosest_plan_with(double, original.genome), brief }
  expect not plan.permits(original)
  expect plan.permits(breed(edit rng, Family(), Map(), brief, :roaming, 0))
}
