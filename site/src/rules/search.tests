import ./genome { Part }
import ./likeness { likeness }
import ./samples { stock_genes }

fn offer_for(plan: Plan) -> Creature { find_offer(plan).offer else panic("there's an offer") }

expect number_of("a") == 0xaf63dc4c8601ec8c

test "a strict limit turns shapes away, and still finds one" {
  plan = Plan { seed: "{each(0..6)}", cast: Cast.sample().with_limit(30) }
  offer = offer_for(plan)
  expect plan.cast.members.all(member => likeness(offer.stamp, member.stamp) < 30)
  expect find_offer(plan).turned_away > 0
}

test "the creature that a seed would give is skipped once it's in the cast" {
  var plan = Plan { seed: "moth", cast: Cast().with_limit(90) }
  first = offer_for(plan)
  plan.cast.add(first.name, first.stamp, :bred(first.genome))
  expect offer_for(plan).genome != first.genome and find_offer(plan).turned_away == 1
}

test "nothing is offered if the locks spell out a member of the cast" {
  wolf = stock_genes(0)
  locks = Map.of(Part.all, part => (part, wolf.gene(part)))
  outcome = find_offer(Plan { seed: "", cast: Cast.sample(), locks })
  expect outcome == Outcome { offer: none, turned_away: 150 }
}

test "the search steers away from what looks like a recent discard" {
  var plan = Plan { seed: "moth", cast: Cast() }
  first = offer_for(plan)
  plan.recent_discards.push(Creature { ..first, genome: stock_genes(0) })
  expect overlap(offer_for(plan).stamp, first.stamp) < 56
}
