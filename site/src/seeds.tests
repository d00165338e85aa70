// If one of these fails, a change has given the seeds that people have written down a new meaning.
import crc
import json
import test_tabs { BrowserTab, css, open_tab }
import ./helpers/page { click_lock, saved_offer, saved_session, set_limit, start_from }
import ./helpers/samples { drawing_of, new_studio, offer_of, stock_monster }
import ./rules/breeding { Drift }
import ./rules/brief { Brief, Preset }
import ./rules/cast { Cast, Limit }
import ./rules/family { Creature }
import ./rules/genome { Part }
import ./rules/search { Plan }
import ./rules/studio { Studio }

// `lock` takes its gene from the creature on offer, and `borrow` takes it from a keeper.
type Step =
  | keep
  | discard
  | lock(Part)
  | borrow(keeper: Int, part: Part)
  | unlock(Part)
  | pull_back(keeper: Int)
  | new_line
  | drift(Drift)
  | limit(Limit)
  | recruit(keeper: Int)

// `digest` covers the genes, parents, stamp and drawing of the offer after every step.
data Pin { seed: Text, steps: List<Step>, keepers: Text, digest: u32 }

const pins: List<Pin> = [
  Pin {
    seed: "moth",
    steps: [
      :lock(:head), :keep, :discard, :lock(:hindlimbs), :keep, :keep, :unlock(:head), :keep,
      :borrow(0, :tail), :keep, :lock(:body), :lock(:forelimbs), :discard, :keep,
    ],
    keepers: "Wimbix Glargus Lula Zoorvus Boozid Saema",
    digest: 0xc8bc7655,
  },
  Pin {
    seed: "bog witch",
    steps: [
      :keep, :keep, :keep, :keep, :discard, :discard, :pull_back(1), :keep, :keep, :discard,
      :discard, :new_line, :keep, :keep, :pull_back(4), :keep,
    ],
    keepers: "Verna Quoorix Sadus Pothel Pora Velkuk Quambling Gruskor Skamuk",
    digest: 0x95f2f6d9,
  },
  Pin {
    seed: "rime heron 7",
    steps: [
      :keep, :keep, :keep, :keep, :drift(:subtle), :keep, :keep, :discard, :keep, :drift(:wild),
      :keep, :keep, :discard, :keep, :drift(:roaming), :keep,
    ],
    keepers: "Skoro Tribor Legix Daskling Pazu Zanor Snalra Rozzling Karet Gaevet Lonor",
    digest: 0x8d0487bd,
  },
  Pin {
    seed: "Drachenkönig 龍",
    steps: [
      :keep, :keep, :recruit(0), :limit(35), :keep, :lock(:horns), :drift(:subtle), :pull_back(0),
      :keep, :limit(90), :keep, :new_line, :keep,
    ],
    keepers: "Grunling Bovid Neskel Krathet Vathax Degid",
    digest: 0x7cd798a4,
  },

  // This run of discards is longer than the search remembers, and makes it as bold as it gets.
  Pin {
    seed: "amber fox",
    steps: [Step.keep, :pull_back(0)] + List.filled(20, Step.discard) + [Step.keep, :keep],
    keepers: "Braezzling Turga Londra",
    digest: 0xd755408d,
  },
]

fn take_step(edit studio: Studio, step: Step) {
  plan = copy studio.plan
  match step {
    :keep => studio.judge(:keep)
    :discard => studio.judge(:discard)
    :lock(part) => studio.lock(part, offer_of(studio).genome.gene(part))
    :borrow(id, part) => studio.lock(part, plan.family.keepers[id].creature.genome.gene(part))
    :unlock(part) => studio.unlock([part])
    :pull_back(id) => studio.pull_back(id)
    :new_line => studio.start_new_line()
    :drift(drift) => studio.set_drift(drift)
    :limit(limit) => studio.set_limit(limit)
    :recruit(id) => studio.recruit(id)
  }
}

fn click_step(tab: BrowserTab, step: Step) {
  match step {
    :keep => tab.click("Keep")
    :discard => tab.click("Discard")
    :lock(part) | :unlock(part) => click_lock(tab, part)
    :borrow(id, part) => {
      open_keeper(tab, id)
      tab.click(css("dialog [data-lock={part.name}]"))
      tab.click("Close")
    }
    :pull_back(id) => {
      open_keeper(tab, id)
      tab.click("Pull the line back here")
    }
    :new_line => tab.click("Start a new line")
    :drift(drift) => tab.click(drift.label)
    :limit(limit) => set_limit(tab, limit)
    :recruit(id) => {
      open_keeper(tab, id)
      tab.click("Add to the cast")
      tab.click("Close")
    }
  }
}

fn open_keeper(tab: BrowserTab, id: Int) { tab.click(css(".strip .tile:nth-last-child({id + 1})")) }

fn digest_with(digest: u32, offer: Creature) -> u32 {
  crc.crc32(digest, json.encode(offer) + drawing_of(offer))
}

fn keepers_in(plan: Plan) -> Text {
  plan.family.keepers.map(keeper => keeper.creature.name).join(" ")
}

test "a seed and the artist's choices give the creatures that they always have" {
  set_time_limit(120s)
  pin = pins[each(0..pins.size)]
  var session = new_studio(pin.seed), digest: u32 = 0
  for step in pin.steps {
    take_step(edit session, step)
    digest = digest_with(digest, offer_of(session))
  }

  expect (keepers_in(session.plan), digest) == (pin.keepers, pin.digest)
}

test "the page gives those creatures too, even if it's reloaded at every step" with test_tabs {
  set_time_limit(120s)
  (pin, reloads) = (pins[each(0..pins.size)], each(false, true))
  tab = open_tab("/")
  start_from(tab, pin.seed)
  var digest: u32 = 0
  for step in pin.steps {
    click_step(tab, step)
    digest = digest_with(digest, saved_offer(tab))
    if reloads { tab.reload() }
  }

  expect (keepers_in(saved_session(tab).plan), digest) == (pin.keepers, pin.digest)
}

test "the stock monsters are drawn as they always have been" {
  var digest: u32 = 0
  for member in Cast.stock().members { digest = digest_with(digest, stock_monster(member)) }

  expect digest == 0xd8ff53b4
}

test "a seed gives the creatures that it always has with each other preset" {
  set_time_limit(120s)
  (preset, pinned) = each(
    (Preset.beast, 0x92911a4a),
    (Preset.flier, 0x1f35c1cb),
    (Preset.serpent, 0x1f260d59),
    (Preset.swimmer, 0x69d1505c),
  )
  var session = Studio(Plan { seed: "amber fox", cast: Cast.stock(), brief: Brief.of(preset) })
  var digest: u32 = 0
  for _ in 0..10 {
    digest = digest_with(digest, offer_of(session))
    session.judge(:keep)
  }

  expect Int(digest) == pinned
}
