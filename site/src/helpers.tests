import test_tabs { BrowserTab, css }
import ./anatomy/anatomy { figure_of }
import ./rules/cast { Cast }
import ./rules/family { Creature }
import ./rules/search { Plan }
import ./rules/studio { Studio }
import ./shape/paths { path_of }

pub fn offered(tab: BrowserTab) -> Text { tab.texts(css("#offer-name")).join("") }

// Each "k" keeps and each "d" discards. Returns the names of those that were kept.
pub fn play(tab: BrowserTab, verdicts: Str) -> ignorable List<Text> {
  var kept = List<Text>()
  for letter in verdicts.bytes {
    if letter == 'k' { kept.push(offered(tab)) }
    tab.click(if letter == 'k' { "Keep" } else { "Discard" })
  }

  kept
}

// What the rules alone make of those verdicts, with no page.
pub fn model_after(verdicts: Str) -> Studio {
  var model = Studio(Plan { seed: "amber fox", cast: Cast.sample() })
  for letter in verdicts.bytes {
    model.judge(if letter == 'k' { :keep } else { :discard })
  }

  model
}

pub fn offer_after(verdicts: Str) -> Creature {
  model_after(verdicts).outcome.offer else panic("there's an offer")
}

pub fn drawing_of(creature: Creature) -> Text { path_of(figure_of(creature.genome)) }
