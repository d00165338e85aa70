// What page tests do to a tab, and read back from it.
import json
import test_tabs { BrowserTab, becomes_true, css, open_tab, role }
import ../rules/cast { Cast, Limit }
import ../rules/genome { Part }
import ../rules/studio { Snapshot, Studio }

pub fn offered(tab: BrowserTab) -> Text { tab.texts(css("#offer-name")).join("") }

// Each "k" keeps and each "d" discards. Returns the names of those that were kept.
pub fn play(tab: BrowserTab, verdicts: Str) -> ignorable List<Text> {
  var kept = List<Text>()
  for letter in verdicts.bytes {
    if letter == 'k' { kept.push(offered(tab)) }
    tab.click(if letter == 'k' { "Keep" } else { "Discard" })
  }

  kept
}

pub fn start_from(tab: BrowserTab, seed: Str) {
  tab.click("Seed: amber fox")
  tab.type("Seed", "")
  tab.paste("Seed", seed)
  tab.click("Start over")
}

// Opens the brief, clicks each of those presets or ticks, and closes it.
pub fn edit_brief(tab: BrowserTab, controls: [Str]) {
  tab.click(css("#brief"))
  for control in controls { tab.click(control) }
  tab.click("Close")
}

pub fn brief_shown(tab: BrowserTab) -> Text {
  tab.texts(css("#brief")).join("").replace("Brief: ", "")
}

// The name of the form in that part's row on Breed.
pub fn form_shown(tab: BrowserTab, part: Part) -> Text {
  tab.texts(css("[data-lock={part.name}] b")).join("")
}

pub fn set_limit(tab: BrowserTab, limit: Limit) {
  tab.click(role(:tab, "Cast"))
  tab.type("Similarity limit", "{limit}")
  tab.press("enter")
  tab.click(role(:tab, "Breed"))
}

pub fn open_saved(session: Studio) -> BrowserTab {
  tab = open_tab("/")
  snapshot = Snapshot { plan: session.plan, outcome: session.outcome }
  tab.store(:unsent, "session", json.encode(snapshot))
  tab.reload()
  tab
}

pub fn saved_session(tab: BrowserTab) -> Snapshot {
  json.decode<Snapshot>(tab.stored(:unsent, "session") else panic("the session was saved"))
}

pub fn open_empty_cast() -> BrowserTab {
  tab = open_tab("/")
  tab.click(role(:tab, "Cast"))
  for member in Cast.stock().members { tab.click("Remove {member.name}") }
  tab
}

pub fn drop_picture(tab: BrowserTab, name: Str, png: [u8]) {
  tab.click(role(:tab, "Cast"))
  tab.add_file("{name}.png", "image/png", png)
  tab.drop_files(css(".drop-zone"), ["{name}.png"])
}

pub fn add_member(tab: BrowserTab, name: Str, png: [u8]) {
  drop_picture(tab, name, png)
  expect becomes_true(10s, () => tab.texts(css(".members h3")).has(name))
}
