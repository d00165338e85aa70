// What page tests do to a tab, and read back from it.
import json
import test_tabs { BrowserTab, TestFile, becomes_true, css, open_tab, role }
import ../files/downloads { FileKind }
import ../rules/cast { Cast, Limit }
import ../rules/family { Creature }
import ../rules/genome { Part }
import ../rules/likeness { Stamp }
import ../rules/studio { Snapshot, Studio }
import ./samples { offer_in, save_text }

pub fn offered(tab: BrowserTab) -> Text { tab.texts(css("#offer-name")).join("") }

// Each "k" keeps and each "d" discards. Returns the names of those that were kept.
pub fn play(tab: BrowserTab, verdicts: Str) -> ignorable List<Text> {
  var kept = List<Text>()
  for letter in verdicts.bytes {
    if letter == 'k' { kept.push(offered(tab)) }
    tab.click(if letter == 'k' { "Keep" } else { "Discard" })
  }

  kept
}

pub fn start_from(tab: BrowserTab, seed: Str) {
  tab.click("Seed: amber fox")
  tab.type("Seed", "")
  tab.paste("Seed", seed)
  tab.click("Start over")
}

// Opens the brief, clicks each of those presets or ticks, and closes it.
pub fn edit_brief(tab: BrowserTab, controls: [Str]) {
  tab.click(css("#brief"))
  for control in controls { tab.click(control) }
  tab.click("Close")
}

pub fn brief_shown(tab: BrowserTab) -> Text {
  tab.texts(css("#brief")).join("").replace("Brief: ", "")
}

// The name of the form in that part's row on Breed.
pub fn form_shown(tab: BrowserTab, part: Part) -> Text {
  tab.texts(css("[data-lock={part.name}] b")).join("")
}

// The picture beside a part's name depends only on its gene.
pub fn part_picture(tab: BrowserTab, part: Part) -> Text? {
  tab.attribute(css("[data-lock={part.name}] .swatch path"), "d")
}

pub fn click_lock(tab: BrowserTab, part: Part) { tab.click(css("[data-lock={part.name}]")) }

pub fn set_limit(tab: BrowserTab, limit: Limit) {
  tab.click(role(:tab, "Cast"))
  tab.type("Similarity limit", "{limit}")
  tab.press("enter")
  tab.click(role(:tab, "Breed"))
}

pub fn open_saved(session: Studio) -> BrowserTab {
  tab = open_tab("/")
  tab.store(:unsent, "session", save_text(session))
  tab.reload()
  tab
}

pub fn stored_text(tab: BrowserTab) -> Text {
  tab.stored(:unsent, "session") else panic("the session was saved")
}

pub fn saved_session(tab: BrowserTab) -> Snapshot { json.decode<Snapshot>(stored_text(tab)) }

pub fn saved_offer(tab: BrowserTab) -> Creature { offer_in(saved_session(tab).outcome) }

// Chooses that kind of file from a menu, and waits for it. It has to be the tab's first download.
pub fn save_file(tab: BrowserTab, menu: Str, kind: FileKind) -> TestFile {
  tab.click(menu)
  tab.click(match kind {
    :solid_svg => "Solid shapes (SVG)"
    :line_svg => "Outlines only (SVG)"
    :png => "Picture to paint over (PNG)"
  })

  expect becomes_true(10s, () => tab.downloads().size == 1)
  tab.downloads()[0]
}

pub fn open_cast() -> BrowserTab {
  tab = open_tab("/")
  tab.click(role(:tab, "Cast"))
  tab
}

pub fn open_empty_cast() -> BrowserTab {
  tab = open_cast()
  for member in Cast.stock().members { tab.click("Remove {member.name}") }
  tab
}

pub fn drop_picture(tab: BrowserTab, name: Str, png: [u8]) {
  tab.click(role(:tab, "Cast"))
  tab.add_file("{name}.png", "image/png", png)
  tab.drop_files(css(".drop-zone"), ["{name}.png"])
}

pub fn add_member(tab: BrowserTab, name: Str, png: [u8]) {
  drop_picture(tab, name, png)
  expect becomes_true(10s, () => tab.texts(css(".members h3")).has(name))
}

// The page shows a likeness only for the creature on offer, so this asks the cast that it saved.
pub fn is_like_newest(tab: BrowserTab, shape: Stamp, at_least: Limit) -> Bool {
  saved = saved_session(tab).plan.cast
  var newest_alone = saved.with_limit(at_least)
  for member in saved.members[..saved.members.size - 1] { newest_alone.remove(member.id) }
  not newest_alone.is_under_limit(shape)
}
