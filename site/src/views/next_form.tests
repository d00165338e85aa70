import test_tabs { BrowserTab, css, open_blank_tab, open_tab, role, wait }
import ../helpers/page {
  click_lock, edit_brief, form_shown, offered, play, saved_offer, saved_session, set_limit,
}
import ../helpers/samples { drawing_of }

with test_tabs

const too_like = "Every other ticked form would be too like your cast"

fn reason(tab: BrowserTab, part: Part) -> Text? {
  tab.attribute(css("#next-{part.name}"), "data-tip")
}

fn press_by_key(tab: BrowserTab, part: Part) {
  tab.focus(css("#next-{part.name}"))
  tab.press("enter")
}

test "each row's button changes that part's form, and no other" {
  part = Part.all[each(0..8)]
  tab = open_tab("/")
  before = Part.all.map(row => form_shown(tab, row))
  tab.click("Next form: {part.label.lower_ascii()}")
  after = ["Sinuous", "Tall", "Beak", "Ears", "Paws", "Haunches", "Feathers", "Stub"]
  for i, row in Part.all {
    expect form_shown(tab, row) == if row == part { after[i] } else { before[i] }
  }
}

test "a keeper's parts have no such button" {
  tab = open_tab("/")
  play(tab, "k")
  tab.click(css(".strip .tile"))
  expect tab.count(css(".next")) == 8 and tab.count(css("dialog .next")) == 0
}

test "a locked part says so and stays as it is, until it's unlocked" {
  tab = open_tab("/")
  tab.click("Lock tail: Plumes")
  before = saved_session(tab)
  press_by_key(tab, :tail)
  expect tab.is_disabled("Next form: tail") and reason(tab, :tail) == "This part is locked"
  expect tab.is_visible("Tail: This part is locked") and saved_session(tab) == before
  tab.click("Lock tail: Plumes")
  press_by_key(tab, :tail)
  expect form_shown(tab, :tail) == "Stub"
}

test "posing leaves a locked part alone" {
  tab = open_tab("/")
  for part in [Part.body, :hindlimbs] { click_lock(tab, part) }
  locks = saved_session(tab).plan.locks
  tab.click("Next form: forelimbs")
  offer = saved_offer(tab)
  expect form_shown(tab, :forelimbs) == "Paws" and locks.size == 2 and offer.genome.carries(locks)
}

// With Maned, Ruff and Proud necks, Braezzling is 43%, 44% and 43% like the Dragon.
test "a form that would reach the limit is skipped, and named" {
  tab = open_tab("/")
  set_limit(tab, 43)
  for (form, percent) in [("Tall", "39%"), ("Slung", "38%"), ("Stout", "41%"), ("Swan", "40%")] {
    expect not tab.is_visible("Skipped as too like your cast: Proud")
    press_by_key(tab, :neck)
    expect form_shown(tab, :neck) == form and tab.texts(css(".nearest b")) == [percent]
  }

  expect tab.is_visible("Skipped as too like your cast: Maned, Ruff")
  expect tab.is_visible("Skipped as too like your cast: Proud")
}

fn with_only_close_necks() -> BrowserTab {
  tab = open_tab("/")
  for _ in 0..2 { click_lock(tab, :head) }
  edit_brief(tab, ["Neck: Tall", "Neck: Slung", "Neck: Stout"])
  set_limit(tab, 43)
  tab.reload()
  tab
}

test "when the cast rules out every other form, the button says so, and a press does nothing" {
  tab = with_only_close_necks()
  before = saved_session(tab)
  if each(false, true) { tab.hover("Next form: neck") } else { tab.focus("Next form: neck") }
  wait(1s)
  expect tab.is_disabled("Next form: neck") and tab.texts(role(:tooltip)) == [too_like]
  press_by_key(tab, :neck)
  expect tab.is_visible("Neck: {too_like}") and tab.is_focused("Next form: neck")
  expect offered(tab) == "Braezzling" and saved_session(tab) == before and tab.is_disabled("Undo")
  set_limit(tab, 44)
  press_by_key(tab, :neck)
  expect form_shown(tab, :neck) == "Maned"
}

test "a press that's refused doesn't hold the offer, or spoil a Redo" {
  tab = open_tab("/")
  edit_brief(tab, ["Serpent"])
  play(tab, "k")
  tab.click("Undo")
  press_by_key(tab, :body)
  expect not saved_session(tab).outcome.is_held and not tab.is_disabled("Redo")
}

test "on a phone, a tap changes the tail with the creature in view, or says why it can't" {
  set_time_limit(120s)
  tab = open_blank_tab()
  tab.add_touch_screen()
  tab.resize(320, 640)
  tab.visit("/")
  tab.tap("Next form: tail")
  expect form_shown(tab, :tail) == "Stub" and not tab.overflows_horizontally(css("html"))
  offer = saved_offer(tab)
  expect tab.attribute(css(".glimpse path"), "d") == drawing_of(offer)
  (glimpse, button) = (tab.bounding_box(css(".glimpse")), tab.bounding_box("Next form: tail"))
  expect glimpse.y >= 0 and glimpse.y + glimpse.height <= button.y <= 640 - button.height
  expect button.width >= 44 and button.height >= 44
  tab.tap("Lock tail: Stub")
  tab.tap("Next form: tail")
  expect tab.is_visible("Tail: This part is locked")
}
