import test_tabs { BrowserTab, css, open_blank_tab, open_tab, role, wait }
import ../anatomy/anatomy { figure_of, form_name }
import ../files/drawings { Traced }
import ../helpers/page {
  brief_shown, click_lock, edit_brief, form_shown, offered, play, save_file, saved_offer,
  saved_session, set_limit, start_from,
}
import ../helpers/samples { drawing_of, offer_after }
import ../rules/family { Creature }
import ../rules/genome { Part }
import ../shape/paths { path_of }

with test_tabs

const too_like = "Every other ticked form would be too like your cast"

fn reason(tab: BrowserTab, part: Part) -> Text? {
  tab.attribute(css("#next-{part.name}"), "data-tip")
}

fn press_by_key(tab: BrowserTab, part: Part) {
  tab.focus(css("#next-{part.name}"))
  tab.press("enter")
}

test "each row's button changes that part's form, and no other" {
  part = Part.all[each(0..8)]
  tab = open_tab("/")
  before = Part.all.map(row => form_shown(tab, row))
  tab.click("Next form: {part.label.lower_ascii()}")
  after = ["Sinuous", "Tall", "Beak", "Ears", "Paws", "Haunches", "Feathers", "Stub"]
  for i, row in Part.all {
    expect form_shown(tab, row) == if row == part { after[i] } else { before[i] }
  }
}

test "a keeper's parts have no such button" {
  tab = open_tab("/")
  play(tab, "k")
  tab.click(css(".strip .tile"))
  expect tab.count(css(".next")) == 8 and tab.count(css("dialog .next")) == 0
}

test "a locked part says so and stays as it is, until it's unlocked" {
  tab = open_tab("/")
  tab.click("Lock tail: Plumes")
  before = saved_session(tab)
  press_by_key(tab, :tail)
  expect tab.is_disabled("Next form: tail") and reason(tab, :tail) == "This part is locked"
  expect tab.is_visible("Tail: This part is locked") and saved_session(tab) == before
  tab.click("Lock tail: Plumes")
  press_by_key(tab, :tail)
  expect form_shown(tab, :tail) == "Stub"
}

test "posing leaves a locked part alone" {
  tab = open_tab("/")
  for part in [Part.body, :hindlimbs] { click_lock(tab, part) }
  locks = saved_session(tab).plan.locks
  tab.click("Next form: forelimbs")
  offer = saved_offer(tab)
  expect form_shown(tab, :forelimbs) == "Paws" and locks.size == 2 and offer.genome.carries(locks)
}

// With Maned, Ruff and Proud necks, Braezzling is 43%, 44% and 43% like the Dragon.
test "a form that would reach the limit is skipped, and named" {
  tab = open_tab("/")
  set_limit(tab, 43)
  for (form, percent) in [("Tall", "39%"), ("Slung", "38%"), ("Stout", "41%"), ("Swan", "40%")] {
    expect not tab.is_visible("Skipped as too like your cast: Proud")
    press_by_key(tab, :neck)
    expect form_shown(tab, :neck) == form and tab.texts(css(".nearest b")) == [percent]
  }

  expect tab.is_visible("Skipped as too like your cast: Maned, Ruff")
  expect tab.is_visible("Skipped as too like your cast: Proud")
}

fn with_only_close_necks() -> BrowserTab {
  tab = open_tab("/")
  for _ in 0..2 { click_lock(tab, :head) }
  edit_brief(tab, ["Neck: Tall", "Neck: Slung", "Neck: Stout"])
  set_limit(tab, 43)
  tab.reload()
  tab
}

test "when the cast rules out every other form, the button says so, and a press does nothing" {
  tab = with_only_close_necks()
  before = saved_session(tab)
  if each(false, true) { tab.hover("Next form: neck") } else { tab.focus("Next form: neck") }
  wait(1s)
  expect tab.is_disabled("Next form: neck") and tab.texts(role(:tooltip)) == [too_like]
  press_by_key(tab, :neck)
  expect tab.is_visible("Neck: {too_like}") and tab.is_focused("Next form: neck")
  expect offered(tab) == "Braezzling" and saved_session(tab) == before and tab.is_disabled("Undo")
  set_limit(tab, 44)
  press_by_key(tab, :neck)
  expect form_shown(tab, :neck) == "Maned"
}

test "a press that's refused doesn't hold the offer, or spoil a Redo" {
  tab = open_tab("/")
  edit_brief(tab, ["Serpent"])
  play(tab, "k")
  tab.click("Undo")
  press_by_key(tab, :body)
  expect not saved_session(tab).outcome.is_held and not tab.is_disabled("Redo")
}

test "on a phone, a tap changes the tail with the creature in view, or says why it can't" {
  set_time_limit(120s)
  tab = open_blank_tab()
  tab.add_touch_screen()
  tab.resize(320, 640)
  tab.visit("/")
  tab.tap("Next form: tail")
  expect form_shown(tab, :tail) == "Stub" and not tab.overflows_horizontally(css("html"))
  offer = saved_offer(tab)
  expect tab.attribute(css(".glimpse path"), "d") == drawing_of(offer)
  (glimpse, button) = (tab.bounding_box(css(".glimpse")), tab.bounding_box("Next form: tail"))
  expect glimpse.y >= 0 and glimpse.y + glimpse.height <= button.y <= 640 - button.height
  expect button.width >= 44 and button.height >= 44
  tab.tap("Lock tail: Stub")
  tab.tap("Next form: tail")
  expect tab.is_visible("Tail: This part is locked")
}

// The rest are whole sessions in which parts are moved to their next forms.

// Presses that part's button, and returns the form that its row then shows.
fn press(tab: BrowserTab, part: Part) -> ignorable Text {
  tab.click(css("#next-{part.name}"))
  form_shown(tab, part)
}

fn forms(tab: BrowserTab) -> Text { tab.texts(css(".parts b")).join(", ") }

// Each part's path on the stage.
fn stage_paths(tab: BrowserTab) -> List<Text> {
  Part.all.map(part => tab.attribute(css("[data-part={part.name}]"), "d") else panic("it's drawn"))
}

fn paths_of(creature: Creature) -> List<Text> {
  Part.all.map(part => path_of(figure_of(creature.genome), parts: [part]))
}

test "the keyboard takes the tail through every form, and back to how it began" {
  tab = open_tab("/")
  start = stage_paths(tab)
  tab.focus("Lock tail: Plumes")
  tab.press("tab")
  for i, tail in [
    "Stub", "Whip", "Club", "Stinger", "Brush", "Fin", "Ridged", "Forked", "Spiral", "Plumes",
  ] {
    tab.press(if i % 2 == 0 { "enter" } else { "space" })
    expect form_shown(tab, :tail) == tail and tab.is_focused("Next form: tail")
    expect offered(tab) == "Braezzling" and tab.is_visible("Shape 1 · generation 1")
    expect stage_paths(tab)[..7] == start[..7] and (stage_paths(tab) == start) == (tail == "Plumes")
  }
}

test "Pincers become Paws that are level with the hind feet, in one step of Undo and Redo" {
  tab = open_tab("/")
  pincers = stage_paths(tab)
  press(tab, :forelimbs)
  paws = stage_paths(tab)
  expect forms(tab) == "Hulking, Swan, Maw, Lance, Paws, Talons, Bat wing, Plumes"
  expect paws == paths_of(saved_offer(tab))
  figure = figure_of(saved_offer(tab).genome)
  fore = figure.bounds_of(:forelimbs) else panic("a leg has bones")
  hind = figure.bounds_of(:hindlimbs) else panic("a leg has bones")
  expect (fore.bottom - hind.bottom).abs() <= 30
  tab.click("Undo")
  expect stage_paths(tab) == pincers and tab.is_disabled("Undo")
  tab.click("Redo")
  expect stage_paths(tab) == paws
}

test "a changed creature is held through settings and a reload, and the brief stays as it is" {
  tab = open_tab("/")
  press(tab, :tail)
  tab.click("Wild")
  edit_brief(tab, ["Flier"])
  expect offered(tab) == "Braezzling" and form_shown(tab, :tail) == "Stub"
  for back in ["Feathers", "Fly wings", "Bat wing"] { expect press(tab, :back) == back }
  expect brief_shown(tab) == "Flier"
  before = stage_paths(tab)
  tab.reload()
  tab.click("Subtle")
  expect offered(tab) == "Braezzling" and stage_paths(tab) == before
}

// Returns Brezra as she was last seen.
fn keep_brezra_with_nubs(tab: BrowserTab) -> Creature {
  play(tab, "k")
  expect offered(tab) == "Brezra" and form_shown(tab, :horns) == "Frill"
  for horns in ["Lure", "Nubs"] { expect press(tab, :horns) == horns }
  expect tab.attribute(css(".strip .tile path"), "d") == drawing_of(offer_after(""))
  seen = saved_offer(tab)
  expect stage_paths(tab) == paths_of(seen)
    and form_name(:horns, seen.genome.gene(:horns)) == "Nubs"
  play(tab, "k")
  seen
}

test "a changed creature is kept as it was last seen, and the same presses give it again" {
  set_time_limit(120s)
  tab = open_tab("/")
  brezra = keep_brezra_with_nubs(tab)
  first_run = saved_session(tab)
  keeper = first_run.plan.family.keepers[1]
  expect keeper.creature == brezra
  tab.click(role(:tab, "Family"))
  expect tab.attribute(css("#kin-1 path"), "d") == drawing_of(brezra)
  tab.click(role(:tab, "Sheet"))
  expect tab.attribute(css(".tile:nth-child(1) path"), "d") == drawing_of(offer_after(""))
  expect tab.attribute(css(".tile:nth-child(2) path"), "d") == drawing_of(brezra)
  tab.click("02 Brezra")
  expect tab.is_visible("Generation 2, child of 01 Braezzling")
  svg = save_file(tab, "Save", :line_svg).text()
  expect svg.contains("\"{Traced.of(keeper).outline.path()}\"")
  tab.click("Close")
  tab.click(role(:tab, "Breed"))
  start_from(tab, "amber fox")
  expect keep_brezra_with_nubs(tab) == brezra
  expect saved_session(tab) == first_run
}

test "children inherit the form that their parent was kept with" {
  tab = open_tab("/")
  press(tab, :tail)
  play(tab, "k")
  tab.click("Subtle")
  tab.click(css(".strip .tile"))
  tab.click("Pull the line back here")
  var tails = List<Text>()
  for _ in 0..10 {
    expect tab.texts(css(".parents .tile")) == ["01 Braezzling"]
    tails.push(form_shown(tab, :tail))
    play(tab, "d")
  }

  // Any child's tail may be new, but by chance only one in ten would be a Stub.
  expect tails.count(tail => tail == "Stub") >= 5
}

test "a serpent's body and limbs have no other form, and pressing them adds no step to Undo" {
  tab = open_tab("/")
  edit_brief(tab, ["Serpent"])
  (before, saved) = (stage_paths(tab), saved_session(tab))
  for part in [Part.body, :forelimbs, :hindlimbs] {
    button = css("#next-{part.name}")
    expect tab.is_disabled(button)
      and tab.attribute(button, "data-tip") == "No other form is ticked"
    press(tab, part)
    expect tab.is_visible("{part.label}: No other form is ticked")
  }

  expect offered(tab) == "Chamo" and stage_paths(tab) == before and saved_session(tab) == saved
  tab.click("Undo")
  expect brief_shown(tab) == "Usual" and offered(tab) == "Braezzling"
}

test "presses that are undone leave no trace" {
  tab = open_tab("/")
  for _ in 0..2 { press(tab, :tail) }
  for _ in 0..2 { tab.click("Undo") }
  expect not saved_session(tab).outcome.is_held
  expect play(tab, "kdkkdkkdk") == ["Braezzling", "Jaelka", "Koduk", "Lothuk", "Snugu", "Traezus"]
}

test "two tabs can take turns at changing one creature" {
  (first, second) = (open_tab("/"), open_tab("/"))
  for (tab, tail) in [(first, "Stub"), (second, "Whip"), (first, "Club")] {
    expect press(tab, :tail) == tail and stage_paths(first) == stage_paths(second)
  }
}
