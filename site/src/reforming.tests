// Whole sessions in which parts are moved to their next forms.
import test_tabs { BrowserTab, css, open_tab, role }
import ./anatomy/anatomy { figure_of, form_name }
import ./files/drawings { Traced }
import ./helpers/page {
  brief_shown, edit_brief, form_shown, offered, play, save_file, saved_offer, saved_session,
  start_from,
}
import ./helpers/samples { drawing_of, offer_after }
import ./rules/family { Creature }
import ./rules/genome { Part }
import ./shape/paths { path_of }

with test_tabs

// Presses that part's button, and returns the form that its row then shows.
fn press(tab: BrowserTab, part: Part) -> ignorable Text {
  tab.click(css("#next-{part.name}"))
  form_shown(tab, part)
}

fn forms(tab: BrowserTab) -> Text { tab.texts(css(".parts b")).join(", ") }

// Each part's path on the stage.
fn stage_paths(tab: BrowserTab) -> List<Text> {
  Part.all.map(part => tab.attribute(css("[data-part={part.name}]"), "d") else panic("it's drawn"))
}

fn paths_of(creature: Creature) -> List<Text> {
  Part.all.map(part => path_of(figure_of(creature.genome), parts: [part]))
}

test "the keyboard takes the tail through every form, and back to how it began" {
  tab = open_tab("/")
  start = stage_paths(tab)
  tab.focus("Lock tail: Plumes")
  tab.press("tab")
  for i, tail in [
    "Stub", "Whip", "Club", "Stinger", "Brush", "Fin", "Ridged", "Forked", "Spiral", "Plumes",
  ] {
    tab.press(if i % 2 == 0 { "enter" } else { "space" })
    expect form_shown(tab, :tail) == tail and tab.is_focused("Next form: tail")
    expect offered(tab) == "Braezzling" and tab.is_visible("Shape 1 · generation 1")
    expect stage_paths(tab)[..7] == start[..7] and (stage_paths(tab) == start) == (tail == "Plumes")
  }
}

test "Pincers become Paws that are level with the hind feet, in one step of Undo and Redo" {
  tab = open_tab("/")
  pincers = stage_paths(tab)
  press(tab, :forelimbs)
  paws = stage_paths(tab)
  expect forms(tab) == "Hulking, Swan, Maw, Lance, Paws, Talons, Bat wing, Plumes"
  expect paws == paths_of(saved_offer(tab))
  figure = figure_of(saved_offer(tab).genome)
  fore = figure.bounds_of(:forelimbs) else panic("a leg has bones")
  hind = figure.bounds_of(:hindlimbs) else panic("a leg has bones")
  expect (fore.bottom - hind.bottom).abs() <= 30
  tab.click("Undo")
  expect stage_paths(tab) == pincers and tab.is_disabled("Undo")
  tab.click("Redo")
  expect stage_paths(tab) == paws
}

test "a changed creature is held through settings and a reload, and the brief stays as it is" {
  tab = open_tab("/")
  press(tab, :tail)
  tab.click("Wild")
  edit_brief(tab, ["Flier"])
  expect offered(tab) == "Braezzling" and form_shown(tab, :tail) == "Stub"
  for back in ["Feathers", "Fly wings", "Bat wing"] { expect press(tab, :back) == back }
  expect brief_shown(tab) == "Flier"
  before = stage_paths(tab)
  tab.reload()
  tab.click("Subtle")
  expect offered(tab) == "Braezzling" and stage_paths(tab) == before
}

// Returns Brezra as she was last seen.
fn keep_brezra_with_nubs(tab: BrowserTab) -> Creature {
  play(tab, "k")
  expect offered(tab) == "Brezra" and form_shown(tab, :horns) == "Frill"
  for horns in ["Lure", "Nubs"] { expect press(tab, :horns) == horns }
  expect tab.attribute(css(".strip .tile path"), "d") == drawing_of(offer_after(""))
  seen = saved_offer(tab)
  expect stage_paths(tab) == paths_of(seen)
    and form_name(:horns, seen.genome.gene(:horns)) == "Nubs"
  play(tab, "k")
  seen
}

test "a changed creature is kept as it was last seen, and the same presses give it again" {
  set_time_limit(120s)
  tab = open_tab("/")
  brezra = keep_brezra_with_nubs(tab)
  first_run = saved_session(tab)
  keeper = first_run.plan.family.keepers[1]
  expect keeper.creature == brezra
  tab.click(role(:tab, "Family"))
  expect tab.attribute(css("#kin-1 path"), "d") == drawing_of(brezra)
  tab.click(role(:tab, "Sheet"))
  expect tab.attribute(css(".tile:nth-child(1) path"), "d") == drawing_of(offer_after(""))
  expect tab.attribute(css(".tile:nth-child(2) path"), "d") == drawing_of(brezra)
  tab.click("02 Brezra")
  expect tab.is_visible("Generation 2, child of 01 Braezzling")
  svg = save_file(tab, "Save", :line_svg).text()
  expect svg.contains("\"{Traced.of(keeper).outline.path()}\"")
  tab.click("Close")
  tab.click(role(:tab, "Breed"))
  start_from(tab, "amber fox")
  expect keep_brezra_with_nubs(tab) == brezra
  expect saved_session(tab) == first_run
}

test "children inherit the form that their parent was kept with" {
  tab = open_tab("/")
  press(tab, :tail)
  play(tab, "k")
  tab.click("Subtle")
  tab.click(css(".strip .tile"))
  tab.click("Pull the line back here")
  var tails = List<Text>()
  for _ in 0..10 {
    expect tab.texts(css(".parents .tile")) == ["01 Braezzling"]
    tails.push(form_shown(tab, :tail))
    play(tab, "d")
  }

  // Any child's tail may be new, but by chance only one in ten would be a Stub.
  expect tails.count(tail => tail == "Stub") >= 5
}

test "a serpent's body and limbs have no other form, and pressing them adds no step to Undo" {
  tab = open_tab("/")
  edit_brief(tab, ["Serpent"])
  (before, saved) = (stage_paths(tab), saved_session(tab))
  for part in [Part.body, :forelimbs, :hindlimbs] {
    button = css("#next-{part.name}")
    expect tab.is_disabled(button)
      and tab.attribute(button, "data-tip") == "No other form is ticked"
    press(tab, part)
    expect tab.is_visible("{part.label}: No other form is ticked")
  }

  expect offered(tab) == "Chamo" and stage_paths(tab) == before and saved_session(tab) == saved
  tab.click("Undo")
  expect brief_shown(tab) == "Usual" and offered(tab) == "Braezzling"
}

test "presses that are undone leave no trace" {
  tab = open_tab("/")
  for _ in 0..2 { press(tab, :tail) }
  for _ in 0..2 { tab.click("Undo") }
  expect not saved_session(tab).outcome.is_held
  expect play(tab, "kdkkdkkdk") == ["Braezzling", "Jaelka", "Koduk", "Lothuk", "Snugu", "Traezus"]
}

test "two tabs can take turns at changing one creature" {
  (first, second) = (open_tab("/"), open_tab("/"))
  for (tab, tail) in [(first, "Stub"), (second, "Whip"), (first, "Club")] {
    expect press(tab, :tail) == tail and stage_paths(first) == stage_paths(second)
  }
}
