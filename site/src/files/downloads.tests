import test_tabs { css, open_tab, role }
import ../helpers/page { open_saved, play, save_file, start_from }
import ../helpers/samples { model_after }

with test_tabs

test "the sheet's file has the favorites, and not one that was taken off" {
  tab = open_tab("/")
  kept = play(tab, "kkk")
  tab.click("02 {kept[1]}")
  tab.click("Take off the sheet")
  tab.click("Close")
  tab.click(role(:tab, "Sheet"))
  file = save_file(tab, "Save the sheet", :solid_svg)
  expect file.name == "inkbrood-sheet.svg" and file.text().contains("seed: amber fox")
  for keeper in model_after("kkk").plan.family.keepers {
    expect file.text().contains(Traced.of(keeper).outline.path()) == (keeper.id != 1)
    expect file.text().contains(">{keeper.title()}<") == (keeper.id != 1)
  }

  expect file.text().contains("translate(20 20)") and file.text().contains("translate(140 20)")
}

test "a creature's outline is one unfilled path" {
  tab = open_tab("/")
  name = play(tab, "k")[0]
  tab.click(css(".strip .tile"))
  file = save_file(tab, "Save", :line_svg)
  expect file.name == "inkbrood-01-{name.lower_ascii()}-outline.svg"
  expect file.text().split_text("<path").list().size == 2
    and file.text().contains(`fill="none" stroke="#000"`)
}

test "the tree's file links each child to its parents" {
  tab = open_tab("/")
  play(tab, "kkkkk")
  tab.click(role(:tab, "Family"))
  svg = save_file(tab, "Save the tree", :solid_svg).text()
  kin = model_after("kkkkk").plan.family
  links = kin.keepers.flat_map(
    keeper => keeper.creature.parents.map(parent => Pedigree.of(kin).link_path(parent, keeper.id))
  )
  expect links.size > 0 and links.all(link => svg.contains(link))
  expect svg.split_text("<path").list().size == 1 + 5 + links.size
}

test "the sheet's picture is a PNG of the sheet's size" {
  tab = open_tab("/")
  play(tab, "kkkk")
  tab.click(role(:tab, "Sheet"))
  png = save_file(tab, "Save the sheet", :png).body
  expect png[1..].starts_with("PNG") and png.be32(16) == 2080 and png.be32(20) == 656
}

test "a broad, deep tree of fifty can be saved as a PNG" {
  set_time_limit(300s)
  var session = model_after("")
  for id in 0..50 {
    session.judge(:keep)
    if id < 15 { session.start_new_line() } else { session.pull_back(id) }
  }

  tab = open_saved(session)
  tab.click(role(:tab, "Family"))
  png = save_file(tab, "Save the tree", :png).body

  // Its SVG is 28,000 by 10,320.
  expect png.be32(16) == 16_384 and png.be32(20) == 6038
}

test "a seed that was pasted with a slide's line break in it doesn't spoil the sheet" {
  set_time_limit(120s)
  tab = open_tab("/")
  start_from(tab, "bog\u{b}witch")
  play(tab, "k")
  tab.click(role(:tab, "Sheet"))
  kind = FileKind.all[each(0..FileKind.all.size)]
  body = save_file(tab, "Save the sheet", kind).body
  expect body.contains(if kind == :png { "PNG" } else { "seed: bog\u{fffd}witch" })
}
