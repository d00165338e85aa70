import test_tabs { css, open_tab }
import ../helpers/page { offered, open_saved, play }
import ../helpers/samples { model_after, offer_after }
import ../rules/cast { Limit }
import ../rules/studio { Studio }

with test_tabs

test "each verdict brings the creature that the rules give" {
  tab = open_tab("/")
  expect offered(tab) == offer_after("").name
  expect tab.texts(css("#offer-place")) == ["Shape 1 · generation 1"]
  play(tab, "kdk")
  expected = offer_after("kdk")
  expect offered(tab) == expected.name
  for part in Part.all {
    drawn = tab.attribute(css("#offer [data-part={part.name}]"), "d")
    expect drawn == path_of(figure_of(expected.genome), parts: [part])
  }
}

test "the three small previews have a caption, and no tooltip" {
  tab = open_tab("/")
  expect tab.count(css(".squint svg")) == 3 and tab.is_visible("At game sizes")
  expect tab.attribute(css(".squint"), "data-tip") is none
}

// Only the horns can differ from a member's, and each shape that's far enough off was discarded.
fn stuck_at(limit: Limit) -> Studio {
  var model = model_after("k")
  model.recruit(0)
  var plan = copy model.plan
  plan.cast.limit = limit
  genes = offer_after("").genome
  plan.locks = Map.of(Part.all.filter(part => part != :horns), part => (part, genes.gene(part)))
  loop {
    stuck = Studio(plan)
    plan.recent_discards.push(stuck.outcome.offer else return stuck)
  }
}

test "the notice accounts for every shape that was tried" {
  set_time_limit(120s)
  stuck = stuck_at(each(35, 45, 52))
  judged = stuck.plan.recent_discards.size
  count = if judged == 0 { "All" } else { "{150 - judged} of the" }
  tab = open_saved(stuck)
  expect tab.has_text(css(".stuck"), "{count} 150 shapes that were tried came too close")
  expect tab.has_text(css(".stuck"), "You've already judged the rest.") == (judged > 0)
}
