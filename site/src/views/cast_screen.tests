import test_tabs { BrowserTab, becomes_true, css }
import ../helpers/page { open_cast, saved_session }
import ../helpers/samples { offer_after }
import ../rules/cast { Cast }
import ../rules/likeness { likeness }

with test_tabs

fn percentages(tab: BrowserTab) -> List<Int> {
  tab.texts(css(".members small"))
    .map(text => text.words().list()[2].replace("%", "").to_int() else panic("it's a number"))
}

test "each member shows its likeness to the creature on offer" {
  tab = open_cast()
  expect tab.texts(css(".members h3")) == ["Dire wolf", "Dragon", "Mammoth", "Mantis"]
  stamp = offer_after("").stamp
  expect percentages(tab) == Cast.stock().members.map(member => likeness(stamp, member.stamp))
}

test "tightening the limit withdraws an offer that's now too close" {
  tab = open_cast()
  expect percentages(tab).any(percent => percent >= 29)
  tab.type("Similarity limit", "29")
  tab.press("enter")
  expect percentages(tab).count(percent => percent < 29) == 4
  tab.click("Undo")
  expect tab.texts(css(".limit b")) == ["45%"] and tab.value("Similarity limit") == "45"
}

test "members can be removed until there are none" {
  tab = open_cast()
  tab.click("Remove Dragon")
  expect tab.texts(css(".members h3")) == ["Dire wolf", "Mammoth", "Mantis"]
  for name in ["Dire wolf", "Mammoth", "Mantis"] { tab.click("Remove {name}") }
  expect tab.is_visible("The cast is empty, so no shape is ruled out.")
}

test "the screen asks for pictures that can be filled in" {
  expect open_cast()
    .has_text(css(".picture-drop"), "background. Give each a closed outline and no shadow.")
}

// Presses the slider at the first of these places, drags it through the rest, and lets go.
fn slide(tab: BrowserTab, places: [F64]) {
  middle = tab.bounding_box("Similarity limit").height / 2
  tab.point_at("Similarity limit", places[0], middle)
  tab.pointer_down()
  for place in places[1..] { tab.point_at("Similarity limit", place, middle) }
  tab.pointer_up()
}

test "Undo moves the slider, even after it was dragged away and back" {
  set_time_limit(120s)
  tab = open_cast()
  slide(tab, [40])
  slide(tab, [40, 200, 40])
  expect tab.texts(css(".limit b")) == ["29%"]
  tab.press("ctrl+z")
  expect tab.texts(css(".limit b")) == ["45%"]
}

type Touch = drag | drag_and_return | arrow | undo | redo | other_tab

test "the slider shows the limit that's in force, after any two ways of moving it" {
  set_time_limit(300s)
  (other, tab) = (open_cast(), open_cast())
  slide(tab, [300])
  touches = Touch.all.flat_map(first => Touch.all.flat_map(second => [first, second]))
  for i, touch in touches {
    match touch {
      :drag => slide(tab, [300, F64(200 + 4 * i)])
      :drag_and_return => {
        slide(tab, [F64(200 + 4 * i)])
        slide(tab, [F64(200 + 4 * i), 100, F64(200 + 4 * i)])
      }
      :arrow => tab.press_in("Similarity limit", "right")
      :undo => tab.press("ctrl+z")
      :redo => tab.press("ctrl+shift+z")
      :other_tab => other.press_in("Similarity limit", "right")
    }

    expect becomes_true(1s, () => {
      limit = saved_session(tab).plan.cast.limit
      tab.texts(css(".limit b")) == ["{limit}%"] and tab.value("Similarity limit") == "{limit}"
    })
  }
}
