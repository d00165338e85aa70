// A good picture of the creature on offer rules that creature out.
import test_tabs { css, open_tab, role }
import ../helpers/page { add_member, offered, play, set_limit }
import ../helpers/png { black, clear, white }
import ../helpers/portraits { Portrait }
import ../helpers/samples { offer_after }
import ../helpers/sketches { Sketch }
import ../rules/cast { Limit }

with test_tabs

const to_braezzling = ""
const to_grogyx = "ddddd"

fn expect_ruled_out(verdicts: Str, limit: Limit, png: [u8]) {
  tab = open_tab("/")
  play(tab, verdicts)
  set_limit(tab, limit)
  name = if verdicts == to_grogyx { "Grogyx" } else { "Braezzling" }
  expect offered(tab) == name
  add_member(tab, "Hero", png)
  expect tab.texts(css(".members .warning")) == []
  tab.click(role(:tab, "Breed"))
  expect offered(tab) != name and offered(tab) != ""
}

test "a silhouette on plain paper rules out its double at a loose limit" {
  set_time_limit(120s)
  (limit, ink, paper) = each((80, black, white), (90, black, white), (90, white, black))
  grogyx = Portrait.of(offer_after(to_grogyx), 500, 1000, 1000)
  expect_ruled_out(to_grogyx, limit, grogyx.png(ink, paper))
}

test "a sprite on white rules out its double" {
  set_time_limit(120s)
  (verdicts, limit) = each((to_grogyx, 60), (to_braezzling, 75))
  sprite = Portrait.of(offer_after(verdicts), 120, 128, 128)
  expect_ruled_out(verdicts, limit, sprite.png(black, white))
}

test "a small character on an A4 page rules out its double" {
  set_time_limit(300s)
  (verdicts, limit, paper) = each(
    (to_grogyx, 70, clear),
    (to_grogyx, 90, clear),
    (to_grogyx, 90, white),
    (to_braezzling, 90, clear),
  )
  page = Portrait.of(offer_after(verdicts), 300, 3508, 2480)
  expect_ruled_out(verdicts, limit, page.png(black, paper))
}

test "a character that contrasts with white paper has no warning, however it's painted" {
  set_time_limit(120s)
  braezzling = offer_after(to_braezzling)
  sketch = Sketch.of_creature(braezzling, side: 1000, margin: 150)
  png = each(
    Portrait.of(braezzling, 700, 1000, 800).png(black, white),
    sketch.png(:white_belly),
    sketch.png(:line_on_white),
  )
  expect_ruled_out(to_braezzling, 45, png)
}
