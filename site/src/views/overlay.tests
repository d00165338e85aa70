import test_tabs { css, open_tab, role }
import ../helpers { offer_after }
import ../rules/cast { Cast }
import ../rules/likeness { likeness }

test "runs of ink are drawn across words, and up to the edge" {
  var stamp = Stamp { words: [0; 128] }
  stamp.words[2] = 0x8000_0001
  stamp.words[3] = 0x8000_0003
  expect stamp_path(stamp) == "M0 1h1v1h-1ZM31 1h3v1h-3ZM63 1h1v1h-1Z"
}

test "each member is shown under the offer, facing the way that gives its likeness" with test_tabs {
  tab = open_tab("/")
  tab.click(role(:tab, "Cast"))
  offer = offer_after("").stamp
  for i, member in Cast.sample().members {
    card = ".members li:nth-child({i + 1})"
    expect tab.attribute(css("{card} .offer"), "d") == stamp_path(offer)
    drawn = tab.attribute(css("{card} .member"), "d")
    expect [member.stamp, member.stamp.mirrored()].any(facing => {
      drawn == stamp_path(facing) and overlap(offer, facing) == likeness(offer, member.stamp)
    })
  }
}
