import test_tabs { BrowserTab, css, open_tab }
import ../helpers { offer_after, offered, play }

with test_tabs

// The picture beside a part's name depends only on its gene.
fn picture(tab: BrowserTab, part: Part) -> Text? {
  tab.attribute(css("[data-lock={part.name}] .swatch path"), "d")
}

test "the list names each part of the creature on offer" {
  genes = offer_after("").genome
  expect open_tab("/").texts(css(".parts b"))
    == Part.all.map(part => form_name(part, genes.gene(part)))
}

test "a locked part stays through every verdict, until it's unlocked" {
  tab = open_tab("/")
  (name, head, tail) = (offered(tab), picture(tab, :head), picture(tab, :tail))
  tab.click(css("[data-lock=head]"))
  expect offered(tab) == name
  for verdict in ["d", "k", "k", "d"] {
    play(tab, verdict)
    expect picture(tab, :head) == head and picture(tab, :tail) != tail
    expect tab.texts(css(".parts [aria-pressed=true] small")) == ["Head"]
    expect tab.attribute(css("#offer .halo"), "d") == tab.attribute(css("[data-part=head]"), "d")
  }

  tab.click(css("[data-lock=head]"))
  play(tab, "d")
  expect picture(tab, :head) != head
}

test "locking everything runs out of shapes, and the page offers a way out" {
  tab = open_tab("/")
  for part in Part.all { tab.click(css("[data-lock={part.name}]")) }
  play(tab, "k")
  expect tab.has_text(css(".stuck"), "nothing is left to vary")
  expect tab.is_disabled("Keep") and tab.is_disabled("Discard")
  tab.click("Unlock every part")
  expect not tab.is_disabled("Keep") and tab.count(css(".parts [aria-pressed=true]")) == 0
}
