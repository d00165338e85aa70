import test_tabs { css, open_tab }
import ../helpers/page { offered, play }
import ../helpers/samples { model_after, offer_after }
import ../rules/cast { Cast }
import ../rules/likeness { likeness }

with test_tabs

test "the parents that are shown are the offer's own" {
  tab = open_tab("/")
  expect tab.count(css(".founder")) == 1
  kept = play(tab, "kkkkk")
  parents = offer_after("kkkkk").parents
  expect parents.size == 2
  expect tab.texts(css(".parents .tile")) == parents.map(id => "0{id + 1} {kept[id]}")
}

test "a new line goes back to founders, and the sheet keeps its count" {
  tab = open_tab("/")
  kept = play(tab, "kdk")
  expect tab.texts(css(".strip .tile")) == ["02 {kept[1]}", "01 {kept[0]}"]
  tab.click(css(".strip .tile:last-child"))
  tab.click("Pull the line back here")
  expect tab.is_visible("The line is pulled back to 01 {kept[0]}.")
  tab.click("Start a new line")
  expect not tab.is_visible("The line is pulled back to 01 {kept[0]}.")
  expect tab.count(css(".founder")) == 1 and tab.texts(css("#tally")) == ["2 of 50 kept"]
}

test "the drift changes what's bred" {
  tab = open_tab("/")
  play(tab, "kkkkk")
  tab.click("Wild")
  var model = model_after("kkkkk")
  model.set_drift(:wild)
  expect offered(tab) == model.outcome.offer?.name and offered(tab) != offer_after("kkkkk").name
}

test "the nearest member of the cast is the one that's most alike" {
  tab = open_tab("/")
  verdicts = each("", "d", "dd")
  play(tab, verdicts)
  stamp = offer_after(verdicts).stamp
  scores = Cast.stock().members.map(member => (likeness(stamp, member.stamp), member.name))
  (percent, name) = scores.sorted_by(score => -score.0)[0]
  expect tab.texts(css(".nearest b, .nearest p"))
    == ["{percent}%", "like {name}, under your limit of 45%"]
}
