import ../helpers/samples { family_of }

test "the eleventh favorite starts a second row, and the seed is escaped" {
  traced = Traced.of(family_of([[]]).keepers[0])
  svg = sheet_svg(List.filled(11, traced), :solid, "<b> & co").text()
  expect svg.contains(`viewBox="0 0 1240 288"`)
  expect svg.contains("translate(1100 20)") and svg.contains("translate(20 144)")
  expect svg.contains("seed: &lt;b&gt; &amp; co")
}
