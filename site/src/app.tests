import test_tabs { css, open_tab }

test "the page draws forty specimens" with test_tabs {
  expect open_tab("/").count(css("svg path")) == 40
}
