import test_tabs { css, open_tab }

test "the page draws a chart" with test_tabs {
  tab = open_tab("/")
  expect tab.count(css(".chart .train")) == 5
}
