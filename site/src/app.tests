import test_tabs { css, open_tab }

test "every target has a picture" with test_tabs {
  tab = open_tab("/")
  expect tab.count(css("canvas")) == 18
}
