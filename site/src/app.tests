import test_tabs { css, open_tab }

test "the board starts with one piece and two open edges" with test_tabs {
  tab = open_tab("/")
  expect tab.count(css(".piece")) == 1 and tab.count(css(".place")) == 8
  expect tab.count(css(".open-edge")) == 2
}
