import test_tabs { css, open_tab }

with test_tabs

test "the canal has eight guests and eight masks" {
  tab = open_tab("/")
  expect tab.count(css("[data-guest]")) == 8 and tab.count(css("[data-mask]")) == 8
}
