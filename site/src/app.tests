import test_tabs { css, open_tab }

with test_tabs

test "clicking about at random never breaks the page" {
  set_time_limit(240s)
  tab = open_tab("/")
  tab.run_random_steps(60)
  expect tab.count(css("[data-mask]")) == 8
}
