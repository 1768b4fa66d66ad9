// A first visit, and the page as a whole.
import test_tabs { css, open_tab }

with test_tabs

test "a first visit says what the goal is, and that nobody has moved" {
  tab = open_tab("/")
  expect tab.is_visible(
    "Be the first to land two of your guests at the ball, beyond the guarded bridge."
  )
  expect tab.texts(css(".chronicle p")) == ["The lanterns are lit, and nobody has moved."]
}

test "clicking about at random never breaks the page" {
  set_time_limit(240s)
  tab = open_tab("/")
  tab.run_random_steps(60)
  expect tab.count(css("[data-mask]")) == 8
}
