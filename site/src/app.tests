// A first visit, and the page as a whole.
import test_tabs { css, open_tab, wait }
import ./visitor { chronicle, pick, pole, scores }

with test_tabs

test "a first visit says what the goal is, and that nobody has moved" {
  tab = open_tab("/")
  expect tab.is_visible(
    "Be the first to land two of your guests at the ball, beyond the guarded bridge."
  )
  expect tab.texts(css(".chronicle p")) == ["The lanterns are lit, and nobody has moved."]
}

test "the three turns in README.md run as shown" {
  tab = open_tab("/")
  pole(tab, "bruno", "d4")
  wait(3s)
  pick(tab, "bruno")
  expect tab.texts(css(".destination[aria-label^=Land]")) == ["Sun scores", "Sun scores"]
  tab.click("Land at f7: Sun scores")
  wait(4s)
  expect scores(tab) == ["1 of 2", "1 of 2"]
  pick(tab, "chiara")
  for target in ["Pass the mask to Orso, in 1 trade", "Make the trade"] { tab.click(target) }
  wait(5s)
  expect chronicle(tab).reversed() == [
    "Sun poles Bruno to d4. Bruno passes under the bridge.",
    "Moon poles Marco to c4. Marco passes under the bridge.",
    "Sun poles Bruno to the ball. Bruno scores for Sun!",
    "Moon poles Marco to the ball. Marco scores for Moon!",
    "Sun trades Chiara → Orso. Chiara now obeys Moon. Orso now obeys Sun.",
    "Moon trades Nives → Dario. Dario now obeys Moon. Nives now obeys Sun.",
  ]
}

test "clicking about at random never breaks the page" {
  set_time_limit(240s)
  tab = open_tab("/")
  tab.run_random_steps(60)
  expect tab.count(css("[data-mask]")) == 8
}
