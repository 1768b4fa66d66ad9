// A hint that's on its way never overrides what the person does meanwhile. In these tests no time
// passes between steps, so a hint is on its way until the next wait.
import test_tabs { BrowserTab, css, open_tab, wait }
import ./visitor { chronicle, pick }

with test_tabs

// The guests of the trade that's planned, in order.
fn planned(tab: BrowserTab) -> List<Text> {
  tab.texts(css(".plan li")).map(line => Text(line.cut(' ').0))
}

test "a late hint doesn't replace the trade that's been planned since" {
  tab = open_tab("/")
  tab.click("Hint")
  pick(tab, "dario")
  tab.click("Pass the mask to Orso, in 1 trade")
  wait(10s)
  expect planned(tab) == ["Dario", "Orso"] and tab.count(css(".hint")) == 0
  tab.press("enter")
  wait(1s)
  expect chronicle(tab).last() is some(first) and first.starts_with("Sun trades Dario → Orso.")
}

test "Escape calls a hint off, and one that's asked for after a plan still replaces it" {
  tab = open_tab("/")
  tab.click("Hint")
  tab.press("escape")
  wait(10s)
  expect tab.count(css(".hint, .guest[aria-pressed=true]")) == 0
  for guest in ["dario", "orso"] { pick(tab, guest) }
  tab.click("Hint")
  wait(1s)
  expect tab.is_visible("Hint: Sun trades Chiara → Nives → Marco.")
  expect planned(tab) == ["Chiara", "Nives", "Marco"]
}
