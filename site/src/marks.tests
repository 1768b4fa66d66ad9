// The numbers on the links of a planned chain.
import test_tabs { BrowserTab, css, open_tab }
import ./visitor { pick }

with test_tabs

const crossed_chains: List<Text> = [
  "dario nives orso chiara",
  "dario nives chiara orso",
  "chiara orso dario nives",
  "chiara orso nives dario",
]

// No number overlaps another, a name or a badge.
fn expect_clear_numbers(tab: BrowserTab) {
  numbers = tab.bounding_boxes(css(".trade-number circle"))
  others = tab.bounding_boxes(css(".board .name, .trade-badge"))
  for at, number in numbers {
    expect numbers[..at].all(earlier => not earlier.overlaps(number))
    expect others.all(other => not other.overlaps(number))
  }
}

test "a chain that crosses itself shows all three of its numbers" {
  set_time_limit(120s)
  (width, height) = each((1366, 768), (390, 844))
  tab = open_tab("/")
  tab.resize(width, height)
  for chain in crossed_chains {
    for guest in chain.words() { pick(tab, guest) }
    expect tab.texts(css(".trade-number")) == ["1", "2", "3"]
    expect_clear_numbers(tab)
    tab.click("Cancel")
  }
}
