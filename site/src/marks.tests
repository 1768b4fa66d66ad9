// The numbers on the links of a planned chain.
import random
import test_tabs { BrowserTab, css, open_tab }
import ./moves { chains }
import ./setup { opening }
import ./visitor { pick }

with test_tabs

const crossed_chains: List<Text> = [
  "dario nives orso chiara",
  "dario nives chiara orso",
  "chiara orso dario nives",
  "chiara orso nives dario",
]

// No number overlaps another, a name or a badge.
fn expect_clear_numbers(tab: BrowserTab) {
  numbers = tab.bounding_boxes(css(".trade-number circle"))
  others = tab.bounding_boxes(css(".board .name, .trade-badge"))
  for at, number in numbers {
    expect numbers[..at].all(earlier => not earlier.overlaps(number))
    expect others.all(other => not other.overlaps(number))
  }
}

test "a chain that crosses itself shows all three of its numbers" {
  set_time_limit(120s)
  (width, height) = each((1366, 768), (390, 844))
  tab = open_tab("/")
  tab.resize(width, height)
  for chain in crossed_chains {
    for guest in chain.words() { pick(tab, guest) }
    expect tab.texts(css(".trade-number")) == ["1", "2", "3"]
    expect_clear_numbers(tab)
    tab.click("Cancel")
  }
}

test "the numbers of drawn chains are clear, even on the smallest boards" {
  set_time_limit(240s)
  (width, height) = each((568, 320), (320, 568))
  tab = open_tab("/")
  tab.resize(width, height)
  var rng = random.new(1), drawn = chains(opening(0))
  rng.shuffle(edit drawn)
  for chain in drawn[..10] {
    pick(tab, chain[0].name)
    tab.click("Pass the mask to {chain[1].title}, in 1 trade")
    for guest in chain[2..] { pick(tab, guest.name) }
    expect tab.count(css(".trade-number")) == chain.size - 1
    expect_clear_numbers(tab)
    tab.click("Cancel")
  }
}
