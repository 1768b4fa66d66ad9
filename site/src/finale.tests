import test_tabs { BrowserTab, css, wait }
import ./cases { match_b, only }
import ./visitor { open_match, pick, status }

with test_tabs

fn land_dario(tab: BrowserTab) {
  pick(tab, "dario")
  tab.click("Land at e7: Sun scores")
  wait(2s)
}

test "the finale is in sight, and covers none of the board" {
  (width, height) = each((340, 640), (844, 390), (1280, 720))
  tab = open_match(only(match_b, 12))
  tab.resize(width, height)
  land_dario(tab)
  card = tab.bounding_box(css(".finale"))
  expect not card.overlaps(tab.bounding_box(css(".board")))
  expect card.y >= 0.0 and tab.bounding_box("Play again").y < F64(height - 20)
}

test "the finale can be put away and brought back, and comes afresh with the next win" {
  tab = open_match(match_b)
  tab.click("Put away")
  for target in ["Back", "Forward"] { tab.click(target) }
  expect tab.count(css(".finale")) == 0 and status(tab) == "Sun wins!"
  tab.click("Show the result")
  expect tab.is_visible("Play again")

  for target in ["Put away", "Undo"] { tab.click(target) }
  land_dario(tab)
  expect tab.is_visible("Play again")
}
