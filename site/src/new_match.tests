// A warning that turns will be lost is in sight, along with the buttons that answer it.
import test_tabs { BrowserTab, css, open_tab, wait }
import ./visitor { chronicle, is_inside, pole, window_box }

with test_tabs

// Whether all of it is inside both the window and the dialog, which cuts off what it can't hold.
fn is_in_sight(tab: BrowserTab, target: Str, width: Int, height: Int) -> Bool {
  part = tab.bounding_box(target)
  is_inside(part, window_box(width, height)) and is_inside(part, tab.bounding_box(css("dialog")))
}

fn expect_warned(tab: BrowserTab, width: Int, height: Int) {
  for target in [css("dialog .warning"), "Cancel", "Deal the masks"] {
    expect is_in_sight(tab, target, width, height)
  }
}

test "New match keeps its warning and its buttons in sight, in a low window" {
  set_time_limit(240s)
  tab = open_tab("/")
  tab.press("n")
  expect tab.count(css("dialog .warning")) == 0
  tab.click("Cancel")
  pole(tab, "alba", "a2")
  wait(3s)

  is_behind_puzzle = each(false, true)
  if is_behind_puzzle {
    for target in ["Puzzles", "The loan"] { tab.click(target) }
  }

  for (width, height) in [(1280, 551), (1366, 657), (375, 553), (844, 390), (568, 320)] {
    tab.resize(width, height)
    tab.press("n")
    expect_warned(tab, width, height)
    for choice in ["The Doge", "Moon"] { tab.click(choice) }
    expect tab.is_checked("The Doge") and tab.is_checked("Moon")
    expect_warned(tab, width, height)
    tab.click("Cancel")
  }

  if is_behind_puzzle { tab.click("Back to the match") }
  expect chronicle(tab).size == 2
}
