// A warning that turns will be lost is in sight, along with the buttons that answer it.
import random
import test_tabs { BrowserTab, css, open_tab, wait }
import ./cases { match_c }
import ./visitor { chronicle, is_inside, open_match, pole, window_box }

with test_tabs

// Whether all of it is inside both the window and the dialog, which cuts off what it can't hold.
fn is_in_sight(tab: BrowserTab, target: Str, width: Int, height: Int) -> Bool {
  part = tab.bounding_box(target)
  is_inside(part, window_box(width, height)) and is_inside(part, tab.bounding_box(css("dialog")))
}

fn expect_warned(tab: BrowserTab, width: Int, height: Int) {
  for target in [css("dialog .warning"), "Cancel", "Deal the masks"] {
    expect is_in_sight(tab, target, width, height)
  }
}

test "New match keeps its warning and its buttons in sight, in a low window" {
  set_time_limit(240s)
  tab = open_tab("/")
  tab.press("n")
  expect tab.count(css("dialog .warning")) == 0
  tab.click("Cancel")
  pole(tab, "alba", "a2")
  wait(3s)

  is_behind_puzzle = each(false, true)
  if is_behind_puzzle {
    for target in ["Puzzles", "The loan"] { tab.click(target) }
  }

  for (width, height) in [(1280, 551), (1366, 657), (375, 553), (844, 390), (568, 320)] {
    tab.resize(width, height)
    tab.press("n")
    expect_warned(tab, width, height)
    for choice in ["The Doge", "Moon"] { tab.click(choice) }
    expect tab.is_checked("The Doge") and tab.is_checked("Moon")
    expect_warned(tab, width, height)
    tab.click("Cancel")
  }

  if is_behind_puzzle { tab.click("Back to the match") }
  expect chronicle(tab).size == 2
}

test "in a low window too, N and Enter deal with no second question" {
  tab = open_match(match_c)
  tab.resize(1280, 551)
  tab.press("n")
  expect_warned(tab, 1280, 551)
  tab.press("enter")
  expect tab.count(css("dialog")) == 0 and chronicle(tab).is_empty()
}

// The corners of the range, and some windows that are drawn from it.
fn windows() -> List<(Int, Int)> {
  var rng = random.new(1)
  drawn = List.filled_by(8, _ => (320 + rng.below(1100), 320 + rng.below(480)))
  drawn + [(320, 320), (1920, 320), (320, 1080)]
}

test "each dialog that drops turns shows its warning and buttons, however it's sized or scrolled" {
  set_time_limit(240s)
  ways: List<(List<Text>, Text)> = [
    (["New match", "The Novice"], "replace your unfinished match"),
    (["Puzzles", "The loan", "New match", "The Novice"], "waiting behind this puzzle"),
    (["Back", "Play on from here"], "dropped for good"),
  ]

  (clicks, warning) = ways[each(0..3)]
  tab = open_match(match_c)
  for target in clicks { tab.click(target) }
  for (width, height) in windows() {
    tab.resize(width, height)
    for scrolled in [-2000.0, 2000.0] {
      tab.scroll_by(css("dialog"), 0.0, scrolled)
      for target in [
        css("dialog p", showing: warning),
        css("dialog button", text: "Cancel"),
        css("dialog button:last-of-type"),
      ] {
        expect is_in_sight(tab, target, width, height)
      }
    }
  }
}

test "every rival and house can be chosen in any window, with the warning still in sight" {
  set_time_limit(240s)
  tab = open_match(match_c)
  tab.press("n")
  for (width, height) in windows() {
    tab.resize(width, height)
    for choice in Level.all.map(level => "The {level.title}") + ["Moon", "Sun", "A friend"] {
      tab.click(choice)
      expect tab.is_checked(choice) and is_in_sight(tab, choice, width, height)
      expect not tab.bounding_box(choice).overlaps(tab.bounding_box(css("dialog .warning")))
      expect_warned(tab, width, height)
    }
  }
}
