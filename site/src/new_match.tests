// The New match dialog: its choices, and its warning that turns will be lost.
import random
import test_tabs { BrowserTab, css, open_tab, wait }
import ./cases { match_a, match_c }
import ./helpers { only }
import ./record { Record }
import ./visitor { chronicle, is_inside, open_match, pick, players, pole, status, window_box }

with test_tabs

test "New match lists the Gondolier first, though a first visit meets the Novice" {
  tab = open_tab("/")
  expect players(tab) == ["You", "The Novice"]
  tab.click("New match")
  expect tab.texts(css("dialog strong"))[..5]
    == ["The Gondolier", "The Novice", "The Courtier", "The Doge", "A friend"]
  expect tab.texts(css("dialog .muted"))[0]
    == "Rows whoever can get nearest the ball, even your guests."
  expect tab.is_checked("The Novice")

  for target in ["The Gondolier", "Moon", "Deal the masks"] { tab.click(target) }
  expect players(tab) == ["The Gondolier", "You"] and status(tab) == "The Gondolier is thinking…"
  wait(3s)
  expect status(tab) == "Your move" and chronicle(tab).size == 1
}

test "as Moon, you wait for the computer's first move" {
  tab = open_tab("/")
  tab.click("New match")
  tab.click("The Courtier")
  tab.click("Moon")
  tab.click("Deal the masks")
  expect status(tab) == "The Courtier is thinking…"
  expect players(tab) == ["The Courtier", "You"]
  wait(4s)
  expect status(tab) == "Your move" and chronicle(tab).size == 1 and tab.is_disabled("Undo")
}

test "canceling the dialog keeps the match" {
  tab = open_match(Record { rival: :friend })
  pole(tab, "alba", "a3")
  tab.click("New match")
  expect tab.is_checked("A friend")
  tab.click("The Doge")
  tab.click("Cancel")
  expect status(tab) == "Moon to move" and chronicle(tab).size == 1
}

test "a new match that starts while the computer thinks doesn't get its move" {
  tab = open_tab("/")
  pick(tab, "alba")
  tab.click("Pole to a3")
  wait(600ms)
  tab.click("New match")
  tab.click("Deal the masks")
  wait(5s)
  expect status(tab) == "Your move" and chronicle(tab).is_empty()
}

test "the dialog says when dealing will replace an unfinished match, even behind a puzzle" {
  set_time_limit(120s)
  (record, is_unfinished) = each((match_c, true), (match_a, false), (only(match_a, 0), false))
  tab = open_match(record)
  tab.click("New match")
  expect tab.is_visible("Dealing will replace your unfinished match.") == is_unfinished

  for target in ["Cancel", "Puzzles", "The loan", "New match"] { tab.click(target) }
  expect tab.has_text(css("dialog"), "waiting behind this puzzle") == is_unfinished
  tab.click("Deal the masks")
  expect tab.count(css("dialog, .puzzle-card")) == 0 and chronicle(tab).is_empty()
}

// Whether all of it is inside both the window and the dialog, which cuts off what it can't hold.
fn is_in_sight(tab: BrowserTab, target: Str, width: Int, height: Int) -> Bool {
  part = tab.bounding_box(target)
  is_inside(part, window_box(width, height)) and is_inside(part, tab.bounding_box(css("dialog")))
}

fn expect_warned(tab: BrowserTab, width: Int, height: Int) {
  for target in [css("dialog .warning"), "Cancel", "Deal the masks"] {
    expect is_in_sight(tab, target, width, height)
  }
}

test "New match keeps its warning and its buttons in sight, in a low window" {
  set_time_limit(240s)
  tab = open_tab("/")
  tab.press("n")
  expect tab.count(css("dialog .warning")) == 0
  tab.click("Cancel")
  pole(tab, "alba", "a2")
  wait(3s)

  is_behind_puzzle = each(false, true)
  if is_behind_puzzle {
    for target in ["Puzzles", "The loan"] { tab.click(target) }
  }

  for (width, height) in [(1280, 551), (1366, 657), (375, 553), (844, 390), (568, 320)] {
    tab.resize(width, height)
    tab.press("n")
    expect_warned(tab, width, height)
    for choice in ["The Doge", "Moon"] { tab.click(choice) }
    expect tab.is_checked("The Doge") and tab.is_checked("Moon")
    expect_warned(tab, width, height)
    tab.click("Cancel")
  }

  if is_behind_puzzle { tab.click("Back to the match") }
  expect chronicle(tab).size == 2
}

test "in a low window too, N and Enter deal with no second question" {
  tab = open_match(match_c)
  tab.resize(1280, 551)
  tab.press("n")
  expect_warned(tab, 1280, 551)
  tab.press("enter")
  expect tab.count(css("dialog")) == 0 and chronicle(tab).is_empty()
}

// The corners of the range, and some windows that are drawn from it.
fn windows() -> List<(Int, Int)> {
  var rng = random.new(1)
  drawn = List.filled_by(8, _ => (320 + rng.below(1100), 320 + rng.below(480)))
  drawn + [(320, 320), (1920, 320), (320, 1080)]
}

test "each dialog that drops turns shows its warning and buttons, however it's sized or scrolled" {
  set_time_limit(240s)
  ways: List<(List<Text>, Text)> = [
    (["New match", "The Novice"], "replace your unfinished match"),
    (["Puzzles", "The loan", "New match", "The Novice"], "waiting behind this puzzle"),
    (["Back", "Play on from here"], "dropped for good"),
  ]

  (clicks, warning) = ways[each(0..3)]
  tab = open_match(match_c)
  for target in clicks { tab.click(target) }
  for (width, height) in windows() {
    tab.resize(width, height)
    for scrolled in [-2000.0, 2000.0] {
      tab.scroll_by(css("dialog"), 0.0, scrolled)
      for target in [
        css("dialog p", showing: warning),
        css("dialog button", text: "Cancel"),
        css("dialog button:last-of-type"),
      ] {
        expect is_in_sight(tab, target, width, height)
      }
    }
  }
}

test "every rival and house can be chosen in any window, with the warning still in sight" {
  set_time_limit(240s)
  tab = open_match(match_c)
  tab.press("n")
  for (width, height) in windows() {
    tab.resize(width, height)
    for choice in Level.all.map(level => "The {level.title}") + ["Moon", "Sun", "A friend"] {
      tab.click(choice)
      expect tab.is_checked(choice) and is_in_sight(tab, choice, width, height)
      expect not tab.bounding_box(choice).overlaps(tab.bounding_box(css("dialog .warning")))
      expect_warned(tab, width, height)
    }
  }
}
