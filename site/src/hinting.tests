// Hints on the page. Which move a hint gives, and why, is tested in hints.tests.
import random
import test_tabs { BrowserTab, css, open_tab, wait }
import ./cases { match_a, match_b, match_c, match_point, win_thrown_away }
import ./cast { Guest }
import ./helpers { only }
import ./record { Record }
import ./visitor { chronicle, open_match, pick, scores }

with test_tabs

test "a hint points out the winning move, but doesn't make it" {
  tab = open_match(match_point)
  tab.click("Hint")
  wait(1s)
  expect tab.is_visible("Hint: Sun poles Dario to the ball.") and tab.count(css(".hinted")) == 1
  expect scores(tab) == ["1 of 2", "1 of 2"]
  tab.click("Undo")
  expect tab.count(css(".hint")) == 0
}

fn hint_in(record: Record) -> List<Text> {
  tab = open_match(record)
  tab.click("Hint")
  wait(1s)
  tab.texts(css(".hint > *"))
}

test "a hint is no slip, and says what it's for" {
  expect hint_in(only(match_a, 6)) is [move, reason]
    and move is "Hint: Sun trades Nives → Dario → Orso."
      | "Hint: Sun trades Nives → Chiara → Dario → Orso."
    and reason.contains("takes command of Orso")
}

test "a hint announces a sure win, for either house" {
  expect hint_in(only(match_b, 8)) == [
    "Hint: Sun poles Dario to e4.",
    "Sun has a sure win within 5 turns, and this starts the quickest.",
  ]
  expect hint_in(only(match_a, 8)).last()
    == "Moon has a sure win whatever Sun does. This holds out longest."
}

test "a hint says when its move wins the match" {
  expect hint_in(only(win_thrown_away, 10))
    == ["Hint: Sun poles Bruno to the ball.", "Sun has a sure win: this move wins the match."]
}

test "a puzzle's hint is just the move" {
  expect hint_in(Record { start: :puzzle(:right_guest) }) == ["Hint: Sun poles Bruno to the ball."]
}

test "a hint for one position is never shown for another" {
  (one, other) = (open_match(only(match_a, 6)), open_tab("/"))
  one.click("Hint")
  wait(1s)
  expect one.count(css(".hint")) == 1
  changer = if each(true, false) { one } else { other }
  changer.click("Undo")
  wait(1s)
  expect one.count(css(".hint")) == 0 and not one.screen().contains("Nives → Dario → Orso")
}

test "a plan or a hint doesn't follow you into the past, or back" {
  tab = open_match(match_c)
  tab.click("Hint")
  wait(1s)
  expect tab.count(css(".hint")) == 1
  tab.click("Back")
  expect tab.count(css(".hint, .plan, .destination, #make-trade")) == 0
  pick(tab, "livia")
  tab.click("Forward")
  expect tab.count(css(".hint, .plan, .guest-card")) == 0
}

// The guests of the trade that's planned, in order.
fn planned(tab: BrowserTab) -> List<Text> {
  tab.texts(css(".plan li")).map(line => Text(line.cut(' ').0))
}

// No time passes between the steps of a test, so a hint is on its way until the next wait.
test "a late hint doesn't replace the trade that's been planned since" {
  tab = open_tab("/")
  tab.click("Hint")
  pick(tab, "dario")
  tab.click("Pass the mask to Orso, in 1 trade")
  wait(10s)
  expect planned(tab) == ["Dario", "Orso"] and tab.count(css(".hint")) == 0
  tab.press("enter")
  wait(1s)
  expect chronicle(tab).last() is some(first) and first.starts_with("Sun trades Dario → Orso.")
}

test "Escape calls a hint off, and one that's asked for after a plan still replaces it" {
  tab = open_tab("/")
  tab.click("Hint")
  tab.press("escape")
  wait(10s)
  expect tab.count(css(".hint, .guest[aria-pressed=true]")) == 0
  for guest in ["dario", "orso"] { pick(tab, guest) }
  tab.click("Hint")
  wait(1s)
  expect tab.is_visible("Hint: Sun trades Chiara → Nives → Marco.")
  expect planned(tab) == ["Chiara", "Nives", "Marco"]
}

// A target to click for each way to pick a guest, or to make or change a plan. None is Escape.
fn choices(tab: BrowserTab, guest: Guest) -> List<Text?> {
  targets = [
    css("#guest-{guest.name}"),
    css(".guest.commanded[aria-label^={guest.title}]"),
    css(".trade-badge[aria-label*={guest.title}]"),
    css(".ideas button:first-of-type"),
    css(".plan button", text: "Cancel"),
  ]

  var found: List<Text?> = [none]
  for target in targets {
    if tab.count(target) == 1 { found.push(target) }
  }

  found
}

test "after any choice, the page is as if the hint on its way had never been asked for" {
  set_time_limit(240s)
  asker = open_match(each(Record {}, Record { start: :puzzle(:loan) }))
  twin = open_tab("/")
  wait(1s)
  var rng = random.new(1)
  for _ in 0..30 {
    options = choices(twin, Guest.all[rng.below(8)])
    choice = options[rng.below(options.size)]

    // Each call of a worker takes 10 ms, and no hint takes fewer than two.
    asker.press("h")
    wait(1ms * rng.below(20))
    for tab in [asker, twin] {
      if choice is some(target) { tab.click(target) } else { tab.press("escape") }
    }

    wait(100ms)
    expect asker.screen() == twin.screen()
  }
}

test "Hint can be pressed again as soon as one is called off" {
  tab = open_match(each(Record {}, Record { start: :puzzle(:loan) }))
  tab.click("Hint")
  pick(tab, "dario")
  expect tab.attribute("Hint", "aria-busy") != "true"
  tab.click("Hint")
  expect tab.attribute("Hint", "aria-busy") == "true"
  wait(1s)
  expect tab.count(css(".hint")) == 1
}
