// Playing on from an earlier turn.
import test_tabs { css, open_tab, wait }
import ./cases { match_a, match_c }
import ./helpers { only }
import ./record { Record }
import ./visitor { chronicle, open_match, pick_turn, save_unheard, saved_match, status }

with test_tabs

const lost_to_courtier = Record { ..match_a, rival: :computer(:courtier, :moon), seed: 5 }

test "in an unfinished match the page asks first, and declining changes nothing" {
  tab = open_match(match_c)
  pick_turn(tab, 3)
  tab.click("Play on from here")
  expect tab.is_visible("Play on from here?") and saved_match(tab) == match_c
  tab.click("Cancel")
  expect status(tab) == "After turn 3 of 7" and saved_match(tab) == match_c

  for target in ["Play on from here", "Drop the later turns"] { tab.click(target) }
  expect status(tab) == "Moon to move" and saved_match(tab) == only(match_c, 3)
}

test "a finished match is cut without a question, and stays so after a reload" {
  tab = open_match(lost_to_courtier)
  pick_turn(tab, 6)
  tab.click("Play on from here")
  for _ in 0..2 {
    wait(3s)
    expect status(tab) == "Your move" and chronicle(tab).size == 6
    expect tab.count(css("dialog, .finale, .slip-mark")) == 0
    expect saved_match(tab) == only(lost_to_courtier, 6)
    tab.reload()
  }
}

test "the computer moves if it's its turn" {
  tab = open_match(lost_to_courtier)
  pick_turn(tab, 7)
  tab.click("Play on from here")
  expect status(tab) == "The Courtier is thinking…" and chronicle(tab).size == 7
  wait(5s)
  expect status(tab) == "Your move" and chronicle(tab).size == 8
  expect only(saved_match(tab), 7) == only(lost_to_courtier, 7)
}

test "the computer's reply doesn't spoil a question that's open" {
  tab = open_match(only(lost_to_courtier, 7))
  pick_turn(tab, 2)
  tab.click("Play on from here")
  wait(5s)
  expect saved_match(tab).moves.size == 8
  tab.click("Drop the later turns")
  expect saved_match(tab) == only(lost_to_courtier, 2) and status(tab) == "Your move"
}

test "the question goes when another tab changes the match" {
  (one, other) = (open_match(match_c), open_tab("/"))
  pick_turn(one, 3)
  one.click("Play on from here")
  expect one.count(css("dialog")) == 1
  other.click("Undo")
  wait(1s)
  expect one.count(css("dialog")) == 0 and status(one) == "Sun to move"
  expect saved_match(one) == only(match_c, 6)
}

test "it's dropped if another tab has changed the match, unheard, during the question" {
  tab = open_match(only(match_c, 6))
  pick_turn(tab, 3)
  tab.click("Play on from here")
  save_unheard(tab, match_c)
  tab.click("Drop the later turns")
  wait(2s)
  expect saved_match(tab) == match_c and status(tab) == "Moon to move" and chronicle(tab).size == 7
}

test "playing on in one tab ends the other's look back" {
  (one, other) = (open_match(match_a), open_tab("/"))
  pick_turn(one, 2)
  pick_turn(other, 6)
  other.click("Play on from here")
  wait(1s)
  expect status(one) == "Sun to move" and chronicle(one).size == 6
}
