// Starting, undoing and finishing a match.
import test_tabs { css, open_tab, wait }
import ./cases { match_a, match_c, match_point }
import ./record { Record }
import ./visitor { chronicle, drawn_at, open_match, pick, pole, scores, status }

with test_tabs

test "Undo goes back to before your move, whenever it's pressed" {
  tab = open_tab("/")
  pick(tab, "alba")
  tab.click("Pole to a3")
  wait(each(100ms, 600ms, 1s, 4s))
  tab.click("Undo")
  wait(5s)
  expect status(tab) == "Your move" and chronicle(tab).is_empty() and tab.is_disabled("Undo")
  expect drawn_at(tab, "alba") == "82px 759px"
}

test "landing a second guest wins, and ends the match" {
  tab = open_match(match_point)
  expect scores(tab) == ["1 of 2", "1 of 2"]
  expect drawn_at(tab, "bruno") == "112px 86px" and drawn_at(tab, "marco") == "612px 86px"
  pick(tab, "dario")
  tab.click("Land at e7: Sun scores")
  wait(2s)
  expect status(tab) == "Sun wins!" and scores(tab) == ["2 of 2", "1 of 2"]
  expect tab.is_visible("Bruno and Dario open the ball for Sun.") and tab.is_disabled("Hint")
  expect drawn_at(tab, "dario") == "224px 86px" and tab.count(css(".commanded")) == 0

  tab.click("Play again")
  expect status(tab) == "Sun to move" and scores(tab) == ["0 of 2", "0 of 2"]
}

test "the rules open and close" {
  tab = open_tab("/")
  tab.click("How to play")
  expect tab.is_visible("No dawdling")
  tab.click("To the gondolas")
  expect not tab.is_visible("No dawdling")
}

test "the rules explain bows, sure wins and slips" {
  tab = open_tab("/")
  tab.click("How to play")
  expect tab.count(css("dialog .bow")) == 1
  for words in [
    "A pink bow marks a guest who has just traded",
    "sure win when it wins within the next seven turns",
    "slip when it leaves the rival the winner or with a sure win",
  ] {
    expect tab.has_text(css("dialog"), words)
  }
}

test "a turn can be played and undone from the keyboard" {
  tab = open_match(Record { rival: :friend })
  tab.focus(css("#guest-alba"))
  tab.press("enter")
  tab.press("escape")
  expect tab.count(css(".destination")) == 0

  for key in ["enter", "tab", "enter"] { tab.press(key) }
  wait(1s)
  expect chronicle(tab) == ["Sun poles Alba to a2."]
  tab.press("u")
  expect chronicle(tab).is_empty()
}

test "holding U down takes back just one move" {
  tab = open_match(match_point)
  tab.key_down("u")
  for _ in 0..20 { tab.key_repeat("u") }
  tab.key_up("u")
  expect chronicle(tab).size == 9
}

test "holding any shortcut down does no more than pressing it" {
  key = commands[each(0..commands.size)].keys
  tab = open_match(match_point)
  tab.key_down(key)
  wait(1s)
  pressed_once = tab.screen()
  for _ in 0..3 { tab.key_repeat(key) }
  wait(1s)
  expect tab.screen() == pressed_once
}

test "keys do nothing to the match behind a dialog" {
  tab = open_match(match_point)
  tab.press("?")
  tab.press("u")
  expect tab.is_visible("No dawdling") and chronicle(tab).size == 10
}

test "turning the sound off is remembered" {
  tab = open_tab("/")
  tab.click("Sound on")
  tab.reload()
  expect tab.is_visible("Sound off")
}
