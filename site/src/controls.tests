// Undo, and the keys.
import test_tabs { css, open_tab, wait }
import ./cases { match_point }
import ./record { Record }
import ./visitor { chronicle, drawn_at, open_match, pick, status }

with test_tabs

test "Undo goes back to before your move, whenever it's pressed" {
  tab = open_tab("/")
  pick(tab, "alba")
  tab.click("Pole to a3")
  wait(each(100ms, 600ms, 1s, 4s))
  tab.click("Undo")
  wait(5s)
  expect status(tab) == "Your move" and chronicle(tab).is_empty() and tab.is_disabled("Undo")
  expect drawn_at(tab, "alba") == "82px 759px"
}

test "a turn can be played and undone from the keyboard" {
  tab = open_match(Record { rival: :friend })
  tab.focus(css("#guest-alba"))
  tab.press("enter")
  tab.press("escape")
  expect tab.count(css(".destination")) == 0

  for key in ["enter", "tab", "enter"] { tab.press(key) }
  wait(1s)
  expect chronicle(tab) == ["Sun poles Alba to a2."]
  tab.press("u")
  expect chronicle(tab).is_empty()
}

test "holding U down takes back just one move" {
  tab = open_match(match_point)
  tab.key_down("u")
  for _ in 0..20 { tab.key_repeat("u") }
  tab.key_up("u")
  expect chronicle(tab).size == 9
}

test "holding any shortcut down does no more than pressing it" {
  key = commands[each(0..commands.size)].keys
  tab = open_match(match_point)
  tab.key_down(key)
  wait(1s)
  pressed_once = tab.screen()
  for _ in 0..3 { tab.key_repeat(key) }
  wait(1s)
  expect tab.screen() == pressed_once
}

test "keys do nothing to the match behind a dialog" {
  tab = open_match(match_point)
  tab.press("?")
  tab.press("u")
  expect tab.is_visible("No dawdling") and chronicle(tab).size == 10
}
