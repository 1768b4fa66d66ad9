import test_tabs { css, open_tab }

with test_tabs

test "the rules open and close" {
  tab = open_tab("/")
  tab.click("How to play")
  expect tab.is_visible("No dawdling")
  tab.click("To the gondolas")
  expect not tab.is_visible("No dawdling")
}

test "the rules explain bows, sure wins and slips" {
  tab = open_tab("/")
  tab.click("How to play")
  expect tab.count(css("dialog .bow")) == 1
  for words in [
    "A pink bow marks a guest who has just traded",
    "sure win when it wins within the next seven turns",
    "slip when it leaves the rival the winner or with a sure win",
  ] {
    expect tab.has_text(css("dialog"), words)
  }
}
