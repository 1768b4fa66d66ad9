// The signs and diagrams that someone would plan a move by.
import test_tabs { css, open_tab, wait }
import ./record { Record }
import ./visitor { open_match, pick, pole }

with test_tabs

test "a mask's diagram has a square for each of its strokes" {
  tab = open_tab("/")
  pick(tab, "dario")
  expect tab.count(css(".guest-card .reached")) == 3
  for x in [-24, -4, 16] {
    expect tab.count(css(".guest-card .reached[x='{x}'][y='-14']")) == 1
  }
}

test "a square at the bridge shows what its guard will say" {
  tab = open_tab("/")
  pick(tab, "bruno")
  expect tab.attribute(css(".guard-sign"), "title") == "The guard admits this mask"
}

test "what a guard will say can be read without a mouse" {
  tab = open_tab("/")
  tab.press_in(css("#guest-bruno"), "enter")
  tab.focus("Pole to d4")
  wait(1s)
  expect tab.screen().contains("The guard admits this mask")
}

test "a gondola at the wrong arch is warned, and then told why it's stuck" {
  tab = open_match(Record { rival: :friend })
  pole(tab, "alba", "a3")
  pole(tab, "livia", "f2")
  pick(tab, "alba")
  expect tab.attribute(css(".guard-sign"), "title") == "The guard bars this mask"
  pick(tab, "alba")
  pole(tab, "alba", "a4")
  pole(tab, "livia", "f3")
  pick(tab, "alba")
  expect tab.texts(css(".guest-card p"))
    == ["This guard admits only Moon masks. Nobody near is free to trade."]
}

test "the wake runs from where the last gondola was to where it came to rest" {
  tab = open_match(Record { rival: :friend })
  pole(tab, "bruno", "d4")
  expect tab.attribute(css(".wake path"), "d") == "M194 689L418 509V341"
}
