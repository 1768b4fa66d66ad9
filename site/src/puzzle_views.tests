import test_tabs { BrowserTab, css, open_tab, wait }
import ./cases { blocked_arch }
import ./visitor { chronicle, open_match, pick, pole, scores, status }

with test_tabs

fn open_puzzle(tab: BrowserTab, title: Str) {
  tab.click("Puzzles")
  tab.click(title)
}

test "a solved puzzle is remembered, and leads to the next" {
  tab = open_tab("/")
  open_puzzle(tab, "The right guest")
  pick(tab, "bruno")
  tab.click("Land at c7: Sun scores")
  wait(2s)
  expect status(tab) == "Solved!"
  tab.click("Next puzzle")
  expect tab.texts(css(".puzzle-card h3")) == ["2. Win her back"]

  tab.reload()
  tab.click("Puzzles")
  expect tab.has_text(css("dialog"), "You've solved 1 of 7")
  expect tab.texts(css(".puzzles span"))[..3] == ["Solved", "Win in 2 turns", "Win in 2 turns"]
}

test "landing the rival's second guest is flagged, and loses" {
  tab = open_tab("/")
  open_puzzle(tab, "The right guest")
  pick(tab, "livia")
  expect tab.count(css(".gift")) == 3
  tab.click("Land at d7: Moon wins")
  wait(2s)
  expect status(tab) == "The Doge wins" and scores(tab) == ["1 of 2", "2 of 2"]
  expect solved_count(tab) == 0
  tab.click("Try again")
  expect status(tab) == "Your move" and chronicle(tab).is_empty()
}

fn solved_count(tab: BrowserTab) -> Int {
  tab.click("Puzzles")
  count = tab.count(css(".solved"))
  tab.click("Close")
  count
}

test "a puzzle ends when its turns run out, and Undo gives the last one back" {
  tab = open_tab("/")
  open_puzzle(tab, "The right guest")
  expect tab.is_visible("Win in 1 turn · 1 left")
  pole(tab, "bruno", "c6")
  wait(5s)
  expect status(tab) == "Out of turns" and tab.is_visible("Win in 1 turn · 0 left")
  expect tab.count(css(".commanded")) == 0
  expect tab.texts(css(".finale > :is(h2, p)"))
    == ["Out of turns", "Moon held out. There's a quicker way."]
  tab.click("Undo")
  expect status(tab) == "Your move" and tab.is_visible("Win in 1 turn · 1 left")
}

test "a lent guest passes the guard, and the rival is forced to land her" {
  tab = open_tab("/")
  open_puzzle(tab, "The loan")
  for guest in ["alba", "bruno", "marco"] { pick(tab, guest) }
  expect tab.has_text(css(".plan"), "Alba passes under the bridge.")
  tab.click("Make 2 trades")
  wait(5s)
  pole(tab, "marco", "e4")
  wait(5s)
  expect status(tab) == "Solved!"
  expect chronicle(tab)[0] == "Moon poles Alba to the ball. Alba scores for Sun!"
}

test "the match waits while a puzzle is played" {
  tab = open_tab("/")
  pole(tab, "alba", "a3")
  wait(3s)
  before = chronicle(tab)
  open_puzzle(tab, "Win her back")
  expect chronicle(tab).is_empty()
  tab.click("Back to the match")
  expect chronicle(tab) == before and before.size == 2
}

test "solving a puzzle keeps the match, and playing matches keeps the puzzle solved" {
  tab = open_tab("/")
  pole(tab, "alba", "a3")
  wait(3s)
  before = chronicle(tab)
  open_puzzle(tab, "The right guest")
  pick(tab, "bruno")
  tab.click("Land at c7: Sun scores")
  wait(2s)
  tab.click("Back to the match")
  expect chronicle(tab) == before and before.size == 2 and solved_count(tab) == 1

  for button in ["Undo", "New match", "Deal the masks"] { tab.click(button) }
  tab.reload()
  expect chronicle(tab).is_empty() and solved_count(tab) == 1
}

fn follow_hint(tab: BrowserTab) {
  tab.click("Hint")
  wait(1s)
  tab.click(css(".hinted, #make-trade"))
  wait(5s)
}

test "the last puzzle stays solved after Undo, and leads back to the match" {
  set_time_limit(120s)
  tab = open_match(blocked_arch)
  before = chronicle(tab)
  tab.press("p")
  tab.click("The last dance")
  for _ in 0..4 { follow_hint(tab) }
  expect status(tab) == "Solved!" and tab.texts(css(".finale .row")) == ["Play a match"]

  tab.click("Undo")
  expect tab.is_visible("Win in 4 turns · 1 left") and solved_count(tab) == 1
  follow_hint(tab)
  tab.click("Play a match")
  expect chronicle(tab) == before and before.size == 4 and status(tab) == "Sun to move"
  tab.click("Puzzles")
  expect tab.has_text(css("dialog"), "You've solved 1 of 7")
}
