// Looking back through a match or a puzzle.
import test_tabs { BrowserTab, css, open_tab, wait }
import ./cases { match_a, match_c }
import ./helpers { only }
import ./visitor { chronicle, drawn_at, open_match, pick, pick_turn, pole, scores, status }

with test_tabs

fn saved(tab: BrowserTab) -> Text? { tab.stored(:local, "progress") }

test "picking a turn shows the board and the score as they were after it" {
  tab = open_match(match_a)
  before = saved(tab)
  pick_turn(tab, 6)
  expect status(tab) == "After turn 6 of 14" and scores(tab) == ["1 of 2", "0 of 2"]
  expect drawn_at(tab, "marco") == "306px 321px" and drawn_at(tab, "bruno") == "112px 86px"
  expect tab.name_of(css("#guest-marco")).ends_with("on c5") and tab.count(css(".finale")) == 0
  expect tab.texts(css(".chronicle [aria-current=true]"))
    == ["Moon poles Marco to c4. Marco passes under the bridge."]

  tab.click("Forward")
  expect status(tab) == "After turn 7 of 14" and tab.count(css(".bow")) == 2
  tab.click("Return to the present")
  expect status(tab) == "Moon wins!" and scores(tab) == ["1 of 2", "2 of 2"]
  expect tab.count(css(".finale")) == 1 and saved(tab) == before and chronicle(tab).size == 14
}

test "Back stops at the opening, where nothing can be moved, and a reload returns" {
  tab = open_match(match_c)
  before = saved(tab)
  pick_turn(tab, 3)
  for _ in 0..3 { tab.click("Back") }
  expect status(tab) == "The opening" and tab.is_disabled("Back") and tab.is_disabled("Hint")
  for key in ["left", "h"] { tab.press(key) }
  for guest in ["alba", "livia"] {
    pick(tab, guest)
    wait(1s)
    expect tab.count(css(".destination, .trade-badge, .commanded, .hint, .ideas")) == 0
  }

  expect status(tab) == "The opening" and drawn_at(tab, "bruno") == "194px 669px"
  tab.reload()
  expect status(tab) == "Moon to move" and chronicle(tab).size == 7 and saved(tab) == before
}

test "the arrow keys step back, and forward as far as the present" {
  tab = open_match(match_c)
  expect tab.is_disabled("Forward")
  for key in ["left", "left", "right"] { tab.press(key) }
  expect status(tab) == "After turn 6 of 7"
  for key in ["right", "right"] { tab.press(key) }
  expect status(tab) == "Moon to move" and tab.count(css(".commanded")) > 0
}

test "the computer replies without disturbing the view, whichever tab saves its move" {
  tab = open_match(Record { ..only(match_a, 7), rival: :computer(:courtier, :moon) })
  if each(false, true) { _ = open_tab("/") }
  pick_turn(tab, 2)
  board = drawn_at(tab, "marco")
  wait(5s)
  expect status(tab) == "After turn 2 of 8" and drawn_at(tab, "marco") == board
  tab.click("Return to the present")
  expect status(tab) == "Your move"
}

test "another tab's move returns to the present, which an Undo then doesn't leave" {
  (one, other) = (open_match(only(match_c, 5)), open_tab("/"))
  pick_turn(one, 2)
  pole(other, "nives", "b2")
  expect status(one) == "Sun to move" and chronicle(one).size == 6
  other.click("Undo")
  wait(1s)
  expect status(one) == "Moon to move" and chronicle(one).size == 5
}

test "any other change to the match returns to the present, from either tab" {
  (one, other) = (open_match(match_c), open_tab("/"))
  pick_turn(one, 2)
  changer = if each(true, false) { one } else { other }
  ways: List<List<Text>> = [["Undo"], ["New match", "Deal the masks"], ["Puzzles", "The loan"]]
  for target in ways[each(0..3)] { changer.click(target) }
  wait(1s)
  expect status(one) == status(other) and one.count(css(".look-card")) == 0
}

test "a puzzle can be looked back through, and its match is left alone" {
  tab = open_match(match_c)
  for target in ["Puzzles", "The loan"] { tab.click(target) }
  for guest in ["alba", "bruno", "marco"] { pick(tab, guest) }
  tab.click("Make 2 trades")
  wait(5s)
  tab.click("Back")
  expect status(tab) == "After turn 1 of 2" and drawn_at(tab, "alba") == "306px 321px"
  tab.click("Back")
  expect status(tab) == "The opening" and drawn_at(tab, "alba") == "306px 489px"
  expect tab.texts(css(".look-card button")) == ["Return to the present"]
  tab.click("Back to the match")
  expect status(tab) == "Moon to move" and chronicle(tab).size == 7
}

test "on a phone, picking a turn brings the board into sight, with the turn's number" {
  (width, height) = each((390, 800), (844, 390))
  tab = open_match(match_a)
  tab.resize(width, height)
  pick_turn(tab, 1)
  wait(1s)
  for part in [".board", "h2[role=status]"] {
    expect 0.0 <= tab.bounding_box(css(part)).y < F64(height - 30)
  }
}

// Whether the chronicle shows the whole of the turn that's on the board. A list scrolls by whole
// pixels, so its last row may be cut by a fraction of one.
fn is_turn_in_view(tab: BrowserTab) -> Bool {
  list = tab.bounding_box(css(".chronicle ol"))
  row = tab.bounding_box(css(".chronicle [aria-current=true]"))
  row.y > list.y - 1.0 and row.y + row.height < list.y + list.height + 1.0
}

test "the turn that's shown stays in view in the chronicle, and the board stays in sight" {
  set_time_limit(120s)
  (width, height) = each((1366, 768), (1024, 700), (844, 390), (390, 800))
  tab = open_match(match_a)
  tab.resize(width, height)
  wait(1s)
  tab.click("See where it turned")
  wait(1s)
  board = tab.bounding_box(css(".board"))
  expect is_turn_in_view(tab) and board.y >= 0.0 and board.y + board.height <= F64(height)

  // Back to the first turn, and then forward to the present.
  for key in List.filled(5, "left") + List.filled(13, "right") {
    tab.press(key)
    expect is_turn_in_view(tab) and tab.bounding_box(css(".board")) == board
  }

  expect status(tab) == "Moon wins!"
}

test "the computer's reply doesn't push the turn that's shown out of view" {
  set_time_limit(120s)
  tab = open_match(Record { ..only(match_a, 13), rival: :computer(:gondolier, :moon) })
  tab.resize(1366, 768)
  for _ in 0..each(6, 7, 8) { tab.press("left") }
  expect chronicle(tab).size == 13
  wait(3s)
  expect chronicle(tab).size == 14 and is_turn_in_view(tab)
}

test "in the present, a chronicle that's been scrolled stays where it was put when a turn comes" {
  tab = open_match(only(match_a, 12))
  tab.resize(1366, 657)
  tab.scroll_by(css(".chronicle ol"), 0.0, 2000.0)
  first_turn = tab.bounding_box(css(".chronicle li:last-child"))
  pole(tab, "livia", "d3")
  expect chronicle(tab).size == 13 and not is_turn_in_view(tab)
  expect (tab.bounding_box(css(".chronicle li:last-child")).y - first_turn.y).abs() < 1.0
}
