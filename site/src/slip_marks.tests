// The slips that the page shows once a match is won.
import test_tabs { BrowserTab, css, wait }
import ./cases { match_a, match_b, match_c, match_d, win_thrown_away }
import ./helpers { only, written_move }
import ./record { Record }
import ./visitor { make_move, marked, open_match, pick, pick_turn, scores, status }

with test_tabs

fn open_judged(record: Record) -> BrowserTab {
  tab = open_match(record)
  wait(1s)
  tab
}

test "the chronicle marks each slip, by either house, and only once the match is won" {
  set_time_limit(120s)
  expect marked(open_judged(match_a)) == [7] and marked(open_judged(match_b)) == [8]
  expect marked(open_judged(match_d)).is_empty() and marked(open_judged(match_c)).is_empty()
}

test "the marks come with the winning move, and go when it's undone" {
  tab = open_judged(only(match_b, 12))
  expect marked(tab).is_empty()
  pick(tab, "dario")
  tab.click("Land at e7: Sun scores")
  wait(2s)
  expect marked(tab) == [8]
  tab.click("Undo")
  expect marked(tab).is_empty()
  pick_turn(tab, 7)
  expect tab.count(css(".slip-note, .arrow")) == 0
}

test "the position before a slip names and draws it, and a move that wasn't one" {
  tab = open_judged(match_a)
  pick_turn(tab, 6)
  expect tab.texts(css(".slip-note li")) == [
    "The slip: Sun trades Nives → Dario. That left Moon with a sure win.",
    "Instead: Sun trades Nives → Dario → Orso.",
  ]

  // Nives is on d1, Dario on c2 and Orso on b3.
  expect tab.attribute(css(".arrow.slip .shaft"), "points") == "418,759 306,669"
  expect tab.attribute(css(".arrow.better .shaft"), "points") == "418,759 306,669 194,579"
  tab.click(each("Back", "Forward"))
  expect tab.count(css(".slip-note, .arrow")) == 0
}

test "a pole that's a slip is drawn from its gondola to its square" {
  tab = open_judged(match_b)
  pick_turn(tab, 7)
  expect tab.texts(css(".slip-note li"))[0]
    == "The slip: Moon poles Marco to the ball. That left Sun with a sure win."
  expect tab.attribute(css(".arrow.slip .shaft"), "points") == "306,321 530,160"
}

test "a slip that makes the rival the winner says so, with the winning move that was missed" {
  tab = open_match(only(win_thrown_away, 10))
  make_move(tab, written_move("Orso d7"))
  expect status(tab) == "Moon wins!" and marked(tab) == [7, 9, 10, 11]
  tab.click("See where it turned")
  expect status(tab) == "After turn 10 of 11"
  expect tab.texts(css(".slip-note li")) == [
    "The slip: Sun poles Orso to the ball. That made Moon the winner.",
    "Instead: Sun poles Bruno to the ball.",
  ]
}

test "no turn of a puzzle is marked, even one that throws it away" {
  tab = open_judged(Record { start: :puzzle(:right_guest), moves: [written_move("Livia d7")] })
  expect scores(tab) == ["1 of 2", "2 of 2"] and marked(tab).is_empty()
  tab.click("Back")
  expect status(tab) == "The opening" and tab.count(css(".slip-note, .arrow")) == 0
}
