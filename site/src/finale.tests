import test_tabs { BrowserTab, css, wait }
import ./cases { match_a, match_b, match_d, match_point }
import ./helpers { only, played_at_random_until, written_move }
import ./record { Record }
import ./slips
import ./solver { Solver }
import ./visitor { chronicle, drawn_at, open_match, pick, scores, status }

with test_tabs

fn land_dario(tab: BrowserTab) {
  pick(tab, "dario")
  tab.click("Land at e7: Sun scores")
  wait(2s)
}

test "landing a second guest wins, and ends the match" {
  tab = open_match(match_point)
  expect scores(tab) == ["1 of 2", "1 of 2"]
  expect drawn_at(tab, "bruno") == "112px 86px" and drawn_at(tab, "marco") == "612px 86px"
  land_dario(tab)
  expect status(tab) == "Sun wins!" and scores(tab) == ["2 of 2", "1 of 2"]
  expect tab.is_visible("Bruno and Dario open the ball for Sun.") and tab.is_disabled("Hint")
  expect drawn_at(tab, "dario") == "224px 86px" and tab.count(css(".commanded")) == 0

  tab.click("Play again")
  expect status(tab) == "Sun to move" and scores(tab) == ["0 of 2", "0 of 2"]
}

test "the finale is in sight, and covers none of the board" {
  (width, height) = each((340, 640), (844, 390), (1280, 720))
  tab = open_match(only(match_b, 12))
  tab.resize(width, height)
  land_dario(tab)
  card = tab.bounding_box(css(".finale"))
  expect not card.overlaps(tab.bounding_box(css(".board")))
  expect card.y >= 0.0 and tab.bounding_box("Play again").y < F64(height - 20)
}

test "the finale can be put away and brought back, and comes afresh with the next win" {
  tab = open_match(match_b)
  tab.click("Put away")
  for target in ["Back", "Forward"] { tab.click(target) }
  expect tab.count(css(".finale")) == 0 and status(tab) == "Sun wins!"
  tab.click("Show the result")
  expect tab.is_visible("Play again")

  for target in ["Put away", "Undo"] { tab.click(target) }
  land_dario(tab)
  expect tab.is_visible("Play again")
}

test "the finale leads to the position before the loser's slip" {
  tab = open_match(match_a)
  wait(1s)
  tab.click("See where it turned")
  expect status(tab) == "After turn 6 of 14" and scores(tab) == ["1 of 2", "0 of 2"]
  expect drawn_at(tab, "marco") == "306px 321px" and drawn_at(tab, "bruno") == "112px 86px"
  expect tab.count(css(".slip-note")) == 1
}

test "the finale says when the loser made no slip" {
  tab = open_match(match_d)
  wait(1s)
  expect tab.is_visible("Sun made no slip.") and not tab.is_visible("See where it turned")
}

test "a puzzle's finale says nothing of slips" {
  tab = open_match(Record { start: :puzzle(:right_guest), moves: [written_move("Livia d7")] })
  wait(1s)
  expect tab.texts(css(".finale .row")) == ["Try again"]
}

// A random match in which the loser slips more than once, and the winner slips too.
fn seesaw() -> Record {
  played_at_random_until(Record { rival: :friend }, record => {
    winner = record.replay().position.winner() else return false
    var solver = Solver()
    judged = slips.find_slips(edit solver, record.replay().turns)
    judged.last_slip_by(winner) is not none and judged.better.count(it => it is not none) >= 3
  })
}

test "when both houses slipped, it's the loser's last slip that's shown" {
  set_time_limit(120s)
  record = seesaw()
  loser = (record.replay().position.winner() else panic("it's over")).rival()
  tab = open_match(record)
  wait(1s)
  marks = chronicle(tab).reversed().map(entry => entry.starts_with("Slip {loser.title}"))
  expect marks.count(is_marked => is_marked) >= 2
  tab.click("See where it turned")
  last = marks.find_last_where(is_marked => is_marked) else panic("there are two")
  expect status(tab) == "After turn {last} of {marks.size}"
}

test "a double click between the past and the finale can't erase any turns" {
  (width, height) = each((390, 800), (844, 390), (1280, 720))
  tab = open_match(match_a)
  tab.resize(width, height)
  wait(1s)
  tab.double_click("See where it turned")
  tab.click("Back")
  tab.double_click("Return to the present")
  expect chronicle(tab).size == 14
}
