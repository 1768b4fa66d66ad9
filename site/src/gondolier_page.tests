// Playing against the Gondolier on the page.
import test_tabs { BrowserTab, css, wait }
import ./cases { gondolier_wins, higher_row, no_move, no_pole, own_guest, rows_dario }
import ./helpers { only }
import ./record { Record }
import ./visitor {
  chronicle, make_move, marked, open_match, pick_turn, players, saved_match, scores, status,
}

with test_tabs

// Makes the person's moves from the deal onward, and leaves the Gondolier to make its own.
fn play_through(record: Record) -> BrowserTab {
  tab = open_match(only(record, 0))
  wait(3s)
  for turn in record.replay().turns {
    if not record.is_human(turn.before.turn) { continue }
    make_move(tab, turn.move)
    wait(3s)
  }

  tab
}

test "it answers by its habit, as either house" {
  set_time_limit(240s)
  record = each(own_guest, higher_row, no_pole, no_move)
  tab = play_through(record)
  expect saved_match(tab) == record and status(tab) == "Your move"
  if record == no_move { expect chronicle(tab)[0] == "Sun can't move, and waits." }
}

test "it lands your first guest, and does so again after Undo and a reload" {
  set_time_limit(120s)
  tab = play_through(rows_dario)
  expect saved_match(tab) == rows_dario and scores(tab) == ["1 of 2", "0 of 2"]
  expect chronicle(tab)[2] == "Moon poles Dario to a4. Dario passes under the bridge."

  tab.click("Undo")
  tab.reload()
  expect chronicle(tab).size == 2 and scores(tab) == ["0 of 2", "0 of 2"]
  make_move(tab, rows_dario.moves[2])
  wait(3s)
  expect saved_match(tab) == rows_dario and scores(tab) == ["1 of 2", "0 of 2"]
}

test "the finale names it, its slip is marked like yours, and Play again keeps it" {
  set_time_limit(120s)
  tab = play_through(gondolier_wins)
  expect saved_match(tab) == gondolier_wins and marked(tab) == [10, 11]
  expect tab.texts(css(".finale h2")) == ["The Gondolier wins"]

  tab.click("Play again")
  expect players(tab) == ["You", "The Gondolier"] and chronicle(tab).is_empty()
  tab.click("New match")
  expect tab.is_checked("The Gondolier") and tab.is_checked("Sun")
}

test "playing on from before its slip, it makes the same move, and a hint finds the win" {
  set_time_limit(120s)
  tab = open_match(gondolier_wins)
  pick_turn(tab, 9)
  tab.click("Play on from here")
  wait(3s)
  expect saved_match(tab) == only(gondolier_wins, 10)
  tab.click("Hint")
  wait(1s)
  expect tab.has_text(css(".hint"), "sure win")
}
