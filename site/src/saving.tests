// What's kept in the browser, and what's saved when another tab has got there first.
import json
import test_tabs { css, open_tab, wait }
import ./helpers { written_moves }
import ./moves { legal_moves }
import ./opponent
import ./puzzles { Puzzle }
import ./record { Record }
import ./visitor {
  chronicle, drawn_at, open_match, pick, players, pole, save_unheard, saved_match, saved_progress,
  status,
}

with test_tabs

test "a match outlasts a reload, even in the middle of a move" {
  tab = open_tab("/")
  pick(tab, "alba")
  tab.click("Pole to a3")
  tab.reload()
  wait(3s)
  expect chronicle(tab).size == 2 and status(tab) == "Your move"
}

test "a save that can't be read gives a fresh match" {
  tab = open_tab("/")
  damaged = each("nonsense", `{"start":{"deal":99}}`, `{"moves":[{"trade":[]}]}`)
  tab.store(:local, "progress", "\{\"ongoing\":{damaged}}")
  tab.reload()
  pole(tab, "alba", "a3")
  expect chronicle(tab).last() == "Sun poles Alba to a3."
}

test "the match goes on when the browser can't save it" {
  tab = open_tab("/")
  tab.set_storage_full(true)
  pole(tab, "alba", "a3")
  wait(3s)
  expect chronicle(tab).size == 2
}

// The text is as the page wrote it before there was a Gondolier.
test "an old save opens against the rival that it had, with all of its turns" {
  (name, title) = each(("novice", "The Novice"), ("courtier", "The Courtier"), ("doge", "The Doge"))
  text = `{"ongoing":{"start":{"deal":16},"rival":{"computer":["LEVEL","sun"]},"seed":639468,"moves":[{"trade":["bruno","dario","orso"]},{"pole":["livia",{"lane":5,"row":1}]},{"pole":["bruno",{"lane":3,"row":3}]}]},"solved":[]}`
  tab = open_tab("/")
  tab.store(:local, "progress", text.replace("LEVEL", name))
  tab.reload()
  expect players(tab) == [title, "You"] and status(tab) == "Your move"
  expect chronicle(tab).size == 3 and chronicle(tab)[1] == "Moon poles Livia to f2."
  tab.click("New match")
  expect tab.is_checked(title) and tab.is_checked("Moon")
}

test "with two tabs open, the computer still moves just once" {
  (one, other) = (open_tab("/"), open_tab("/"))
  pole(one, "alba", "a3")
  wait(5s)
  expect chronicle(one).size == 2 and chronicle(other) == chronicle(one)
}

test "a pole doesn't replace the move that another tab has just made" {
  tab = open_match(Record { rival: :friend })
  theirs = Record { rival: :friend, moves: written_moves("Dario c3") }
  save_unheard(tab, theirs)
  pole(tab, "alba", "a3")
  expect saved_match(tab) == theirs and chronicle(tab) == ["Sun poles Dario to c3."]
}

test "a trade that comes too late leaves the masks where the other tab has them" {
  tab = open_match(Record { rival: :friend })
  pick(tab, "bruno")
  tab.click("Pass the mask to Orso, in 2 trades")
  theirs = Record { rival: :friend, moves: written_moves("Dario c3") }
  save_unheard(tab, theirs)
  tab.click("Make 2 trades")
  wait(2s)
  expect saved_match(tab) == theirs and drawn_at(tab, "sun_fox") == drawn_at(tab, "bruno")
}

test "the computer's reply doesn't replace the match that another tab has just begun" {
  tab = open_match(Record { moves: written_moves("Alba a3") })
  theirs = Record { start: :deal(5), rival: :friend }
  save_unheard(tab, theirs)
  wait(3s)
  expect saved_match(tab) == theirs and chronicle(tab).is_empty()
}

test "Undo doesn't erase moves that it hasn't seen" {
  tab = open_match(Record { rival: :friend, moves: written_moves("Alba a3") })
  theirs = Record { rival: :friend, moves: written_moves("Alba a3, Livia f3, Dario c3") }
  save_unheard(tab, theirs)
  tab.click("Undo")
  wait(1s)
  expect saved_match(tab) == theirs and chronicle(tab).size == 3
}

fn finished_match() -> Record {
  var kept = Record { rival: :friend }
  while legal_moves(kept.replay().position).first() is some(move) { kept = kept.with_move(move) }
  kept
}

test "Play again doesn't erase the next match, if another tab has begun it" {
  tab = open_match(finished_match())
  theirs = Record { rival: :friend, moves: written_moves("Alba a3, Livia f3") }
  save_unheard(tab, theirs)
  tab.click("Play again")
  wait(1s)
  expect saved_match(tab) == theirs and chronicle(tab).size == 2
}

// Sun follows the hints, or else wastes its turn on the first move that's legal.
fn finished_attempt(puzzle: Puzzle, follows_hints: Bool) -> Record {
  var kept = Record { start: :puzzle(puzzle), rival: :computer(:doge, :moon) }
  if not follows_hints { kept = kept.with_move(legal_moves(puzzle.position())[0]) }
  while not kept.is_out_of_turns()
      and opponent.choose(kept.replay().position, :doge, 0) is some(choice) {
    kept = kept.with_move(choice.move)
  }

  kept
}

// Each way to change what's saved, as a record to start from and the things to click.
fn ways_to_save() -> List<(Record, List<Text>)> {
  match_begun = Record { rival: :friend, moves: written_moves("Alba a3") }
  [
    (match_begun, [css("#guest-livia"), "Pole to f3"]),
    (match_begun, [css("#guest-orso"), css("#guest-dario"), "Make the trade"]),
    (match_begun, ["Undo"]),
    (match_begun, ["New match", "Deal the masks"]),
    (match_begun, ["Puzzles", "The loan"]),
    (match_begun, ["Back", "Play on from here", "Drop the later turns"]),
    (finished_match(), ["Back", "Play on from here"]),
    (finished_match(), ["Play again"]),
    (Record { start: :puzzle(:loan) }, ["Back to the match"]),
    (finished_attempt(:win_her_back, follows_hints: false), ["Try again"]),
    (finished_attempt(:right_guest, follows_hints: true), ["Next puzzle"]),
  ]
}

test "a button changes what's saved just when its tab is up to date" {
  set_time_limit(240s)
  (shown, clicks) = ways_to_save()[each(0..ways_to_save().size)]
  tab = open_match(shown)
  is_behind = each(true, false)
  if is_behind {
    ongoing = json.encode(Record { rival: :friend, moves: written_moves("Dario c3") })
    attempt = json.encode(Record { start: :puzzle(:long_ribbon) })
    tab.store(:local, "progress", "\{\"ongoing\":{ongoing},\"attempt\":{attempt}}", is_heard: false)
  }

  before = saved_progress(tab)
  for target in clicks { tab.click(target) }
  wait(1s)
  expect (saved_progress(tab) == before) == is_behind
  if is_behind { expect tab.is_visible("3. A long ribbon") }
}
