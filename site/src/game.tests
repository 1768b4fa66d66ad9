// The computer's part in a match on the page. Which move it chooses is tested in opponent.tests.
import test_tabs { css, open_tab, wait }
import ./cases { forced_handover }
import ./cast { House }
import ./helpers { played_at_random_until, written_moves }
import ./moves { legal_moves }
import ./opponent { Level }
import ./record { Record }
import ./visitor { chronicle, drawn_at, open_match, pick, saved_match, status }

with test_tabs

test "the computer answers a move, and nothing can be picked meanwhile" {
  tab = open_tab("/")
  pick(tab, "alba")
  tab.click("Pole to a3")
  wait(500ms)
  expect drawn_at(tab, "alba") == "82px 579px" and status(tab) == "The Novice is thinking…"
  pick(tab, "livia")
  expect tab.count(css(".destination")) == 0
  wait(3s)
  expect status(tab) == "Your move"
  expect chronicle(tab) is [reply, "Sun poles Alba to a3."] and reply.starts_with("Moon ")
}

test "the page plays the move that the opponent chooses, at the match's own level" {
  // The three levels each answer this differently.
  level = each(Level.novice, :courtier, :doge)
  kept = Record {
    start: :deal(2),
    rival: :computer(level, :moon),
    seed: 7,
    moves: [:trade([:dario, :orso])],
  }

  choice = opponent.choose(kept.replay().position, level, 7 + 1) else panic("there's a move")
  tab = open_match(kept)
  wait(3s)
  expect saved_match(tab).moves == kept.moves + [choice.move]
}

// A match in which Moon, played by the computer, could land the winning guest for Sun but needn't.
fn tempting_match() -> Record {
  played_at_random_until(Record {}, record => {
    now = record.replay().position
    moves = legal_moves(now)
    fatal = moves.count(move => now.after(move).winner() == House.sun)
    now.turn == :moon and 0 < fatal < moves.size
  })
}

test "on the page, the computer doesn't land your winning guest while it has another move" {
  kept = tempting_match()
  tab = open_match(kept)
  wait(3s)
  replayed = saved_match(tab).replay()
  expect replayed.turns.size == kept.moves.size + 1 and replayed.position.winner() != House.sun
}

test "when every move hands you the match, each rival makes the same one" {
  level = each(Level.gondolier, :novice, :courtier, :doge)
  expect legal_moves(forced_handover.replay().position) == written_moves("Dario c7, Dario e7")
  tab = open_match(Record { ..forced_handover, rival: :computer(level, :moon) })
  wait(3s)
  expect saved_match(tab).moves == forced_handover.moves + written_moves("Dario c7")
  expect tab.texts(css(".finale > :is(h2, p)"))
    == ["You win!", "Bruno and Dario open the ball for Sun."]
}
