// Picking a guest to pole: the lit squares, her card and the guards' signs. Waiting is here too.
import random
import test_tabs { css, open_tab, wait }
import ./cases { blocked_arch }
import ./helpers { played_at_random, played_at_random_until, written_move }
import ./record { Record }
import ./setup { opening }
import ./visitor { chronicle, make_move, open_match, pick, players, pole, status }

with test_tabs

test "picking a guest shows where her mask can go, and picking her again lets go" {
  tab = open_tab("/")
  pick(tab, "bruno")
  expect tab.texts(css(".destination")) == ["a3", "c3", "d4"]
  pick(tab, "bruno")
  expect tab.count(css(".destination")) == 0
}

test "a rival's gondola can't be poled" {
  tab = open_tab("/")
  pick(tab, "livia")
  expect tab.count(css(".destination")) == 0
}

test "a rival's guest can be looked at, with the squares that he could reach" {
  tab = open_tab("/")
  pick(tab, "marco")
  expect tab.count(css(".threat")) == 3 and tab.count(css(".trade-badge")) == 0
  expect tab.texts(css(".guest-card p")) == ["Your rival moves this gondola."]
}

test "a mask's diagram has a square for each of its strokes" {
  tab = open_tab("/")
  pick(tab, "dario")
  expect tab.count(css(".guest-card .reached")) == 3
  for x in [-24, -4, 16] {
    expect tab.count(css(".guest-card .reached[x='{x}'][y='-14']")) == 1
  }
}

test "a square at the bridge shows what its guard will say" {
  tab = open_tab("/")
  pick(tab, "bruno")
  expect tab.attribute(css(".guard-sign"), "title") == "The guard admits this mask"
}

test "what a guard will say can be read without a mouse" {
  tab = open_tab("/")
  tab.press_in(css("#guest-bruno"), "enter")
  tab.focus("Pole to d4")
  wait(1s)
  expect tab.screen().contains("The guard admits this mask")
}

test "whatever hovering would say is on the guest's card too, all through a match" {
  set_time_limit(120s)
  var rng = random.new(3), warnings = Set<Text>()
  turns = played_at_random(edit rng, opening(0)).turns
  for at, turn in turns {
    :pole(guest, _) = turn.move else continue
    tab = open_match(Record { rival: :friend, moves: turns[..at].map(it => it.move) })
    pick(tab, guest.name)
    at_bridge = turn.before.destinations(guest).filter(square => square.row == 3)
    expect tab.count(css("main [title]")) == at_bridge.size
    sentences = tab.texts(css(".guest-card p")).join("").split('.').list().map(part => Text(part))
    for square in at_bridge {
      tip = tab.attribute(css("[aria-label='Pole to {square.title()}'] [title]"), "title") else ""
      expect sentences.filter(sentence => sentence.contains(square.title())) is [sentence]
        and sentence.contains(tip)
      warnings.add(tip)
    }

    tab.close()
  }

  expect warnings.size == 2
}

test "a gondola at the wrong arch is warned, and then told why it's stuck" {
  tab = open_match(Record { rival: :friend })
  pole(tab, "alba", "a3")
  pole(tab, "livia", "f2")
  pick(tab, "alba")
  expect tab.attribute(css(".guard-sign"), "title") == "The guard bars this mask"
  pick(tab, "alba")
  pole(tab, "alba", "a4")
  pole(tab, "livia", "f3")
  pick(tab, "alba")
  expect tab.texts(css(".guest-card p"))
    == ["This guard admits only Moon masks. Nobody near is free to trade."]
}

test "a gondola that's hemmed in has no lit square, and its card says so" {
  tab = open_tab("/")
  pick(tab, "chiara")
  expect tab.count(css(".destination")) == 0
  expect tab.texts(css(".guest-card p"))
    == ["This gondola is hemmed in. Pick a pink badge to plan a trade."]
}

test "a gondola at a blocked arch is told so, and passes once the far side is clear" {
  tab = open_match(blocked_arch)
  expect players(tab) == ["First player", "Second player"]
  pick(tab, "orso")
  expect tab.has_text(css(".guest-card"), "The far side of the arch is blocked.")
  make_move(tab, written_move("Bruno f7"))
  expect chronicle(tab)[0]
    == "Sun poles Bruno to the ball. Orso passes under the bridge. Bruno scores for Sun!"
}

// A match between friends that has come to a turn in which the house to move is stuck.
fn stuck_match() -> Record {
  played_at_random_until(Record { rival: :friend }, it => it.replay().position.allows(:wait))
}

test "a house that can't move is told so, and waits" {
  record = stuck_match()
  house = record.replay().position.turn
  tab = open_match(record)
  expect tab.is_visible("You can neither pole nor trade.")
  tab.click("Wait a turn")
  wait(1s)
  expect chronicle(tab)[0] == "{house.title} can't move, and waits."
  expect status(tab) == "{house.rival().title} to move"
}
