// The signs and diagrams that someone would plan a move by.
import random
import test_tabs { css, open_tab, wait }
import ./cases { match_a, match_b }
import ./helpers { only, played_at_random }
import ./record { Record }
import ./setup { opening }
import ./visitor { open_match, pick, pole }

with test_tabs

test "a mask's diagram has a square for each of its strokes" {
  tab = open_tab("/")
  pick(tab, "dario")
  expect tab.count(css(".guest-card .reached")) == 3
  for x in [-24, -4, 16] {
    expect tab.count(css(".guest-card .reached[x='{x}'][y='-14']")) == 1
  }
}

test "a square at the bridge shows what its guard will say" {
  tab = open_tab("/")
  pick(tab, "bruno")
  expect tab.attribute(css(".guard-sign"), "title") == "The guard admits this mask"
}

test "what a guard will say can be read without a mouse" {
  tab = open_tab("/")
  tab.press_in(css("#guest-bruno"), "enter")
  tab.focus("Pole to d4")
  wait(1s)
  expect tab.screen().contains("The guard admits this mask")
}

test "whatever hovering would say is on the guest's card too, all through a match" {
  set_time_limit(120s)
  var rng = random.new(3), warnings = Set<Text>()
  turns = played_at_random(edit rng, opening(0)).turns
  for at, turn in turns {
    :pole(guest, _) = turn.move else continue
    tab = open_match(Record { rival: :friend, moves: turns[..at].map(it => it.move) })
    pick(tab, guest.name)
    at_bridge = turn.before.destinations(guest).filter(square => square.row == 3)
    expect tab.count(css("main [title]")) == at_bridge.size
    sentences = tab.texts(css(".guest-card p")).join("").split('.').list().map(part => Text(part))
    for square in at_bridge {
      tip = tab.attribute(css("[aria-label='Pole to {square.title()}'] [title]"), "title") else ""
      expect sentences.filter(sentence => sentence.contains(square.title())) is [sentence]
        and sentence.contains(tip)
      warnings.add(tip)
    }

    tab.close()
  }

  expect warnings.size == 2
}

test "a gondola at the wrong arch is warned, and then told why it's stuck" {
  tab = open_match(Record { rival: :friend })
  pole(tab, "alba", "a3")
  pole(tab, "livia", "f2")
  pick(tab, "alba")
  expect tab.attribute(css(".guard-sign"), "title") == "The guard bars this mask"
  pick(tab, "alba")
  pole(tab, "alba", "a4")
  pole(tab, "livia", "f3")
  pick(tab, "alba")
  expect tab.texts(css(".guest-card p"))
    == ["This guard admits only Moon masks. Nobody near is free to trade."]
}

test "the wake runs from where the last gondola was to where it came to rest" {
  tab = open_match(Record { rival: :friend })
  pole(tab, "bruno", "d4")
  expect tab.attribute(css(".wake path"), "d") == "M194 689L418 509V341"
}

test "no trade that loses the match is suggested" {
  tab = open_match(only(match_a, 6))
  wait(1s)
  expect tab.texts(css(".ideas button")) == ["Take command of Orso Nives → Dario → Orso"]
}

test "a suggested trade says whom it lends away" {
  tab = open_match(only(match_b, 6))
  wait(1s)
  expect tab.texts(css(".ideas button"))
    == ["Take command of Orso Dario → Orso Dario is lent to Moon."]
}

test "trades that were suggested for one position are never shown for another" {
  (one, other) = (open_match(only(match_a, 6)), open_tab("/"))
  wait(1s)
  expect one.count(css(".ideas button")) == 1
  changer = if each(true, false) { one } else { other }
  changer.click("Undo")
  wait(1s)
  expect one.texts(css(".ideas")) == other.texts(css(".ideas"))
  expect not one.screen().contains("Nives → Dario → Orso")
}
