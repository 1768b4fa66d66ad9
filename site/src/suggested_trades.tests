// "Trades to consider" on the page. Which trades are suggested is tested in planner.tests.
import test_tabs { css, open_tab, wait }
import ./cases { gondolier_wins, match_a, match_b }
import ./helpers { only }
import ./record { Record }
import ./visitor { open_match }

with test_tabs

test "a suggested trade becomes the plan" {
  tab = open_tab("/")
  wait(1s)
  expect tab.texts(css(".ideas strong"))
    == ["Take command of Marco", "Take command of Orso", "Take command of Livia"]
  entry = "Take command of Marco Chiara → Nives → Marco Chiara is lent to Moon."
  tab.click(css(".ideas button", text: entry))
  expect tab.texts(css(".plan li")).last() == "Marco gets the Sun Jester"
}

test "no trade that loses the match is suggested" {
  tab = open_match(only(match_a, 6))
  wait(1s)
  expect tab.texts(css(".ideas button")) == ["Take command of Orso Nives → Dario → Orso"]
}

test "a suggested trade says whom it lends away" {
  tab = open_match(only(match_b, 6))
  wait(1s)
  expect tab.texts(css(".ideas button"))
    == ["Take command of Orso Dario → Orso Dario is lent to Moon."]
}

test "trades that were suggested for one position are never shown for another" {
  (one, other) = (open_match(only(match_a, 6)), open_tab("/"))
  wait(1s)
  expect one.count(css(".ideas button")) == 1
  changer = if each(true, false) { one } else { other }
  changer.click("Undo")
  wait(1s)
  expect one.texts(css(".ideas")) == other.texts(css(".ideas"))
  expect not one.screen().contains("Nives → Dario → Orso")
}

test "the suggested trades against the Gondolier are those against any other rival" {
  set_time_limit(120s)
  begun = only(gondolier_wins, 4)
  suggested = [begun.rival, :computer(:doge, :moon)].map(rival => {
    tab = open_match(Record { ..begun, rival })
    wait(1s)
    tab.texts(css(".ideas button"))
  })

  expect not suggested[0].is_empty() and suggested[0] == suggested[1]
}
