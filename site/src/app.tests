import test_tabs { css, open_tab, wait }
import ./helpers { played_at_random_until }
import ./record { Record }
import ./visitor { chronicle, drawn_at, open_match, pick, pole, scores, status }

with test_tabs

test "the canal starts with eight guests, each drawn under one mask" {
  tab = open_tab("/")
  expect tab.count(css("[data-guest]")) == 8 and tab.count(css("[data-mask]")) == 8
  expect drawn_at(tab, "alba") == "82px 759px" and drawn_at(tab, "sun_lion") == "82px 759px"
  expect drawn_at(tab, "orso") == "418px 669px" and drawn_at(tab, "moon_heron") == "418px 669px"
  expect status(tab) == "Your move" and scores(tab) == ["0 of 2", "0 of 2"]
}

test "picking a guest shows where her mask can go, and picking her again lets go" {
  tab = open_tab("/")
  pick(tab, "bruno")
  expect tab.texts(css(".destination")) == ["a3", "c3", "d4"]
  pick(tab, "bruno")
  expect tab.count(css(".destination")) == 0
}

test "a rival's gondola can't be poled" {
  tab = open_tab("/")
  pick(tab, "livia")
  expect tab.count(css(".destination")) == 0
}

test "a gondola stops at the bridge, and then slides under it" {
  tab = open_match(Record { rival: :friend })
  pick(tab, "bruno")
  tab.click("Pole to d4")
  wait(100ms)
  expect drawn_at(tab, "bruno") == "418px 489px"
  wait(1s)
  expect drawn_at(tab, "bruno") == "418px 321px" and status(tab) == "Moon to move"
  expect chronicle(tab) == ["Sun poles Bruno to d4. Bruno passes under the bridge."]
}

// A match between friends that has come to a turn in which the house to move is stuck.
fn stuck_match() -> Record {
  played_at_random_until(Record { rival: :friend }, it => it.replay().position.allows(:wait))
}

test "a house that can't move is told so, and waits" {
  record = stuck_match()
  house = record.replay().position.turn
  tab = open_match(record)
  expect tab.is_visible("You can neither pole nor trade.")
  tab.click("Wait a turn")
  wait(1s)
  expect chronicle(tab)[0] == "{house.title} can't move, and waits."
  expect status(tab) == "{house.rival().title} to move"
}

test "clicking about at random never breaks the page" {
  set_time_limit(240s)
  tab = open_tab("/")
  tab.run_random_steps(60)
  expect tab.count(css("[data-mask]")) == 8
}
