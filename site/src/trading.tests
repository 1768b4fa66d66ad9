// Planning and making trades on the page.
import test_tabs { css, open_tab, wait }
import ./record { Record }
import ./visitor { chronicle, drawn_at, open_match, pick, pole, status }

with test_tabs

test "a chain is planned, shown, and only made once it's confirmed" {
  tab = open_match(Record { rival: :friend })
  pick(tab, "bruno")
  tab.click("Pass the mask to Orso, in 2 trades")
  expect tab.texts(css(".plan li"))
    == ["Bruno gets the Sun Jester", "Chiara gets the Moon Heron", "Orso gets the Sun Fox"]
  expect tab.texts(css(".plan p")) == ["Chiara now obeys Moon. Orso now obeys Sun."]
  expect drawn_at(tab, "sun_fox") == drawn_at(tab, "orso") and tab.count(css(".ribbon")) == 2
  expect chronicle(tab).is_empty() and tab.is_focused("Make 2 trades")

  tab.click("Make 2 trades")
  wait(2s)
  expect status(tab) == "Moon to move" and tab.count(css(".bow")) == 3
  expect drawn_at(tab, "sun_fox") == drawn_at(tab, "orso")
  expect drawn_at(tab, "moon_heron") == drawn_at(tab, "chiara")
  expect drawn_at(tab, "sun_jester") == drawn_at(tab, "bruno")
}

test "canceling a plan puts the masks back" {
  tab = open_tab("/")
  pick(tab, "dario")
  pick(tab, "orso")
  expect drawn_at(tab, "sun_heron") == drawn_at(tab, "orso")
  tab.click("Cancel")
  expect drawn_at(tab, "sun_heron") == drawn_at(tab, "dario") and chronicle(tab).is_empty()
}

test "a plan grows by clicking more guests, and shrinks by clicking those in it" {
  tab = open_tab("/")
  for guest in ["dario", "orso", "chiara", "bruno"] { pick(tab, guest) }
  expect tab.is_visible("Make 3 trades") and tab.texts(css(".trade-number")) == ["1", "2", "3"]
  pick(tab, "bruno")
  expect tab.is_visible("Make 2 trades")
  pick(tab, "orso")
  expect tab.is_visible("Make the trade")
  pick(tab, "dario")
  expect tab.texts(css(".destination")) == ["a3", "c3", "e3"]
}

test "clicking another of your own guests selects her, and doesn't trade" {
  tab = open_tab("/")
  pick(tab, "dario")
  pick(tab, "chiara")
  expect tab.texts(css(".guest-card strong")) == ["Chiara, in the Sun Jester"]
}

test "the page says why a trade isn't allowed" {
  tab = open_match(Record { rival: :friend, moves: [:trade([:dario, :orso])] })
  pick(tab, "dario")
  expect tab.has_text(css(".guest-card"), "Obeys Moon, scores for Sun")
  expect tab.has_text(css(".guest-card"), "tied for a turn") and tab.count(css(".trade-badge")) == 0
  pole(tab, "livia", "f2")
  expect tab.is_visible("You traded last turn, so this time you have to pole.")
  pick(tab, "bruno")
  expect tab.count(css(".trade-badge")) == 0 and tab.count(css(".ideas")) == 0
}

test "a plan is dropped when another tab moves" {
  (one, other) = (open_match(Record { rival: :friend }), open_tab("/"))
  pick(one, "dario")
  pick(one, "orso")
  expect one.is_visible("Make the trade")
  pole(other, "dario", "c3")
  expect not one.is_visible("Make the trade") and status(one) == "Moon to move"
}

test "the button that makes a trade is in the plan's card, off the board and in sight" {
  (width, height) = each((340, 640), (844, 390), (1280, 720))
  tab = open_tab("/")
  tab.resize(width, height)
  for guest in ["dario", "orso"] { pick(tab, guest) }
  button = tab.bounding_box(css(".plan #make-trade"))
  expect not button.overlaps(tab.bounding_box(css(".board")))
  expect button.y + button.height <= F64(height)
}

test "once a plan is made or canceled, the keyboard is back among the gondolas" {
  tab = open_match(Record { rival: :friend })
  for guest in ["dario", "orso"] { pick(tab, guest) }
  tab.press_in(each("Make the trade", "Cancel"), "enter")
  wait(1s)
  tab.press("tab")
  expect tab.is_focused(css("#guest-alba"))
}

test "a badge that starts the chain again doesn't look or read like one that lengthens it" {
  tab = open_tab("/")
  pick(tab, "dario")
  expect tab.count(css(".trade-badge")) > 0 and tab.count(css(".restart")) == 0
  for guest in ["orso", "nives"] { pick(tab, guest) }

  // Chiara and Marco are next to Nives. Alba, Bruno and Livia aren't, so they need a new chain.
  expect tab.count(css(".trade-badge")) == 5 and tab.count(css(".restart")) == 3
  expect tab.count(css(".restart[aria-label^='Start again']")) == 3
  expect tab.is_visible("Pass the mask to Marco, in 3 trades")
  tab.click("Start again, and pass the mask to Bruno, in 1 trade")
  expect tab.texts(css(".plan li")) == ["Dario gets the Sun Fox", "Bruno gets the Sun Heron"]
}
