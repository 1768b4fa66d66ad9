// What the board draws, with a whole match that's read back after every turn.
import random
import test_tabs { BrowserTab, css, open_tab, wait }
import ./cast { House }
import ./helpers { played_at_random }
import ./position { Position }
import ./record { Record, Replay }
import ./setup { opening }
import ./visitor { chronicle, drawn_at, make_move, open_match, pick, pole, scores, status }

with test_tabs

test "the canal starts with eight guests, each drawn under one mask" {
  tab = open_tab("/")
  expect tab.count(css("[data-guest]")) == 8 and tab.count(css("[data-mask]")) == 8
  expect drawn_at(tab, "alba") == "82px 759px" and drawn_at(tab, "sun_lion") == "82px 759px"
  expect drawn_at(tab, "orso") == "418px 669px" and drawn_at(tab, "moon_heron") == "418px 669px"
  expect status(tab) == "Your move" and scores(tab) == ["0 of 2", "0 of 2"]
}

test "a gondola stops at the bridge, and then slides under it" {
  tab = open_match(Record { rival: :friend })
  pick(tab, "bruno")
  tab.click("Pole to d4")
  wait(100ms)
  expect drawn_at(tab, "bruno") == "418px 489px"
  wait(1s)
  expect drawn_at(tab, "bruno") == "418px 321px" and status(tab) == "Moon to move"
  expect chronicle(tab) == ["Sun poles Bruno to d4. Bruno passes under the bridge."]
}

test "the wake runs from where the last gondola was to where it came to rest" {
  tab = open_match(Record { rival: :friend })
  pole(tab, "bruno", "d4")
  expect tab.attribute(css(".wake path"), "d") == "M194 689L418 509V341"
}

fn expect_shown(tab: BrowserTab, position: Position) {
  expect tab.count(css("[data-mask]")) == 8
  for guest in Guest.all {
    (square, mask) = (position.square_of(guest), position.mask_of(guest))
    spot = drawn_at(tab, guest.name)
    expect drawn_at(tab, mask.name) == spot
    if square.is_ball() { continue }
    middle = layout.middle_of(square)
    expect spot == "{middle.x}px {middle.y}px"
    expect tab.name_of(css("#guest-{guest.name}"))
      == "{guest.title} of {guest.house.title}, in the {mask.title()}, on {square.title()}"
    is_commanded = mask.house == position.turn and position.winner() is none
    expect (tab.count(css("#guest-{guest.name}.commanded")) == 1) == is_commanded
  }

  landed = Guest.all.filter(guest => position.square_of(guest).is_ball())
  expect scores(tab) == House.all.map(house => "{landed.count(guest => guest.house == house)} of 2")
}

test "every turn shows each mask on its wearer, command by mask and the score by face" {
  set_time_limit(240s)
  tab = open_match(Record { rival: :friend })
  var rng = random.new(30)
  Replay { turns, position } = played_at_random(edit rng, opening(0))
  for turn in turns {
    make_move(tab, turn.move)
    expect_shown(tab, turn.before.after(turn.move))
  }

  // With this seed, guests of both houses land in their rival's masks.
  for house in House.all {
    expect Guest.all.any(
      guest => guest.house == house
        and position.fleet.has_landed(guest)
        and position.commander_of(guest) != house
    )
  }

  expect position.winner() is some(winner) and status(tab) == "{winner.title} wins!"
}

test "a guest keeps her own house's color under a mask of the other's" {
  tab = open_match(Record { rival: :friend, moves: [:trade([:chiara, :orso])] })
  expect drawn_at(tab, "moon_heron") == drawn_at(tab, "chiara")
  expect tab.count(css("[data-mask=moon_heron] .mask.moon")) == 1
  expect tab.count(css("[data-guest=chiara] .sun > :is(.gown, .hull)")) == 2
  expect tab.count(css("[data-guest=orso] .moon > :is(.gown, .hull)")) == 2
}
