import ./helpers { written_move }
import ./setup { opening, written }

fn where_is(position: Position, guest: Guest) -> Text { position.square_of(guest).title() }

test "a lent guest obeys the rival, and moves as her new mask does" {
  start = opening(0)
  expect start.allows(written_move("Dario a3")) and not start.allows(written_move("Orso f3"))

  lent = start.after(:trade([:chiara, :orso]))
  expect lent.mask_of(:chiara) == :moon_heron and lent.mask_of(:orso) == :sun_jester
  expect lent.turn == :moon
  expect lent.allows(written_move("Chiara a2")) and not lent.allows(written_move("Orso d3"))
}

test "a chain carries the first mask to the end, and moves the others back by one" {
  next = opening(0).after(:trade([:bruno, :dario, :orso, :marco]))
  expect [Guest.bruno, :dario, :orso, :marco].map(guest => next.mask_of(guest))
    == [:sun_heron, :moon_heron, :moon_fox, :sun_fox]
}

test "a chain starts from your own mask, and has from one to three links between neighbors" {
  start = opening(0)
  expect not start.allows(:trade([:orso, :dario]))
  expect not start.allows(:trade([])) and not start.allows(:trade([:dario]))
  expect not start.allows(:trade([:bruno, :orso]))
  expect not start.allows(:trade([:dario, :orso, :dario]))
  expect not start.allows(:trade([:alba, :bruno, :dario, :orso, :marco]))
}

test "masks that were just traded are tied for a turn, and nobody trades twice running" {
  tied = opening(0).after(:trade([:dario, :orso]))
  expect not tied.allows(:trade([:dario, :bruno])) and not tied.allows(:trade([:marco, :orso]))
  expect tied.allows(:trade([:marco, :livia]))

  resting = tied.after(written_move("Livia f2"))
  expect not resting.allows(:trade([:alba, :bruno]))
  rested = resting.after(written_move("Alba a2")).after(written_move("Livia f3"))
  expect rested.allows(:trade([:orso, :dario]))
}

const at_the_gate = "c3 sun_lion, a1 sun_fox, b1 sun_jester, e3 sun_heron, d3 moon_lion, f1 moon_fox, e1 moon_jester, d1 moon_heron"

test "a guard admits his own house's masks, and no others" {
  start = written(at_the_gate)
  expect where_is(start.after(written_move("Alba c4")), :alba) == "c4"
  expect where_is(start.after(written_move("Dario e4")), :dario) == "e5"
}

test "lending a guest gets her past the rival's guard" {
  waiting = written(at_the_gate).after(written_move("Alba c4")).after(written_move("Livia d4"))
  lent = waiting.after(:trade([:alba, :livia]))
  expect where_is(lent, :alba) == "c5" and lent.commander_of(:alba) == :moon
  expect where_is(lent, :livia) == "d5" and lent.commander_of(:livia) == :sun
}

test "a gondola that the guard would admit waits until the far side is clear" {
  start = written(
    "e3 sun_lion, e5 sun_fox, b1 sun_jester, a1 sun_heron, d1 moon_lion, f1 moon_fox, e1 moon_jester, c1 moon_heron"
  )
  waiting = start.after(written_move("Alba e4")).after(written_move("Livia d2"))
  expect where_is(waiting, :alba) == "e4"
  expect where_is(waiting.after(written_move("Bruno d6")), :alba) == "e5"
}

test "when nothing in the canal can be poled, the guards let everyone through" {
  start = written(
    "a3 sun_lion, b4 sun_fox, c4 sun_jester, a7 sun_heron, d4 moon_lion, e4 moon_fox, f4 moon_jester, a7 moon_heron"
  )
  next = start.after(written_move("Alba a4"))
  expect Guest.all.map(guest => where_is(next, guest)).join(" ") == "a5 b5 c5 a7 d5 e5 f5 a7"
}

test "a house has to move if it can, even to land the guest who wins for its rival" {
  start = written(
    "a7 sun_lion, a6 moon_jester, a1 sun_jester, c1 sun_heron, d4 moon_lion, f4 moon_fox, e1 sun_fox, a7 moon_heron",
    turn: :moon,
  )
  expect not start.allows(:wait)
  over = start.after(written_move("Bruno a7"))
  expect over.winner() == House.sun
  expect not over.allows(written_move("Chiara a2")) and not over.allows(:wait)
}

test "a house that can neither pole nor trade waits" {
  start = written(
    "a7 sun_lion, a4 sun_fox, c4 sun_jester, a1 moon_lion, f7 sun_heron, f1 moon_fox, e1 moon_jester, c1 moon_heron"
  )
  expect start.after(:wait).turn == :moon
}
