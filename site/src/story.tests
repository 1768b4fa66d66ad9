import ./helpers { written_move }
import ./setup { opening, written }

test "a plain pole has nothing more to tell" {
  expect tell(opening(0), written_move("Alba a3")) == "Sun poles Alba to a3."
}

test "a trade tells who changes sides, and who gets past the guards" {
  position = written(
    "c4 sun_lion, d3 moon_fox, b1 sun_jester, a1 sun_heron, d4 moon_lion, f1 sun_fox, e1 moon_jester, d1 moon_heron"
  )
  expect tell(position, :trade([:alba, :livia]))
    == "Sun trades Alba → Livia. Alba now obeys Moon. Livia now obeys Sun. Alba passes under the bridge. Livia passes under the bridge."
  expect tell(position, :trade([:alba, :bruno]))
    == "Sun trades Alba → Bruno. Alba now obeys Moon. Bruno obeys Sun again. Alba passes under the bridge."
}

test "a landing is credited to the face" {
  position = written(
    "c6 moon_lion, d3 sun_fox, b1 sun_jester, a1 sun_heron, d2 sun_lion, f1 moon_fox, e1 moon_jester, d1 moon_heron",
    turn: :moon,
  )
  expect tell(position, written_move("Alba c7"))
    == "Moon poles Alba to the ball. Alba scores for Sun!"
}

test "a jam is explained" {
  position = written(
    "a3 sun_lion, b4 sun_fox, c4 sun_jester, a7 sun_heron, d4 moon_lion, e4 moon_fox, f4 moon_jester, a7 moon_heron"
  )
  expect tell(position, written_move("Alba a4"))
    .starts_with("Sun poles Alba to a4. The canal is jammed, so the guards let Alba by.")
}
