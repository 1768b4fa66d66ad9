import ./cases { gondolier_wins, higher_row, no_move, no_pole, own_guest, rows_dario }
import ./cast { House }
import ./helpers { written_move }
import ./opponent
import ./setup { written }

fn chosen(position: Position, seed: Int = 0) -> Move? {
  opponent.choose(position, :gondolier, seed)?.move
}

test "it makes each of its moves in the six worked matches, whatever the seed" (seed: Int) {
  for record in [own_guest, rows_dario, higher_row, no_pole, no_move, gondolier_wins] {
    turns = record.replay().turns
    expect turns.size == record.moves.size
    for turn in turns {
      if not record.is_human(turn.before.turn) {
        expect chosen(turn.before, seed: seed) == turn.move
      }
    }
  }
}

// Moon is to move, and Alba is at the ball. Bruno, in the Moon Fox, could join her at b7 or d7.
fn fox_could_land_bruno(others: Str) -> Position {
  written("a7 moon_heron, c6 moon_fox, {others}", turn: :moon)
}

test "it passes over landing your second guest, for the next pole by its habit" {
  // Chiara could trade, and Livia could reach only row 2.
  position = fox_could_land_bruno(
    "a1 moon_lion, b1 sun_heron, f1 moon_jester, f4 sun_fox, d1 sun_jester, a4 sun_lion"
  )
  expect chosen(position) == written_move("Chiara a3")
}

test "it trades if its only poles would land your second guest" {
  position = fox_could_land_bruno(
    "a1 sun_jester, c3 sun_heron, d4 moon_jester, f4 moon_lion, e3 sun_fox, a4 sun_lion"
  )
  expect chosen(position) == written_move("Livia → Dario")
}

test "if every move lands your second guest, it takes the one furthest to the left" {
  position = fox_could_land_bruno(
    "a1 sun_jester, c1 sun_heron, d4 moon_jester, f4 moon_lion, e1 sun_fox, a4 sun_lion"
  )
  expect chosen(position) == written_move("Bruno b7")
}

test "it lands its own guest ahead of yours, and has no move once it has won" {
  position = written(
    "a1 sun_lion, a6 moon_fox, c1 sun_jester, e1 sun_heron, f7 moon_jester, f4 moon_heron, a4 sun_fox, e6 moon_lion",
    turn: :moon,
  )
  landing = written_move("Orso e7")
  expect chosen(position) == landing and position.after(landing).winner() == House.moon
  expect chosen(position.after(landing)) is none
}
