// Endgames that each teach one idea. Sun moves first, and can win within `turns` of its own turns.
import json { Json }
import ./position { Position }
import ./setup

pub table Puzzle | title: Str         | turns: Int {
  right_guest    | "The right guest"  | 1
  win_her_back   | "Win her back"     | 2
  long_ribbon    | "A long ribbon"    | 2
  loan           | "The loan"         | 2
  lions_share    | "The Lion's share" | 3
  no_way_out     | "No way out"       | 3
  last_dance     | "The last dance"   | 4
}

pub Puzzle is Json

pub table clue(puzzle: Puzzle) -> Str {
  :right_guest  => "Two of your masks could reach the ball. Look at the faces beneath them."
  :win_her_back => "Alba is a stroke from the ball, but she wears a Moon mask."
  :long_ribbon  => "A mask can pass through three trades in one turn. Chiara needs a fast one."
  :loan         => "Moon's guard will never admit Alba in your colors. Let Moon do the rowing."
  :lions_share  => "A trade can change how a guest moves, without changing whom he obeys."
  :no_way_out   => "A house that can move has to. Leave Moon with nothing but Alba."
  :last_dance   => "Lend a guest, and let Moon find that every way to stop her is too slow."
}

// These are the squares and masks of Alba, Bruno, Chiara and Dario, and then of Moon's guests.
table seats(puzzle: Puzzle) -> Str {
  :right_guest  => "b7 sun_fox, c5 sun_lion, a2 moon_jester, b4 sun_heron, d6 sun_jester, e7 moon_fox, e4 moon_lion, f2 moon_heron"
  :win_her_back => "c6 moon_jester, c2 moon_lion, b4 sun_lion, c7 sun_fox, f1 moon_heron, d1 sun_heron, e7 moon_fox, d5 sun_jester"
  :long_ribbon  => "d7 sun_fox, c1 sun_lion, e4 moon_heron, b3 moon_jester, d3 moon_lion, f3 sun_jester, d4 moon_fox, d2 sun_heron"
  :loan         => "c4 sun_jester, d4 moon_heron, f7 sun_fox, b4 sun_heron, f4 moon_lion, d3 moon_jester, e6 sun_lion, b7 moon_fox"
  :lions_share  => "a1 sun_jester, e2 sun_heron, f7 sun_fox, c2 sun_lion, f1 moon_jester, d1 moon_fox, a5 moon_heron, d2 moon_lion"
  :no_way_out   => "c6 moon_lion, b4 sun_heron, b7 sun_fox, e4 moon_fox, d3 moon_heron, b2 sun_jester, a7 moon_jester, d5 sun_lion"
  :last_dance   => "c4 sun_jester, d3 moon_lion, a7 moon_jester, a4 sun_fox, d5 sun_lion, b6 sun_heron, e4 moon_heron, f4 moon_fox"
}

pub fn Puzzle.position(self) -> Position { setup.written(seats(self)) }

pub fn Puzzle.next(self) -> Puzzle? { Puzzle.all.get(Int(self) + 1) }
