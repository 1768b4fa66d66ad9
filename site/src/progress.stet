// All that the browser keeps between visits.
import json { Json }
import ./cast { House }
import ./puzzles { Puzzle }
import ./record { Record }

// A puzzle is played on top of the match, which is still there when the puzzle is put away.
pub data Progress is Json {
  ongoing: Record = Record {},
  attempt: Record? = none,
  solved: List<Puzzle> = [],
}

pub fn Progress.current(self) -> Record { @attempt else @ongoing }

// Makes this the current record.
pub fn Progress.put(edit self, record: Record) {
  puzzle = record.puzzle() else {
    (@ongoing, @attempt) = (record, none)
    return
  }

  @attempt = record
  is_solved = record.replay().position.winner() == House.sun
  if is_solved and not @solved.has(puzzle) { @solved.push(puzzle) }
}
