// All that the browser keeps between visits, and each way in which that can change.
import json { Json }
import ./cast { House }
import ./handover { is_sound }
import ./opponent { Choice }
import ./position { Move }
import ./puzzles { Puzzle }
import ./record { Record, Rival, Start }

// A puzzle is played on top of the match, which is still there when the puzzle is put away.
pub type Progress {
  pub readonly ongoing: Record = Record {},
  pub readonly attempt: Record? = none,
  pub readonly solved: List<Puzzle> = [],
}
  // Other files can't write these fields, so this covers any change that the page makes to them.
  claim every pub method except [begin, play_on] {
    (@ongoing == old @ongoing or may_follow(old @current(), @ongoing))
      and (@attempt is not some(attempt)
        or @attempt == old @attempt
        or may_follow(old @current(), attempt))
  }

  // The match waits while a puzzle is played, and a puzzle never takes its place.
  claim every pub method {
    @ongoing == old @ongoing or (@attempt is none and @ongoing.start is :deal(_))
  }

  // A puzzle is marked as solved just when it's won in time, and then stays so.
  claim every pub method {
    every puzzle: Puzzle {
      is_won = @attempt is some(attempt) and solves(attempt, puzzle)
      if old @solved.has(puzzle) or (is_won and @attempt != old @attempt) {
        @solved.has(puzzle)
      } else {
        is_won or not @solved.has(puzzle)
      }
    }
  }

pub Progress is Json

// Unless a record is begun afresh or played on from an earlier turn, it's only ever taken back, or
// given one more legal move. If that move is the computer's, it's a sound one.
spec fn may_follow(before: Record, after: Record) -> Bool {
  position = before.replay().position
  before.taken_back() == after or any move: Move {
    after == before.with_move(move)
      and position.is_legal(move)
      and (before.is_human(position.turn) or is_sound(position, move))
  }
}

spec fn solves(attempt: Record, puzzle: Puzzle) -> Bool {
  attempt.start == :puzzle(puzzle)
    and attempt.replay().position.winner() == House.sun
    and attempt.replay().turns.size <= 2 * puzzle.turns
}

pub fn Progress.new() -> Progress { Progress {} }

pub fn Progress.current(self) -> Record { @attempt else @ongoing }

// Starts a match or a puzzle. Here and below, `seen` is the record that the tab was showing.
// Another tab may have changed it since, and then nothing is done.
pub fn Progress.begin(edit self, seen: Record, start: Start, rival: Rival, seed: u32) {
  claim if old @current() == seen {
    @current() == Record { start, rival, seed } and (@attempt is none) == (start is :deal(_))
  } else {
    identical(self, old self)
  }

  if @current() == seen { @put(Record { start, rival, seed }) }
}

pub fn Progress.leave_puzzle(edit self, seen: Record) {
  claim if old @current() == seen { @current() == old @ongoing } else { identical(self, old self) }

  if @current() == seen { @attempt = none }
}

// Makes a person's move.
pub fn Progress.add_move(edit self, seen: Record, move: Move) {
  spec is_fair =
    seen.is_human(seen.replay().position.turn) and seen.replay().position.is_legal(move)
  claim if old @current() == seen and is_fair {
    @current() == seen.with_move(move)
  } else {
    identical(self, old self)
  }

  position = seen.replay().position
  if @current() == seen and seen.is_human(position.turn) and position.allows(move) {
    @put(seen.with_move(move))
  }
}

pub fn Progress.add_reply(edit self, seen: Record, choice: Choice) {
  spec is_due =
    not seen.is_human(choice.position.turn) and choice.position == seen.replay().position
  claim if old @current() == seen and is_due {
    @current() == seen.with_move(choice.move)
  } else {
    identical(self, old self)
  }

  position = seen.replay().position
  if @current() == seen and not seen.is_human(position.turn) and choice.position == position {
    @put(seen.with_move(choice.move))
  }
}

pub fn Progress.take_back(edit self, seen: Record) {
  claim if old @current() == seen and seen.taken_back() is some(earlier) {
    @current() == earlier
  } else {
    identical(self, old self)
  }

  if @current() == seen and seen.taken_back() is some(earlier) { @put(earlier) }
}

// Drops all but the first turns of a match. A puzzle can't be played on like this.
pub fn Progress.play_on(edit self, seen: Record, turn_count: Size) {
  spec is_earlier = seen.start is :deal(_) and turn_count < seen.replay().turns.size
  claim if old @current() == seen and is_earlier {
    @current() == Record { ..seen, moves: seen.moves[..turn_count] } and @attempt is none
  } else {
    identical(self, old self)
  }

  if @current() == seen and seen.puzzle() is none and turn_count < seen.replay().turns.size {
    @put(Record { ..seen, moves: seen.moves[..turn_count] })
  }
}

// Makes this the current record.
fn Progress.put(edit self, record: Record) {
  puzzle = record.puzzle() else {
    (@ongoing, @attempt) = (record, none)
    return
  }

  @attempt = record
  replayed = record.replay()
  is_solved = replayed.position.winner() == House.sun and replayed.turns.size <= 2 * puzzle.turns
  if is_solved and not @solved.has(puzzle) { @solved.push(puzzle) }
}
