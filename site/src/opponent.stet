// The computer's choice of move. The search proposes one, and a small proved check decides.
import json { Json }
import ./canal { Square }
import ./cast { Guest }
import ./position { Move, Position }
import ./search

pub table Level | title: Str | depth: Int | blur: Int {
  novice        | "Novice"   | 2          | 70
  courtier      | "Courtier" | 4          | 20
  doge          | "Doge"     | 8          | 6
}

pub Level is Json

// The search stops after this many positions, so that nobody waits long for a move.
const budget = 150_000

// Returns none once the match is over.
pub fn choose(position: Position, level: Level, seed: Int) -> Move? {
  claim is_sound(position, result)

  safeguard(position, search.best_move(position, level.depth, level.blur, budget, seed))
}

// A sound choice is a legal move, if there's any. It hands the rival the match only if every legal
// move would.
spec fn is_sound(position: Position, choice: Move?) -> Bool {
  move = choice else return every other: Move { not position.allows(other) }
  is_forced = every other: Move { not position.allows(other) or hands_over(position, other) }
  position.allows(move) and (not hands_over(position, move) or is_forced)
}

// Whether this move would make the rival the winner.
pub fn hands_over(position: Position, move: Move) -> Bool {
  // Trading and waiting land nobody, so they're always safe.
  claim if result { move is :pole(_, _) }

  var next = copy position
  next.play(move) and next.winner() == position.turn.rival()
}

// Keeps the proposed move if it's legal and safe, and otherwise looks for one that is.
fn safeguard(position: Position, proposed: Move?) -> Move? {
  claim is_sound(position, result)

  if proposed is some(move) and position.allows(move) and not hands_over(position, move) {
    return move
  }

  if position.winner() is not none { return none }
  if position.allows(:wait) { return Move.wait }
  if any_trade(position) is some((one, other)) { return Move.trade([one, other]) }
  any_pole(position, must_be_safe: true) else any_pole(position, must_be_safe: false)
}

// Every chain begins with a single trade, so it's enough to try those.
fn any_trade(position: Position) -> (Guest, Guest)? {
  claim if result is some((one, other)) { position.may_begin(one, other) }
  claim if result is none {
    every one: Guest {
      every other: Guest { not position.may_begin(one, other) }
    }
  }

  for one in Guest.all {
    if Guest.all.first_where(other => position.may_begin(one, other)) is some(other) {
      return (one, other)
    }
  }

  none
}

fn any_pole(position: Position, must_be_safe: Bool) -> Move? {
  claim if result is some(move) { is_fit(position, move, must_be_safe) }
  claim if result is none {
    every guest: Guest {
      every to: Square { not is_fit(position, :pole(guest, to), must_be_safe) }
    }
  }

  for guest in Guest.all {
    for to in position.destinations(guest) {
      if is_fit(position, :pole(guest, to), must_be_safe) { return Move.pole(guest, to) }
    }
  }

  none
}

fn is_fit(position: Position, move: Move, must_be_safe: Bool) -> Bool {
  position.allows(move) and not (must_be_safe and hands_over(position, move))
}
