// The Gondolier's one habit: it rows whoever can get nearest the ball.
import ./cast { Guest }
import ./handover { hands_over, is_fatal, is_sound }
import ./moves { legal_moves }
import ./position { Move, Position }

// Returns none once the match is over.
pub fn habitual_move(position: Position) -> Move? {
  claim (result is none) == (position.winner() is not none)
  claim if result is some(move) { is_habit(position, move) }

  // The habit implies this, and saying so spares opponent.choose a long search for its proof.
  claim is_sound(position, result)

  best = try legal_moves(position).min_by(move => rank(position, move))

  // A longer chain never comes first, since its first trade would be legal by itself.
  prove if best is :trade(chain) { position.is_legal(:trade([chain[0], chain[1]])) }
  prove not is_long_chain(best)
  prove every other: Move {
    other == best or not position.is_legal(other) or prefers(position, best, other)
  } by {
    ranks_follow_habit(position, best, other)
  }

  best
}

// The lowest rank is preferred: poles, and then chains from the shortest. A move that hands over
// the match comes last of all.
fn rank(position: Position, move: Move) -> (Bool, Int, Bool, Int, Int) {
  match move {
    :pole(guest, to) =>
      (hands_over(position, move), -to.row, guest.house != position.turn, Int(guest), to.lane)
    :trade(chain) => (false, chain.size, false, Int(chain[0]), Int(chain[1]))
    :wait => (false, 0, false, 0, 0)
  }
}

proof fn ranks_follow_habit(position: Position, one: Move, other: Move) {
  spec are_rivals = one != other and position.is_legal(one) and position.is_legal(other)
  claim if are_rivals and not is_long_chain(one) and rank(position, one) <= rank(position, other) {
    prefers(position, one, other)
  }

  if (one, other) is (:pole(guest, _), :pole(other_guest, _)) {
    guests_are_alphabetical(guest, other_guest)
  }
}

proof fn guests_are_alphabetical(one: Guest, other: Guest) {
  claim (Int(one) < Int(other)) == (one.title < other.title)
}

spec fn is_long_chain(move: Move) -> Bool { move is :trade(chain) and chain.size > 2 }

// The move is legal, and is preferred to every other that is.
pub spec fn is_habit(position: Position, move: Move) -> Bool {
  position.is_legal(move) and every other: Move {
    other == move or not position.is_legal(other) or prefers(position, move, other)
  }
}

// The habit as README.md gives it. It's kept apart from rank, so that one slip can't change both.
spec fn prefers(position: Position, one: Move, other: Move) -> Bool {
  opaque

  if is_fatal(position, one) != is_fatal(position, other) { return is_fatal(position, other) }
  match (one, other) {
    (:pole(guest, to), :pole(other_guest, other_to)) => {
      if to.row != other_to.row { return to.row > other_to.row }
      if guest.house != other_guest.house { return guest.house == position.turn }
      if guest != other_guest { guest.title < other_guest.title } else { to.lane < other_to.lane }
    }
    (:pole(_, _), _) => true
    (:trade([first, second]), :trade([other_first, other_second])) => if first != other_first {
      first.title < other_first.title
    } else {
      second.title < other_second.title
    }
    (:trade([_, _]), :trade(_)) => true
    else => false
  }
}
