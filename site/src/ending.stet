// The proof that every match ends with a winner. Nothing here is built into the page.
import ./bridge { can_be_poled }
import ./canal { Square, ball_row }
import ./cast { Guest }
import ./position { Move, Position }

// A match can't stop without a winner.
pub proof fn play_goes_on(position: Position) {
  require position.winner() is none
  claim any move: Move { position.is_legal(move) }

  if every move: Move { move == :wait or not position.is_legal(move) } {
    prove every guest: Guest {
      every to: Square { not position.is_legal(:pole(guest, to)) }
    }

    prove every chain: List<Guest> { not position.is_legal(:trade(chain)) }
    prove position.is_legal(:wait)
  }
}

// Every legal move lowers a count that's never negative, so no match goes on forever.
pub proof fn every_match_ends(position: Position, move: Move) {
  require position.allows(move)
  claim 0 <= most_turns_left(position.after(move)) < most_turns_left(position)

  next = position.after(move)
  prove every guest: Guest { next.square_of(guest).row >= position.square_of(guest).row }
  if rows_left(next) == rows_left(position) {
    prove every guest: Guest { next.square_of(guest) == position.square_of(guest) }
    prove move is not :pole(_, _)
    if move == :wait {
      prove not has_pole(position)
      prove every guest: Guest {
        bridge.past_guards(position.fleet, position.wardrobe, guest) == position.square_of(guest)
      }

      bridge.never_stuck(
        position.fleet,
        position.wardrobe,
        if position.fleet.has_landed(:alba) { :bruno } else { :alba },
      )
      prove any guest: Guest { can_be_poled(next.fleet, next.wardrobe, guest) }
      prove has_pole(next)
    }
  }
}

// Some gondola gains a row at least every fifth turn.
spec fn most_turns_left(position: Position) -> Int {
  5 * rows_left(position) + most_idle_turns(position)
}

spec fn rows_left(position: Position) -> Int {
  Guest.all.sum(guest => ball_row - position.square_of(guest).row)
}

// How many turns could pass before a gondola moves. The longest run is a wait, a trade by each
// house, and another wait.
spec fn most_idle_turns(position: Position) -> Int {
  if position.has_just_traded and has_pole(position) { return 0 }
  if not position.tied.is_empty() {
    return if position.has_just_traded { 1 } else { 2 }
  }

  if has_pole(position) { 3 } else { 4 }
}

spec fn has_pole(position: Position) -> Bool {
  any guest: Guest {
    position.commander_of(guest) == position.turn
      and can_be_poled(position.fleet, position.wardrobe, guest)
  }
}
