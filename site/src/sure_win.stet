// What a sure win and a slip are. Nothing here is built into the page but the horizon: solver.stet
// does the searching, and is proved to agree with these definitions.
import ./cast { House }
import ./position { Move, Position }

// A sure win comes within this many turns, counting both houses' turns and waits.
pub const horizon = 7
pub type Turns = Int where 0 <= it <= horizon

// The house has won, or wins within this many turns however its rival plays.
pub spec fn wins_within(position: Position, house: House, turns: Int) -> Bool {
  decreases max(turns, 0)

  if position.winner() is some(winner) { return winner == house }
  if turns <= 0 { return false }
  if position.turn == house {
    any move: Move {
      position.is_legal(move) and wins_within(position.after(move), house, turns - 1)
    }
  } else {
    every move: Move {
      not position.is_legal(move) or wins_within(position.after(move), house, turns - 1)
    }
  }
}

// The move leaves the rival the winner, or with a sure win.
pub spec fn is_losing(position: Position, move: Move) -> Bool {
  wins_within(position.after(move), position.turn.rival(), horizon)
}

pub spec fn is_slip(position: Position, move: Move) -> Bool {
  is_losing(position, move)
    and any other: Move { position.is_legal(other) and not is_losing(position, other) }
}

// The house to move has a sure win, and after this move it has none.
pub spec fn gives_up_win(position: Position, move: Move) -> Bool {
  wins_within(position, position.turn, horizon)
    and not wins_within(position.after(move), position.turn, horizon)
}

// More time never spoils a win.
pub proof fn wins_later_too(position: Position, house: House, turns: Turns, more: Turns) {
  require wins_within(position, house, turns) and turns <= more
  claim wins_within(position, house, more)
  decreases turns

  if position.winner() is none {
    prove every move: Move {
      if position.is_legal(move) and wins_within(position.after(move), house, turns - 1) {
        wins_within(position.after(move), house, more - 1)
      }
    } by {
      wins_later_too(position.after(move), house, turns - 1, more - 1)
    }
  }
}

// The houses never both have a sure win.
pub proof fn only_one_wins(position: Position, house: House, turns: Turns, rival_turns: Turns) {
  require wins_within(position, house, turns)
  claim not wins_within(position, house.rival(), rival_turns)
  decreases turns

  if position.winner() is none and rival_turns > 0 {
    prove every move: Move {
      if position.is_legal(move) and wins_within(position.after(move), house, turns - 1) {
        not wins_within(position.after(move), house.rival(), rival_turns - 1)
      }
    } by {
      only_one_wins(position.after(move), house, turns - 1, rival_turns - 1)
    }
  }
}
