// The move that a hint gives in a match, and the reason for it. hinting.stet asks for it.
import ./moves { legal_moves }
import ./position { Move, Position }
import ./solver { Solver, forward_poles }
import ./story { Effect }
import ./sure_win { Turns, horizon, is_losing, is_slip, only_one_wins, wins_later_too, wins_within }

// How things stand for the house to move. It's lost if every move leaves its rival the winner or
// with a sure win.
pub type Outlook = sure_win(turns: Turns) | lost | open

// Only a match is judged, so a puzzle's hint has no outlook.
pub data Hint { move: Move, outlook: Outlook? = none }

// Of the moves that are equally good by these rules, it prefers the one that's proposed.
pub fn advise(edit solver: Solver, position: Position, proposed: Move?) -> Hint {
  require position.winner() is none
  spec house = position.turn
  claim if succeeds {
    position.is_legal(result.move) and not is_slip(position, result.move)
  }

  // A sure win is announced just when there is one, and the move starts a quickest.
  claim if succeeds {
    (result.outlook is some(:sure_win(_))) == wins_within(position, house, horizon)
  }

  claim if succeeds and result.outlook is some(:sure_win(turns)) {
    wins_within(position.after(result.move), house, turns - 1)
      and not wins_within(position, house, turns - 1)
  }

  // A loss is announced just when no move avoids it, and then no move holds out longer.
  claim if succeeds {
    (result.outlook is some(:lost))
      == every move: Move { not position.is_legal(move) or is_losing(position, move) }
  }

  claim if succeeds and result.outlook is some(:lost) { holds_out_longest(position, result.move) }

  moves = candidates(position, proposed)
  for turns in 0..horizon {
    if solver.first_with(position, moves, position.turn, turns, true) is some(move) {
      proof wins_later_too(position, position.turn, turns + 1, horizon)
      proof only_one_wins(position.after(move), position.turn, turns, horizon)
      return Hint { move, outlook: Outlook.sure_win(turns + 1) }
    }
  }

  if solver.first_with(position, moves, position.turn.rival(), horizon, false) is some(move) {
    return Hint { move, outlook: Outlook.open }
  }

  Hint { move: longest_defense(edit solver, position, moves), outlook: Outlook.lost }
}

// However soon the rival wins after this move, it would win as soon after any other.
spec fn holds_out_longest(position: Position, move: Move) -> Bool {
  every turns in 0..=horizon {
    not wins_within(position.after(move), position.turn.rival(), turns) or every other: Move {
      not position.is_legal(other)
        or wins_within(position.after(other), position.turn.rival(), turns)
    }
  }
}

fn longest_defense(edit solver: Solver, position: Position, moves: [Move]) -> Move {
  proved require moves.size > 0 and every move: Move { moves.has(move) == position.is_legal(move) }
  proved require every move in moves { is_losing(position, move) }
  claim if succeeds {
    position.is_legal(result) and holds_out_longest(position, result)
  }

  rival = position.turn.rival()
  for turns in reverse 0..horizon {
    invariant every later in turns..=horizon {
      every move in moves { wins_within(position.after(move), rival, later) }
    }

    if solver.first_with(position, moves, rival, turns, false) is some(move) {
      prove every sooner in 0..=turns {
        if wins_within(position.after(move), rival, sooner) {
          wins_within(position.after(move), rival, turns)
        }
      } by {
        wins_later_too(position.after(move), rival, sooner, turns)
      }

      return move
    }
  }

  moves[0]
}

// Every legal move, with the likeliest first. Some come twice, and the solver remembers those.
fn candidates(position: Position, proposed: Move?) -> List<Move> {
  proved require position.winner() is none
  claim result.size > 0 and every move: Move { result.has(move) == position.is_legal(move) }

  var moves = forward_poles(position) + legal_moves(position)
  if proposed is some(move) and position.allows(move) { moves.insert(0, move) }
  moves
}

pub fn Hint.reason(self, position: Position) -> Text? {
  (house, rival) = (position.turn.title, position.turn.rival().title)
  match try @outlook {
    :sure_win(1) => "{house} has a sure win: this move wins the match."
    :sure_win(turns) => "{house} has a sure win within {turns} turns, and this starts the quickest."
    :lost => "{rival} has a sure win whatever {house} does. This holds out longest."
    :open => "This {gains(position, @move).join(", ")}, and leaves {rival} no sure win."
  }
}

// What a move does for the house that makes it.
fn gains(position: Position, move: Move) -> List<Text> {
  found = story.effects(position, move).filter_map(effect => gain(position, effect))
  if not found.is_empty() { return found }
  plain: Text = match move {
    :pole(guest, _) if guest.house == position.turn => "brings {guest.title} nearer the ball"
    :pole(_, _) => "keeps {position.turn.title}'s own guests where they are"
    :trade(chain) => "gives {chain[chain.size - 1].title} the {position.mask_of(chain[0]).title()}"
    :wait => "passes the turn"
  }

  [plain]
}

fn gain(position: Position, effect: Effect) -> Text? {
  name = effect.guest.title
  if effect.guest.house != position.turn {
    return if effect.change == :lent { "takes command of {name}" } else { none }
  }

  match effect.change {
    :lent => none
    :regained => "wins back {name}"
    :waved_through | :let_through => "gets {name} past the guard"
    :landed => "lands {name} for {position.turn.title}"
  }
}
