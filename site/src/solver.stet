// Finds out for certain whether a house can force a win. Unlike search.stet, it never guesses.
import ./cast { Guest, House }
import ./ending { play_goes_on }
import ./moves { legal_moves, poles }
import ./position { Move, Position }
import ./sure_win { Turns, wins_within }

data Question { position: Position, house: House, turns: Turns }

// A solver stops with this when it has used its allowance. It keeps what it has found out, so the
// same call gets further once it has been given more.
pub data Paused {}

// The allowance counts new questions, and none means that there's no limit.
pub type Solver { known: Map<Question, Bool> = Map(), allowance: Size? = none }
  claim every question, answer in @known {
    answer == wins_within(question.position, question.house, question.turns)
  }

pub fn Solver.new() -> Solver { Solver {} }

pub fn Solver.allow(edit self, questions: Size) { @allowance = questions }

pub fn Solver.wins(edit self, position: Position, house: House, turns: Turns) -> Bool {
  claim if succeeds { result == wins_within(position, house, turns) }
  claim never panics except ["deep recursion"]

  if position.winner() is some(winner) { return winner == house }
  if poles_needed(position, house) > turns {
    proof needs_its_poles(position, house, turns)
    return false
  }

  // The last two turns are quicker to search than to look up.
  if turns <= 2 { return @search(position, house, turns) }
  question = Question { position, house, turns }
  if @known.get(question) is some(answer) { return answer }
  if @allowance is some(left) { @allowance = Size.of(left - 1) else fail Paused {} }
  found = @search(position, house, turns)
  @known[question] = found
  found
}

// The house to move needs just one move that gets the answer that it wants.
fn Solver.search(edit self, position: Position, house: House, turns: Turns) -> Bool {
  proved require position.winner() is none and turns > 0
  claim if succeeds { result == wins_within(position, house, turns) }
  claim never panics except ["deep recursion"]

  wanted = position.turn == house

  // A pole usually settles it, and then the chains needn't be listed.
  if @first_with(position, forward_poles(position), house, turns - 1, wanted) is not none {
    return wanted
  }

  // With no turn to spare, only a pole could have won.
  if wanted and poles_needed(position, house) >= turns {
    prove every move: Move {
      if position.is_legal(move) and move is not :pole(_, _) {
        not wins_within(position.after(move), house, turns - 1)
      }
    } by {
      // A trade or a wait uses up a turn, and leaves as many poles to make.
      only_poles_gain(position, house, move)
      needs_its_poles(position.after(move), house, turns - 1)
    }

    return false
  }

  others = legal_moves(position).filter(move => move is not :pole(_, _))
  (@first_with(position, others, house, turns - 1, wanted) is not none) == wanted
}

// The first of these moves after which the house wins within `turns`. If `wins` is false, it's the
// first after which it doesn't.
pub fn Solver.first_with(
  edit self,
  position: Position,
  moves: [Move],
  house: House,
  turns: Turns,
  wins: Bool,
) -> Move? {
  proved require every move in moves { position.is_legal(move) }
  claim never panics except ["deep recursion"]
  claim if succeeds and result is some(move) {
    moves.has(move) and wins_within(position.after(move), house, turns) == wins
  }

  claim if succeeds and result is none {
    every move in moves { wins_within(position.after(move), house, turns) != wins }
  }

  for move in moves {
    if @wins(position.after(move), house, turns) == wins { return move }
  }

  none
}

// A house's own guests come first, and of those the ones who get furthest.
pub fn forward_poles(position: Position) -> List<Move> {
  claim every move: Move {
    result.has(move) == (move is :pole(guest, to) and position.is_pole(guest, to))
  }

  poles(position).sorted_by(move => match move {
    :pole(guest, to) => if guest.house == position.turn { -to.row } else { to.row }
    else => 0
  })
}

// The fewest poles that could take a guest to the ball, with the best of masks. The guards take her
// under the bridge for nothing.
fn poles_left(position: Position, guest: Guest) -> Int {
  match position.square_of(guest).row {
    0 => 3
    1..=2 => 2
    3..=5 => 1
    else => 0
  }
}

// The fewest poles that could land two of the house's guests.
fn poles_needed(position: Position, house: House) -> Int {
  guests: [Guest; 4] = if house == :sun {
    [:alba, :bruno, :chiara, :dario]
  } else {
    [:livia, :marco, :nives, :orso]
  }

  (a, b) = (poles_left(position, guests[0]), poles_left(position, guests[1]))
  (c, d) = (poles_left(position, guests[2]), poles_left(position, guests[3]))
  min(min(a + b, c + d), min(a, b) + min(c, d))
}

// No house wins in fewer turns than it needs poles.
proof fn needs_its_poles(position: Position, house: House, turns: Turns) {
  require poles_needed(position, house) > turns
  claim not wins_within(position, house, turns)
  decreases turns

  if position.winner() is none and turns > 0 {
    play_goes_on(position)
    prove every move: Move {
      if position.is_legal(move) { not wins_within(position.after(move), house, turns - 1) }
    } by {
      only_poles_gain(position, house, move)
      needs_its_poles(position.after(move), house, turns - 1)
    }
  }
}

proof fn only_poles_gain(position: Position, house: House, move: Move) {
  require position.is_legal(move)
  claim poles_needed(position.after(move), house)
    >= poles_needed(position, house) - if move is :pole(_, _) { 1 } else { 0 }

  prove every guest: Guest {
    gain = if move is :pole(poled, _) and poled == guest { 1 } else { 0 }
    poles_left(position.after(move), guest) >= poles_left(position, guest) - gain
  }
}
