// The rules of a turn. `Position.play` is the only way that a position changes.
import json { Json }
import ./bridge { open_arches, past_guards }
import ./canal { Square }
import ./cast { Guest, House, Mask }
import ./fleet { Fleet }
import ./wardrobe { Wardrobe, has_no_repeats }

pub const guests_to_win = 2
pub const max_trades = 3

// A trade names a chain of guests. The first trades with the second, who trades with the third, and
// so on. So the first guest's mask ends on the last, and every other mask moves back by one.
pub type Move is Json = pole(guest: Guest, to: Square) | trade(chain: List<Guest>) | wait

pub type Position {
  pub readonly fleet: Fleet,
  pub readonly wardrobe: Wardrobe,
  pub readonly turn: House,

  // The guests who traded in the last turn. They can't trade in this one, or every trade could be
  // undone at once.
  pub readonly tied: List<Guest> = [],

  // Whether the house to move traded in its own last turn. If so it can't trade in this one, or a
  // match might never end.
  pub readonly has_just_traded: Bool = false,
}
  // There's never a tie.
  claim @fleet.score(:sun) < guests_to_win or @fleet.score(:moon) < guests_to_win

pub fn Position.new(fleet: Fleet, wardrobe: Wardrobe, turn: House) -> Position {
  require fleet.score(:sun) < guests_to_win and fleet.score(:moon) < guests_to_win
  claim result.tied.is_empty() and not result.has_just_traded

  Position { fleet, wardrobe, turn }
}

pub fn Position.mask_of(self, guest: Guest) -> Mask { @wardrobe.mask_of(guest) }
pub fn Position.square_of(self, guest: Guest) -> Square { @fleet.square_of(guest) }
pub fn Position.commander_of(self, guest: Guest) -> House { @mask_of(guest).house }

pub fn Position.winner(self) -> House? {
  // Scoring follows the face: a house has won just when two of its own guests are at the ball.
  claim every house: House {
    (result == house) == any one: Guest {
      any other: Guest {
        one != other
          and one.house == house
          and other.house == house
          and @square_of(one).row == canal.ball_row
          and @square_of(other).row == canal.ball_row
      }
    }
  }

  if @fleet.score(:sun) >= guests_to_win { return House.sun }
  if @fleet.score(:moon) >= guests_to_win { return House.moon }
  none
}

pub fn Position.destinations(self, guest: Guest) -> List<Square> {
  claim every to: Square {
    result.has(to) == @fleet.is_stroke(guest, @wardrobe.mask_of(guest).figure, to)
  }

  @fleet.destinations(guest, @mask_of(guest).figure)
}

pub fn Position.may_pole(self, guest: Guest, to: Square) -> Bool {
  @commander_of(guest) == @turn and @fleet.can_pole(guest, @mask_of(guest).figure, to)
}

// Whether the house to move may begin a chain of trades with this guest's mask.
pub fn Position.may_offer(self, guest: Guest) -> Bool {
  @commander_of(guest) == @turn and not @has_just_traded and not @tied.has(guest)
}

// Whether a mask that has come along `chain` may be passed on to `next`.
pub fn Position.may_pass_on(self, chain: [Guest], next: Guest) -> Bool {
  holder = chain.last() else return false
  chain.size <= max_trades
    and @fleet.are_adjacent(holder, next)
    and not chain.has(next)
    and not @tied.has(next)
}

pub fn Position.may_trade(self, chain: [Guest]) -> Bool {
  claim result == @is_chain(chain)

  if chain.size < 2 or not @may_begin(chain[0], chain[1]) { return false }
  for at in 2..chain.size {
    if not @may_pass_on(chain[..at], chain[at]) { return false }
  }

  true
}

pub fn Position.may_begin(self, one: Guest, other: Guest) -> Bool {
  @may_offer(one) and @may_pass_on([one], other)
}

// A house that can pole or trade has to, even if that helps its rival.
fn Position.is_stuck(self) -> Bool {
  claim result == @has_to_wait()

  Guest.all.all(guest => not @can_pole(guest) and not @can_trade(guest))
}

fn Position.can_pole(self, guest: Guest) -> Bool {
  claim result == any to: Square { @is_pole(guest, to) }

  @commander_of(guest) == @turn and not @destinations(guest).is_empty()
}

fn Position.can_trade(self, guest: Guest) -> Bool {
  claim result == any chain: List<Guest> { @is_chain(chain) and chain[0] == guest }

  prove every other: Guest { @may_begin(guest, other) == @is_chain([guest, other]) }
  Guest.all.any(other => @may_begin(guest, other))
}

pub fn Position.allows(self, move: Move) -> Bool {
  claim result == @is_legal(move)

  if @winner() is not none { return false }
  match move {
    :pole(guest, to) => @may_pole(guest, to)
    :trade(chain) => @may_trade(chain)
    :wait => @is_stuck()
  }
}

// What's legal as README.md gives it, for claims to use. It's kept apart from the code above, so
// that one slip can't change both.
pub spec fn Position.is_legal(self, move: Move) -> Bool {
  opaque

  @winner() is none and match move {
    :pole(guest, to) => @is_pole(guest, to)
    :trade(chain) => @is_chain(chain)
    :wait => @has_to_wait()
  }
}

pub spec fn Position.is_pole(self, guest: Guest, to: Square) -> Bool {
  mask = @wardrobe.mask_of(guest)
  mask.house == @turn and @fleet.is_stroke(guest, mask.figure, to)
}

pub spec fn Position.is_chain(self, chain: [Guest]) -> Bool {
  2 <= chain.size <= 4
    and not @has_just_traded
    and @wardrobe.mask_of(chain[0]).house == @turn
    and has_no_repeats(chain)
    and every guest in chain { not @tied.has(guest) }
    and every at in 1..chain.size {
      canal.are_neighbors(@fleet.square_of(chain[at - 1]), @fleet.square_of(chain[at]))
    }
}

spec fn Position.has_to_wait(self) -> Bool {
  every guest: Guest {
    every to: Square { not @is_pole(guest, to) }
  } and every chain: List<Guest> { not @is_chain(chain) }
}

// Returns false, and changes nothing, if the rules don't allow the move.
pub fn Position.play(edit self, move: Move) -> Bool {
  // Each claim here is a rule. Which moves are accepted is spelled out in is_legal.
  claim result == old @allows(move)
  claim if result { @turn == old @turn.rival() } else { identical(self, old self) }

  // A poled gondola stops on its square, and the others stay where they were. Then the guards act,
  // on those squares and the masks that are then worn.
  claim if result {
    any stopped: Fleet {
      every guest: Guest {
        stop = if move is :pole(poled, to) and poled == guest { to } else { old @square_of(guest) }
        stopped.square_of(guest) == stop
          and @square_of(guest) == past_guards(stopped, @wardrobe, guest)
      }
    }
  }

  // A chain delivers its first mask to its last guest, moves its other masks back by one, and
  // leaves everyone else's alone.
  claim if result and move is :trade(chain) {
    @mask_of(chain[chain.size - 1]) == old @mask_of(chain[0])
      and every at in 1..chain.size { @mask_of(chain[at - 1]) == old @mask_of(chain[at]) }
      and every guest: Guest { chain.has(guest) or @mask_of(guest) == old @mask_of(guest) }
  }

  // A trade ties its own guests, and only until the next move.
  claim if result {
    every guest: Guest {
      @tied.has(guest) == (move is :trade(chain) and chain.has(guest))
    }
  }

  // Only a trade moves a mask.
  claim if move is not :trade(_) { identical(@wardrobe, old @wardrobe) }

  // Only a pole lands a guest. The claim about the guards implies that, but this is kept so that
  // the score doesn't depend on past_guards being written rightly.
  claim every guest: Guest {
    @fleet.has_landed(guest)
      == (old @fleet.has_landed(guest)
        or (result and move is :pole(poled, to) and poled == guest and to.is_ball()))
  }

  if not @allows(move) { return false }
  var fleet = copy @fleet, wardrobe = copy @wardrobe, tied = List<Guest>()
  match move {
    :pole(guest, to) => fleet.put(guest, to)
    :trade(chain) => {
      wardrobe.pass_along(chain)
      tied = chain
    }
    :wait => {}
  }

  open_arches(edit fleet, wardrobe)
  self = Position {
    fleet,
    wardrobe,
    turn: @turn.rival(),
    tied,
    has_just_traded: not @tied.is_empty(),
  }

  true
}

// The position that a legal move leads to.
pub fn Position.after(self, move: Move) -> Position {
  var next = copy self
  if not next.play(move) { panic("the move isn't legal") }
  next
}

// The limits on trading, over any three moves in a row.
pub proof fn trades_are_spaced(start: Position, first: Move, second: Move, third: Move) {
  require start.allows(first) and start.after(first).allows(second)

  // No guest is in a trade in two turns running.
  claim if first is :trade(earlier) and second is :trade(later) {
    every guest in earlier { not later.has(guest) }
  }

  // A house is barred from trading just when its own last move was a trade.
  claim start.after(first).after(second).has_just_traded == (first is :trade(_))
  claim if first is :trade(_) and third is :trade(_) {
    not start.after(first).after(second).allows(third)
  }
}
