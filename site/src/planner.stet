// Plans chains of trades.
import ./cast { Guest }
import ./moves { chains, extensions, legal_moves }
import ./position { Move, Position, max_trades }
import ./solver { Solver }
import ./story { Change, Effect }
import ./sure_win { gives_up_win, horizon, is_slip }

// The shortest legal chain that goes on from `start` and leaves the mask with `target`.
pub fn route(position: Position, start: [Guest], target: Guest) -> List<Guest>? {
  claim if result is some(chain) { position.is_legal(:trade(chain)) and chain.last() == target }
  claim if result is some(chain) { chain.size > start.size and chain[..start.size] == start }

  var growing: List<List<Guest>> = [start]
  for _ in 0..max_trades {
    invariant every chain in growing { chain.size >= start.size and chain[..start.size] == start }

    growing = growing.flat_map(chain => extensions(position, chain))
    for chain in growing {
      if chain.last() == target and position.allows(:trade(chain)) { return chain }
    }
  }

  none
}

// A chain, the effect that it's worth making for, and the house's own guests whom it lends away.
pub data Idea { goal: Effect, chain: List<Guest>, lent: List<Guest> }

// The shortest advisable chain to each of the things that a trade could do for the house to move.
// A chain that does several of them is listed once, for the most useful.
pub fn ideas(edit solver: Solver, position: Position) -> List<Idea> {
  claim if succeeds {
    every idea in result { is_advisable(position, :trade(idea.chain)) }
  }

  if position.winner() is not none { return [] }
  outcomes = chains(position).map(chain => (chain, story.effects(position, :trade(chain))))
  var found = List<Idea>()
  for goal in goals(position) {
    for (chain, effects) in outcomes {
      if not effects.has(goal) or not may_advise(edit solver, position, :trade(chain)) { continue }
      if not found.any(idea => idea.chain == chain) {
        found.push(Idea { goal, chain, lent: lent_away(position, effects) })
      }

      break
    }
  }

  found
}

spec fn is_advisable(position: Position, move: Move) -> Bool {
  position.is_legal(move) and not is_slip(position, move) and not gives_up_win(position, move)
}

fn may_advise(edit solver: Solver, position: Position, move: Move) -> Bool {
  proved require position.is_legal(move)
  claim if succeeds { result == is_advisable(position, move) }

  (house, rival, next) = (position.turn, position.turn.rival(), position.after(move))
  if solver.wins(position, house, horizon) and not solver.wins(next, house, horizon) {
    return false
  }

  not solver.wins(next, rival, horizon)
    or solver.first_with(position, legal_moves(position), rival, horizon, false) is none
}

fn lent_away(position: Position, effects: [Effect]) -> List<Guest> {
  effects
    .filter(effect => effect.change == :lent and effect.guest.house == position.turn)
    .map(effect => effect.guest)
}

fn goals(position: Position) -> List<Effect> {
  // Those who are nearest the ball matter most.
  guests = Guest.all.sorted_by(guest => -position.square_of(guest).row)
  own = guests.filter(guest => guest.house == position.turn)
  rivals = guests.filter(guest => guest.house != position.turn)
  aims(own, :regained) + aims(own, :waved_through) + aims(rivals, :lent)
}

fn aims(guests: [Guest], change: Change) -> List<Effect> {
  guests.map(guest => Effect { guest, change })
}

pub fn Idea.title(self) -> Text {
  name = @goal.guest.title
  match @goal.change {
    :regained => "Win back {name}"
    :lent => "Take command of {name}"
    else => "Get {name} past the guard"
  }
}

pub fn Idea.cost(self) -> Text? {
  rival = (try @lent.first()).house.rival()
  names = @lent.map(guest => guest.title).join(" and ")
  "{names} {if @lent.size == 1 { "is" } else { "are" }} lent to {rival.title}."
}
