// Plans chains of trades.
import ./cast { Guest }
import ./moves { chains, extensions }
import ./position { Position, max_trades }
import ./story { Change, Effect }

// The shortest legal chain that goes on from `start` and leaves the mask with `target`.
pub fn route(position: Position, start: [Guest], target: Guest) -> List<Guest>? {
  claim if result is some(chain) { position.is_legal(:trade(chain)) and chain.last() == target }
  claim if result is some(chain) { chain.size > start.size and chain[..start.size] == start }

  var growing: List<List<Guest>> = [start]
  for _ in 0..max_trades {
    invariant every chain in growing { chain.size >= start.size and chain[..start.size] == start }

    growing = growing.flat_map(chain => extensions(position, chain))
    for chain in growing {
      if chain.last() == target and position.allows(:trade(chain)) { return chain }
    }
  }

  none
}

// A chain, and the effect that it's worth making for.
pub data Idea { goal: Effect, chain: List<Guest> }

// The shortest chain to each of the things that a trade could do for the house to move. A chain
// that does several of them is listed once, for the most useful.
pub fn ideas(position: Position) -> List<Idea> {
  if position.winner() is not none { return [] }
  outcomes = chains(position).map(chain => (chain, story.effects(position, :trade(chain))))
  var found = List<Idea>()
  for goal in goals(position) {
    (chain, _) = outcomes.first_where(((_, effects)) => effects.has(goal)) else continue
    if not found.any(idea => idea.chain == chain) { found.push(Idea { goal, chain }) }
  }

  found
}

fn goals(position: Position) -> List<Effect> {
  // Those who are nearest the ball matter most.
  guests = Guest.all.sorted_by(guest => -position.square_of(guest).row)
  own = guests.filter(guest => guest.house == position.turn)
  rivals = guests.filter(guest => guest.house != position.turn)
  aims(own, :regained) + aims(own, :waved_through) + aims(rivals, :lent)
}

fn aims(guests: [Guest], change: Change) -> List<Effect> {
  guests.map(guest => Effect { guest, change })
}

pub fn Idea.title(self) -> Text {
  name = @goal.guest.title
  match @goal.change {
    :regained => "Win back {name}"
    :lent => "Take command of {name}"
    else => "Get {name} past the guard"
  }
}
