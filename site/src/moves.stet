// Lists the moves that a position allows.
import ./cast { Guest }
import ./position { Move, Position, max_trades }

// Poles come first, and then chains of trades from the shortest to the longest.
pub fn legal_moves(position: Position) -> List<Move> {
  if position.winner() is not none { return [] }
  found = poles(position) + chains(position).map(chain => Move.trade(chain))
  if found.is_empty() { [:wait] } else { found }
}

fn poles(position: Position) -> List<Move> {
  var found = List<Move>()
  for guest in Guest.all {
    if position.commander_of(guest) != position.turn { continue }
    for to in position.destinations(guest) { found.push(:pole(guest, to)) }
  }

  found
}

// Every chain of trades, with the shortest first.
pub fn chains(position: Position) -> List<List<Guest>> {
  var growing: List<List<Guest>> =
    Guest.all.filter(guest => position.may_offer(guest)).map(guest => [guest])
  var found = List<List<Guest>>()
  for _ in 0..max_trades {
    growing = growing.flat_map(chain => extensions(position, chain))
    found.extend(growing)
  }

  found
}

// The chains that are this one and one more trade.
pub fn extensions(position: Position, chain: [Guest]) -> List<List<Guest>> {
  Guest.all.filter(next => position.may_pass_on(chain, next)).map(next => chain + [next])
}
