// Lists the moves that a position allows.
import ./canal { Square }
import ./cast { Guest }
import ./position { Move, Position, max_trades }

// Poles come first, and then chains of trades from the shortest to the longest.
pub fn legal_moves(position: Position) -> List<Move> {
  claim every move: Move { result.has(move) == position.is_legal(move) }

  if position.winner() is not none { return [] }
  found = poles(position) + chains(position).map(chain => Move.trade(chain))
  prove every guest: Guest {
    every to: Square { found.has(:pole(guest, to)) == position.is_pole(guest, to) }
  }

  prove every chain: List<Guest> { found.has(:trade(chain)) == position.is_chain(chain) }
  if found.is_empty() { [:wait] } else { found }
}

pub fn poles(position: Position) -> List<Move> {
  claim every move: Move {
    result.has(move) == (move is :pole(guest, to) and position.is_pole(guest, to))
  }

  var found = List<Move>()
  for at, guest in Guest.all {
    invariant every move: Move {
      found.has(move)
        == (move is :pole(poled, to) and Int(poled) < at and position.is_pole(poled, to))
    }

    if position.commander_of(guest) != position.turn { continue }
    found.append(position.destinations(guest).map(to => Move.pole(guest, to)))
  }

  found
}

// Every chain of trades, with the shortest first.
pub fn chains(position: Position) -> List<List<Guest>> {
  claim every chain: List<Guest> { result.has(chain) == position.is_chain(chain) }

  var growing: List<List<Guest>> =
    Guest.all.filter(guest => position.may_offer(guest)).map(guest => [guest])
  var found = List<List<Guest>>()
  for trades in 0..max_trades {
    invariant every chain: List<Guest> {
      growing.has(chain) == (chain.size == trades + 1 and is_under_way(position, chain))
    }

    invariant every chain: List<Guest> {
      found.has(chain) == (chain.size <= trades + 1 and position.is_chain(chain))
    }

    growing = lengthened(position, growing)
    prove every chain: List<Guest> {
      growing.has(chain) == (chain.size == trades + 2 and position.is_chain(chain))
    } by {
      grows_by_one(position, chain)
    }

    found.extend(growing)
  }

  found
}

// Every chain that's one of these and one more trade.
fn lengthened(position: Position, chains_so_far: [List<Guest>]) -> List<List<Guest>> {
  claim every chain: List<Guest> {
    result.has(chain)
      == (chain.size > 0
        and chains_so_far.has(chain[..chain.size - 1])
        and ends_well(position, chain))
  }

  var found = List<List<Guest>>()
  for shorter in chains_so_far { found.append(extensions(position, shorter)) }

  found
}

// The chains that are this one and one more trade.
pub fn extensions(position: Position, chain: [Guest]) -> List<List<Guest>> {
  claim every longer: List<Guest> {
    result.has(longer)
      == (longer.size > 0 and longer[..longer.size - 1] == chain and ends_well(position, longer))
  }

  Guest.all.filter(next => position.may_pass_on(chain, next)).map(next => chain + [next])
}

// The chain is legal, or is just a guest who may begin one.
spec fn is_under_way(position: Position, chain: [Guest]) -> Bool {
  if chain.size == 1 { position.may_offer(chain[0]) } else { position.is_chain(chain) }
}

// The chain's last trade may follow the ones before it.
spec fn ends_well(position: Position, chain: [Guest]) -> Bool {
  opaque

  chain.size > 0 and position.may_pass_on(chain[..chain.size - 1], chain[chain.size - 1])
}

proof fn grows_by_one(position: Position, chain: [Guest]) {
  claim position.is_chain(chain)
    == (chain.size >= 2
      and is_under_way(position, chain[..chain.size - 1])
      and ends_well(position, chain))
}
