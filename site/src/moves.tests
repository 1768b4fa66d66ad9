import ./helpers { random_match }

// Every move that could be written down with a chain of up to four guests, legal or not.
fn conceivable_moves() -> List<Move> {
  var moves: List<Move> = [:wait], lists: List<List<Guest>> = [[]]
  for guest in Guest.all {
    for lane in 0..6 {
      for row in 0..7 { moves.push(:pole(guest, Square { lane, row })) }
    }
  }

  for _ in 0..4 {
    lists = lists.flat_map(list => Guest.all.map(guest => list + [guest]))
    moves.append(lists.map(list => Move.trade(list)))
  }

  moves
}

test "the list has each move that the rules allow, once" {
  moves = conceivable_moves()
  for position in random_match(each(0..4)) {
    allowed = moves.filter(move => position.allows(move))
    listed = legal_moves(position)
    expect listed.size == allowed.size and allowed.all(move => listed.has(move))
  }
}

test "every match ends with a winner, and a gondola moves at least every fifth turn" (seed: Int) {
  positions = random_match(seed)
  expect positions[positions.size - 1].winner() is not none
  for at in 5..positions.size { expect positions[at].fleet != positions[at - 5].fleet }
}
