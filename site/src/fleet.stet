// Where each guest's gondola is.
import ./canal { Square, ball_row, gate_row }
import ./cast { Figure, Guest, House }

pub type Fleet { squares: [Square; 8] }
  // Two gondolas never share a square. The ball has room for everyone.
  claim every i in 0..8 {
    every j in 0..8 {
      i == j or @squares[i] != @squares[j] or @squares[i].is_ball()
    }
  }

// The fleets start as mirror images, so neither has a shorter way.
pub fn Fleet.new() -> Fleet {
  claim every guest: Guest { result.square_of(guest).row <= 1 }

  // Each house starts below its rival's arches.
  claim every guest: Guest { canal.guard_of(result.square_of(guest).lane) != guest.house }

  Fleet {
    squares: [
      Square { lane: 0, row: 0 },
      Square { lane: 1, row: 1 },
      Square { lane: 2, row: 0 },
      Square { lane: 2, row: 1 },
      Square { lane: 5, row: 0 },
      Square { lane: 4, row: 1 },
      Square { lane: 3, row: 0 },
      Square { lane: 3, row: 1 },
    ],
  }
}

pub fn Fleet.square_of(self, guest: Guest) -> Square { @squares[Int(guest)] }

pub fn Fleet.has_landed(self, guest: Guest) -> Bool { @square_of(guest).is_ball() }

pub fn Fleet.is_free(self, square: Square) -> Bool { square.is_ball() or not @squares.has(square) }

pub fn Fleet.are_adjacent(self, one: Guest, other: Guest) -> Bool {
  claim result == canal.are_neighbors(@square_of(one), @square_of(other))

  canal.are_adjacent(@square_of(one), @square_of(other))
}

// A fleet knows nothing of masks, so only faces can count toward a score.
pub fn Fleet.score(self, house: House) -> Int {
  claim result
    == Guest.all.count(guest => guest.house == house and @square_of(guest).row == ball_row)

  Guest.all.count(guest => guest.house == house and @has_landed(guest))
}

// Whether this guest could be poled to `to`, in a mask of this figure.
pub fn Fleet.can_pole(self, guest: Guest, figure: Figure, to: Square) -> Bool {
  claim result == @is_stroke(guest, figure, to)

  from = @square_of(guest)
  (across, ahead) = (to.lane - from.lane, to.row - from.row)
  if not canal.has_stroke(figure, across.abs(), ahead) { return false }

  // Only the guards take a gondola under the bridge.
  if from.is_past_bridge() != to.is_past_bridge() { return false }

  // A stroke of two rows needs clear water on the way.
  if ahead == 2 and not @is_free(Square { lane: from.lane + across / 2, row: from.row + 1 }) {
    return false
  }

  @is_free(to)
}

// The rule for poling as README.md gives it, for claims to use. It shares no helper with can_pole.
pub spec fn Fleet.is_stroke(self, guest: Guest, figure: Figure, to: Square) -> Bool {
  from = @square_of(guest)
  (across, ahead) = (to.lane - from.lane, to.row - from.row)
  has_shape = match figure {
    :lion => ahead is 1 | 2 and across == 0
    :fox => ahead is 1 | 2 and (across == ahead or across == -ahead)
    :jester => ahead == 1 and across is -1 | 0 | 1
    :heron => ahead == 1 and across is -2 | 0 | 2
  }

  is_blocked = any other: Guest {
    square = @square_of(other)
    is_halfway = 2 * square.lane == from.lane + to.lane and 2 * square.row == from.row + to.row
    is_halfway or (square == to and to.row != ball_row)
  }

  has_shape and not is_blocked and not (from.row <= gate_row < to.row)
}

pub spec fn Fleet.has_any_stroke(self, guest: Guest, figure: Figure) -> Bool {
  opaque

  any to: Square { @is_stroke(guest, figure, to) }
}

// Each figure's strokes are among these, as lanes across and rows ahead.
const strokes = [(-2, 1), (-2, 2), (-1, 1), (0, 1), (0, 2), (1, 1), (2, 1), (2, 2)]

pub fn Fleet.destinations(self, guest: Guest, figure: Figure) -> List<Square> {
  claim every to: Square { result.has(to) == @can_pole(guest, figure, to) }

  // This follows from the claim above, but the proof of bridge.is_jammed needs it spelled out.
  claim result.is_empty() == not @has_any_stroke(guest, figure)

  from = @square_of(guest)
  var found = List<Square>()
  for (across, ahead) in strokes {
    if from.shifted(across, ahead) is some(to) and @can_pole(guest, figure, to) { found.push(to) }
  }

  found
}

pub fn Fleet.put(edit self, guest: Guest, square: Square) {
  proved require @is_free(square)
  claim @square_of(guest) == square
  claim every other: Guest { other == guest or @square_of(other) == old @square_of(other) }

  @squares[Int(guest)] = square
}
