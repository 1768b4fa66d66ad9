// Looks ahead for a good move. Its choice isn't trusted: opponent.stet checks what it proposes.
import random
import ./canal { Square, ball_row, gate_row, guard_of, lanes }
import ./cast { Guest, House }
import ./moves { legal_moves }
import ./position { Move, Position }

// This is worth more than any position in which the match is still going on.
const victory = 10_000
const unbounded = 2 * victory

// These limits keep every sum in the search small, and a late win worth less than `unbounded`.
pub type Depth = Int where 0 <= it <= 40
pub type Blur = Int where 0 <= it < 200
type Worth = Int where -2 * unbounded <= it <= 2 * unbounded

// Looks up to `depth` turns ahead, but gives up a depth once it has seen `budget` positions. Each
// move's worth is blurred by up to `blur` points, which gives variety, and a weak player mistakes.
pub fn best_move(position: Position, depth: Depth, blur: Blur, budget: Size, seed: Int) -> Move? {
  claim never panics except ["deep recursion"]

  var rng = random.new(seed)
  var candidates = legal_moves(position).map(move => Candidate { move, luck: rng.below(blur + 1) })
  var search = Search { budget }
  for turns in 1..=depth {
    candidates = search.rank(position, candidates, turns) else break
  }

  candidates.first()?.move
}

data Candidate { move: Move, luck: Blur }
data Search { budget: Size }

// Brings the best candidate to the front, where the next depth will try it first. Returns none if
// the budget runs out.
fn Search.rank(
  edit self,
  position: Position,
  candidates: [Candidate],
  depth: Depth,
) -> List<Candidate>? {
  proved require depth > 0 and every candidate in candidates { position.is_legal(candidate.move) }
  claim never panics except ["deep recursion"]
  claim if result is some(ranked) {
    every candidate in ranked { position.is_legal(candidate.move) }
  }

  var ranked = List<Candidate>(), best = -unbounded
  for candidate in candidates {
    next = position.after(candidate.move)
    worth = candidate.luck - @worth(next, depth - 1, -unbounded, candidate.luck - best)
    if @budget <= 0 { return none }
    ranked.insert(if worth > best { 0 } else { ranked.size }, candidate)
    best = max(best, worth)
  }

  ranked
}

// What the position is worth to the house that's to move, by alpha-beta search. An answer outside
// `low` to `high` may be inexact.
fn Search.worth(edit self, position: Position, depth: Depth, low: Worth, high: Worth) -> Worth {
  claim never panics except ["deep recursion"]
  claim result >= min(low, -unbounded)

  if @budget > 0 { @budget -= 1 }
  if position.winner() is some(winner) {
    // A win is better the sooner it comes, by more than any blur can hide.
    worth = victory + 200 * depth
    return if winner == position.turn { worth } else { -worth }
  }

  if depth == 0 or @budget <= 0 { return estimate(position) }
  var best = low
  for move in most_forward_first(position) {
    best = max(best, -@worth(position.after(move), depth - 1, -high, -best))
    if best >= high { break }
  }

  best
}

// The search is quickest when it tries good moves early.
fn most_forward_first(position: Position) -> List<Move> {
  claim every move in result { position.is_legal(move) }

  legal_moves(position).sorted_by(move => match move {
    :pole(guest, to) => if guest.house == position.turn { -to.row } else { to.row + 4 }
    :trade(chain) => chain.size - 2
    :wait => 0
  })
}

fn estimate(position: Position) -> Int {
  work_left(position, position.turn.rival()) - work_left(position, position.turn)
}

// Only two guests have to land, so a house's two leaders count most, and a third is its reserve.
fn work_left(position: Position, house: House) -> Int {
  distances =
    Guest.all.filter(guest => guest.house == house).map(guest => distance(position, guest)).sorted()
  4 * distances[0] + 4 * distances[1] + distances[2]
}

// Roughly how far a guest is from the ball, in tenths of a turn.
fn distance(position: Position, guest: Guest) -> Int {
  claim -10 <= result <= 100

  (square, mask) = (position.square_of(guest), position.mask_of(guest))
  if square.is_ball() { return -10 }
  per_row = if mask.figure is :lion | :fox { 7 } else { 10 }
  ransom = if mask.house == guest.house { 0 } else { 18 }
  (ball_row - square.row) * per_row + ransom + detour(square, mask.house)
}

// What it costs to reach an arch that admits this house's masks.
fn detour(square: Square, house: House) -> Int {
  if square.is_past_bridge() or guard_of(square.lane) == house { return 0 }
  aside = if house == :sun { lanes / 2 - square.lane } else { square.lane + 1 - lanes / 2 }
  3 * aside + if aside > gate_row - square.row { 12 } else { 0 }
}
