// Where the numbers go, for every chain that the canal has room for.
import ./canal { are_adjacent }
import ./position { max_trades }

fn squares() -> List<Square> {
  List.filled_by(lanes * ball_row, at => Square { lane: at % lanes, row: at / lanes })
}

fn chains_from(start: [Square]) -> List<List<Square>> {
  if start.size > max_trades { return [start] }
  onward =
    squares().filter(next => are_adjacent(start[start.size - 1], next) and not start.has(next))
  [start.list()] + onward.flat_map(next => chains_from(start + [next]))
}

// How far a point is from the nearest part of a link.
fn distance(point: Point, from: Square, to: Square) -> F64 {
  (start, end) = (middle_of(from), middle_of(to))
  (across, down) = (F64(end.x - start.x), F64(end.y - start.y))
  (x, y) = (F64(point.x - start.x), F64(point.y - start.y))
  share = ((x * across + y * down) / (across * across + down * down)).clamp(0.0, 1.0)
  (x - share * across).hypot(y - share * down)
}

// Whether a number and its outline stay out of a box that reaches this far from its middle.
fn is_clear(spot: Point, middle: Point, across: Int, down: Int) -> Bool {
  reach = number_radius + 1
  (spot.x - middle.x).abs() >= across + reach or (spot.y - middle.y).abs() >= down + reach
}

test "each number is on its own link, and clear of other links, numbers, names and badges" {
  for chain in chains_from([squares()[each(0..squares().size)]]) {
    spots = number_spots(chain)
    expect spots.size == chain.size - 1
    for at, spot in spots {
      expect distance(spot, chain[at], chain[at + 1]) < 1.0
      for other in 0..spots.size {
        if other == at { continue }

        // A ribbon is 7 wide.
        expect distance(spot, chain[other], chain[other + 1]) > F64(number_radius + 7)
        expect is_clear(spot, spots[other], number_radius + 1, number_radius + 1)
      }

      // These boxes hold the longest name and the largest badge. The chain's guests have no badges.
      for square in squares() {
        Point { x, y } = middle_of(square)
        expect is_clear(spot, Point { x, y: y + 32 }, 30, 9)
        expect chain.has(square) or is_clear(spot, Point { x: x + 42, y }, 42, 30)
      }
    }
  }
}
