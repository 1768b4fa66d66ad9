// The shape of the canal, and how each figure moves on it.
//
//     row 6       the steps of the ball
//     rows 4, 5   open water
//                 the bridge, with Moon's three arches on the left and Sun's three on the right
//     rows 0 to 3 open water, where the gondolas start
import json { Json }
import ./cast { Figure, House }

pub const lanes = 6
pub const gate_row = 3
pub const ball_row = 6

pub type Lane = Int where 0 <= it < lanes
pub type Row = Int where 0 <= it <= ball_row
pub data Square is Json { lane: Lane, row: Row }

// Returns none if that would be outside the canal.
pub fn Square.shifted(self, across: Int, ahead: Int) -> Square? {
  Square { lane: try Lane.of(@lane + across), row: try Row.of(@row + ahead) }
}

pub fn Square.is_ball(self) -> Bool { @row == ball_row }
pub fn Square.is_past_bridge(self) -> Bool { @row > gate_row }

// Squares are named as in chess, from a1 at the bottom left.
pub fn Square.title(self) -> Text { "{Char(u8('a' + @lane))}{@row + 1}" }

// Each house starts below its rival's arches, so the two fleets have to pass each other, or trade.
pub fn guard_of(lane: Lane) -> House {
  claim (result == :moon) == (lane is 0..=2)

  if lane < lanes / 2 { :moon } else { :sun }
}

// Whether passengers on these squares can hand each other a mask. Corners count, but nobody can
// reach through the bridge or up to the ball.
pub fn are_adjacent(one: Square, other: Square) -> Bool {
  claim result == are_neighbors(one, other)

  one != other
    and (one.lane - other.lane).abs() <= 1
    and (one.row - other.row).abs() <= 1
    and one.is_past_bridge() == other.is_past_bridge()
    and not one.is_ball()
    and not other.is_ball()
}

// The same rule for claims to use. It's kept apart from the code, so that one slip can't change
// both.
pub spec fn are_neighbors(one: Square, other: Square) -> Bool {
  (across, ahead) = (other.lane - one.lane, other.row - one.row)
  is_touching = across is -1..=1 and ahead is -1..=1 and (across != 0 or ahead != 0)
  are_below_bridge = one.row is 0..=3 and other.row is 0..=3
  are_beyond_bridge = one.row is 4 | 5 and other.row is 4 | 5
  is_touching and (are_below_bridge or are_beyond_bridge)
}

// Whether a figure has a stroke that goes this many lanes to either side, and rows ahead.
pub table has_stroke(figure: Figure, aside: Int, ahead: Int) -> Bool {
  :lion   | 0      | 1..=2 => true
  :fox    | 1      | 1     => true
  :fox    | 2      | 2     => true
  :jester | 0..=1  | 1     => true
  :heron  | 0 or 2 | 1     => true
  _       | _      | _     => false
}

fn at(lane: Lane, row: Row) -> Square { Square { lane, row } }

expect at(0, 0).title() == "a1" and at(5, 3).title() == "f4"
expect at(5, 0).shifted(1, 1) is none and at(0, 5).shifted(0, 2) is none
expect guard_of(2) == :moon and guard_of(3) == :sun
expect are_adjacent(at(2, 2), at(3, 3)) and not are_adjacent(at(2, 2), at(4, 2))
expect not are_adjacent(at(2, 3), at(2, 4)) and not are_adjacent(at(2, 5), at(2, 6))
