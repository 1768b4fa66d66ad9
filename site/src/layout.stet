// Where things go in the picture of the canal, in the units of its viewBox.
import ./canal { Lane, Square, ball_row, gate_row, lanes }
import ./cast { House }

pub data Point { x: Int, y: Int }

pub const lane_width = 112
pub const row_height = 90
pub const quay_width = 26
pub const bridge_height = 78
pub const number_radius = 12

pub const water_top = 186
pub const bridge_top = water_top + (ball_row - gate_row - 1) * row_height
pub const width = 2 * quay_width + lanes * lane_width
pub const height = water_top + ball_row * row_height + bridge_height + 22

pub fn lane_middle(lane: Lane) -> Int { quay_width + lane * lane_width + lane_width / 2 }

pub fn middle_of(square: Square) -> Point {
  x = lane_middle(square.lane)
  if square.is_ball() { return Point { x, y: water_top - 26 } }
  top = water_top + (ball_row - 1 - square.row) * row_height
  Point { x, y: top + row_height / 2 + if square.is_past_bridge() { 0 } else { bridge_height } }
}

// Each house has two balconies on the palace, for the guests that it has landed.
pub fn balcony(house: House, place: Int) -> Point {
  offset = 250 - 112 * place
  Point { x: width / 2 + if house == :sun { -offset } else { offset }, y: 86 }
}

// Where the number of each link goes, in a chain that runs through these squares.
pub fn number_spots(chain: [Square]) -> List<Point> {
  var links = List<(Point, Point)>()
  for at in 1..chain.size { links.push((middle_of(chain[at - 1]), middle_of(chain[at]))) }
  middles = links.map(((start, end)) => halfway(start, end))

  links.map(((start, end)) => {
    middle = halfway(start, end)
    if middles.count(other => other == middle) > 1 {
      // Two links cross here, so each number moves down its own, away from the names above.
      lower = if start.y > end.y { start } else { end }
      Point { x: (3 * middle.x + 2 * lower.x) / 5, y: (3 * middle.y + 2 * lower.y) / 5 }
    } else if start.x == end.x {
      // In one lane, the upper guest's name is in the way, so the number goes just below her hull.
      Point { x: middle.x, y: middle.y + 9 }
    } else {
      middle
    }
  })
}

fn halfway(start: Point, end: Point) -> Point {
  Point { x: (start.x + end.x) / 2, y: (start.y + end.y) / 2 }
}

expect middle_of(Square { lane: 0, row: 5 }) == Point { x: 82, y: 231 }
expect middle_of(Square { lane: 5, row: 3 }) == Point { x: 642, y: 489 }
