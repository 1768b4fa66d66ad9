// What's drawn on the water to explain the last turn, and the trade that's being planned.
import ./cast { Guest }
import ./layout { Point }
import ./position { Move, Position }
import ./record { Turn }
import ./scene { Scene }

pub view Wake(turn: Turn) {
  :pole(guest, to) = turn.move else return
  (start, end) = (layout.middle_of(turn.before.square_of(guest)), layout.middle_of(to))

  // The wake goes on under the bridge, if the guard let the gondola through.
  rest = layout.middle_of(turn.before.after(turn.move).square_of(guest))

  <g class="wake {turn.before.turn.name}">
    <ellipse cx={start.x} cy={start.y + 20} rx="24" ry="9"/>
    <path d="M{start.x} {start.y + 20}L{end.x} {end.y + 20}V{rest.y + 20}"/>
  </g>
}

// A ribbon that runs from guest to guest along a chain.
pub view Ribbon(scene: Scene, chain: [Guest], is_tied: Bool = false) {
  for at in 1..chain.size {
    (start, end) = (scene.point_of(chain[at - 1]), scene.point_of(chain[at]))
    <line class="ribbon" class.tied={is_tied} x1={start.x} y1={start.y} x2={end.x} y2={end.y}/>
  }
}

// Each trade of a chain is numbered, on its link.
pub view TradeNumbers(scene: Scene, chain: [Guest]) {
  squares = chain.map(guest => scene.fleet.square_of(guest))

  for at, spot in layout.number_spots(squares) key at {
    <g class="trade-number" transform="translate({spot.x} {spot.y})">
      <circle r={layout.number_radius}/>
      <text y="5">"{at + 1}"</text>
    </g>
  }
}

// An arrow along a move. A slip's is thin and the other's is wide, so both show where they overlap.
pub view Arrow(position: Position, move: Move, is_slip: Bool) {
  squares = match move {
    :pole(guest, to) => [position.square_of(guest), to].list()
    :trade(chain) => chain.map(guest => position.square_of(guest))
    :wait => []
  }

  points = squares.map(layout.middle_of)
  [.., from, tip] = points else return
  angle = F64(tip.y - from.y).atan2(F64(tip.x - from.x)).to_degrees()

  <g class="arrow" class.slip={is_slip} class.better={not is_slip}>
    <polyline class="shaft" points={points.map(point => "{point.x},{point.y}").join(" ")}/>
    <path
      class="head"
      d={if is_slip { "M-10-12L12 0L-10 12Z" } else { "M-14-20L22 0L-14 20Z" }}
      transform="translate({tip.x} {tip.y}) rotate({angle})"
    />
  </g>
}

// A bow marks a guest who has just traded, and so can't in this turn.
pub view Bow(at: Point) {
  <path
    class="bow"
    d="M0 0Q-11-10-11-1Q-11 7 0 0Q11-10 11-1Q11 7 0 0L-6 12M0 0L6 12"
    transform="translate({at.x + 31} {at.y - 30})"
  />
}

// The pool of light under a gondola that can be picked.
pub view Halo(at: Point) {
  <ellipse class="halo" cx={at.x} cy={at.y + 34} rx="54" ry="14"/>
}
