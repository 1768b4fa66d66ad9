// What a person has picked up, and the trade that they're planning.
import ./canal { Square }
import ./cast { Guest }
import ./game
import ./lookback
import ./planner
import ./scene { Scene }

// One guest is a selection, and more are a trade that hasn't been made yet.
var picked = List<Guest>()

// This changes with every choice, even one that leaves the same guests picked.
pub var choices_made = 0

// No move is made in the past.
pub live may_move = game.is_human_turn and not lookback.is_active

pub live chain: List<Guest> = if @may_move { @picked } else { [] }
pub live selected = @chain.first()
pub live is_planning = @chain.size >= 2 and game.position.allows(:trade(@chain))

// While a trade is being planned, the board shows the masks where it would leave them.
pub live scene = if @is_planning {
  Scene(game.position).traded(@chain)
} else if lookback.is_active {
  Scene(lookback.position)
} else {
  game.scene
}

// A choice belongs to one turn of one match.
task start_afresh {
  restart on game.record, game.is_settled, lookback.is_active

  clear()
}

// Every choice comes through here.
pub fn pick(chain: [Guest]) {
  @choices_made += 1
  @picked = chain
}

pub fn clear() { pick([]) }

pub fn is_commanded(guest: Guest) -> Bool {
  @may_move and game.position.commander_of(guest) == game.position.turn
}

// The chain that would bring the selected mask to `guest`. It goes on from the plan so far if it
// can, and otherwise starts again.
pub fn route_to(guest: Guest) -> List<Guest>? {
  first = try @selected
  if @chain.has(guest) { return none }
  planner.route(game.position, @chain, guest) else planner.route(game.position, [first], guest)
}

// A click on a guest. One of your own is selected and not traded with, unless a trade is already
// being planned, since a change of mind is the likelier reason for that click.
pub fn touch(guest: Guest) {
  if @chain.find(guest) is some(at) {
    pick(@chain[..if at == @chain.size - 1 { at } else { at + 1 }])
  } else if is_commanded(guest) and not @is_planning {
    pick([guest])
  } else {
    pick(route_to(guest) else [guest])
  }
}

pub fn pole_to(square: Square) {
  guest = @selected else return
  game.play(:pole(guest, square))
}

pub fn make_trade() { game.play(:trade(@chain)) }
