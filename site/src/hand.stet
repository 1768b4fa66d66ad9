// What a person has picked up, and the trade that they're planning.
import ./canal { Square }
import ./cast { Guest }
import ./game
import ./hints { Hint }
import ./lookback
import ./planner
import ./scene { Scene }
import ./solver_runner { run_solver }

const catching_up_time = 20ms

// One guest is a selection, and more are a trade that hasn't been made yet.
var picked = List<Guest>()
pub var hint: Hint? = none

// No move is made in the past.
pub live may_move = game.is_human_turn and not lookback.is_active

pub live chain: List<Guest> = if @may_move { @picked } else { [] }
pub live selected = @chain.first()
pub live is_planning = @chain.size >= 2 and game.position.allows(:trade(@chain))

// While a trade is being planned, the board shows the masks where it would leave them.
pub live scene = if @is_planning {
  Scene(game.position).traded(@chain)
} else if lookback.is_active {
  Scene(lookback.position)
} else {
  game.scene
}

// A choice belongs to one turn of one match.
task start_afresh {
  restart on game.record, game.is_settled, lookback.is_active

  @hint = none
  clear()
}

// A hint is picked up and pointed out, but it's left to the person to make the move.
pub action ask_for_hint() {
  skip if running

  if not @may_move { return }
  found = await find_hint() else return

  // Without a worker the page was busy until now, and a press from that time has yet to be heard.
  await sleep(catching_up_time)
  @hint = found
  @picked = match found.move {
    :pole(guest, _) => [guest]
    :trade(chain) => chain
    :wait => []
  }
}

// The Doge proposes a move, and in a match the solver has the last word.
fn find_hint() -> Hint? {
  if game.record.puzzle() is not none { return Hint { move: (try await game.think(:doge)).move } }

  // Without a worker the Doge would freeze the page, and the Courtier is much quicker.
  choice = try await game.think(:doge, stand_in: :courtier)
  await run_solver((edit solver) => hints.advise(edit solver, choice.position, copy choice.move))
}

// Every choice comes through here, and calls off a hint that's on its way, which would replace it.
pub fn pick(chain: [Guest]) {
  ask_for_hint.stop()
  @picked = chain
}

pub fn clear() { pick([]) }

pub fn is_commanded(guest: Guest) -> Bool {
  @may_move and game.position.commander_of(guest) == game.position.turn
}

// The chain that would bring the selected mask to `guest`. It goes on from the plan so far if it
// can, and otherwise starts again.
pub fn route_to(guest: Guest) -> List<Guest>? {
  first = try @selected
  if @chain.has(guest) { return none }
  planner.route(game.position, @chain, guest) else planner.route(game.position, [first], guest)
}

// A click on a guest. One of your own is selected and not traded with, unless a trade is already
// being planned, since a change of mind is the likelier reason for that click.
pub fn touch(guest: Guest) {
  if @chain.find(guest) is some(at) {
    pick(@chain[..if at == @chain.size - 1 { at } else { at + 1 }])
  } else if is_commanded(guest) and not @is_planning {
    pick([guest])
  } else {
    pick(route_to(guest) else [guest])
  }
}

pub fn pole_to(square: Square) {
  guest = @selected else return
  game.play(:pole(guest, square))
}

pub fn make_trade() { game.play(:trade(@chain)) }
