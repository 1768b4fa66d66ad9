// What a person has picked up and is about to do.
import ./canal { Square }
import ./cast { Guest }
import ./game

pub var chain = List<Guest>()
pub live selected = @chain.first()

pub live destinations: List<Square> = if @selected is some(guest) {
  game.position.destinations(guest)
} else {
  []
}

// A choice belongs to one turn of one match.
task start_afresh {
  restart on game.record, game.is_settled

  clear()
}

pub fn clear() { @chain = [] }

pub fn is_commanded(guest: Guest) -> Bool {
  position = game.position
  game.is_human_turn
    and position.commander_of(guest) == position.turn
    and not position.fleet.has_landed(guest)
}

pub fn touch(guest: Guest) {
  @chain = if is_commanded(guest) and @selected != guest { [guest] } else { [] }
}

pub fn pole_to(square: Square) {
  guest = @selected else return
  game.play(:pole(guest, square))
}
