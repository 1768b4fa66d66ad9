// Says in words what a move does.
import ./canal { guard_of }
import ./cast { Guest }
import ./position { Move, Position }

// These are in the order that they're told.
pub type Change = lent | regained | waved_through | let_through | landed
pub data Effect { guest: Guest, change: Change }

// What a legal move does to the guests, apart from the move itself.
pub fn effects(before: Position, move: Move) -> List<Effect> {
  after = before.after(move)
  Change.all.flat_map(change => {
    Guest.all
      .filter(guest => undergoes(before, after, guest, change))
      .map(guest => Effect { guest, change })
  })
}

fn undergoes(before: Position, after: Position, guest: Guest, change: Change) -> Bool {
  (from, to) = (before.square_of(guest), after.square_of(guest))
  commander = after.commander_of(guest)
  changes_sides = commander != before.commander_of(guest)
  crosses = to.is_past_bridge() and not from.is_past_bridge()
  match change {
    :lent => changes_sides and commander != guest.house
    :regained => changes_sides and commander == guest.house
    :waved_through => crosses and commander == guard_of(to.lane)
    :let_through => crosses and commander != guard_of(to.lane)
    :landed => to.is_ball() and not from.is_ball()
  }
}

pub fn Effect.sentence(self) -> Text {
  (name, house) = (@guest.title, @guest.house)
  match @change {
    :lent => "{name} now obeys {house.rival().title}."
    :regained => "{name} obeys {house.title} again."
    :waved_through => "{name} passes under the bridge."
    :let_through => "The canal is jammed, so the guards let {name} by."
    :landed => "{name} scores for {house.title}!"
  }
}

pub fn headline(before: Position, move: Move) -> Text {
  house = before.turn.title
  match move {
    :pole(guest, to) if to.is_ball() => "{house} poles {guest.title} to the ball."
    :pole(guest, to) => "{house} poles {guest.title} to {to.title()}."
    :trade(chain) => "{house} trades {chain_title(chain)}."
    :wait => "{house} can't move, and waits."
  }
}

pub fn chain_title(chain: [Guest]) -> Text { chain.map(guest => guest.title).join(" → ") }

// The move and its effects, as a short paragraph.
pub fn tell(before: Position, move: Move) -> Text {
  ([headline(before, move)] + effects(before, move).map(effect => effect.sentence())).join(" ")
}
