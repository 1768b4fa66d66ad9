// The buttons that lie over the picture. They're HTML, so they come with the keyboard and labels.
import ./canal { Square }
import ./cast { Guest }
import ./game
import ./hand
import ./layout { Point }
import ./opponent { hands_over }

pub view Targets() {
  <div class="targets {game.position.turn.name}" role="group" aria-label="Gondolas" tabindex="-1">
    for guest in Guest.all {
      if game.position.fleet.has_landed(guest) { continue }
      <GuestButton guest={guest}/>

      // These come straight after their guest, so that Tab reaches them next.
      if hand.selected == guest {
        for square in hand.destinations key square { <Destination guest={guest} square={square}/> }
      }
    }
  </div>
}

view GuestButton(guest: Guest) {
  square = game.position.square_of(guest)

  <Target
    at={layout.middle_of(square)}
    class="guest"
    class.commanded={hand.is_commanded(guest)}
    id="guest-{guest.name}"
    aria-label="{guest.title} of {guest.house.title}, in the {game.position.mask_of(guest).title()}, on {square.title()}"
    aria-pressed={hand.chain.has(guest)}
    on.click={hand.touch(guest)}
  />
}

view Destination(guest: Guest, square: Square) {
  is_gift = square.is_ball() and guest.house != game.position.turn
  caption = if hands_over(game.position, :pole(guest, square)) {
    "{guest.house.title} wins"
  } else if square.is_ball() {
    "{guest.house.title} scores"
  } else {
    square.title()
  }

  <Target
    at={layout.middle_of(square)}
    class="destination"
    class.gift={is_gift}
    aria-label={
      if square.is_ball() { "Land at {square.title()}: {caption}" } else { "Pole to {caption}" }
    }
    on.click={hand.pole_to(square)}
  >
    <span>{caption}</span>
  </Target>
}

// A button the size of a square.
view Target(at: Point, children: view(), ...button) {
  <button
    type="button"
    class="plain target"
    style.left="{percent(at.x, layout.width)}%"
    style.top="{percent(at.y, layout.height)}%"
    style.width="{percent(layout.lane_width, layout.width)}%"
    style.height="{percent(layout.row_height, layout.height)}%"
    ...
  >
    children()
  </button>
}

fn percent(part: Int, whole: Int) -> F64 { 100.0 * F64(part) / F64(whole) }
