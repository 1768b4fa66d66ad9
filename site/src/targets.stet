// The buttons that lie over the picture. They're HTML, so they come with the keyboard and labels.
import icons { Icon }
import ./canal { Square, gate_row, guard_of }
import ./cast { Guest }
import ./game
import ./hand
import ./handover { hands_over }
import ./hinting
import ./layout { Point }
import ./legend { guard_words }
import ./lookback
import ./position { Move }

pub view Targets() {
  <div
    id="gondolas"
    class="targets {game.position.turn.name}"
    class.planning={hand.is_planning}
    role="group"
    aria-label="Gondolas"
    tabindex="-1"
  >
    for guest in Guest.all {
      if lookback.position.fleet.has_landed(guest) { continue }
      <GuestButton guest={guest}/>

      // These come straight after their guest, so that Tab reaches them next.
      if hand.selected == guest { <Choices guest={guest}/> }
    }
  </div>
}

view Choices(guest: Guest) {
  if not hand.is_planning {
    for square in game.position.destinations(guest) key square {
      if hand.is_commanded(guest) {
        <Destination guest={guest} square={square}/>
      } else {
        <Threat square={square}/>
      }
    }
  }
  for other in Guest.all {
    if hand.route_to(other) is some(chain) { <TradeBadge guest={other} chain={chain}/> }
  }
}

view GuestButton(guest: Guest) {
  square = lookback.position.square_of(guest)

  <Target
    at={layout.middle_of(square)}
    class="guest"
    class.commanded={hand.is_commanded(guest)}
    id="guest-{guest.name}"
    aria-label="{guest.title} of {guest.house.title}, in the {lookback.position.mask_of(guest).title()}, on {square.title()}"
    aria-pressed={hand.chain.has(guest)}
    on.click={hand.touch(guest)}
  />
}

view Destination(guest: Guest, square: Square) {
  is_gift = square.is_ball() and guest.house != game.position.turn
  caption = if hands_over(game.position, :pole(guest, square)) {
    "{guest.house.title} wins"
  } else if square.is_ball() {
    "{guest.house.title} scores"
  } else {
    square.title()
  }

  <Target
    at={layout.middle_of(square)}
    class="destination"
    class.gift={is_gift}
    class.hinted={hinting.hint?.move == Move.pole(guest, square)}
    aria-label={
      if square.is_ball() { "Land at {square.title()}: {caption}" } else { "Pole to {caption}" }
    }
    on.click={hand.pole_to(square)}
  >
    <span>
      {caption}
      if square.row == gate_row {
        <GuardSign is_welcome={guard_of(square.lane) == game.position.turn}/>
      }
    </span>
  </Target>
}

view GuardSign(is_welcome: Bool) {
  <i class="guard-sign" title={guard_words(is_welcome)}>
    <Icon name={if is_welcome { icons.chevrons_up } else { icons.ban }}/>
  </i>
}

// Where the rival could pole a gondola.
view Threat(square: Square) {
  at = layout.middle_of(square)

  <span
    class="threat {game.position.turn.rival().name}"
    style.left="{percent(at.x, layout.width)}%"
    style.top="{percent(at.y, layout.height)}%"
  ></span>
}

// A badge is level with the middle of its square. A link's number is at a corner, or among guests
// of the chain, who have no badges, so it's never covered.
view TradeBadge(guest: Guest, chain: [Guest]) {
  at = layout.middle_of(game.position.square_of(guest))
  trades = chain.size - 1
  is_restart = not chain.starts_with(hand.chain)
  action_words = if is_restart { "Start again, and pass" } else { "Pass" }

  <button
    type="button"
    class="plain trade-badge"
    class.restart={is_restart}
    style.left="{percent(at.x + 42, layout.width)}%"
    style.top="{percent(at.y, layout.height)}%"
    aria-label="{action_words} the mask to {guest.title}, in {trades.with_noun("trade", "trades")}"
    on.click={
      hand.pick(chain)
      Window.focus("make-trade")
    }
  >
    <Icon name={if is_restart { icons.rotate_ccw } else { icons.arrow_left_right }}/>
    if trades > 1 { "{trades}" }
  </button>
}

// A button the size of a square.
view Target(at: Point, children: view(), ...button) {
  <button
    type="button"
    class="plain target"
    style.left="{percent(at.x, layout.width)}%"
    style.top="{percent(at.y, layout.height)}%"
    style.width="{percent(layout.lane_width, layout.width)}%"
    style.height="{percent(layout.row_height, layout.height)}%"
    ...
  >
    children()
  </button>
}

fn percent(part: Int, whole: Int) -> F64 { 100.0 * F64(part) / F64(whole) }
