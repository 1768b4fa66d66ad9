// The panel that explains what can be done now, and what a planned trade would do.
import ./canal
import ./cast { Guest }
import ./figures { Portrait }
import ./game
import ./hand
import ./hinting
import ./legend { Legend, Strokes, guard_words, stroke_words }
import ./planner { Idea }
import ./position { Position }
import ./puzzle_views { PuzzleCard }
import ./solver_runner { run_solver }
import ./story

pub view Advice() {
  if game.record.puzzle() is some(puzzle) { <PuzzleCard puzzle={puzzle}/> }
  if hinting.hint is some(hint) and hand.may_move {
    <div class="hint" role="status">
      <p>"Hint: {story.headline(game.position, hint.move)}"</p>
      if hint.reason(game.position) is some(reason) { <small>{reason}</small> }
    </div>
  }
  if hand.is_planning {
    <TradePlan/>
  } else if hand.selected is some(guest) {
    <GuestCard guest={guest}/>
  } else if hand.may_move {
    <Prompt/>
  }

  // In a puzzle, these would often give the answer away.
  if hand.may_move and game.record.puzzle() is none { <Ideas/> }
  if hand.selected is none { <Masks/> }
}

view Masks() {
  <section class="masks" aria-label="How the masks move">
    <h2>"How the masks move"</h2>
    <Legend house={if game.record.is_human(:sun) { :sun } else { :moon }}/>
  </section>
}

view Prompt() {
  <div class="note">
    if game.position.allows(:wait) {
      <p>"You can neither pole nor trade."</p>
      <button class="primary" on.click={game.play(:wait)}>"Wait a turn"</button>
    } else if game.position.has_just_traded {
      <p>"You traded last turn, so this time you have to pole."</p>
    } else {
      if game.turns.size < 2 and game.record.puzzle() is none {
        <p>"Be the first to land two of your guests at the ball, beyond the guarded bridge."</p>
      }
      <p>
        "Pick anyone in a {game.position.turn.title} mask, to pole their gondola or trade their mask."
      </p>
    }
  </div>
}

view GuestCard(guest: Guest) {
  mask = game.position.mask_of(guest)

  <div class="note guest-card">
    <div class="person">
      <Portrait guest={guest} mask={mask}/>
      <div>
        <strong>"{guest.title}, in the {mask.title()}"</strong>
        <small>
          "Obeys " <b class={mask.house.name}>{mask.house.title}</b> ", scores for "
          <b class={guest.house.name}>{guest.house.title}</b>
        </small>
      </div>
    </div>
    <div class="person"><Strokes mask={mask}/><small>{stroke_words(mask.figure)}</small></div>
    <p>{options_for(guest)}</p>
  </div>
}

fn options_for(guest: Guest) -> Text {
  if not hand.is_commanded(guest) { return "Your rival moves this gondola." }
  ([poling_note(guest)] + guard_notes(guest) + [Text(trading_note(guest))]).join(" ")
}

fn poling_note(guest: Guest) -> Text {
  square = game.position.square_of(guest)
  guard = canal.guard_of(square.lane)
  if not game.position.destinations(guest).is_empty() { return "Pick a lit square to pole there." }
  if square.row != canal.gate_row { return "This gondola is hemmed in." }
  if guard == game.position.turn { return "The far side of the arch is blocked." }
  "This guard admits only {guard.title} masks."
}

// Puts the signs on the lit squares into words.
fn guard_notes(guest: Guest) -> List<Text> {
  at_bridge = game.position.destinations(guest).filter(square => square.row == canal.gate_row)
  var notes = List<Text>()
  for is_welcome in [true, false] {
    squares =
      at_bridge.filter(square => (canal.guard_of(square.lane) == game.position.turn) == is_welcome)
    if squares.is_empty() { continue }
    names = squares.map(square => square.title()).join(" or ")
    notes.push("{guard_words(is_welcome)} at {names}.")
  }

  notes
}

fn trading_note(guest: Guest) -> Str {
  if game.position.has_just_traded { return "You can't trade two turns running." }
  if game.position.tied.has(guest) { return "This mask was just traded, and is tied for a turn." }
  if Guest.all.all(other => hand.route_to(other) is none) { return "Nobody near is free to trade." }
  "Pick a pink badge to plan a trade."
}

view TradePlan() {
  <div class="note plan">
    <div class="confirm-trade">
      <h3>"If you trade"</h3>
      <button
        id="make-trade"
        class="primary small"
        on.click={
          hand.make_trade()
          Window.focus("gondolas")
        }
      >
        if hand.chain.size == 2 { "Make the trade" } else { "Make {hand.chain.size - 1} trades" }
      </button>
      <button
        class="small"
        on.click={
          hand.clear()
          Window.focus("gondolas")
        }
      >
        "Cancel"
      </button>
    </div>
    <ul>
      for guest in hand.chain {
        mask = hand.scene.wardrobe.mask_of(guest)
        <li class="person">
          <Portrait guest={guest} mask={mask}/>
          <span>"{guest.title} gets the " <b class={mask.house.name}>{mask.title()}</b></span>
        </li>
      }
    </ul>
    effects = story.effects(game.position, :trade(hand.chain))
    if not effects.is_empty() {
      <p>{effects.map(effect => effect.sentence()).join(" ")}</p>
    }
    <small>"A pink badge lengthens the chain, and a dark one starts it again."</small>
  </div>
}

view Ideas() {
  var weighed: (Position, List<Idea>)? = none

  // What was found for another position is never shown.
  live ideas: List<Idea> = if @weighed is some((asked, found)) and asked == game.position {
    found
  } else {
    []
  }

  task weigh {
    restart on game.position

    asked = copy game.position
    found = await run_solver((edit solver) => planner.ideas(edit solver, asked))
    @weighed = (asked, found)
  }

  if @ideas.is_empty() { return }
  <section class="ideas" aria-label="Trades to consider">
    <h2>"Trades to consider"</h2>
    for idea in @ideas[..min(@ideas.size, 3)] key idea.goal {
      <button
        class="plain"
        aria-pressed={hand.chain == idea.chain}
        on.click={hand.pick(idea.chain)}
      >
        <strong>{idea.title()}</strong>
        " "
        <small>{story.chain_title(idea.chain)}</small>
        if idea.cost() is some(cost) { " " <small class="cost">{cost}</small> }
      </button>
    }
  </section>
}
