// The dialog that sets up a match.
import widgets/dialog
import ./cast { House }
import ./game
import ./opponent { Level }
import ./record { Rival }

table description(level: Level) -> Str {
  :gondolier => "Rows whoever can get nearest the ball, even your guests."
  :novice    => "Looks one reply ahead, and is easily distracted."
  :courtier  => "Sees most tricks coming."
  :doge      => "Plots several turns ahead."
}

fn level_of(rival: Rival) -> Level? {
  :computer(level, _) = rival else return none
  level
}

pub view NewMatch(on.close) {
  // None stands for a friend.
  var level = level_of(game.usual_rival)
  var side: House = if game.usual_rival is :computer(_, :sun) { :moon } else { :sun }

  fn begin() {
    game.start(if @level is some(level) { :computer(level, @side.rival()) } else { :friend })
    on.close()
  }

  <dialog.Dialog class="new-match" aria-label="New match" on.close={on.close()}>
    <form on.submit={begin()}>
      <div class="choices">
        <h2>"New match"</h2>
        <fieldset>
          <legend>"Your rival"</legend>
          for choice in Level.all {
            <Choice
              group="rival"
              title="The {choice.title}"
              detail={description(choice)}
              is_chosen={@level == choice}
              has_first_focus={choice == Level.all[0]}
              on.choose={@level = choice}
            />
          }
          <Choice
            group="rival"
            title="A friend"
            detail="Take turns at this screen."
            is_chosen={@level is none}
            on.choose={@level = none}
          />
        </fieldset>
        if @level is not none {
          <fieldset>
            <legend>"Your house"</legend>
            for house in House.all {
              <Choice
                group="side"
                title={house.title}
                detail={if house == :sun { "Moves first." } else { "Moves second." }}
                is_chosen={@side == house}
                on.choose={@side = house}
              />
            }
          </fieldset>
        }
      </div>
      if game.has_unfinished_match {
        <p class="alert warning">
          if game.record.puzzle() is none {
            "Dealing will replace your unfinished match."
          } else {
            "Dealing will replace the unfinished match that's waiting behind this puzzle."
          }
        </p>
      }
      <footer>
        <button type="button" on.click={on.close()}>"Cancel"</button>
        <button class="primary">"Deal the masks"</button>
      </footer>
    </form>
  </dialog.Dialog>
}

// Unless a choice has the first focus, the box that scrolls them takes it, and Enter does nothing.
view Choice(
  group: Literal,
  title: Str,
  detail: Str,
  is_chosen: Bool,
  has_first_focus: Bool = false,
  on.choose,
) {
  <label>
    <input
      type="radio"
      name={group}
      aria-label={title}
      checked={is_chosen}
      autofocus={has_first_focus}
      on.change={on.choose()}
    />
    <span><strong>{title}</strong><br/><span class="muted">{detail}</span></span>
  </label>
}
