// Masks Between Gondolas. This file lays out the page.
import ./advice { Advice }
import ./board { Board }
import ./controls { Dialogs, MainMenu, TurnTools }
import ./finale { Finale }
import ./game
import ./layout
import ./lookback
import ./lookback_views { LookCard, Steps }
import ./speaker { BrowserSpeaker, Speaker }
import ./status { Chronicle, LatestTurn, Scoreboard }

with Speaker = BrowserSpeaker {}

view Page() {
  <main
    class="dark"
    style.--board-shape="{layout.width} / {layout.height}"
    on.keydown={controls.press(event)}
  >
    <header>
      <h1>"Masks " <em>"between"</em> " Gondolas"</h1>
      <p>"The mask decides who commands. The face decides who scores."</p>
      <MainMenu/>
      <Scoreboard/>
    </header>
    <div class="stage"><Board/></div>
    <div class="turn">
      <div id="headline" class="headline">
        <h2 role="status">{status.announcement}</h2>
        <TurnTools/>
      </div>
      <Steps/>
      if game.is_over { <Finale key={game.record}/> }
      if lookback.is_active { <LookCard/> } else { <LatestTurn/> }
      <Advice/>
    </div>
    <div class="past"><Chronicle/></div>
    <Dialogs/>
  </main>
}
