// Masks Between Gondolas. This file lays out the page.
import ./board { Board }
import ./game
import ./status { Chronicle, Scoreboard }
import ./targets { Targets }

view Page() {
  <main class="dark">
    <header>
      <h1>"Masks " <em>"between"</em> " Gondolas"</h1>
      <p>"The mask decides who commands. The face decides who scores."</p>
      <Scoreboard/>
    </header>
    <div class="stage"><Board scene={game.scene}><Targets/></Board></div>
    <div class="turn">
      <h2 role="status">{status.announcement}</h2>
      if game.is_human_turn and game.position.allows(:wait) {
        <p>"You can neither pole nor trade."</p>
        <button class="primary" on.click={game.play(:wait)}>"Wait a turn"</button>
      }
    </div>
    <div class="past"><Chronicle/></div>
  </main>
}
