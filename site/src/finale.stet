// What's shown over the board once a match has been won.
import ./cast { Guest, House }
import ./game
import ./status

pub view Finale(winner: House) {
  <div class="confetti {winner.name}" aria-hidden="true">
    for piece in 0..36 {
      <i style.left="{piece * 37 % 100}%" style.animation-delay="{piece * 53 % 17 * 110}ms"></i>
    }
  </div>
  <div class="finale {winner.name}">
    <h2>{status.announcement}</h2>
    <p>"{honored(winner)} open the ball for {winner.title}."</p>
    <button class="primary" on.click={game.start(game.record.rival)}>"Play again"</button>
  </div>
}

fn honored(winner: House) -> Text {
  landed =
    Guest.all.filter(guest => guest.house == winner and game.position.fleet.has_landed(guest))
  landed.map(guest => guest.title).join(" and ")
}
