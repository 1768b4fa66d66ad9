// How to play.
import widgets/dialog
import ./figures { Portrait }
import ./legend { Legend }

pub view RulesSheet(on.close, children: view()) {
  <dialog.Dialog class="rules" aria-label="How to play" on.close={on.close()}>
    <h2 tabindex="-1" autofocus>"How to play"</h2>
    <p>
      "Sun and Moon each have four guests. The first house to land two of its own at the ball wins."
    </p>
    <div class="example">
      <Portrait guest={:alba} mask={:moon_fox}/>
      <p>
        "Alba's gown and gondola are gold, so she always " <b class="sun">"scores for Sun"</b>
        ". Her mask is blue, so for now she "
        <b class="moon">"obeys Moon"</b>
        ", and moves as a Fox."
      </p>
    </div>

    <h3>"On your turn, pole…"</h3>
    <p>
      "Move anyone who wears one of your masks. Gondolas only go forward, and a stroke of two squares needs clear water on the way."
    </p>
    <Legend house={:sun}/>

    <h3>"…or trade"</h3>
    <p>
      "Swap one of your masks with anyone in a neighboring gondola, corners included, but not across the bridge. "
      "That mask can be passed on again, for a chain of up to three trades. "
      "Guests who have just traded are tied for one turn, and you can't trade two turns running."
    </p>

    <h3>"The bridge"</h3>
    <p>
      "Nobody poles under it. After every turn, each guard waves through the gondola at his arch, "
      "if its mask is of his house and the far side is clear. So lend your guest a rival's mask, "
      "and she'll pass a rival's guard. If nothing in the canal can move, the guards let everyone by."
    </p>

    <h3>"No dawdling"</h3>
    <p>
      "If you can move, you have to, even if all that's left is to row your rival's guest to the ball."
    </p>
    children()
    <footer><button class="primary" on.click={on.close()}>"To the gondolas"</button></footer>
  </dialog.Dialog>
}
