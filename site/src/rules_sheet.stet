// How to play.
import widgets/dialog
import ./figures { Portrait }
import ./layout { Point }
import ./legend { Legend }
import ./marks { Bow }

pub view RulesSheet(on.close, children: view()) {
  <dialog.Dialog class="rules" aria-label="How to play" on.close={on.close()}>
    <h2 tabindex="-1" autofocus>"How to play"</h2>
    <p>
      "Sun and Moon each have four guests. The first house to land two of its own at the ball wins."
    </p>
    <div class="example">
      <Portrait guest={:alba} mask={:moon_fox}/>
      <p>
        "Alba's gown and gondola are gold, so she always " <b class="sun">"scores for Sun"</b>
        ". Her mask is blue, so for now she "
        <b class="moon">"obeys Moon"</b>
        ", and moves as a Fox."
      </p>
    </div>

    <h3>"On your turn, pole…"</h3>
    <p>
      "Move anyone who wears one of your masks. Gondolas only go forward, and a stroke of two squares needs clear water on the way."
    </p>
    <Legend house={:sun}/>

    <h3>"…or trade"</h3>
    <p>
      "Swap one of your masks with anyone in a neighboring gondola, corners included, but not across the bridge. "
      "That mask can be passed on again, for a chain of up to three trades. "
      "You can't trade two turns running."
    </p>
    <div class="example">
      <svg class="sample-bow" viewBox="15 -42 32 28" aria-hidden="true">
        <Bow at={Point { x: 0, y: 0 }}/>
      </svg>
      <p>
        "A pink bow marks a guest who has just traded. She's tied for one turn: she can still be poled, but can't be in a trade."
      </p>
    </div>

    <h3>"The bridge"</h3>
    <p>
      "Nobody poles under it. After every turn, each guard waves through the gondola at his arch, "
      "if its mask is of his house and the far side is clear. So lend your guest a rival's mask, "
      "and she'll pass a rival's guard. If nothing in the canal can move, the guards let everyone by."
    </p>

    <h3>"No dawdling"</h3>
    <p>
      "If you can move, you have to, even if all that's left is to row your rival's guest to the ball. "
      "The computer never lands your second guest while it has another move."
    </p>

    <h3>"Sure wins and slips"</h3>
    <p>
      "A house has a " <strong>"sure win"</strong>
      " when it wins within the next seven turns, counting both houses' turns and waits, however its rival plays. "
      "A move is a " <strong>"slip"</strong>
      " when it leaves the rival the winner or with a sure win, and another legal move would not."
    </p>
    <p>
      "In a match, hints and suggested trades are never slips, and once it's won the chronicle marks any that were made. "
      "Pick a turn there to look back, or to play on from it."
    </p>
    children()
    <footer><button class="primary" on.click={on.close()}>"To the gondolas"</button></footer>
  </dialog.Dialog>
}
