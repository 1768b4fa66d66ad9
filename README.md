# Masks Between Gondolas

A board game at a canal masquerade, as a web page of HTML and SVG. Sun and Moon each have four guests, and the first house to land two of its own at the ball wins. The mask decides who commands a guest and how she moves, while the face beneath decides who scores.

Play against four levels of computer or a friend at the same screen, or work through seven puzzles that each teach a trick. The match and the solved puzzles are kept in the browser. If another tab has changed the match first, a late move, Undo, playing on or fresh start is dropped, and the page catches up.

    stet run --watch    # serves it at http://127.0.0.1:8080
    stet test           # checks the code and runs its tests, some of them in Chromium
    stet test --scripts # also tries the built page on a bad connection
    stet prove          # proves its claims
    stet release        # writes the site to site/dist

It's written in Stet, whose pages are experimental. It has only been tried in Chromium.

## Using it

Pick anyone in one of your masks. Then pick a lit square to pole there, or a pink badge to plan a trade. The page finds the shortest chain of trades to that guest, and shows who would wear what before you confirm. Each link has its number on it, clear of the other numbers, the names and the badges. Click more guests to lengthen the chain, or one that's in it to shorten it. A dark badge starts the chain again. "Trades to consider" lists chains that would win back a guest, get one past a guard, or take one of your rival's. Pick a rival's gondola to see where it could go.

Pick a turn in the chronicle to look back at it. Once a match is won, its slips are marked there.

Everything works from the keyboard too. U undoes, H gives a hint, the left and right arrows look back and forward, and ? shows the rules.

On a phone that's held sideways, down to 568 by 320, the first screen shows the whole board and whose move it is. The rest is beside the board, and scrolls.

## The rules

The brief left most of these open, so they're this page's own.

- **A turn** is one pole or one chain of trades. A house that can move has to, and otherwise it waits.
- **Poling** only goes forward. The Lion goes one or two squares straight, the Fox one or two diagonally, the Jester one either way, and the Heron one row ahead, either straight or two lanes aside. A stroke of two rows needs clear water on the way.
- **Trading** swaps one of your masks with a neighbor's, corners included, but not across the bridge. That mask may be passed on, for up to three trades in all. Guests who have just traded can't in the next turn, and a house can't trade two turns running.
- **The bridge** can't be poled under. After each turn, a guard lets through the gondola at his arch if its mask is of his house and the far side is clear. Each house starts below its rival's arches. If nothing in the canal could move, the guards let everyone through.
- **Landing** scores for the guest's own house, whoever poled her, and her mask stays with her at the ball.
- **The deal** shuffles the four figures at each new match, and gives both houses the same, mirrored. Sun moves first.
- **The computer never hands you the match** while it has another move. That means landing your second guest. It may land your first.
- **There's no Redo.** New match asks no second question, but its dialog says when dealing will replace an unfinished match, even one behind a puzzle. That warning and both buttons are always in sight, in any window from 320 high, and only the choices scroll. A match in which nobody has moved doesn't count.

### The Gondolier

This rival has one plain habit, so that a beginner can foresee its move. It doesn't plan, and leaves nothing to chance. New match lists it first, but a first visit meets the Novice.

- **It takes the pole that ends in the highest row,** whichever house the guest belongs to. The ball is row 7, and what the guards do afterwards doesn't count.
- **Among poles to the same row,** it prefers a guest of its own house, then the name that's first in the alphabet, then the square furthest to the left.
- **With no pole to make, it makes a single trade.** It starts from the first guest in the alphabet who can start one, and trades with the first who can trade with her. Failing that, it waits.
- **It passes over a pole that would land your second guest,** and takes the next move by the same habit, even if that's a trade. Only when every move would hand you the match does it make one, again by its habit. This is its one exception, and the brief promises it of every opponent.

### Slips and advice

- **A sure win** is one that comes within the next seven turns, counting both houses' turns and waits, however the rival plays.
- **A slip** is a move that leaves the rival the winner or with a sure win, when another legal move would not. Any legal move may still be made, with no warning.
- **Once a match is won,** and not before, the chronicle marks every slip by either house. The position before a slip names and draws it, with a move that wasn't one. "See where it turned" goes to the position before the loser's last slip, and if there was none, the finale says so.
- **"Trades to consider"** lists no slip, and no trade after which a player who had a sure win has none. Each aim gets the shortest chain that's left, or is left out, and each entry names the player's own guests whom it lends away. A chain that serves several aims is listed once, and there are at most three entries.
- **A hint** starts a quickest sure win if there is one. If every move leaves the rival the winner or with a sure win, it holds out longest. Otherwise it's no slip. It says which of these it is, and in the last case what the move does for the player.
- **A hint replaces a plan that was made before it was asked for,** and never a later one. Picking a guest or a suggested trade, changing or canceling the plan, or pressing Escape calls off a hint that's on its way, in a match or a puzzle. Hint can then be pressed again at once.
- **Nothing is shown until it's certain,** and the page goes on working meanwhile. The most crowded match that was tried took under a second to judge, or three seconds when the worker couldn't be loaded.
- **Puzzles aren't judged.** They have no marks and no "Play on from here", and their hint is the Doge's move.

### On a bad connection

- **The page thinks in a worker,** whose script is a second download. It waits five seconds at most for that, and then does the thinking itself, as it does when the download fails.
- **Later turns and hints don't wait again.** After a stall, the page does without the worker until it's reloaded. After a failure, it goes back to the worker once a download succeeds.
- **Each rival makes the same move either way,** and makes it once. Without the worker, the page may freeze for a moment while the Doge thinks, and a match's hint may be another move that keeps the rules above.

### Looking back

- **Picking a turn** in the chronicle shows the board and the score as they were after it. Back and Forward step between the opening and the present, and the latest turn is the present. No move or hint is allowed in the past.
- **While you look back, the chronicle scrolls** to keep the turn that's shown in view, and leaves the rest of the page where it is.
- **In the present, a chronicle that you've scrolled stays where you put it** when a new turn comes.
- **The computer's reply** leaves the view alone, whichever tab saves it. Any other change to the match returns to the present, as does a reload.
- **"Play on from here"** makes the shown position the match, with the same rival and houses, and drops the later turns. It asks first if the match is unfinished, and it's dropped if another tab has changed the match first.

## What's proved

These hold for every position and every move. The rules are written out a second time, apart from the code, and the code is proved to agree with them. "Just when" means always then, and never otherwise.

- **Every guest wears exactly one mask, and no mask is ever created or lost.** A chain leaves its first mask on its last guest, gives each of the others the mask of the guest who comes next, and changes nobody outside it. Only a trade moves a mask. (wardrobe.stet, position.stet)
- **Command follows the mask.** While the match goes on, a pole is accepted just when the guest wears a mask of the house to move, that mask's figure has the stroke, and the way is clear and isn't under the bridge. The gondola then arrives, and nobody else moves but by the guards. Gondolas never share a square on the water. (fleet.stet, position.stet)
- **A trade is accepted just when it keeps the limits.** It starts from a mask of the house to move, goes from neighbor to neighbor for up to three trades, and has nobody twice. No guest and no house trades two turns running. A house may wait just when it can neither pole nor trade, and a refused move changes nothing. (canal.stet, position.stet)
- **After every move, the guards let through just those whom they should:** each gondola at a clear arch that's in the guard's own mask, or in any mask if nothing else could move. (bridge.stet, position.stet)
- **Scoring follows the face.** A house has won just when two of its own guests are at the ball. Only a pole lands anyone, both houses can't have won, and no move is accepted after a win. (position.stet)
- **Every match ends with a winner,** however it's played. (ending.stet)
- **The opponent never lands your second guest while it has a legal move that doesn't,** at any level. So if you've won after its move, you'd have won after any other. Its move is always legal, it has one until the match is won, and choosing it never crashes. The Novice, the Courtier and the Doge search for a move, which is checked on every call and replaced if it would break this rule. (opponent.stet, search.stet, moves.stet)
- **The Gondolier always makes the move that its habit gives,** so in the same position it's always the same. That includes its tie-breaks and its one exception. (gondolier.stet, opponent.stet)
- **A saved match can only be begun afresh, taken back, cut short by playing on, or given one more legal move.** A move that's saved for the computer never lands your second guest while another wouldn't. That it's the move of the rival you chose, such as the Gondolier's habit, is only tested. (progress.stet)
- **A tab that's behind can't overwrite the match.** A legal move, an Undo, playing on or a fresh start takes effect just when the match or puzzle in play is still the one that its tab saw. (progress.stet)
- **A puzzle never takes the place of your match,** which is as you left it when you come back. A puzzle is marked as solved just when it's won within its turns, and then it stays so. (progress.stet)
- **A saved match is replayed by the rules,** move by move, up to the first that's illegal. Undo goes back to just before the latest move that a person made, whenever there's one. (record.stet)
- **A sure win is found just when there is one,** and looking for it never crashes. Slips, hints and suggested trades are all judged this way. (sure_win.stet, solver.stet)
- **A move is judged a slip just when it is one.** The move that's offered instead is legal, and leaves the rival neither the winner nor with a sure win. A house's last slip is found whenever it made any. (slips.stet)
- **A match's hint is legal and is no slip.** It announces a sure win just when the player has one, and then starts a quickest. It calls the match lost just when every move leaves the rival the winner or with a sure win, and then no move holds out longer. (hints.stet)
- **A suggested trade is legal, is no slip, and gives up no sure win.** (planner.stet)
- **Playing on keeps exactly the turns that it's told to,** with the same deal, rival and houses, and ends in the position that the next turn was played from. It never changes a puzzle, and picking an earlier turn to look at saves nothing. (progress.stet, record.stet, lookback.stet)
- **A chain that's planned to a guest is legal, and ends at that guest.** Both are checked on every call. It keeps the start that it's given, but it's only tested that the page gives it the guests you've picked, or the first of them when the chain has to start again. (planner.stet)
- **No sound is played until the browser says that it allows sound,** so none is held back to come out later. The code that asks the browser has only been tried by hand. (chimes.stet)

### Where the proofs stop

- Except where a rule says that it never crashes, they say that an answer is right, and not that one comes. Nothing proves how long the computer's move or the judging takes, or that the browser has room for looking eight turns ahead.
- They take the tables of guests and masks in cast.stet as given.
- They stop short of the page itself: what a click asks for, and what's then shown. The compiler does keep the page from making up a computer's move or a list of slips, or editing a save around the rules above. Two files, game.stet and chimes.stet, could still replace the whole save.
- They don't cover the browser's storage. If it's full, the page says so and plays on unsaved. If the save can't be read, the page starts afresh without saying so. One that was edited by hand may hold any legal moves, for either side.
- A browser has no lock on its storage, so if two tabs save within a few milliseconds, one change may still be lost.

## What's only tested

- That the 24 deals differ and are mirrored, by trying them all.
- That play stops when a puzzle is out of turns.
- That the planner finds a chain whenever there's one, and that it's the shortest.
- That each aim gets the shortest chain that's left, and is left out only if there's none, and that each suggested trade does what it says and names whom it lends away.
- A hint's words, including what it says that the move does for the player, and that a hint that's been called off changes nothing.
- That the page shows each verdict and piece of advice for the position that it was found for, that it plays on from the turn that it's showing, and which changes end a look back.
- That the page goes on when the worker's download is slow, fails or stalls: each rival's one move, hints, suggested trades and slips. Scripts try that on the built page.
- That each puzzle has just one first move that wins in time, by trying every line of play.
- How well the opponent plays, including that the Novice, the Courtier and the Doge never let you win with your next move if they could stop that. The Gondolier may.
- That those three play as they did before the Gondolier came, in one recorded line each, and that a match saved against one of them still opens against it.
- That each link's number is on its own link and clear of the rest, by trying every chain that the canal has room for. The sizes of names and badges are measured for a sample of chains.
- That a warning and its buttons are in sight, and that the board fits a sideways phone, in a sample of windows.
- All of the page itself: what it draws and says, that it asks the opponent at the right level and plays its answer, undo, saving, and two tabs at once, including one that's behind. One whole match is played by clicks, with the masks, command and score read back after every turn. Which kind of sound goes with each move is tested, as is turning them off, but nobody has listened to them.

## The code

It's all in site/src, but for the scripts in test/.

| | Files |
|-|-|
| The rules | cast, canal, wardrobe, fleet, bridge, position, moves, setup, ending |
| Thinking and explaining | search, gondolier, opponent, planner, story, puzzles |
| Judging | sure_win, solver, slips, hints |
| What's saved | record, progress |
| The page's state | game, hand, lookback, verdict, judging, background, chimes, speaker |
| The picture | layout, scene, scenery, figures, marks, board, targets |
| Around it | app, status, advice, lookback_views, finale, legend, controls, new_match, puzzle_views, rules_sheet |

The page uses Stet's look, icons, dialogs and shortcuts. It leaves extra/undo, because a match is saved as its moves, so Undo just drops the last ones and still works after a reload. It leaves toasts and tooltips, because what happened stays in the chronicle, and a guest's details, with what each guard will say to her, are in a card that a finger or a key can open too.
