# Masks Between Gondolas

This is a board game at a canal masquerade, played in a web page. Sun and Moon each have four guests, and the first house to land two of its own at the ball wins. The mask decides who commands a guest and how she moves, while the face beneath decides who scores. You can play one of four computer rivals or a friend at the same screen, or work through seven puzzles.

It's written in Stet. To start it, run the first of these commands.

    stet run --watch    # serves it at http://127.0.0.1:8080
    stet test           # runs its tests, some of them in Chromium
    stet test --scripts # also tries the built page on a bad connection
    stet prove          # proves its claims
    stet release        # writes the site to site/dist

## How to play

Pick anyone in one of your masks. Then pick a lit square to pole there, or a pink badge to plan a trade. At a first visit you are Sun and the Novice is Moon, so try these three turns.

1. Pick Bruno, and then the lit square d4. The guard admits his Sun mask, so he passes under the bridge. Moon poles Marco to c4, and he passes too.
2. Pick Bruno again, and then the right-hand "Sun scores". He lands at the ball. Moon lands Marco, and each house has 1 of 2.
3. Pick Chiara, then the pink badge on Orso, and press "Make the trade". You now command Orso, and Moon commands Chiara, though she still scores for you. Moon answers by trading Nives's mask for Dario's.

A pink badge plans the shortest chain of trades to its guest, and shows who would wear what before you confirm. Pick more guests to lengthen the chain, or one that's in it to shorten it. A dark badge starts it again. Pick a rival's gondola to see where it could go.

Everything works from the keyboard too. U undoes, H gives a hint, the left and right arrows look back and forward, and ? shows the rules.

## The rules

### The match

- **The deal** shuffles the four figures at each new match, and gives both houses the same, mirrored. Sun moves first.
- **A turn** is one pole or one chain of trades, made with a mask of your house. A house that can move has to, and otherwise it waits.
- **Poling** only goes forward, and never onto another gondola. The Lion goes one or two squares straight, the Fox one or two diagonally, and the Jester one either way. The Heron goes one row ahead, either straight or two lanes aside. A stroke of two rows needs clear water on the way.
- **Trading** swaps your mask with a neighbor's, corners included, but not across the bridge. That mask may be passed on, for up to three trades with nobody in the chain twice. So it ends on the last guest, and each of the others gets the next one's mask. No guest and no house trades two turns running.
- **The bridge** can't be poled under. After each turn, a guard lets through the gondola at his arch if its mask is of his house and the far side is clear. Each house starts below its rival's arches. If nothing in the canal could move, the guards let everyone through.
- **Landing** scores for the guest's own house, whoever poled her, and her mask stays with her at the ball. No move follows a win.

### The rivals

**No rival hands you the match** by landing your second guest while it has another move. It may land your first. The Novice, the Courtier and the Doge search ahead, and never let you win with your next move if they could stop that.

The Gondolier, which New match lists first, doesn't plan and leaves nothing to chance. Of the moves that the rule above leaves it, it picks by one habit.

- **It takes the pole that ends in the highest row,** whichever house the guest belongs to. The ball is row 7, and what the guards do afterwards doesn't count.
- **Among poles to the same row,** it prefers a guest of its own house, then the name that's first in the alphabet, then the square furthest to the left.
- **With no pole left, it makes a single trade.** It starts from the first guest in the alphabet who can start one, and trades with the first who can trade with her. Failing that, it waits.

### Slips and advice

- **A sure win** comes within the next seven turns, counting both houses' turns and waits, however the rival plays. A move is **losing** if it leaves the rival the winner or with a sure win.
- **A slip** is a losing move when another legal move isn't. It may still be made, with no warning.
- **Once a match is won,** and not before, the chronicle marks every slip by either house. The position before a slip names and draws it, with a move that wasn't losing. "See where it turned" goes to the position before the loser's last slip, and if there was none, the finale says so.
- **"Trades to consider"** lists up to three chains that would win back a guest, get one past a guard, or take one of your rival's. None is a slip or gives up a sure win. Each aim gets the shortest chain that's left, if there's any, and a chain that serves several is listed once. Each entry names your own guests whom it lends away.
- **A hint** starts a quickest sure win if there is one. If every move is losing, it holds out longest. Otherwise it's no slip. It says which of these it is, and in the last case what the move does for you.
- **A hint replaces an earlier plan, and never a later one.** Picking a guest or a suggested trade, changing or canceling the plan, or pressing Escape calls off a hint that's on its way, in a match or a puzzle. Hint can then be pressed again at once.
- **No advice or mark is shown until it's certain,** and the page goes on working meanwhile.

### Puzzles

A puzzle is solved if you win within its turns, and then it stays solved. Play stops when the turns run out. Your match waits behind it, just as you left it. Puzzles have no slip marks and no "Play on from here", and their hint is the Doge's move.

### Going back

- **Undo** goes back to just before a person's latest move. There's no Redo.
- **Picking a turn** in the chronicle shows the board and the score as they were after it, and saves nothing. Back and Forward step between the opening and the present, which is the latest turn. No move or hint is allowed in the past.
- **The computer's reply** leaves that view alone, whichever tab saves it. Any other change to the match returns to the present, as does a reload.
- **While you look back, the chronicle scrolls** to keep the shown turn in view, and the rest of the page stays still. In the present, it stays where you put it when a new turn comes.
- **"Play on from here"** makes the shown position the match, with the same deal, rival and houses, and drops the later turns. It asks first if the match is unfinished.
- **New match** asks no second question, but warns when dealing will replace an unfinished match, even one behind a puzzle. A match in which nobody has moved doesn't count.

### In the browser

- **The match and the solved puzzles are saved.** A saved match is replayed up to its first illegal move. If storage is full, the page says so and plays on unsaved. If the save can't be read, the page starts afresh without saying so.
- **A tab that's behind can't overwrite the match.** If another tab has changed the match or puzzle first, a move, an Undo, playing on or a fresh start is dropped, and the page catches up.
- **The page thinks in a worker,** whose script is a second download. If that fails or takes over five seconds, the page thinks for itself, and doesn't wait again. After a stall it does without the worker until it's reloaded, and after a failure until a download succeeds.
- **Each rival makes the same move with or without the worker,** and makes it once. Without it, the page may freeze for a moment while the Doge thinks, and a match's hint may be another move that keeps the rules above.
- **No sound is played until the browser allows it,** so none is held back to come out later.
- **Each link of a planned chain has its number on it,** clear of the other numbers, the names and the badges.
- **New match keeps its warning and both buttons in sight** in any window from 320 pixels high, and only its choices scroll.
- **A sideways phone,** down to 568 by 320, first shows the whole board and whose move it is. The rest is beside the board, and scrolls.

## What's proved

These hold for every position and every move. The rules of the game are written out a second time, apart from the code, and the code is proved to agree with them.

- **Every guest wears exactly one mask, and no mask is ever created or lost.** Only a trade moves one, and just as the rule for trading says.
- **Command follows the mask.** A pole, a trade or a wait is accepted exactly when the rules allow it, and a refused move changes nothing. A poled gondola arrives, the guards let through exactly those whom they should, and nobody else moves. Gondolas never share a square on the water.
- **Scoring follows the face.** A house has won exactly when two of its own guests are at the ball, and only a pole lands anyone. Every match ends with one winner, however it's played.
- **No rival hands you the match while it has another move.** It has a legal move until the match is won, and choosing it never crashes. The search isn't trusted, so its move is checked on every call, and replaced if need be.
- **The Gondolier always makes the move that its habit gives.**
- **A saved match can only be begun afresh, taken back, cut short or given one more legal move,** and only by a tab that's up to date. A move that's saved for the computer keeps the rule against handing over the match. Replaying, Undo and playing on keep exactly the turns that they should, and picking a turn saves nothing.
- **A puzzle never takes the place of your match,** and is marked as solved exactly when it has been won in time.
- **A sure win is found exactly when there is one,** and looking for it never crashes. A move is judged a slip exactly when it is one, the move that's offered instead is legal and isn't losing, and a house's last slip is found if it made any.
- **A match's hint is legal, and is the kind of move that its rule asks for.** It announces a sure win or a loss exactly when there is one. A suggested trade is legal, is no slip, and gives up no sure win.
- **A planned chain keeps the start that it's given.** That it's legal and ends at its guest is checked on every call.
- **No sound is played until the browser says that it's allowed.** The code that asks the browser has only been tried by hand.

The proofs take the tables of guests and masks in cast.stet as given. Except where they rule out a crash, they say that an answer is right, and not that one comes. None covers time, memory or the browser's storage, and a save that was edited by hand may hold any legal moves. They stop short of what a click asks for and what's then shown. The compiler does keep the page from making up a computer's move or a list of slips, though game.stet and chimes.stet could still replace the whole save.

## What's only tested

- The tests try all 24 deals, the link numbers of every chain that the canal has room for, and every line of each puzzle, which has just one first move that wins in time.
- Random matches test that a chain is found whenever there is one, and is the shortest. They also test which trades are suggested, and that the rivals who search stop your next move from winning if they can.
- Worked matches test a hint's words, how well the rivals play, one recorded line of moves for each that searches, and that older saves still open.
- Page tests cover what the page draws and says, and what it passes to the proved code, such as the rival that you chose, the guests that you picked and the turn to play on from. They include the example above, a whole match played by clicks, puzzles that run out of turns, hints that are called off, and two tabs at once.
- Layouts, warnings and the sizes of names and badges are measured in a sample of windows.
- Scripts try the built page with a download that's slow, fails or stalls.
- Tests check which sound goes with each move, and that sound can be turned off, but nobody has listened to them.

## Known limits

- Stet's pages are experimental, and this one has only been tried in Chromium.
- In a window that's 320 pixels wide, the page is 12 pixels too wide.
- Very large text leaves the chronicle one line high.
- If two tabs save within a few milliseconds, one change may be lost, since a browser has no lock on its storage.
- The most crowded match that was tried took under a second to judge, or three seconds without the worker.

## The code

It's all in site/src, but for the scripts in test/. The page's layouts are listed and chosen in app.css.

| Part | Files |
|-|-|
| The rules | cast, canal, wardrobe, fleet, bridge, position, moves, setup, ending, puzzles |
| The rivals | opponent, gondolier, search, handover |
| Advice and its words | sure_win, solver, slips, hints, planner, story |
| What's saved | record, progress |
| The page's state | game, hand, hinting, lookback, slip_marks, chimes, speaker |
| Thinking without freezing the page | page_worker, solver_runner |
| The picture | layout, scene, scenery, figures, marks, board, targets |
| Around it | app, status, advice, lookback_views, finale, legend, controls, new_match, puzzle_views, rules_sheet |

A file's tests have its name, as hinting.tests does. What spans several files is tested under its own name: poling, trading, suggested_trades, link_numbers, playing_on, saving, gondolier_page and window_sizes. The tests share their worked matches in cases.tests, their steps on a page in visitor.tests, and the rest in helpers.tests.

The page uses Stet's look, icons, dialogs and shortcuts. It leaves extra/undo, because a match is saved as its moves, so Undo just drops the last ones and still works after a reload. It leaves toasts and tooltips, because what happened stays in the chronicle, and a guest's details are in a card that a finger or a key can open too.
