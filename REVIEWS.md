# Reviews

## 2027-01-09, at eed2125

One small bug, in what the board draws. None was found in the rules, the rivals, the advice or saving.

### Bug: where two links of a planned chain cross, one number hides the other

- **Input.** At the opening, as Sun, click Dario, Nives, Orso and Chiara. That plans Dario → Nives → Orso → Chiara, whose first and third links cross. It was seen at 1366 by 768, with Jester, Fox, Lion, Heron dealt.
- **Right answer.** The links read 1, 2 and 3. The numbers are there to show the order of the trades, and two tickets have asked that they stay readable.
- **What the page did.** It shows only 2 and 3. The 3 lies exactly on the 1, where the links cross, so it could belong to either, and the numbers don't tell which end the chain starts from. The "If you trade" card is right.

### For the owner to decide

- **Should the page say when it can't read a save?** With the saved text cut short by hand, it opens a fresh match and gives no notice. The match and the solved puzzles are one save, so they go together. The old text is kept under "progress.unread", where a player won't find it. Nothing that a player does on the page was found to cause this.
- **Should the board fit a smaller phone that's held sideways?** It fits at 844 by 390, as a ticket asked. At 667 by 375 and 740 by 360 it's twice the window's height, so the first screen shows no guest, and the guests' starting rows and the ball can't be seen together.

### What was tried

All of it was on the built page, in Chromium.

- **61 whole matches, 1,363 turns, played by clicks** against all four rivals and a friend, and compared with a separate model of README.md's rules. Every board and suggested trade on a person's turn, Gondolier's move, slip mark and final score agreed. No hint was a slip or announced a win or a loss wrongly.
- **The edges of the rules:** each rival when it could land your second guest and when it had to, a jammed canal, and all seven puzzles by their hints, with a match waiting behind them.
- **32 long or crowded matches,** of 42 to 65 turns. The slowest took 1.1 seconds to judge, and the slowest hint 0.7.
- **Doing things twice:** double clicks at nine window sizes, double taps at four, and held keys. No turn was lost.
- **Two tabs:** a move while the other asks about playing on, Undo around the computer's reply, and 20 pairs of moves at the same instant. One move of each pair is kept, and both tabs show it.
- **Failures:** full storage, where the page says so and plays on, and a worker that can't be loaded. Also the computer winning while you look back.
