# Reviews

## 2027-01-09, at eed2125

One small bug, in what the board draws. None was found in the rules, the rivals, the advice or saving.

### Bug: where two links of a planned chain cross, one number hides the other

- **Input.** At the opening, as Sun, click Dario, Nives, Orso and Chiara. That plans Dario → Nives → Orso → Chiara, whose first and third links cross. It was seen at 1366 by 768, with Jester, Fox, Lion, Heron dealt.
- **Right answer.** The links read 1, 2 and 3. The numbers are there to show the order of the trades, and two tickets have asked that they stay readable.
- **What the page did.** It shows only 2 and 3. The 3 lies exactly on the 1, where the links cross, so it could belong to either, and the numbers don't tell which end the chain starts from. The "If you trade" card is right.

### For the owner to decide

- **Should the page say when it can't read a save?** With the saved text cut short by hand, it opens a fresh match and gives no notice. The match and the solved puzzles are one save, so they go together. The old text is kept under "progress.unread", where a player won't find it. Nothing that a player does on the page was found to cause this.
- **Should the board fit a smaller phone that's held sideways?** It fits at 844 by 390, as a ticket asked. At 667 by 375 and 740 by 360 it's twice the window's height, so the first screen shows no guest, and the guests' starting rows and the ball can't be seen together.

### What was tried

All of it was on the built page, in Chromium.

- **61 whole matches, 1,363 turns, played by clicks** against all four rivals and a friend, and compared with a separate model of README.md's rules. Every board and suggested trade on a person's turn, Gondolier's move, slip mark and final score agreed. No hint was a slip or announced a win or a loss wrongly.
- **The edges of the rules:** each rival when it could land your second guest and when it had to, a jammed canal, and all seven puzzles by their hints, with a match waiting behind them.
- **32 long or crowded matches,** of 42 to 65 turns. The slowest took 1.1 seconds to judge, and the slowest hint 0.7.
- **Doing things twice:** double clicks at nine window sizes, double taps at four, and held keys. No turn was lost.
- **Two tabs:** a move while the other asks about playing on, Undo around the computer's reply, and 20 pairs of moves at the same instant. One move of each pair is kept, and both tabs show it.
- **Failures:** full storage, where the page says so and plays on, and a worker that can't be loaded. Also the computer winning while you look back.

## 2027-01-09, a second review, at 6184ed9

No new bug was found. This review looked where the one above didn't. The code hasn't changed since, so its bug and its two questions still stand.

### For the owner to decide

Each of these was seen, but could fairly be left as it is.

- **Should a late hint replace a trade that you've planned since?** With the worker's script held back for three seconds, press Hint at the first visit, and plan Dario → Orso. When the hint comes, the plan becomes Chiara → Nives → Marco. The card shows that, but the focus stays on its button, so Enter makes the hint's trade. Escape doesn't call off a hint that's on its way. A hint usually takes under a second, and Undo takes the trade back.
- **Should the computer wait for a download that has stalled?** It does without the worker if that fails to load, but not if it hangs. With the script held back for 45 seconds, the Courtier was "thinking…" for all 45. The Gondolier waits too, though it doesn't search.
- **Should the warning in New match always be in sight?** At 1280 by 551, the dialog opens with "Dealing will replace your unfinished match" below its edge. N and then Enter replaces the match with the warning unseen. It's in sight at 1366 by 657.
- **Should a new turn scroll the chronicle back to the top?** At 1366 by 657, scroll it down to turn 1 without picking a turn, and make a move. That move and the reply are added out of sight, and at that width nothing else tells them in words. README.md says that the turn that's shown is kept in view, but says so under "Looking back".
- **Should the page fit the narrowest phones, and very large text?** At 320 wide it's 12 pixels too wide, which cuts off "Sound on". At 1366 by 657, with the browser's font size at 24, the chronicle is one line high.

### What was tried

All of it was on the built page in Chromium, but for the last item, which called the code from a test that isn't committed.

- **What the page says about a move,** in 231 random positions at three window sizes, against a separate model of the rules. The 2,189 trade badges, 534 "If you trade" cards, 3,516 lines of the chronicle and every lit square agreed. No button on the board had its middle covered by another.
- **About 4,000 random clicks, keys and reloads in two tabs,** many of them while a move played out or the computer thought. No tab got stuck, and each time that they came to rest in a match, both drew the saved position.
- **The keyboard alone:** a whole match, looking back, playing on, New match and a puzzle. Also shortcuts with a dialog open, or with Ctrl, Alt or Meta held.
- **What comes under the finger after a press,** for 23 presses at 12 window sizes. On a phone, Undo takes the place of "Make the trade". A second tap within half a second is dropped, and a later one undoes the trade.
- **Earlier releases.** Saves made at 785b532 and 9602214 open with their rival, turns and solved puzzles. A tab left open from before the Gondolier says that it can't save, and doesn't overwrite a match against it.
- **The browser:** its Back button, also while the Doge thinks, a frozen tab, storage that's blocked or cleared, forced colors, and 120 hints asked for and dropped. Notes reach the browser's sound, but weren't listened to.
- **Puzzles off the hints' path, and the levels.** From 332 positions that Sun can reach in the puzzles, the Doge never let a wrong move win, and no hint threw away a win. Over the 24 deals, the Novice beat the Gondolier 22 times, the Courtier beat the Novice 21 times, and the Doge beat the Courtier every time.
