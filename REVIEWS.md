# Reviews

## 2027-01-08, at 2df8a2e

I found two bugs, both in the layout for a phone on its side. I found no wrong answer and no lost game.
Everything was tried on the built site in Chromium, with its emulation for phones and touch.

### Bugs

A throw is written square/stride. Both games are for two players, on the deal of seed 1.

**1. On a phone on its side that's 600 px wide or less, the controls and most of the pond are off the
screen.**

- Input: open the page on a touch screen at 568 by 320, which is a small phone on its side. It's the
  same at 592 by 336 and at 600 by 360.
- Right answer: the whole pond, the controls and the sentence are in view. README.md promises that "on a
  phone, upright or on its side", and gives a smallest size only for upright.
- What it did: the pond stands upright, from 188 to 521 px down the page, so only 132 px of it show at
  568 by 320. The sentence and the square and stride buttons are below that, and Throw is at 611 to
  655 px. No amount of scrolling shows the whole pond. At 601 by 360 everything fits.

**2. On a short phone on its side, a reminder leaves the plans unreadable, and the list overlaps the
sentence.**

- Input: use a touch screen at 750 by 292 or 800 by 280, which is about what a browser's bars can leave
  of a phone on its side. Gold picks B3 and throws 7/4, and Violet throws 9/3. On turn 3, choose the
  reminder, and pick K3.
- Right answer: the sentence and K3's two plans, 6/5 and 7/5, can be read. README.md says that the
  sentence is on the screen, and that the plans scroll under any reminder.
- What it did: the list is a faded strip 25 px high, which is lower than one plan. Scrolled to its plans
  at 750 by 292, it shows the top of "6/5" and "7/5", and neither's turn or gain. At 800 by 280, "Plans
  suppose that Violet throws nothing more." and "Takes A3 on turn 6…" are printed over each other. The
  two also overlap at 844 by 300, and are clear of each other at 844 by 320.

### For the owner to decide

- A saved game that can't be read, such as one that's cut short, opens as a fresh duel. README.md says
  so, but a player would lose their game. I could cause it only by editing the save by hand.
- A reminder whose line no longer takes its leaf isn't offered, even if that line would save the leaf.
  README.md says so, and the ticket doesn't cover it. Plans are often spoiled: in the games below, 456
  of 1,124 reminders said that the plan was off.

### What I tried, and found right

- 114 whole duels, on as many deals, for two players and against each rival, at 390 by 700, 844 by 390
  and 1280 by 800, with Undo at random. On each of 1,971 turns, I compared the scores, the forecast, the
  prompt's leaves, the sentence, the plans and the reminder with a separate model written from
  README.md. On the two phones, the turn always fitted the screen.
- 320 hints and answers of the Otter and the Heron, each against the model's best rating. All six
  puzzles were solved by their hints, at three sizes of phone.
- A reminder while another tab reloads, mutes, or undoes and throws again. Two tabs that throw at the
  same moment, which agreed afterward in 10 tries of 10. Coming back to a finished game with Back, after
  another tab had begun a new one.
- Storage that's full or blocked, and saves that are cut short, or have a square 10, a negative or huge
  seed, or 5,000 throws.
- Holding U, holding Enter on Undo and on New game, Escape in each dialog, turning the phone with a
  reminder chosen, and double taps on Throw, a reminder, New game and Cancel.
- In a scratch copy, a plan's button that throws. The compiler refuses it, as README.md says.
