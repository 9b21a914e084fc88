# Reviews

## 2027-01-08, at 2df8a2e

I found two bugs, both in the layout for a phone on its side. I found no wrong answer and no lost game.
Everything was tried on the built site in Chromium, with its emulation for phones and touch.

### Bugs

A throw is written square/stride. Both games are for two players, on the deal of seed 1.

**1. On a phone on its side that's 600 px wide or less, the controls and most of the pond are off the
screen.**

- Input: open the page on a touch screen at 568 by 320, which is a small phone on its side. It's the
  same at 592 by 336 and at 600 by 360.
- Right answer: the whole pond, the controls and the sentence are in view. README.md promises that "on a
  phone, upright or on its side", and gives a smallest size only for upright.
- What it did: the pond stands upright, from 188 to 521 px down the page, so only 132 px of it show at
  568 by 320. The sentence and the square and stride buttons are below that, and Throw is at 611 to
  655 px. No amount of scrolling shows the whole pond. At 601 by 360 everything fits.

**2. On a short phone on its side, a reminder leaves the plans unreadable, and the list overlaps the
sentence.**

- Input: use a touch screen at 750 by 292 or 800 by 280, which is about what a browser's bars can leave
  of a phone on its side. Gold picks B3 and throws 7/4, and Violet throws 9/3. On turn 3, choose the
  reminder, and pick K3.
- Right answer: the sentence and K3's two plans, 6/5 and 7/5, can be read. README.md says that the
  sentence is on the screen, and that the plans scroll under any reminder.
- What it did: the list is a faded strip 25 px high, which is lower than one plan. Scrolled to its plans
  at 750 by 292, it shows the top of "6/5" and "7/5", and neither's turn or gain. At 800 by 280, "Plans
  suppose that Violet throws nothing more." and "Takes A3 on turn 6…" are printed over each other. The
  two also overlap at 844 by 300, and are clear of each other at 844 by 320.

### For the owner to decide

- A saved game that can't be read, such as one that's cut short, opens as a fresh duel. README.md says
  so, but a player would lose their game. I could cause it only by editing the save by hand.
- A reminder whose line no longer takes its leaf isn't offered, even if that line would save the leaf.
  README.md says so, and the ticket doesn't cover it. Plans are often spoiled: in the games below, 456
  of 1,124 reminders said that the plan was off.

### What I tried, and found right

- 114 whole duels, on as many deals, for two players and against each rival, at 390 by 700, 844 by 390
  and 1280 by 800, with Undo at random. On each of 1,971 turns, I compared the scores, the forecast, the
  prompt's leaves, the sentence, the plans and the reminder with a separate model written from
  README.md. On the two phones, the turn always fitted the screen.
- 320 hints and answers of the Otter and the Heron, each against the model's best rating. All six
  puzzles were solved by their hints, at three sizes of phone.
- A reminder while another tab reloads, mutes, or undoes and throws again. Two tabs that throw at the
  same moment, which agreed afterward in 10 tries of 10. Coming back to a finished game with Back, after
  another tab had begun a new one.
- Storage that's full or blocked, and saves that are cut short, or have a square 10, a negative or huge
  seed, or 5,000 throws.
- Holding U, holding Enter on Undo and on New game, Escape in each dialog, turning the phone with a
  reminder chosen, and double taps on Throw, a reminder, New game and Cancel.
- In a scratch copy, a plan's button that throws. The compiler refuses it, as README.md says.

## 2027-01-08, a second review, at e161b4e

I found three small bugs, and no lost game or wrong score, forecast or picture. I looked where the
review above didn't, and its two bugs are still open, since no code has changed. Everything was tried on
the built site in Chromium, with its emulation for phones, touch and high contrast.

### Bugs

**1. A puzzle's "No line can solve it" stays after Undo, when it's false, and on a phone it covers
Throw.**

- Input: on a touch screen at 390 by 700, start Harvest and throw 1/3. Tap Hint, which rightly says "No
  line can solve it from here. Undo your last throw." Do as it says, and tap Undo, Hint and Throw, within
  five seconds.
- Right answer: after Undo nothing says that the puzzle is lost, and Throw throws the hint's 2/4, from
  which it can be solved. README.md says that Hint "says that there's none only when that's so", and that
  on a phone the controls are on the screen.
- What it did: Hint chose 2/4 while the page still said that no line can solve it, and to undo a throw,
  though there was none. The notice lay over Throw and the strides, so the tap threw nothing. It goes by
  itself after five seconds. It's the same at 390 by 760, and at 844 by 390 it covers all nine squares
  too. Three taps on Hint stack up notices that also cover the sentence. At 1280 by 800 the false notice
  stays as well.

**2. In a dark high-contrast theme, the chosen plan can't be read, and the stones that are left vanish.**

- Input: turn on forced colors with a dark theme, as Windows's contrast themes do. In a game for two on
  the deal of seed 1, throw 7/3, 9/3 and 1/3. Pick B3, and choose 2/4.
- Right answer: the chosen plan is as readable as the others, and each side's stones can be counted.
- What it did: "2/4" and "2/4 then 7/5" turned black on a nearly black green, rgb(20, 47, 54). The stones
  under each name have the page's own background color, in a light contrast theme too, and nothing else
  on the screen counts them.

**3. On a smaller phone on its side, a long prompt pushes the edge of Throw off the screen.**

- Input: on a touch screen at 667 by 375 or 640 by 360, open First meeting or Crosswind. At 640 by 360,
  every puzzle but Harvest does it. So does a game for two on the deal of seed 1, after 3/5, 7/5, 7/4,
  5/5, 3/4 and 5/4.
- Right answer: the controls are wholly on the screen, as they are with a short prompt.
- What it did: the bottom 3 px of Throw are cut off. Nearly all of it still shows, so this is only a
  blemish.

### For the owner to decide

- Two quick taps on different lines of the pond throw the second. At 390 by 700 the rows are 21 px apart,
  and a tap on 5/4 and then one on 6/4, 0.3 s later, threw 6/4. How to play says that a double click
  throws, but someone who's comparing lines didn't mean one. Undo takes it back, and drops any reminder.
- On a phone, the slider is too far from the pond to watch it. With the slider in view and ten leaves
  afloat, at most half of the pond shows at 390 by 700, and none of it at 844 by 390. The slider keeps its
  place, so you can scroll back and look.
- T doesn't throw with a Russian keyboard layout. Caps Lock is fine.

### What I tried, and found right

- The canvas itself, on 60 deals, half of them upright. For a random position and a line aimed on the
  pond, I compared what's drawn at each of the slider's six stops with a separate model: every ring, bead,
  leaf, badge and meeting's tag. The list of meetings matched too, as did 676 entries of "So far". Each
  deal was the same from both banks, with no leaves touching.
- 2,580 random clicks, taps, keys and changes of screen size, in duels and puzzles, some while turns were
  playing. There was no error, the pond was never stuck in the future, and a reload showed the same game.
- The six positions with the longest prompts and sentences, of some 15,000. They fit at 390 by 700, 390
  by 760 and 844 by 390. Every puzzle's brief fits at those, and at 14 more sizes of phone.
- Double clicks and double taps on Back to the pond, Cancel, Other games and New game, at 11 sizes, some
  with Throw right under the button. None threw a stone or started a game.
- T with Ctrl, Alt or Meta, T from the slider, scrolling How to play with the arrows, and ending a tapped
  figure's look by a tap on a disabled button.
- German, Arabic and Turkish locales, and two minutes on a crowded pond, in which the page's script memory
  stayed under 4 MB.
