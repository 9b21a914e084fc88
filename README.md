# Where the Ripples Meet

This is a pond duel that's all about timing, with no aiming skill needed. You skip stones from your
bank, each touch starts a ring, and you win a floating leaf by making rings from different turns reach
it together. You can duel four computer rivals, solve six puzzles, or play a friend at one screen.

## The rules

The pond is 14 cells long and 9 across. Gold and Violet face each other from its ends, and each has a
bank of nine squares. Against the computer, you're Gold.

- On your turn, you throw one stone along a **line**, which is a bank square and a stride. The line
  **7/4** is square 7 with stride 4. The stride is the stone's first hop, of 3, 4 or 5 cells, so there
  are 27 lines. Each hop is a cell shorter than the last, and the stone sinks after a hop of 2.
- Each touch starts a ring. After every turn, all the rings widen by one cell, the new ones too. A ring
  counts at radius 1 to 6, and then fades. Distances are straight, and rounded to whole cells.
- Gold rings count +1 and violet rings −1, so they cancel. A net wave of 3 takes a green leaf, for 3
  points, and one of 4 takes a red leaf, for 4. That's a **meeting**, and the leaf is won for good. A
  leaf's label has its letter and its number, as in B3.
- A **duel**, with a rival or a friend, has ten leaves that don't touch, and is the same from both banks.
  The sides take turns with ten stones each, Gold first. More points wins, and a tie is a draw.
- A **puzzle** is solved if it ends with you having the leaves that it asks for, and the rival none.
- A game goes on while a leaf is afloat, and there's a stone to throw or a meeting to come.

## Starting and playing

The page is written in Stet, whose pages are experimental, and has been tried only in Chromium. Run
this, with Node 22.15 or later, and open http://127.0.0.1:8080.

    stet run --watch

1. Press **New game**, and choose **First meeting**. The puzzle throws your first stone for you.
2. Press square **3** and stride **5**. The sentence under the pond says "Takes A3 on turn 5."
3. Press **Throw**. The rings meet under the leaf, and a card says "Solved".

You can also choose a line by clicking or dragging on the pond, or with the arrow keys. T throws, and
only the arrows repeat when they're held. A double click or tap on the pond throws too, but only when
both of its presses chose the same line.

**The sentence** names the leaves that your line takes, saves or delays, in order of their names. A line
*takes* a leaf that's then due to you, and before wasn't, or was due later. It *saves* one that was due
to the other side, and is then due to nobody. Putting that loss off only *delays* it.

**The prompt**, over the pond, warns of each leaf that you're due to lose. It says "unless you cancel
the wave" if some line takes or saves the leaf, and otherwise that this stone can't stop it.

**Hint** chooses the line that the Heron would. In a puzzle, it chooses one from which the puzzle can
still be solved, within a quarter of a second. Only if there's none does "No line can solve it" take the
place of the puzzle's brief, where it shows once, covers nothing, and stays while you try lines.

**Undo** takes back a person's last throw, with any answer to it, and there's no Redo. **New game**
replaces the old game for good, and warns of that while one is under way. Its menu marks your wins, which
are the rivals that you've beaten and the puzzles that you've solved. **Learn with a puzzle** gives no
warning, so it's offered only in a duel that has no throw, and only until your first win.

**The card** at the end has the winner's color for its heading, border and glow, and a solved puzzle is
Gold's win. Every draw and every unsolved puzzle has the same gray.

### Looking ahead

The **forecast** gives the net wave under each leaf on each of the next six turns, if nobody throws
again, and outlines what your line would change. Its slider runs the pond forward. Point at a figure,
tap it, or reach it with Tab and the arrows, to see just the rings that make it. That never leaves the
pond stuck in the future. A leaf has a badge for its wave only while you look ahead or a turn plays.

A tapped figure's rings stay while you scroll, and its count moves to the top of the pond once the
figure is out of sight. They give way while the mouse or the keyboard is on a figure. They go at a second
tap, at a tap or a click anywhere else, when the slider is moved, and when a turn plays out.

### Plans

On a person's turn in a duel, you can **pick** a floating leaf by its button. The pond marks it, and dims
the rings that won't reach it, including one that's under it now. The same rings stay dim as the slider
moves. Picking the leaf again ends the pick, and so does Escape, which also clears the line. While a
figure's tooltip shows, the first Escape only closes that.

The leaf's plans appear within a quarter of a second, and suppose that the other side throws nothing
more. The list says if the leaf is already due to you, or has no plan, and has three groups:

1. The first has every line that takes the leaf, with the turn.
2. The second has every line that saves it.
3. The third has two-stone plans that take it, with one line now and one on your next turn. These show
   only if no single line takes it, it isn't already due to you, and you have two stones left. Each
   first line appears once, with its best second.

A plan's **gain** is what it adds to your final lead, over all leaves, compared with nobody throwing
again. Each group goes by higher gain, sooner turn, the first line's lower square and shorter stride,
and then the second's. It shows five, and a button for the rest. Choosing a plan chooses its first line,
and the pick and the list stay.

If you throw the first line of one of the picked leaf's two-stone plans, you get a **reminder**, however
you chose the line, and even if the plan wasn't shown. It offers the second line at the top of the plans,
under a heading such as "Finish B3", but doesn't choose or pick anything for you. It shows only to your
side, on your next turn in that game, so in a game for two each side has its own. It stays while you
pick leaves, try lines, look ahead or press Escape, and goes when you throw, which may start a new one.

A reminder's turn and gain are those of the pond as it is now, without what the first line has gained.
If its line no longer takes the leaf, even if it would save it, a sentence in its place names the leaf
and the line, and says that the plan is off.

### Saving, and changes to the game

The game is saved in the browser as you play, with your wins and the sound setting, and is the same in
every tab. If two tabs throw for the same turn at the same moment, only one throw is kept. A save that
can't be read gives a fresh duel.

A throw, an Undo or a new game, in any tab, ends the chosen line, the pick, any look ahead and "No line
can solve it". Reminders aren't saved, and belong to their own tab. They outlast a throw there, but any
other change to the game drops them, and so does a reload. Looking at a figure, picking a leaf, and
showing or choosing a plan or a reminder never change the game, and a figure never changes the line.

### Phones and high contrast

On a phone, the whole pond, the controls, the sentence and the leaves to pick are on the screen together.
The plans are beside the pond, and scroll by themselves, under any reminder, which stays put. The slider
may be too far from the pond to watch both at once.

That holds upright down to 390 by 700, and on its side from 568 by 320, or from 750 by 280, up to 932 by
430. A smaller screen may need scrolling. On its side, the page's title gives way, nothing overlaps
whatever the words are, and the list has room for a whole plan. To leave that room, a reminder is beside
the list on a screen that's under 320 high.

With forced colors, dark or light, a chosen plan or reminder has the theme's colors for what's selected,
and each side's stones have its color for text.

## What's proved

These hold for every pond and throw, whenever the code returns an answer. It isn't proved that it always
does. No proof covers what the page passes to that code, the browser's storage, or what's drawn.

- **The water.** Stones touch, rings widen and fade, and leaves are won exactly as the rules say. No
  stone can win a leaf alone, since every meeting has the winner's rings from two different turns.
- **The forecast.** If nobody throws again, each of its counts and meetings comes true. Its list has
  just those meetings, soonest first.
- **A game.** A duel's ten leaves are the same from both banks. The order of turns, the scores, the end,
  the winner, and whether you've beaten a rival or solved a puzzle all follow the rules. No turn lowers a
  score. A game ends within five turns of its last stone, and no more waiting would take another leaf.
- **The saved throws.** They're played again in order from still water, and each turn adds just its own
  stone's rings and moves the water once. Your throw changes no earlier one, and never leaves it the
  computer's turn. Undo cuts them back to just before a person's last one.
- **The rivals.** Each chooses the line that it rates highest, of the 4 that the Duckling considers, the
  Frog's 11, or all 27 for the Otter and the Heron. It rates a line first by the leaves that the page's
  own forecast gives each side, so cancelling a meeting gains as much as making one. A leaf counts for
  less if another stone comes before it's won. The Heron rates a line after your best reply, and so may
  leave a meeting alone. The others never pass over one of their lines that does better at one leaf and
  no worse at any other. With the game's last stone, each gets the best margin that its lines allow.
- **A duel's hint.** It's the Heron's line, and for either side's last stone, no line is sure of a better
  final margin.
- **The sentence and the prompt.** The sentence is made from just the right leaves and turns, in order.
  The leaves that this stone can't stop are exactly those that are lost after all 27 lines.
- **Plans.** A list has exactly the plans described above, in that order, and is right about when the
  leaf is already due. If nobody else throws, each plan takes or saves its leaf with the turn and gain
  shown. A second stone is always one of yours, on your next turn.
- **Reminders.** A throw starts one exactly as described, ends its own side's old one, and leaves the
  other side's. A reminder is due only on its side's next turn in the same game. Its line is offered
  exactly when it still takes the leaf, and then comes true as a plan does.
- **A plan's button.** The compiler checks that choosing a plan or a reminder can't save anything, so it
  can't throw, undo or start a game.

## What's only tested

- A rival answers each throw once, with the line that it chose, and Undo gives back the game before it.
  How it breaks ties, and so how well it and a duel's Hint play, is checked only by each rival outscoring
  the one before it over ten deals.
- A deal's leaves don't touch, and are worth 32 points in all.
- Each puzzle makes its own throws, can be solved, and has the goal and the rival's answers that its brief
  gives. Its hints are compared with a plain search in every position that it can reach.
- The slowest hints and lists of plans are timed on the built site.
- Everything on the screen is only tested. That includes the words, the picture, the mouse, touch and
  keys, saving, two tabs, what ends a pick, a reminder or "No line can solve it", and that showing those
  never changes the game.
- A turn is measured on an upright phone at 390 by 760 and 390 by 700, and at 63 sizes on its side with
  the longest words. Forced colors are checked in screenshots of Chromium's dark and light themes.

Tests also back up the proofs, by comparing whole duels, their plans and their reminders with a plain
model of the rules. A saved game's squares and strides are checked as it's read. No test checks what the
sounds are like, or how the animation looks, beyond a waiting pond keeping still for reduced motion.

## Working on the code

    stet prove          # proves the claims
    stet test           # runs the tests, and the page's tests need Chromium
    stet test --scripts # also runs those in test/, which try the built site
    stet release        # writes the site to site/dist

In site/src, rules/ has the game and its claims, state/ has the vars, views/ the markup, and paint/ the
canvas. A game is saved as its deal and its throws before a turn is animated, so an interruption loses
nothing, and Undo needs no extra/undo. site/layouts/index.css says which layout each size of screen gets.
Plain markup stands in for Stet's parts where a toast or a menu would cover the game, tabs would force a
pick, or a data table wouldn't wrap the plans or would treat the forecast as a spreadsheet.

A rule's tests are beside the file that has the rule, as hint.tests is beside hint.stet, and the layouts'
are in site/src/layouts.tests. They share site/src/helpers, and the scripts share test/support. The spec
functions, rules/model.tests and the 6 that claims write for a ring's life repeat the code on purpose, so
that one slip can't change both.
