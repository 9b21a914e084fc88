# Where the Ripples Meet

A pond duel that's all about timing. You skip stones from your bank, each touch starts a ring, and
you win a floating leaf by making rings from different turns reach it together. Your rival's rings
cancel yours. There are four computer rivals, six puzzles, and a game for two at one screen.

It's a web page written in Stet, whose pages are experimental. It has been tried only in Chromium.

    stet run --watch    # serves it at http://127.0.0.1:8080, with Node 22.15 or later
    stet prove          # proves the claims
    stet test           # runs the tests, and the page's tests need Chromium
    stet test --scripts # also runs those in test/, which try the built site in Chromium
    stet release        # writes the site to site/dist

## Playing

Click or drag on the pond to choose a line, or use the buttons under it, and then press **Throw**.
The arrow keys and T do the same. Only the arrows repeat when they're held. A double click or tap on
the pond throws, but only when both of its presses chose the same line.

The **forecast** gives the net wave under each leaf on each of the next six turns, and outlines what
your line would change. Point at a figure, tap it, or reach it with Tab and the arrows, to see the
rings that make it. The slider runs the pond forward. **Hint** suggests a line, and **Undo** takes back
a throw.

In every game, a sentence says what the line that you're trying does: which leaves it takes, saves or
delays, in order of their names. The prompt says "unless you cancel the wave" of a leaf that some line
takes or saves, and of any other that's due to be lost, that this stone can't stop it. A leaf has a
badge for the wave under it only while a turn plays or you look ahead.

A tapped figure's rings stay while you scroll, and its count moves to the top of the pond once the
figure is out of sight. They go at a second tap, at a tap or a click anywhere else, when the slider is
moved, and whenever the game changes, which includes a turn playing out. They give way while the mouse
or the keyboard is on a figure. Looking at a figure never chooses, changes or throws a line, and never
leaves the pond stuck in the future.

The card at the end has a side's color for its heading, border and glow only when that side has won,
and a solved puzzle is Gold's win. Every draw and every unsolved puzzle has the same gray.

The game is saved in the browser as you play, and is the same in every tab. If two tabs throw for
the same turn at the same moment, only one of the throws is kept.

A new game replaces the old one for good, and there's no Redo. The menu warns of that while a game is
under way. **Learn with a puzzle** doesn't, so it's offered only while the game has no throw.

On a phone, upright or on its side, the whole pond, the controls, the sentence and the leaves to pick
are on the screen together, upright down to 390 by 700. The plans are beside the pond, and scroll by
themselves, under any reminder, which stays put. The slider may be too far from the pond to watch both
at once.

A phone on its side is any screen from 568 by 320, or from 750 by 280, up to 932 by 430. There all of
those are wholly in view and nothing overlaps, whatever the prompt, the sentence or a reminder says. The
list has room for at least one whole plan, and to leave that, a reminder is beside it on a screen that's
under 320 high. The page's title gives way to them. A smaller screen may need scrolling.

With forced colors, dark or light, a chosen plan or reminder has the theme's colors for what's selected,
and each side's stones have its color for text.

## Plans

On a person's turn, except in a puzzle, you can **pick** a floating leaf by its button. The pond marks
it, and dims the rings that won't reach it. Those include a ring that's under it now, and the same
rings stay dim as the slider moves. A figure that you look at has the rings to itself, as ever. The
pick ends when you pick that leaf again, at Escape, which also clears the line, and at any change to
the game, in any tab. While a figure's tooltip shows, the first Escape only closes that.

Plans suppose that the other side throws nothing more. A line *takes* a leaf if the forecast then gives
it to you, and before didn't, or gave it later. It *saves* one that was due to the other side, and is
then due to nobody. Putting the loss off only *delays* it. The picked leaf's list has:

1. Every line that takes it, with the turn.
2. Every line that saves it.
3. Two-stone plans that take it, with one line now and one on your next turn. These show only if no
   single line takes it, it isn't already due to you, and you have two stones left. Each first line
   appears once, with its best second.

A plan's gain is what it adds to your final lead, over all leaves, compared with nobody throwing again.
Each group goes by higher gain, sooner turn, the first line's lower square and shorter stride, and then
the second's. It shows five, and a button for the rest. The list appears within a quarter of a second,
and says when the leaf is already due to you, and when there's no plan.

Choosing a plan chooses its first line, and the pick and the list stay. Neither picking nor choosing
ever changes the game.

### Reminders

When you throw the first line of one of the picked leaf's two-stone plans, the page remembers that
plan, however you chose the line, and whether or not the plan was among the five shown. On your next
turn its second line is at the top of the plans, under a heading such as "Finish B3". Choosing it
chooses that line, and nothing is chosen or picked for you.

It's a plan like any other, so it has to come true, and the other side has thrown since it was made.
Its turn and gain are those of the pond as it is now, and leave out what the first line has already
gained. If the line no longer takes the leaf, even if it would save it, it isn't offered, and a
sentence in its place names the leaf and the line, and says that the plan is off.

A reminder stays while you pick leaves, try lines, look ahead or press Escape. It goes when you throw,
and that throw may start a new one. In a game for two, each side has its own. Undo, a new game, a
reload or a change to the game from another tab drops both. It isn't saved, and no other tab shows it.

- A reminder shows only to the side that threw the plan's first line, only on that side's next turn,
  and only in that same game.
- Showing or choosing a reminder never changes the game.

## The rules

- A stone's first hop is its stride: 3, 4 or 5 cells. Each hop is a cell shorter than the last, and
  the stone sinks after a hop of 2.
- A turn is one player's throw. After it, every ring widens by one cell, the new ones too. A ring
  counts at radius 1 to 6, and then fades. Distances are straight lines, rounded to whole cells.
- Gold rings count +1 and violet rings −1. Once they've cancelled, a net wave of 3 takes a green
  leaf, for 3 points, and one of 4 takes a red leaf, for 4.
- In a duel, each side has ten stones, and Gold throws first. Meetings that are due after the last
  stone still happen. More points wins, and a tie is a draw.
- A puzzle is solved by taking the leaves that it asks for, while the rival takes none. Its Hint gives
  a line from which it can still be solved, and says that there's none only when that's so. It answers
  within a quarter of a second.
- "No line can solve it" takes the place of the puzzle's brief, so it shows once and covers nothing. It
  stays until any change to the game, from any tab.

## What's proved

These hold for every pond and throw, whenever the code returns an answer. It isn't proved that it
always does.

**The water**

- A stone touches the water along its row, at those shrinking intervals, and each touch starts one
  ring for its side. Distances are rounded to the nearest cell.
- Every ring widens by exactly one cell a turn, and is gone after radius 6 and no sooner.
- A side gets a leaf exactly when its rings there outnumber the other side's by the leaf's number or
  more. A leaf that's been won never changes hands.
- No stone can win a leaf alone. Every capture has the winner's rings from two different turns.
- The forecast comes true. If nobody throws again, each of its counts of rings is what happens on
  that turn, and so is each capture. The list of meetings has just those captures, soonest first.

**A game**

- A duel has ten leaves, and its deal is the same from both banks. The sides take turns with ten
  stones each, Gold first.
- A turn adds the rings of its own stone and no others, for the side whose turn it is.
- A saved game is played again from still water, with its throws in order, and the water moves exactly
  once for each turn. That stops only at the game's end, or at a throw that hasn't been made yet.
- A game goes on just while a leaf is afloat, and there's a stone to throw or a capture to come. Once
  it's over, no amount of waiting would take another leaf. It ends within five turns of the last stone.
- A side's score is 3 for each green leaf that it has won and 4 for each red one, and no turn lowers
  it. The leader is the side with the higher score, and you've beaten a rival only if you lead at the
  end.
- A puzzle is solved exactly when it's over, you have at least its goal, and the rival has no leaf.
- A game has a winner only once it's over. That's the side with the higher score, or in a puzzle, Gold
  if it's solved and otherwise nobody.
- Your throw is added as this turn's, changes no earlier one, and never leaves it the computer's turn.
  Undo cuts the throws back to just before a person's last one.

**The rivals**

How a rival chooses its line is proved. That it then answers your throw with that line is only tested.

- A rival chooses the line that it rates highest, of those that it considers. The Duckling considers 4,
  the Frog 11, and the Otter and the Heron all 27.
- It rates a line first by the leaves that the page's own `forecast` gives to each side, so cancelling
  a meeting gains as much as making one. A leaf counts for less if another stone comes before it's won.
- The Duckling, the Frog and the Otter never pass over one of their lines that would cancel one more
  meeting, or win one more leaf, and leave them no worse off at any other leaf.
- The Heron picks the line that it rates highest after your best reply. So it may leave a meeting alone,
  when cancelling does no better against that reply.
- With the game's last stone, a rival gets the best final margin that any of its lines could.
- Outside a puzzle, Hint gives the line that the Heron would choose, whoever the rival is. For either
  side's last stone, no line is sure of a better final margin.

**Plans**

- Every plan comes true. If its lines are thrown and nobody else throws, the leaf is taken on the turn
  shown, or stays afloat for a save, and the final lead grows by the gain shown. Those captures are the
  forecast's, and no more waiting would change them.
- A line is listed as a take, or as a save, exactly when it's one.
- The list says that the leaf is already due to you exactly when it is, and gives the right turn.
- Two-stone plans are listed only when no line takes the leaf, it isn't due to you, and you have two
  stones. Then every first line that can lead to a take is there, with its best second. Where the sides
  take turns, the second stone is one of yours, on your next turn.
- Each group is in the order given above, and has no first line twice.
- The leaves that this stone can't stop are exactly those that the other side gets after all 27 lines.
- The sentence is made from just the leaves that the line takes, saves or delays, with their turns, in
  order of their names.

**Reminders**

- A throw starts a reminder exactly when it's the first line of one of the picked leaf's two-stone
  plans, and that reminder has the plan's leaf and second line. The throw ends its own side's old
  reminder, and leaves the other side's.
- A reminder is for the next turn of the side that threw its first line, and no other turn. It's only
  for the same game: the same players, the same deal, and the same throws through that first line.
- Its line is offered exactly when it still takes the leaf. If you throw it and nobody else throws, its
  turn and gain come true.
- The button that chooses a plan or a reminder can't save anything, so it can't throw, undo or start a
  game. The compiler checks this one.

## What's only tested

The proofs are about the game's rules, in site/src/rules, apart from the one about a plan's button. No
proof covers what the page passes to those rules, the browser's storage, or what's drawn.

- How a rival breaks a tie between lines, and so how well it plays. The only check of that is that,
  over ten deals, each rival outscores the one before it.
- That a rival answers each throw just once, and that Undo then gives back the same game as before.
- That a deal's leaves don't touch, and what they're worth in all.
- Which throws a puzzle makes itself, that its goal and its rival's answers are those in its brief, and
  that it can be solved.
- A puzzle's hints. They're compared with a plain search in every position that a puzzle can reach,
  and the longest searches are timed on the built site.
- That the Heron's line is a helpful hint.
- That picking a leaf or showing a reminder never changes the game, and what ends a pick.
- That a reminder waits until the turns have been shown, and stays through picks, lines and Escape. That
  Undo, a new game, a reload or another tab drops it, even if the same position then comes up again.
- The words of the list, a reminder, the sentence and the prompt, which rings a pick dims, and when
  badges show.
- How soon a list appears, which is timed on the built site with the most rings that a duel can have.
- That a double click or tap throws only a line that both presses chose, which is tried across each kind
  of edge between two lines.
- That "No line can solve it" shows only while it's true, which is tried with each kind of change to the
  game.
- That a turn fits on a phone. Upright, that's measured at 390 by 760 and at 390 by 700. On its side, it's
  measured at 63 sizes, with a prompt and a sentence that name all ten leaves.
- That the words can be read and the stones counted with forced colors, which is checked in screenshots
  of Chromium's dark and light themes.
- Everything on the screen: the painted waves and leaves, the commentary, the mouse, touch and keys,
  saving, and two tabs on one game. The forecast's table is read back whole with a leaf won, with a
  line chosen, and after that line is thrown. Games are played to a win for each side, and to a draw,
  and each kind of card has its colors read back.

Tests also back up the proofs. They compare each turn and forecast of whole duels with a plain model
of the rules, and each rival's answers to meetings with what comes of moving the water. The model also
makes every leaf's plans, on each turn of three duels, and the reminder for one of each leaf's two-stone
plans after all 27 answers.

No test checks how the animation looks or what the sounds are like. A saved game's rows and strides
are checked at run time, as it's read, and one that can't be read gives a fresh duel.

## The code

In site/src, rules/ has the game and its claims, with no vars or views. state/ has the vars, views/
the markup, and paint/ the canvas. A game is saved as its deal and its throws, and is played again
to load it. A turn is saved before it's animated, so interrupting the animation loses nothing.

The page uses Stet's look, data table, dialogs, shortcuts, tooltips and icons. It leaves out toasts,
since one lies over a phone's controls, and goes by a timer and not with the position. It leaves out
extra/undo, because the saved list of throws is already a history, and one that outlasts a reload.
The forecast moves its focus with widgets/list_keys, and not with the data table's grid, which is a
spreadsheet's cursor, for selecting, editing and pasting in one long scrolling list. A tapped figure's
count is in widgets/floating, because a press or a scroll hides a tooltip. The leaves to pick are plain
buttons, since widgets/tabs always has one selected, and a menu would open over the pond. The plans are
buttons too, and not a data table, since they have one order and no columns, and have to wrap to fit
beside the pond.
