# Where the Ripples Meet

A pond duel that's all about timing. You skip stones from your bank, each touch starts a ring, and
you win a floating leaf by making rings from different turns reach it together. Your rival's rings
cancel yours. There are four computer rivals, six puzzles, and a game for two at one screen.

It's a web page written in Stet, whose pages are experimental. It has been tried only in Chromium.

    stet run --watch    # serves it at http://127.0.0.1:8080, with Node 22.15 or later
    stet prove          # proves the claims
    stet test           # runs the tests, and the page's tests need Chromium
    stet release        # writes the site to site/dist

## Playing

Click or drag on the pond to choose a line, or use the buttons under it, and then press **Throw**.
The arrow keys and T do the same.

The **forecast** gives the net wave under each leaf on each of the next six turns, and outlines what
your line would change. Point at a figure to see the rings that make it, or use the slider to run the
pond forward. **Hint** suggests a line, and **Undo** takes back a throw. The game is saved in the
browser as you play.

## The rules

- A stone's first hop is its stride: 3, 4 or 5 cells. Each hop is a cell shorter than the last, and
  the stone sinks after a hop of 2.
- A turn is one player's throw. After it, every ring widens by one cell, the new ones too. A ring
  counts at radius 1 to 6, and then fades. Distances are straight lines, rounded to whole cells.
- Gold rings count +1 and violet rings −1. Once they've cancelled, a net wave of 3 takes a green
  leaf, for 3 points, and one of 4 takes a red leaf, for 4.
- In a duel, each side has ten stones, and Gold throws first. Meetings that are due after the last
  stone still happen. More points wins, and a tie is a draw.
- A puzzle is solved by taking the leaves that it asks for, while the rival takes none.

## What's proved

These hold for every pond and throw, whenever the code returns an answer.

- A stone touches the water along its row, at those shrinking intervals, and each touch starts one
  ring for its side. Distances are rounded to the nearest cell.
- Every ring widens by exactly one cell a turn, and is gone after radius 6 and no sooner.
- A side gets a leaf exactly when its rings there outnumber the other side's by the leaf's number or
  more. A leaf that's been won never changes hands.
- No stone can win a leaf alone. Every capture has the winner's rings from two different turns.
- The forecast comes true. If nobody throws again, each of its counts of rings is what happens on
  that turn, and so is each capture. The list of meetings has just those captures, soonest first.
- Of the throws that a rival considers, it makes one that it rates highest.
- The leader is the side with the higher score.

## What's only tested

- How a rival rates a throw, for which it calls the same `forecast` as the page. On ponds with one
  leaf, the Otter and the Heron cancel a meeting whenever a throw can, and the Otter takes the leaf
  whenever a throw can. Over ten deals, each rival outscores the one before it.
- Adding up the score, the order of turns, and when a game ends.
- That a deal is the same from both banks, and that each puzzle can be solved.
- Everything on the screen: the forecast's table, the painted waves and leaves, the commentary, the
  mouse, touch and keys, Undo, hints, saving, and two tabs on one game.

No test checks how the animation looks or what the sounds are like.

## The code

In site/src, rules/ has the game and its claims, with no vars or views. state/ has the vars, views/
the markup, and paint/ the canvas. A game is saved as its deal and its throws, and is played again
to load it. A turn is saved before it's animated, so interrupting the animation loses nothing.

The page uses Stet's look, data table, dialogs, shortcuts, tooltips, toasts and icons. It leaves out
extra/undo, because the saved list of throws is already a history, and one that outlasts a reload.
