# Waltz of Mop and Broom

After the ball, a mop and a broom clean the floor by waltzing around each other. You draw the path
of their joined hands, so that the broom reaches every dusty tile before the mop does. There are
eight rooms to solve, and an encore where the whole floor is dusty.

It's a web page written in Stet, whose pages are experimental. It has only been tried in Chromium.

    stet run --watch                  # serves the page, and prints its address
    stet prove --thorough             # proves the claims
    stet test --thorough --scripts    # runs the tests, which need Chromium

## How to play

Drag or click on the floor to draw, or use the arrow keys. Drag back along the line to rub it out.
A mark on each dusty tile shows what will become of it. If the mop would get there first, take a
longer way: half a bar more swaps the partners. Then press **Dance**.

| Who touches a dusty tile | It ends up | Points |
|-|-|-:|
| The broom, and later the mop | shining | 100 |
| Only the broom | swept | 40 |
| The mop first | muddy, for good | −50 |

You get one star if the broom is first to half of the dusty tiles, two if it's first to all of them,
and three if they all shine. With three stars, each beat of music to spare adds 10 points. Tiles
that had no dust can be swept and shined too, which adds to the pattern but not to the score.

The browser keeps your stars and best scores. Lines last until the page is reloaded, so copy a
finished dance as a link to keep it or to show a friend.

## The rules that it keeps

These are proved, for every call that returns, of the code in `site/src/rules/`:

- **Each tile follows the exact order of its touches.** At every step of a dance, a tile is what
  its touches so far have made it. A dusty tile is muddy exactly when the mop came first, and shines
  exactly when the broom came first and the mop came later. A swept or shining tile is never
  spoiled. The partners never touch one tile at the same step, so there are no ties.
- **The partners are always opposite,** at arm's length from their hands, at every step.
- **Turning depends only on distance.** Every step of a line is a tenth of a tile, to within one
  percent. Any two lines have turned the couple alike after the same number of steps, and the turn
  repeats with each bar.
- A line never outlasts its music, and no step swings a partner into a wall.
- Two stars need every scored tile to be swept or shining, and three need them all to shine.
- Recording a dance never lowers a best score or takes away a star.

These are only tested:

- Which tiles a partner's head reaches, and that the couple turn evenly, once in a bar. Random
  dances are compared with a plain model that does its own geometry.
- Turning a drag into steps. A straight drag gives the very same line at each speed that's tried,
  and one with corners gives the same line to within a twentieth of a tile.
- Keeping clear of tables, picking out the tiles to score, and adding up the points.
- That tracing each room's hint exactly wins three stars, and that a link gives back its line.
- The page: what the canvas and the panel show, Undo, interrupted gestures, saving, and a phone's
  layout. Tests check which notes are played, but nobody has listened to them.

## The code

In `site/src/`, `rules/` has no vars or views, and `paint/` draws on the canvas. The page's state is
mostly in `draft.stet`, `game.stet` and `progress.stet`, and its views start at `app.stet`.

It uses Stet's look, icons, dialog, toasts, shortcuts and undo. It leaves out two parts that might
fit. The rooms are plain links and not tabs, since tabs would take the arrow keys that draw. There
are no tooltips, since every button has its words on it.
