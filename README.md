# Waltz of Mop and Broom

After the ball, a mop and a broom clean the floor by waltzing around each other. You draw the path
of their joined hands, so that the broom reaches every dusty tile before the mop does. There are
eight rooms to solve, and an encore where the whole floor is dusty.

It's a web page written in Stet, whose pages are experimental. It has only been tried in Chromium.

    stet run --watch                  # serves the page, and prints its address
    stet prove --thorough             # proves the claims
    stet test --thorough --scripts    # runs the tests, which need Chromium and Node

## How to play

Drag or click on the floor to draw, or use the arrow keys. Drag back from the tip to rub it out.
A mark on each dusty tile shows what will become of it. If the mop would get there first, take a
longer way: half a bar more swaps the partners. You can pull the middle of the line to make it
longer, as in "Bending the line", or press **Twirl** to swap them at its tip. Then press **Dance**.

| Who touches a dusty tile | It ends up | Points |
|-|-|-:|
| The broom, and later the mop | shining | 100 |
| Only the broom | swept | 40 |
| The mop first | muddy, for good | −50 |

You get one star if the broom is first to half of the dusty tiles, two if it's first to all of them,
and three if they all shine. With three stars, each beat of music to spare adds 10 points. Tiles
that had no dust can be swept and shined too, which adds to the pattern but not to the score.

The browser keeps your stars, your best scores and your latest line in each room. If two tabs draw
in one room, the later line is the one that's there when the page is next opened. Copy a finished
dance as a link to show a friend.

## Twirling

**Twirl**, or `t`, has the mop and the broom change places at the tip. Try it in The Long Way: click
three tiles ahead of the couple, press Twirl, and click the far side of the floor.

- **A twirl is a little loop in the line,** exactly half a bar long, since only distance turns the
  couple. It ends exactly where it began, and stays within a tile of there. The partners sweep and
  mop as they go round, so twirl before they reach the dust.
- **It works wherever the tip is,** even at the start. The loop lies to the right of the way that
  the line is going, or else wherever the walls and tables leave space.
- **It needs half a bar of music.** With less, the button is disabled, and `t` adds nothing.
- **Each press adds one,** as one step of Undo, however long the key is held. A bend or a drag
  that's under way is kept first, as its own step, and ends there. Twirl is only offered while
  drawing.
- **Dragging back rubs it out whole,** whether you go round its loop or skip it, and drawing goes on
  from the same tip. A drag draws nothing while it's *on the twirl*, which is within 0.6 of a tile
  of its end or 0.4 of its loop. The twirl goes once the drag has been all the way round the loop,
  in either direction, or has left it by going back along the line. Any other way out draws on.
- **Otherwise it's line like any other.** Rub out takes it back a little at a time, a bend reshapes
  it, and links and saved lines are spelled as before.

## Bending the line

Take hold of the line and pull. The half bar on each side bends, the rest stays exactly where it is,
and the couple dance what follows that much later or earlier. Try it in The Long Way: click the far
side of the floor, and then pull the line down from its second dot until the marks turn gold.

- **Taking hold.** Press within half a tile of the line, and more than a tile from its tip. That
  holds the nearest point, or the later of two. If the nearest is the start, the press draws, like
  any other. So does a click, which never moves a fifth of a tile. A hovering mouse lights up the
  stretch that it would bend.
- **Pulling.** The held point follows the pointer to within a quarter of a tile. The bend depends
  only on the old line, the held point and where the pointer is now, so going back to where you
  pressed gives the old line. The page says how many beats longer or shorter the line is.
- **Limits.** The held point goes straight toward the pointer until any part of the stretch meets a
  wall or a table, or the music is used up, and the page says which. The line never jumps a table,
  and its end is never cut off.
- **Letting go.** Lifting keeps the bend, as one step of Undo if anything changed. Escape puts the
  old line back. An interrupted touch keeps its bend, but is never a click.
- **Keys.** `[` and `]` move a hold to the previous or next beat's dot, beginning from the tip.
  `[` goes no further than the first dot, and `]` lets go after the last. Each arrow pulls the held
  dot a tenth of a tile, and all its pulls are one bend. Moving the hold keeps the bend, and any
  other action but Escape keeps it and lets go.

A friend's dance can't be bent.

## Limits

- **Quick curves aren't smoothed.** Their bends are cut between the device's points, as below.
- **A bend keeps the corners that its stretch had,** and a pull along the line folds it back on
  itself. A sharp corner that's against a wall or a table can stop a bend early.
- **A hairpin rubs the line out,** if the way back is within about a third of a tile of the way out.
  Undo can't bring back what was drawn and rubbed out in one stroke.
- **A drag that stops on a twirl leaves it there,** unless it has been round the loop to within a
  quarter of a tile. So a drag across the loop has to go 1.3 tiles before it draws. And if the line
  before a twirl is too short to lead off it, as at the very start, go round the loop or use
  Rub out.
- **Where a loop lies along the line that led to it,** as it may by a corner or a wall, a drag
  across the loop is also a drag back, and rubs it out. Click to draw that way.
- **A twirl that's been bent or partly rubbed out is just a loop,** so a drag has to go back round
  it to rub it out.
- **Undo ends on leaving a room,** or on a reload, so a line that's cleared is gone after that. Only
  the latest line is kept, which may not be the best score's.
- **Undo keeps 200 steps,** and each repeat of a held key is one.
- **A link is only for watching,** even the player's own.
- **A link that's cut short may play as a shorter dance,** with no warning.
- **An open tab keeps its own line** in each room where it has drawn, whatever other tabs draw.
- **The tab that last changed a room's line is the one whose line is saved,** even if that change
  was a bend that was put back.
- **A drag lasts until the browser reports its end.** If a mouse's release is lost, it draws on.
- **A pinch on the floor draws,** and doesn't zoom.
- **Save picture saves a blank picture** after the browser's graphics restart, until the browser has
  given the canvas back.
- **A desktop window as small as a sideways phone gets that phone's layout.**

## What speed does to a line

The couple's turn depends only on the line, and the line only on the path that the mouse or the
finger reports. The same path gives the very same line, whether it arrives as a few long moves or as
many short ones, and however many of them come in one frame.

But a device only reports so often, and the page joins its points with straight legs. So a very
quick curve has its bends cut. Its line is shorter, and the couple turn that much less. Here's a
circle with a radius of three tiles. A step is a tenth of a tile, and 48 make a bar.

| The circle arrives as | With an ordinary mouse, at 125 points a second | Its line has |
|-|-|-|
| 960 points | 8 seconds | 184 steps |
| 48 points or more | 0.4 seconds or more | the same, to within a step |
| 20 points | a sixth of a second | 182 steps |
| 10 points | a twelfth of a second | 179 steps |

A browser that lacks `getCoalescedEvents` only gives one point in each frame.

Tighter bends lose more. And at any speed, the least difference between two paths can decide whether
a hairpin rubs the line out, or whether a drag across the middle of a table gets round it. The
forecast and the dance both use the line that's shown.

## The rules that it keeps

### Proved

A line is made of *steps*, each a tenth of a tile, and 48 make a bar. A partner cleans with its
*head*, the bristles or the strings, which counts as a circle 0.6 of a tile across.

Two gaps apply throughout:

- **The proofs cover the rules, and not the page around them.** It's only tested that a drag, a
  click or a key does the right thing, that the floor and the panel show the right answer, and that
  the browser keeps what's saved.
- **Most don't rule out a crash or a long wait.** They show that any answer which comes is right.

The rules hold for every line, whether it was drawn, bent, twirled or read from a link.

- **Each tile follows the exact order of its touches,** at every step of a dance. A dusty tile is
  muddy exactly when the mop came first, and shines exactly when the broom came first and the mop
  came later. A swept or shining tile is never spoiled.
- **A partner touches just the tiles that its head passes over,** however slightly or briefly. That
  goes by every thousandth of a tile along the line. The two never touch one tile in the same step,
  so there are no ties.
- **The partners are always exactly opposite,** both at the steps and as they glide between them.
  They're at arm's length, to within a hundredth of a tile.
- **Turning depends only on distance,** counted in steps. Any two lines have turned the couple alike
  after the same number of steps, even partway through one. Each step turns them clockwise by a 48th
  of a turn, to within two percent, and each bar by exactly one turn.
  - A step may be one percent long or short, so against a ruler a line can gain or lose up to one
    step in 100.
  - That a quick drag gives the same line as a slow one is only tested. See "What speed does to a
    line".
- **A line never outlasts its music, and no head goes into a wall or a table.** Between steps,
  that's to within a hundredth of a tile.
- **A twirl changes nothing before it, and leaves the tip exactly where it was.** It adds exactly
  half a bar if there's that much music, and otherwise nothing. Each of its steps is within a tile
  of the tip, and it ends with the mop and the broom exactly in each other's places.
- **There's space for a twirl wherever a line can go,** in all nine rooms. A new room with its
  tables elsewhere would need this proof extended.
- **A bend moves nothing outside its stretch.** Every point that's half a bar or more along the line
  from the held one stays exactly where it was, and so do the start and the tip. A pull of zero
  gives the old line exactly.
  - What happens inside the stretch is only tested. That includes following the pointer, and never
    jumping a table.
- **A press holds the nearest point of the line,** or the later of two that are as near. It holds
  nothing if that point is the start or is more than half a tile away, or if the tip is within a
  tile.
- **A line scores just what it earned.** Each of the room's dusty tiles is scored once, as the whole
  dance left it, and no other tile is. The stars, the bonus and the total are exactly those under
  "How to play". A beat that the dance has begun isn't spare.
- **Recording a dance keeps the room's better score and its better stars,** and changes no other
  room's. The encore gives no stars. Only the code that ends a dance can record one.
  - That each finished dance does get recorded is only tested. Saved records are believed, so a
    player can edit their own.
- **A friend's dance is never recorded, or saved over the player's line,** for as long as the page
  has it marked as a friend's. This proof relies on Stet's experimental model of a page.
  - That a link's dance gets that mark, and keeps it, is only tested.
- **A whole link gives back its room and its line.** No link, however damaged, can crash the code
  that reads it, or give a dance that breaks its room's rules.
  - Damage isn't always noticed. A link that's been cut short may play just the first part of the
    dance, for another score, with no warning.

### Checked as it runs

- A dance is only recorded, and a line only saved, under the room whose plan it was drawn on.
- Saved stars are from 0 to 3. If not, the page starts with no records.
- A room's tables are on the floor, and the couple have space at its start. The rooms are constants,
  so a bad one stops the build.

### Only tested

- **Speed.** Random paths, in a room with a table and off its floor, give the very same line at four
  speeds. A circle, a wave, a curve along a wall and one round a table give the same line to within
  a step, from 48 points to 960. A hand that rests and shakes soon stops adding distance, wherever
  it is. In Chromium, scribbles by mouse and by finger leave the same tally and as much music,
  with up to 39 moves in a frame.
- **Bending.** Random lines are bent over and over, among walls and tables. The held point follows to
  within a quarter of a tile, or else the line is up against what's named. No bend jumps a table,
  and a small pull makes a small change. A straight line's bend is smooth. In Chromium, a full
  encore line bends the same by any route, by mouse and by finger. A friend's dance can't be bent.
  - That it keeps up was measured by hand: about 20 ms a frame on a full encore line, in Chromium
    with no GPU, of which the forecast is 4.
- **Twirling.** The forecast that the page shows for a line with twirls is what its dance gives, for
  the player and for a friend. Random lines with twirls and sharp corners are rubbed out by dragging
  back, round their loops or past them. A drag leaves a twirl whole or rubs it out whole, alike at
  any speed, and one that sets off clear of the line draws on. Random lines with twirls pass the
  same bending test as those without.
- Tracing each room's hint exactly wins three stars, at four speeds.
- The next visit finds each room's line, whatever was last done to it, and with several tabs open.
- Links are spelled as they always have been, so old ones still open.
- The line on the floor is the open room's. That's tried after every event of every page test.
- **Sideways phones.** On sixteen screens from 568 by 320 up, the whole picture stays in sight and
  nothing sticks out. On three, swipes beside the picture reach the buttons and draw nothing.
- **A restart of the browser's graphics.** The same picture comes back by itself, whether that's
  before, during or after a dance, and Save picture then saves it.
- **Stars and the music's meter** are read from screenshots, in the game's own colors and with
  forced colors, dark and light. There, a star that isn't won is hollow.
- The page: what the canvas and the panel show, Undo, interrupted gestures, saving, a phone's
  layout, and that each key has a button, but for the arrows and those that bend. Tests check which
  notes are played, but nobody has listened to them.

Beside the proofs, random dances are compared with a plain model that does its own geometry.

## The code

In `site/src/`, `rules/` has no vars or views, and `paint/` draws on the canvas. The page's state is
mostly in `draft.stet`, `game.stet`, `progress.stet` and `sketchbook.stet`, and its views start at
`app.stet`. In `rules/`, a bend goes from `hold.stet` to `ribbon.stet`, which makes its curve, and
`pacing.stet`, which cuts that into steps. `bend.stet` puts them together. `twirl.stet` has the
twirl's loops, `steering.stet` has what a drag draws, and `retracing.stet` what it rubs out.

It uses Stet's look, icons, dialog, toasts, shortcuts and undo. It leaves out two parts that might
fit. The rooms are plain links and not tabs, since tabs would take the arrow keys that draw. There
are no tooltips, since every button has its words on it.
