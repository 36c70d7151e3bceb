# Waltz of Mop and Broom

This is a puzzle game that you play in a browser. After the ball, a mop and a broom clean the floor
by waltzing around each other. You draw the path of their joined hands, so that the broom reaches
every dusty tile before the mop does. There are eight rooms to solve, and an encore where the whole
floor is dusty.

It's written in Stet, whose pages are experimental, and it has only been tried in Chromium.

## Win your first room

You need Stet, and Node 22.15 or later. In this folder, run:

    stet run

1. Open the address that it prints, which is http://127.0.0.1:8080. A first visit begins in First
   Steps, which has four gray, dusty tiles.
2. Click the head of the pink arrow. That draws a straight line from the couple's hands. A gold mark
   on each dusty tile, and "4 shining" beside the floor, forecast what the dance will do.
3. Press **Dance**. The couple waltz along the line, and you win three stars:

       4 shining           400
       4 beats to spare     40
       Score               440

Now press **Next room**. In The Long Way, a straight line brings the mop to the dust first, so
you'll need a [twirl](#twirling) or a [bend](#bending).

## The rules

A line is made of *steps*, each a tenth of a tile long, and its far end is its *tip*. Sixteen steps
make a *beat*, which is marked by a dot. Three beats make a *bar*, in which the couple turn once, so
half a bar more on the way swaps who arrives first. Each room has only so many bars of music.

A rule that's marked *(proved)* holds for every line, whether it was drawn, bent, twirled or read
from a link. The rest are only tested. [How sure the rules are](#how-sure-the-rules-are) says more.

### The dance

- **Turning depends only on distance,** counted in steps. Any two lines have turned the couple alike
  after the same number of steps, even partway through one. Each step turns them clockwise by a 48th
  of a turn, to within two percent, and each bar by exactly one turn. A step may be one percent long
  or short, so against a ruler a line can gain or lose up to one step in 100. *(proved)*
- **The partners are always exactly opposite,** both at the steps and as they glide between them.
  They're at arm's length, to within a hundredth of a tile. *(proved)*
- **A partner touches just the tiles that its head passes over,** however slightly or briefly. Its
  *head* is its bristles or its strings, and counts as a circle 0.6 of a tile across. Touches go by
  every thousandth of a tile along the line. The two never touch one tile in the same step, so there
  are no ties. *(proved)*
- **A line never outlasts its music, and no head goes into a wall or a table.** Between steps,
  that's to within a hundredth of a tile. *(proved)*

### The score

| Who touches a dusty tile | It ends up | Points |
|-|-|-:|
| The broom, and later the mop | shining | 100 |
| Only the broom | swept | 40 |
| The mop first | muddy, for good | −50 |

- **Each tile follows the exact order of its touches,** as in the table, at every step of a dance.
  A swept or shining tile is never spoiled. *(proved)*
- **Each dusty tile is scored once,** as the whole dance left it. Tiles that had no dust can be
  swept and shined too, which adds to the pattern but not to the score. *(proved)*
- **You get one star** if the broom is first to half of the dusty tiles, two if it's first to all of
  them, and three if they all shine. With three stars, each beat of music to spare adds 10 points. A
  beat that the dance has begun isn't spare. *(proved)*

### Drawing

- **Drag or click on the floor to draw,** or use the arrow keys. Drag back from the tip to rub the
  line out. Each key has a button too, but for the arrows and the keys that bend.
- **The forecast and the dance both use the line that's shown,** so they always agree.
- **The line depends only on the path that the mouse or the finger reports.** The same path gives
  the very same line, whether it arrives as a few long moves or as many short ones, and however many
  come in one frame. A hand that rests and shakes soon stops adding distance, wherever it is.
- **Tracing a room's hint exactly wins three stars.** Press **Hint** to see it.

### Twirling

**Twirl**, or `t`, adds a little loop at the tip. To win The Long Way with one, click three tiles
ahead of the couple's hands, press Twirl, and click the far side of the floor.

- **A twirl has the mop and the broom exactly change places.** It's exactly half a bar long, stays
  within a tile of the tip, ends exactly where it began, and changes nothing before it. With less
  than half a bar of music left, it adds nothing. *(proved)*
- **There's space for one wherever a line can go,** even at the start, in all nine rooms. *(proved)*
- **The loop lies to the right** of the way that the line is going, or else wherever the walls and
  tables leave space. The partners sweep and mop as they go round, so twirl before the dust.
- **Each press adds one,** as one step of Undo, however long the key is held. A bend or a drag
  that's under way is kept first, as its own step, and ends there. The button is only offered while
  drawing, and is disabled when the music is too short.
- **Dragging back rubs a twirl out whole,** and drawing goes on from the same tip. It goes once the
  drag has been all the way round the loop, in either direction and to within a quarter of a tile,
  or has left it by going back along the line. If the line before it is too short for that, as at
  the very start, go round the loop or press Rub out.
- **A drag draws nothing while it's on a twirl,** which is within 0.6 of a tile of its end or 0.4 of
  its loop. One that stops there leaves the twirl whole, and one that leaves it any other way draws
  on. So a drag across the loop has to go 1.3 tiles before it draws.
- **Otherwise it's line like any other.** Rub out takes it back a little at a time, and a bend
  reshapes it. After either, it's just a loop, and a drag has to go back round it to rub it out.

### Bending

Take hold of the middle of the line and pull, and the couple dance what follows that much later or
earlier. To win The Long Way like this, click the far side of the floor, and then pull the line down
from its second dot until the marks turn gold.

- **A press holds the nearest point of the line,** or the later of two that are as near. It holds
  nothing if that point is the start or is more than half a tile away, or if the tip is within a
  tile. *(proved)*
- **A press that holds nothing draws.** So does a click, which is a press that never moves a fifth
  of a tile. A hovering mouse lights up the stretch that it would bend.
- **Only the half bar on each side of the held point bends.** Every other point stays exactly where
  it was, and so do the start and the tip. A pull of zero gives the old line exactly. *(proved)*
- **The held point follows the pointer,** to within a quarter of a tile. The bend depends only on
  the old line, the held point and where the pointer is now. A small pull makes a small change, and
  a straight line bends smoothly. The page says how many beats longer or shorter the line is.
- **A wall, a table or the music can stop it,** and the page says which. The held point goes
  straight toward the pointer until any part of the stretch meets a wall or a table, or the music is
  used up. The line never jumps a table.
- **Lifting keeps the bend,** as one step of Undo if anything changed, and Escape puts the old line
  back. An interrupted touch keeps its bend, but is never a click.
- **The keys can bend too.** `[` and `]` move a hold to the previous or next dot, beginning from the
  tip. `[` goes no further than the first dot, and `]` lets go after the last. Each arrow pulls the
  held dot a tenth of a tile, and all its pulls are one bend. Moving the hold keeps the bend, and
  any other action but Escape keeps it and lets go.

### Saving and sharing

- **The browser keeps your records and your latest line** in each room. That line may not be the one
  that made your best score.
- **Recording a dance keeps the room's better score and its better stars,** and changes no other
  room's. The encore gives no stars. Only the code that ends a dance can record one. *(proved)*
- **An open tab keeps its own line** in each room where it has drawn, whatever other tabs draw. The
  next visit finds the line of the tab that last changed it, even if that change was a bend that was
  put back.
- **Copy link shares a finished dance.** A link is only for watching, even your own, so its line
  can't be bent or twirled. Links and saved lines are spelled as they always have been, so old ones
  still open.
- **A whole link gives back its room and its line.** No link, however damaged, can crash the code
  that reads it, or give a dance that breaks its room's rules. *(proved)*
- **A link's dance is never recorded, or saved over your line,** for as long as the page has it
  marked as a friend's. *(proved)*

### The screen

- **The game fits a phone, held either way.** Held sideways, from 568 by 320 pixels up, the whole
  picture stays in sight, and swipes beside it reach the buttons without drawing.
- **The picture comes back by itself** if the browser's graphics restart, even during a dance.
- **A high contrast theme still shows the stars and the music's meter.** A star that isn't won is
  hollow there.

## Limits

- **A very quick curve has its corners cut.** A device only reports so often, and the page joins its
  points with straight legs, so the line is shorter and the couple turn that much less. Tighter
  curves lose more, and a browser that lacks `getCoalescedEvents` gives only one point in each
  frame. Here's a circle with a radius of three tiles.

  | It arrives as | With an ordinary mouse, at 125 points a second | Its line has |
  |-|-|-|
  | 960 points | 8 seconds | 184 steps |
  | 48 points or more | 0.4 seconds or more | the same, to within a step |
  | 20 points | a sixth of a second | 182 steps |
  | 10 points | a twelfth of a second | 179 steps |

- **A hairpin rubs the line out,** if the way back is within about a third of a tile of the way out.
  At any speed, the least difference between two paths can decide that, or whether a drag across the
  middle of a table gets round it.
- **Where a twirl's loop lies along the line that led to it,** as it may by a corner or a wall, a
  drag across the loop is also a drag back, and rubs it out. Click to draw that way.
- **A bend keeps the corners that its stretch had,** and a pull along the line folds it back on
  itself. A sharp corner that's against a wall or a table can stop a bend early.
- **A drag lasts until the browser reports its end.** If a mouse's release is lost, it draws on.
- **A pinch on the floor draws,** and doesn't zoom.
- **Undo goes back 200 times at most,** and each repeat of a held key uses one. It can't bring back
  what was drawn and rubbed out in one stroke. It ends on leaving a room or on a reload, so a line
  that's cleared is gone after that.
- **Saved records are believed,** so a player can edit their own.
- **A damaged link isn't always noticed.** One that's cut short may play just the first part of the
  dance, for another score, with no warning.
- **Save picture saves a blank picture** after the graphics restart, until the browser has given the
  canvas back.
- **A desktop window as small as a sideways phone gets that phone's layout.**

## How sure the rules are

    stet prove --thorough             # proves the claims
    stet test --thorough --scripts    # runs the tests, which need Chromium

**The marked rules are proved.** They cover how the couple move, what becomes of each tile, the
score, what a twirl adds, what a bend leaves alone, the records and the links. Most of the proofs
show that any answer which comes is right, and don't rule out a crash or a long wait. The one about
a friend's dance relies on Stet's experimental model of a page. The one about space for a twirl
would have to be extended for a new room with its tables elsewhere.

**Three things are checked as the game runs.** A dance is only recorded, and a line only saved,
under the room that it was drawn in. Saved stars have to be from 0 to 3, or the page starts with no
records. A room's tables have to be on the floor, with space for the couple at its start, and since
the rooms are constants, a bad one stops the build.

**Everything else is only tested.** That includes:

- What a drag draws and rubs out, and that its speed makes no difference. The tests try random
  paths, and real mouse and touch events in Chromium.
- What happens inside the stretch that bends. The tests bend random lines over and over, among walls
  and tables.
- The whole page around the rules. No proof says that a click or a key does the right thing, that
  the floor and the panel show the right answer, or that the line on the floor is the open room's.
  Nor does one say that each finished dance gets recorded, that a link's dance gets and keeps its
  mark as a friend's, or that the browser keeps what's saved.

Random dances are also compared with a plain model that does its own geometry. Phones and themes are
only emulated, and though tests check which notes are played, nobody has listened to them. Speed was
measured by hand: bending a full encore line takes about 20 ms a frame, in Chromium with no GPU.

## The code

`stet run --watch` rebuilds the page as you edit it. Most of it is in `site/src/`, where each file's
tests are beside it.

- **The views** start at `app.stet`, and `paint/` draws on the canvas. `site/layouts.css` says where
  everything goes at each size of window.
- **The state** is mostly in `game.stet`, `progress.stet`, `sketchbook.stet` and `draft.stet`, which
  has the line and the gesture that's under way. Keys and buttons reach it through `actions.stet`.
- **The rules** are in `rules/`, which has no vars or views. `steering.stet` has what a drag draws,
  `retracing.stet` what it rubs out, and `twirl.stet` the twirl's loops. A bend goes from
  `hold.stet` to `ribbon.stet`, which makes its curve, and `pacing.stet`, which cuts that into
  steps. `bend.stet` puts them together.
- **The tests' helpers** are in `player.tests` for the page, and `rules/helpers.tests` for the
  rules. The scripts in `test/` drive the built page in Chromium, for what a page test can't do.

The page uses Stet's look, icons, dialog, toasts, shortcuts and undo. It leaves out two parts that
might fit. The rooms are plain links and not tabs, since tabs would take the arrow keys that draw.
There are no tooltips, since every button has its words on it.
