# Reviews

The five bugs below have been fixed. The owner settled the six questions as the game stands, and
README.md gives each under Limits.

## 2027-01-08, of 9de8c1d

Two bugs, neither in a proved rule. All of this was seen on the built page in Chromium, with its
emulated touch screen standing in for a phone. Places are in tiles from the floor's top left corner.

### Bugs

**1. On a small phone held sideways, the floor fills the screen and traps the finger.**

- **Input.** Open `#long-way` on a touch screen of 640 by 360. Swipe up from the middle of the
  screen, to get to Dance.
- **Right answer.** The whole floor shows, and Dance is in sight or a swipe away, as it is at 641 by
  360. The page's own test says that "the game fits a phone, held either way", but tries 740 by 360.
- **What it did.** The picture is 488 pixels tall, so the last four rows of tiles are cut off. Dance
  is 732 pixels down, with Undo below it. The swipe didn't scroll, and drew 93 steps of line, which
  were saved. Swiping the title moved the page by 34 pixels at most. The only way found to the
  buttons was a swipe inside the 6 pixels of margin beside the picture. The layout is the same at
  568 by 320.

**2. A twirl just after a sharp corner can't be dragged off, and the drag draws more line.**

- **Input.** In First Steps, click (8.5, 5.5) and (8.2, 5.2), and press `t`. The line has 88 steps.
  Now drag from the tip exactly back along the line, through (8.5, 5.5) to (5.5, 5.5).
- **Right answer.** The twirl is rubbed out, and the line ends at (5.5, 5.5), with 30 steps and "3
  bars and 1 beat of music left". The same drag does that if `t` isn't pressed. README.md says that
  a drag which "has gone back along the line" rubs out the whole twirl, and this twirl is none of
  those under Limits.
- **What it did.** The twirl stayed, and the line grew to 112 steps, with "1 bar and 2 beats of
  music left". It's the same with (8.25, 5.1) or the left arrow in place of the second click. After
  a right angle, or two presses of the left arrow, it's rubbed out as it should be.

### For the owner to decide

- **Should a link that's cut short say so?** Three cuts in eight play as a shorter dance, with no
  warning. In The Long Way, click (5.5, 5.5), twirl, and click (14.5, 5.5), which scores 360. With
  only 200 characters left after `long-way/`, its link scores 0, under "Someone has sent you their
  dance." A full encore's link has over 3,000 characters, so a message could well cut it.
- **Should an old tab save a bend that was put back?** Open The Long Way in two tabs, with a saved
  line. Draw more in the second, and close it. In the first, press `[`, the down arrow and Escape.
  That keeps no change, but the old line is saved over the newer one, which is gone for good.
- **Is 200 steps of Undo enough?** Each repeat of a held key is a step. Hold Backspace until a full
  encore line has gone, and Undo brings back only 800 of its 1,152 steps. Limits doesn't say so.

The other entries under Limits were either settled by the owner, or cost only an Undo.

### What else was tried, and held

- About 3,000 random clicks, drags, bends, twirls and keys, by mouse and by finger, in random rooms.
  Every line kept its even steps, its music and its distance from walls and tables. Twirls, Undo and
  Redo were exact. The 101 final lines had the tally of a model written for this review, allowing
  for tiles that a head only grazes. They gave the same after a reload, when danced, and for a
  friend, who saved and won nothing.
- 38,000 random pulls, through a test, on short lines, full ones, and tangles of whole and partly
  rubbed out twirls. Each followed the pull or named what stopped it, and none jumped a table.
- An encore of 48 twirls, dragged across and bent, with no pause as long as a second.
- Holding `t`, Enter and Space; Caps Lock; keys behind the help, and after the focused button is
  disabled; double clicks on buttons that give way to others.
- Twirl's place at 390 by 760 in all nine rooms, with a best score showing, and ten other screens.
- Links with bad escapes, a full stop after them, another room's line, or 500,000 characters.

## 2027-01-08, a second review, of 5d1f514

The code is the same as above, so those findings stand. This review looked mostly at the browser
around the game. Three more bugs, none in a proved rule, all seen on the built page in Chromium.

### Bugs

**1. After the browser's graphics restart, the floor stays blank.**

- **Input.** Open `#long-way`, and click (14.5, 5.5). Restart the browser's GPU process, as can
  happen when a laptop wakes or a driver resets. Here that was DevTools' `Browser.crashGpuProcess`,
  in a Chromium started with `--enable-gpu --ignore-gpu-blocklist --enable-gpu-rasterization
  --use-gl=angle --use-angle=swiftshader --enable-unsafe-swiftshader`.
- **Right answer.** The floor comes back, since the browser gives the canvas back by itself. It sent
  `contextlost` and then `contextrestored`.
- **What it did.** The picture was empty, but for a smudge 17 pixels wide in its top left corner. It
  was still so after a change of room, a dance and 30 seconds. Clicks went on drawing unseen, and
  Save picture saved the empty picture, with no warning. Resizing the window brought the floor back.

**2. Dragging back round a twirl's loop draws more line, and rubs out neither it nor what's before.**

- **Input.** In The Long Way, click (5.5, 5.5), press `t`, and click (14.5, 5.5). Drag from the tip
  back along the line just as it's shown, loop and all: through (5.5, 5.5), (5.1, 5.7), (5.1, 6.2),
  (5.5, 6.4), (5.9, 6.2), (5.9, 5.7) and (5.5, 5.5), to (2.5, 5.5).
- **Right answer.** The line is gone. The help says "Drag back from the tip to rub it out", the
  ticket that a line with twirls is rubbed out "like any other", and README.md that a drag which
  "has gone back along the line" rubs out the whole twirl.
- **What it did.** The twirl stayed, and the drag drew a second loop and a new leg to the start.
  That left 98 steps, and "2 bars and 2 beats of music left". Tracing the line's very points failed
  too, for all of 30 random lines by mouse and 30 by finger. With one press of Rub out after the
  twirl, the same tracing cleared all 60.
- Unlike bug 2 above, this needs no corner. A drag that skips the loop works, but the page never
  says to skip it, and README.md says that a bent twirl must be gone round.

**3. With a high contrast theme, every dance shows three stars.**

- **Input.** Turn on forced colors, as a Windows contrast theme does. Here they were emulated. With
  no records, open The Long Way, click (14.5, 5.5), and dance.
- **Right answer.** No stars, since all three tiles are muddy, and none for the rooms not yet played.
- **What it did.** It showed three solid white stars over "Score −150". Each of the seven other
  rooms with stars showed three solid ones too. The music's meter was invisible.

### For the owner to decide

- **Should a drag end if the mouse's release never arrives?** When moves came with no button down,
  and no release before them, the hovering mouse went on drawing, from 31 steps to 98. The events
  were made up, so how often a real desktop does this isn't known.
- **Does "next time" include going back to a room in an open tab?** Draw in The Long Way, and go to
  another room. Draw a new line in The Long Way in a second tab, and dance it. Back in that room,
  the first tab shows the second's best score, but its own older line.
- **Should a pinch on the floor draw?** A player on a phone may well try to zoom in. The first finger
  draws, which added 59 steps in one try.

### What else was tried, and held

- All eight hints, traced in whole pixels by mouse, and by finger at 390 and 320 pixels wide. Each
  won three stars, and dragging back along each line rubbed all of it out.
- Back and Forward through a friend's link, a link opened in the middle of a dance, an unknown room,
  and a page brought back from the browser's cache after another tab had won stars.
- An old tab that dances, changes room, watches a link or makes no change. None saved over a newer
  line. Storage that's blocked or full says so, and saved data that's cut short doesn't stop play.
- A pen, a release outside the picture, a right click in a drag, a drag with the page's text
  selected, turning the phone in a drag, and Redo after actions that change nothing.
- The proved rules for twirls, at 60 places by walls, corners and tables, and with 24 and 23 steps of
  music left. A worse dance kept the better record.
- A full encore, left for a minute and then danced four times. Each took 34 seconds, as its music
  should, and the heap stayed under 4 MB. Save picture, Copy link, and the help on three phones.

With emulated touch, a tap soon after a quick drag was sometimes lost. A bare page lost one too, so
that's put down to Chromium.
