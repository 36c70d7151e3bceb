# Reviews

## 2027-01-08, of 9de8c1d

Two bugs, neither in a proved rule. All of this was seen on the built page in Chromium, with its
emulated touch screen standing in for a phone. Places are in tiles from the floor's top left corner.

### Bugs

**1. On a small phone held sideways, the floor fills the screen and traps the finger.**

- **Input.** Open `#long-way` on a touch screen of 640 by 360. Swipe up from the middle of the
  screen, to get to Dance.
- **Right answer.** The whole floor shows, and Dance is in sight or a swipe away, as it is at 641 by
  360. The page's own test says that "the game fits a phone, held either way", but tries 740 by 360.
- **What it did.** The picture is 488 pixels tall, so the last four rows of tiles are cut off. Dance
  is 732 pixels down, with Undo below it. The swipe didn't scroll, and drew 93 steps of line, which
  were saved. Swiping the title moved the page by 34 pixels at most. The only way found to the
  buttons was a swipe inside the 6 pixels of margin beside the picture. The layout is the same at
  568 by 320.

**2. A twirl just after a sharp corner can't be dragged off, and the drag draws more line.**

- **Input.** In First Steps, click (8.5, 5.5) and (8.2, 5.2), and press `t`. The line has 88 steps.
  Now drag from the tip exactly back along the line, through (8.5, 5.5) to (5.5, 5.5).
- **Right answer.** The twirl is rubbed out, and the line ends at (5.5, 5.5), with 30 steps and "3
  bars and 1 beat of music left". The same drag does that if `t` isn't pressed. README.md says that
  a drag which "has gone back along the line" rubs out the whole twirl, and this twirl is none of
  those under Limits.
- **What it did.** The twirl stayed, and the line grew to 112 steps, with "1 bar and 2 beats of
  music left". It's the same with (8.25, 5.1) or the left arrow in place of the second click. After
  a right angle, or two presses of the left arrow, it's rubbed out as it should be.

### For the owner to decide

- **Should a link that's cut short say so?** Three cuts in eight play as a shorter dance, with no
  warning. In The Long Way, click (5.5, 5.5), twirl, and click (14.5, 5.5), which scores 360. With
  only 200 characters left after `long-way/`, its link scores 0, under "Someone has sent you their
  dance." A full encore's link has over 3,000 characters, so a message could well cut it.
- **Should an old tab save a bend that was put back?** Open The Long Way in two tabs, with a saved
  line. Draw more in the second, and close it. In the first, press `[`, the down arrow and Escape.
  That keeps no change, but the old line is saved over the newer one, which is gone for good.
- **Is 200 steps of Undo enough?** Each repeat of a held key is a step. Hold Backspace until a full
  encore line has gone, and Undo brings back only 800 of its 1,152 steps. Limits doesn't say so.

The other entries under Limits were either settled by the owner, or cost only an Undo.

### What else was tried, and held

- About 3,000 random clicks, drags, bends, twirls and keys, by mouse and by finger, in random rooms.
  Every line kept its even steps, its music and its distance from walls and tables. Twirls, Undo and
  Redo were exact. The 101 final lines had the tally of a model written for this review, allowing
  for tiles that a head only grazes. They gave the same after a reload, when danced, and for a
  friend, who saved and won nothing.
- 38,000 random pulls, through a test, on short lines, full ones, and tangles of whole and partly
  rubbed out twirls. Each followed the pull or named what stopped it, and none jumped a table.
- An encore of 48 twirls, dragged across and bent, with no pause as long as a second.
- Holding `t`, Enter and Space; Caps Lock; keys behind the help, and after the focused button is
  disabled; double clicks on buttons that give way to others.
- Twirl's place at 390 by 760 in all nine rooms, with a best score showing, and ten other screens.
- Links with bad escapes, a full stop after them, another room's line, or 500,000 characters.
