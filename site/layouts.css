/* Where things go at each size of window. The size picks a frame, and separately a panel.

   Frames, of which just one applies:
     wide       The panel is beside the picture.
     sideways   The same with tight margins, for a small phone that's held sideways.
     stacked    The panel is below the picture.

   Panels, each of which builds on the one before:
     roomy      The tally has two rows, and is above Dance.
     compact    The gaps are smaller, and the tally is below the buttons.
     upright    The tally is one row above Dance, and the buttons are three to a row.

   These are all the ways that they combine, each with a width and height that has it:
                roomy        compact      upright
     wide       1280 x 800   900 x 500
     sideways   720 x 540    640 x 360
     stacked    701 x 900    640 x 541    390 x 760

   Two small things adapt by themselves. The rooms' links show numbers where their names don't fit
   (dance_card.css), and Stet's `wide-only` hides the help's keys in a narrow window.

   This sheet comes before the others, so a selector that overrides one of theirs names a parent. */

/* The wide frame. The ballroom is as large as the window's height allows. */
main {
  display: grid;
  grid-template:
    "ballroom header" auto
    "ballroom panel" 1fr
    / minmax(0, max(22rem, (100dvh - 100px) * 18 / 14)) min(310px, 38vw);
  gap: 14px 26px;
  justify-content: center;
  padding: 18px;
}

.ballroom {
  position: sticky;
  top: 10px;
  grid-area: ballroom;
  align-self: start;
}

main > header { grid-area: header }
main > .panel { grid-area: panel }

/* The sideways frame. The picture and the rooms stay in sight, and the rest is swiped past beside
   them. The 76 pixels are the rooms and the padding. */
@media (orientation: landscape) and (max-width: 740px) and (max-height: 540px),
  (orientation: landscape) and (max-height: 390px) {
  main {
    grid-template-columns: minmax(0, calc((100dvh - 76px) * 18 / 14)) min(310px, 38vw);
    gap: 8px;
    padding: 8px;
  }

  .ballroom { top: 8px }
  .ballroom > nav { gap: 2px }
  main h1 { padding-inline: 6px; font-size: 1.4rem }
}

/* The stacked frame is only for a window that's tall enough to show the picture at full width. */
@media (max-width: 640px) and (min-height: 541px), (max-aspect-ratio: 1) {
  main {
    grid-template: "header" "ballroom" "panel" / minmax(0, 1fr);
    gap: 10px;
    padding: 10px 6px;
  }

  .ballroom { position: relative; top: 0 }
  main h1 { font-size: 1.6rem; text-align: center }
  main h1 small { display: inline; font-size: 0.7em }
}

/* The roomy panel is what panel.css, tally.css and controls.css give by themselves. In the compact
   panel, the buttons come before the figures, so that they're on the screen with the floor. */
@media (max-width: 700px), (max-height: 500px) {
  main > .panel { gap: 10px; padding-inline: 6px }
  .panel .advice { min-height: 0 }
  .panel > .tally, .panel > footer { order: 1 }
}

/* In the upright panel, the tally comes first again, to be watched while the line is bent. It
   shrinks to a row, and the buttons close up to leave space for it. */
@media (max-width: 700px) and (orientation: portrait) {
  main > .panel { gap: 8px }
  .panel > .tally { order: 0; padding: 0; border: 0; background: none; font-size: 0.85rem }
  .tally h3 { margin-bottom: 2px; font-size: inherit }
  .tally ul { grid-template-columns: repeat(4, auto); gap: 2px }
  .tally li { gap: 3px }
  .tally .mark { width: 20px; height: 20px; margin-right: 0 }
  .controls button:not(.main) { flex-basis: 30% }
}
