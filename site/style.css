@import "stet/look";

@palette { color: #f0b83f }

:root {
  --font-sans: "Iowan Old Style", "Palatino Linotype", Palatino, Georgia, "Liberation Serif", serif;
  --font-heading: var(--font-sans);
  --font-size: 17px;
  --radius: 10px;
}

/* It's always night in the ballroom. */
.dark {
  --background: #15111f;
  --foreground: #f3ead9;
  --card: #221a30;
  --popover: #221a30;
  --muted-foreground: #b9adc6;
  --border: #43365a;
  --accent: #3d3058;
  --secondary: #30264a;
  --muted: #30264a;
  --primary: #f0b83f;
  --primary-hover: #ffcf66;
  --primary-foreground: #261a05;
}

body { background: #15111f }

/* The ballroom is as large as the window's height allows, with everything else beside it. */
main {
  display: grid;
  grid-template:
    "ballroom header" auto
    "ballroom panel" 1fr
    / minmax(0, max(22rem, (100dvh - 100px) * 18 / 14)) min(310px, 38vw);
  gap: 14px 26px;
  justify-content: center;
  padding: 18px;
}

.ballroom {
  position: sticky;
  top: 10px;
  grid-area: ballroom;
  align-self: start;
}

main > header { grid-area: header }

h1 {
  margin: 0;
  color: var(--primary);
  font-size: 2.3rem;
  font-weight: 400;
  line-height: 1.05;
  letter-spacing: 0;
}

h1 small {
  display: block;
  color: var(--foreground);
  font-size: 0.55em;
  font-style: italic;
}

h1 em {
  color: var(--foreground);
  font-size: 0.7em;
}

/* On a small screen that's held sideways, the picture and the rooms stay in sight, and the rest is
   swiped past beside them. The 76 pixels are the rooms and the padding. */
@media (orientation: landscape) and (max-width: 740px) and (max-height: 540px),
  (orientation: landscape) and (max-height: 390px) {
  main {
    grid-template-columns: minmax(0, calc((100dvh - 76px) * 18 / 14)) min(310px, 38vw);
    gap: 8px;
    padding: 8px;
  }

  .ballroom { top: 8px }
  .ballroom > nav { gap: 2px }
  h1 { padding-inline: 6px; font-size: 1.4rem }
}

/* One column is only for a screen that's tall enough to show the picture at its full width. */
@media (max-width: 640px) and (min-height: 541px), (max-aspect-ratio: 1) {
  main {
    grid-template: "header" "ballroom" "panel" / minmax(0, 1fr);
    gap: 10px;
    padding: 10px 6px;
  }

  .ballroom { position: relative; top: 0 }
  h1 { font-size: 1.6rem; text-align: center }
  h1 small { display: inline; font-size: 0.7em }
}
