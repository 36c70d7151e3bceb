@import "stet/look";
@import "./layouts.css";

@palette { color: #f0b83f }

:root {
  --font-sans: "Iowan Old Style", "Palatino Linotype", Palatino, Georgia, "Liberation Serif", serif;
  --font-heading: var(--font-sans);
  --font-size: 17px;
  --radius: 10px;
}

/* It's always night in the ballroom. */
.dark {
  --background: #15111f;
  --foreground: #f3ead9;
  --card: #221a30;
  --popover: #221a30;
  --muted-foreground: #b9adc6;
  --border: #43365a;
  --accent: #3d3058;
  --secondary: #30264a;
  --muted: #30264a;
  --primary: #f0b83f;
  --primary-hover: #ffcf66;
  --primary-foreground: #261a05;
}

body { background: #15111f }

h1 {
  margin: 0;
  color: var(--primary);
  font-size: 2.3rem;
  font-weight: 400;
  line-height: 1.05;
  letter-spacing: 0;
}

h1 small {
  display: block;
  color: var(--foreground);
  font-size: 0.55em;
  font-style: italic;
}

h1 em {
  color: var(--foreground);
  font-size: 0.7em;
}
