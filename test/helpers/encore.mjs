// What the scripts that play in the encore share.
import { press_button, until } from "./chromium.mjs";

// A path that wanders off from the couple's hands. The same seed gives the same path.
export function scribble(seed) {
  const random = () => (seed = (seed * 48271) % 2147483647) / 2147483647;
  const places = [[8.5, 5.5]];
  let heading = 0;
  while (places.length < 40) {
    const [x, y] = places.at(-1);
    heading += 2 * random() - 1;
    places.push([x + 0.6 * Math.cos(heading), y + 0.6 * Math.sin(heading)]);
  }

  return places;
}

export async function clear() {
  await press_button("Clear");
  await until(`document.querySelector(".music").innerText.startsWith("24 bars")`);
}
