#!/usr/bin/env node
// Draws on the built page in Chromium, slowly and then quickly, and expects the same line. A quick
// hand makes several moves in one frame, which the browser joins into one event. A page test can't
// make that happen.
import assert from "node:assert/strict";
import { drag, evaluate, finger, mouse, with_page } from "./helpers/chromium.mjs";
import { clear, scribble } from "./helpers/encore.mjs";

// Returns the floor that a new line would leave, and how many events the page was sent.
async function draw(pointer, places, moves_per_frame) {
  await clear();
  await evaluate(`window.events = 0; window.onpointermove = () => { events += 1 }`);
  await drag(pointer, places, moves_per_frame);
  return evaluate(`({
    events,
    music: [...document.querySelectorAll(".bars div div")].map(bar => bar.style.width).join(),
    tiles: document.querySelector(".tally ul").textContent,
  })`);
}

async function expect_the_same_line(name, pointer, places, moves_per_frame) {
  const { events: _, ...slow } = await draw(pointer, places, 1);
  const { events, ...quick } = await draw(pointer, places, moves_per_frame);
  assert(!slow.music.endsWith("100%"), `${name}: nothing was drawn`);
  assert(events < places.length - 1, `${name}: the browser didn't join any moves`);
  assert.deepEqual(quick, slow, `${name}: it's ${quick.tiles} quickly, but ${slow.tiles} slowly`);
}

await with_page("encore", [], async () => {
  const circle = Array.from({ length: 49 }, (_, i) => {
    const angle = (2 * Math.PI * i) / 48;
    return [11.5 - 3 * Math.cos(angle), 5.5 - 3 * Math.sin(angle)];
  });

  await expect_the_same_line("a circle", mouse, circle, 8);

  for (const pointer of [mouse, finger]) {
    for (const moves_per_frame of [3, 6, 13, 39]) {
      const name = `a ${pointer.name} that makes ${moves_per_frame} moves a frame`;
      await expect_the_same_line(name, pointer, scribble(7919 * moves_per_frame), moves_per_frame);
    }
  }
});
