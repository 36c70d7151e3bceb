#!/usr/bin/env node
// Draws and bends on the built page in Chromium, slowly and then quickly, and expects the same line.
// A quick hand makes several moves in one frame, which the browser joins into one event. A page test
// can't make that happen. It also fills the longest music with twirls.
import assert from "node:assert/strict";
import {
  drag, evaluate, finger, mouse, music, press_button, until, with_page,
} from "./helpers/chromium.mjs";

// A path that wanders off from the couple's hands. The same seed gives the same path.
function scribble(seed) {
  const random = () => (seed = (seed * 48271) % 2147483647) / 2147483647;
  const places = [[8.5, 5.5]];
  let heading = 0;
  while (places.length < 40) {
    const [x, y] = places.at(-1);
    heading += 2 * random() - 1;
    places.push([x + 0.6 * Math.cos(heading), y + 0.6 * Math.sin(heading)]);
  }

  return places;
}

async function clear() {
  await press_button("Clear");
  await until(`document.querySelector(".music").innerText.startsWith("24 bars")`);
}

// Returns the floor that a new line would leave, and how many events the page was sent.
async function draw(pointer, places, moves_per_frame) {
  await clear();
  await drag(pointer, places, moves_per_frame);
  return evaluate(`({
    events,
    music: [...document.querySelectorAll(".bars div div")].map(bar => bar.style.width).join(),
    tiles: document.querySelector(".tally ul").textContent,
  })`);
}

async function expect_the_same_line(name, pointer, places, moves_per_frame) {
  const { events: _, ...slow } = await draw(pointer, places, 1);
  const { events, ...quick } = await draw(pointer, places, moves_per_frame);
  assert(!slow.music.endsWith("100%"), `${name}: nothing was drawn`);
  assert(events < places.length - 1, `${name}: the browser didn't join any moves`);
  assert.deepEqual(quick, slow, `${name}: it's ${quick.tiles} quickly, but ${slow.tiles} slowly`);
}

// The longest line that there is, which has no music to spare until its first corner is pulled in.
async function expect_the_same_bend(pointer) {
  const saved_line = () => evaluate(`localStorage.getItem("lines")`);
  await clear();
  for (let row = 2; row < 10; row += 0.7) {
    for (const x of [2, 15]) await drag(pointer, [[x, row]], 1);
  }

  await until(`document.querySelector(".music").innerText == "The music has run out"`);
  const full = await saved_line();
  const [corner, inside] = [[15, 2], [13.5, 3]];
  assert(full, "the line wasn't saved");

  // All in one frame, this ends where it began. It's neither a bend nor a click.
  await drag(pointer, [corner, inside, corner], 2);
  assert.equal(await saved_line(), full, `a ${pointer.name} that went back changed the line`);

  await drag(pointer, [corner, inside], 1);
  const direct = await saved_line();
  assert(direct.length < full.length, `a ${pointer.name} didn't shorten the line`);
  await press_button("Undo");
  await drag(pointer, [corner, ...scribble(7919), inside], 6);
  assert.equal(await saved_line(), direct, `a ${pointer.name}'s route changed the bend`);
}

// A bar of line and then all the twirls that fit, which one quick drag back rubs out together.
async function expect_twirls_to_fill_the_music() {
  await clear();
  await drag(mouse, [[13.3, 5.5]], 1);
  for (let twirls = 0; twirls < 46; twirls += 1) {
    assert.notEqual(await music(), "The music has run out");
    await press_button("Twirl");
  }

  await until(`document.querySelector(".music").innerText == "The music has run out"`);
  await drag(mouse, [[13.3, 5.5], [12, 5.5], [10.1, 5.5]], 2);
  assert.equal(await music(), "23 bars and 2 beats of music left");
}

await with_page("encore", [], async () => {
  const circle = Array.from({ length: 49 }, (_, i) => {
    const angle = (2 * Math.PI * i) / 48;
    return [11.5 - 3 * Math.cos(angle), 5.5 - 3 * Math.sin(angle)];
  });

  await expect_the_same_line("a circle", mouse, circle, 8);

  for (const pointer of [mouse, finger]) {
    for (const moves_per_frame of [3, 6, 13, 39]) {
      const name = `a ${pointer.name} that makes ${moves_per_frame} moves a frame`;
      await expect_the_same_line(name, pointer, scribble(7919 * moves_per_frame), moves_per_frame);
    }

    await expect_the_same_bend(pointer);
  }

  await expect_twirls_to_fill_the_music();
});
