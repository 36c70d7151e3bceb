#!/usr/bin/env node
// Bends a full line on the built page in Chromium, and expects the same bend by any route, however
// many moves come in one frame.
import assert from "node:assert/strict";
import {
  drag, evaluate, finger, mouse, press_button, until, with_page,
} from "./helpers/chromium.mjs";
import { clear, scribble } from "./helpers/encore.mjs";

// The longest line that there is, which has no music to spare until its first corner is pulled in.
async function expect_the_same_bend(pointer) {
  const saved_line = () => evaluate(`localStorage.getItem("lines")`);
  await clear();
  for (let row = 2; row < 10; row += 0.7) {
    for (const x of [2, 15]) await drag(pointer, [[x, row]], 1);
  }

  await until(`document.querySelector(".music").innerText == "The music has run out"`);
  const full = await saved_line();
  const [corner, inside] = [[15, 2], [13.5, 3]];
  assert(full, "the line wasn't saved");

  // All in one frame, this ends where it began. It's neither a bend nor a click.
  await drag(pointer, [corner, inside, corner], 2);
  assert.equal(await saved_line(), full, `a ${pointer.name} that went back changed the line`);

  await drag(pointer, [corner, inside], 1);
  const direct = await saved_line();
  assert(direct.length < full.length, `a ${pointer.name} didn't shorten the line`);
  await press_button("Undo");
  await drag(pointer, [corner, ...scribble(7919), inside], 6);
  assert.equal(await saved_line(), direct, `a ${pointer.name}'s route changed the bend`);
}

await with_page("encore", [], async () => {
  for (const pointer of [mouse, finger]) await expect_the_same_bend(pointer);
});
