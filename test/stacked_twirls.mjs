#!/usr/bin/env node
// Fills the longest music with a bar of line and then all the twirls that fit, on the built page in
// Chromium, and expects one quick drag back to rub them out together.
import assert from "node:assert/strict";
import { drag, mouse, music, press_button, until, with_page } from "./helpers/chromium.mjs";

await with_page("encore", [], async () => {
  await drag(mouse, [[13.3, 5.5]], 1);
  for (let twirls = 0; twirls < 46; twirls += 1) {
    assert.notEqual(await music(), "The music has run out");
    await press_button("Twirl");
  }

  await until(`document.querySelector(".music").innerText == "The music has run out"`);
  await drag(mouse, [[13.3, 5.5], [12, 5.5], [10.1, 5.5]], 2);
  assert.equal(await music(), "23 bars and 2 beats of music left");
});
