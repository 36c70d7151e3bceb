#!/usr/bin/env node
// Counts the stars and reads the music's meter from screenshots, as a player would.
import assert from "node:assert/strict";
import {
  drag, enter, evaluate, mouse, next_frame, press_button, resize, send, until, with_page,
} from "./helpers/chromium.mjs";

// How bright each pixel of a screenshot is, as contrast is reckoned.
async function screenshot() {
  await next_frame();
  const { data } = await send("Page.captureScreenshot");
  await evaluate(`window.shot = null;
    createImageBitmap(new Blob([Uint8Array.fromBase64("${data}")])).then(picture => {
      const pen = new OffscreenCanvas(picture.width, picture.height).getContext("2d");
      pen.drawImage(picture, 0, 0);
      window.shot = pen;
    })`);

  await until("shot != null");
  return async (x, y) => {
    const color = await evaluate(`[...shot.getImageData(${x}, ${y}, 1, 1).data]`);
    const [red, green, blue] = color.map(value => (value / 255) ** 2.2);
    return 0.2126 * red + 0.7152 * green + 0.0722 * blue + 0.05;
  };
}

const stands_out = (one, other) => Math.max(one / other, other / one) >= 3;

const boxes_of = selector => evaluate(`[...document.querySelectorAll("${selector}")]
  .map(element => element.getBoundingClientRect().toJSON())`);

// A star looks won if its middle stands out from what's behind it.
async function stars_shown(where) {
  const brightness = await screenshot();
  const counts = [];
  for (const [i, box] of (await boxes_of(`${where} .stars > span`)).entries()) {
    const middle = await brightness(box.x + box.width / 2, box.y + box.height * 0.55);
    if (i % 3 == 0) counts.push(0);
    if (stands_out(middle, await brightness(box.x + 1, box.y + 1))) counts[counts.length - 1] += 1;
  }

  return counts;
}

// The share of the meter that stands out from the page, going by ten places along each bar.
async function meter_shown() {
  const brightness = await screenshot();
  const bars = await boxes_of(".bars > div");
  let full = 0;
  for (const bar of bars) {
    for (let tenth = 0.5; tenth < 10; tenth += 1) {
      const place = await brightness(bar.x + (bar.width * tenth) / 10, bar.y + bar.height / 2);
      if (stands_out(place, await brightness(1, 1))) full += 1;
    }
  }

  return full / (10 * bars.length);
}

async function dance() {
  await press_button("Dance");
  await press_button("Skip to the end");
  await until(`document.querySelector(".verdict") != null`);
}

async function play_in(forced_colors, scheme) {
  const features = Object.entries({
    "forced-colors": forced_colors,
    "prefers-color-scheme": scheme,
    "prefers-reduced-motion": "reduce",
  }).map(([name, value]) => ({ name, value }));

  await send("Emulation.setEmulatedMedia", { features });
  await resize(1000, 800);
  assert.equal(await meter_shown(), 1);
  await drag(mouse, [[14.5, 5.5]]);
  assert.equal(await meter_shown(), 0.5);
  await dance();
  assert.deepEqual(await stars_shown(".verdict"), [0]);
  assert.deepEqual(await stars_shown("nav"), [0, 0, 0, 0, 0, 0, 0, 0]);

  for (const [x, stars, score] of [[9.5, 1, "200"], [12.5, 2, "280"], [14.5, 3, "440"]]) {
    await enter("first-steps");
    await press_button("Clear");
    await drag(mouse, [[x, 5.5]]);
    await dance();
    assert.equal(await evaluate(`document.querySelector(".total b").innerText`), score);
    assert.deepEqual(await stars_shown(".verdict"), [stars]);
    for (const room of ["first-steps", "long-way"]) {
      await enter(room);
      assert.deepEqual(await stars_shown("nav"), [stars, 0, 0, 0, 0, 0, 0, 0]);
    }
  }

  await press_button("How to play");
  await until(`document.querySelector("dialog")?.getAnimations().length == 0`);
  assert.deepEqual(await stars_shown("dialog"), [1, 2, 3]);
}

for (const theme of [["none", "dark"], ["active", "dark"], ["active", "light"]]) {
  await with_page("long-way", [], () => play_in(...theme));
}
