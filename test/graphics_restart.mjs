#!/usr/bin/env node
// Crashes Chromium's GPU process under the built page, and expects the picture to come back.
import assert from "node:assert/strict";
import {
  drag, enter, evaluate, mouse, next_frame, press_button, send, send_to_browser, until, with_page,
} from "./helpers/chromium.mjs";

// With these, canvases live in the GPU process, even on a machine that has no GPU.
const flags = [
  "--enable-gpu", "--ignore-gpu-blocklist", "--enable-gpu-rasterization", "--use-gl=angle",
  "--use-angle=swiftshader", "--enable-unsafe-swiftshader", "--disable-gpu-process-crash-limit",
  // A scroll bar that came or went would resize the picture, which also brings it back.
  "--hide-scrollbars",
];

// Reading the page's own canvas could move it off the GPU, so this reads a copy.
const helpers = `
  window.floor = document.querySelector("#floor");
  window.restarts = 0;
  floor.addEventListener("contextrestored", () => { restarts += 1 });

  window.pixels_of = picture => {
    const pen = new OffscreenCanvas(floor.width, floor.height).getContext("2d");
    pen.drawImage(picture, 0, 0);
    return pen.getImageData(0, 0, floor.width, floor.height).data;
  };

  window.matches = (picture, expected) =>
    pixels_of(picture).every((value, i) => Math.abs(value - expected[i]) <= 2);

  // This finds every canvas that's copied into the picture.
  window.canvases = new Set([floor]);
  const { drawImage } = CanvasRenderingContext2D.prototype;
  CanvasRenderingContext2D.prototype.drawImage = function (source, ...place) {
    canvases.add(source);
    drawImage.call(this, source, ...place);
  };

  const { createObjectURL } = URL;
  URL.createObjectURL = file => {
    createImageBitmap(file).then(picture => { window.saved = picture });
    return createObjectURL(file);
  };
`;

async function remember_picture() {
  await next_frame();
  await next_frame();
  await evaluate("window.before = pixels_of(floor), null");
  assert.equal(await evaluate("before.at(-1)"), 255, "the picture was blank to begin with");
}

async function restart_graphics() {
  const restarts = await evaluate("restarts");
  await send_to_browser("Browser.crashGpuProcess");
  await until(`restarts > ${restarts}`);
}

// A browser may give its canvases back at different times, so this wipes each one by itself too.
async function expect_the_picture_to_come_back() {
  await remember_picture();
  await restart_graphics();
  await until("matches(floor, before)");
  for (let number = 0; number < (await evaluate("canvases.size")); number += 1) {
    await evaluate(`[...canvases][${number}].getContext("2d").reset()`);
    await evaluate(`[...canvases][${number}].dispatchEvent(new Event("contextrestored"))`);
    await next_frame();
    await until("matches(floor, before)");
  }
}

const has_finished = `document.querySelector(".verdict") != null`;

await with_page("long-way", flags, async () => {
  // This stills the couple, so that one frame is just like the next.
  const features = [{ name: "prefers-reduced-motion", value: "reduce" }];
  await send("Emulation.setEmulatedMedia", { features });
  await evaluate(helpers);

  await drag(mouse, [[14.5, 5.5]]);
  await expect_the_picture_to_come_back();

  await press_button("Dance");
  await press_button("Skip to the end");
  await until(has_finished);
  await expect_the_picture_to_come_back();

  // A dance that's interrupted has to leave the same floor as that one.
  await press_button("Watch again");
  await until(`/[1-3] muddy/.test(document.querySelector(".tally")?.textContent)`);
  await restart_graphics();
  await until(has_finished);
  await until("matches(floor, before)");

  await send_to_browser("Browser.setDownloadBehavior", { behavior: "deny" });
  await press_button("Save picture");
  await until("window.saved != null");
  assert(await evaluate("matches(saved, before)"), "the saved picture isn't the one that's shown");

  await enter("two-tables");
  await expect_the_picture_to_come_back();
});
