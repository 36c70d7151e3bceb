#!/usr/bin/env node
// Draws and bends on the built page in Chromium, slowly and then quickly, and expects the same line.
// A quick hand makes several moves in one frame, which the browser joins into one event. A page test
// can't make that happen. It also fills the longest music with twirls.
import assert from "node:assert/strict";
import { spawn } from "node:child_process";
import { once } from "node:events";
import { mkdtemp, readFile, rm } from "node:fs/promises";
import { createServer } from "node:http";
import { tmpdir } from "node:os";
import { extname, join } from "node:path";
import { setTimeout as sleep } from "node:timers/promises";

const { SITE, CHROME_PATH, CHROME } = process.env;
const types = {
  ".html": "text/html",
  ".js": "text/javascript",
  ".css": "text/css",
  ".wasm": "application/wasm",
};

const server = createServer(async (request, response) => {
  const file = join(SITE, request.url === "/" ? "index.html" : request.url);
  const body = await readFile(file).catch(() => null);
  response.writeHead(body ? 200 : 404, { "content-type": types[extname(file)] ?? "text/plain" });
  response.end(body);
}).listen(0, "127.0.0.1");

await once(server, "listening");
const address = `http://127.0.0.1:${server.address().port}`;

// This only opens the project's own page, and Chromium's sandbox won't start in most containers.
const profile = await mkdtemp(join(tmpdir(), "waltz-"));
const chromium = spawn(
  CHROME_PATH || CHROME || "chromium",
  ["--headless", "--no-sandbox", "--remote-debugging-pipe", `--user-data-dir=${profile}`],
  { stdio: ["ignore", "ignore", "ignore", "pipe", "pipe"], timeout: 240_000 },
);

// Chromium's messages are JSON, each followed by a zero byte.
const waiting = [];
let unread = "";
let sessionId;
chromium.stdio[4].setEncoding("utf8").on("data", text => {
  const messages = (unread + text).split("\0");
  unread = messages.pop();
  for (const message of messages.map(JSON.parse)) waiting[message.id]?.(message);
});

const has_exited = once(chromium, "exit");

async function send(method, params) {
  const reply = new Promise(resolve => waiting.push(resolve));
  const message = { id: waiting.length - 1, sessionId, method, params };
  chromium.stdio[3].write(JSON.stringify(message) + "\0");
  const { result, error } = await Promise.race([reply, has_exited]);
  assert(result, `${method} failed: ${error?.message ?? "Chromium has gone"}`);
  return result;
}

async function evaluate(expression) {
  return (await send("Runtime.evaluate", { expression, returnByValue: true })).result.value;
}

async function until(expression) {
  while (!(await evaluate(expression))) await sleep(20);
}

function mouse(step, { x, y }) {
  const type = { down: "mousePressed", move: "mouseMoved", up: "mouseReleased" }[step];
  return send("Input.dispatchMouseEvent", { type, x, y, button: "left" });
}

function finger(step, pixel) {
  const type = { down: "touchStart", move: "touchMove", up: "touchEnd" }[step];
  return send("Input.dispatchTouchEvent", { type, touchPoints: step === "up" ? [] : [pixel] });
}

// A path that wanders off from the couple's hands. The same seed gives the same path.
function scribble(seed) {
  const random = () => (seed = (seed * 48271) % 2147483647) / 2147483647;
  const places = [[8.5, 5.5]];
  let heading = 0;
  while (places.length < 40) {
    const [x, y] = places.at(-1);
    heading += 2 * random() - 1;
    places.push([x + 0.6 * Math.cos(heading), y + 0.6 * Math.sin(heading)]);
  }

  return places;
}

async function press_button(label) {
  await evaluate(`[...document.querySelectorAll("button")]
    .find(button => button.innerText == "${label}").click()`);
}

async function clear() {
  await press_button("Clear");
  await until(`document.querySelector(".music").innerText.startsWith("24 bars")`);
}

// Drags through these places, which are in tiles, with this many moves in each frame.
async function drag(pointer, places, moves_per_frame) {
  await evaluate(`window.events = 0; window.onpointermove = () => { events += 1 }`);
  const box = await evaluate(`document.querySelector("#floor").getBoundingClientRect().toJSON()`);
  const pixels = places.map(([x, y]) => ({
    x: Math.round(box.x + ((x + 0.5) * box.width) / 18),
    y: Math.round(box.y + ((y + 2.5) * box.width) / 18),
  }));

  await pointer("down", pixels[0]);
  for (let i = 1; i < pixels.length; i += moves_per_frame) {
    // Keeping the page busy holds the frame open until all of its moves have come.
    if (moves_per_frame > 1) evaluate(`for (const end = Date.now() + 100; Date.now() < end; );`);
    await Promise.all(pixels.slice(i, i + moves_per_frame).map(pixel => pointer("move", pixel)));
  }

  await pointer("up", pixels.at(-1));
  await evaluate(`window.has_drawn = false; requestAnimationFrame(() => { has_drawn = true })`);
  await until("has_drawn");
}

// Returns the floor that a new line would leave, and how many events the page was sent.
async function draw(pointer, places, moves_per_frame) {
  await clear();
  await drag(pointer, places, moves_per_frame);
  return evaluate(`({
    events,
    music: [...document.querySelectorAll(".bars div div")].map(bar => bar.style.width).join(),
    tiles: document.querySelector(".tally ul").textContent,
  })`);
}

async function expect_the_same_line(name, pointer, places, moves_per_frame) {
  const { events: _, ...slow } = await draw(pointer, places, 1);
  const { events, ...quick } = await draw(pointer, places, moves_per_frame);
  assert(!slow.music.endsWith("100%"), `${name}: nothing was drawn`);
  assert(events < places.length - 1, `${name}: the browser didn't join any moves`);
  assert.deepEqual(quick, slow, `${name}: it's ${quick.tiles} quickly, but ${slow.tiles} slowly`);
}

// The longest line that there is, which has no music to spare until its first corner is pulled in.
async function expect_the_same_bend(pointer) {
  const saved_line = () => evaluate(`localStorage.getItem("lines")`);
  await clear();
  for (let row = 2; row < 10; row += 0.7) {
    for (const x of [2, 15]) await drag(pointer, [[x, row]], 1);
  }

  await until(`document.querySelector(".music").innerText == "The music has run out"`);
  const full = await saved_line();
  const [corner, inside] = [[15, 2], [13.5, 3]];
  assert(full, "the line wasn't saved");

  // All in one frame, this ends where it began. It's neither a bend nor a click.
  await drag(pointer, [corner, inside, corner], 2);
  assert.equal(await saved_line(), full, `a ${pointer.name} that went back changed the line`);

  await drag(pointer, [corner, inside], 1);
  const direct = await saved_line();
  assert(direct.length < full.length, `a ${pointer.name} didn't shorten the line`);
  await press_button("Undo");
  await drag(pointer, [corner, ...scribble(7919), inside], 6);
  assert.equal(await saved_line(), direct, `a ${pointer.name}'s route changed the bend`);
}

const music = () => evaluate(`document.querySelector(".music").innerText`);

// A bar of line and then all the twirls that fit, which one quick drag back rubs out together.
async function expect_twirls_to_fill_the_music() {
  await clear();
  await drag(mouse, [[13.3, 5.5]], 1);
  for (let twirls = 0; twirls < 46; twirls += 1) {
    assert.notEqual(await music(), "The music has run out");
    await press_button("Twirl");
  }

  await until(`document.querySelector(".music").innerText == "The music has run out"`);
  await drag(mouse, [[13.3, 5.5], [12, 5.5], [10.1, 5.5]], 2);
  assert.equal(await music(), "23 bars and 2 beats of music left");
}

try {
  const { targetId } = await send("Target.createTarget", { url: `${address}/#encore` });
  ({ sessionId } = await send("Target.attachToTarget", { targetId, flatten: true }));
  const window = { width: 1000, height: 600, deviceScaleFactor: 1, mobile: false };
  await send("Emulation.setDeviceMetricsOverride", window);
  await until(`document.querySelector("h2")?.innerText == "9. Encore"`);

  const circle = Array.from({ length: 49 }, (_, i) => {
    const angle = (2 * Math.PI * i) / 48;
    return [11.5 - 3 * Math.cos(angle), 5.5 - 3 * Math.sin(angle)];
  });

  await expect_the_same_line("a circle", mouse, circle, 8);

  for (const pointer of [mouse, finger]) {
    for (const moves_per_frame of [3, 6, 13, 39]) {
      const name = `a ${pointer.name} that makes ${moves_per_frame} moves a frame`;
      await expect_the_same_line(name, pointer, scribble(7919 * moves_per_frame), moves_per_frame);
    }

    await expect_the_same_bend(pointer);
  }

  await expect_twirls_to_fill_the_music();
} finally {
  sessionId = undefined;
  server.close();
  await send("Browser.close").catch(() => {});
  await has_exited;
  await rm(profile, { recursive: true, force: true, maxRetries: 5 });
}
