// Serves the built page, and drives it in Chromium, for the scripts in test/.
import assert from "node:assert/strict";
import { spawn } from "node:child_process";
import { once } from "node:events";
import { mkdtemp, readFile, rm } from "node:fs/promises";
import { createServer } from "node:http";
import { tmpdir } from "node:os";
import { extname, join } from "node:path";
import { setTimeout as sleep } from "node:timers/promises";

const { SITE, CHROME_PATH, CHROME } = process.env;
const types = {
  ".html": "text/html",
  ".js": "text/javascript",
  ".css": "text/css",
  ".wasm": "application/wasm",
};

const waiting = [];
let chromium, has_exited, sessionId;

// Opens a room in a new Chromium that has these flags, and closes it all after the steps.
export async function with_page(room, flags, steps) {
  const server = createServer(async (request, response) => {
    const file = join(SITE, request.url === "/" ? "index.html" : request.url);
    const body = await readFile(file).catch(() => null);
    response.writeHead(body ? 200 : 404, { "content-type": types[extname(file)] ?? "text/plain" });
    response.end(body);
  }).listen(0, "127.0.0.1");

  await once(server, "listening");
  const url = `http://127.0.0.1:${server.address().port}/#${room}`;
  const profile = await mkdtemp(join(tmpdir(), "waltz-"));
  start_chromium([`--user-data-dir=${profile}`, ...flags]);
  try {
    const { targetId } = await send_to_browser("Target.createTarget", { url });
    ({ sessionId } = await send_to_browser("Target.attachToTarget", { targetId, flatten: true }));
    await resize(1000, 600);
    await enter(room);
    await steps();
  } finally {
    server.close();
    await send_to_browser("Browser.close").catch(() => {});
    await has_exited;
    await rm(profile, { recursive: true, force: true, maxRetries: 5 });
  }
}

// This only opens the project's own page, and Chromium's sandbox won't start in most containers.
function start_chromium(flags) {
  chromium = spawn(
    CHROME_PATH || CHROME || "chromium",
    ["--headless", "--no-sandbox", "--remote-debugging-pipe", ...flags],
    { stdio: ["ignore", "ignore", "ignore", "pipe", "pipe"], timeout: 240_000 },
  );

  has_exited = once(chromium, "exit");

  // Chromium's messages are JSON, each followed by a zero byte.
  let unread = "";
  chromium.stdio[4].setEncoding("utf8").on("data", text => {
    const messages = (unread + text).split("\0");
    unread = messages.pop();
    for (const message of messages.map(JSON.parse)) waiting[message.id]?.(message);
  });
}

export const send = (method, params) => call({ sessionId, method, params });
export const send_to_browser = (method, params) => call({ method, params });

async function call(message) {
  const reply = new Promise(resolve => waiting.push(resolve));
  chromium.stdio[3].write(JSON.stringify({ id: waiting.length - 1, ...message }) + "\0");
  const { result, error } = await Promise.race([reply, has_exited]);
  assert(result, `${message.method} failed: ${error?.message ?? "Chromium has gone"}`);
  return result;
}

export async function evaluate(expression) {
  return (await send("Runtime.evaluate", { expression, returnByValue: true })).result.value;
}

export async function until(expression) {
  for (const end = Date.now() + 60_000; !(await evaluate(expression)); await sleep(20)) {
    assert(Date.now() < end, `this never came true: ${expression}`);
  }
}

export function mouse(step, { x, y }) {
  const type = { down: "mousePressed", move: "mouseMoved", up: "mouseReleased" }[step];
  return send("Input.dispatchMouseEvent", { type, x, y, button: "left" });
}

export function finger(step, pixel) {
  const type = { down: "touchStart", move: "touchMove", up: "touchEnd" }[step];
  return send("Input.dispatchTouchEvent", { type, touchPoints: step === "up" ? [] : [pixel] });
}

// An expression for the button that has this label.
const button = label =>
  `[...document.querySelectorAll("button")].find(button => button.innerText == "${label}")`;

export const press_button = label => evaluate(`${button(label)}.click()`);
const box_of = element => evaluate(`${element}.getBoundingClientRect().toJSON()`);

export function resize(width, height) {
  const window = { width, height, deviceScaleFactor: 1, mobile: false };
  return send("Emulation.setDeviceMetricsOverride", window);
}

export async function enter(room) {
  await until(`document.querySelector("nav a") != null`);
  await evaluate(`location.hash = "${room}"`);
  await until(`document.querySelector("nav [aria-current=page]").hash == "#${room}"`);
}

export async function next_frame() {
  await evaluate(`window.has_drawn = false; requestAnimationFrame(() => { has_drawn = true })`);
  await until("has_drawn");
}

export const music = () => evaluate(`document.querySelector(".music").innerText`);

// Drags through these places, which are in tiles, with this many moves in each frame.
export async function drag(pointer, places, moves_per_frame = 1) {
  const box = await box_of(`document.querySelector("#floor")`);
  const pixels = places.map(([x, y]) => ({
    x: Math.round(box.x + ((x + 0.5) * box.width) / 18),
    y: Math.round(box.y + ((y + 2.5) * box.width) / 18),
  }));

  await pointer("down", pixels[0]);
  for (let i = 1; i < pixels.length; i += moves_per_frame) {
    // Keeping the page busy holds the frame open until all of its moves have come.
    if (moves_per_frame > 1) evaluate(`for (const end = Date.now() + 100; Date.now() < end; );`);
    await Promise.all(pixels.slice(i, i + moves_per_frame).map(pixel => pointer("move", pixel)));
  }

  await pointer("up", pixels.at(-1));
  await next_frame();
}
