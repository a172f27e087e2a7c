#!/usr/bin/env node
// Holds both of the mouse's buttons in Chromium, and counts the beeps, which a page test can't do.
// The page's frames come only when this asks for them, and its random numbers are seeded, so every
// run is the same.
import assert from "node:assert/strict";
import { spawn } from "node:child_process";
import { once } from "node:events";
import { mkdtempSync, readFileSync, rmSync } from "node:fs";
import { createServer } from "node:http";
import { tmpdir } from "node:os";
import { extname, join } from "node:path";
import { setTimeout as sleep } from "node:timers/promises";

const types = { ".html": "text/html", ".js": "text/javascript", ".css": "text/css" };
const server = createServer((request, response) => {
  const file = join(process.env.SITE, request.url === "/" ? "index.html" : request.url);
  try {
    const body = readFileSync(file);
    response.writeHead(200, { "content-type": types[extname(file)] ?? "" }).end(body);
  } catch {
    response.writeHead(404).end();
  }
}).listen(0, "127.0.0.1").unref();

const profile = mkdtempSync(join(tmpdir(), "two-buttons-"));
const sandbox = process.env.STET_NO_BROWSER_SANDBOX === "1" ? ["--no-sandbox"] : [];
const chromium = spawn(
  process.env.CHROME_PATH ?? "chromium",
  ["--headless", "--remote-debugging-pipe", `--user-data-dir=${profile}`, ...sandbox],
  { stdio: ["ignore", "ignore", "pipe", "pipe", "pipe"], timeout: 120_000 },
);

// Its helpers share this pipe, so "close" comes only once none is left to write in the profile.
chromium.stderr.resume();

// Chromium's protocol is JSON, with a zero byte after each message.
const awaited = [];
let unread = "", sessionId;
chromium.stdio[4].on("data", (bytes) => {
  const messages = (unread + bytes).split("\0");
  unread = messages.pop();
  for (const message of messages.map((text) => JSON.parse(text))) awaited[message.id]?.(message);
});

async function send(method, params = {}) {
  const { result, error } = await new Promise((resolve) => {
    const id = awaited.push(resolve) - 1;
    chromium.stdio[3].write(JSON.stringify({ id, sessionId, method, params }) + "\0");
  });
  assert.equal(error, undefined);
  return result;
}

async function inPage(expression) {
  const reply = await send("Runtime.evaluate", { expression, awaitPromise: true });
  assert.equal(reply.exceptionDetails, undefined);
  return reply.result.value;
}

const setup = `
  let waiting = [], now = 0, seed = 1;
  requestAnimationFrame = (callback) => waiting.push(callback);
  crypto.getRandomValues = (numbers) => {
    for (const index of numbers.keys()) numbers[index] = seed = (seed * 48271) % 2147483647;
    return numbers;
  };
  async function play(tenths) {
    for (let frame = 0; frame < tenths; frame++) {
      now += 100;
      for (const callback of waiting.splice(0)) callback(now);
      await new Promise((resolve) => setTimeout(resolve));
    }
  }
  var beeps = 0;
  OscillatorNode.prototype.start = function () { beeps += this.frequency.value === 380; };
  OscillatorNode.prototype.stop = () => {};
  var menus = [];
  addEventListener("contextmenu", (event) => menus.push(event.defaultPrevented));
`;

const element = (selector) => `document.querySelector("${selector}")`;
const play = (tenths) => inPage(`play(${tenths})`);
const text = (selector) => inPage(`${element(selector)}.textContent.trim()`);

const bits = { left: 1, right: 2 };
let pointer, buttons = 0;
const mouse = (type, more) => send("Input.dispatchMouseEvent", { type, ...pointer, buttons, ...more });

// A spot is measured from the middle of the swarm, as in the rules.
async function pointAt(x, y) {
  const box = JSON.parse(await inPage(`JSON.stringify(${element("#floor")}.getBoundingClientRect())`));
  pointer = { x: box.x + ((x + 370) * box.width) / 740, y: box.y + ((y + 390) * box.width) / 740 };
  await mouse("mouseMoved", { button: buttons & 1 ? "left" : buttons ? "right" : "none" });
}

async function press(button) {
  buttons |= bits[button];
  await mouse("mousePressed", { button, clickCount: 1 });
}

async function release(button) {
  buttons &= ~bits[button];
  await mouse("mouseReleased", { button, clickCount: 1 });
}

async function startSecondDay() {
  for (const button of [".days button:nth-child(2)", ".briefing button"]) {
    await inPage(`${element(button)}.click()`);
    await play(1);
  }
}

// Leaves her beside the scout, and facing past her.
async function walkToTheScout() {
  await pointAt(117, 138);
  await play(15);
  await pointAt(-128, 178);
}

try {
  const { targetId } = await send("Target.createTarget", { url: "about:blank" });
  ({ sessionId } = await send("Target.attachToTarget", { targetId, flatten: true }));
  await send("Page.enable");
  await send("Page.addScriptToEvaluateOnNewDocument", { source: setup });
  await send("Emulation.setDeviceMetricsOverride", {
    width: 1280, height: 800, deviceScaleFactor: 1, mobile: false,
  });
  await send("Page.navigate", { url: `http://127.0.0.1:${server.address().port}/` });
  while (!(await inPage(`${element(".briefing")} !== null`))) await sleep(50);

  // A right click in the middle of a waggle stops nobody, and the run lasts as long as the left.
  await startSecondDay();
  await walkToTheScout();
  await press("left");
  await play(7);
  await press("right");
  await release("right");
  await play(3);
  assert.equal(await text("#danced"), "None yet");
  await press("right");
  await release("left");
  await play(1);
  assert.match(await text("#danced"), /, 0\.[6-9] s$/);

  // The right button is still down, and moving doesn't press it again. A new press does.
  await pointAt(60, 160);
  await play(1);
  await release("right");
  assert.equal(await text(".signal"), "Ready");
  await press("right");
  await play(1);
  assert.match(await text(".signal"), /^\d\.\d s$/);

  // She can begin her next run before it's let go.
  await pointAt(-200, 160);
  await press("left");
  await play(1);
  await release("right");
  await play(15);

  // No menu opens, even if the waggle has taken the pointer off the swarm.
  await pointAt(-400, 160);
  await press("right");
  await release("right");
  await release("left");
  await play(1);
  assert.match(await text("#danced"), /, 1\.[2-6] s$/);
  assert.equal(await inPage("menus.join()"), "true,true,true,true");

  // Only the signal that landed was heard, and one isn't once the sound is off.
  assert.equal(await inPage("beeps"), 1);
  await inPage(`${element("[aria-label=Sound]")}.click()`);
  await startSecondDay();
  await walkToTheScout();
  await press("right");
  await play(1);
  assert.match(await text(".signal"), /^\d\.\d s$/);
  assert.equal(await inPage("beeps"), 1);
} finally {
  chromium.kill();
  await once(chromium, "close");
  rmSync(profile, { recursive: true, force: true });
}
