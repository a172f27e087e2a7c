// Drives the built page in Chromium, for the scripts that need more than a page test can do.
// The page's frames come only when a script asks for them, and its random numbers are seeded, so
// every run is the same.
import assert from "node:assert/strict";
import { spawn } from "node:child_process";
import { once } from "node:events";
import { mkdtempSync, readFileSync, rmSync } from "node:fs";
import { createServer } from "node:http";
import { tmpdir } from "node:os";
import { extname, join } from "node:path";
import { setTimeout as sleep } from "node:timers/promises";

const types = { ".html": "text/html", ".js": "text/javascript", ".css": "text/css" };
const server = createServer((request, response) => {
  const file = join(process.env.SITE, request.url === "/" ? "index.html" : request.url);
  try {
    const body = readFileSync(file);
    response.writeHead(200, { "content-type": types[extname(file)] ?? "" }).end(body);
  } catch {
    response.writeHead(404).end();
  }
}).listen(0, "127.0.0.1").unref();

// Chromium's protocol is JSON, with a zero byte after each message.
const awaited = [];
let chromium, sessionId;

function listen() {
  let unread = "";
  chromium.stdio[4].on("data", (bytes) => {
    const messages = (unread + bytes).split("\0");
    unread = messages.pop();
    for (const message of messages.map((text) => JSON.parse(text))) awaited[message.id]?.(message);
  });
}

async function sendTo(sessionId, method, params = {}) {
  const { result, error } = await new Promise((resolve) => {
    const id = awaited.push(resolve) - 1;
    chromium.stdio[3].write(JSON.stringify({ id, sessionId, method, params }) + "\0");
  });
  assert.equal(error, undefined);
  return result;
}

export const send = (method, params) => sendTo(sessionId, method, params);
export const sendToBrowser = (method, params) => sendTo(undefined, method, params);

export async function inPage(expression) {
  const reply = await send("Runtime.evaluate", { expression, awaitPromise: true, returnByValue: true });
  assert.equal(reply.exceptionDetails, undefined);
  return reply.result.value;
}

const setup = `
  let waiting = [], now = 0, seed = 1;
  requestAnimationFrame = (callback) => waiting.push(callback);
  crypto.getRandomValues = (numbers) => {
    for (const index of numbers.keys()) numbers[index] = seed = (seed * 48271) % 2147483647;
    return numbers;
  };
  async function play(tenths) {
    for (let frame = 0; frame < tenths; frame++) {
      now += 100;
      for (const callback of waiting.splice(0)) callback(now);
      await new Promise((resolve) => setTimeout(resolve));
    }
  }
`;

// Runs `steps` with a blank tab in a new Chromium, so that no check depends on another.
export async function check(name, steps, flags = []) {
  const profile = mkdtempSync(join(tmpdir(), "hollow-oak-"));
  const sandbox = process.env.STET_NO_BROWSER_SANDBOX === "1" ? ["--no-sandbox"] : [];
  chromium = spawn(
    process.env.CHROME_PATH ?? "chromium",
    ["--headless", "--remote-debugging-pipe", `--user-data-dir=${profile}`, ...sandbox, ...flags],
    { stdio: ["ignore", "ignore", "pipe", "pipe", "pipe"], timeout: 300_000 },
  );

  // Its helpers share this pipe, so "close" comes only once none is left to write in the profile.
  chromium.stderr.resume();
  listen();
  try {
    const { targetId } = await sendToBrowser("Target.createTarget", { url: "about:blank" });
    ({ sessionId } = await sendToBrowser("Target.attachToTarget", { targetId, flatten: true }));
    await send("Page.enable");
    await send("Page.addScriptToEvaluateOnNewDocument", { source: setup });
    await steps();
  } catch (cause) {
    throw new Error(`This check failed: ${name}`, { cause });
  } finally {
    chromium.kill();
    await once(chromium, "close");
    rmSync(profile, { recursive: true, force: true });
  }
}

export const element = (selector) => `document.querySelector("${selector}")`;
export const play = (tenths) => inPage(`play(${tenths})`);
export const text = (selector) => inPage(`${element(selector)}.textContent.trim()`);
export const box = (selector) => inPage(`${element(selector)}.getBoundingClientRect().toJSON()`);

export const resize = (width, height) =>
  send("Emulation.setDeviceMetricsOverride", { width, height, deviceScaleFactor: 1, mobile: false });

// A phone's scrollbar takes no room.
export async function setTouch(enabled) {
  await send("Emulation.setTouchEmulationEnabled", { enabled });
  await send("Emulation.setScrollbarsHidden", { hidden: enabled });
}

export async function visit(width, height) {
  await resize(width, height);
  await send("Page.navigate", { url: `http://127.0.0.1:${server.address().port}/` });
  while (!(await inPage(`${element(".briefing")} !== null`))) await sleep(50);
}

export const space = (type) => send("Input.dispatchKeyEvent", { type, key: " ", code: "Space" });

export async function click(selector) {
  await inPage(`${element(selector)}.click()`);
  await play(1);
}

export const chooseDay = (day) => click(`.days button:nth-child(${day})`);

export async function startDay(day) {
  await chooseDay(day);
  await click(".briefing button");
}

// Where in the window a spot is. It's measured from the middle of the swarm, as in the rules.
export async function onSwarm(x, y) {
  const floor = await box("#floor");
  return { x: floor.x + ((x + 370) * floor.width) / 740, y: floor.y + ((y + 390) * floor.width) / 740 };
}
