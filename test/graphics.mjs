#!/usr/bin/env node
// Restarts Chromium's graphics, which wipes its canvases, and sees that it makes no difference.
import assert from "node:assert/strict";
import { setTimeout as sleep } from "node:timers/promises";
import {
  check, chooseDay, click, element, inPage, play, sendToBrowser, space, startDay, text, visit,
} from "./chromium.mjs";

// These have Chromium keep its canvases on a GPU, which it emulates, however often that crashes.
const onGpu = [
  "--enable-gpu", "--use-angle=swiftshader", "--enable-unsafe-swiftshader", "--ignore-gpu-blocklist",
  "--enable-gpu-rasterization", "--disable-gpu-process-crash-limit",
];

// This runs in the page. It reads a copy, since a canvas that's read is moved off the GPU.
function fingerprintOf(canvas) {
  const pen = new OffscreenCanvas(canvas.width, canvas.height).getContext("2d", { willReadFrequently: true });
  pen.drawImage(canvas, 0, 0);
  const pixels = new Uint32Array(pen.getImageData(0, 0, canvas.width, canvas.height).data.buffer);
  return pixels.reduce((hash, pixel) => (Math.imul(hash, 31) + pixel) | 0, 0);
}

const canvases = `[...document.querySelectorAll("canvas")]`;
const pictures = () => inPage(`${canvases}.map(${fingerprintOf})`);

// An emulated GPU is slow, so all but the last of these frames leave out their shapes.
async function skip(seconds) {
  await inPage(`(async () => {
    const pen = CanvasRenderingContext2D.prototype, { fill, stroke, fillRect } = pen;
    pen.fill = pen.stroke = pen.fillRect = () => {};
    await play(${10 * seconds - 1});
    Object.assign(pen, { fill, stroke, fillRect });
    await play(1);
  })()`);
}

// Returns once the browser has restored every canvas that it lost. `meanwhile` runs in the page, as
// soon as the first is lost.
async function resetGraphics(meanwhile = "") {
  await inPage(`
    var lost = new Set(), restored = new Set();
    addEventListener("contextlost", (event) => lost.add(event.target), true);
    addEventListener("contextrestored", (event) => restored.add(event.target), true);
    addEventListener("contextlost", () => { ${meanwhile} }, { capture: true, once: true });
  `);
  await sendToBrowser("Browser.crashGpuProcess");
  const isOver = "restored.size > 0 && [...lost].every((it) => restored.has(it) || !it.isConnected)";
  for (let tries = 0; !(await inPage(isOver)); tries++) {
    assert.ok(tries < 300, "the browser didn't lose and restore its canvases");
    await sleep(100);
  }
}

// Chromium loses only what's on the GPU. This does what a browser would that lost every canvas.
const wipeEveryCanvas = (meanwhile = "") => inPage(`
  ${meanwhile};
  for (const canvas of ${canvases}) {
    canvas.getContext("2d").reset();
    for (const type of ["contextlost", "contextrestored"]) canvas.dispatchEvent(new Event(type));
  }
`);

// Plays the same game each time, with `upset` at several moments. Returns every canvas and all of
// the words, as they were a frame after each.
async function playThrough(upset) {
  const seen = {};
  async function look(moment) {
    await play(1);
    seen[moment] = [await pictures(), await text("main")];
  }

  await visit(800, 560);
  await startDay(5);
  await skip(20);
  await click("[aria-label=Pause]");
  await upset();
  await look("paused");
  assert.equal(await text("[role=timer]"), "0:20");

  await click(".paused button");
  await space("keyDown");
  await skip(1);
  await upset();
  await look("in a run");
  await space("keyUp");
  await skip(2);
  await look("after that run");
  assert.match(await text("#danced"), /, 1\.1 s$/);

  await chooseDay(6);
  await upset();
  await look("on a briefing");

  await upset(`${element(".days button:nth-child(7)")}.click()`);
  await look("on a day that was chosen while the graphics were gone");
  return seen;
}

await check("every canvas and word is the same a frame after a reset as with none", async () => {
  const undisturbed = await playThrough((meanwhile = "") => inPage(meanwhile));
  assert.deepEqual(await playThrough(resetGraphics), undisturbed);
  assert.deepEqual(await playThrough(wipeEveryCanvas), undisturbed);
}, onGpu);
