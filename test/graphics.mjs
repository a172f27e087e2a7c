#!/usr/bin/env node
// Restarts Chromium's graphics, which wipes every canvas, and sees that the pictures come back.
import assert from "node:assert/strict";
import { setTimeout as sleep } from "node:timers/promises";
import {
  chooseDay, click, inChromium, inPage, play, sendToBrowser, startDay, text, visit,
} from "./chromium.mjs";

// These have Chromium keep its canvases on a GPU, which it emulates.
const onGpu = [
  "--enable-gpu", "--use-angle=swiftshader", "--enable-unsafe-swiftshader", "--ignore-gpu-blocklist",
  "--enable-gpu-rasterization",
];

// This runs in the page. It reads a copy, since a canvas that's read is moved off the GPU.
function fingerprintOf(canvas) {
  const pen = new OffscreenCanvas(canvas.width, canvas.height).getContext("2d", { willReadFrequently: true });
  pen.drawImage(canvas, 0, 0);
  const pixels = new Uint32Array(pen.getImageData(0, 0, canvas.width, canvas.height).data.buffer);
  return pixels.reduce((hash, pixel) => (Math.imul(hash, 31) + pixel) | 0, 0);
}

const canvases = `[...document.querySelectorAll("canvas")]`;
const pictures = () => inPage(`${canvases}.map(${fingerprintOf})`);

// An emulated GPU is slow, so all but the last of these frames leave out their shapes.
async function skip(seconds) {
  await inPage(`(async () => {
    const pen = CanvasRenderingContext2D.prototype, { fill, stroke, fillRect } = pen;
    pen.fill = pen.stroke = pen.fillRect = () => {};
    await play(${10 * seconds - 1});
    Object.assign(pen, { fill, stroke, fillRect });
    await play(1);
  })()`);
}

// Returns once the browser has restored every canvas.
async function resetGraphics() {
  await inPage(`
    var restored = new Set();
    addEventListener("contextrestored", (event) => restored.add(event.target), true);
  `);
  await sendToBrowser("Browser.crashGpuProcess");
  for (let tries = 0; !(await inPage(`${canvases}.every((it) => restored.has(it))`)); tries++) {
    assert.ok(tries < 300, "the browser didn't lose and restore its canvases");
    await sleep(100);
  }
}

await inChromium(async () => {
  await visit(1280, 800);
  await startDay(5);
  await skip(20);
  await click("[aria-label=Pause]");
  const before = [await pictures(), await text("main")];
  assert.equal(await text("[role=timer]"), "0:20");
  await resetGraphics();
  await play(1);
  assert.deepEqual([await pictures(), await text("main")], before);
}, onGpu);
