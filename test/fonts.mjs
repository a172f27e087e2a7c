#!/usr/bin/env node
// Measures the page with a larger font set in the browser, which a page test can't do.
import assert from "node:assert/strict";
import { box, chooseDay, inChromium, inPage, resize, send, startDay, visit } from "./chromium.mjs";

const setFont = (size) => send("Page.setFontSizes", { fontSizes: { standard: size } });
const setTouch = (enabled) => send("Emulation.setTouchEmulationEnabled", { enabled });

// This runs in the page. It says which of the parts are cut off, overlap, or spill their words.
function faultsOf(selector) {
  const parts = [...document.querySelectorAll(selector)].filter((it) => it.checkVisibility());
  const boxes = parts.map((it) => it.getBoundingClientRect());
  const overlap = (a, b) => a.left < b.right && b.left < a.right && a.top < b.bottom && b.top < a.bottom;
  return parts.flatMap((part, index) => {
    const box = boxes[index];
    return [
      (box.left < 0 || box.top < 0 || box.right > innerWidth || box.bottom > innerHeight) && "is cut off",
      boxes.slice(0, index).some((it) => overlap(it, box)) && "overlaps",
      part.scrollWidth > part.clientWidth && "spills",
    ].filter(Boolean).map((fault) => `${part.id || part.className || part.tagName} ${fault}`);
  });
}

const faults = (selector) => inPage(`(${faultsOf})("${selector}")`);
const game = ".tools, #chart, .tally, .readout, #floor, .coach, .waggle, .stop";

await inChromium(async () => {
  await setTouch(true);
  for (const font of [20, 24]) {
    await setFont(font);
    for (const [width, height] of [[360, 600], [390, 664], [640, 340]]) {
      await visit(width, height);
      await startDay(6);
      assert.deepEqual(await faults(game), [], `${width}x${height} at ${font}`);
    }
  }

  await chooseDay(1);
  assert.deepEqual(await faults(".note h2, .note button, .short-day"), []);

  await setTouch(false);
  await resize(960, 545);
  await startDay(6);
  assert.ok((await box("#chart")).width >= 162);
});
