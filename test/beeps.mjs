#!/usr/bin/env node
// Counts the beeps that the page asks for, which a page test can't hear.
import assert from "node:assert/strict";
import { check, click, inPage, play, startDay, text, visit } from "./chromium.mjs";
import { Mouse, walkToTheScout } from "./mouse.mjs";

const counter = `
  var beeps = 0;
  OscillatorNode.prototype.start = function () { beeps += this.frequency.value === 380; };
  OscillatorNode.prototype.stop = () => {};
`;

// She presses in a waggle, then after it, and then again too soon. Only the second press lands.
async function pressThreeTimes() {
  const mouse = new Mouse();
  await startDay(2);
  await walkToTheScout(mouse);
  await mouse.press("left");
  await play(7);
  await mouse.click("right");
  await mouse.release("left");
  await play(1);
  assert.equal(await text(".signal"), "Ready");
  for (const _ of [1, 2]) {
    await mouse.click("right");
    await play(1);
    assert.match(await text(".signal"), /^\d\.\d s$/);
  }
}

await check("only a signal that lands is heard, and none is once the sound is off", async () => {
  await visit(1280, 800);
  await inPage(counter);
  await pressThreeTimes();
  await play(15);
  assert.equal(await inPage("beeps"), 1);
  await click("[aria-label=Sound]");
  await pressThreeTimes();
  assert.equal(await inPage("beeps"), 1);
});
