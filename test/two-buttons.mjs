#!/usr/bin/env node
// Signals with the right button while the left waggles. A page test can't hold both.
import assert from "node:assert/strict";
import { check, inPage, play, startDay, text, visit } from "./chromium.mjs";
import { Mouse, walkToTheScout } from "./mouse.mjs";

// Returns the mouse with its left button down, 0.7 seconds after it was pressed.
async function waggleBesideTheScout() {
  const mouse = new Mouse();
  await visit(1280, 800);
  await startDay(2);
  await walkToTheScout(mouse);
  await mouse.press("left");
  await play(7);
  return mouse;
}

await check("a right click in a waggle stops nobody, and the run lasts as long as the left", async () => {
  const mouse = await waggleBesideTheScout();
  await mouse.click("right");
  await play(3);
  assert.equal(await text("#danced"), "None yet");
  await mouse.press("right");
  await mouse.release("left");
  await play(1);
  assert.match(await text("#danced"), /, 0\.[6-9] s$/);
  assert.equal(await text(".signal"), "Ready");
});

await check("moving doesn't press a right button that's still down, but a new press signals", async () => {
  const mouse = await waggleBesideTheScout();
  await play(3);
  await mouse.press("right");
  await mouse.release("left");
  await play(1);
  await mouse.pointAt(60, 160);
  await play(1);
  await mouse.release("right");
  assert.equal(await text(".signal"), "Ready");
  await mouse.press("right");
  await play(1);
  assert.match(await text(".signal"), /^\d\.\d s$/);
});

await check("she can begin a run before the right button of her signal is let go", async () => {
  const mouse = await waggleBesideTheScout();
  await mouse.release("left");
  await play(1);
  await mouse.press("right");
  await play(1);
  assert.match(await text(".signal"), /^\d\.\d s$/);
  await mouse.pointAt(-200, 160);
  await mouse.press("left");
  await play(1);
  await mouse.release("right");
  await play(15);
  await mouse.pointAt(-400, 160);
  await mouse.click("right");
  await mouse.release("left");
  await play(1);
  assert.match(await text("#danced"), /, 1\.[2-6] s$/);
});

await check("no menu opens, even if the waggle has taken the pointer off the swarm", async () => {
  const mouse = await waggleBesideTheScout();
  await inPage(`
    var prevented = [];
    addEventListener("contextmenu", (event) => prevented.push(event.defaultPrevented));
  `);
  await mouse.click("right");
  await mouse.release("left");
  await play(1);
  await mouse.click("right");
  await mouse.press("left");
  await mouse.pointAt(-400, 160);
  await mouse.click("right");
  assert.deepEqual(await inPage("prevented"), [true, true, true]);
});
