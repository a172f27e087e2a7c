#!/usr/bin/env node
// Reads the words that are painted on the swarm, which a page test can't do.
import assert from "node:assert/strict";
import { check, element, inPage, play, startDay, text, visit } from "./chromium.mjs";
import { Mouse } from "./mouse.mjs";

const reader = `
  var painted = new Set();
  const pen = ${element("#floor")}.getContext("2d"), { fillText } = pen;
  pen.fillText = (words, ...rest) => {
    if (words !== "" && pen.globalAlpha > 0) painted.add(words);
    fillText.call(pen, words, ...rest);
  };
`;

// Makes a run of one second straight up. Returns her flair, and all that was painted but its time.
async function runStraightUp(mouse) {
  await inPage("painted.clear()");
  await mouse.pointAt(0, -280);
  await mouse.press("left");

  // She takes a few frames to face the pointer.
  for (let frame = 0; frame < 15 && !(await inPage(`painted.has("1.0 s")`)); frame++) await play(1);
  await mouse.release("left");
  await play(1);
  assert.match(await text("#danced"), /, 1\.0 s$/);
  const remarks = (await inPage("[...painted]")).filter((it) => !/^\d\.\d s$/.test(it));
  return [await inPage(`${element(".flair")}.ariaLabel`), remarks];
}

// Walks to the middle, by way of a spot that's `x` units to the right of her run.
async function goBackBy(mouse, x) {
  for (const [across, down] of [[x, -40], [0, 0]]) {
    await mouse.pointAt(across, down);
    await play(9);
  }
}

await check("each run has a remark on the loop that led to it, and flair to match", async () => {
  const mouse = new Mouse();
  await visit(1280, 800);
  await startDay(1);
  await inPage(reader);
  assert.deepEqual(await runStraightUp(mouse), ["Flair 0 of 3", []]);
  await goBackBy(mouse, 70);
  assert.deepEqual(await runStraightUp(mouse), ["Flair 1 of 3", ["Good loop!"]]);
  assert.match(await text(".coach"), / Loop back by the other side\.$/);
  await goBackBy(mouse, -70);
  assert.deepEqual(await runStraightUp(mouse), ["Flair 2 of 3", ["Figure eight!"]]);
  await goBackBy(mouse, -70);
  assert.deepEqual(await runStraightUp(mouse), ["Flair 1 of 3", ["Same side again"]]);
  await goBackBy(mouse, 0);
  assert.deepEqual(await runStraightUp(mouse), ["Flair 0 of 3", ["Loop wider"]]);
});
