#!/usr/bin/env node
// Presses keys whose letters aren't a US keyboard's, which a page test can't do.
import assert from "node:assert/strict";
import { check, element, inPage, play, send, startDay, text, visit } from "./chromium.mjs";
import { Mouse, walkToTheScout } from "./mouse.mjs";

// `key` is the letter that it types, and `code` names its place.
async function press(key, code) {
  for (const type of ["keyDown", "keyUp"]) await send("Input.dispatchKeyEvent", { type, key, code });
  await play(1);
}

const isPaused = () => inPage(`${element(".paused")} !== null`);

// These are Colemak's letters.
await check("S goes by its place on the keyboard, and P by its letter", async () => {
  await visit(1280, 800);
  await startDay(2);
  await walkToTheScout(new Mouse());
  await press("s", "KeyD");
  assert.equal(await text(".signal"), "Ready");
  await press("r", "KeyS");
  assert.match(await text(".signal"), /^\d\.\d s$/);

  await press(";", "KeyP");
  assert.equal(await isPaused(), false);
  await press("p", "KeyR");
  assert.equal(await isPaused(), true);
});
