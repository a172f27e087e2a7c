#!/usr/bin/env node
// Lifts two fingers in the same instant, which a page test can't do. Each one's element then gets
// an event that lists them both.
import assert from "node:assert/strict";
import { check, element, inPage, play, setTouch, startDay, visit } from "./chromium.mjs";

const sound = element("[aria-label=Sound]");

await check("a tap counts once, though another finger lifts with it", async () => {
  await setTouch(true);
  await visit(390, 664);
  await startDay(8);
  await inPage(`{
    const fingers = [${element("#floor")}, ${sound}]
      .map((target, identifier) => new Touch({ target, identifier }));
    for (const [type, touches] of [["touchstart", fingers], ["touchend", []]]) {
      for (const { target } of fingers) {
        target.dispatchEvent(new TouchEvent(type, { bubbles: true, touches, changedTouches: fingers }));
      }
    }
  }`);
  await play(1);
  assert.equal(await inPage(`${sound}.ariaPressed`), "false");
});
