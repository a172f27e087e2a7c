#!/usr/bin/env node
// Holds two of the mouse's buttons at once in Chromium, and counts the beeps, which a page test can't do.
import assert from "node:assert/strict";
import {
  box, element, inChromium, inPage, onSwarm, play, send, space, startDay, text, visit,
} from "./chromium.mjs";

const listeners = `
  var beeps = 0;
  OscillatorNode.prototype.start = function () { beeps += this.frequency.value === 380; };
  OscillatorNode.prototype.stop = () => {};
  var menus = [];
  addEventListener("contextmenu", (event) => menus.push(event.defaultPrevented));
`;

const bits = { left: 1, right: 2, middle: 4 };
let pointer, buttons = 0;
const mouse = (type, more) => send("Input.dispatchMouseEvent", { type, ...pointer, buttons, ...more });

const pointAt = async (x, y) => moveTo(await onSwarm(x, y));

async function moveTo(place) {
  pointer = place;
  await mouse("mouseMoved", { button: Object.keys(bits).find((it) => buttons & bits[it]) ?? "none" });
}

async function press(button) {
  buttons |= bits[button];
  await mouse("mousePressed", { button, clickCount: 1 });
}

async function release(button) {
  buttons &= ~bits[button];
  await mouse("mouseReleased", { button, clickCount: 1 });
}

// Leaves her beside the scout, and facing past her.
async function walkToTheScout() {
  await pointAt(117, 138);
  await play(15);
  await pointAt(-128, 178);
}

// Ways to begin a waggle at `start`, with another button in play or without.
const beginnings = (start, outside) => ({
  "the left alone": () => press("left"),
  ...Object.fromEntries(["right", "middle"].flatMap((other) => [
    [`the left, then the ${other}`, async () => { await press("left"); await press(other); }],
    [`the ${other}, then the left`, async () => { await press(other); await press("left"); }],
    ...[false, true].map((isLetGo) => [
      `the ${other} from outside${isLetGo ? ", let go after" : ", then"} the left`,
      async () => {
        await moveTo(outside);
        await press(other);
        await moveTo(start);
        await press("left");
        if (isLetGo) await release(other);
      },
    ]),
  ])),
});

await inChromium(async () => {
  await visit(1280, 800);
  await inPage(listeners);

  // A right click in the middle of a waggle stops nobody, and the run lasts as long as the left.
  await startDay(2);
  await walkToTheScout();
  await press("left");
  await play(7);
  await press("right");
  await release("right");
  await play(3);
  assert.equal(await text("#danced"), "None yet");
  await press("right");
  await release("left");
  await play(1);
  assert.match(await text("#danced"), /, 0\.[6-9] s$/);

  // The right button is still down, and moving doesn't press it again. A new press does.
  await pointAt(60, 160);
  await play(1);
  await release("right");
  assert.equal(await text(".signal"), "Ready");
  await press("right");
  await play(1);
  assert.match(await text(".signal"), /^\d\.\d s$/);

  // She can begin her next run before it's let go.
  await pointAt(-200, 160);
  await press("left");
  await play(1);
  await release("right");
  await play(15);

  // No menu opens, even if the waggle has taken the pointer off the swarm.
  await pointAt(-400, 160);
  await press("right");
  await release("right");
  await release("left");
  await play(1);
  assert.match(await text("#danced"), /, 1\.[2-6] s$/);
  assert.equal(await inPage("menus.join()"), "true,true,true,true");

  // Only the signal that landed was heard, and one isn't once the sound is off.
  assert.equal(await inPage("beeps"), 1);
  await inPage(`${element("[aria-label=Sound]")}.click()`);
  await startDay(2);
  await walkToTheScout();
  await press("right");
  await play(1);
  assert.match(await text(".signal"), /^\d\.\d s$/);
  assert.equal(await inPage("beeps"), 1);
  await release("right");

  // The left button's waggle ends off the picture, though another button was first pressed there.
  for (const other of ["right", "middle"]) {
    await startDay(1);
    await pointAt(-385, 0);
    await press(other);
    await pointAt(0, -200);
    await press("left");
    await release(other);
    await play(10);
    await pointAt(-385, 0);
    await release("left");
    await play(20);
    assert.match(await text("#danced"), /, (0\.[6-9]|1\.[01]) s$/, `after the ${other} button`);
    assert.doesNotMatch(await text(".coach"), /The map ends there/);
  }

  // However it began, and wherever it's let go, the run lasts just as long as the left button. With
  // a touch screen, a mouse can press the waggle button too.
  await send("Emulation.setTouchEmulationEnabled", { enabled: true });
  await visit(800, 560);
  const outside = await onSwarm(-385, 0), swarm = await onSwarm(0, -280), button = await box(".waggle");
  const starts = { "the swarm": swarm, "the button": { x: button.x + 20, y: button.y + 20 } };
  const found = [];
  for (const [from, start] of Object.entries(starts)) {
    const ends = { "there": start, "on the page": outside, "out of the window": { x: -40, y: 300 } };
    for (const [to, end] of Object.entries(ends)) {
      for (const [how, begin] of Object.entries(beginnings(start, outside))) {
        await startDay(1);
        await moveTo(start);
        await begin();
        await play(3);
        await moveTo(end);
        await release("left");
        await play(1);
        if (!(await text("#danced")).endsWith(", 0.3 s")) found.push(`${how}, on ${from}, let go ${to}`);
        for (const other of ["right", "middle"]) if (buttons & bits[other]) await release(other);
      }
    }
  }

  assert.deepEqual(found, []);

  // Space keeps her waggling, until it's let go too.
  await startDay(1);
  await beginnings(swarm, outside)["the right from outside, let go after the left"]();
  await space("keyDown");
  await play(3);
  await moveTo(outside);
  await release("left");
  await play(4);
  await space("keyUp");
  await play(1);
  assert.match(await text("#danced"), /, 0\.7 s$/);
});
