#!/usr/bin/env node
// Lets go of the left button, after the mouse's other buttons have been pressed in every order.
import assert from "node:assert/strict";
import { box, check, onSwarm, play, setTouch, space, startDay, text, visit } from "./chromium.mjs";
import { Mouse } from "./mouse.mjs";

// The picture's left edge is at -370.
const besideThePicture = () => onSwarm(-385, 0);

// Presses the other button beside the picture, and brings it to `start` to press the left.
async function pressFromOutside(mouse, other, start) {
  await mouse.moveTo(await besideThePicture());
  await mouse.press(other);
  await mouse.moveTo(start);
  await mouse.press("left");
}

// Ways to begin a waggle at `start`, with another button in play or without.
function beginnings(mouse, start) {
  const inOrder = (...buttons) => async () => {
    for (const button of buttons) await mouse.press(button);
  };
  const ways = { "the left alone": inOrder("left") };
  for (const other of ["right", "middle"]) {
    ways[`the left, then the ${other}`] = inOrder("left", other);
    ways[`the ${other}, then the left`] = inOrder(other, "left");
    ways[`the ${other} from outside, then the left`] = () => pressFromOutside(mouse, other, start);
    ways[`the ${other} from outside, let go after the left`] = async () => {
      await pressFromOutside(mouse, other, start);
      await mouse.release(other);
    };
  }

  return ways;
}

await check("a waggle ends off the picture, though another button was first pressed there", async () => {
  const mouse = new Mouse();
  await visit(1280, 800);
  for (const other of ["right", "middle"]) {
    await startDay(1);
    await pressFromOutside(mouse, other, await onSwarm(0, -200));
    await mouse.release(other);
    await play(10);
    await mouse.moveTo(await besideThePicture());
    await mouse.release("left");
    await play(20);
    assert.match(await text("#danced"), /, (0\.[6-9]|1\.[01]) s$/, `after the ${other} button`);
    assert.doesNotMatch(await text(".coach"), /The map ends there/);
  }
});

await check("however it began, and wherever it's let go, a run lasts as long as the left", async () => {
  const mouse = new Mouse(), found = [];

  // With a touch screen, a mouse can press the waggle button too.
  await setTouch(true);
  await visit(800, 560);
  const button = await box(".waggle"), outside = await besideThePicture();
  const starts = { "the swarm": await onSwarm(0, -280), "the button": { x: button.x + 20, y: button.y + 20 } };
  for (const [from, start] of Object.entries(starts)) {
    const ends = { "there": start, "on the page": outside, "out of the window": { x: -40, y: 300 } };
    for (const [to, end] of Object.entries(ends)) {
      for (const [how, begin] of Object.entries(beginnings(mouse, start))) {
        await startDay(1);
        await mouse.moveTo(start);
        await begin();
        await play(3);
        await mouse.moveTo(end);
        await mouse.release("left");
        await play(1);
        if (!(await text("#danced")).endsWith(", 0.3 s")) found.push(`${how}, on ${from}, let go ${to}`);
        await mouse.releaseAll();
      }
    }
  }

  assert.deepEqual(found, []);
});

await check("Space keeps her waggling after the left button, until it's let go too", async () => {
  const mouse = new Mouse();
  await visit(800, 560);
  await startDay(1);
  await pressFromOutside(mouse, "right", await onSwarm(0, -280));
  await mouse.release("right");
  await space("keyDown");
  await play(3);
  await mouse.moveTo(await besideThePicture());
  await mouse.release("left");
  await play(4);
  await space("keyUp");
  await play(1);
  assert.match(await text("#danced"), /, 0\.7 s$/);
});
