#!/usr/bin/env node
// Measures the page with a larger font set in the browser, which a page test can't do.
import assert from "node:assert/strict";
import {
  box, check, chooseDay, click, element, inPage, resize, send, setTouch, startDay, visit,
} from "./chromium.mjs";

const setFont = (size) => send("Page.setFontSizes", { fontSizes: { standard: size } });

// This runs in the page. It says which of the parts are cut off, overlap, or spill their words.
function faultsOf(selector) {
  const parts = [...document.querySelectorAll(selector)].filter((it) => it.checkVisibility());
  const boxes = parts.map((it) => it.getBoundingClientRect());
  const overlap = (a, b) => a.left < b.right && b.left < a.right && a.top < b.bottom && b.top < a.bottom;
  return parts.flatMap((part, index) => {
    const box = boxes[index];
    return [
      (box.left < 0 || box.top < 0 || box.right > innerWidth || box.bottom > innerHeight) && "is cut off",
      boxes.slice(0, index).some((it) => overlap(it, box)) && "overlaps",
      part.scrollWidth > part.clientWidth && "spills",
    ].filter(Boolean).map((fault) => `${part.id || part.className || part.tagName} ${fault}`);
  });
}

// So does this. It gives the size of each piece of text in an element.
function wordsOf(selector) {
  const hasWords = (it) => [...it.childNodes].some((node) => node.nodeType === Node.TEXT_NODE && node.data);
  return [...document.querySelectorAll(`${selector} *`)]
    .filter((it) => hasWords(it) && it.checkVisibility())
    .map((it) => ({ text: it.textContent, size: parseFloat(getComputedStyle(it).fontSize) }));
}

// And this, which says whether a gauge lies within 376 units of the swarm's middle. That's as far
// as the rim of a rival's warning can reach.
function gaugeCouldHideAMark() {
  const floor = document.querySelector("#floor").getBoundingClientRect(), unit = floor.width / 740;
  const x = floor.x + 370 * unit, y = floor.y + 390 * unit;
  return [...document.querySelectorAll(".gauge")].map((it) => it.getBoundingClientRect())
    .some((it) => Math.hypot(Math.max(it.left - x, 0, x - it.right), y - it.bottom) < 376 * unit);
}

const faults = (selector) => inPage(`(${faultsOf})("${selector}")`);
const words = (selector) => inPage(`(${wordsOf})("${selector}")`);
const game = ".tools, #chart, .tally, .readout, #floor, .coach, .waggle, .stop";
const card = ".tools, #chart, .tally, .readout, .gauge, .game-card";

// The words keep these until the next frame, and none comes while the page is being measured.
const widestWords = {
  ".coach": "Missed: aim counterclockwise and let go sooner. Signal the rival near your watchers!",
  "[role=timer]": "59:59",
  "#danced": "179° right, 2.4 s",
};

async function startWithWidestWords() {
  await startDay(6);
  for (const [selector, text] of Object.entries(widestWords)) {
    await inPage(`[...${element(selector)}.childNodes].find((it) => it.data).data = "${text}"`);
  }
}

// The smallest of each layout, some on both sides of where words begin to grow, and some roomy ones.
const windows = [
  [360, 600], [390, 664], [412, 915], [480, 860], [600, 600], [600, 1080], [768, 1024], [1080, 1080],
  [640, 340], [844, 390], [1920, 540], [601, 600], [761, 541], [960, 545], [1280, 585], [900, 820],
  [1024, 768], [1280, 800], [1440, 900], [1200, 1080], [1920, 1080],
];

// In each window, `findFaults` has to find nothing at any font size, and a larger font mustn't shrink
// the words at all, or the pictures by more than a tenth.
async function tryEveryWindow(findFaults) {
  for (const [width, height] of windows) {
    await resize(width, height);
    let usual;
    for (const font of [16, 18, 24]) {
      await setFont(font);
      const place = `${width}x${height} at ${font}`;
      const now = { words: await words("main"), map: await box("#chart"), swarm: await box("#floor") };
      usual ??= now;
      assert.deepEqual(await findFaults(), [], place);
      assert.ok(now.map.width >= 0.9 * usual.map.width, `the map shrinks: ${place}`);
      assert.ok(now.swarm.width >= 0.9 * usual.swarm.width, `the swarm shrinks: ${place}`);
      assert.deepEqual(now.words.filter((it, index) => it.size < usual.words[index].size), [], place);
    }
  }
}

// The words in an element that don't grow by half, as the font goes from 16 to 24.
async function wordsLeftBehind(selector) {
  await setFont(16);
  const usual = await words(selector);
  await setFont(24);
  assert.ok(usual.length > 20);
  return (await words(selector))
    .filter((it, index) => Math.abs(it.size - 1.5 * usual[index].size) > 0.01).map((it) => it.text);
}

await check("on a phone, a day that's opened with a large font starts with everything in view", async () => {
  await setTouch(true);
  for (const font of [20, 24]) {
    await setFont(font);
    for (const [width, height] of [[360, 600], [390, 664], [640, 340]]) {
      await visit(width, height);
      await startDay(6);
      assert.deepEqual(await faults(game), [], `${width}x${height} at ${font}`);
    }
  }
});

await check("on a phone that's on its side, day 1's briefing is in view", async () => {
  await setTouch(true);
  await setFont(24);
  await visit(640, 340);
  assert.deepEqual(await faults(".game-card h2, .game-card button, .short-day"), []);
});

await check("where the whole page can fit, the row of days does too", async () => {
  await setTouch(true);
  await setFont(24);
  for (const [width, height] of [[532, 966], [666, 1149]]) {
    await visit(width, height);
    await startDay(6);
    assert.deepEqual(await faults(".days"), [], `${width}x${height}`);
  }
});

await check("in a low window, the map keeps nine tenths of its usual 180 pixels", async () => {
  await setFont(24);
  await visit(960, 545);
  await startDay(6);
  assert.ok((await box("#chart")).width >= 162);
});

for (const hasTouch of [false, true]) {
  const checkPage = (name, steps) => check(`${name}, ${hasTouch ? "by touch" : "by mouse"}`, async () => {
    await setTouch(hasTouch);
    await visit(1280, 800);
    await steps();
  });

  for (const day of [1, 6]) {
    await checkPage(`day ${day}'s briefing fits every window`, async () => {
      // A best time adds a line to it.
      await inPage(`localStorage.setItem("hollow-oak-records", '{"best_seconds":[[0,99],[5,99]]}')`);
      await visit(1280, 800);
      await chooseDay(day);
      await tryEveryWindow(() => faults(card));
    });
  }

  await checkPage("a day with its widest words fits every window", async () => {
    await startWithWidestWords();
    await tryEveryWindow(async () => [
      ...(await faults(game)),
      ...(await faults(".tools, .tally, .readout, .gauge")),
      ...((await inPage(`(${gaugeCouldHideAMark})()`)) ? ["a gauge could hide a mark"] : []),
    ]);
  });

  await checkPage("where there's room, all but the map's labels follow the setting", async () => {
    await startWithWidestWords();
    await resize(1920, 1080);
    assert.deepEqual(await wordsLeftBehind("main"), ["1 s", "2 s"]);
  });

  await checkPage("the pause card fits every window", async () => {
    await startWithWidestWords();
    await click("[aria-label=Pause]");
    await tryEveryWindow(() => faults(card));
  });

  await checkPage("How to play follows the setting, and fits even a small window", async () => {
    await click("[aria-label='How to play']");
    await inPage("document.getAnimations().forEach((it) => it.finish())");
    for (const [width, height] of [[360, 600], [640, 340], [960, 545]]) {
      await resize(width, height);
      assert.deepEqual(await wordsLeftBehind("dialog"), []);
      assert.deepEqual(await faults("dialog"), []);
    }
  });
}
