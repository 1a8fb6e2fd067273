#!/usr/bin/env node
// Nothing that the page says may move a control. Words that wrap can do that at just a few widths.
// So this keeps a copy of the page each time that it says something new, and then lays out every
// copy at each width.
import assert from "node:assert/strict";
import { test } from "node:test";
import { useChromium } from "./helpers/chromium.mjs";
import { takeHold } from "./helpers/hand.mjs";

const chromium = await useChromium();

// This runs inside the page. Numbers of one length count as the same words.
function keepCopies() {
  window.copies = new Map();
  const keep = () => {
    const copy = document.querySelector("main").cloneNode(true);
    for (const picture of copy.querySelectorAll("#stage, #bench")) picture.replaceChildren();
    copies.set(copy.textContent.replace(/\d/g, "0").replace(/note [A-G]/, "note"), copy);
  };
  keep();
  const changes = { subtree: true, childList: true, characterData: true };
  window.copier = new MutationObserver(keep);
  copier.observe(document.querySelector("main"), changes);
}

// Waits until an element has these words in it.
async function until(tab, selector, words) {
  for (let i = 0; !(await tab.text(selector)).includes(words); i++) {
    assert.ok(i < 1000, `The page never said "${words}".`);
  }
}

async function tryEverything(tab) {
  const useTool = async (...parts) => {
    const { x, y, width } = await tab.center("#bench");
    await tab.drag(parts.map((part) => ({ x: x + part * width, y: y + 20 })));
  };

  // With no sound, in both panels.
  await tab.run(() => {
    window.SoundCard = AudioContext;
    delete window.AudioContext;
  });
  await tab.press("Cut a tune", "A", "Draw the pegs");
  await until(tab, "main", "can’t make sound");
  await tab.run(() => void (window.AudioContext = SoundCard));

  // Each hint and excuse, and each length of the count of pegs.
  await tab.press("Clear the leg", "Practice");
  for (const tool of ["Rub out", "Crowd", "Spread", "Draw", "Draw"]) {
    await tab.press(tool);
    await useTool(0.5);
  }
  await useTool(0.5, 0.52, 0.6, 1, 0);

  // Each kind of sound, and a count of clicks that's over 100,000.
  await tab.press("Backward");
  await until(tab, "#sound", "The note");
  const flicks = await takeHold(tab);
  await flicks.moveWithinOneFrame(Array(30).fill([1000, -1000]).flat());
  await flicks.letGoAt(-1000);
  await until(tab, "#sound", "Quiet");
  await tab.press("Even");
  for (const [pace, words] of [[-66, "Click!"], [-36, "Separate clicks"], [-6, "A rattle"]]) {
    await tab.run((value) => {
      const slider = Object.assign(document.querySelector(".pace input"), { value });
      slider.dispatchEvent(new Event("input", { bubbles: true }));
    }, pace);
    await tab.press("Play");
    await until(tab, "#sound", words);
    await tab.press("Stop");
  }

  // A try that ends with the longest reason, and one with the longest result.
  await tab.press("Cut a tune", "New tune", "Practice");
  await tab.writeTune("G#' ".repeat(17));
  await tab.press("Cut the pegs", "Practice");
  await until(tab, "#outcome", "Follow the firefly");
  const hand = await takeHold(tab);
  await hand.strokeWholeLeg();
  await hand.letGoAt(1000);
  await until(tab, "#outcome", "notes were steady");
  await tab.press("Draw the pegs", "Practice");
  await until(tab, "#outcome", "Follow the firefly");
  await tab.press("Play", "Stop");
}

// This runs inside the page, and names each thing that isn't in the same place in all the copies.
function findMovers() {
  const movers = new Set(), places = new Map();
  for (const copy of copies.values()) {
    document.querySelector("main").replaceWith(copy);
    for (const selector of [".transport :is(button, input)", ".coach", "#bench", ".piano button"]) {
      const boxes = [...copy.querySelectorAll(selector)].map((it) => it.getBoundingClientRect());
      const place = boxes.map(({ x, y, width, height }) => [x, y + scrollY, width, height]).join();
      if (place && !places.has(selector)) places.set(selector, place);
      if (place && place !== places.get(selector)) movers.add(selector);
    }
  }
  return [...movers];
}

test("at any width, no words move the bench, the piano or the buttons under the stage", async (t) => {
  const tab = await chromium.openScreen(t, 1280, 1000, { isTouch: false });
  await tab.run(keepCopies);
  await tryEverything(tab);
  await tab.run(() => copier.disconnect());

  // A finger gets larger buttons, and a mouse gets a scroll bar.
  const faults = [];
  for (const isTouch of [false, true]) {
    await tab.setTouch(isTouch);
    for (let width = 320; width <= 1280; width += width < 800 ? 10 : 40) {
      await tab.resize(width, 720);
      const movers = await tab.run(findMovers);
      if (movers.length) faults.push(`${isTouch ? "finger" : "mouse"}, ${width}: ${movers}`);
    }
  }
  assert.deepEqual(faults, []);
});

test("with no Web Audio, Play warns her, counts each click and moves neither picture", async (t) => {
  const tab = await chromium.openScreen(t, 1280, 1000, { isTouch: false });
  await tab.run(() => delete window.AudioContext);
  const before = await tab.boxes("#stage, #bench");
  await tab.press("Play");
  const warning = "This browser can’t make sound, but you can still watch the clicks.";
  assert.equal(await tab.text(".alert"), warning);
  await until(tab, ".play-forward", "Play");
  assert.equal(await tab.text("#count strong"), "552 clicks");
  assert.deepEqual(await tab.boxes("#stage, #bench"), before);
});
