#!/usr/bin/env node
// The piano mustn't move from under her finger as the tune changes. A page test follows a control
// wherever it goes, so these go by places on the screen.
import assert from "node:assert/strict";
import { test } from "node:test";
import { useChromium } from "./helpers/chromium.mjs";

const chromium = await useChromium();

const foot = 100_000;

for (const [width, height] of [[390, 844], [360, 640], [768, 1024]]) {
  test(`at ${width} by ${height}, taps on one spot stay on Take back, and on a key`, async (t) => {
    const tab = await chromium.openScreen(t, width, height);
    const tapOften = async (spot, count) => {
      for (let i = 0; i < count; i++) await tab.tap(spot);
      return tab.tune();
    };
    await tab.press("Cut a tune");
    await tab.scrollTo(foot);
    const takeBack = await tab.middle(".tune-buttons button:nth-of-type(3)");
    assert.equal(await tapOften(takeBack, 10), "C C G G A A");
    assert.equal(await tapOften(takeBack, 6), "");

    const key = await tab.reveal(".key");
    await tab.drawn();
    const lowC = { x: key.x + 12, y: key.bottom - 20 };
    assert.equal(await tapOften(lowC, 20), "C ".repeat(20).trim());
  });
}

// Between them, these show every length of list, and each thing that's said of a tune.
const tunes = ["C ".repeat(150), "", "G#' ".repeat(17), "H", "C D E F G A B C'", "- C", "C"];
const buttons = ["Little lamb", "Take back", "Cut the pegs", "New tune", "Undo", "A", "Hold"];

// The tall window needs a scroll bar only for the longest tune.
const screens = [[320, 568], [568, 320], [540, 720], [768, 1024], [1024, 768], [1280, 1200]];

for (const [width, height] of screens) {
  test(`at ${width} by ${height}, the piano stays put however the tune changes`, async (t) => {
    const tab = await chromium.openScreen(t, width, height, { isTouch: width < 1000 });
    await tab.press("Cut a tune");
    for (const change of [...tunes, ...buttons]) {
      // This is as far down as she can be, with the piano's buttons in sight.
      await tab.scrollTo(0);
      await tab.scrollTo((await tab.box(".tune-buttons")).y);
      const before = await tab.boxes(".piano button");
      await (tunes.includes(change) ? tab.writeTune(change) : tab.press(change));
      const after = await tab.boxes(".piano button");
      assert.deepEqual(after, before, `It moved at "${change}".`);
    }
  });
}

test("the room that a long tune leaves is given up once she has scrolled back", async (t) => {
  const tab = await chromium.openScreen(t, 390, 844);
  await tab.press("Cut a tune");
  const before = await tab.box("main");
  const twinkle = await tab.tune();
  await tab.writeTune(tunes[0]);
  await tab.scrollTo(foot);
  await tab.writeTune(twinkle);
  await tab.scrollTo(0);
  assert.deepEqual(await tab.box("main"), before);
});
