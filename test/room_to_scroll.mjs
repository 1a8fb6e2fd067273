#!/usr/bin/env node
// A finger on the stage or the bench can't scroll the page, so they have to leave it room.
import assert from "node:assert/strict";
import { test } from "node:test";
import { useChromium } from "./helpers/chromium.mjs";
import { slid } from "./helpers/hand.mjs";

const chromium = await useChromium();

const pegsOf = (tab) => tab.attribute(".pegs", "d");

// Swipes up or down from a point, and gives how far that scrolled the page.
async function swipe(tab, start, step) {
  const scrolled = () => tab.run(() => scrollY);
  const before = await scrolled();
  const moves = [0, 1, 2, 3, 4, 5].map((i) => ({ ...start, y: start.y + i * step }));

  // The finger rests before it lifts, so that the page doesn't coast.
  await tab.drag([...moves, ...Array(5).fill(moves.at(-1))]);
  return Math.abs((await scrolled()) - before);
}

for (const [width, height, tallest] of [[667, 375, 331], [640, 360, 316], [568, 320, 276]]) {
  test(`at ${width} by ${height}, a swipe just off the bench only scrolls`, async (t) => {
    const tab = await chromium.openScreen(t, width, height);
    for (const picture of await tab.boxes("#stage, #bench")) {
      assert.ok(picture.height <= tallest, `One is ${picture.height} pixels tall.`);
    }

    // A browser hands a touch that only just misses to whatever it's near.
    const before = await pegsOf(tab);
    for (const miss of [2, 8, 20]) {
      for (const isAbove of [true, false]) {
        const { top, bottom } = await tab.center("#bench");
        const y = isAbove ? top - miss : bottom + miss;
        const start = { x: width / 2, y, radiusX: 15, radiusY: 15 };
        const scrolled = await swipe(tab, start, isAbove ? 12 : -12);
        assert.ok(scrolled > 10, `A swipe ${miss} pixels off didn't scroll.`);
        assert.ok((await pegsOf(tab)) === before, `A swipe ${miss} pixels off changed pegs.`);
      }
    }
  });

  test(`at ${width} by ${height}, one drag of the leg plays all of it`, async (t) => {
    const tab = await chromium.openScreen(t, width, height);
    await tab.click(".wake");
    const stage = await tab.center("#stage");
    const handle = await tab.middle(".handle");
    await tab.drag([handle, { x: stage.x + 2, y: handle.y }]);
    for (let i = 0; i < 300 && (await slid(tab)) < 1000; i++) await tab.drawn();
    assert.equal(await tab.text("#count strong"), "552 clicks");
  });
}

test("a tap that's only just on the bench still draws", async (t) => {
  const tab = await chromium.openScreen(t, 568, 320);
  await tab.press("Clear the leg");
  const { top, bottom } = await tab.center("#bench");
  await tab.tap({ x: 250, y: top + 3, radiusX: 15, radiusY: 15 });
  await tab.tap({ x: 300, y: bottom - 3, radiusX: 15, radiusY: 15 });
  assert.equal(await tab.text("#peg-count"), "2 pegs");
});
