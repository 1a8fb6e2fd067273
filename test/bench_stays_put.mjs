#!/usr/bin/env node
// If the bench moved while she drew, a level line would stray into another note's lane.
import assert from "node:assert/strict";
import { test } from "node:test";
import { useChromium } from "./helpers/chromium.mjs";

const chromium = await useChromium();

// Draws from one end of the leg to the other, in a lane that's counted up from the lowest C.
async function drawLevelLine(tab, lane) {
  const { x, y, width, height } = (await tab.boxes("#bench > g > rect[opacity]"))[lane];

  // It starts slowly, so that the count has one, two, three and then four digits.
  const parts = [0, 0.005, 0.03, 0.06, 0.2, 0.5, 0.9, 1];
  await tab.drag(parts.map((part) => ({ x: x + part * width, y: y + height / 2 })));
}

for (const isTouch of [true, false]) {
  for (const width of [540, 320, 548, 568, 700, 1280]) {
    const pointer = isTouch ? "finger" : "mouse";
    test(`at ${width} by 720, a ${pointer}'s level line along G is all G`, async (t) => {
      const tab = await chromium.openScreen(t, width, 720, { isTouch });
      await tab.press("Clear the leg");
      const before = await tab.center("#bench");
      await drawLevelLine(tab, 4);
      assert.deepEqual(await tab.box("#bench"), before, "The bench moved.");

      // The chart has a dot for each gap, and G's lane is at 118.
      const dots = await tab.attribute(".crowding", "d");
      const heights = dots.match(/[\d.]+(?=h)/g);
      assert.ok(heights.length > 775 && heights.every((height) => height === "118.0"));
    });
  }
}
