#!/usr/bin/env node
// A finger on the stage or the bench can't scroll the page, so they have to leave it room.
import assert from "node:assert/strict";
import { after, before, test } from "node:test";
import { startChromium } from "./chromium.mjs";
import { slid } from "./hand.mjs";
import { openScreen } from "./screen.mjs";

let chromium;

before(async () => (chromium = await startChromium()));
after(() => chromium?.close());

async function center(screen, selector) {
  await screen.tab.run((selector) => {
    document.querySelector(selector).scrollIntoView({ block: "center", behavior: "instant" });
  }, selector);
  await screen.drawn();
  return screen.box(selector);
}

const pegsOf = ({ tab }) => tab.run(() => document.querySelector(".pegs").getAttribute("d"));

// Swipes up or down from a point, and gives how far that scrolled the page.
async function swipe(screen, start, step) {
  const scrolled = () => screen.tab.run(() => scrollY);
  const before = await scrolled();
  const moves = [0, 1, 2, 3, 4, 5].map((i) => ({ ...start, y: start.y + i * step }));

  // The finger rests before it lifts, so that the page doesn't coast.
  await screen.drag([...moves, ...Array(5).fill(moves.at(-1))]);
  return Math.abs((await scrolled()) - before);
}

for (const [width, height, tallest] of [[667, 375, 331], [640, 360, 316], [568, 320, 276]]) {
  test(`at ${width} by ${height}, a swipe just off the bench only scrolls`, async (t) => {
    const screen = await openScreen(t, chromium, width, height);
    for (const picture of await screen.boxes("#stage, #bench")) {
      assert.ok(picture.height <= tallest, `One is ${picture.height} pixels tall.`);
    }

    // A browser hands a touch that only just misses to whatever it's near.
    const before = await pegsOf(screen);
    for (const miss of [2, 8, 20]) {
      for (const isAbove of [true, false]) {
        const { top, bottom } = await center(screen, "#bench");
        const y = isAbove ? top - miss : bottom + miss;
        const start = { x: width / 2, y, radiusX: 15, radiusY: 15 };
        const scrolled = await swipe(screen, start, isAbove ? 12 : -12);
        assert.ok(scrolled > 10, `A swipe ${miss} pixels off didn't scroll.`);
        assert.ok((await pegsOf(screen)) === before, `A swipe ${miss} pixels off changed pegs.`);
      }
    }
  });

  test(`at ${width} by ${height}, one drag of the leg plays all of it`, async (t) => {
    const screen = await openScreen(t, chromium, width, height);
    await screen.tab.click(".wake");
    const stage = await center(screen, "#stage");
    const handle = await screen.middle(".handle");
    await screen.drag([handle, { x: stage.x + 2, y: handle.y }]);
    for (let i = 0; i < 300 && (await slid(screen.tab)) < 1000; i++) await screen.drawn();
    assert.equal(await screen.tab.text("#count strong"), "552 clicks");
  });
}
