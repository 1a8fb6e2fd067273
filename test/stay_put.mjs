#!/usr/bin/env node
// Nothing may move from under her finger. A page test follows a control wherever it goes, so these
// go by places on the screen.
import assert from "node:assert/strict";
import { after, before, test } from "node:test";
import { startChromium } from "./chromium.mjs";
import { openScreen } from "./screen.mjs";

let chromium;

before(async () => (chromium = await startChromium()));
after(() => chromium?.close());

const foot = 100_000;

for (const [width, height] of [[390, 844], [360, 640], [768, 1024]]) {
  test(`at ${width} by ${height}, taps on one spot stay on Take back, and on a key`, async (t) => {
    const screen = await openScreen(t, chromium, width, height);
    const tapOften = async (spot, count) => {
      for (let i = 0; i < count; i++) await screen.tap(spot);
      return screen.tune();
    };
    await screen.press("Cut a tune");
    await screen.scrollTo(foot);
    const takeBack = await screen.middle(".marks button:nth-of-type(3)");
    assert.equal(await tapOften(takeBack, 10), "C C G G A A");
    assert.equal(await tapOften(takeBack, 6), "");

    const key = await screen.tab.box(".key");
    await screen.drawn();
    const lowC = { x: key.x + 12, y: key.bottom - 20 };
    assert.equal(await tapOften(lowC, 20), "C ".repeat(20).trim());
  });
}
