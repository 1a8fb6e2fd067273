#!/usr/bin/env node
// Ends a press in ways that a page test can't.
import assert from "node:assert/strict";
import { after, before, test } from "node:test";
import { startChromium } from "./chromium.mjs";

let chromium;

before(async () => (chromium = await startChromium()));
after(() => chromium?.close());

test("a mouse whose release was never reported rubs nothing out as it hovers", async () => {
  const tab = await chromium.open();
  await tab.click("[aria-label=Tool] button:nth-of-type(2)");
  const { x, y, width } = await tab.box("#bench");
  await tab.mouse("mousePressed", x + 20, y + 200);
  await tab.send("Input.dispatchMouseEvent", { type: "mouseMoved", x: x + width - 20, y: y + 200 });
  assert.equal(await tab.text("#peg-count"), "552 pegs");
});
