#!/usr/bin/env node
// Lets go of the leg and of the bench's tools in ways that a page test can't.
import assert from "node:assert/strict";
import { test } from "node:test";
import { useChromium } from "./helpers/chromium.mjs";

const chromium = await useChromium();

test("a mouse whose release was never reported rubs nothing out as it hovers", async () => {
  const tab = await chromium.open();
  await tab.click("[aria-label=Tool] button:nth-of-type(2)");
  const { x, y, width } = await tab.reveal("#bench");
  await tab.mouse("mousePressed", x + 20, y + 200);
  await tab.send("Input.dispatchMouseEvent", { type: "mouseMoved", x: x + width - 20, y: y + 200 });
  assert.equal(await tab.text("#peg-count"), "552 pegs");
});

// Each ending is a list of events. `buttons` has 1 for the main button, and 4 for the middle one.
const endings = {
  "a release": [{ type: "mouseReleased", button: "left", buttons: 0 }],
  "a release that's never reported": [],
  "a release while another button is down": [
    { type: "mousePressed", button: "middle", buttons: 5 },
    { type: "mouseReleased", button: "left", buttons: 4 },
  ],
};

// A tool's place here is its button's number.
const uses = ["Scrape", "Draw", "Rub out", "Crowd", "Spread"];

// The pegs, and whether the leg is held, after long enough for a tool that's down to have worked.
async function look(tab) {
  await tab.run(() => new Promise((resolve) => setTimeout(resolve, 80)));
  await tab.drawn();
  const isHeld = (await tab.boxes(".held")).length > 0;
  return { pegs: await tab.attribute(".pegs", "d"), isHeld };
}

for (const [tool, use] of uses.entries()) {
  for (const [ending, events] of Object.entries(endings)) {
    test(`${use} works while the button is down, and not after ${ending}`, async (t) => {
      const tab = await chromium.open();
      t.after(() => tab.send("Page.close"));
      if (tool) await tab.click(`[aria-label=Tool] button:nth-of-type(${tool})`);
      const y = (await tab.reveal(tool ? "#bench" : "#stage")).y + 100;
      const send = (x, event) => tab.send("Input.dispatchMouseEvent", { x, y, ...event });
      const untouched = await look(tab);
      await tab.mouse("mousePressed", 900, y);
      await send(800, { type: "mouseMoved", button: "left", buttons: 1 });
      const dragged = await look(tab);
      assert.ok(dragged.isHeld || dragged.pegs !== untouched.pegs, "The drag did nothing.");

      for (const event of events) await send(800, event);
      const hover = { type: "mouseMoved", buttons: events.at(-1)?.buttons ?? 0 };
      await send(799, hover);
      const ended = await look(tab);
      await send(300, hover);
      const hovered = await look(tab);
      assert.ok(!hovered.isHeld && hovered.pegs === ended.pegs, "The press hasn't ended.");
    });
  }
}
