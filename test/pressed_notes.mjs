#!/usr/bin/env node
// Presses notes on the built page, and compares what comes out of Web Audio with what Play makes.
import assert from "node:assert/strict";
import { test } from "node:test";
import { cutTune } from "./helpers/hand.mjs";
import { openStudio, useStudio, wait } from "./helpers/studio.mjs";

const { chromium, heard } = await useStudio();

const note = (number) => `.notes li:nth-child(${number}) button`;
const unevenFrames = [17, 16, 33, 8];

async function openWith(tune) {
  const tab = await openStudio(chromium);
  await cutTune(tab, tune);
  return tab;
}

async function press(tab, selector, time) {
  await tab.click(selector);
  await wait(tab, time, unevenFrames);
}

// Each click's time since the first, in milliseconds.
const rhythm = (times) => times.map((time) => time - times[0]);

test("each pressed note has the clicks that it has within Play, even if it cut another short", async () => {
  const tune = "C . B' - G G";
  const whole = await openWith(tune);
  await press(whole, ".play-forward", 1600);
  const within = await heard(whole);
  for (const [i, count] of [26, 212, 39, 39].entries()) {
    const tab = await openWith(tune);
    await press(tab, note(2), 150);
    const cutShort = parseInt(await tab.run(() => document.querySelector("#count").textContent));
    await press(tab, note(i + 1), 700);
    const alone = rhythm((await heard(tab)).slice(cutShort));
    const expected = rhythm(within.splice(0, count));
    assert.ok(cutShort > 0);
    assert.equal(alone.length, count);
    assert.ok(alone.every((time, i) => Math.abs(time - expected[i]) < 0.002));
  }
});

test("the longest note plays whole, from the longest tune that can be typed", async () => {
  const tab = await openWith("B'" + "-".repeat(15) + "C".repeat(283));
  await press(tab, note(1), 4000);
  assert.equal((await heard(tab)).length, 1816);
});
