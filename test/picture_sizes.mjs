#!/usr/bin/env node
// Measures the stage, the bench and the names on them, on screens of many sizes.
import assert from "node:assert/strict";
import { test } from "node:test";
import { useChromium } from "./helpers/chromium.mjs";

const chromium = await useChromium();

// The height on the screen of a name's letters: on the stage, beside a lane, and on the bench's leg.
const nameSizes = (tab) =>
  tab.run(() =>
    ["#stage .note-name", "#bench text", "#bench .note-name"].map((selector) => {
      const name = document.querySelector(selector);
      return parseFloat(getComputedStyle(name).fontSize) * name.getScreenCTM().d;
    }),
  );

test("any short screen has room to scroll, whole pictures, and names that can be read", async (t) => {
  const tab = await chromium.openScreen(t, 390, 844);
  const upright = await nameSizes(tab);
  const faults = [];
  for (const width of [568, 600, 667, 699, 700, 740, 844, 932, 1024, 1199, 1200, 1400]) {
    for (const height of [320, 343, 359, 360, 390, 430, 473, 499]) {
      await tab.resize(width, height);
      const check = (isRight, fault) => isRight || faults.push(`${width} by ${height}: ${fault}`);
      const [stage, glass, bench] = await tab.boxes("#stage, .rim, #bench");
      check(Math.max(stage.height, bench.height) <= height - 44, "no room to scroll");
      check(glass.top >= stage.top, "the glass is cut off");
      check((await nameSizes(tab)).every((size, i) => size >= upright[i]), "small names");
    }
  }
  assert.deepEqual(faults, []);
});

const sizeOf = ({ width, height }) => `${Math.round(width)} by ${Math.round(height)}`;

test("upright phones, tablets and desktops have pictures of their full size", async (t) => {
  const tab = await chromium.openScreen(t, 390, 844);
  for (const [width, height, ...sizes] of [
    [320, 568, "300 by 179", "274 by 181"],
    [390, 844, "370 by 221", "344 by 227"],
    [768, 1024, "720 by 258", "674 by 202"],
    [1280, 800, "1200 by 430", "1154 by 346"],
    [1366, 600, "1200 by 430", "1154 by 346"],
  ]) {
    await tab.resize(width, height);
    const boxes = await tab.boxes("#stage, #bench");
    assert.deepEqual(boxes.map(sizeOf), sizes);
  }
});

test("a screen that's too short for the wide bench gets the upright one", async (t) => {
  const [upright, wide] = ["0 0 440 290", "0 0 1200 360"];
  for (const [width, height, picture] of [
    [844, 499, upright],
    [1199, 499, upright],
    [1280, 359, upright],
    [844, 500, wide],
    [1200, 499, wide],
    [1280, 360, wide],
  ]) {
    const tab = await chromium.openScreen(t, width, height);
    assert.equal(await tab.attribute("#bench", "viewBox"), picture, `At ${width} by ${height}.`);
  }
});

test("the bench fits a screen that changed while the other panel was open", async (t) => {
  const tab = await chromium.openScreen(t, 844, 390);
  await tab.press("Cut a tune");
  await tab.resize(1280, 800);
  await tab.press("Draw the pegs");
  assert.equal(sizeOf(await tab.box("#bench")), "1154 by 346");
});
