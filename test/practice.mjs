#!/usr/bin/env node
// Practices whole tunes on the built page, with a mouse's many reports, and listens to the clicks.
import assert from "node:assert/strict";
import { test } from "node:test";
import { cutTune, takeHold } from "./helpers/hand.mjs";
import { openStudio, useStudio, wait } from "./helpers/studio.mjs";

const { chromium, heard } = await useStudio();

// What a screen reader is given for each match.
const read = (tab, selector) =>
  tab.run((selector) => {
    const words = (node) => node.ariaLabel ?? node.data ?? [...node.childNodes].map(words).join(" ");
    return [...document.querySelectorAll(selector)].map((it) => words(it).replace(/\s+/g, " ").trim());
  }, selector);

const outcome = async (tab) => (await read(tab, "#outcome"))[0];

// Each move is a place and a speed. She lets go at the end of the last.
async function drag(tab, moves) {
  const hand = await takeHold(tab);
  for (const [place, speed] of moves) await hand.dragTo(place, speed);
  await hand.letGoAt(moves.at(-1)[0]);
  await wait(tab, 400);
}

async function practice(tab, moves) {
  await tab.click(".practice");
  await drag(tab, moves);
}

const even = [[1000, 250]];
const hurried = [[558, 250], [1000, 375]];
const allSteady = "3 stars 14 of 14 notes were steady";
const eightSteady = "2 stars 8 of 14 notes were steady";

test("she's judged by her own tempo, though the firefly leaves her behind", async () => {
  const tab = await openStudio(chromium);
  await tab.click(".practice");
  await wait(tab, 50);
  const start = (await tab.box(".firefly")).x;
  const hand = await takeHold(tab);
  await hand.dragTo(250, 125);

  // It sets off in the frame that brings her first move.
  assert.equal(Math.round(start - (await tab.box(".firefly")).x), 500 - 4);
  await hand.dragTo(1000, 125);
  assert.equal(await outcome(tab), allSteady);
  assert.equal((await heard(tab)).length, 552);
});

test("a try and a sweep back sound just as they do without Practice, and the marks stay", async () => {
  const moves = [...hurried, [0, 2000]];
  const tab = await openStudio(chromium);
  await wait(tab, 16, [16]);
  await wait(tab, 400);
  await practice(tab, moves);
  assert.equal(await outcome(tab), eightSteady);
  const marks = [..."CCGGAAGFFEEDDC"].map(
    (name, i) => `Play note ${i + 1}, ${name}, ${i < 8 ? "steady" : "too fast"}`,
  );
  assert.deepEqual(await read(tab, ".marked li"), marks);

  // This leg is pushed to its start by hand, which takes as long as the other one waited.
  const plain = await openStudio(chromium);
  await drag(plain, [[-50, 5000]]);
  await drag(plain, moves);
  const [times, plainTimes] = [await heard(tab), await heard(plain)];
  assert.deepEqual([times.length, plainTimes.length], [1104, 1104]);
  assert.ok(times.every((time, i) => Math.abs(time - plainTimes[i]) < 0.001));
});

test("her best outlasts a worse try, and Twinkle in small letters has the same one", async () => {
  const tab = await openStudio(chromium);
  for (const [moves, result] of [[hurried, eightSteady], [even, allSteady], [hurried, eightSteady]]) {
    await practice(tab, moves);
    assert.equal(await outcome(tab), result);
  }
  await cutTune(tab, "c c g g a a g - f f e e d d c -");
  assert.deepEqual(await read(tab, "#best"), ["Your best 3 stars 14 of 14"]);
});

test("she may go back 2 pixels between notes and let go at 960, but not go back 10", async () => {
  const tab = await openStudio(chromium);
  await practice(tab, [[500, 500], [490, 500], [1000, 500]]);
  assert.match(await outcome(tab), /^You went backward/);
  assert.deepEqual(await read(tab, "#best, .marked"), []);
  await practice(tab, [[500, 250], [498, 250], [960, 250]]);
  assert.equal(await outcome(tab), allSteady);
});

for (const [note, pegs] of [["C", 416], ["B'", 1552]]) {
  test(`the 17th ${note} ran off the leg, and doesn't count`, async () => {
    const tab = await openStudio(chromium);
    await cutTune(tab, `${note} `.repeat(17));
    await practice(tab, [[1000, 500]]);
    assert.equal(await outcome(tab), "3 stars 16 of 16 notes were steady");
    assert.equal((await heard(tab)).length, pegs);
  });
}

test("a change that's undone before the next frame still ends the try", async () => {
  const tab = await openStudio(chromium);
  await tab.click(".fresh button");
  await wait(tab, 50);
  const press = (modifiers) =>
    tab.send("Input.dispatchKeyEvent", { type: "keyDown", key: "z", code: "KeyZ", modifiers });
  const [undo, redo] = [2, 10];
  await tab.click(".practice");
  await press(undo);
  await tab.click(".practice");
  for (const step of [redo, undo]) await press(step);
  await wait(tab, 50);
  assert.match(await outcome(tab), /^The pegs or the tune changed/);
});
