#!/usr/bin/env node
// Plays the built page in Chromium, and counts the clicks in what comes out of Web Audio. A page
// test can't hear past the Speaker port.
import assert from "node:assert/strict";
import { test } from "node:test";
import { useChromium } from "./helpers/chromium.mjs";
import { cutTune, slid, takeHold } from "./helpers/hand.mjs";
import { findClicks, holdCard, openStudio, record, useStudio, wait } from "./helpers/studio.mjs";

const { chromium, oneClick, heard } = await useStudio();

const comb = (gap) => Array.from({ length: 10_000_000 / gap }, (_, i) => (i + 1) * gap);
const peak = (samples) => samples.reduce((most, sample) => Math.max(most, Math.abs(sample)), 0);

const [C, D, E, F, G, A] = [131, 147, 165, 175, 196, 220];
const twinkle = [C, C, G, G, A, A, G, F, F, E, E, D, D, C];

// The rate of each unbroken run of clicks.
function notes(times) {
  const runs = [];
  for (const [i, time] of times.entries()) {
    if (i === 0 || time - times[i - 1] > 20) runs.push([]);
    runs.at(-1).push(time);
  }
  return runs.map((run) => Math.round((1000 * (run.length - 1)) / (run.at(-1) - run[0])));
}

// Drags at Play's usual speed for 3.5 seconds, and gives the furthest that the leg was behind.
async function dragSteadily(tab, reportsASecond, framesASecond) {
  const [speed, period, frame] = [0.25, 1000 / reportsASecond, 1000 / framesASecond];
  const start = await slid(tab);
  const hand = await takeHold(tab);
  let time = period, behind = 0;
  for (let now = frame; now < 3501; now += frame) {
    const reports = [];
    for (; time <= now; time += period) reports.push({ place: time * speed, time });
    if (reports.length) await hand.report(reports);
    behind = Math.max(behind, start + now * speed - (await slid(tab)));
    await wait(tab, frame, [frame]);
  }
  return behind;
}

test("one peg makes one short sound, which is loud enough to hear", () => {
  const isLoud = (sample) => Math.abs(sample) > 0.05;
  assert.ok(0.3 < peak(oneClick) && peak(oneClick) < 1);
  assert.ok(oneClick.findLastIndex(isLoud) - oneClick.findIndex(isLoud) < 480);
});

test("Play sounds each peg and each pitch of the tune, though the frames are uneven", async () => {
  const tab = await openStudio(chromium);
  await tab.click(".play-forward");
  await wait(tab, 4200, [17, 16, 33, 8, 50]);
  const times = await heard(tab);
  assert.equal(times.length, 552);
  assert.deepEqual(notes(times), twinkle);
});

for (const [reports, frames] of [[125, 60], [65, 60], [60, 144]]) {
  test(`a steady hand plays a level A, with ${reports} reports on ${frames} frames`, async () => {
    const tab = await openStudio(chromium);
    await cutTune(tab, "A" + " -".repeat(15));
    const behind = await dragSteadily(tab, reports, frames);
    const times = (await heard(tab)).filter((time) => time >= 500);
    const pauses = times.slice(1).map((time, i) => time - times[i]);
    const [least, most] = [Math.min(...pauses), Math.max(...pauses)];
    assert.ok(times.length >= 3 * A, `There are ${times.length} clicks.`);
    assert.ok(4.519 <= least && most <= 4.572, `The pauses are from ${least} to ${most} ms.`);
    assert.ok(behind <= 40, `The leg was ${behind} pixels behind.`);
  });
}

test("a steady hand plays each pitch of the tune, after its first half second", async () => {
  const tab = await openStudio(chromium);
  await dragSteadily(tab, 1000, 75);
  assert.deepEqual(notes(await heard(tab)).slice(-12), twinkle.slice(2));
});

test("a flick along the fullest row sounds all 2,000 pegs, and doesn't distort", async () => {
  const tab = await openStudio(chromium, comb(5_000));
  await (await takeHold(tab)).letGoAt(1050);
  await wait(tab, 800);
  const recording = await record(tab);
  assert.equal(findClicks(recording, oneClick).length, 2000);
  assert.ok(peak(recording) < 1);
});

test("a stall makes one pause in the sound, and loses no click", async () => {
  const tab = await openStudio(chromium, comb(20_000).slice(0, 100));
  await tab.click(".play-forward");
  await wait(tab, 300);
  await wait(tab, 2000, [2000]);
  await wait(tab, 800, [17, 40]);
  const times = await heard(tab);
  const pauses = times.slice(1).map((time, i) => time - times[i]);
  assert.equal(times.length, 100);
  assert.equal(pauses.filter((pause) => Math.abs(pause - 8) > 0.01).length, 1);
});

test("a sound card that starts late still plays each click and each note in turn", async () => {
  const tab = await openStudio(chromium);
  await holdCard(tab, true);
  await tab.click(".play-forward");
  await wait(tab, 2000);
  await holdCard(tab, false);
  await wait(tab, 2200);
  const times = await heard(tab);
  assert.deepEqual(notes(times), twinkle);
  assert.equal(times.length, 552);
});

test("piano keys that are pressed before the sound card starts don't distort", async () => {
  const tab = await openStudio(chromium);
  await tab.click("[role=tab]:last-of-type");
  await holdCard(tab, true);
  for (let presses = 0; presses < 6; presses++) {
    await wait(tab, 300);
    await tab.click(".key");
  }
  const loudest = peak(await record(tab));
  assert.ok(0.1 < loudest && loudest < 1, `The peak is ${loudest}.`);
});

test("a laptop with a touch screen asks for a tap, so that a first drag is heard", async (t) => {
  // In Blink's numbers, a finger is 2 and a mouse is 4.
  const laptop = await useChromium(t, [
    "--blink-settings=primaryPointerType=4,availablePointerTypes=6",
  ]);
  const tab = await openStudio(laptop);
  assert.ok((await tab.box(".wake")).width > 0);
});

test("a hand that turns within one frame sounds each peg that it crossed", async () => {
  const tab = await openStudio(chromium, comb(1_000_000));
  const hand = await takeHold(tab);
  await hand.moveWithinOneFrame([450, 150, 750, 250]);
  await hand.letGoAt(250);
  await wait(tab, 1000);
  assert.equal((await heard(tab)).length, 5 + 3 + 6 + 5);
});

test("a drag there and back with one time on every report sounds each peg twice", async () => {
  const tab = await openStudio(chromium);
  await (await takeHold(tab)).moveWithinOneFrame([500, 1000, 500, 0]);
  await wait(tab, 1000);
  assert.equal((await heard(tab)).length, 1104);
});

test("a browser that can't list a frame's moves still follows the hand", async () => {
  const tab = await openStudio(chromium, comb(1_000_000));
  await tab.run(() => delete PointerEvent.prototype.getCoalescedEvents);
  await (await takeHold(tab)).moveWithinOneFrame([450]);
  await wait(tab, 1000);
  assert.equal((await heard(tab)).length, 5);
});

test("the piano's A hums at 440 Hz", async () => {
  const tab = await openStudio(chromium);
  await tab.click("[role=tab]:last-of-type");
  await wait(tab, 50);
  await tab.click(".key:nth-of-type(10)");
  const recording = await record(tab);
  const start = recording.findIndex((sample) => sample !== 0);
  const halfSecond = recording.slice(start, start + 24_000);
  const waves = halfSecond.filter((sample, i) => sample > 0 && halfSecond[i + 1] <= 0);
  assert.equal(waves.length, 440 / 2);
});
