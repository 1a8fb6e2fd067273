#!/usr/bin/env node
// Kills Chromium soon after a change, as a flat battery would. A page test can only close a tab.
import assert from "node:assert/strict";
import { test } from "node:test";
import { setTimeout as sleep } from "node:timers/promises";
import { useChromium } from "./helpers/chromium.mjs";
import { takeHold } from "./helpers/hand.mjs";

const chromium = await useChromium();

// This runs inside the page, and counts what it's waiting on the disk for.
function watchDisk() {
  window.diskJobs = 0;
  const watch = ({ prototype }, method, doneEvent) => {
    const original = prototype[method];
    prototype[method] = function (...args) {
      const job = original.apply(this, args);
      diskJobs += 1;
      job.addEventListener(doneEvent, () => (diskJobs -= 1));
      return job;
    };
  };
  watch(IDBFactory, "open", "success");
  watch(IDBDatabase, "transaction", "complete");
}

// Waits a moment, and longer on a slow disk.
async function settle(tab) {
  do await sleep(1500);
  while (await tab.run(() => diskJobs > 0));
}

test("the pegs, the tune and her best outlast a browser that's killed", async () => {
  const openTunePanel = async () => {
    const tab = await chromium.openOnDisk(watchDisk);
    await tab.click("[role=tab]:last-of-type");
    await settle(tab);
    return tab;
  };

  const before = await openTunePanel();
  await before.click("[role=tabpanel] button.small:nth-of-type(4)");
  await before.click(".practice");
  const hand = await takeHold(before);
  await hand.strokeWholeLeg();
  await settle(before);
  const best = await before.text("#best");
  await chromium.crash();

  const after = await openTunePanel();
  assert.equal(await after.text(".notes"), "EEFGGFEDCCDEEDD");
  assert.match(await after.text("#verdict"), /^It’s on the leg/);
  assert.equal(await after.text("#best"), best);
});
