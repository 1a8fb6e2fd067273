// Records what the page plays, and finds the clicks in the recording.
import { useChromium } from "./chromium.mjs";

const sampleRate = 48_000;

// This runs inside the page, before its own script. Web Audio is Chromium's own, but plays into a
// buffer. Frames and the sound card's clock move only when a test says, so no result depends on how
// busy the machine is.
function setUp({ pegs, sampleRate }) {
  if (pegs) localStorage.setItem("fiddle-row", JSON.stringify({ pegs }));

  const callbacks = new Map();
  let now = 0, cardTime = 0, isCardHeld = false, lastId = 0, card;
  window.requestAnimationFrame = (callback) => {
    callbacks.set(++lastId, callback);
    return lastId;
  };
  window.cancelAnimationFrame = (id) => callbacks.delete(id);

  // As in the strictest browsers, there's no sound until the page asks to resume.
  window.AudioContext = class extends OfflineAudioContext {
    #state = "suspended";
    constructor() {
      super(1, 20 * sampleRate, sampleRate);
      card = this;
    }
    get state() { return this.#state; }

    // A sound that started between two samples would be blurred, and `findClicks` would miscount.
    get currentTime() { return Math.floor(cardTime) / 1000; }
    async resume() { this.#state = "running"; }
  };

  // A real card can't start a sound in the past.
  const { start } = AudioBufferSourceNode.prototype;
  AudioBufferSourceNode.prototype.start = function (when = 0, ...rest) {
    start.call(this, Math.max(when, cardTime / 1000), ...rest);
  };

  const settle = () => scheduler.postTask(() => {}, { priority: "background" });
  window.studio = {
    async runFrames(lengths) {
      for (const length of lengths) {
        await settle();
        now += length;
        if (!isCardHeld) cardTime += length;
        const due = [...callbacks.values()];
        callbacks.clear();
        for (const callback of due) callback(now);
      }
      await settle();
    },

    holdCard(isHeld) { isCardHeld = isHeld; },

    async record() {
      if (card?.state !== "running") throw new Error("The page never woke the sound card.");
      const samples = (await card.startRendering()).getChannelData(0);
      return [...samples.subarray(0, samples.findLastIndex((sample) => sample !== 0) + 1)];
    },
  };
}

// Starts Chromium for a script that listens, and records one peg to learn the sound of a click.
// `heard` gives the time of each click that a tab has played, in milliseconds.
export async function useStudio() {
  const chromium = await useChromium();
  const tab = await openStudio(chromium, [1_000_000]);
  await tab.click(".play-forward");
  await wait(tab, 200);
  const oneClick = await record(tab);
  return { chromium, oneClick, heard: async (tab) => findClicks(await record(tab), oneClick) };
}

// With no `pegs`, the leg has the page's first tune.
export const openStudio = (chromium, pegs) => chromium.open(setUp, { pegs, sampleRate });

// Runs frames of these lengths in turn, until the time has passed. All are in milliseconds.
export function wait(tab, time, lengths = [17]) {
  const frames = [];
  for (let left = time; left > 0; left -= frames.at(-1)) {
    frames.push(lengths[frames.length % lengths.length]);
  }
  return tab.run((frames) => studio.runFrames(frames), frames);
}

// A card's clock stands still while it starts up, and for as long as the browser allows no sound.
export const holdCard = (tab, isHeld) => tab.run((isHeld) => studio.holdCard(isHeld), isHeld);

// Gives the samples of all that the tab has played. It can be called only once.
export const record = (tab) => tab.run(() => studio.record());

// Gives each click's time in milliseconds. Fast clicks ring over each other, so this takes away the
// sound of one click wherever a sound starts. A click may be shared between two samples.
export function findClicks(recording, oneClick) {
  const shape = oneClick.slice(oneClick.findIndex((sample) => Math.abs(sample) > 0.01));
  const left = new Float64Array(recording.length + shape.length);
  left.set(recording);
  const taps = recording.map((_, at) => {
    const tap = left[at] / shape[0];
    if (Math.abs(tap) > 1e-5) for (let i = 0; i < shape.length; i++) left[at + i] -= tap * shape[i];
    return tap;
  });

  const times = [];
  for (let at = 0; at < taps.length; at++) {
    if (Math.abs(taps[at]) < 0.01) continue;
    times.push(((at + taps[at + 1] / (taps[at] + taps[at + 1])) / sampleRate) * 1000);
    at += 1;
  }
  return times;
}
