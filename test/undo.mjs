#!/usr/bin/env node
// The browser has an undo of its own for a field, which knows nothing of the piano or the songs.
import assert from "node:assert/strict";
import { test } from "node:test";
import { useChromium } from "./helpers/chromium.mjs";

const chromium = await useChromium();

const [ctrl, meta, shift] = [2, 4, 8];

// `command` is what the browser does for that key, unless the page takes it.
const key = (key, modifiers, command, code = `Key${key.toUpperCase()}`) => async (tab) => {
  const event = { key, code, modifiers };
  await tab.send("Input.dispatchKeyEvent", { type: "keyDown", ...event, commands: [command] });
  await tab.send("Input.dispatchKeyEvent", { type: "keyUp", ...event });
};
const type = (text) => (tab) => tab.send("Input.insertText", { text });
const button = (words) => (tab) => tab.press(words);
const exec = (command) => (tab) => tab.run((command) => document.execCommand(command), command);
const nothing = () => {};

const edits = {
  "type D": type(" D"),
  "type E": type(" E"),
  "Backspace": key("Backspace", 0, "deleteBackward", "Backspace"),
  "type over": async (tab) => {
    await key("a", ctrl, "selectAll")(tab);
    await type("C")(tab);
  },
  "G": button("G"),
  "Take back": button("Take back"),
  "New tune": button("New tune"),
  "Little lamb": button("Little lamb"),
  "Cut the pegs": button("Cut the pegs"),
};

// Each way to undo or redo in the field, and what it has to be the same as.
const undos = {
  "Ctrl+Z": [key("z", ctrl, "undo"), button("Undo")],
  "Command+Z": [key("z", meta, "undo"), button("Undo")],
  "Ctrl+Z in Russian": [key("я", ctrl, "undo", "KeyZ"), button("Undo")],
  "Ctrl+Shift+Z": [key("Z", ctrl | shift, "redo"), button("Redo")],
  "Command+Shift+Z": [key("z", meta | shift, "redo"), button("Redo")],
  "Ctrl+Y": [key("y", ctrl, "redo"), button("Redo")],
  "Command+Y": [key("y", meta, "redo"), button("Redo")],
  "the menu's Undo": [key("Undo", 0, "undo", "Undo"), nothing],
  "the menu's Redo": [key("Redo", 0, "redo", "Redo"), nothing],
  "a script's undo": [exec("undo"), nothing],
  "a script's redo": [exec("redo"), nothing],
};

// Acts with the caret at the tune's end, and gives what the workshop then shows.
async function act(tab, action) {
  await tab.run(() => {
    const field = document.querySelector(".writing input");
    field.focus();
    field.setSelectionRange(field.value.length, field.value.length);
  });
  await action(tab);
  return [await tab.text(".workshop"), await tab.tune()];
}

for (const seed of [1, 2, 3, 4]) {
  test(`in session ${seed}, any undo in the field is the page's own, or does nothing`, async (t) => {
    let state = seed;
    const oneOf = (choices) => choices[(state = (state * 48271) % 2147483647) % choices.length];
    const [byKeys, byButtons] = [
      await chromium.openScreen(t, 1280, 1000, { isTouch: false }),
      await chromium.openScreen(t, 1280, 1000, { isTouch: false }),
    ];
    for (const tab of [byKeys, byButtons]) await tab.press("Cut a tune");

    const steps = [];
    while (steps.length < 60) {
      const name = oneOf(Object.keys(oneOf([edits, undos])));
      const [action, same] = undos[name] ?? [edits[name], edits[name]];
      steps.push(name);
      const [seen, right] = await Promise.all([act(byKeys, action), act(byButtons, same)]);
      assert.deepEqual(seen, right, `They differ after: ${steps.join(", ")}.`);
    }
  });
}
