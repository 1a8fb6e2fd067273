// What a child does to the page. `dragTo` and `cutTune` step the frames, so they need the studio.
import { wait } from "./studio.mjs";

// Presses near the stage's right edge. Places are in thousandths of the leg, to the left of there.
export async function takeHold(tab) {
  const stage = await tab.reveal("#stage");
  const xOf = (place) => stage.x + ((1100 - place) * stage.width) / 1200;
  const y = stage.y + stage.height / 2;
  await tab.mouse("mousePressed", xOf(0), y);

  // Chromium joins real moves only when they beat a frame, so this makes the joined event itself.
  const report = (reports) =>
    tab.run((moves, clientY) => {
      const eventFor = ({ clientX, time }, coalescedEvents) => {
        const init = { clientX, clientY, pointerId: 1, buttons: 1, bubbles: true, coalescedEvents };
        const event = new PointerEvent("pointermove", init);
        return Object.defineProperty(event, "timeStamp", { value: time });
      };
      const joined = eventFor(moves.at(-1), moves.map((move) => eventFor(move)));
      document.querySelector("#stage").dispatchEvent(joined);
    }, reports.map(({ place, time }) => ({ clientX: xOf(place), time })), y);

  // Moves evenly, at so many thousandths a second, with 125 reports a second and two to a frame.
  let place = 0, time = 0;
  async function dragTo(to, speed) {
    const next = () => {
      place += Math.sign(to - place) * Math.min(Math.abs(to - place), speed / 125);
      return { place, time: (time += 8) };
    };
    while (place !== to) {
      await report([next(), next()]);
      await wait(tab, 16, [16]);
    }
  }

  // Outside the studio, goes along the whole leg in 100 reports, on the real clock. That's slow
  // enough for a try to be marked, though a busy machine may make it uneven.
  async function strokeWholeLeg() {
    for (let place = 10; place <= 1000; place += 10) {
      await report([{ place, time: performance.now() }]);
      await tab.drawn();
    }
  }

  return {
    report,
    dragTo,
    strokeWholeLeg,
    moveWithinOneFrame: (places) => report(places.map((place) => ({ place, time: 0 }))),
    letGoAt: (place) => tab.mouse("mouseReleased", xOf(place), y),
  };
}

// How far the leg has slid, in thousandths of its length.
export const slid = (tab) =>
  tab.run(() => 600 - document.querySelector(".sliding").transform.baseVal[0].matrix.e);

export async function cutTune(tab, text) {
  await tab.click("[role=tab]:last-of-type");
  await wait(tab, 50);
  await tab.click(".writing input");
  await tab.run(() => document.activeElement.select());
  await tab.send("Input.insertText", { text });
  await tab.click(".writing button");
  await wait(tab, 50);
}
