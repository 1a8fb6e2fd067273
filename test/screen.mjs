// A screen of a given size, and a finger or a mouse that goes by places on it.

// Opens the page for one test. A screen that isn't touched has a mouse, and a scroll bar.
export async function openScreen(t, chromium, width, height, isTouch = true) {
  const tab = await chromium.open();
  t.after(() => tab.send("Page.close"));
  const screen = new Screen(tab);
  await screen.setTouch(isTouch);
  await screen.resize(width, height);
  return screen;
}

class Screen {
  constructor(tab) {
    this.tab = tab;
  }

  // The scroll bar comes or goes at the next `resize`.
  setTouch(isTouch) {
    this.isTouch = isTouch;
    return this.tab.send("Emulation.setTouchEmulationEnabled", { enabled: isTouch });
  }

  drawn() {
    return this.tab.text("h1");
  }

  async resize(width, height) {
    const metrics = { width, height, deviceScaleFactor: 1, mobile: this.isTouch };
    await this.tab.send("Emulation.setDeviceMetricsOverride", metrics);
    await this.drawn();
  }

  async scrollTo(top) {
    await this.tab.run((top) => scrollTo({ top, behavior: "instant" }), top);
    await this.drawn();
  }

  // Where each match is on the screen. Unlike the tab's `box`, this scrolls nothing.
  boxes(selector) {
    return this.tab.run(
      (selector) =>
        [...document.querySelectorAll(selector)].map((it) => it.getBoundingClientRect().toJSON()),
      selector,
    );
  }

  async box(selector) {
    return (await this.boxes(selector))[0];
  }

  async middle(selector) {
    const { x, y, width, height } = await this.box(selector);
    return { x: x + width / 2, y: y + height / 2 };
  }

  // Scrolls a match to the middle of the screen, and gives its box.
  async center(selector) {
    await this.tab.run((selector) => {
      document.querySelector(selector).scrollIntoView({ block: "center", behavior: "instant" });
    }, selector);
    await this.drawn();
    return this.box(selector);
  }

  // Presses the button that has these words, even if it's out of sight.
  async press(words) {
    await this.tab.run((words) => {
      [...document.querySelectorAll("button")].find((it) => it.textContent === words).click();
    }, words);
    await this.drawn();
  }

  // Presses at the first point, and drags through the rest.
  async drag(points) {
    for (const [index, point] of points.entries()) {
      if (this.isTouch) await this.#touch(index ? "touchMove" : "touchStart", [point]);
      else await this.tab.mouse(index ? "mouseMoved" : "mousePressed", point.x, point.y);
      await this.drawn();
    }
    if (this.isTouch) await this.#touch("touchEnd", []);
    else await this.tab.mouse("mouseReleased", points.at(-1).x, points.at(-1).y);
    await this.drawn();
  }

  tap(point) {
    return this.drag([point]);
  }

  #touch(type, touchPoints) {
    return this.tab.send("Input.dispatchTouchEvent", { type, touchPoints });
  }

  // Writes over the tune, and neither scrolls to the field nor gives it the focus.
  async write(text) {
    await this.tab.run((value) => {
      const field = Object.assign(document.querySelector(".writing input"), { value });
      field.dispatchEvent(new InputEvent("input", { bubbles: true }));
    }, text);
    await this.drawn();
  }

  tune() {
    return this.tab.run(() => document.querySelector(".writing input").value);
  }
}
